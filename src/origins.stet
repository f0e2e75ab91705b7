// Where a set-aside file came from. That's kept in two ways, since it's needed for two spans.
//
// Its path only matters to the list that names it, so that's in the journal, and goes with the run.
// Its mode matters to a different listing too, after the run is forgotten, so that's in its name.
import /share/layout
import /share/paths
import /share/trees { Tree }
import ./modes { Mode }
import ./steps { Step }

// ## Its path

// The path of the tree that each set-aside file came from, by its name among the held files.
pub type Origins = Map<Text, Text>

// Adds the names that these steps hold files under, so it's right wherever they're cut off.
pub fn extended(earlier: Origins, stock: Tree, plan: [Step]) -> Origins {
  var origins = copy earlier
  origins.retain((name, _) => stock.has(name))
  for step in plan {
    :duplicate(route) | :move(route) = step else continue
    if not layout.is_own(route.to) { continue }
    origin = copy (origins.get(route.from) else route.from)
    if not layout.is_own(origin) { origins[route.to] = origin }
  }

  // A copy is only held if it stands in for a moving file.
  origins.retain((name, _) => paths.parent(name) == layout.held)
  origins
}

// ## Its mode

// Ends the name that a file is held under while its mode is changed. If the steps are cut off, and
// a different listing moves it to a new path, it can then have its own permissions back.
pub fn note_for(mode: Mode) -> Text { ".{mode.to_radix(8, 3)}" }

pub fn noted_mode(path: Str) -> Mode? {
  if paths.parent(path) != layout.held { return none }
  (_, note) = paths.name(path).cut('.')
  Mode.of(try (try note).parse_digits(8))
}
