// Keeps track of the files that a run's list says are moved. Another with the same content would
// give the right tree, but with its own mode and owner.
import /share/layout
import /share/paths
import /share/trees { Tree }
import ./changes { Report }
import ./matching { Route }
import ./steps { Step }

// The path of the tree that each set-aside file came from, by its name among the held files.
pub type Origins = Map<Text, Text>

// The list's moves that are still to be made, each from wherever its file is now. `stock` has the
// tree and the held files.
pub fn listed_moves(report: Report, origins: Origins, stock: Tree, wanted: Tree) -> List<Route> {
  var held_as = Map<Text, Text>()
  for name, origin in origins {
    if stock.has(name) { held_as[origin] = name }
  }

  report.changes[report.settled..].filter_map(change => {
    :moved(origin, to) = change else return none
    from = held_as.get(origin) else origin
    some(:file(content)) = stock.get(from) else return none
    is_leaving = wanted.get(from) != :file(content)
    is_awaited = wanted.get(to) == :file(content) and stock.get(to) != :file(content)
    if is_leaving and is_awaited { Route { from, to, content } } else { none }
  })
}

// Adds the names that these steps hold files under, so it's right wherever they're cut off.
pub fn extended(earlier: Origins, stock: Tree, plan: [Step]) -> Origins {
  var origins = copy earlier
  origins.retain((name, _) => stock.has(name))
  for step in plan {
    :duplicate(route) | :move(route) = step else continue
    if not layout.is_own(route.to) { continue }
    origin = copy (origins.get(route.from) else route.from)
    if not layout.is_own(origin) { origins[route.to] = origin }
  }

  // A copy is only held if it stands in for a moving file.
  origins.retain((name, _) => paths.parent(name) == layout.held)
  origins
}
