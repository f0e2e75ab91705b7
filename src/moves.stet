// Decides which file a plan moves to each path. Any with the same content would give the right
// tree, but each has its own mode and owner.
import /share/protection { Protection }
import /share/trees { Tree }
import ./changes { Report }
import ./matching { Matching, Pool, Route }
import ./modes { Mode, Modes }
import ./origins { Origins }

// Three rules choose in turn, each from the files that those before it have left.
pub fn choose(
  stock: Tree,
  wanted: Tree,
  protection: Protection,
  known_modes: Modes,
  report: Report,
  set_aside: Origins,
) -> Matching {
  var pool = Pool(stock, wanted)
  pool.add_moves(listed_moves(report, set_aside, stock, wanted))
  pool.add_moves(special_bit_moves(pool, stock, protection, known_modes))
  pool.pair_by_content()
  pool.into_matching(stock)
}

// The list's moves that are still to be made, each from wherever its file is now.
fn listed_moves(report: Report, set_aside: Origins, stock: Tree, wanted: Tree) -> List<Route> {
  var held_as = Map<Text, Text>()
  for name, origin in set_aside {
    if stock.has(name) { held_as[origin] = name }
  }

  report.changes[report.settled..].filter_map(change => {
    :moved(origin, to) = change else return none
    from = held_as.get(origin) else origin
    some(:file(content)) = stock.get(from) else return none
    is_leaving = wanted.get(from) != :file(content)
    is_awaited = wanted.get(to) == :file(content) and stock.get(to) != :file(content)
    if is_leaving and is_awaited { Route { from, to, content } } else { none }
  })
}

// No step grants a special bit, so an empty path that cut-off steps promised one gets a file that
// has it already. The list doesn't settle that if its file has gone since, or if the promise came
// from a file that an earlier listing had set aside.
fn special_bit_moves(
  pool: Pool,
  stock: Tree,
  protection: Protection,
  known_modes: Modes,
) -> List<Route> {
  // A file above a protected path won't do, since it moves by a copy.
  var offered = Map<Text, Mode>()
  for path, file in known_modes.files {
    if modes.has_special_bit(file.mode) and not protection.has_any_below(path) {
      offered[path] = file.mode
    }
  }

  if offered.is_empty() { return [] }

  var by_mode = Map.of(offered.values(), mode => (mode, Pool {}))
  for file in pool.leaving {
    if offered.get(file.path) is some(mode) { by_mode[mode].leaving.push(file) }
  }

  for file in pool.arriving {
    mode = known_modes.promised.get(file.path) else continue
    if stock.get(file.path) is some(:file(_)) { continue }
    if edit by_mode.get(mode) is some(alike) { alike.arriving.push(file) }
  }

  for _, edit alike in by_mode { alike.pair_by_content() }
  by_mode.values().flat_map(alike => alike.moves)
}
