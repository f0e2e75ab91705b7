// Orders the steps that turn one tree into another.
import /share/layout
import /share/paths
import /share/protection { Protection }
import /share/trees { Tree }
import ./matching { Matching, Route }
import ./modes { Modes, Permissions }
import ./origins { note_for, noted_mode }
import ./steps { Step }

// `files` says where in the stock each wanted file comes from.
pub fn propose(
  stock: Tree,
  wanted: Tree,
  protection: Protection,
  modes: Modes,
  take files: Matching,
) -> List<Step> {
  if not files.new.is_empty() {
    panic("new content has to be fetched before the steps are planned")
  }

  moves_by_copy = files.moves.filter(route => needs_stand_in(route, protection, modes))
  var renames = take files.moves
  renames.retain(route => not needs_stand_in(route, protection, modes))
  var draft = Draft { stock, wanted, modes, moving: Set.of(renames.map(route => route.from)) }
  for route in files.copies + moves_by_copy {
    if modes.change_for_copy(route) is some(change) { draft.mode_changes[route.to] = change }
  }

  for route in renames {
    if modes.change_for_rename(route) is some(change) { draft.mode_changes[route.to] = change }
  }

  // Copies come first, while each source is where it was found. A full disk then stops the run
  // before it has changed the tree.
  copies = draft.make_copies(files.copies)
  stand_ins = draft.make_copies(moves_by_copy)
  routes = copies + draft.move_aside(stand_ins + renames)
  draft.set_modes(routes)
  leftovers = draft.leftovers()
  draft.remove(leftovers.filter(path => draft.is_in_the_way(path)))
  draft.make_folders()
  draft.move_in_order(routes)
  draft.remove(leftovers.filter(path => not draft.is_in_the_way(path)))
  draft.steps
}

// Whether a file moves by a copy and a removal. One above a protected path does, since if someone
// has put a folder there meanwhile, those fail, where a rename would take the protected path along.
fn needs_stand_in(route: Route, protection: Protection, modes: Modes) -> Bool {
  protection.has_any_below(route.from) or modes.forbids_rename(route)
}

type Draft {
  stock: read Tree,
  wanted: read Tree,
  modes: read Modes,
  moving: Set<Text>,                             // the files that are renamed
  mode_changes: Map<Text, Permissions> = Map(),  // by destination
  names_tried: Int = 0,
  steps: List<Step> = [],
}

// Adds steps that are safe for a power failure to keep or undo in any combination.
fn Draft.add_wave(edit self, take wave: List<Step>) {
  if wave.is_empty() { return }
  @steps.append(wave)
  @steps.push(:sync)
}

fn Draft.temporary_name(edit self, folder: Str, ending: Str = "") -> Text {
  loop {
    @names_tried += 1
    name = "{folder}/{@names_tried}{ending}"
    if not @stock.has(name) { return name }
  }
}

// Makes each copy under a temporary name, and returns the moves that put them in place.
fn Draft.make_copies(edit self, copies: [Route]) -> List<Route> {
  var wave = List<Step>(), moves = List<Route>()
  for route in copies {
    name = @temporary_name(layout.incoming)
    wave.push(:duplicate(Route { ..route, to: name }))
    moves.push(Route { ..route, from: name })
  }

  @add_wave(wave)
  moves
}

// A copy that stands in for a moving file is held, since a restart clears out the incoming files.
// So is a file whose mode changes, since its old path mustn't show that, under a name that notes
// the mode that it had.
fn Draft.has_to_be_held(self, route: Route) -> Bool {
  paths.parent(route.from) == layout.incoming
    or @is_in_the_way(route.from)
    or (@mode_changes.has(route.to) and noted_mode(route.from) is none)
}

// Holds each moving file that needs it under a temporary name, and returns the moves that are left.
fn Draft.move_aside(edit self, take moves: List<Route>) -> List<Route> {
  var wave = List<Step>()
  for edit route in moves {
    if not @has_to_be_held(route) { continue }
    note = if @mode_changes.has(route.to) { note_for(@modes.mode_of(route.from)) } else { "" }
    name = @temporary_name(layout.held, note)
    wave.push(:move(Route { ..route, to: name }))
    route.from = name
  }

  @add_wave(wave)
  moves
}

// Each mode is on the disk before its file moves into place.
fn Draft.set_modes(edit self, routes: [Route]) {
  @add_wave(routes.filter_map(route => Step.set_mode(route.from, try @mode_changes.get(route.to))))
}

// Whether a path of the stock has to go before a file can become a folder, or a folder a file.
fn Draft.is_in_the_way(self, path: Str) -> Bool {
  if @wanted.get(path) is some(node) { return (node is :folder) != (@stock[path] is :folder) }

  var above = paths.parent(path)
  while not above.is_empty() {
    if @wanted.get(above) is some(node) { return node is not :folder }
    above = paths.parent(above)
  }

  false
}

// Whether a move to this path finds something there that nobody needs, and can simply replace it.
fn Draft.is_replaced(self, path: Str) -> Bool {
  @wanted.get(path) is some(:file(_))
    and @stock.get(path) is some(:file(_) | :special)
    and not @moving.has(path)
}

// What has to be removed, with each folder after what's in it.
fn Draft.leftovers(self) -> List<Text> {
  trees.differing_paths(@stock, @wanted)
    .filter(path => not @moving.has(path) and not @is_replaced(path))
    .reversed()
}

fn Draft.remove(edit self, leftovers: [Text]) {
  @add_wave(leftovers.map(path => Step.remove(path)))
}

fn Draft.make_folders(edit self) {
  folders = trees.differing_paths(@wanted, @stock).filter(path => @wanted[path] is :folder)
  @add_wave(folders.map(path => Step.make_folder(path)))
}

// A move waits for the file at its destination to leave. No two moves share a source or a
// destination, so they form chains and rings.
fn Draft.move_in_order(edit self, routes: [Route]) {
  sources = Set.of(routes.map(route => route.from))
  var queue = MoveQueue {}
  for route in routes {
    if sources.has(route.to) { queue.waiting[route.to] = route }
  }

  for route in routes {
    if not sources.has(route.to) { @start_chain(edit queue, route) }
  }

  // Whatever still waits is in a ring, such as a swap. One temporary name makes that a chain.
  for route in routes {
    if not queue.waiting.has(route.to) { continue }
    name = @temporary_name(layout.held)
    queue.waiting[route.to] = Route { ..route, from: name }
    @start_chain(edit queue, Route { ..route, to: name })
  }

  for wave in queue.waves {
    @add_wave(wave.map(route => if @is_replaced(route.to) {
      Step.replace(route)
    } else {
      Step.move(route)
    }))
  }
}

type MoveQueue {
  waiting: Map<Text, Route> = Map(),  // by destination
  waves: List<List<Route>> = [],  // A move comes in a later wave than the one that it waits for.
}

fn MoveQueue.add(edit self, wave: Int, take route: Route) {
  if wave == @waves.size { @waves.push([]) }
  @waves[wave].push(route)
}

// Each wave waits for the disk, so a longer chain is cut into parts that move side by side.
const last_wave = 63

// Schedules a move whose destination is free, then the one that waited for its source, and so on.
fn Draft.start_chain(edit self, edit queue: MoveQueue, take first: Route) {
  var route = first, wave = 0
  while queue.waiting.swap_remove(route.from) is some(next) {
    if wave < last_wave {
      queue.add(wave, route)
      wave += 1
    } else {
      // This file leaves in the first wave, so the rest of the chain needn't wait for it.
      name = @temporary_name(layout.held)
      queue.add(0, Route { ..route, to: name })
      queue.add(wave, Route { ..route, from: name })
      wave = 1
    }

    route = next
  }

  queue.add(wave, route)
}
