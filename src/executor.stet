// Carries out a plan. Nothing else changes the mirrored folder outside the server's own files.
import file_details
import io
import tasks
import /share/hashing { Checksums }
import /share/layout
import /share/paths
import ./matching { Route }
import ./modes { Permissions }
import ./plans { Plan }
import ./steps { Step }

// A failure or a cancel leaves the folder between two steps, where a new plan can start.
pub fn apply(root: io.Folder, plan: Plan, edit checksums: Checksums) {
  // **Protected paths on disk.** No call that opens, creates, moves or removes names one.
  claim before io.Folder.open(_, path) { not plan.protection.covers(path) }
  claim before io.Folder.create_new(_, path, _, _, _) { not plan.protection.covers(path) }
  claim before io.Folder.make_folders(_, path, _, _) { not plan.protection.covers(path) }
  claim before io.Folder.remove(_, path, _) { not plan.protection.covers(path) }
  claim before io.Folder.rename(_, from, to, _, _) {
    not plan.protection.covers(from) and not plan.protection.covers(to)
  }

  claim before io.Folder.rename_new(_, from, to, _, _) {
    not plan.protection.covers(from) and not plan.protection.covers(to)
  }

  // Nor is a path above one renamed.
  claim before io.Folder.rename(_, from, _, _, _) { not plan.protection.has_any_below(from) }
  claim before io.Folder.rename_new(_, from, _, _, _) { not plan.protection.has_any_below(from) }

  // **No half-made file in the tree.** A copy is written among the server's own files.
  claim before io.Folder.create_new(_, path, _, _, _) { layout.is_own(path) }

  // Nor is a mode set anywhere else.
  claim before file_details.set_metadata(_, path, _, _, _, _, _) { layout.is_own(path) }

  // **The plan is what runs.** Its steps are performed in order, and none after one has failed.
  claim before perform(_, step, _) {
    plan.steps.get(perform.calls.size) == step and perform never failed
  }

  claim if succeeds {
    perform.calls.size == plan.steps.size and perform never failed
  }

  // It has no other way to a file.
  claim never uses files except [
    io.Folder.open,
    io.Folder.create_new,
    io.Folder.make_folders,
    io.Folder.remove,
    io.Folder.rename,
    io.Folder.rename_new,
    io.Folder.sync_all,
    io.File.add,
    io.File.close,
    io.File.stat,
    file_details.metadata_in,
    file_details.set_metadata,
    hashing.read_through,
  ]

  var unsynced = Set<Text>()
  for step in plan.steps {
    if not tasks.yield_now() { fail root.error("", :canceled) }
    perform(root, step, edit checksums)
    match step {
      :duplicate(route) => unsynced.extend([route.to, paths.parent(route.to)])
      :move(route) | :replace(route) =>
        unsynced.extend([paths.parent(route.to), paths.parent(route.from)])
      :remove(path) => {
        unsynced.swap_remove(path)
        unsynced.add(paths.parent(path))
      }
      :make_folder(path) => unsynced.extend([path, paths.parent(path)])
      :set_mode(path, _) => unsynced.add(path)
      :sync => {
        root.sync_all(unsynced.keys())
        unsynced.clear()
      }
    }
  }
}

fn perform(root: io.Folder, step: Step, edit checksums: Checksums) {
  // Only a step that says so overwrites or removes anything.
  claim before io.Folder.rename(_, from, to, _, _) {
    step is :replace(route) and from == route.from and to == route.to
  }

  claim before io.Folder.remove(_, path, _) { step == :remove(path) }

  // A step's mode is set as planned, and no owner, group or time is.
  claim before file_details.set_metadata(_, path, mode, modified, accessed, user, group) {
    step is :set_mode(planned, permissions)
      and path == planned
      and mode is some(bits)
      and bits == permissions
      and modified is none
      and accessed is none
      and user is none
      and group is none
  }

  // **Hard links.** That only reaches a file that has just been found to have no other name.
  claim before file_details.set_metadata(_, path, _, _, _, _, _) {
    last file_details.metadata_in(_, examined) returned some(metadata)
      and examined == path
      and metadata.kind is :file
      and metadata.links <= 1
  }

  // **Copies are checked.** A copy fails unless the bytes that it read are the planned content.
  claim if succeeds and step is :duplicate(route) {
    last hashing.read_through returned content and content == route.content
  }

  match step {
    :duplicate(route) => duplicate(root, route, edit checksums)
    :move(route) => {
      root.rename_new(route.from, route.to, durable: false)
      checksums.follow(route.from, route.to)
    }
    :replace(route) => {
      root.rename(route.from, route.to, durable: false)
      checksums.follow(route.from, route.to)
    }
    :remove(path) => {
      root.remove(path, durable: false)
      checksums.forget(path)
    }
    :make_folder(path) => root.make_folders(path, durable: false)
    :set_mode(path, permissions) => set_mode(root, path, permissions)
    :sync => {}
  }
}

// A mode belongs to a file and not to its name, so this refuses one that has another name too.
fn set_mode(root: io.Folder, path: Str, permissions: Permissions) {
  metadata = file_details.metadata_in(root, path) else fail root.error(path, :missing)
  if metadata.kind is not :file or metadata.links > 1 { fail root.error(path, :changed) }
  file_details.set_metadata(root, path, mode: permissions)
}

fn duplicate(root: io.Folder, route: Route, edit checksums: Checksums) {
  source = root.open(route.from)
  target = root.create_new(route.to, none)
  content = hashing.read_through(source, chunk => target.add(chunk))
  if content != route.content { fail source.error(:changed) }
  checksums.remember(route.to, target, content)
  target.close()
}
