// Carries out a plan. Nothing else changes the mirrored folder outside the server's own files.
import io
import tasks
import /share/paths
import /share/protection { Protection }
import /share/survey { Checksums }
import ./matching { Route }
import ./plans { Plan }
import ./steps { Step }

// A failure or a cancel leaves the folder between two steps, where a new plan can start.
pub fn apply(root: io.Folder, plan: Plan, edit checksums: Checksums) {
  var unsynced = Set<Text>()
  for step in plan.steps {
    if not tasks.yield_now() { fail root.error("", :canceled) }
    perform(root, step, plan.protection, edit checksums)
    match step {
      :duplicate(route) => unsynced.extend([route.to, paths.parent(route.to)])
      :move(route) | :replace(route) =>
        unsynced.extend([paths.parent(route.to), paths.parent(route.from)])
      :remove(path) => {
        unsynced.swap_remove(path)
        unsynced.add(paths.parent(path))
      }
      :make_folder(path) => unsynced.extend([path, paths.parent(path)])
      :sync => {
        root.sync_all(unsynced.keys())
        unsynced.clear()
      }
    }
  }
}

fn perform(root: io.Folder, step: Step, protection: Protection, edit checksums: Checksums) {
  proved require step.avoids(protection)

  match step {
    :duplicate(route) => duplicate(root, route, edit checksums)
    :move(route) => root.rename_new(route.from, route.to, durable: false)
    :replace(route) => root.rename(route.from, route.to, durable: false)
    :remove(path) => root.remove(path, durable: false)
    :make_folder(path) => root.make_folders(path, durable: false)
    :sync => {}
  }
}

fn duplicate(root: io.Folder, route: Route, edit checksums: Checksums) {
  source = root.open(route.from)
  target = root.create_new(route.to, none)
  content = survey.read_through(source, chunk => target.add(chunk))
  if content != route.content { fail source.error(:changed) }
  checksums.remember(target, content)
  target.close()
}
