// The event loop. It balances each recipe shortly after it's saved.
import file_watch
import io
import system
import tasks
import ./shelf { Shelf }

// One save can be several renames and writes, so a recipe has to be quiet for this long first.
const quiet_time = 50ms

// How often to look again at a recipe that's still open for writing.
const busy_retry = 250ms

// How long a recipe that's being written back has to finish, after a signal.
pub const grace = 5s

// When each recipe that may have changed is to be looked at.
type Due = Map<Text, MonotonicTime>

fn is_ignored(name: [u8], is_folder: Bool) -> Bool {
  is_folder or not shelf.is_recipe(system.decode_file_name(name))
}

// Watches the folder at `path`, which `recipes` has open, until the task is canceled.
pub fn run(recipes: Shelf, path: Path) {
  // The watch begins before the listing, so that no save can come unseen between the two.
  var watch = file_watch.watch_tree_filtered(path, [], is_ignored)
  var due: Due = Map()
  add_all(edit due, recipes)
  Log.line("balance: watching {due.size} *.recipe in {path.display()}")

  while not tasks.is_canceled() {
    soonest = due.values().min()
    wait = if soonest is some(time) { max(time - Clock.monotonic(), 1ms) } else { forever }
    for change in tasks.limit_waits(wait, () => watch.next_skipping(is_ignored)) else [] {
      if change.kind is :watch_ended { fail io.error(path, :missing) }
      if change.kind is :events_lost { add_all(edit due, recipes) }

      // The watcher's own writes come here too. Balancing those finds nothing to do.
      if not is_ignored(change.name, change.is_folder) {
        due[system.decode_file_name(change.name)] = Clock.monotonic() + quiet_time
      }
    }

    balance_first_due(edit due, recipes)
  }
}

fn add_all(edit due: Due, recipes: Shelf) {
  for name in recipes.recipes() { due[name] = Clock.monotonic() + quiet_time }
}

// Takes just one, since the others may be saved again meanwhile and have to wait for quiet.
fn balance_first_due(edit due: Due, recipes: Shelf) {
  first = copy due.entry_list().min_by(entry => entry.value) else return
  if first.value > Clock.monotonic() { return }

  name = first.key
  due.swap_remove(name)
  outcome = tasks.uncanceled(forever, () => recipes.balance(name)) catch e {
    match e.reason {
      :busy | :changed => due[name] = Clock.monotonic() + busy_retry
      :missing => {}  // It was removed, or an editor is about to put a new file in its place.
      else => Log.line("balance: {e}")
    }

    return
  }

  if outcome.was_written { outcome.print(name) }
}
