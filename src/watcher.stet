// The event loop. It balances each recipe shortly after it's saved.
import file_watch
import io
import system
import tasks
import ./shelf { Shelf }

// One save can be several renames and writes, so a recipe has to be quiet for this long first.
const quiet_time = 50ms

// How often to look again at a recipe that's still open for writing.
const busy_retry = 250ms

// Some editors remove a recipe as they save it, so it has to be missing for this long to be gone.
const gone_time = 2s

// How long a recipe that's being written back has to finish, after a signal.
pub const grace = 5s

type Chore = balance | forget
data Visit { chore: Chore, time: MonotonicTime }

fn Visit.new(chore: Chore, delay: Duration) -> Visit {
  Visit { chore, time: Clock.monotonic() + delay }
}

// What's to be done next about each recipe that may have changed.
type Due = Map<Text, Visit>

fn is_ignored(name: [u8], is_folder: Bool) -> Bool {
  is_folder or not shelf.is_recipe(system.decode_file_name(name))
}

// Watches the folder at `path`, which `recipes` has open, until the task is canceled.
pub fn run(recipes: Shelf, path: Path) {
  // The watch begins before the listing, so that no save can come unseen between the two.
  var watch = file_watch.watch_tree_filtered(path, [], is_ignored)
  var due: Due = Map()
  add_all(edit due, recipes)
  count = due.values().count(visit => visit.chore is :balance)
  Log.line("balance: watching {count} *.recipe in {path.display()}")

  while not tasks.is_canceled() {
    soonest = due.values().map(visit => visit.time).min()
    wait = if soonest is some(time) { max(time - Clock.monotonic(), 1ms) } else { forever }
    for change in tasks.limit_waits(wait, () => watch.next_skipping(is_ignored)) else [] {
      if change.kind is :watch_ended { fail io.error(path, :missing) }
      if change.kind is :events_lost { add_all(edit due, recipes) }

      // The watcher's own writes come here too. Balancing those finds nothing to do.
      if not is_ignored(change.name, change.is_folder) {
        due[system.decode_file_name(change.name)] = Visit(:balance, quiet_time)
      }
    }

    visit_first_due(edit due, recipes)
  }
}

fn add_all(edit due: Due, recipes: Shelf) {
  for name in recipes.removed() { due[name] = Visit(:forget, gone_time) }
  for name in recipes.recipes() { due[name] = Visit(:balance, quiet_time) }
}

// Takes just one, since the others may be saved again meanwhile and have to wait for quiet.
fn visit_first_due(edit due: Due, recipes: Shelf) {
  first = copy due.entry_list().min_by(entry => entry.value.time) else return
  if first.value.time > Clock.monotonic() { return }

  name = first.key
  due.swap_remove(name)
  if first.value.chore is :forget {
    recipes.forget_if_removed(name) catch e { Log.line("balance: {e}") }
    return
  }

  outcome = tasks.uncanceled(forever, () => recipes.balance(name)) catch e {
    match e.reason {
      :busy | :changed => due[name] = Visit(:balance, busy_retry)
      :missing => due[name] = Visit(:forget, gone_time)
      else => Log.line("balance: {e}")
    }

    return
  }

  if outcome.was_written { outcome.print(name) }
}
