// balance [--once] FOLDER
//
// Watches FOLDER, and balances each NAME.recipe in it whenever that's saved.
import cli
import io
import sockets
import tasks
import ./shelf { Shelf }
import ./watcher

// Nothing writes to the folder but these, whose own claims say what they may do.
claim never uses files except [files.read, Shelf.open, Shelf.balance, Shelf.forget_if_removed]

// Keeps the figures of each .recipe file in a folder true to its formulas.
data Options {
  folder: cli.File,
  once: Bool,  // balance each recipe now and exit, without watching
}

Options is cli.Cli { folder as "FOLDER" }

const has_notes: u8 = 1
const failed: u8 = 2

fn balance_once(recipes: Shelf) -> u8 {
  var exit_code: u8 = 0
  for name in recipes.removed() {
    recipes.forget_if_removed(name) catch e { exit_code = io.report(failed, "balance: {e}") }
  }

  for name in recipes.recipes() {
    if tasks.is_canceled() { break }
    outcome = tasks.uncanceled(forever, () => recipes.balance(name)) catch e {
      exit_code = io.report(failed, "balance: {e}")
      continue
    }

    outcome.print(name)
    if not outcome.response.notes.is_empty() { exit_code = max(exit_code, has_notes) }
  }

  exit_code
}

fn run(options: Options) -> u8 {
  recipes = Shelf.open(options.folder.path()) catch io.Error { reason: :busy, .. } {
    return io.report(failed, "balance: another copy is using {options.folder}")
  }

  if options.once { return balance_once(recipes) }
  watcher.run(recipes, options.folder.path())
  0
}

fn main() -> u8 {
  options = cli.read<Options>("balance") catch e { return cli.report(e) }
  (exit_code, received) = sockets.until_signal([:int, :term, :hup], watcher.grace, () => {
    run(options) catch e { io.report(failed, "balance: {e}") }
  })

  if received is some(signal) { Signals.exit_with_signal(signal) }
  exit_code
}
