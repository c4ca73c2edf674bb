// balance FOLDER
//
// Balances each NAME.recipe in FOLDER.
import cli
import io
import ./shelf { Shelf }

// Keeps the figures of each .recipe file in a folder true to its formulas.
data Options { folder: cli.File }

Options is cli.Cli { folder as "FOLDER" }

const has_notes: u8 = 1
const failed: u8 = 2

fn balance_once(recipes: Shelf) -> u8 {
  var exit_code: u8 = 0
  for name in recipes.recipes() {
    outcome = recipes.balance(name) catch e {
      exit_code = io.report(failed, "balance: {e}")
      continue
    }

    outcome.print(name)
    if not outcome.response.notes.is_empty() { exit_code = max(exit_code, has_notes) }
  }

  exit_code
}

fn run(options: Options) -> u8 {
  recipes = Shelf.open(options.folder.path()) catch io.Error { reason: :busy, .. } {
    return io.report(failed, "balance: another copy is using {options.folder}")
  }

  balance_once(recipes)
}

fn main() -> u8 {
  options = cli.read<Options>("balance") catch e { return cli.report(e) }
  run(options) catch e { io.report(failed, "balance: {e}") }
}
