// A folder of recipes, with the history of each in .balance/.
import io
import json
import printf
import ./exchange
import ./history { History, Response }

pub type Shelf { folder: io.Folder, _lock: io.Lock }

// Fails with `busy` if another copy of the program has the folder.
pub fn Shelf.open(path: Path) -> Shelf {
  claim never uses files except [
    files.read,
    io.Folder.open_to_edit,
    io.Folder.lock,
    exchange.keep_leftover,
  ]

  folder = io.Folder.open_to_edit(path)
  lock = folder.lock(0s)  // The system releases it however this process ends.
  shelf = Shelf { folder, _lock: lock }
  shelf.keep_leftover()
  shelf
}

// Editors' backup and lock files have other endings, or begin with a dot.
pub fn is_recipe(name: Str) -> Bool { name.ends_with(".recipe") and not name.starts_with(".") }

pub fn Shelf.recipes(self) -> List<Text> {
  files = @folder.list().filter(entry => entry.stat.kind is not :folder)
  files.map(entry => entry.name).filter(name => is_recipe(name))
}

// The recipes that have a history, but are no longer in the folder.
pub fn Shelf.removed(self) -> List<Text> {
  known = @folder.list_names(exchange.own_folder) catch io.Error { reason: :missing, .. } { [] }
  present = Set.of(@recipes())
  known.filter(name => is_recipe(name) and not present.has(name))
}

// Lets the next recipe of this name count as new, unless it has one of this one's version lines.
pub fn Shelf.forget_if_removed(self, name: Str) {
  claim before io.Folder.save(_, path, _) { path == history_file(name) }
  claim never uses files except [files.read, io.Folder.save]

  if @folder.exists(name) { return }
  before = @load_history(name)
  var after = copy before
  after.forget_untagged()
  if after != before { @folder.save(history_file(name), json.encode(after)) }
}

pub data Outcome { response: Response, was_written: Bool }

// Balances one recipe. Fails with `busy` if it's being saved, and can then be called again.
pub fn Shelf.balance(self, name: Str) -> Outcome {
  // A recipe is only replaced if it still has what was read, and never after a failure to save its
  // history.
  claim before exchange.replace(_, replaced, expected, _) {
    replaced == name
      and (last exchange.read_finished(_, _) returned contents and contents == expected)
      and io.Folder.save never failed
  }

  // What replaces it is the response to that very text, so the claims on `respond` cover the file.
  claim before exchange.replace(_, _, expected, contents) {
    last History.respond(_, saved) returned answer
      and saved.bytes == expected
      and answer.text.bytes == contents
  }

  // The history isn't left until afterward, and a save in an old draft is rescued before the next.
  claim after exchange.replace(_, _, _, _) returned _ { io.Folder.save never called }
  claim before exchange.replace(_, _, _, _) { exchange.keep_leftover returned _ }

  // There's no other way for it to write to a recipe.
  claim before io.Folder.save(_, path, _) { path == history_file(name) }
  claim never uses files except [
    files.read,
    io.Folder.make_folders,
    io.Folder.save,
    exchange.read_finished,
    exchange.keep_leftover,
    exchange.replace,
  ]

  seen = exchange.read_finished(@folder, name)
  text = seen.utf8() else fail @folder.error(name, :not_utf8)

  // An empty file is likely half a save, and would make every figure of the next one look new.
  if text.is_empty() {
    return Outcome { response: Response { text, changes: [], notes: [] }, was_written: false }
  }

  before = @load_history(name)
  var after = copy before
  response = after.respond(text)
  was_written = response.text != text
  if after != before or was_written { @folder.make_folders(exchange.own_folder, mode: 0o700) }

  // The history knows the old version and the new one, so it's right whichever of them a crash
  // leaves. That's why it has to be saved first.
  if after != before { @folder.save(history_file(name), json.encode(after)) }
  if was_written {
    @keep_leftover()
    exchange.replace(@folder, name, seen, response.text)
  }

  Outcome { response, was_written }
}

fn history_file(name: Str) -> Text { "{exchange.own_folder}/{name}" }

fn Shelf.load_history(self, name: Str) -> History {
  saved = @folder.read(history_file(name)) catch io.Error { reason: :missing, .. } {
    return History.new()
  }

  json.decode_saved<History>(saved) catch _ {
    Log.line("balance: the history of {name} is damaged, so it counts as a new recipe")
    History.new()
  }
}

fn Shelf.keep_leftover(self) {
  if exchange.keep_leftover(@folder) is some(kept) {
    Log.line("balance: a write was interrupted. If your last save is missing, it's in {kept}")
  }
}

pub fn Outcome.print(self, name: Str) {
  changes = @response.changes.map(change => "{change.name} {change.from} -> {change.to}")
  lines = if not @response.notes.is_empty() {
    @response.notes
  } else if changes.is_empty() {
    ["balanced"]
  } else {
    [changes.join(", ")]
  }

  for line in lines {
    Console.print(printf.replace_control_chars("{name}: {line}"))
  }
}
