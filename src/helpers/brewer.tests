// A brewer who edits a recipe and saves it, for the tests to play.
import json
import ../history { History }
import ../recipe

// The history goes through its saved form each time, as if the program had been restarted.
pub data Brewer {
  buffer: Text,  // what his editor shows
  reloads: Bool = true,
  file: Text = "",
  notes: List<Text> = [],
  history: Text = "\{}",
}

// Returns a brewer who has saved this new recipe, whatever came of that.
pub fn after_first_save(text: Str) -> Brewer {
  var brewer = Brewer { buffer: text }
  _ = brewer.save()
  brewer
}

// Does the same with a recipe that has to balance.
pub fn seen(text: Str) -> Brewer {
  brewer = after_first_save(text)
  expect brewer.notes == []
  brewer
}

// Returns the figures that the watcher changed, as do the other methods that save.
pub fn Brewer.save(edit self) -> Text {
  var history = json.decode_saved<History>(@history)
  response = history.respond(@buffer)
  (@file, @notes, @history) = (copy response.text, copy response.notes, json.encode(history))
  if @reloads { @buffer = copy @file }
  response.changes.map(change => "{change.name} {change.to}").join(", ")
}

// Edits every place that has this text, without saving.
pub fn Brewer.replace(edit self, from: Str, to: Str) {
  expect @buffer.contains(from)
  @buffer = @buffer.replace(from, to)
}

// Edits the one place in his own lines that has this text, and saves.
pub fn Brewer.change(edit self, from: Str, to: Str) -> Text {
  expect without_footer(@buffer).count(from) == 1
  @replace(from, to)
  @save()
}

// Does what `change` does, with an edit that has to balance.
pub fn Brewer.adjust(edit self, from: Str, to: Str) -> Text {
  changes = @change(from, to)
  expect @notes == []
  changes
}

// Changes a name wherever it stands, and saves.
pub fn Brewer.rename(edit self, from: Str, to: Str) -> Text {
  @replace(from, to)
  @save()
}

// Edits the line of a figure, whose number and the text after it are given to `reword`.
pub fn Brewer.edit_figure(edit self, name: Str, reword: fn(Str, Str) -> Text) {
  line = @buffer.lines().first_where(each => each.starts_with("{name}: "))
    else panic("it has that figure")
  (number, rest) = line[name.size + 2..].cut(' ')
  (from, to) = ("{line}\n", "{name}: {reword(number, rest else "")}\n")
  @replace(from, to)
}

pub fn Brewer.lock(edit self, name: Str) {
  @edit_figure(name, (number, rest) => "{number} {rest} locked")
}

// Types a number and saves.
pub fn Brewer.enter(edit self, name: Str, number: Str) -> Text {
  @edit_figure(name, (_, rest) => "{number} {rest}")
  @save()
}

pub fn Brewer.numbers(self) -> Text { recipe.parse(@file).numbers().join(" ") }

// The file up to the end of his own words.
pub fn Brewer.text(self) -> Text { without_footer(@file).trim_end() }

fn without_footer(text: Str) -> Text {
  parsed = recipe.parse(text)
  parsed.text(parsed.numbers(), [], "")
}

// The notes on one conflict.
pub fn conflict(formulas: Str, figures: Str) -> List<Text> {
  [
    "Conflict: the {formulas} can't hold with {figures}. Change one, or write ? for its number.",
    "No number was changed.",
  ]
}
