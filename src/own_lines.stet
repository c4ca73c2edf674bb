// Tells the watcher's own lines from the brewer's, by their whole wording.
//
// A note that's worded in any other way would be taken for his. And a wording has to stay here
// after the watcher stops using it, since some recipe may still have it.
import ./formula { is_name }
import ./number

pub const prefix = "[balance] "
pub const version_prefix = "[balance] version "
pub const tag_letters = "bcdfghjkmnpqrstv"

// Returns what follows "version", if this is a version line. That's several tags if the text was
// pasted together from several versions.
pub fn version_in(line: Str) -> Str? {
  tags = try line.trim().strip_prefix(version_prefix)
  if tags.split(' ').all(tag => is_tag(tag)) { tags } else { none }
}

fn is_tag(word: Str) -> Bool {
  (word.size == 12 or (word.size == 13 and word.ends_with("b")))
    and word.bytes.all(letter => tag_letters.has(letter))
}

pub fn is_note(line: Str) -> Bool {
  note = line.trim().strip_prefix(prefix) else return false
  note == "No number was changed."
    or matches(note, "Conflict: the ", is_conflict, ".")
    or matches(note, "The formulas don't settle ", are_names, ". Type a number for one.")
    or matches(note, "", is_name, " is given more than once.")
    or matches(note, "", is_name, " is listed together more than once.")
    or matches(note, "", is_name, " is locked, so it needs a number.")
    or matches(note, "Line ", is_line_problem, ".")
    or matches(note, "Can't read the formula on line ", is_reason, ".")
}

fn matches(text: Str, opening: Str, is_middle: fn(Str) -> Bool, ending: Str) -> Bool {
  text.strip_prefix(opening)?.strip_suffix(ending) is some(middle) and is_middle(middle)
}

fn is_conflict(text: Str) -> Bool {
  (formulas, some(rest)) = text.cut_text(" can't hold") else return false
  has_lines = matches(formulas, "formula on line ", is_line_number, "")
    or matches(formulas, "formulas on lines ", are_line_numbers, "")
  has_lines
    and (rest.is_empty()
      or matches(rest, " for any amounts of ", are_names, "")
      or matches(rest, " with ", are_figures, "). Change one, or write ? for its number"))
}

// As in "OG at 1.054 (locked) and ABV at 7.0 (just typed", without the last bracket.
fn are_figures(text: Str) -> Bool {
  text.replace(") and ", "), ").split_text("), ").all(figure => {
    matches(figure, "", is_amount, " (locked") or matches(figure, "", is_amount, " (just typed")
  })
}

fn is_amount(text: Str) -> Bool {
  (start, some(written)) = text.cut_last(' ') else return false
  matches(start, "", is_name, " at") and number.parse(written) is not none
}

fn is_line_problem(text: Str) -> Bool {
  (line, some(problem)) = text.cut(' ') else return false
  is_line_number(line)
    and (problem == "has a label before its formula. Remove the label, or begin the line with #"
      or problem
        == "looks like a limit. Give it a line of its own, with only a name, <= or >=, and a number, or put # before it"
      or problem == "needs two or more names with commas between"
      or matches(problem, "needs a figure with a plain number, such as \"", is_name, ": 1.5\""))
}

const expected = ["\"=\"", "\")\"", "\",\"", "an operator", "a number or a name"]

// As in "3: expected an operator at the end".
fn is_reason(text: Str) -> Bool {
  (line, some(reason)) = text.cut_text(": ") else return false
  is_line_number(line)
    and (reason == "it's nested too deeply"
      or matches(reason, "there's no function called ", is_name, "")
      or matches(reason, "", word => is_run_of(word, "0123456789."), " isn't a number")
      or expected.any(what => {
        reason == "expected {what} at the end"
          or matches(reason, "expected {what} before \"", code => not code.is_empty(), "\"")
      }))
}

fn is_run_of(text: Str, bytes: Str) -> Bool {
  not text.is_empty() and text.bytes.all(byte => bytes.has(byte))
}

fn is_line_number(text: Str) -> Bool { is_run_of(text, "0123456789") }

fn are_line_numbers(text: Str) -> Bool {
  (others, some(last)) = text.cut_text(" and ") else return false
  others.split_text(", ").all(line => is_line_number(line)) and is_line_number(last)
}

// "Malt and hops" is a name too, so the last two needn't be told apart.
fn are_names(text: Str) -> Bool {
  names = text.split_text(", ").list()
  names.all(name => is_name(name)) and (names.size == 1 or names[names.size - 1].contains(" and "))
}
