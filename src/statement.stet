// What one line says about the recipe's figures: a limit, a formula, a group or nothing.
import unicode
import ./formula { Formula }
import ./limit { Limit }
import ./mistakes { LineMistake }

// A line without its comment. Its `text` is without its label too.
pub type Statement { line: Str, pub readonly text: Str, form: Form }

// What a line seems to be, before the figures are known. A limit has the form of a formula.
type Form = formula | labeled_formula | group | figure | prose

pub fn Statement.unlabeled(line: Str) -> Statement {
  text = without_comment(line)

  // A row of equals signs is an underline.
  is_formula = text.has('=') and not text.starts_with("==")
  Statement { line: text, text, form: if is_formula { :formula } else { :prose } }
}

// For a line that begins with a name and a colon, but isn't a figure.
pub fn Statement.labeled(line: Str, label: Str, after_label: Str) -> Statement {
  from line, after_label

  text = without_comment(after_label)
  form: Form = if label.lower_ascii() == "together" {
    :group
  } else if text.has('=') {
    :labeled_formula
  } else {
    :prose
  }

  Statement { line: without_comment(line), text, form }
}

pub fn Statement.of_figure(line: Str) -> Statement {
  Statement { line: without_comment(line), text: "", form: :figure }
}

fn without_comment(line: Str) -> Str { line.cut('#').0.trim() }

pub type Meaning = limit(Limit) | formula(Formula) | group(members: List<Size>) | nothing

// The first of these readings that fits the line wins:
// 1. a limit, even if it's on no figure
// 2. what only looks like a limit, whatever form the line has
// 3. what its form says
// It fails with the line's mistake, if it has one. `positions` is as for `formula.parse`.
pub fn Statement.meaning(self, line_number: Int, positions: Map<Text, Size>) -> Meaning {
  if @as_limit(line_number, positions) is some(found) { return :limit(found) }
  if @looks_like_limit(positions) { fail LineMistake.like_a_limit }
  match @form {
    :formula => :formula(@as_formula(positions))
    :group => :group(@as_members(positions))
    :labeled_formula if @has_lone_figure(positions) => fail LineMistake.labeled_formula
    :labeled_formula | :figure | :prose => :nothing
  }
}

fn Statement.as_limit(self, line_number: Int, positions: Map<Text, Size>) -> Limit? {
  if @form is not :formula { return none }
  limit.parse(line_number, @text, positions) catch formula.UnknownFigure(figure) {
    fail LineMistake.unknown_figure(figure.name)
  }
}

fn Statement.looks_like_limit(self, positions: Map<Text, Size>) -> Bool {
  if @form is :figure { return limit.has_comparison(@line) }

  // A "≤" can be part of a name, so what seems to be a label may be the limit.
  limit.resembles(@line, positions) or limit.resembles(@text, positions)
}

fn Statement.as_formula(self, positions: Map<Text, Size>) -> Formula {
  formula.parse(@text, positions) catch e {
    match e {
      formula.Unreadable(problem) => fail LineMistake.unreadable(problem.reason)
      formula.UnknownFigure(figure) => fail LineMistake.unknown_figure(figure.name)
    }
  }
}

fn Statement.as_members(self, positions: Map<Text, Size>) -> List<Size> {
  names = @pieces(',')
  if names.size < 2 or not names.all(name => formula.is_name(name)) { fail LineMistake.not_a_list }
  names.map(
    name => positions.get(unicode.name_key(name)) else fail LineMistake.unknown_figure(name)
  )
}

// Whether a figure's name stands alone on one side of an equals sign.
fn Statement.has_lone_figure(self, positions: Map<Text, Size>) -> Bool {
  @pieces('=').any(side => positions.has(unicode.name_key(side)))
}

// Splits the text, and spaces each piece as a name is spaced.
fn Statement.pieces(self, separator: u8) -> List<Text> {
  @text.split(separator).map(piece => piece.words().list().join(" "))
}
