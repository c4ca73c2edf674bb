// These take the watcher's lines from what it really writes, so they don't repeat its wordings.
import ./history { History }

// A recipe for each wording. X and Y stand for the names of two figures.
table Trouble     | recipe: Str {
  version         | "X: 1\nY: ?\nY = X"
  one_formula     | "X: 1 locked\nY: -2.5\nY = X"
  three_formulas  | "X: 1\nb: ?\nc: ?\nd: .5\nY: 2 locked\nX = b\nb = c + d\nc = Y"
  one_figure      | "X: 0\n1 / X = 1"
  any_amounts     | "X: 1\nb: 1\nY: 2\nY = X + b\nY = X + b + 1"
  no_figures      | "1 = 2"
  unsettled       | "X: ?\nb: ?\nY: ?\nX + b + Y = 1"
  no_operand      | "X: 1\nX ="
  no_operator     | "X: 1\nX = 1 \"or\" so, (Y)."
  no_bracket      | "X: 1\nX = (1"
  no_comma        | "X: 1\nX = min(1)"
  no_equals       | "X: 1\nX, = 1"
  bad_number      | "1.2.3 = 1"
  bad_function    | "X(1) = 1"
  too_deep        | "DEEP1 = 1"
  unknown_figure  | "X = 1"
  repeated_figure | "X: 1\nX: 2\nX = 1"
  locked_blank    | "X: ? locked\nX = 1"
  label           | "X: 1\nY: X = 1"
  like_a_limit    | "X: 1\nX < 2"
  listed_twice    | "X: 1\nTogether: X, X"
  no_list         | "X: 1\nTogether: X"
}

table Word | text: Str {
  plain    | "malt"
  version  | "version"
  joiner   | "and"
  place    | "at"
  numbered | "no 60"
  accented | "Früh"
  spaced   | "\u{a0}_"
}

type Name = (Word, List<Word>)

fn spelled(name: Name) -> Text {
  ([name.0] + name.1.first_items(3)).map(w => w.text).join(" ")
}

fn response_to(text: Str) -> Text {
  var history = History.new()
  history.respond(text).text
}

fn Trouble.lines(self, x: Name, y: Name) -> List<Text> {
  text =
    @recipe.replace("X", spelled(x)).replace("Y", "{spelled(y)} 2").replace("DEEP", "-".repeat(501))
  footer = response_to(text).cut_text("\n\n").1 else panic("the watcher adds lines")
  footer.lines().map(line => Text(line))
}

// Whether the line is still in its place after a save. It's that, or else gone without trace.
fn is_kept(line: Str, line_end: Str) -> Bool {
  text = "Above{line_end}{line}{line_end}Below{line_end}"
  written = response_to(text)
  expect written.starts_with(text) or written.starts_with("Above{line_end}Below{line_end}")
  written.starts_with(text)
}

test "each line that the watcher writes is removed, and none that he has reworded" (
  x: Name,
  y: Name,
  has_crlf: Bool,
) {
  set_time_limit(120s)
  line_end = if has_crlf { "\r\n" } else { "\n" }
  for line in each(Trouble.all).lines(x, y) {
    expect not is_kept(line, line_end)
    expect is_kept("{line} I agree.", line_end) and is_kept(line[..line.size - 1], line_end)

    // Between quotes, a note can have any part of a formula.
    for at in 0..(line.find('"') else line.size) {
      if line[at] == ' ' {
        expect is_kept("{line[..at]} (really!){line[at..]}", line_end)
      }
    }
  }
}

test "a line of his is kept, whatever follows [balance]" (words: Text) {
  opening =
    each("", " ", " version ", " Conflict: ", " Line 3 ", " Can't read the formula on line 3: ")
  expect is_kept("[balance]{opening}{words.replace("\n", " ")}!", "\n")
}

test "a note is known again, whatever it quotes from his text" (name: Text, code: Text) {
  text = each(Trouble.all).recipe.replace("= 1", "= {code}").replace("X", name)
  written = response_to(text)
  expect response_to(written) == written
}
