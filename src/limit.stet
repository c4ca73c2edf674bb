// A limit on a figure, such as `Batch <= 23`.
import scan
import unicode
import ./formula { UnknownFigure }
import ./number { Number }

pub type Side = at_most | at_least

pub type Limit {
  pub readonly line_number: Int,
  pub readonly text: Text,
  pub readonly figure: Size,  // its position in the recipe
  pub readonly side: Side,
  pub readonly number: Number,
  written: Text,  // the number as it's spelled
}
  claim number.parse(@written) is some(parsed) and identical(parsed, @number)

// Returns none if the text isn't worded as a limit. `positions` is as for `formula.parse`.
pub fn parse(line_number: Int, text: Str, positions: Map<Text, Size>) -> Limit? {
  var input = scan.new(text)
  name = formula.read_name(edit input)
  side: Side = if input.eat("<=") {
    :at_most
  } else if input.eat(">=") {
    :at_least
  } else {
    return none
  }

  written = input.rest.trim()
  bound = try number.parse(written)
  if name.is_empty() { return none }
  figure = positions.get(unicode.name_key(name)) else fail UnknownFigure { name }
  Limit { line_number, text, figure, side, number: bound, written }
}
