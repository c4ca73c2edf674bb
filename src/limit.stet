// A limit on a figure, such as `Batch <= 23`: reading it, and writing numbers that meet it.
import scan
import unicode
import ./formula { UnknownFigure }
import ./number { Number, Places }

pub type Side = at_most | at_least

pub type Limit {
  pub readonly line_number: Int,
  pub readonly text: Text,
  pub readonly figure: Size,  // its position in the recipe
  pub readonly side: Side,
  pub readonly number: Number,
  written: Text,  // the number as it's spelled
}
  claim number.parse(@written) is some(parsed) and identical(parsed, @number)

// Returns none if the text isn't worded as a limit. `positions` is as for `formula.parse`.
pub fn parse(line_number: Int, text: Str, positions: Map<Text, Size>) -> Limit? {
  var input = scan.new(text)
  name = formula.read_name(edit input)
  side: Side = if input.eat("<=") {
    :at_most
  } else if input.eat(">=") {
    :at_least
  } else {
    return none
  }

  written = input.rest.trim()
  bound = try number.parse(written)
  if name.is_empty() { return none }
  figure = positions.get(unicode.name_key(name)) else fail UnknownFigure { name }
  Limit { line_number, text, figure, side, number: bound, written }
}

const comparisons = ["<=", ">=", "≤", "≥"]

pub fn has_comparison(text: Str) -> Bool { comparisons.any(each => text.contains(each)) }

// Whether the text begins with a figure's name, any comparison, and a number.
pub fn resembles(text: Str, positions: Map<Text, Size>) -> Bool {
  var input = scan.new(text)
  name = input.eat_chars_while(c => c is not '<' | '>' | '≤' | '≥')
  if not (comparisons.any(each => input.eat(each)) or input.eat("<") or input.eat(">")) {
    return false
  }

  unsigned = unicode.trim(input.rest).trim_prefix("+").trim_prefix("-")
  unsigned.trim_prefix(".").get(0) is some('0'..='9')
    and positions.has(unicode.name_key(name.words().list().join(" ")))
}

pub fn on(limits: [Limit], figure: Size) -> List<Limit> {
  limits.filter(limit => limit.figure == figure)
}

pub fn Limit.allows(self, value: F64) -> Bool {
  match @side {
    :at_most => value <= @number.value
    :at_least => value >= @number.value
  }
}

// Whether a figure that's written like this is within the limit. A "?" is.
pub fn Limit.is_met_by(self, written: Str) -> Bool {
  shown = number.parse(written) else return true
  @allows(shown.value)
}

pub fn are_met(limits: [Limit], written: Str) -> Bool {
  limits.all(limit => limit.is_met_by(written))
}

// Does what `number.write` does, but adds places rather than round the value past a limit.
pub fn write(value: F64, places: Places, has_sign: Bool, limits: [Limit]) -> Text {
  claim number.is_rounding(result, value) and are_met(limits, result)

  usual = number.write(value, places, has_sign)
  if are_met(limits, usual) { return usual }

  // If no places are enough, the value is all but at a limit, whose own number will do.
  longer = List.filled_by(18 - places, more => number.to_places(value, places + more, has_sign))
  for text in longer + limits.map(limit => limit.spelled(has_sign)) {
    if number.is_rounding(text, value) and are_met(limits, text) { return text }
  }

  panic("a value is within its limits, or one of their numbers stands for it")
}

fn Limit.spelled(self, has_sign: Bool) -> Text {
  number.sign(@number.value, has_sign) + @written.trim_prefix("+").trim_prefix("-")
}
