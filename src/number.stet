// Numbers as a recipe shows them: what a written number stands for, and how to round a new one.

// An F64 has no more digits than this to show.
pub type Places = Int where 0 <= it <= 15

// Histories have a hash of this as it prints, in `Recipe.outline`, so its fields keep their names.
pub data Number {
  value: F64,
  places: Places,
  has_sign: Bool,  // A figure may cross zero only if it's written with + or -.
}

const digits = ascii_set("0123456789")
const most_added_places = 6

// Reads a plain decimal, such as 20, 1.052, .5 or -2.
pub fn parse(text: Str) -> Number? {
  has_sign = text.starts_with("+") or text.starts_with("-")
  (whole, rest) = text[if has_sign { 1 } else { 0 }..].cut('.')
  fraction = rest else ""
  if whole.skip(0, digits) < whole.size or fraction.skip(0, digits) < fraction.size { return none }
  value = try text.to_float()
  if not value.is_finite() { return none }
  Number { value, places: min(fraction.size, 15), has_sign }
}

// Of a specific gravity, only the digits after the point matter.
fn may_be_gravity(value: F64) -> Bool { 0.9 <= value <= 1.2 }

// How far the true value may be from the written one. That's half of the last place, but a short
// number isn't taken to be vague: nobody who writes 4 kg means 4.4.
pub fn Number.slack(self) -> F64 {
  half_place = 0.5 / F64(10).powi(@places)
  most = if may_be_gravity(@value) { 0.0005 } else { @value.abs() / 100.0 }
  least = 0.5 / F64(10).powi(most_added_places)

  // The extra billionth lets 5.25 be written as 5.2 or 5.3, though neither is exact in binary.
  min(half_place, max(most, least)) * (1.0 + 1e-9)
}

pub fn Number.stands_for(self, value: F64) -> Bool {
  value == @value or @value - @slack() <= value <= @value + @slack()
}

pub fn is_rounding(text: Str, value: F64) -> Bool {
  parse(text) is some(number) and number.stands_for(value)
}

// Writes a value with this many decimal places, or more if those would stray too far from it.
pub fn write(value: F64, places: Places, has_sign: Bool) -> Text {
  claim is_rounding(result, value)

  // Six places are near enough, unless an F64 can barely hold the places that he typed.
  for shown in places..=17 {
    text = to_places(value, shown, has_sign)
    if is_rounding(text, value) { return text }
  }

  panic("17 places stand for any finite value")
}

pub fn to_places(value: F64, places: Size, has_sign: Bool) -> Text {
  sign(value, has_sign) + value.abs().to_fixed(places)
}

pub fn sign(value: F64, has_sign: Bool) -> Str {
  if value < 0.0 { "-" } else if has_sign { "+" } else { "" }
}

// The places that show three significant digits, for a figure that never had a number.
pub fn usual_places(value: F64) -> Places {
  if may_be_gravity(value) { return 3 }
  if value.abs() >= 99.95 { 0 } else if value.abs() >= 9.995 { 1 } else { 2 }
}
