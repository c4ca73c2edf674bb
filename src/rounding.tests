// The rounding that NOTES.md allows, for tests to judge numbers by. It doesn't use number.stet.

pub fn value_of(text: Str) -> F64 { text.to_float() else panic("it's a number") }
pub fn places_of(text: Str) -> Int { (text.cut('.').1 else "").size }

// How far the true value may be from a written number.
pub fn leeway(text: Str) -> F64 {
  value = value_of(text)
  half_place = F64.from_decimal(5, -1 - places_of(text))
  too_far = if 0.9 <= value <= 1.2 { 0.0005 } else { 0.01 * value.abs() }

  // Within half a millionth, all six places would only add zeros.
  min(half_place, max(too_far, 0.0000005))
}

pub fn is_near_enough(text: Str, value: F64) -> Bool {
  (value_of(text) - value).abs() <= leeway(text) * 1.000001 + value.abs() * F64.epsilon()
}
