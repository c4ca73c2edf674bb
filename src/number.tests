import ./rounding

test "only a plain decimal is a number" {
  expect parse("1.050") == Number { value: 1.05, places: 3, has_sign: false }
  expect parse("-2") == Number { value: -2.0, places: 0, has_sign: true }
  expect parse("+.5") == Number { value: 0.5, places: 1, has_sign: true }
  expect parse(each("", ".", "-", "1e3", "1.2.3", "20,5", "--1", "inf")) is none
  expect parse("9".repeat(400)) is none
}

test "a value keeps the places that were typed, unless they'd be misleading" {
  expect write(5.2271, 2, false) == "5.23"
  expect write(35.3, 0, false) == "35"
  expect write(4.6, 0, false) == "4.6"
  expect write(1.0537, 2, false) == "1.054"
  expect write(0.004321, 1, false) == "0.0043"
  expect write(1e-12, 2, false) == "0.00"
  expect write(2.0, 1, true) == "+2.0" and write(-2.0, 1, true) == "-2.0"
}

test "a number stands for half of its last place, but at most 1%, or 0.0005 of a gravity" {
  (text, low, high) = each(
    ("4.50", 4.495, 4.505),
    ("72", 71.5, 72.5),
    ("4", 3.96, 4.04),
    ("-4", -4.04, -3.96),
    ("1", 0.9995, 1.0005),
    ("0.9", 0.8995, 0.9005),
    ("1.2", 1.1995, 1.2005),
    ("0.89", 0.885, 0.895),
    ("1.21", 1.205, 1.215),
    ("1.0540", 1.05395, 1.05405),
    ("0", -0.0000005, 0.0000005),
  )
  expect is_rounding(text, low) and is_rounding(text, high)
  expect not is_rounding(text, low - 1e-8) and not is_rounding(text, high + 1e-8)
}

type Scale = Int where -12 <= it <= 25

test "what's written stands for its value" (mantissa: i32, scale: Scale, places: Places) {
  value = F64.from_decimal(mantissa, scale)
  written = parse(write(value, places, true)) else panic("what's written is a number")
  expect written.places >= places and written.has_sign
  expect (written.value - value).abs() <= written.slack() + value.abs() * F64.epsilon()
}

test "a number gets the fewest places that are near enough, and never over six for that" (
  mantissa: i32,
  scale: Scale,
  places: Places,
) {
  value = F64.from_decimal(mantissa, scale)
  text = write(value, places, true)
  expect rounding.is_near_enough(text, value) and rounding.places_of(text) <= max(places, 6)
  for fewer in places..rounding.places_of(text) {
    shorter = value.to_fixed(fewer)
    expect (rounding.value_of(shorter) - value).abs() > rounding.leeway(shorter)
  }
}

test "the largest and the smallest values can be written" {
  value = each(F64.max_value(), -F64.max_value(), 5e-324, -0.0, 0.1234567890123455)
  expect rounding.is_near_enough(write(value, each(0, 6, 15), true), value)
}

test "a new figure gets three digits after it's rounded, and a gravity gets three places" {
  expect [99.9999, 35.3, 9.9999, 5.3, 1.05].map(value => write(value, usual_places(value), false))
    == ["100", "35.3", "10.0", "5.30", "1.050"]
}
