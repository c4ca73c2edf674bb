import ./recipe
import ./rounding

fn limits_of(lines: Str) -> List<Limit> { recipe.parse("a: 1\n{lines}").limits }

test "a number gets more places rather than be rounded past a limit" {
  expect write(17.96, 1, false, limits_of("a <= 17.96")) == "17.96"
  expect write(17.9551, 1, false, limits_of("a <= 17.957")) == "17.955"
  expect write(55.4, 0, false, limits_of("a >= 55.3")) == "55.4"
  expect write(-4.06, 1, true, limits_of("a >= -4.07")) == "-4.06"
  expect write(1.23456789, 1, false, limits_of("a <= 1.23456789\na >= 1.23456789")) == "1.23456789"
}

test "a number that's rounded to a limit, or away from it, gets no more places" {
  expect write(17.96, 1, false, limits_of(each("a <= 18", "a >= 17.96", ""))) == "18.0"
}

test "a limit that's finer than any places is written as he spelled it, with the figure's sign" {
  tiny = "0.{"0".repeat(200)}1"
  expect write(1e-201, 1, false, limits_of("a >= +{tiny}")) == tiny
  expect write(1e-201, 1, true, limits_of("a <= 5\na >= {tiny}")) == "+{tiny}"
  expect write(-1e-201, 1, true, limits_of("a <= -{tiny}")) == "-{tiny}"
}

type Scale = Int where -30 <= it <= 20

test "a value at its limit can always be written" (mantissa: i32, scale: Scale, places: Places) {
  bound = F64.from_decimal(mantissa, scale).to_fixed(max(-scale, 0))
  value = rounding.value_of(bound)
  text = write(value, places, true, limits_of("a <= {bound}\na >= {bound}"))
  expect rounding.value_of(text) == value
}
