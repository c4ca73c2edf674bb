fn parsed(text: Str) -> Formula {
  parse(text, Map.of_pairs([("a", 0), ("b", 1), ("crystal 60", 2)]))
}

fn gap(text: Str) -> F64? { parsed(text).measure([2.0, 3.0, 0.5])?.gap }

test "operators bind as they do in mathematics" {
  expect gap("1 + a * b = 0") == 7.0
  expect gap("(1 + a) * b = 1") == 8.0
  expect gap("12 / a / b - 1 - 1 = 0") == 0.0
  expect gap("-a^2 = 0") == -4.0
  expect gap("a^b^2 = 0") == 512.0
  expect gap("a^-1 = .5") == 0.0
  expect gap("min(a, b) * 10 + MAX(a, b) = 0") == 23.0
  expect parsed("sqrt(16) + ln(exp(a)) + log10(1000) = 9").holds([2.0])
}

test "a name can have several words, in any case" {
  expect gap("Crystal   60 * 2 = A") == -1.0
  expect parsed("b + crystal 60 = b * b").figures == [1, 2]
}

test "a mistake is explained" {
  expect parsed("a = b +") fails Unreadable { reason: "expected a number or a name at the end" }
  expect parsed("a = 2 b") fails Unreadable { reason: "expected an operator before \"b\"" }
  expect parsed("a = (b") fails Unreadable { reason: "expected \")\" at the end" }
  expect parsed("a = 1.2.3") fails Unreadable { reason: "1.2.3 isn't a number" }
  expect parsed("a = sin(b)") fails Unreadable { reason: "there's no function called sin" }
  expect parsed("a = Oats") fails UnknownFigure { name: "Oats" }
  expect parsed("(".repeat(5000)) fails Unreadable { reason: "it's nested too deeply" }
}

test "a formula with a part that has no value doesn't hold" {
  expect gap(each("a / 0 = 1", "sqrt(-a) = 1", "ln(0) = a", "min(1 / 0, a) = a")) is none
}

test "only the arithmetic's own error is forgiven" {
  expect parsed("a + b = 0.3").holds([0.1, 0.2])
  expect parsed("(a + b - 0.3) * 131 = 0").holds([0.1, 0.2])
  expect not parsed("a + b = 0.3000001").holds([0.1, 0.2])
  expect not parsed("a / b = 0").holds([1.0, 1e30])
}

test "a gap isn't forgiven beside a division by zero, or because the figures are large" {
  expect not parsed("7 = 1 / (a + b - 0.3)").holds([0.1, 0.2])
  expect not parsed("a = b + 1").holds([2e11, 2e11])
  expect parsed("a - b * 1.1 = 0").holds([2.2e11, 2e11])
}

test "a divisor that's only the arithmetic's own error is zero, whatever it divides" (
  a: u16,
  b: u16,
) {
  sum = F64.from_decimal(Int(a) + b, -2).to_fixed(2)
  divisor =
    each("X", "1000 * X", "X^2", "max(X, -X)", "sqrt(X * X)").replace("X", "(a + b - {sum})")
  formula = parsed(each("0 / (X) = 0", "(X) / (X) = 1", "0 * (X)^-2 = 0").replace("X", divisor))
  values = [F64.from_decimal(a, -2), F64.from_decimal(b, -2)]
  expect not formula.holds(values) and formula.holds([values[0] + 0.000001, values[1]])
}

test "each slope matches the effect of a small change" {
  formula = parsed(
    each(
      "a * b - a / b = -a",
      "a^b = (-b)^2",
      "sqrt(a) * exp(b) = ln(a) + log10(b)",
      "min(a, b) = 3 * max(a, b)",
    )
  )
  before = formula.measure([2.0, 3.0]) else panic("it has a value")
  slot = each(0, 1)
  var moved = [2.0, 3.0]
  moved[formula.figures[slot]] += 1e-7
  after = formula.measure(moved) else panic("it has a value")
  expect before.slopes[slot].is_near((after.gap - before.gap) / 1e-7, 1e-4)
}

test "a formula with shares is off by as much as it would be with their multiples" {
  formula = parsed("a * crystal 60 + b^2 = 7 / (1 + a)")
  size = each(1.5, 0.0, -2.0)
  shared = formula.with_shares([Share { factor: 3, size }, Share { factor: 3, size: 0.25 }, none])
  expect shared.figures.sorted() == [2, 3]
  reading = shared.measure([9.0, 9.0, 0.5, 3.0]) else panic("it has a value")
  plain = formula.measure([size * 3.0, 0.75, 0.5]) else panic("it has a value")
  expect reading.gap == plain.gap and reading.tolerance == plain.tolerance

  after = shared.measure([9.0, 9.0, 0.5, 3.0 + 1e-7]) else panic("it has a value")
  slot = shared.figures.find(3) else panic("it uses the factor")
  expect reading.slopes[slot].is_near((after.gap - reading.gap) / 1e-7, 1e-4)
}

test "a ratio between multiples of one factor has no slope" (a: u16, b: u16, c: u16) {
  shares = [a, b, c].map(n => some(Share { factor: 3, size: (F64(n) + 1.0) / 100.0 }))
  ratio = parsed(each("a / (a + b + crystal 60) * 100 = 5", "(a + b) / crystal 60 = 2"))
  expect ratio.with_shares(shares).measure([0.0, 0.0, 0.0, 1.3])?.slopes == [0.0]
}
