import ./helpers/formulas { formulas_of }

const names = ["a", "b", "c", "d", "e"]

// Balances the formulas around a, which is fixed. Returns the values.
fn balanced(
  texts: [Text],
  values: [F64],
  members: [Size],
  keep_order: [Size],
  limits: [(Size, Range)] = [],
) -> Text? {
  formulas = formulas_of(names, texts)
  var alone = values.map(value => Candidate { value, possible: Range { low: 0.0, high: 1e6 } })
  alone[0].fixed_to = Range.only(values[0])
  for at, (figure, range) in limits {
    is_met = range.has(values[figure])
    alone[figure].bounds.push(Bound { limit: at, range, is_met })
  }

  amounts = values.map(value => Amount { value })
  solution = try balance(formulas, [copy members], alone, amounts, keep_order)
  solution.map(value => value.to_fixed(2)).join(" ")
}

test "a group gives way as one, in the turn of the member that's kept last" {
  (texts, values): (List<Text>, List<F64>) = (["a = b + c + d"], [12.0, 1.0, 3.0, 4.0, 7.0])
  expect balanced(texts, values, [1, 2, 4], [0, 1, 4, 3, 2]) == "12.00 2.00 6.00 4.00 14.00"
  expect balanced(texts, values, [1, 2, 4], [0, 1, 2, 4, 3]) == "12.00 1.00 3.00 8.00 7.00"
}

test "a group isn't broken up" {
  expect balanced(["a = b + c", "b = 4"], [12.0, 1.0, 3.0], [1, 2], [0, 1, 2]) is none
}

test "a factor with many formulas still makes room for an older figure" {
  values = [12.0, 1.0, 3.0, 2.0, 4.0]
  texts = List<Text>.filled(8, "a = b + c") + ["c = 3 * b + d - 2", "e = 4 * b"]
  expect balanced(texts, values, [1], [0, 1, 4, 3, 2]) == "12.00 1.00 11.00 10.00 4.00"

  // The group can't be kept, and is then free to be whatever keeps d.
  expect balanced(texts + ["min(c, 10) = c"], values, [1], [0, 1, 4, 3, 2])
    == "12.00 3.00 9.00 2.00 12.00"
}

test "a group is passed over if any member would pass a limit" {
  (texts, values): (List<Text>, List<F64>) = (["a = b + c + d"], [12.0, 1.0, 3.0, 4.0, 7.0])
  (high, outcome) = each((14.0, "12.00 2.00 6.00 4.00 14.00"), (13.9, "12.00 1.00 3.00 8.00 7.00"))
  expect balanced(texts, values, [1, 2, 4], [0, 3, 1, 2, 4], [(4, Range { low: 0.0, high })])
    == outcome
}

test "a member that's brought back to a limit takes its group along, unless it's at zero" {
  limits = [(Size(1), Range { low: 3.0, high: 9.0 })]
  expect balanced([], [1.0, 1.0, 3.0], [1, 2], [0, 1, 2], limits) == "1.00 3.00 9.00"
  expect balanced([], [1.0, 0.0, 3.0], [1, 2], [0, 1, 2], limits) is none
}

test "no factor in range takes a member past its bound, whichever sign it has" (
  size: i32,
  low: i32,
  width: u16,
) {
  range = Range { low: F64(low) / 100.0, high: (F64(low) + F64(width) + 1.0) / 100.0 }
  part = (F64(size) + 0.5) / 1000.0
  factors = factors_within(Bound { limit: 0, range, is_met: true }, part)
  expect range.has(part * factors.low) and range.has(part * factors.high)
  expect not range.has(part * (factors.low - 1e-14 * factors.low.abs() - 1e-300))
  expect not range.has(part * (factors.high + 1e-14 * factors.high.abs() + 1e-300))
}
