const names = ["a", "b", "c", "d", "e"]

// Balances the formulas around a, which is fixed. Returns the values.
fn balanced(texts: [Text], values: [F64], members: [Size], keep_order: [Size]) -> Text? {
  var positions = Map<Text, Size>()
  for at, name in names { positions[name] = at }
  formulas = texts.map(text => formula.parse(text, positions))
  var alone = values.map(value => Candidate { value, possible: Range { low: 0.0, high: 1e6 } })
  alone[0].fixed_to = Range.only(values[0])
  amounts = values.map(value => Amount { value })
  solution = try balance(formulas, [copy members], alone, amounts, keep_order)
  solution.map(value => value.to_fixed(2)).join(" ")
}

test "a group gives way as one, in the turn of the member that's kept last" {
  (texts, values): (List<Text>, List<F64>) = (["a = b + c + d"], [12.0, 1.0, 3.0, 4.0, 7.0])
  expect balanced(texts, values, [1, 2, 4], [0, 1, 4, 3, 2]) == "12.00 2.00 6.00 4.00 14.00"
  expect balanced(texts, values, [1, 2, 4], [0, 1, 2, 4, 3]) == "12.00 1.00 3.00 8.00 7.00"
}

test "a group isn't broken up" {
  expect balanced(["a = b + c", "b = 4"], [12.0, 1.0, 3.0], [1, 2], [0, 1, 2]) is none
}

test "a factor with many formulas still makes room for an older figure" {
  values = [12.0, 1.0, 3.0, 2.0, 4.0]
  texts = List<Text>.filled(8, "a = b + c") + ["c = 3 * b + d - 2", "e = 4 * b"]
  expect balanced(texts, values, [1], [0, 1, 4, 3, 2]) == "12.00 1.00 11.00 10.00 4.00"

  // The group can't be kept, and is then free to be whatever keeps d.
  expect balanced(texts + ["min(c, 10) = c"], values, [1], [0, 1, 4, 3, 2])
    == "12.00 3.00 9.00 2.00 12.00"
}
