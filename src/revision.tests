import ./helpers/brewer { after_first_save, conflict, seen }

const pale_ale = """
  Batch: 20.0 L
  Efficiency: 72 % locked
  Pale: 4.50 kg
  Crystal: 0.40 kg
  Hops: 40 g
  OG: 1.054
  ABV: 5.3 %
  IBU: 24
  OG = 1 + (Pale * 308 + Crystal * 284) * Efficiency / 100 / Batch / 1000
  ABV = (OG - 1) * 0.75 * 131.25
  IBU = 1.65 * 0.000125^(OG - 1) * 0.219 * Hops * 54 / Batch
  """

test "a recipe that was rounded by hand is left alone" {
  brewer = after_first_save(pale_ale)
  expect brewer.text() == pale_ale and brewer.notes == []
}

test "the figures that he touched least recently give way, in either direction" {
  var brewer = after_first_save(pale_ale)
  expect brewer.change("Batch: 20.0", "Batch: 25.0") == "OG 1.043, ABV 4.25, IBU 21"
  expect brewer.change("OG: 1.043", "OG: 1.060") == "Crystal 2.46, ABV 5.9, IBU 18.2"
  expect brewer.change("Crystal: 2.46", "Crystal: 0.50") == "Pale 6.30"
  expect brewer.change("IBU: 18.2", "IBU: 35") == "Hops 77"
  expect brewer.change("Pale: 6.30", "Pale: 5.00") == "Batch 20.2, Hops 62"
}

test "going back to the old batch size brings back every old number, however often" {
  var brewer = after_first_save(pale_ale)
  for _ in 0..20 {
    _ = brewer.change("Batch: 20.0", "Batch: 23.7")
    _ = brewer.change("Batch: 23.7", "Batch: 20.0")
    expect brewer.text() == pale_ale
  }
}

test "locking a rounded figure doesn't pass its rounding on to the grain" {
  var brewer = after_first_save(pale_ale)
  _ = brewer.change("Batch: 20.0", "Batch: 25.0")
  expect brewer.change("OG: 1.043", "OG: 1.043 locked") == ""
  expect brewer.change("Hops: 40", "Hops: 80") == "IBU 42"
}

test "a conflict is named, stays as it is, and goes when its cause does" {
  var brewer = after_first_save(pale_ale)
  _ = brewer.change("OG: 1.054", "OG: 1.054 locked")
  expect brewer.change("ABV: 5.3", "ABV: 8.0") == "" and brewer.save() == ""
  expect brewer.notes == [
    "Conflict: the formula on line 10 can't hold with OG at 1.054 (locked) and ABV at 8.0 (just typed). Change one, or write ? for its number.",
    "No number was changed.",
  ]

  match each(0, 1, 2) {
    0 => expect brewer.change("ABV: 8.0", "ABV: 5.3") == ""
    1 => expect brewer.change("ABV: 8.0", "ABV: ?") == "ABV 5.3"
    else => expect brewer.change("1.054 locked", "1.054") == "Crystal 3.07, OG 1.081, IBU 18.8"
  }

  expect brewer.notes == []
}

test "a new recipe's blanks are worked out, and its numbers are never changed" {
  expect after_first_save("a: 3\nb: ?\nc: ?\nunused: ?\nb = a / 7\nc * b = 100").text()
    == "a: 3\nb: 0.43\nc: 233\nunused: ?\nb = a / 7\nc * b = 100"
  expect after_first_save("a: 1\nb: 1\nc: 3\nc = a + b").notes[0].starts_with("Conflict")
  expect after_first_save("a: 3\nb: ?\nc: ?\na = b + c").notes[0]
    == "The formulas don't settle b and c. Type a number for one."
}

test "small blanks that the formulas leave open get a note, and no numbers" {
  expect after_first_save("a: ?\nb: ?\na + b = 0.0001").notes.first()
    == "The formulas don't settle a and b. Type a number for one."
}

test "at any size that can be written, blanks get numbers just if the formulas settle them" {
  total = F64.from_decimal(each(1, 3, 7), each(-5..=12)).to_fixed(5)
  open = "a: ?\nb: ?\na + {each(1, 4)} * b = {total}"
  expect after_first_save(open).text() == open
  expect after_first_save("{open}\na = b").notes == []
}

test "contradictory formulas and mistakes leave every number as it is" {
  var brewer = after_first_save("a: 1\nb: 2\nc: 1\nd: 1\nb = a + 1\nc = d")
  expect brewer.change("d: 1", "d: 5\nb = a") == ""
  expect brewer.notes[0]
    == "Conflict: the formulas on lines 5 and 6 can't hold for any amounts of a and b."
  expect brewer.change("b = a\n", "b = (\n") == "" and brewer.notes[0].starts_with("Can't read")
  expect brewer.change("b = (\n", "") == "c 5"
}

test "editing a formula rebalances the recipe" {
  var brewer = after_first_save(pale_ale)
  expect brewer.change("0.75", "0.85") == "ABV 6.0"
}

test "only a figure that's written with a sign can cross zero" {
  var signed = after_first_save("a: 5\nb: +1.0\nb = a - 4")
  var plain = after_first_save("a: 5\nb: 1.0\nb = a - 4")
  expect signed.change("a: 5", "a: 2") == "b -2.0" and signed.change("a: 2", "a: 7") == "b +3.0"
  expect plain.change("a: 5", "a: 2") == "" and plain.notes[0].contains("a at 2 (just typed)")
}

test "a figure below zero is still below zero after he asks for it to be worked out" {
  var brewer = after_first_save("a: 2\nb: -2\nb = a - 4")
  expect brewer.change("b: -2", "b: ?") == "b -2"
}

test "a ? in a recipe that balances gets its old number back, and nothing else changes" (
  a: i16,
  b: i16,
  has_plus: Bool,
) {
  lines = [("a", Int(a)), ("b", Int(b)), ("c", Int(a) + b)].map(((name, amount)) => {
    "{name}: {if has_plus and amount >= 0 { "+" } else { "" }}{amount}\n"
  })

  text = "{lines.join("")}c = a + b"
  line = lines[each(0..3)]
  var brewer = after_first_save(text)
  _ = brewer.change(line, "{line[..3]}?\n")
  expect brewer.text() == text and brewer.notes == []
}

test "a figure is found on the other side of a max, or of zero if it has a sign" {
  var water =
    after_first_save("batch: 0\nkettle: 20 locked\ntop up: 0\ntop up = max(0, batch / kettle - 5)")
  expect water.change("top up: 0", "top up: 40") == "batch 900"
  var cellar = after_first_save("cold: +5.0\nheat: 10.0\nheat = 10 - min(cold, 0)")
  expect cellar.change("heat: 10.0", "heat: 15.0") == "cold -5.0"
  var inverse = after_first_save("a: +5.0\nb: +0.20\nb = 1 / a")
  expect inverse.change("+0.20", "-0.50") == "a -2.0"
}

test "a gravity of 1.000 takes away the grain, and doesn't flood the brewery" {
  var brewer = after_first_save("grain: 5.0\nbatch: 20\nog: 1.050\nog = 1 + 0.2 * grain / batch")
  expect brewer.change("og: 1.050", "og: 1.000") == "grain 0.0"
  expect brewer.change("og: 1.000", "og: 1.040") == "grain 4.0"
}

test "a batch of zero is a conflict, and not a batch that's nearly zero" {
  var brewer = after_first_save(pale_ale)
  expect brewer.change("Batch: 20.0", "Batch: 0") == ""
  expect brewer.notes[0].contains("can't hold with Batch at 0 (just typed)")
}

test "a locked figure isn't bent within its rounding to make room for a typed one" {
  var brewer = after_first_save(
    "grain: 5.00\nog: 1.050 locked\nabv: 5.00\nog = 1 + grain / 100\nabv = (og - 1) * 100"
  )
  expect brewer.change("abv: 5.00", "abv: 5.04") == "" and brewer.notes[0].starts_with("Conflict")
}

test "a locked figure agrees with what he works out from the number that he can see" {
  var brewer = after_first_save(pale_ale)
  expect brewer.change("Batch: 20.0", "Batch: 25.0") == "OG 1.043, ABV 4.25, IBU 21"
  _ = brewer.change("OG: 1.043", "OG: 1.043 locked")
  _ = brewer.change("ABV: 4.25", "ABV: 4.23")  // This is 0.043 * 0.75 * 131.25.
  expect brewer.notes == []
}

test "a locked figure that bent in a new recipe stays bent, but only within its rounding" {
  text = "Efficiency: 72 % locked\nYield: 144.8\nYield = 2 * Efficiency"
  var brewer = seen(text)
  expect brewer.file == text and brewer.adjust("144.8", "?") == "Yield 144.8"
  expect after_first_save(text.replace("144.8", "145.2")).notes
    == conflict("formula on line 3", "Efficiency at 72 (locked) and Yield at 145.2 (just typed)")
}

test "a division by zero isn't hidden by 0.1 + 0.2 being a little over 0.3" {
  var brewer = after_first_save("a: 0.1 locked\nb: 0.2 locked\nc: 10\nc = 1 / (a + b - 0.2)")
  expect brewer.notes == [] and brewer.change("- 0.2", "- 0.3") == ""
  expect brewer.notes[0].starts_with("Conflict")
}

test "a figure isn't blown up until a formula that can't hold looks near enough" {
  var brewer = after_first_save("a: 5000000\na = a")
  expect brewer.change("a = a", "a = a + 1") == "" and brewer.notes[0].starts_with("Conflict")
}

test "nor are counts of yeast cells, though an F64 can barely see their contradiction" {
  var brewer = after_first_save("a: 200000000001\nb: 200000000000\na = b + 1\n# a = b + 2")
  expect brewer.change("# ", "") == "" and brewer.notes[0].starts_with("Conflict")
}

test "the malt isn't piled up until the bitterness is too small for an F64" {
  var brewer = after_first_save(pale_ale.replace("40 g", "40 g locked"))
  expect brewer.change("IBU: 24", "IBU: 0") == ""
  expect brewer.notes[0].contains("can't hold with Hops at 40 (locked) and IBU at 0 (just typed)")
}

type Digit = Int where 2 <= it <= 4
type Zeros = Int where 0 <= it <= 15

// No amounts satisfy any of these. UNIT is about the size of the figures, and GAP is any size.
table Impossible | formulas: Str {
  shifted        | "a = a + GAP"
  parallel       | "a = b + GAP\na = b"
  scaled         | "1000000000 * a = 1000000000 * b + GAP\n1000000000 * a = 1000000000 * b"
  inverse        | "GAP * UNIT / a = 0"
  decay          | "GAP * exp(-a / UNIT) = 0"
  power          | "GAP * 0.000125^((a + b) / UNIT) = 0"
}

test "a recipe that has no solution keeps its numbers, however large they are" (
  impossible: Impossible,
  digit: Digit,
  zeros: Zeros,
  gap_zeros: Zeros,
) {
  unit = "1{"0".repeat(zeros)}"
  amount = "{digit}{unit[1..]}"
  gap = F64.from_decimal(1, gap_zeros - 6).to_fixed(6)
  var brewer = after_first_save("a: {amount}\nb: {amount}\nFORMULAS")
  expect brewer.change("FORMULAS", impossible.formulas.replace("UNIT", unit).replace("GAP", gap))
    == ""
}

test "a small change to a count of yeast cells is passed on" {
  var brewer = after_first_save("a: 200000000000\nb: 200000000001\nb = a + 1")
  expect brewer.change("a: 200000000000", "a: 200000000010") == "b 200000000011"
}

test "a remembered value that its number can't stand for isn't used" {
  var last = revise(recipe.parse("a: 1\nb: 2\nc: 3\nc = a + b"), Memory {}).memory
  last.figures[1].settled = Settled { written: "2", value: each(7.0, -7.0), places: 0 }
  expect revise(recipe.parse("a: 5\nb: 2\nc: 3\nc = a + b"), last).numbers == ["5", "2", "7"]
}
