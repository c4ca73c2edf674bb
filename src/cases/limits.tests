// The owner's cases on limits, and the corners of their rules.
import ../helpers/brewer { Brewer, conflict, seen }
import ../helpers/recipes { kettle }

const batch_limit = "Batch <= 23  # my kettle"
const at_first = "72 20.0 5.00 30 60 1.055 39.5"

test "a figure gives way within its limits, or is passed over" {
  var brewer = seen(kettle)
  expect brewer.numbers() == at_first
  (wanted, changes) = each(("38", "Boil 52"), ("25", "Hops 19"))
  expect brewer.adjust("39.5", wanted) == changes
}

const too_thin = conflict(
  "formulas on lines 8 and 11",
  "Efficiency at 72 (locked), Pale at 5.00 (locked) and OG at 1.040 (just typed)",
)

fn asking_too_much() -> Brewer {
  var brewer = seen(kettle)
  brewer.replace("5.00 kg", "5.00 kg locked")
  expect brewer.change("1.055", "1.040") == "" and brewer.notes == too_thin
  brewer
}

test "a conflict has the limit that it needs, and editing that mends it" {
  var brewer = Brewer { ..asking_too_much(), reloads: each(true, false) }
  expect brewer.adjust(batch_limit, "Batch <= 30") == "Batch 27.7, IBU 32.8"
}

test "an answer can be far off, unless a limit rules it out" {
  var brewer = seen(kettle)
  for name in ["Pale", "Hops", "Boil"] { brewer.lock(name) }
  if each(true, false) {
    expect brewer.adjust("39.5", "30") == "Batch 4.3, OG 1.257"
  } else {
    brewer.replace(batch_limit, "{batch_limit}\nBatch >= 10")
    expect brewer.enter("IBU", "30") == ""
    expect brewer.notes == conflict(
      "formulas on lines 8, 9, 11 and 12",
      "Efficiency at 72 (locked), Pale at 5.00 (locked), Hops at 30 (locked), Boil at 60 (locked) and IBU at 30 (just typed)",
    )
  }
}

test "a figure is brought back to its limit, and isn't rounded past it" {
  var brewer = seen(kettle)
  expect brewer.adjust(batch_limit, "Batch <= 18") == "Batch 18.0, OG 1.062, IBU 41.6"
  expect brewer.adjust("Batch <= 18", "batch<=17.96") == "Batch 17.96"
  expect brewer.adjust("batch<=17.96", "") == ""
}

test "a figure is brought back again if he hasn't reloaded" {
  var brewer = Brewer { ..seen(kettle), reloads: false }
  _ = brewer.adjust(batch_limit, "Batch <= 18")
  _ = brewer.adjust("30 g", "40 g")
  expect brewer.numbers() == "72 18.0 5.00 40 60 1.062 55.4"
}

test "what he typed is no longer just typed once it has balanced, though he hasn't reloaded" {
  var brewer = Brewer { ..seen(kettle), reloads: each(true, false) }
  _ = brewer.adjust("20.0", "22.0")
  _ = brewer.adjust(batch_limit, each("Batch <= 21", "Batch = 21"))
  expect brewer.numbers() == "72 21.0 5.00 30 60 1.053 38.6"
  file = copy brewer.file
  _ = brewer.save()
  expect brewer.file == file
}

test "a number that only held within its rounding still keeps its turn" {
  var brewer = Brewer { ..seen(kettle.replace(" kg", " kg locked")), reloads: each(true, false) }
  expect brewer.adjust("1.055", "1.048").starts_with("Batch 2")
  numbers = brewer.numbers()
  _ = brewer.adjust("Boil >= 45", "Boil >= 50")
  expect brewer.numbers() == numbers
}

test "it's a conflict if he types the number and lowers its limit in one save" {
  var brewer = seen(kettle)
  brewer.replace("20.0", "22.0")
  expect brewer.change(batch_limit, "Batch <= 21") == ""
  expect brewer.notes == conflict("formula on line 11", "Batch at 22.0 (just typed)")
}

test "adding a limit that the number meets changes nothing, and the others give way to a result's" {
  var brewer = seen(kettle)
  expect brewer.adjust(batch_limit, "{batch_limit}\nIBU <= 39.5\nBatch >= 20") == ""
  expect brewer.adjust("IBU <= 39.5", "IBU <= 29") == "Hops 22, IBU 29.0"
}

test "a ? is worked out within its limits" {
  var brewer = seen(kettle)
  brewer.replace("20.0 L", "? L")
  expect brewer.adjust("1.055", "1.050") == "Batch 22.2, IBU 37.4"
}

test "a limit on no figure gets a note, and so does one that isn't a plain number" {
  var brewer = seen(kettle)
  expect brewer.change(batch_limit, "Kettle <= 23") == ""
  expect brewer.notes[0] == `Line 11 needs a figure with a plain number, such as "Kettle: 1.5".`
  expect brewer.change("Kettle <= 23", "Batch <= Pale * 5") == ""
  expect brewer.notes[0] == `Can't read the formula on line 11: expected "=" before "<= Pale * 5".`
}

fn looks_like_limit(line: Int) -> List<Text> {
  [
    "Line {line} looks like a limit. Give it a line of its own, with only a name, <= or >=, and a number, or put # before it.",
    "No number was changed.",
  ]
}

test "a line that looks like a limit gets a note, until he makes it one" {
  var brewer = seen(kettle)
  line = each("Kettle: Batch <= 18", "Batch < 18", "Batch ≤ 18", "boil>70", "Batch <= 18 L")
  expect brewer.change(batch_limit, line) == "" and brewer.notes == looks_like_limit(11)
  expect brewer.adjust("\n{line}", "\nBatch <= 18") == "Batch 18.0, OG 1.062, IBU 41.6"
  expect not brewer.file.contains("looks like")
}

test "so does a limit on a figure's own line" {
  var brewer = seen(kettle)
  expect brewer.change("20.0 L", "20.0 L <= 23") == "" and brewer.notes == looks_like_limit(2)
}

test "prose and comments that compare things get no note" {
  var brewer = seen(kettle)
  prose = "Notes: pH <= 5.4\nFerment: 18 C -> 21 C\n# Batch < 18\nKeep the Batch < 18"
  brewer.replace(batch_limit, "{batch_limit}\n{prose}")
  brewer.replace("30 g", "30 g  # <= 50")
  expect brewer.adjust("20.0", "22.0") == "OG 1.050, IBU 37.6"
}

test "a number that meets its limit stays, though it was rounded from beyond it" {
  var brewer = seen("a: 10\nb: ?\nc: 1\nd: 1\nb = a / 3\nd = c\n#\n")
  expect brewer.adjust("#", "b <= 3.33") == ""
  expect brewer.adjust("c: 1", "c: 2") == "d 2"
  expect brewer.rename("b", "e") == "" and brewer.notes == []
  expect brewer.adjust("3.33\nc", "3.33 locked\nc") == ""
  expect brewer.adjust("c: 2", "c: 3") == "d 3"
  expect seen(brewer.file).numbers() == "10 3.33 3 3"
}

test "a number that was only rounded past a new limit gets more places, unless it's locked" {
  var brewer = seen("a: 20\nb: ?\nb = a / 3\n#\n")
  if each(true, false) {
    expect brewer.adjust("#", "b <= 6.668") == "b 6.667"
    expect brewer.adjust("20", "10") == "b 3.33"
  } else {
    brewer.replace("6.67", "6.67 locked")
    expect brewer.change("#", "b <= 6.668") == ""
    expect brewer.notes == conflict("formula on line 4", "b at 6.67 (locked)")
  }
}

test "limits that cross inside a number's rounding are still a conflict" {
  var brewer = seen("a: 10\nb: ?\nb = a / 3\n#\n")
  expect brewer.change("#", "b <= 3.33\nb >= 3.331") == ""
  expect brewer.notes[0]
    == "Conflict: the formulas on lines 4 and 5 can't hold for any amounts of b."
}

test "a number that he types beyond a limit is a conflict, until he answers it" {
  var brewer = Brewer { ..seen(kettle), reloads: each(true, false) }
  too_full = conflict("formula on line 11", "Batch at 23.1 (just typed)")
  expect brewer.change("20.0", "23.1") == "" and brewer.notes == too_full
  expect brewer.change("30 g", "40 g") == "" and brewer.notes == too_full
  (from, to) = each(("23.1", "23"), (batch_limit, ""), (batch_limit, "Batch <= 24"))
  expect brewer.adjust(from, to).starts_with("OG 1.048")

  var fresh = Brewer { buffer: kettle.replace("20.0", "23.1") }
  expect fresh.save() == "" and fresh.notes == too_full
}

test "a limit's conflict keeps its note while he types another figure" {
  var brewer = Brewer { ..asking_too_much(), reloads: each(true, false) }
  (from, to) = each(("30 g", "40 g"), ("20.0", "22.0"), ("20.0", "27.7"), (">= 45", ">= 70"))
  expect brewer.change(from, to) == "" and brewer.notes == too_thin
}

test "a limit's conflict for any amounts keeps its note when he locks a figure that it names" {
  var brewer = seen("a: 1\nb: 6\nb = a + 5\n#\n")
  expect brewer.change("#", "b <= 4") == ""
  note = "Conflict: the formulas on lines 3 and 4 can't hold for any amounts of a and b."
  expect brewer.notes[0] == note
  expect brewer.change("a: 1", "a: 1 locked") == "" and brewer.notes[0] == note
  expect brewer.adjust("b <= 4", "") == ""
}

test "being brought back to a limit isn't being typed" {
  var brewer = Brewer { ..seen(kettle), reloads: each(true, false) }
  expect brewer.adjust(batch_limit, "IBU <= 29") == "Hops 22, IBU 29.0"
  _ = brewer.adjust("60 min", "50 min")
  expect brewer.numbers()
    == if brewer.reloads {
      "72 20.0 5.00 22 50 1.055 27.6"
    } else {
      "72 20.0 5.00 23 50 1.055 29.0"
    }
}

test "no newer figure gives way just to hold an older one at its limit" {
  var brewer = Brewer { ..seen(kettle), reloads: each(true, false) }
  brewer.replace(batch_limit, "IBU <= 29")
  if each(true, false) { _ = brewer.save() }
  _ = brewer.adjust(if brewer.buffer.contains("22 g") { "22 g" } else { "30 g" }, "10 g")
  expect brewer.numbers() == "72 20.0 5.00 10 60 1.055 13.2"
}

// He has typed the IBU since the boil, and locked the rest but for the hops.
fn minding_bitterness() -> Brewer {
  var brewer = seen(kettle.replace(" L", " L locked").replace(" kg", " kg locked"))
  expect brewer.adjust("39.5", "38.0") == "Boil 52"
  brewer.replace("30 g", "15 g")
  brewer
}

test "a figure that can't be at its limit comes as near as the formulas allow" {
  var brewer = minding_bitterness()
  expect brewer.adjust(batch_limit, "IBU <= 29\nBoil <= 90") == "Boil 90, IBU 21.1"

  var forced = seen(kettle.replace(" kg", " kg locked"))
  forced.replace("1.055", "1.070")
  expect forced.adjust(batch_limit, "Batch <= 18").starts_with("Batch 15.8,")
}

test "no boil runs on without end to bring the bitterness a trace nearer" {
  var brewer = minding_bitterness()
  expect brewer.adjust(batch_limit, "IBU <= 29") == "IBU 19.0"
}

test "a figure that's used up on the way to a limit comes to exactly zero" {
  zeros = "0".repeat(each(0, 2, 5, 9))
  var brewer = seen("a: 15{zeros}\nb: 5{zeros}\nc: 20{zeros}\nc = a + b\n#\n")
  brewer.replace("c: 20", "c: 10")
  expect brewer.adjust("#", "a <= 12{zeros}") == "a 10{zeros}, b 0"
}

test "a figure comes up to the top of a curve, or down to a limit from above" {
  var peak = seen("y: 9.00\nx: 1.00\nk: 10\ny = x * (k - x)\n#\n")
  peak.replace("k: 10", "k: 4")
  expect peak.adjust("#", "y <= 8") == "y 4.00, x 2.00"

  var floor = seen("a: 1.0\nb: 1.0\nc: 0\na = b + c\nb >= 0.5\n#\n")
  floor.replace("c: 0", "c: 7")
  expect floor.adjust("#", "a >= 2") == "a 7.5, b 0.5"
}

test "a ? that would be beyond its limit makes another figure give way, or gets a note" {
  var brewer = seen("a: 10.00\nb: 20\nb = 2 * a\nb <= 23\n")
  brewer.replace("b: 20", "b: ?")
  if each(true, false) {
    expect brewer.adjust("2 * a", "4 * a") == "a 5.75, b 23"
  } else {
    expect brewer.change("10.00", "12") == ""
    expect brewer.notes == conflict("formulas on lines 3 and 4", "a at 12 (just typed)")
  }
}

test "a figure that no formula uses is brought back too, but its ? stays" {
  var brewer = seen("a: 10\nb: ?\n#\n")
  expect brewer.adjust("#", "a >= 12.5\na >= 11\nb >= 3\nb <= 2") == "a 12.5"
}

test "a limit doesn't take a figure below zero unless it has a sign" {
  var brewer = seen("a: +1.0\nb: 1.0\n#\n#\n")
  expect brewer.adjust("#\n#", "a <= -2\n#") == "a -2.0"
  expect brewer.change("#", "b <= -2") == ""
  expect brewer.notes[0] == "Conflict: the formula on line 4 can't hold for any amounts of b."
}

const grist = "Pale: 5.00\nOats: 0.70\nSum: ?\nSum = Pale + Oats\nTogether: Pale, Oats\n#\n"

test "a member's limit takes its group along, or is named with it" {
  var brewer = seen(grist)
  expect brewer.adjust("#", "Oats <= 0.35") == "Pale 2.50, Oats 0.35, Sum 2.85"
  expect brewer.change("2.85", "4") == ""
  expect brewer.notes == conflict("formulas on lines 4, 5 and 6", "Sum at 4 (just typed)")
}

type Hundredths = Int where 1 <= it <= 2000

test "limits that leave a group just one factor are met" (pale: Hundredths) {
  var brewer = seen(grist)
  (most, oats) = (F64.from_decimal(pale, -2).to_fixed(2), F64.from_decimal(14 * pale, -4))
  other = each("Pale >= {most}", "Oats >= {oats.to_fixed(4)}")
  _ = brewer.adjust("#", "Pale <= {most}\n{other}")
  expect brewer.numbers().starts_with("{most} ")
}

test "a member is brought to a limit that has more digits than the arithmetic" (digits: u32) {
  var brewer = seen(grist)
  most = "4.12345678{digits}"
  _ = brewer.adjust("#", "Pale <= {most}\nOats <= 0.6")
  brewer.replace("Oats <= 0.6", "Pale >= 4.12345678")
  expect brewer.save().starts_with("Pale 4.1234567") and brewer.notes == []
}
