// The owner's cases on how long a conflict stands, and what answers it.
import ../helpers/brewer { Brewer, conflict, seen }
import ../helpers/recipes { example }

fn abv_conflict(og_and_abv: Str) -> List<Text> {
  conflict("formulas on lines 22 and 23", "Attenuation at 76 (locked), {og_and_abv}")
}

const too_strong = abv_conflict("OG at 1.054 (locked) and ABV at 7.0 (just typed)")
const too_weak = abv_conflict("OG at 1.060 (just typed) and ABV at 4.0 (just typed)")

fn Brewer.ask_too_much(edit self) {
  expect @change("1.054", "1.054 locked") == ""
  expect @change("5.4 %", "7.0 %") == "" and @notes == too_strong
}

fn Brewer.ask_too_little(edit self) {
  @replace("1.054", "1.060")
  expect @change("5.4 %", "4.0 %") == "" and @notes == too_weak
}

test "a conflict stands while he types another figure, and unlocking ends it" {
  var brewer = Brewer { ..seen(example), reloads: each(true, false) }
  brewer.ask_too_much()
  expect brewer.change(" 25\n", " 30\n") == "" and brewer.notes == too_strong
  _ = brewer.change("1.054 locked", "1.054")
  expect brewer.notes == []
    and brewer.numbers() == "20.0 72 76 0.40 5.94 57 5.5 60 1.070 1.017 7.0 30"
}

test "a conflict stands while he types a figure that no formula uses" {
  var brewer = seen(example)
  brewer.ask_too_much()
  expect brewer.change("C.\n\n", "C.\nRating: 4\n") == "" and brewer.notes == too_strong
}

test "typing a figure that a conflict names says which one wins" {
  var brewer = seen(example)
  brewer.ask_too_little()
  expect brewer.change("40 g", "50 g") == "" and brewer.notes == too_weak
  expect brewer.change("4.0 %", "4.5 %") == "Pale malt 3.69, OG 1.045, FG 1.011, IBU 33"
}

test "pasting a figure that he cut in an earlier save answers its conflict" {
  var brewer = seen(example)
  brewer.ask_too_little()
  line = "ABV:          4.0 %\n"
  expect brewer.change(line, "") == "" and brewer.notes[0].contains("ABV: 1.5")
  expect brewer.change("OG: ", "{line}OG: ").contains("OG 1.040") and brewer.notes == []
}

test "each of two conflicts waits for its own answer" {
  text = "a: 1\nb: 2\nc: 1\nd: 2\nb = 2 * a\nd = 2 * c\n"
  var brewer = seen(text)
  expect brewer.file == text
  expect brewer.change("a: 1\nb: 2\nc: 1\nd: 2", "a: 2\nb: 5\nc: 2\nd: 5") == ""
  expect brewer.notes.size == 3 and brewer.change("b: 5", "b: 6") == ""
  expect brewer.notes
    == conflict("formula on line 6", "c at 2 (just typed) and d at 5 (just typed)")
  _ = brewer.change("d: 5", "d: 8")
  expect brewer.notes == [] and brewer.numbers() == "3 6 4 8"
}

test "a conflict keeps its note when what he types conflicts with the same formulas" {
  var brewer = seen(example)
  brewer.ask_too_much()
  expect brewer.change("1.013", "1.030") == "" and brewer.notes == too_strong
  expect brewer.change("1.030", "1.013") == "" and brewer.notes == too_strong
}

test "a conflict keeps its note when he locks a figure, or adds a formula above its own" {
  text = "a: 3\nb: 4\nc: 16\nx: 9\n#\na + b + x = c\n"
  var brewer = seen(text)
  expect brewer.file == text
  expect brewer.change("a: 3\nb: 4\nc: 16", "a: 4\nb: 5\nc: 6") == ""
  notes = brewer.notes
  (from, to) = each(("x: 9", "x: 9 locked"), ("x: 9\n#", "x: 8\nx = x"))
  expect brewer.change(from, to) == "" and brewer.notes == notes
}

test "typing a locked figure answers a conflict too" {
  var brewer = seen(example)
  brewer.ask_too_much()
  expect brewer.change("1.054", "1.060").contains("ABV 6.0") and brewer.notes == []
}

test "a conflict outlasts a formula that can't be read, and can be answered meanwhile" {
  var brewer = seen(example)
  brewer.ask_too_little()
  expect brewer.change("131.25", "131.25 *") == "" and brewer.change("40 g", "50 g") == ""
  if each(true, false) {
    expect brewer.change("131.25 *", "131.25") == "" and brewer.notes == too_weak
  } else {
    expect brewer.change("4.0 %", "4.5 %") == ""
    expect brewer.change("131.25 *", "131.25").contains("OG 1.045")
  }
}

test "formulas that contradict each other hold the typed figures that their note names" {
  text = "a: 1\nb: 2\nrating: 1\nb = 2 * a\n# b = 2 * a + 1\n"
  var brewer = seen(text)
  expect brewer.file == text
  brewer.replace("a: 1", "a: 5")
  expect brewer.change("# ", "") == "" and brewer.notes[0].ends_with("any amounts of a and b.")
  expect brewer.change("rating: 1", "rating: 2") == ""
  brewer.replace("b: 2", "b: 2 locked")
  expect brewer.change("b = 2 * a + 1\n", "") == "" and brewer.notes[0].contains("a at 5 (just")
}

test "a conflict is over once the recipe has balanced, even if he hasn't reloaded" {
  var brewer = Brewer { ..seen(example), reloads: each(true, false) }
  brewer.ask_too_much()
  _ = brewer.change("1.054 locked", "1.054")
  brewer.replace("0.40 kg", "0.40 kg locked")
  brewer.replace(if brewer.reloads { "5.94" } else { "4.50" }, "4.00")
  expect brewer.change("20.0", "25.0").contains("ABV 3.9") and brewer.notes == []
}

test "a renamed figure keeps its part in a conflict" {
  var brewer = seen(example)
  brewer.ask_too_little()
  expect brewer.change("ABV:", "Strength:") == "" and brewer.rename("ABV", "Strength") == ""
  brewer.replace("OG", "Gravity")
  expect brewer.change("40 g", "50 g") == ""
  expect brewer.notes
    == abv_conflict("Gravity at 1.060 (just typed) and Strength at 4.0 (just typed)")
  expect brewer.change("4.0 %", "4.5 %").contains("Gravity 1.045")
}
