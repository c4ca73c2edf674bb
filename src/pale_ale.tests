// The owner's own cases, on the example recipe.
import ./helpers/brewer { Brewer, conflict, seen }
import ./helpers/recipes { example }
import ./recipe

fn abv_conflict(og_and_abv: Str) -> List<Text> {
  conflict("formulas on lines 22 and 23", "Attenuation at 76 (locked), {og_and_abv}")
}

const too_strong = abv_conflict("OG at 1.054 (locked) and ABV at 7.0 (just typed)")
const too_weak = abv_conflict("OG at 1.060 (just typed) and ABV at 4.0 (just typed)")

fn Brewer.ask_too_much(edit self) {
  expect @change("1.054", "1.054 locked") == ""
  expect @change("5.4 %", "7.0 %") == "" and @notes == too_strong
}

fn Brewer.ask_too_little(edit self) {
  @replace("1.054", "1.060")
  expect @change("5.4 %", "4.0 %") == "" and @notes == too_weak
}

test "the example balances as it is" { expect seen(example).file == example }

test "a conflict stands while he types another figure, and unlocking ends it" {
  var brewer = Brewer { ..seen(example), reloads: each(true, false) }
  brewer.ask_too_much()
  expect brewer.change(" 25\n", " 30\n") == "" and brewer.notes == too_strong
  _ = brewer.change("1.054 locked", "1.054")
  expect brewer.notes == []
    and brewer.numbers() == "20.0 72 76 0.40 5.94 57 5.5 60 1.070 1.017 7.0 30"
}

test "a conflict stands while he types a figure that no formula uses" {
  var brewer = seen(example)
  brewer.ask_too_much()
  expect brewer.change("C.\n\n", "C.\nRating: 4\n") == "" and brewer.notes == too_strong
}

test "typing a figure that a conflict names says which one wins" {
  var brewer = seen(example)
  brewer.ask_too_little()
  expect brewer.change("40 g", "50 g") == "" and brewer.notes == too_weak
  expect brewer.change("4.0 %", "4.5 %") == "Pale malt 3.69, OG 1.045, FG 1.011, IBU 33"
}

test "pasting a figure that he cut in an earlier save answers its conflict" {
  var brewer = seen(example)
  brewer.ask_too_little()
  line = "ABV:          4.0 %\n"
  expect brewer.change(line, "") == "" and brewer.notes[0].contains("ABV: 1.5")
  expect brewer.change("OG: ", "{line}OG: ").contains("OG 1.040") and brewer.notes == []
}

test "each of two conflicts waits for its own answer" {
  text = "a: 1\nb: 2\nc: 1\nd: 2\nb = 2 * a\nd = 2 * c\n"
  var brewer = seen(text)
  expect brewer.file == text
  expect brewer.change("a: 1\nb: 2\nc: 1\nd: 2", "a: 2\nb: 5\nc: 2\nd: 5") == ""
  expect brewer.notes.size == 3 and brewer.change("b: 5", "b: 6") == ""
  expect brewer.notes
    == conflict("formula on line 6", "c at 2 (just typed) and d at 5 (just typed)")
  _ = brewer.change("d: 5", "d: 8")
  expect brewer.notes == [] and brewer.numbers() == "3 6 4 8"
}

test "a conflict keeps its note when what he types conflicts with the same formulas" {
  var brewer = seen(example)
  brewer.ask_too_much()
  expect brewer.change("1.013", "1.030") == "" and brewer.notes == too_strong
  expect brewer.change("1.030", "1.013") == "" and brewer.notes == too_strong
}

test "a conflict keeps its note when he locks a figure, or adds a formula above its own" {
  text = "a: 3\nb: 4\nc: 16\nx: 9\n#\na + b + x = c\n"
  var brewer = seen(text)
  expect brewer.file == text
  expect brewer.change("a: 3\nb: 4\nc: 16", "a: 4\nb: 5\nc: 6") == ""
  notes = brewer.notes
  (from, to) = each(("x: 9", "x: 9 locked"), ("x: 9\n#", "x: 8\nx = x"))
  expect brewer.change(from, to) == "" and brewer.notes == notes
}

test "typing a locked figure answers a conflict too" {
  var brewer = seen(example)
  brewer.ask_too_much()
  expect brewer.change("1.054", "1.060").contains("ABV 6.0") and brewer.notes == []
}

test "a conflict outlasts a formula that can't be read, and can be answered meanwhile" {
  var brewer = seen(example)
  brewer.ask_too_little()
  expect brewer.change("131.25", "131.25 *") == "" and brewer.change("40 g", "50 g") == ""
  if each(true, false) {
    expect brewer.change("131.25 *", "131.25") == "" and brewer.notes == too_weak
  } else {
    expect brewer.change("4.0 %", "4.5 %") == ""
    expect brewer.change("131.25 *", "131.25").contains("OG 1.045")
  }
}

test "formulas that contradict each other hold the typed figures that their note names" {
  text = "a: 1\nb: 2\nrating: 1\nb = 2 * a\n# b = 2 * a + 1\n"
  var brewer = seen(text)
  expect brewer.file == text
  brewer.replace("a: 1", "a: 5")
  expect brewer.change("# ", "") == "" and brewer.notes[0].ends_with("any amounts of a and b.")
  expect brewer.change("rating: 1", "rating: 2") == ""
  brewer.replace("b: 2", "b: 2 locked")
  expect brewer.change("b = 2 * a + 1\n", "") == "" and brewer.notes[0].contains("a at 5 (just")
}

test "a conflict is over once the recipe has balanced, even if he hasn't reloaded" {
  var brewer = Brewer { ..seen(example), reloads: each(true, false) }
  brewer.ask_too_much()
  _ = brewer.change("1.054 locked", "1.054")
  brewer.replace("0.40 kg", "0.40 kg locked")
  brewer.replace(if brewer.reloads { "5.94" } else { "4.50" }, "4.00")
  expect brewer.change("20.0", "25.0").contains("ABV 3.9") and brewer.notes == []
}

// The last release wrote this, on two conflicts: of a and b, and of c and the locked d.
const old_history = `{"versions":[{"tag":"","memory":{"figures":[`
  + `{"key":"a","seen":"2","age":0,"is_held":true,"settled":{"written":"1","value":1,"places":0}},`
  + `{"key":"b","seen":"5","age":1,"is_held":true,"settled":{"written":"2","value":2,"places":0}},`
  + `{"key":"c","seen":"2","age":2,"is_held":true,"settled":{"written":"1","value":1,"places":0}},`
  + `{"key":"d","seen":"2","age":3,"is_held":false,"settled":{"written":"2","value":2,"places":0}}`
  + `],"status":"unsolved"}}]}`

test "conflicts stand, and can be answered, in a history that doesn't list them" {
  buffer = "a: 2\nb: 5\nc: 2\nd: 2 locked\nb = 2 * a\nd = 2 * c\n"
  var brewer = Brewer { buffer, history: old_history }
  match each(0, 1, 2) {
    0 => expect brewer.change("a: 2", "rating: 4\na: 2") == "" and brewer.notes.size == 3
    1 => expect brewer.change("b: 5", "b: 6") == "" and brewer.notes.size == 2
    else => expect brewer.change("5\nc: 2\nd: 2", "6\nc: 2\nd: 8") == "a 3, c 4"
  }
}

test "renaming a figure changes no number, even if he mends the formulas in another save" {
  var brewer = seen(example)
  _ = brewer.change("20.0", "25.0")
  expect brewer.rename("FG", "Final gravity") == "" and brewer.notes == []
  expect brewer.change("OG:", "Gravity:") == "" and brewer.notes != []
  expect brewer.rename("OG", "Gravity") == "" and brewer.notes == []
  expect brewer.change("25.0", "20.0") == "Gravity 1.054, Final gravity 1.013, ABV 5.4, IBU 24.7"
}

test "a figure that gets a new name and a new number is typed" {
  var brewer = seen(example)
  _ = brewer.change("20.0", "25.0")
  brewer.replace("OG", "Gravity")
  _ = brewer.change("1.043", "1.054")
  expect brewer.numbers().starts_with("25.0 72 76 0.40 5.72 40 5.5 60 1.054 ")
}

test "a figure is renamed from the text that he edited, though he hasn't reloaded" {
  var brewer = Brewer { ..seen(example), reloads: false }
  _ = brewer.change("20.0", "25.0")
  expect brewer.rename("OG", "Gravity") == "Gravity 1.043, FG 1.010, ABV 4.3, IBU 22"
}

test "a renamed figure keeps its part in a conflict" {
  var brewer = seen(example)
  brewer.ask_too_little()
  expect brewer.change("ABV:", "Strength:") == "" and brewer.rename("ABV", "Strength") == ""
  brewer.replace("OG", "Gravity")
  expect brewer.change("40 g", "50 g") == ""
  expect brewer.notes
    == abv_conflict("Gravity at 1.060 (just typed) and Strength at 4.0 (just typed)")
  expect brewer.change("4.0 %", "4.5 %").contains("Gravity 1.045")
}

test "renaming a figure as he deletes the version line changes no number" {
  var brewer = seen(example)
  _ = brewer.change("20.0", "25.0")
  brewer.buffer = brewer.file.cut_text("[balance]").0
  expect brewer.rename("FG", "Final gravity") == "" and brewer.notes == []
  expect brewer.change("25.0", "20.0") == "OG 1.054, Final gravity 1.013, ABV 5.4, IBU 24.7"
}

test "a formula with a label gets a note, and what he types meanwhile waits for it" {
  var brewer = seen(example)
  notes: List<Text> = [
    "Line 25 has a label before its formula. Remove the label, or begin the line with #.",
    "No number was changed.",
  ]

  expect brewer.change("# Tinseth\n", "Tinseth: ") == "" and brewer.notes == notes
  expect brewer.change("40 g", "80 g") == "" and brewer.notes == notes
  expect brewer.change("Tinseth: ", "") == "IBU 49" and brewer.notes == []
}

test "a label before a plain number makes a figure, whatever follows" {
  var brewer = seen(example)
  expect brewer.change("Mash", "Check: 2 * OG = FG\nMash") == "" and brewer.notes == []
  expect brewer.numbers().ends_with(" 25 2")
}

test "other lines with a colon and an equals sign are prose" {
  var brewer = seen(example)
  brewer.replace("Mash", "Source: http://example.com/?id=3\nNotes: pH = 5.4\n# Old: IBU = 30\nMash")
  expect brewer.change("40 g", "80 g") == "IBU 49" and brewer.notes == []
}

test "his own lines stay where he put them, even if they begin like the watcher's" {
  var brewer = seen(example)
  _ = brewer.change("20.0", "25.0")
  his = "\n[balance] malty, leans sweet\n[balance] version two was sweeter\nMash at"
  expect brewer.change("\nMash at", his) == "" and brewer.notes == [] and brewer.file.contains(his)
  expect brewer.change("25.0", "20.0") == "OG 1.054, FG 1.013, ABV 5.4, IBU 24.7"
  expect brewer.file.contains(his) and brewer.file.count("[balance]") == 3
  expect brewer.file.ends_with("\n[balance] version {recipe.parse(brewer.file).version}\n")
}
