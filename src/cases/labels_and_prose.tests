// The owner's cases on which lines are read, which get a note, and which are left as prose.
import ../helpers/brewer { seen }
import ../helpers/recipes { example, kettle }
import ../recipe

test "a formula with a label gets a note, and what he types meanwhile waits for it" {
  var brewer = seen(example)
  notes: List<Text> = [
    "Line 25 has a label before its formula. Remove the label, or begin the line with #.",
    "No number was changed.",
  ]

  expect brewer.change("# Tinseth\n", "Tinseth: ") == "" and brewer.notes == notes
  expect brewer.change("40 g", "80 g") == "" and brewer.notes == notes
  expect brewer.change("Tinseth: ", "") == "IBU 49" and brewer.notes == []
}

test "a label before a plain number makes a figure, whatever follows" {
  var brewer = seen(example)
  expect brewer.change("Mash", "Check: 2 * OG = FG\nMash") == "" and brewer.notes == []
  expect brewer.numbers().ends_with(" 25 2")
}

test "other lines with a colon and an equals sign are prose" {
  var brewer = seen(example)
  brewer.replace("Mash", "Source: http://example.com/?id=3\nNotes: pH = 5.4\n# Old: IBU = 30\nMash")
  expect brewer.change("40 g", "80 g") == "IBU 49" and brewer.notes == []
}

test "his own lines stay where he put them, even if they begin like the watcher's" {
  var brewer = seen(example)
  _ = brewer.change("20.0", "25.0")
  his = "\n[balance] malty, leans sweet\n[balance] version two was sweeter\nMash at"
  expect brewer.change("\nMash at", his) == "" and brewer.notes == [] and brewer.file.contains(his)
  expect brewer.change("25.0", "20.0") == "OG 1.054, FG 1.013, ABV 5.4, IBU 24.7"
  expect brewer.file.contains(his) and brewer.file.count("[balance]") == 3
  expect brewer.file.ends_with("\n[balance] version {recipe.parse(brewer.file).version}\n")
}

test "the word locked counts in a comment, even after not" {
  var brewer = seen(kettle)
  brewer.replace("30 g", "30 g  # not locked")
  expect brewer.adjust("39.5", "25") == "Pale 9.60, OG 1.106"
}

test "the second line of a wrapped formula is prose" {
  expect seen("Pale: 5.00 kg\nCrystal: 0.50 kg\nGrain: ? kg\nGrain = Pale\n+ Crystal").numbers()
    == "5.00 0.50 5.00"
}

test "each line gets the note of the first reading that fits it, and the figures come last" {
  var brewer = seen(kettle)
  lines = "Batch < 18\nTinseth: IBU = 30\nTogether: Pale\nKettle >= 5\nOG = (1\nHops: 20 g"
  expect brewer.change("Batch <= 23  # my kettle", lines) == ""
  expect brewer.notes == [
    "Line 11 looks like a limit. Give it a line of its own, with only a name, <= or >=, and a number, or put # before it.",
    "Line 12 has a label before its formula. Remove the label, or begin the line with #.",
    "Line 13 needs two or more names with commas between.",
    `Line 14 needs a figure with a plain number, such as "Kettle: 1.5".`,
    `Can't read the formula on line 15: expected ")" at the end.`,
    "Hops is given more than once.",
    "No number was changed.",
  ]
}
