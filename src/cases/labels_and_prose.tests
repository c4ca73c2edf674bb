// The owner's cases on which lines are read, which get a note, and which are left as prose.
import ../helpers/brewer { seen }
import ../helpers/recipes { example }
import ../recipe

test "a formula with a label gets a note, and what he types meanwhile waits for it" {
  var brewer = seen(example)
  notes: List<Text> = [
    "Line 25 has a label before its formula. Remove the label, or begin the line with #.",
    "No number was changed.",
  ]

  expect brewer.change("# Tinseth\n", "Tinseth: ") == "" and brewer.notes == notes
  expect brewer.change("40 g", "80 g") == "" and brewer.notes == notes
  expect brewer.change("Tinseth: ", "") == "IBU 49" and brewer.notes == []
}

test "a label before a plain number makes a figure, whatever follows" {
  var brewer = seen(example)
  expect brewer.change("Mash", "Check: 2 * OG = FG\nMash") == "" and brewer.notes == []
  expect brewer.numbers().ends_with(" 25 2")
}

test "other lines with a colon and an equals sign are prose" {
  var brewer = seen(example)
  brewer.replace("Mash", "Source: http://example.com/?id=3\nNotes: pH = 5.4\n# Old: IBU = 30\nMash")
  expect brewer.change("40 g", "80 g") == "IBU 49" and brewer.notes == []
}

test "his own lines stay where he put them, even if they begin like the watcher's" {
  var brewer = seen(example)
  _ = brewer.change("20.0", "25.0")
  his = "\n[balance] malty, leans sweet\n[balance] version two was sweeter\nMash at"
  expect brewer.change("\nMash at", his) == "" and brewer.notes == [] and brewer.file.contains(his)
  expect brewer.change("25.0", "20.0") == "OG 1.054, FG 1.013, ABV 5.4, IBU 24.7"
  expect brewer.file.contains(his) and brewer.file.count("[balance]") == 3
  expect brewer.file.ends_with("\n[balance] version {recipe.parse(brewer.file).version}\n")
}
