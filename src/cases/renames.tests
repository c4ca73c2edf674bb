// The owner's cases on renaming a figure.
import ../helpers/brewer { Brewer, seen }
import ../helpers/recipes { example }

test "renaming a figure changes no number, even if he mends the formulas in another save" {
  var brewer = seen(example)
  _ = brewer.change("20.0", "25.0")
  expect brewer.rename("FG", "Final gravity") == "" and brewer.notes == []
  expect brewer.change("OG:", "Gravity:") == "" and brewer.notes != []
  expect brewer.rename("OG", "Gravity") == "" and brewer.notes == []
  expect brewer.change("25.0", "20.0") == "Gravity 1.054, Final gravity 1.013, ABV 5.4, IBU 24.7"
}

test "a figure that gets a new name and a new number is typed" {
  var brewer = seen(example)
  _ = brewer.change("20.0", "25.0")
  brewer.replace("OG", "Gravity")
  _ = brewer.change("1.043", "1.054")
  expect brewer.numbers().starts_with("25.0 72 76 0.40 5.72 40 5.5 60 1.054 ")
}

test "a figure is renamed from the text that he edited, though he hasn't reloaded" {
  var brewer = Brewer { ..seen(example), reloads: false }
  _ = brewer.change("20.0", "25.0")
  expect brewer.rename("OG", "Gravity") == "Gravity 1.043, FG 1.010, ABV 4.3, IBU 22"
}

test "renaming a figure as he deletes the version line changes no number" {
  var brewer = seen(example)
  _ = brewer.change("20.0", "25.0")
  brewer.buffer = brewer.file.cut_text("[balance]").0
  expect brewer.rename("FG", "Final gravity") == "" and brewer.notes == []
  expect brewer.change("25.0", "20.0") == "OG 1.054, Final gravity 1.013, ABV 5.4, IBU 24.7"
}
