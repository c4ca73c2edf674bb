// The owner's cases on formulas that only zeros would meet, and the corners of their rule.
import ./division { ratio }
import ./pale_ale { conflict }
import ./scaling { enter, grouped, seen }

const dilution = """
  Points: 50 locked
  Volume: 20.0 L
  Target: 40
  Water: ? L
  Water = Volume * (Points / Target - 1)
  """

const too_strong =
  conflict("formula on line 5", "Points at 50 (locked) and Target at 55 (just typed)")

test "a target that no water can reach is a conflict, and the volume stays" {
  var brewer = seen(dilution)
  expect brewer.numbers() == "50 20.0 40 5.00"
  expect enter(edit brewer, "Target", "55") == "" and brewer.notes == too_strong
  expect enter(edit brewer, "Target", "50") == "Water 0.00" and brewer.notes == []
  expect enter(edit brewer, "Target", "40") == "Water 5.00" and brewer.notes == []
}

test "figures that could only give way by going to zero are passed over" {
  var brewer = seen(dilution.replace(" locked", ""))
  expect enter(edit brewer, "Target", "55") == "Points 69" and brewer.notes == []
}

const share = "{grouped}\nShare: ?\nCrystal = (Pale + Munich + Crystal) * Share / 100\n"

test "a share that a grist can't have is a conflict, whether it's typed or a limit" {
  var brewer = seen(share)
  expect brewer.numbers().ends_with(" 3.33")
  if each(true, false) {
    expect enter(edit brewer, "Share", "5") == ""
    expect brewer.notes == conflict("formulas on lines 15 and 18", "Share at 5 (just typed)")
  } else {
    expect brewer.change("Share / 100\n", "Share / 100\nShare <= 3\n") == ""
    expect brewer.notes[0].starts_with("Conflict: the formulas on lines 15, 18 and 19 can't hold")
  }
}

test "a ? for the malt gives it that share" {
  var brewer = seen(share)
  brewer.replace("0.20 kg", "? kg")
  expect enter(edit brewer, "Share", "5") == "Crystal 0.305, OG 1.067, IBU 53.9, SRM 10.17"
}

test "a gravity of 1.000 takes the grain and the color to zero, and they come back" {
  var brewer = seen(share)
  at_first = brewer.numbers()
  expect enter(edit brewer, "OG", "1.000")
    == "Pale 0.00, Munich 0.00, Crystal 0.00, IBU 98.4, SRM 0.00"
  _ = enter(edit brewer, "OG", "1.066")
  expect brewer.numbers() == at_first and brewer.notes == []
}

const top_up = "Batch: 20.0\nWort: 18.0\nTop up: ?\nTop up = max(0, Batch - Wort)\n"

test "any other zero that his numbers call for is an answer too" {
  (text, name, typed, changes) = each(
    (grouped, "IBU", "0", "Magnum 0, Citra 0, Dry hop 0"),
    (ratio, "Ratio", "0", "Hops 0, IBU 0.0"),
    (top_up, "Wort", "21.0", "Top up 0.00"),
  )
  var brewer = seen(text)
  expect enter(edit brewer, name, typed) == changes and brewer.notes == []
}
