// The owner's cases on formulas that only zeros would meet, and the corners of their rule.
import ../helpers/brewer { Brewer, conflict, seen }
import ../helpers/recipes { dilution, ratio, scaling }

const too_strong =
  conflict("formula on line 5", "Points at 50 (locked) and Target at 55 (just typed)")

test "a target that no water can reach is a conflict, and the volume stays" {
  var brewer = seen(dilution)
  expect brewer.numbers() == "50 20.0 40 5.00"
  expect brewer.enter("Target", "55") == "" and brewer.notes == too_strong
  expect brewer.enter("Target", "50") == "Water 0.00" and brewer.notes == []
  expect brewer.enter("Target", "40") == "Water 5.00" and brewer.notes == []
}

test "figures that could only give way by going to zero are passed over" {
  var brewer = seen(dilution.replace(" locked", ""))
  expect brewer.enter("Target", "55") == "Points 69" and brewer.notes == []
}

test "a zero of his own calls for others, even the volume" {
  var brewer = seen(dilution)
  expect brewer.adjust("Water: 5.00", "Water: 0") == "Target 50"
  expect brewer.adjust("Target: 50", "Target: 40") == "Volume 0.0"
  expect brewer.adjust("Volume: 0.0", "Volume: 20.0") == "Water 5"
}

const share = "{scaling}\nShare: ?\nCrystal = (Pale + Munich + Crystal) * Share / 100\n"

test "a share that a grist can't have is a conflict, whether it's typed or a limit" {
  var brewer = seen(share)
  expect brewer.numbers().ends_with(" 3.33")
  if each(true, false) {
    expect brewer.enter("Share", "5") == ""
    expect brewer.notes == conflict("formulas on lines 15 and 18", "Share at 5 (just typed)")
  } else {
    expect brewer.change("Share / 100\n", "Share / 100\nShare <= 3\n") == ""
    expect brewer.notes[0].starts_with("Conflict: the formulas on lines 15, 18 and 19 can't hold")
  }
}

test "a ? for the malt gives it that share" {
  var brewer = seen(share)
  brewer.replace("0.20 kg", "? kg")
  expect brewer.enter("Share", "5") == "Crystal 0.305, OG 1.067, IBU 53.9, SRM 10.17"
}

test "a gravity of 1.000 takes the grain and the color to zero, and they come back" {
  var brewer = seen(share)
  at_first = brewer.numbers()
  expect brewer.enter("OG", "1.000") == "Pale 0.00, Munich 0.00, Crystal 0.00, IBU 98.4, SRM 0.00"
  _ = brewer.enter("OG", "1.066")
  expect brewer.numbers() == at_first and brewer.notes == []
}

const top_up = "Batch: 20.0\nWort: 18.0\nTop up: ?\nTop up = max(0, Batch - Wort)\n"

test "any other zero that his numbers call for is an answer too" {
  (text, name, typed, changes) = each(
    (scaling, "IBU", "0", "Magnum 0, Citra 0, Dry hop 0"),
    (ratio, "Ratio", "0", "Hops 0, IBU 0.0"),
    (top_up, "Wort", "21.0", "Top up 0.00"),
  )
  var brewer = seen(text)
  expect brewer.enter(name, typed) == changes and brewer.notes == []
}

// Each of these says what the dilution's formula does.
table Dilution | lines: Str {
  plain        | "Water = Volume * (Points / Target - 1)"
  reversed     | "Volume * (Points - Target) = Water * Target"
  sugar        | "Target * (Volume + Water) = Points * Volume"
  gravities    | "(1000 + Target) * (Volume + Water) = (1000 + Points) * Volume + 1000 * Water"
  offset       | "Water + 1 = Volume * (Points / Target - 1) + 1"
  in_two_steps | "Total: ?\nTotal = Volume + Water\nTotal * Target = Volume * Points"
  by_a_factor  | "Factor: ?\nFactor = Points / Target\nWater = Volume * (Factor - 1)"
  with_a_loss  | "Loss: 0 locked\nWater + Loss = Volume * (Points / Target - 1)"
}

// What else the recipe may say of the same figures.
table Extra | lines: Str {
  nothing   | ""
  room      | "Room: ?\nRoom = 1000000 - Volume - Water"
  salt      | "Salt: ?\nSalt = Water * 0.3"
  yeast     | "Yeast: ?\nYeast = Volume * 750000000"
}

type Amount = Int where 1 <= it <= 99
type Step = target(Amount) | undiluted | water(Amount) | blank_water

test "a volume is never emptied, and a target gets a note just if no water can reach it" (
  spelling: Dilution,
  extra: Extra,
  is_locked: Bool,
  steps: List<Step>,
) {
  set_time_limit(120s)
  figures =
    dilution.cut_text("Water =").0.replace(" locked", if is_locked { " locked" } else { "" })
  var brewer = seen("{figures}{spelling.lines}\n{extra.lines}\n")
  for step in steps.first_items(4) {
    (name, typed) = match step {
      :target(points) => ("Target", "{points}")
      :undiluted => ("Target", "50")
      :water(litres) => ("Water", "{litres}")
      :blank_water => ("Water", "?")
    }

    is_new = not brewer.buffer.contains("{name}: {typed} ")
      and not brewer.buffer.contains("{name}: {typed}\n")
    _ = brewer.enter(name, typed)
    expect brewer.numbers().words().get(1)?.to_float() is some(volume) and volume > 0.0
    if name == "Target" and is_new {
      expect (brewer.notes != []) == (is_locked and typed.to_int() is some(n) and n > 50)
    }
  }
}

// Each of these says that the share is the crystal malt's.
table Portion  | lines: Str {
  plain        | "Crystal = (Pale + Munich + Crystal) * Share / 100"
  of_the_rest  | "Crystal * (100 - Share) = (Pale + Munich) * Share"
  in_two_steps | "Total: ?\nTotal = Pale + Munich + Crystal\nCrystal = Total * Share / 100"
}

test "any share is a conflict for a group, is met without one, and is no bar to a called-for zero" (
  portion: Portion,
  above: Amount,
) {
  set_time_limit(120s)
  text = "{scaling}\nShare: ?\n{portion.lines}\n"
  typed = (3.5 + F64(above) / 2.0).to_fixed(1)
  var tied = seen(text), apart = seen(text.replace("Together: Pale", "#"))
  expect tied.enter("Share", typed) == "" and tied.notes != []
  expect apart.enter("Share", typed).starts_with("Crystal ") and apart.notes == []
  expect tied.enter("OG", "1.000").starts_with("Pale 0.00, Munich 0.00, Crystal 0.00")
}

test "a share of 0 calls for no crystal, though that's on both sides, and its group follows" {
  var apart = seen(share.replace("Together: Pale", "#")), tied = seen(share)
  expect apart.enter("Share", "0") == "Crystal 0.00, OG 1.064, IBU 55.4, SRM 6.61"
  expect tied.enter("Share", "0").starts_with("Pale 0.00, Munich 0.00, Crystal 0.00")
}

test "a zero that's called for doesn't excuse others in its formula" {
  var brewer = seen("Malt: 5.0\n{dilution.replace(" locked", "")}\nPoints = Malt * 10\n")
  expect brewer.enter("Malt", "0") == ""
  expect brewer.notes == conflict("formulas on lines 6 and 7", "Malt at 0 (just typed)")
}

test "a volume isn't emptied to match water that's at zero already" {
  var brewer = seen("{dilution.replace("40", "50")}\nSalt: ?\nSalt = Water * 0.3\n")
  expect brewer.enter("Target", "55") == "" and brewer.notes == too_strong

  // The water has the newer turn here, but its zero is the watcher's.
  var newer = seen(dilution)
  expect newer.enter("Water", "2.00") == "Target 45.5"
  expect newer.enter("Target", "50") == "Water 0.00"
  expect newer.enter("Target", "40") == "Water 5.00"
}

test "nor is it if that water has company on its side" {
  formula = each(Dilution.reversed, Dilution.with_a_loss).lines
  var brewer = seen("{dilution.cut_text("Water =").0}{formula}\n")
  if each(true, false) { _ = brewer.enter("Water", "2.00") }
  expect brewer.enter("Target", "50") == "Water 0.00"
  expect brewer.enter("Target", "51") == "" and brewer.notes != []
  expect brewer.enter("Target", "40") == "Water 5.00"
}

test "a result goes to zero with the last of its parts, though the watcher used up the others" {
  var brewer = seen("Roast: 2\nCrystal: 1\nColor: ?\nColor = Crystal * 6 + Roast * 50\n#\n")
  expect brewer.change("#", "Crystal <= 0") == "Crystal 0, Color 100"
  brewer.replace("Crystal <= 0", "")
  expect brewer.enter("Roast", "0") == "Color 0"
}

test "a grist isn't emptied to give a share to a malt that's at zero" {
  var brewer = Brewer { ..seen(share), reloads: each(true, false) }
  expect brewer.enter("Crystal", "0").ends_with("Share 0.00")
  _ = brewer.enter("Magnum", "30")
  expect brewer.numbers().contains(" 5.20 0.60 0 ") and brewer.notes == []
  expect brewer.enter("Share", "5") == ""
  expect brewer.notes == conflict("formulas on lines 15 and 18", "Share at 5 (just typed)")
}

test "his zero still calls for the others in a later save, if he hasn't reloaded" {
  (text, name, typed) = each((share, "OG", "1.000"), (share, "SRM", "0"), (ratio, "Ratio", "0"))
  var brewer = Brewer { ..seen(text), reloads: false }
  changes = brewer.enter(name, typed)
  expect brewer.change("Efficiency: ", "Rating: 4\nEfficiency: ") == changes
}

test "two blanks aren't worked out as zeros" {
  var brewer = seen(dilution)
  brewer.replace("20.0 L", "? L")
  brewer.replace("5.00 L", "? L")
  expect brewer.enter("Target", "55") == "" and brewer.notes == too_strong
}

test "a share that's only rounded otherwise leaves the grist alone" {
  var brewer = seen(share)
  expect brewer.enter("Share", "3.333") == "" and brewer.notes == []
}

test "the grist isn't emptied to bring its share nearer to a limit" {
  var brewer = seen(share.replace("Share / 100", "Share / 200"))
  expect brewer.change("Share / 200\n", "Share / 100\nShare <= 4\n") == "Share 3.33"
}

test "what follows from a zero is an answer, whether a limit, a formula or a kept number calls for it" {
  text = "{top_up}Salt: ?\nSalt = Top up * 2\n#\n"
  (from, to, changes) = each(
    ("18.0", "21.0", "Top up 0.00, Salt 0.00"),
    ("#", "Salt <= 0", "Wort 20.0, Top up 0.00, Salt 0.00"),
    ("#", "Top up = 0", "Wort 20.0, Top up 0.00, Salt 0.00"),
  )
  var brewer = seen(text)
  expect brewer.change(from, to) == changes and brewer.notes == []
}

test "a figure that's used up takes its cost to zero, and a new blank follows an old zero" {
  var brewer = seen("a: 15\nb: 5\nc: 20\ncost: ?\nc = a + b\ncost = b * 2\n#\n")
  brewer.replace("c: 20", "c: 10")
  expect brewer.change("#", "a <= 12\n#") == "a 10, b 0, cost 0.0"
  expect brewer.change("#", "tax: ?\ntax = cost / 5") == "tax 0.00"
}

test "zeros on both sides are an answer if his other numbers balance exactly" {
  var brewer = seen("Total: 6\nPale: 4 locked\nOats: 1\nRye: 1\nTotal - Rye = Pale + Oats\n")
  expect brewer.enter("Total", "4") == "Oats 0, Rye 0"
}
