// The owner's cases on groups, and the corners of their rules.
import ../helpers/brewer { Brewer, conflict, seen }
import ../helpers/recipes { scaling }

const at_first = "72 20.0 5.20 0.60 0.20 25 50 100 1.066 54.4 9.02"
const stronger = "Pale 5.91, Munich 0.68, Crystal 0.227, IBU 50.2, SRM 9.85"

fn with_locks(text: Str, names: [Str]) -> Brewer {
  var brewer = seen(text)
  for name in names { brewer.lock(name) }
  expect brewer.save() == "" and brewer.notes == []
  brewer
}

test "a recipe scales up and down, and comes back as it was" {
  var brewer = Brewer { ..with_locks(scaling, ["OG", "IBU"]), reloads: each(true, false) }
  expect brewer.numbers() == at_first
  expect brewer.enter("Batch", "40.0")
    == "Pale 10.40, Munich 1.20, Crystal 0.40, Magnum 50, Citra 100, Dry hop 200"
  expect brewer.enter("Batch", "3.0")
    == "Pale 0.78, Munich 0.09, Crystal 0.03, Magnum 3.75, Citra 7.5, Dry hop 15"
  for batch in ["57.0", "7.3", "20.0"] { _ = brewer.enter("Batch", batch) }
  expect brewer.numbers() == at_first and brewer.notes == []
}

test "the proportions never creep, however often he scales" (batches: List<u16>) {
  set_time_limit(120s)
  var brewer = with_locks(scaling, ["OG", "IBU"])
  for batch in batches.first_items(12) {
    _ = brewer.enter("Batch", ((F64(batch) + 1.0) / 100.0).to_fixed(2))
    expect brewer.notes == []
  }

  _ = brewer.enter("Batch", "20.0")
  expect brewer.numbers() == at_first
}

test "a member that's too small to show comes back with the rest" {
  var brewer = with_locks(scaling, ["OG", "IBU"])
  expect brewer.enter("Batch", "0.00002").contains("Crystal 0.00,")
  _ = brewer.enter("Batch", "20.0")
  expect brewer.numbers() == at_first
}

test "the grist gives way to a gravity, and the hops to a bitterness" {
  var brewer = seen(scaling)
  expect brewer.enter("OG", "1.075") == stronger
  expect brewer.enter("IBU", "30") == "Magnum 15, Citra 30, Dry hop 60"

  var stale = Brewer { buffer: scaling, reloads: false }
  _ = stale.save()
  if each(true, false) { stale.buffer = copy stale.file }
  _ = stale.enter("OG", "1.075")
  _ = stale.enter("IBU", "30")
  expect stale.numbers() == brewer.numbers()
}

test "typing a member drags no other along, and the group has its oldest member's turn" {
  var brewer = seen(scaling)
  expect brewer.enter("Crystal", "0.40") == "OG 1.068, IBU 53.4, SRM 11.15"
  expect brewer.enter("OG", "1.060") == "Pale 4.59, Munich 0.53, Crystal 0.35, IBU 57.4, SRM 10.23"
}

test "a member that no formula uses counts toward the turn" {
  var brewer = seen(scaling)
  brewer.replace("25 g", "30 g")
  expect brewer.enter("Citra", "60") == "IBU 65.3"
  expect brewer.enter("IBU", "32.6") == "Magnum 15, Citra 30, Dry hop 50"
}

test "the free members give way around one that's typed or locked" {
  var brewer = with_locks(scaling, ["OG"])
  expect brewer.enter("Crystal", "0.60") == "Pale 4.87, Munich 0.56, SRM 12.90"
  brewer.lock("Crystal")
  expect brewer.enter("Batch", "30.0") == "Pale 7.55, Munich 0.87, IBU 36.3, SRM 11.04"
}

const too_dark = conflict(
  "formulas on lines 12, 14 and 15",
  "Efficiency at 72 (locked), OG at 1.066 (locked) and SRM at 15 (just typed)",
)

fn asking_for_color() -> Brewer {
  var brewer = with_locks(scaling, ["OG"])
  expect brewer.enter("SRM", "15") == "" and brewer.notes == too_dark
  brewer
}

test "a group isn't broken up for a color, but a ? is worked out by itself" {
  var brewer = Brewer { ..asking_for_color(), reloads: each(true, false) }
  expect brewer.enter("Crystal", "?") == "Pale 4.67, Munich 0.54, Crystal 0.84"

  brewer.buffer = copy brewer.file
  expect brewer.enter("Batch", "40.0").starts_with("Pale 9.33, Munich 1.077, Crystal 1.68, IBU")
}

test "a group's conflict holds its figures until he answers it or mends the line" {
  var brewer = Brewer { ..asking_for_color(), reloads: each(true, false) }
  expect brewer.enter("Magnum", "30") == "" and brewer.notes == too_dark
  expect brewer.change("Pale, Munich, Crystal", "Crystal, Munich, Pale") == ""
  expect brewer.notes == too_dark
  expect brewer.change("Crystal, Munich", "Munich")
    .starts_with("Pale 4.67, Munich 0.54, Crystal 0.84")
}

test "a conflict has its lines in order, and names a group's members if it names no number" {
  var brewer = seen("Together: a, b, c\na: 1\nb: 2\nc: 3\n# a = b + 1\n")
  expect brewer.change("# ", "") == ""
  note = "Conflict: the formulas on lines 1 and 5 can't hold for any amounts of a, b and c."
  expect brewer.notes[0] == note
}

test "a group's conflict keeps its note when he locks a figure that it names" {
  var brewer = seen("a: 1\nb: 2\nc: 3\n#\nTogether: a, b\n")
  expect brewer.change("#", "c = a - b + 0.5\nc = 1") == ""
  expect brewer.notes[0].ends_with("lines 4, 5 and 6 can't hold for any amounts of a, b and c.")
  notes = brewer.notes
  brewer.lock("c")
  expect brewer.save() == "" and brewer.notes == notes
}

test "a factor is never negative, even for members that have signs" {
  var brewer = seen("a: +1\nb: -3\nc: -2\nc = a + b\nTogether: a, b\n")
  expect brewer.enter("c", "-4") == "a +2, b -6"
  expect brewer.enter("c", "+4") == ""
  expect brewer.notes == conflict("formulas on lines 4 and 5", "c at +4 (just typed)")
}

test "no member grows by more than a figure may" {
  var brewer = seen("a: 0.001\nb: 1\nc: 0.001\nc = a\nTogether: a, b\n")
  expect brewer.enter("c", "2000") == "" and brewer.notes != []
  expect brewer.enter("c", "500") == "a 500.000, b 500000"
}

test "a ? that no formula uses stays as it is" {
  var brewer = seen(scaling)
  expect brewer.enter("Dry hop", each("?", "? locked")) == "" and brewer.notes == []
  expect brewer.enter("IBU", "30") == "Magnum 13.8, Citra 27.6"
}

test "a malt's percentage of the grist doesn't stop the grist from scaling" {
  text = "{scaling}\nShare: ?\nShare = Crystal / (Pale + Munich + Crystal) * 100\n"
  var brewer = with_locks(text, ["Share"])
  expect brewer.enter("OG", "1.075") == stronger
}

test "a mistake in a Together line gets a note, and what he types meanwhile waits for it" {
  var brewer = Brewer { ..seen(scaling), reloads: each(true, false) }
  expect brewer.change("Dry hop:", "Late hop:") == ""
  expect brewer.notes[0] == `Line 16 needs a figure with a plain number, such as "Dry hop: 1.5".`
  expect brewer.change("Dry hop\n", "Late hop\n") == "" and brewer.notes == []
  expect brewer.change("Munich, Crystal", "Munich, Citra") == ""
  expect brewer.notes == ["Citra is listed together more than once.", "No number was changed."]
  brewer.replace("Pale, Munich, Citra", "Pale")
  expect brewer.enter("OG", "1.075") == ""
  expect brewer.notes[0] == "Line 15 needs two or more names with commas between."
  expect brewer.change("Together: Pale", "together: pale, MUNICH, Crystal  # grist") == stronger
}

test "removing, adding or editing a Together line changes no number" {
  var brewer = seen(scaling)
  expect brewer.change("Together: Pale", "#Together: Pale") == "" and brewer.notes == []
  expect brewer.enter("OG", "1.075") == "Crystal 1.084, IBU 50.2, SRM 17.39"
  expect brewer.change("#Together", "Together") == "" and brewer.notes == []
  expect brewer.change("Munich, Crystal", "Batch") == "" and brewer.notes == []
}

test "the proportions that result are the group's, whether or not he reloads" {
  var brewer = Brewer { ..with_locks(scaling, ["OG"]), reloads: each(true, false) }
  _ = brewer.enter("Crystal", "0.60")
  match each(0, 1, 2, 3) {
    0 => {}
    1 => brewer.replace("Efficiency:", "Rating: 4\nEfficiency:")
    2 => brewer.replace("Crystal", "Caramel")
    else => {
      expect brewer.change("0.6859", "0.6859 *") == ""
      brewer.replace("0.6859 *", "0.6859")
      _ = brewer.save()
    }
  }

  _ = brewer.enter("Magnum", "30")
  expect brewer.numbers().contains(" 20.0 4.87 0.56 0.60 ")
  _ = brewer.enter("Batch", "40.0")
  expect brewer.numbers().contains(" 40.0 9.73 1.123 1.20 ")
    and brewer.numbers().ends_with(" 12.90")

  file = copy brewer.file
  _ = brewer.save()
  expect brewer.file == file
}

test "undoing an edit without reloading brings back the old numbers" {
  var brewer = Brewer { ..with_locks(scaling, ["OG"]), reloads: false }
  _ = brewer.enter("Crystal", "0.60")
  _ = brewer.enter("Batch", "40.0")
  _ = brewer.enter("Batch", "20.0")
  expect brewer.enter("Crystal", "0.20") == "" and brewer.numbers() == at_first
}

test "a member that he typed is free once that has balanced, whether or not he reloads" {
  var brewer = Brewer { ..seen(scaling), reloads: each(true, false) }
  _ = brewer.enter("Crystal", "0.40")
  _ = brewer.change("Together: Pale", "Pale <= 2.6\nTogether: Pale")
  expect brewer.numbers().contains(" 2.60 0.30 0.20 ") and brewer.notes == []
}

test "a figure that he adds to a group without reloading joins it as he sees it" {
  var brewer = Brewer { ..seen(scaling.replace("Munich, Crystal", "Munich")), reloads: false }
  expect brewer.enter("OG", "1.075").starts_with("Crystal 1.084")
  expect brewer.change("Pale, Munich", "Pale, Munich, Crystal") == stronger
}

fn without_hops(text: Str) -> Brewer {
  var brewer = seen(text)
  expect brewer.enter("IBU", "0").starts_with("Magnum 0, Citra 0")
  brewer
}

test "members that the watcher took to zero grow back, and one that he typed as zero doesn't" {
  var brewer = Brewer { ..without_hops(scaling), reloads: each(true, false) }
  expect brewer.numbers().contains(" 0 0 0 ")
  expect brewer.enter("IBU", "40") == "Magnum 18.4, Citra 37, Dry hop 74"
  brewer.buffer = copy brewer.file
  expect brewer.enter("Citra", "0") == "Magnum 31, Dry hop 123"
  expect brewer.enter("IBU", "50") == "Magnum 38.6, Dry hop 154"
  brewer.buffer = copy brewer.file
  expect brewer.enter("IBU", "0") == "Magnum 0, Dry hop 0"
  brewer.buffer = copy brewer.file
  expect brewer.enter("IBU", "50") == "Magnum 38.6, Dry hop 154"
}

test "members at zero are remembered through other saves, a rename and a lock" {
  var brewer = without_hops(scaling)
  expect brewer.enter("Batch", "25.0") == "OG 1.053, SRM 7.74"
  expect brewer.rename("Dry hop", "Late hop") == ""
  brewer.lock("Citra")
  expect brewer.enter("Batch", "20.0") == "OG 1.066, SRM 9.02"
  expect brewer.change("0 g locked", "0 g") == ""
  expect brewer.enter("IBU", "40") == "Magnum 18.4, Citra 37, Late hop 74"
}

test "a grist comes back from a gravity of 1.000, or from no color" {
  var brewer = seen(scaling)
  (name, nothing, usual) = each(("OG", "1.000", "1.066"), ("SRM", "0", "9.02"))
  expect brewer.enter(name, nothing).starts_with("Pale 0.00, Munich 0.00, Crystal 0.00")
  expect brewer.enter(name, usual).contains("Munich 0.60, Crystal 0.20")
}

test "a member at zero stays there while another isn't" {
  var brewer = without_hops(scaling)
  expect brewer.enter("Magnum", "10") == "IBU 13"
  expect brewer.enter("IBU", "26") == "Magnum 20"
}

test "members that have grown back go on growing, though his editor still shows their zeros" {
  var brewer = Brewer { ..without_hops(scaling), reloads: each(true, false) }
  _ = brewer.enter("IBU", "40")
  _ = brewer.enter("Magnum", "10")
  _ = brewer.enter("IBU", "80")
  expect brewer.numbers().contains(" 20 123 246 ")
}

test "figures that went to zero before they were a group grow back too" {
  var brewer = without_hops(scaling.replace("Together: Magnum", "# Magnum"))
  expect brewer.change("# Magnum, Citra, Dry hop", "Together: Magnum, Citra") == ""
  expect brewer.enter("IBU", "40") == "Magnum 18.4, Citra 37"
}

test "a zero that he types over the watcher's stays zero" {
  var brewer = without_hops(scaling)
  if each(true, false) {
    expect brewer.enter("Dry hop", "0.0") == ""
  } else {
    brewer.replace("0.6859", "0.6859 *")
    expect brewer.enter("Dry hop", "5") == "" and brewer.enter("Dry hop", "0") == ""
    expect brewer.change("0.6859 *", "0.6859") == ""
  }

  expect brewer.enter("IBU", "40") == "Magnum 18.4, Citra 37"
}

test "a group that he typed as all zeros is a conflict" {
  var brewer = seen("a: 0\nb: 0\nc: 0\nc = a + b\nTogether: a, b\n")
  expect brewer.enter("c", "4") == ""
  expect brewer.notes == conflict("formulas on lines 4 and 5", "c at 4 (just typed)")
}
