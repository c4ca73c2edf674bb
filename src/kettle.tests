// The owner's cases on limits, and the corners of their rules.
import ./pale_ale { Brewer, conflict }

const limited = """
  Efficiency: 72 % locked
  Batch: 20.0 L
  Pale: 5.00 kg
  Hops: 30 g
  Boil: 60 min
  OG: ?
  IBU: ?
  OG = 1 + Pale * 308 * Efficiency / 100 / Batch / 1000
  IBU = 1.65 * 0.000125^(OG - 1) * (1 - exp(-0.04 * Boil)) / 4.15 * Hops * 120 / Batch
  Boil >= 45
  Batch <= 23  # my kettle
  """

const kettle = "Batch <= 23  # my kettle"
const at_first = "72 20.0 5.00 30 60 1.055 39.5"

fn seen(text: Str) -> Brewer {
  var brewer = Brewer { buffer: text }
  _ = brewer.save()
  expect brewer.notes == []
  brewer
}

// Makes an edit that gets no note. Returns the figures that the watcher changed.
fn change(edit brewer: Brewer, from: Str, to: Str) -> Text {
  changes = brewer.change(from, to)
  expect brewer.notes == []
  changes
}

test "a figure gives way within its limits, or is passed over" {
  var brewer = seen(limited)
  expect brewer.numbers() == at_first
  (wanted, changes) = each(("38", "Boil 52"), ("25", "Hops 19"))
  expect change(edit brewer, "39.5", wanted) == changes
}

const too_thin = conflict(
  "formulas on lines 8 and 11",
  "Efficiency at 72 (locked), Pale at 5.00 (locked) and OG at 1.040 (just typed)",
)

fn asking_too_much() -> Brewer {
  var brewer = seen(limited)
  brewer.replace("5.00 kg", "5.00 kg locked")
  expect brewer.change("1.055", "1.040") == "" and brewer.notes == too_thin
  brewer
}

test "a conflict has the limit that it needs, and editing that mends it" {
  var brewer = Brewer { ..asking_too_much(), reloads: each(true, false) }
  expect change(edit brewer, kettle, "Batch <= 30") == "Batch 27.7, IBU 32.8"
}

test "a figure is brought back to its limit, and isn't rounded past it" {
  var brewer = seen(limited)
  expect change(edit brewer, kettle, "Batch <= 18") == "Batch 18.0, OG 1.062, IBU 41.6"
  expect change(edit brewer, "Batch <= 18", "batch<=17.96") == "Batch 17.96"
  expect change(edit brewer, "batch<=17.96", "") == ""
}

test "a figure is brought back again if he hasn't reloaded" {
  var brewer = Brewer { ..seen(limited), reloads: false }
  _ = change(edit brewer, kettle, "Batch <= 18")
  _ = change(edit brewer, "30 g", "40 g")
  expect brewer.numbers() == "72 18.0 5.00 40 60 1.062 55.4"
}

test "adding a limit that the number meets changes nothing, and the others give way to a result's" {
  var brewer = seen(limited)
  expect change(edit brewer, kettle, "{kettle}\nIBU <= 39.5\nBatch >= 20") == ""
  expect change(edit brewer, "IBU <= 39.5", "IBU <= 29") == "Hops 22, IBU 29.0"
}

test "a ? is worked out within its limits" {
  var brewer = seen(limited)
  brewer.replace("20.0 L", "? L")
  expect change(edit brewer, "1.055", "1.050") == "Batch 22.2, IBU 37.4"
}

test "a limit on no figure gets a note, and so does one that isn't a plain number" {
  var brewer = seen(limited)
  expect brewer.change(kettle, "Kettle <= 23") == ""
  expect brewer.notes[0] == `Line 11 needs a figure with a plain number, such as "Kettle: 1.5".`
  expect brewer.change("Kettle <= 23", "Batch <= Pale * 5") == ""
  expect brewer.notes[0] == `Can't read the formula on line 11: expected "=" before "<= Pale * 5".`
}
