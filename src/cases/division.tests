// The owner's cases on a division by zero, and the corners of their rules.
import ../helpers/brewer { Brewer, conflict, seen }
import ../helpers/recipes { kettle, ratio, scaling }

test "a division by zero is a conflict, which costs no hops and doesn't blame them" {
  var brewer = seen(ratio)
  at_first = brewer.numbers()
  expect at_first.ends_with(" 0.71")
  if each(false, true) { brewer.lock("Hops") }
  expect brewer.enter("Pale", "0") == ""
  expect brewer.notes == conflict("formulas on lines 8 and 13", "Pale at 0 (just typed)")
  expect brewer.enter("Pale", "5.00") == "" and brewer.notes == []
  expect brewer.numbers() == at_first
}

test "a gravity that he types as 1.000 isn't bent to make a divisor of it" {
  var brewer = seen(ratio)
  expect brewer.enter("OG", "1.000") == ""
  expect brewer.notes == conflict("formula on line 13", "OG at 1.000 (just typed)")
}

test "a gravity that the watcher only rounds to 1.000 is divided by, and gets no more places" {
  var brewer = seen(ratio)
  expect brewer.adjust("5.00", "0.01") == "OG 1.000, IBU 65.0, Ratio 586.30"
}

// Each of these is zero just if there's no malt.
table Divisor | text: Str {
  malt        | "Pale"
  figure      | "Points"
  written_out | "(OG - 1)"
  scaled      | "(1000000 * OG - 1000000)"
  product     | "((OG - 1) * Batch)"
  sum         | "(Points + Pale + OG - 1)"
  root        | "sqrt(OG - 1)"
  square      | "(OG - 1)^2"
  logarithm   | "ln(OG)"
  floor       | "max(0, Points)"
}

// X stands for the divisor.
table Quotient | text: Str {
  of_result    | "Ratio = IBU / X"
  of_input     | "Ratio = Hops / X"
  of_zero      | "Ratio = 0 / X"
  of_itself    | "Ratio = X / X"
  of_malt      | "Ratio = Pale / X"
  as_power     | "Ratio = IBU * (X)^-1"
  on_the_left  | "IBU / X - Ratio = 0"
  twice        | "Ratio = IBU / X\nColor = Hops / X"
}

// What else he does in the same save.
type Aside = lock_hops | lock_boil | lock_batch | no_hops | blank_ratio | blank_color | blank_points

fn dividing(quotient: Quotient, divisor: Divisor) -> Brewer {
  figures = "{kettle}\nRatio: ?\nColor: ?\nPoints: ?\nPoints = (OG - 1) * 1000"
  seen("{figures}\n{quotient.text.replace("X", divisor.text)}\n")
}

fn make(edit brewer: Brewer, aside: Aside) {
  match aside {
    :lock_hops => brewer.lock("Hops")
    :lock_boil => brewer.lock("Boil")
    :lock_batch => brewer.lock("Batch")
    :no_hops => brewer.edit_figure("Hops", (_, rest) => "0 {rest}")
    :blank_ratio => brewer.edit_figure("Ratio", (_, _) => "?")
    :blank_color => brewer.edit_figure("Color", (_, _) => "?")
    :blank_points => brewer.edit_figure("Points", (_, _) => "?")
  }
}

test "whatever is divided by zero, and however that's written, only its cause is blamed" (
  quotient: Quotient,
  divisor: Divisor,
  asides: List<Aside>,
) {
  set_time_limit(120s)
  var brewer = dividing(quotient, divisor)
  for aside in asides.first_items(3) { make(edit brewer, aside) }
  expect brewer.enter("Pale", "0") == "" and brewer.notes != []
  expect brewer.notes[0].contains(" can't hold with Pale at 0 (just typed). ")
  lines = brewer.notes[0].replace(",", "").words().filter_map(word => word.to_int())
  expect not lines.any(line => line is 9..=11)
}

type Tenths = Int where 1 <= it <= 999

test "numbers that he typed or locked aren't bent to keep a divisor from zero" (
  quotient: Quotient,
  tenths: Tenths,
  is_locked: Bool,
) {
  shown = F64.from_decimal(tenths, -1).to_fixed(1)
  divisor = each("(a - b)", "(a - {shown})", "ln(a / b)", "(Hops * (b - a))")
  figures = "a: {shown}\nb: {shown}\n".replace("\n", if is_locked { " locked\n" } else { "\n" })
  others = "IBU: 40\nHops: 30\nPale: 5\nRatio: ?\nColor: ?"
  var brewer = Brewer { buffer: "{figures}{others}\n{quotient.text.replace("X", divisor)}\n" }
  expect brewer.save() == "" and brewer.notes.first()?.contains("a at {shown} (") == true
}

test "a divisor that's only small is no conflict, and costs no hops" {
  var brewer = dividing(each(Quotient.all), each(Divisor.all))
  changes = brewer.enter("Pale", "0.02")
  expect brewer.notes == [] and not changes.contains("Hops") and not changes.contains("Batch")
}

const percent = "{scaling}\nShare: ?\nShare = Crystal * 100 / (Pale + Munich + Crystal)\n"

test "the grain takes a gravity of 1.000 alone, though a percentage divides by it" {
  var brewer = seen(percent)
  at_first = brewer.numbers()
  expect brewer.enter("OG", "1.000")
    == "Pale 0.0394, Munich 0.00455, Crystal 0.00152, IBU 98.0, SRM 0.317"
  expect brewer.enter("OG", "1.066") == "Pale 5.20, Munich 0.60, Crystal 0.20, IBU 54.4, SRM 9.02"
  expect brewer.numbers() == at_first and brewer.notes == []
}

// Each of these keeps the grist from going all the way to zero.
table Obstacle | lines: Str {
  percentage   | "Share: ?\nShare = Crystal * 100 / (Pale + Munich + Crystal)"
  total        | "Share: ?\nTotal: ?\nTotal = Pale + Munich + Crystal\nShare = Crystal / Total"
  thickness    | "Mash: ?\nMash = 15 / Pale"
  logarithm    | "Scale: ?\nScale = 30 + ln(Pale)"
  limit        | "Pale >= 0.001"
  formula      | "Spare: ?\nSpare = Pale - 0.0001"
}

type Litres = Int where 10 <= it <= 200
type Places = Int where 0 <= it <= 4

test "a figure that can stay when it's locked stays when it isn't" (
  obstacle: Obstacle,
  batch: Litres,
  is_grouped: Bool,
  places: Places,
) {
  set_time_limit(120s)
  text = "{scaling}\n{obstacle.lines}\n".replace("20.0 L", "{batch} L")
  var free = seen(if is_grouped { text } else { text.replace("Together: Pale", "#") })
  var locked = copy free
  for name in ["Batch", "Magnum", "Citra"] { locked.lock(name) }
  typed = F64(1).to_fixed(places)
  _ = locked.enter("OG", typed)
  changes = free.enter("OG", typed)
  expect locked.notes == [] and free.notes == []
  expect not ["Batch", "Magnum", "Citra", "Dry hop"].any(name => changes.contains(name))
}
