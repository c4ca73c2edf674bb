// The owner's cases on a division by zero, and the corners of their rules.
import ./kettle { limited }
import ./pale_ale { conflict }
import ./scaling { enter, lock, seen }

pub const ratio = "{limited}\nRatio: ?\nRatio = IBU / ((OG - 1) * 1000)\n"

test "a division by zero is a conflict, which costs no hops and doesn't blame them" {
  var brewer = seen(ratio)
  at_first = brewer.numbers()
  expect at_first.ends_with(" 0.71")
  if each(false, true) { lock(edit brewer, "Hops") }
  expect enter(edit brewer, "Pale", "0") == ""
  expect brewer.notes == conflict("formulas on lines 8 and 13", "Pale at 0 (just typed)")
  expect enter(edit brewer, "Pale", "5.00") == "" and brewer.notes == []
  expect brewer.numbers() == at_first
}
