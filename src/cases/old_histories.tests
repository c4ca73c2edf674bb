// Histories that earlier releases wrote, which have to go on working.
import ../helpers/brewer { Brewer, seen }
import ../helpers/recipes { kettle, scaling }
import ../recipe

// This is from before histories had disputes. There were two conflicts: of a and b, and of c and
// the locked d.
const before_disputes = `{"versions":[{"tag":"","memory":{"figures":[`
  + `{"key":"a","seen":"2","age":0,"is_held":true,"settled":{"written":"1","value":1,"places":0}},`
  + `{"key":"b","seen":"5","age":1,"is_held":true,"settled":{"written":"2","value":2,"places":0}},`
  + `{"key":"c","seen":"2","age":2,"is_held":true,"settled":{"written":"1","value":1,"places":0}},`
  + `{"key":"d","seen":"2","age":3,"is_held":false,"settled":{"written":"2","value":2,"places":0}}`
  + `],"status":"unsolved"}}]}`

test "conflicts stand, and can be answered, in a history that doesn't list them" {
  buffer = "a: 2\nb: 5\nc: 2\nd: 2 locked\nb = 2 * a\nd = 2 * c\n"
  var brewer = Brewer { buffer, history: before_disputes }
  match each(0, 1, 2) {
    0 => expect brewer.change("a: 2", "rating: 4\na: 2") == "" and brewer.notes.size == 3
    1 => expect brewer.change("b: 5", "b: 6") == "" and brewer.notes.size == 2
    else => expect brewer.change("5\nc: 2\nd: 2", "6\nc: 2\nd: 8") == "a 3, c 4"
  }
}

// This is from before there were limits, when one was a formula that couldn't be read.
const before_limits = `{"versions":[{"tag":"","memory":{"figures":[{"key":"a","seen":"4","age":0,`
  + `"is_held":true,"settled":{"written":"1","value":1,"places":0}},{"key":"b","seen":"2",`
  + `"age":1,"is_held":false,"settled":{"written":"2","value":2,"places":0}}],`
  + `"status":"unreadable","disputes":[],"basis":{"formulas":["b = 2 * a"],"locks":[false,false],`
  + `"groups":[],"disputes":[],"replacements":[]},"replacements":[]}}]}`

test "a limit that an early release couldn't read is met, from its history" {
  var brewer = Brewer { buffer: "a: 4\nb: 2\nb = 2 * a\nb <= 9\n", history: before_limits }
  expect brewer.save() == "b 8" and brewer.notes == []
  expect brewer.adjust("<= 9", "<= 6") == "a 3, b 6"
}

// This is from the first release that had the status `replaced`. In the recipe for scaling, he had
// locked the OG and typed Crystal 0.60.
const unreloaded_bytes: [u8] = embed "unreloaded_scaling.json"

test "a save that he hasn't reloaded goes on from an earlier release's history" {
  typed = scaling
    .replace("0.20 kg", "0.60 kg")
    .replace("OG: ?\nIBU: ?\nSRM: ?", "OG: 1.066 locked\nIBU: 54.4\nSRM: 9.02")
  var brewer = Brewer {
    buffer: "{typed}\n\n[balance] version frgkhtrspndc\n",
    reloads: false,
    history: unreloaded_bytes.utf8_lossy(),
  }

  if each(true, false) { expect brewer.save() == "Pale 4.87, Munich 0.56, SRM 12.90" }
  expect brewer.adjust("Citra, Dry hop", "Citra, Dry hop\nCrystal <= 0.30")
    == "Batch 10.0, Pale 2.43, Munich 0.28, Crystal 0.30, IBU 108.8, SRM 12.90"
}

// It's a hash of printed values, so even renaming a field of `Number` would change it.
test "a recipe has the outline that histories have for it" {
  expect recipe.parse(kettle).outline() == "12271804198020285261"
}

test "a history numbers a conflict's limits after the formulas" {
  var brewer = seen(kettle)
  brewer.lock("Pale")
  _ = brewer.enter("OG", "1.040")
  expect brewer.history.contains(`"disputes":[{"formulas":[0,3],"keys":["efficiency","pale","og"],`)
}
