// Histories that earlier releases wrote, which have to go on working.
import ../helpers/brewer { Brewer }

// This is from before histories had disputes. There were two conflicts: of a and b, and of c and
// the locked d.
const before_disputes = `{"versions":[{"tag":"","memory":{"figures":[`
  + `{"key":"a","seen":"2","age":0,"is_held":true,"settled":{"written":"1","value":1,"places":0}},`
  + `{"key":"b","seen":"5","age":1,"is_held":true,"settled":{"written":"2","value":2,"places":0}},`
  + `{"key":"c","seen":"2","age":2,"is_held":true,"settled":{"written":"1","value":1,"places":0}},`
  + `{"key":"d","seen":"2","age":3,"is_held":false,"settled":{"written":"2","value":2,"places":0}}`
  + `],"status":"unsolved"}}]}`

test "conflicts stand, and can be answered, in a history that doesn't list them" {
  buffer = "a: 2\nb: 5\nc: 2\nd: 2 locked\nb = 2 * a\nd = 2 * c\n"
  var brewer = Brewer { buffer, history: before_disputes }
  match each(0, 1, 2) {
    0 => expect brewer.change("a: 2", "rating: 4\na: 2") == "" and brewer.notes.size == 3
    1 => expect brewer.change("b: 5", "b: 6") == "" and brewer.notes.size == 2
    else => expect brewer.change("5\nc: 2\nd: 2", "6\nc: 2\nd: 8") == "a 3, c 4"
  }
}

// This is from before there were limits, when one was a formula that couldn't be read.
const before_limits = `{"versions":[{"tag":"","memory":{"figures":[{"key":"a","seen":"4","age":0,`
  + `"is_held":true,"settled":{"written":"1","value":1,"places":0}},{"key":"b","seen":"2",`
  + `"age":1,"is_held":false,"settled":{"written":"2","value":2,"places":0}}],`
  + `"status":"unreadable","disputes":[],"basis":{"formulas":["b = 2 * a"],"locks":[false,false],`
  + `"groups":[],"disputes":[],"replacements":[]},"replacements":[]}}]}`

test "a limit that an early release couldn't read is met, from its history" {
  var brewer = Brewer { buffer: "a: 4\nb: 2\nb = 2 * a\nb <= 9\n", history: before_limits }
  expect brewer.save() == "b 8" and brewer.notes == []
  expect brewer.adjust("<= 9", "<= 6") == "a 3, b 6"
}
