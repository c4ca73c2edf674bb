import random
import ./rounding
import ./session { Aliases, Outcome, Session, Shape }

const start = "grain: 5.00\nbatch: 20.0\nog: 1.050\nog = 1 + 0.2 * grain / batch\n"

fn History.numbers_after(edit self, text: Str) -> Text {
  recipe.parse(@respond(text).text).figures.map(figure => figure.written).join(" ")
}

fn watching() -> History {
  var history = History.new()
  expect history.respond(start).text == start
  history
}

test "old numbers from an editor that hasn't reloaded aren't taken for edits" {
  var history = watching()
  buffer = start.replace("20.0", "25.0")
  written = history.respond(buffer).text
  expect written.contains("og: 1.040")
  for _ in 0..100 { expect history.respond(buffer).text == written }
  expect history.numbers_after(buffer.replace("5.00", "7.50")) == "7.50 25.0 1.060"
}

test "an old number that he types back in is an edit" {
  var history = watching()
  written = history.respond(start.replace("20.0", "25.0")).text
  expect history.numbers_after(written.replace("1.040", "1.050")) == "6.25 25.0 1.050"
}

test "a number that he types back in without reloading is an edit too" {
  var history = watching()
  _ = history.respond(start.replace("20.0", "25.0"))
  expect history.numbers_after(start.replace("1.050", "1.060")) == "6.00 20.0 1.060"
}

test "undoing the watcher's change and then his own brings back the old recipe" {
  var history = watching()
  buffer = start.replace("20.0", "25.0")
  _ = history.respond(history.respond(buffer).text)
  _ = history.respond(buffer)
  expect history.respond(start).text == start
}

test "if the version is deleted, unknown or forgotten, no number changes" {
  var history = watching()
  var text = history.respond(start.replace("20.0", "25.0")).text
  early = copy text
  for grams in 10..70 {
    from = recipe.parse(text).figures[0].written
    text = history.respond(text.replace("grain: {from}", "grain: {grams}")).text
  }

  expect history.versions.size == versions_kept
  stale = each(start, start + "[balance] version bcdfghjkmnpq\n", early)
  response = history.respond(stale.replace("5.00", "9.00"))
  expect response.changes == [] and response.notes[0].starts_with("Conflict")
}

test "deleting the first version line doesn't make the watcher's numbers count as typed" {
  var history = watching()
  written = history.respond(start.replace("20.0", "23.0")).text
  bare = written.cut_text("[balance]").0
  expect bare.contains("og: 1.043") and history.respond(bare).text == bare

  // The gravity is still the first to give way.
  expect history.numbers_after(bare.replace("5.00", "6.90")) == "6.90 23.0 1.060"
}

test "an old number that he types back in as he deletes the version line is kept" {
  var history = History.new()
  text = start + "abv: 5.00\nabv = (og - 1) * 100\n"
  _ = history.respond(text)
  bare = history.respond(text.replace("20.0", "25.0")).text.cut_text("[balance]").0
  expect history.numbers_after(bare.replace("1.040", "1.050")) == "5.00 25.0 1.050 4.00"
}

// The rest plays random sessions, and judges each save by the text alone.
table Name | usual: F64 | places: Int {
  batch    | 20.0       | 1
  pale     | 4.5        | 2
  oats     | 0.5        | 2
  hops     | 40.0       | 0
  sugar    | 50.0       | 1
  abv      | 5.0        | 1
  ibu      | 24.0       | 0
}

type Percent = Int where 0 <= it <= 300
type Action = retype(Name, Percent) | blank(Name) | lock(Name) | save | save_and_reload

const formulas = """
  sugar = 200 * (pale + oats) / batch
  abv * 10 = sugar
  ibu = 24 * 2^(-sugar / 50) * hops / batch
  """

// Each figure's number, and whether it's locked.
type Sheet { numbers: List<Text>, locks: List<Bool>, footer: Text = "" }

fn Sheet.usual() -> Sheet {
  numbers = Name.all.map(name => name.usual.to_fixed(name.places))
  Sheet { numbers, locks: Name.all.map(_ => false) }
}

fn Sheet.retype(edit self, name: Name, percent: Percent) {
  @numbers[Int(name)] = (name.usual * F64(percent) / 100.0).to_fixed(name.places)
}

fn Sheet.text(self) -> Text {
  lines = Name.all.map(name => {
    "{name.name}: {@numbers[Int(name)]}{if @locks[Int(name)] { " locked" } else { "" }}\n"
  })

  "{lines.join("")}{formulas}\n\n{@footer}"
}

fn Sheet.reloaded(self, text: Str) -> Sheet {
  numbers = text.lines()[..7].map(line => Text(line.words().get(1) else panic("it has a number")))
  Sheet { ..self, numbers, footer: text.cut_text("\n\n").1 else panic("it has a blank line") }
}

// The ends of the range that a figure's number could have been rounded from.
fn Sheet.end(self, name: Name, side: F64) -> F64 {
  text = @numbers[Int(name)]
  max(rounding.value_of(text) + side * 1.0002 * rounding.leeway(text), 0.0)
}

// With side 1, no formula's left side is too small, and with -1 none is too large.
fn Sheet.expect_formulas_hold(self, side: F64) {
  sugar = 200.0 * (@end(:pale, -side) + @end(:oats, -side))
  ibu = 24.0 * F64(2).pow(-@end(:sugar, side) / 50.0) * @end(:hops, -side)
  expect side * (@end(:sugar, side) * @end(:batch, side) - sugar) >= 0.0
  expect side * (@end(:abv, side) * 10.0 - @end(:sugar, -side)) >= 0.0
  expect side * (@end(:ibu, side) * @end(:batch, side) - ibu) >= 0.0
}

test "in any session, his figures stay, the formulas hold, and saving again changes nothing" (
  actions: List<Action>,
) {
  set_time_limit(120s)
  var buffer = Sheet.usual(), history = History.new()
  var before = copy buffer.numbers
  expect history.respond(buffer.text()).notes == []
  for action in actions {
    match action {
      :retype(name, percent) => buffer.retype(name, percent)
      :blank(name) => buffer.numbers[Int(name)] = "?"
      :lock(name) => buffer.locks[Int(name)] = not buffer.locks[Int(name)]
      :save | :save_and_reload => {
        response = history.respond(buffer.text())
        file = buffer.reloaded(response.text)
        expect file.text() == response.text
        for at, number in buffer.numbers {
          is_typed = number != before[at] and number != "?"
          if is_typed or buffer.locks[at] or response.notes != [] {
            expect file.numbers[at] == number
          }
        }

        if response.notes == [] {
          for side in [1.0, -1.0] { file.expect_formulas_hold(side) }
        }

        expect history.respond(response.text).text == response.text
        expect history.respond(buffer.text()).text == response.text
        if action is :save_and_reload { buffer = file }
        before = buffer.numbers
      }
    }
  }
}

type Retyping = (Name, Percent)

test "a save without its version line gets the numbers that it would with it, or keeps its own" (
  saves: List<Retyping>,
  edits: List<Retyping>,
  put_back: Name,
) {
  set_time_limit(120s)
  var buffer = Sheet.usual(), history = History.new()
  _ = history.respond(buffer.text())
  for (name, percent) in saves.first_items(3) {
    buffer.retype(name, percent)
    typed = buffer.numbers
    buffer = buffer.reloaded(history.respond(buffer.text()).text)

    var edited = copy buffer, undone = copy buffer
    for (other, amount) in edits.first_items(2) { edited.retype(other, amount) }
    undone.numbers[Int(put_back)] = copy typed[Int(put_back)]
    for sheet in [buffer, edited, undone] {
      // If he has replaced every number that the watcher wrote, he may just not have reloaded.
      rewritten = Name.all.map(each => Int(each)).filter(at => typed[at] != buffer.numbers[at])
      if rewritten != [] and rewritten.all(at => sheet.numbers[at] != buffer.numbers[at]) {
        continue
      }

      var with_line = copy history, without = copy history
      bare = without.respond(Sheet { ..sheet, footer: "" }.text())
      expect bare.changes == with_line.respond(sheet.text()).changes or bare.changes == []
    }
  }
}

table Piece | text: Str {
  figure    | "\na: "
  other     | "\nversion: "
  formula   | "\na = 2 * version"
  own       | "[balance] "
  name      | "version "
  tag       | "bcdfghjkmnpq"
  note      | "No number was changed."
  digit     | "1"
  point     | "."
  blank     | "?"
  sign      | "-"
  exponent  | "e"
  equals    | "="
  locked    | " locked"
  line_feed | "\n"
  half_crlf | "\r"
  mark      | "\u{feff}"
}

test "whatever he saves, the watcher rewrites it once at most" (saves: List<(List<Piece>, Text)>) {
  var history = History.new()
  for (pieces, end) in saves {
    written = history.respond(pieces.map(piece => piece.text).join("") + end).text
    expect history.respond(written).text == written
  }
}

// Plays a session on a drawn recipe, and returns what came of each save.
fn play(
  shape: Shape,
  seed: u64,
  renames: Bool = false,
  has_groups: Bool = false,
  has_limits: Bool = false,
) -> List<Outcome> {
  var rng = random.new(seed), history = History.new(), outcomes = List<Outcome>()
  var brewer = Session.new(shape, edit rng)
  if has_groups { brewer.add_groups(edit rng) }
  if has_limits { brewer.add_limits(edit rng) }
  var aliases = Aliases.new()
  for _ in 0..20 {
    if renames { aliases.rename_some(brewer, edit rng) }
    brewer.save()
    response = aliases.take_out(history.respond(aliases.put_in(brewer.text())))
    expect json.decode_saved<History>(json.encode(history)) == history
    known = history.recall(recipe.parse(response.text).version).figures
    values = known.map(figure => figure.settled?.value)
    outcomes.push(brewer.judge(response, values, rng.below(4) > 0))
    for _ in 0..rng.below(4) { brewer.edit_once(edit rng) }
    if has_limits and rng.below(2) == 0 { brewer.edit_a_limit(edit rng) }
  }

  outcomes
}

test "on any recipe, the right figures give way, and a note is needed and true" (
  shape: Shape,
  seed: u64,
) {
  set_time_limit(120s)
  expect play(shape, seed).size == 20
}

test "renaming any figures, in any save, makes no difference" (shape: Shape, seed: u64) {
  set_time_limit(120s)
  expect play(shape, seed, renames: true).size == 20
}

test "on any recipe, groups give way as one and in their turn, or are named in a note" (
  shape: Shape,
  seed: u64,
  renames: Bool,
) {
  set_time_limit(120s)
  expect play(shape, seed, renames, has_groups: true).size == 20
}

test "on any recipe, figures stay within their limits, or those are named in a note" (
  shape: Shape,
  seed: u64,
  renames: Bool,
  has_groups: Bool,
) {
  set_time_limit(120s)
  expect play(shape, seed, renames, has_groups, has_limits: true).size == 20
}

test "the drawn sessions with limits come to each outcome often" {
  set_time_limit(120s)
  (shape, has_groups) = (each(Shape.all), each(false, true))
  outcomes = List
    .filled_by(50, seed => u64(seed))
    .flat_map(seed => play(shape, seed, has_groups: has_groups, has_limits: true))
  for outcome in Outcome.all { expect outcomes.count(each => each == outcome) >= 10 }
}

test "the drawn sessions come to each outcome often" {
  set_time_limit(120s)
  (shape, has_groups) = (each(Shape.all), each(false, true))
  outcomes = List
    .filled_by(100, seed => u64(seed))
    .flat_map(seed => play(shape, seed, has_groups: has_groups))
  for outcome in Outcome.all { expect outcomes.count(each => each == outcome) >= 40 }
}

test "a group's conflict for any amounts isn't traded for one between locked figures" {
  expect play(:sums, 2321, has_groups: true).size == 20
}

test "no false conflict is named when a group has to shrink ten-millionfold" {
  expect play(:products, 5015, has_groups: true).size == 20
}

test "blanks that two formulas say the same of are still unsettled after many saves" {
  expect play(:products, each(2000589, 4003741)).size == 20
}

test "no false conflict is named when figures have to shrink ten-thousandfold or more" {
  expect play(:products, each(2005869, 6002890, 8002941)).size == 20
}
