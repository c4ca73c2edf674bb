// A brewer who edits a drawn recipe, and judges each response by the rules in NOTES.md. He keeps
// his own record of what he typed and when. All that he takes from the watcher's memory is the
// unrounded values, and he checks those.
import random
import ./history { Response }
import ./rounding
import ./simplex { Bounds, Row }

const names = ["malt", "oats", "hops", "water", "yeast", "sugar"]
const figures: List<Size> = [0, 1, 2, 3, 4, 5]

// Products are curved to the solver, but their logarithms are straight, so simplex can judge both.
pub type Shape = sums | products

data Figure {
  text: Text,
  is_locked: Bool = false,
  saved: Text = "",  // its text at the last save
  is_held: Bool = false,
  settled: (Text, F64)? = none,  // its text and unrounded value when the recipe last balanced
}

fn Figure.is_blank(self) -> Bool { @text == "?" }
fn Figure.is_typed(self) -> Bool { @text != @saved and not @is_blank() }
fn Figure.is_fixed(self) -> Bool { @is_locked or @is_held }

fn Figure.exact(self) -> F64? {
  (text, value) = try @settled
  if text == @text { value } else { none }
}

fn Figure.value(self) -> F64 { @exact() else rounding.value_of(@text) }

data Formula { factors: List<Int>, total: Text, is_in_use: Bool = true }

// What a note named, and the formulas that were in use then.
data Conflict { formulas: List<Size>, figures: List<Size>, among: List<Size> }

pub type Session {
  shape: Shape,
  figures: List<Figure>,
  formulas: List<Formula>,
  has_typo: Bool = false,
  footer: Text = "",
  newest_first: List<Size> = figures,
  had_mistake: Bool = false,
  unanswered: List<Conflict> = [],
  in_file: List<Figure> = [],  // as the watcher left them, whether or not he has reloaded
}

// Draws a recipe that balances, to within the rounding of its formulas' totals.
pub fn Session.new(shape: Shape, edit rng: random.Rng) -> Session {
  values = List.filled_by(names.size, _ => F64(10 + rng.below(190)) / 10.0)
  formulas = List.filled_by(1 + rng.below(4), _ => {
    factors = List.filled_by(names.size, _ => if rng.below(2) == 0 { 0 } else { rng.below(5) - 2 })
    sum = figures.sum(at => F64(factors[at]) * shape.straighten(values[at]))
    Formula {
      factors,
      total: if shape is :sums { sum.to_fixed(1) } else { sum.exp().to_fixed(20) },
    }
  })

  Session { shape, figures: values.map(value => Figure { text: value.to_fixed(1) }), formulas }
}

fn Shape.straighten(self, value: F64) -> F64 {
  if self is :sums { value } else { max(value, 1e-30).ln() }
}

pub fn Session.edit_once(edit self, edit rng: random.Rng) {
  edit figure = @figures[rng.below(names.size)]
  match rng.below(20) {
    0..=9 => figure.text = (F64(10 + rng.below(190)) / 10.0).to_fixed(rng.below(3))
    10 => if @shape is :sums { figure.text = "0" }
    11 => if figure.settled is some((text, _)) { figure.text = copy text }
    12 => if not figure.is_locked { figure.text = "?" }
    13 => for edit other in @figures {
      if not other.is_locked and rng.below(2) == 0 { other.text = "?" }
    }
    14..=16 => figure.is_locked = not figure.is_locked and not figure.is_blank()
    17 => @formulas[rng.below(@formulas.size)].is_in_use = rng.below(2) == 0
    else => @has_typo = not @has_typo and rng.below(3) == 0
  }
}

pub fn Session.text(self) -> Text {
  var text = ""
  for at, figure in @figures {
    text.add("{names[at]}: {figure.text}{if figure.is_locked { " locked" } else { "" }}\n")
  }

  for formula in @formulas {
    used = figures.filter(at => formula.factors[at] != 0)
    left = match @shape {
      :sums => used.map(at => "{formula.factors[at]} * {names[at]} + ").join("") + "0"
      :products => used.map(at => "{names[at]}^{formula.factors[at]} * ").join("") + "1"
    }

    text.add("{if formula.is_in_use { "" } else { "# " }}{left} = {formula.total}\n")
  }

  "{text}{if @has_typo { "malt = (" } else { "Cheers" }}\n\n{@footer}"
}

// Other names that he gives his figures. They make no difference, so a Session never sees them.
pub type Aliases { serials: List<Int> }

pub fn Aliases.new() -> Aliases { Aliases { serials: List.filled(names.size, 0) } }

// Gives new names to some of the figures whose numbers he has left alone since the last save.
pub fn Aliases.rename_some(edit self, session: Session, edit rng: random.Rng) {
  for at, figure in session.figures {
    if figure.text == figure.saved and rng.below(3) == 0 { @serials[at] += 1 }
  }
}

fn Aliases.of(self, figure: Size) -> Text { "{names[figure]} no {@serials[figure]}" }

pub fn Aliases.put_in(self, take text: Text) -> Text {
  for at, name in names { text = text.replace(name, @of(at)) }
  text
}

pub fn Aliases.take_out(self, take response: Response) -> Response {
  for at, name in names {
    response.text = response.text.replace(@of(at), name)
    response.notes = response.notes.map(note => note.replace(@of(at), name))
  }

  response
}

// Records what he has typed, as he saves.
pub fn Session.save(edit self) {
  if not @footer.contains("[balance] version") { @allow_for_deleted_version() }
  typed = figures.filter(at => @figures[at].is_typed())
  blanks = figures.filter(at => @figures[at].is_blank())
  @newest_first =
    typed + @newest_first.filter(at => not typed.has(at) and not blanks.has(at)) + blanks
  keeps_holds = typed.is_empty() or @had_mistake
  named = @unanswered.flat_map(conflict => conflict.figures)
  @unanswered.retain(conflict => not conflict.figures.any(at => typed.has(at)))
  still_named = @unanswered.flat_map(conflict => conflict.figures)
  for at, edit figure in @figures {
    stays = if named.has(at) { still_named.has(at) } else { keeps_holds }
    figure.is_held = typed.has(at) or (figure.is_held and stays and not figure.is_blank())
    figure.saved = copy figure.text
  }

  @had_mistake = @has_typo
}

// If he types the watcher's own numbers before he has ever reloaded, his text is the same as if he
// had reloaded and deleted the version line.
fn Session.allow_for_deleted_version(edit self) {
  if @in_file.is_empty() { return }
  matching = figures.filter(at => @figures[at].text == @in_file[at].text)
  if matching == figures {
    @figures = figures.map(at => Figure { ..@in_file[at], is_locked: @figures[at].is_locked })
  } else if matching.any(at => @figures[at].is_typed()) {
    @figures = @figures.map(figure => Figure { text: figure.text, is_locked: figure.is_locked })
    @unanswered = []
  }
}

pub type Outcome = mistake | conflict | unsettled | unchanged | changed

// Judges the response to a save. `values` are the unrounded ones that the watcher remembers.
pub fn Session.judge(edit self, response: Response, values: [F64?], reloads: Bool) -> Outcome {
  var file = copy self
  file.footer = response.text.cut_text("\n\n").1 else panic("it has a blank line")
  for at, edit figure in file.figures {
    figure.text = response.text.lines()[at].words().get(1) else panic("it has a number")
    if @figures[at].is_fixed() or response.notes != [] { expect figure.text == @figures[at].text }
  }

  expect file.text() == response.text
  if response.notes != [] {
    expect file.footer.starts_with(response.notes.map(note => "[balance] {note}\n").join(""))
    if reloads { self = file }
    @in_file = copy @figures
    return @judge_notes(response.notes)
  }

  expect not @has_typo
  file.expect_formulas_hold(values)
  @expect_right_figures_moved(file, values)
  @expect_blanks_settled(values)
  for at, edit figure in file.figures {
    (figure.saved, figure.is_held) = (copy figure.text, false)
    figure.settled = values[at].map(value => (copy figure.text, value))
  }

  is_changed = figures.any(at => file.figures[at].text != @figures[at].text)
  in_file = copy file.figures
  if reloads or not is_changed { self = file }
  (@in_file, @unanswered) = (in_file, [])
  if is_changed { :changed } else { :unchanged }
}

fn Session.in_use(self) -> List<Size> {
  List<Size>.filled_by(@formulas.size, at => at).filter(at => @formulas[at].is_in_use)
}

fn Session.is_used(self, figure: Size) -> Bool {
  @in_use().any(at => @formulas[at].factors[figure] != 0)
}

// What each figure is limited to, or none if it's free.
type Limits = List<Bounds?>

fn around(value: F64, leeway: F64) -> Bounds {
  Bounds { low: max(value - leeway, 0.0), high: value + leeway }
}

// A fixed figure lies between its exact value and its number. He may have rounded a new number.
fn Figure.limit(self) -> Bounds {
  shown = rounding.value_of(@text)
  if @exact() is some(exact) {
    return Bounds { low: min(exact, shown), high: max(exact, shown) }
  }

  around(shown, if shown == 0.0 { 0.0 } else { rounding.leeway(@text) })
}

fn Session.limits(self, fixed: [Size]) -> Limits {
  figures.map(at => if fixed.has(at) { some(@figures[at].limit()) } else { none })
}

fn Session.fixed(self) -> List<Size> { figures.filter(at => @figures[at].is_fixed()) }

fn Session.least_error(self, formulas: [Size], limits: Limits, free: Bounds) -> F64 {
  rows = formulas.map(at => {
    total = @shape.straighten(rounding.value_of(@formulas[at].total))
    Row { factors: @formulas[at].factors, total }
  })

  simplex.least_error(rows, limits.map(limit => {
    bounds = limit else free
    Bounds { low: @shape.straighten(bounds.low), high: @shape.straighten(bounds.high) }
  }))
}

// Between these two lie the cases that the rules leave open, which turn on the arithmetic's own
// error or on a figure that would be absurd.
fn Session.can_surely_hold(self, formulas: [Size], limits: Limits) -> Bool {
  low = if @shape is :sums { 0.0 } else { 1e-4 }
  @least_error(formulas, limits, Bounds { low, high: 1e4 }) < 1e-12
}

fn Session.may_hold(self, formulas: [Size], limits: Limits) -> Bool {
  high = if @shape is :sums { 1e6 } else { 1e30 }
  @least_error(formulas, limits, Bounds { low: 0.0, high }) < 1e-7
}

// Rule 4, judged once by the text alone and once by the unrounded values.
fn Session.expect_formulas_hold(self, values: [F64?]) {
  written = @figures.map(figure => {
    if figure.is_blank() { return none }
    some(around(rounding.value_of(figure.text), rounding.leeway(figure.text)))
  })

  expect @may_hold(@in_use(), written)
  expect @may_hold(@in_use(), values.map(value => value.map(exact => around(exact, 0.0))))
  for at, figure in @figures {
    if figure.is_blank() and not @is_used(at) { continue }
    expect values[at] is some(value)
      and value >= 0.0
      and rounding.is_near_enough(figure.text, value)
  }
}

// Rule 5. A figure moves only if there's no solution with it and the newer ones that stayed.
fn Session.expect_right_figures_moved(self, file: Session, values: [F64?]) {
  var limits = @limits(@fixed())
  for at in @newest_first.sorted_by(at => (not @figures[at].is_locked, not @figures[at].is_held)) {
    figure = @figures[at]
    if figure.is_blank() { continue }
    var kept = copy limits
    kept[at] = around(figure.value(), 0.0)
    if values[at] == figure.value() {
      expect file.figures[at].text == figure.text
      limits = kept
    } else {
      expect not @can_surely_hold(@in_use(), kept)
      if figure.is_fixed() and figure.exact() is not none {
        expect values[at] is some(value) and figure.limit().low <= value <= figure.limit().high
      }
    }
  }
}

fn Session.blanks(self) -> List<Size> {
  figures.filter(at => @figures[at].is_blank() and @is_used(at))
}

// Whether the other blanks can make up for a change in this one.
fn Session.is_loose(self, blank: Size) -> Bool {
  moves = figures.map(at => {
    reach = if @figures[at].is_blank() { 1000.0 } else { 0.0 }
    if at == blank { Bounds { low: 1.0, high: 1.0 } } else { Bounds { low: -reach, high: reach } }
  })

  rows = @in_use().map(at => Row { factors: @formulas[at].factors, total: 0.0 })
  simplex.least_error(rows, moves) < 1e-7
}

// Blanks that are at zero may be settled by that alone, as in a + b = 0.
fn Session.expect_blanks_settled(self, values: [F64?]) {
  if @blanks().any(at => values[at] == 0.0) { return }
  expect not @blanks().any(at => @is_loose(at))
}

// Rule 3. A note comes only if there's no solution, and says truly why.
fn Session.judge_notes(edit self, notes: [Text]) -> Outcome {
  expect notes.size >= 2 and notes.last() == "No number was changed."
  expect notes[0].starts_with("Can't read the formula") == @has_typo
  if @has_typo { return :mistake }

  if notes[0].starts_with("The formulas don't settle") {
    named = figures.filter(at => notes[0].contains(names[at]))
    expect named != [] and named.all(at => @blanks().has(at) and @is_loose(at))
    expect @may_hold(@in_use(), @limits(@fixed()))
    @unanswered = []
    return :unsettled
  }

  // There's no conflict among the formulas that no note names.
  conflicts = notes[..notes.size - 1].map(note => @judge_conflict(note))
  named = conflicts.flat_map(conflict => conflict.formulas)
  expect @may_hold(@in_use().filter(at => not named.has(at)), @limits(@fixed()))

  // An unanswered conflict keeps its note for as long as that's true, whatever else conflicts too.
  for earlier in @unanswered {
    limits = @limits(@fixed().filter(at => earlier.figures.has(at)))
    if earlier.among == @in_use() and not @may_hold(earlier.formulas, limits) {
      expect conflicts.has(earlier)
    }
  }

  @unanswered = conflicts
  :conflict
}

// What the note names can't hold together, but could without any one part.
fn Session.judge_conflict(self, note: Str) -> Conflict {
  (opening, some(rest)) = note.cut_text(" can't hold") else panic("it's a conflict")
  lines = opening.replace(",", "").words().filter_map(word => word.to_int())
  formulas = lines.map(line => Size.of(line - 1 - names.size) else panic("it's a formula's line"))
  named = @fixed().filter(at => {
    why = if @figures[at].is_locked { "locked" } else { "just typed" }
    rest.contains("{names[at]} at {@figures[at].text} ({why})")
  })

  expect named.size == rest.count(" at ") and formulas.all(at => @formulas[at].is_in_use)
  expect not @can_surely_hold(formulas, @limits(named))

  // He can only check a note by the numbers that it quotes.
  quoted = figures.map(at => {
    if named.has(at) { some(around(rounding.value_of(@figures[at].text), 0.0)) } else { none }
  })

  expect not @can_surely_hold(formulas, quoted)
  for spared in named {
    expect @may_hold(formulas, @limits(named.filter(at => at != spared)))
  }

  for spared in formulas {
    expect @may_hold(formulas.filter(at => at != spared), @limits(named))
  }

  Conflict { formulas, figures: figures.filter(at => rest.contains(names[at])), among: @in_use() }
}
