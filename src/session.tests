// A brewer who edits a drawn recipe, and judges each response by the rules in NOTES.md. He keeps
// his own record of what he typed and when. All that he takes from the watcher's memory is the
// unrounded values, and he checks those.
import random
import ./history { Response }
import ./rounding
import ./simplex { Bounds, Row }

const names = ["malt", "oats", "hops", "water", "yeast", "sugar"]
const figures: List<Size> = [0, 1, 2, 3, 4, 5]

// Products are curved to the solver, but their logarithms are straight, so simplex can judge both.
pub type Shape = sums | products

data Figure {
  text: Text,
  is_locked: Bool = false,
  saved: Text = "",  // its text at the last save
  is_held: Bool = false,
  settled: (Text, F64)? = none,  // its text and unrounded value when the recipe last balanced
  before_zero: F64 = 0.0,  // its value before the watcher took it to zero, if that's what happened
  unseen: Amount? = none,  // what the watcher has made of a member, if he hasn't reloaded since
}

data Amount { value: F64, before_zero: F64 }

fn Figure.is_blank(self) -> Bool { @text == "?" }
fn Figure.is_typed(self) -> Bool { @text != @saved and not @is_blank() }
fn Figure.is_fixed(self) -> Bool { @is_locked or @is_held }

fn Figure.exact(self) -> F64? {
  (text, value) = try @settled
  if text == @text { value } else { none }
}

fn Figure.value(self) -> F64 { @exact() else rounding.value_of(@text) }

// A Together line counts as a formula that has members, and whose factors are all zero. So does a
// limit's line, with its limit.
data Formula {
  factors: List<Int>,
  total: Text,
  is_in_use: Bool = true,
  members: List<Size> = [],
  limit: Limit? = none,
}

data Limit { figure: Size, is_upper: Bool, text: Text }

fn Limit.allows(self, value: F64) -> Bool {
  if @is_upper { value <= rounding.value_of(@text) } else { value >= rounding.value_of(@text) }
}

fn Limit.line(self) -> Text {
  "{names[@figure]} {if @is_upper { "<=" } else { ">=" }} {@text}"
}

fn Formula.row(self, total: F64) -> Row {
  Row { factors: @factors.map(factor => F64(factor)), total }
}

// What a note named, and the formulas that were in use then, each with its free members.
data Conflict { formulas: List<Size>, figures: List<Size>, among: List<(Size, List<Size>)> }

pub type Session {
  shape: Shape,
  figures: List<Figure>,
  formulas: List<Formula>,
  is_padded: Bool = false,  // with formulas that always hold, as many as a large recipe has
  has_typo: Bool = false,
  footer: Text = "",
  newest_first: List<Size> = figures,
  had_mistake: Bool = false,
  unanswered: List<Conflict> = [],
  in_file: List<Figure> = [],    // as the watcher left them, whether or not he has reloaded
  balanced: List<Text>? = none,  // what his last save said, if it balanced and he hasn't reloaded
}

// Draws a recipe that balances, to within the rounding of its formulas' totals.
pub fn Session.new(shape: Shape, edit rng: random.Rng) -> Session {
  values = List.filled_by(names.size, _ => F64(10 + rng.below(190)) / 10.0)
  formulas = List.filled_by(1 + rng.below(4), _ => {
    factors = List.filled_by(names.size, _ => if rng.below(2) == 0 { 0 } else { rng.below(5) - 2 })
    sum = figures.sum(at => F64(factors[at]) * shape.straighten(values[at]))
    Formula {
      factors,
      total: if shape is :sums { sum.to_fixed(1) } else { sum.exp().to_fixed(20) },
    }
  })

  Session { shape, figures: values.map(value => Figure { text: value.to_fixed(1) }), formulas }
}

// Puts some of the figures into one group or two, on lines anywhere among the formulas.
pub fn Session.add_groups(edit self, edit rng: random.Rng) {
  var left = copy figures
  rng.shuffle(edit left)
  for _ in 0..=rng.below(2) {
    members = left.split_off(left.size - 2 - rng.below(2))
    line = Formula { factors: figures.map(_ => 0), total: "", members }
    @formulas.insert(rng.below(@formulas.size + 1), line)
  }

  @is_padded = rng.below(4) == 0
}

// Adds a few limits, on lines anywhere among the formulas.
pub fn Session.add_limits(edit self, edit rng: random.Rng) {
  for _ in 0..=rng.below(4) {
    line = Formula { factors: figures.map(_ => 0), total: "", limit: @draw_limit(edit rng) }
    @formulas.insert(rng.below(@formulas.size + 1), line)
  }
}

// Most are met, some aren't, and some are at the number that he sees or within its rounding.
fn Session.draw_limit(self, edit rng: random.Rng) -> Limit {
  (figure, is_upper) = (rng.below(names.size), rng.below(2) == 0)
  shown = @figures[figure].text.to_float() else 5.0
  room = match rng.below(6) {
    0 => 1.0
    1 => 0.995 + 0.01 * rng.float()
    2 => 0.5 + 0.5 * rng.float()
    else => 1.0 + 3.0 * rng.float()
  }

  bound = if is_upper { shown * room } else { shown / room }
  least = if @shape is :sums { 0.0 } else { 0.1 }
  Limit { figure, is_upper, text: bound.clamp(least, 100.0).to_fixed(1 + rng.below(3)) }
}

pub fn Session.edit_a_limit(edit self, edit rng: random.Rng) {
  lines =
    List<Size>.filled_by(@formulas.size, at => at).filter(at => @formulas[at].limit is not none)
  line = lines[rng.below(lines.size)]
  @formulas[line].limit = @draw_limit(edit rng)
  @formulas[line].is_in_use = rng.below(4) > 0

  // That's mending a formula, so its conflict needn't keep its note.
  for edit conflict in @unanswered {
    if conflict.formulas.has(line) { conflict.among = [] }
  }
}

fn Shape.straighten(self, value: F64) -> F64 {
  if self is :sums { value } else { max(value, 1e-30).ln() }
}

pub fn Session.edit_once(edit self, edit rng: random.Rng) {
  edit figure = @figures[rng.below(names.size)]
  match rng.below(20) {
    0..=9 => figure.text = (F64(10 + rng.below(190)) / 10.0).to_fixed(rng.below(3))
    10 => if @shape is :sums { figure.text = "0" }
    11 => if figure.settled is some((text, _)) { figure.text = copy text }
    12 => if not figure.is_locked { figure.text = "?" }
    13 => for edit other in @figures {
      if not other.is_locked and rng.below(2) == 0 { other.text = "?" }
    }
    14..=16 => figure.is_locked = not figure.is_locked and not figure.is_blank()
    17 => @formulas[rng.below(@formulas.size)].is_in_use = rng.below(2) == 0
    else => @has_typo = not @has_typo and rng.below(3) == 0
  }
}

pub fn Session.text(self) -> Text {
  var text = ""
  for at, figure in @figures {
    text.add("{names[at]}: {figure.text}{if figure.is_locked { " locked" } else { "" }}\n")
  }

  for formula in @formulas {
    used = figures.filter(at => formula.factors[at] != 0)
    left = match @shape {
      :sums => used.map(at => "{formula.factors[at]} * {names[at]} + ").join("") + "0"
      :products => used.map(at => "{names[at]}^{formula.factors[at]} * ").join("") + "1"
    }

    list = formula.members.map(at => names[at]).join(", ")
    line = formula.limit?.line()
      else if list.is_empty() { "{left} = {formula.total}" } else { "Together: {list}" }
    text.add("{if formula.is_in_use { "" } else { "# " }}{line}\n")
  }

  if @is_padded { text.add("0 * ({names.join(" + ")}) = 0\n".repeat(8)) }

  "{text}{if @has_typo { "malt = (" } else { "Cheers" }}\n\n{@footer}"
}

// Other names that he gives his figures. They make no difference, so a Session never sees them.
pub type Aliases { serials: List<Int> }

pub fn Aliases.new() -> Aliases { Aliases { serials: List.filled(names.size, 0) } }

// Gives new names to some of the figures whose numbers he has left alone since the last save.
pub fn Aliases.rename_some(edit self, session: Session, edit rng: random.Rng) {
  for at, figure in session.figures {
    if figure.text == figure.saved and rng.below(3) == 0 { @serials[at] += 1 }
  }
}

fn Aliases.of(self, figure: Size) -> Text { "{names[figure]} no {@serials[figure]}" }

pub fn Aliases.put_in(self, take text: Text) -> Text {
  for at, name in names { text = text.replace(name, @of(at)) }
  text
}

pub fn Aliases.take_out(self, take response: Response) -> Response {
  for at, name in names {
    response.text = response.text.replace(@of(at), name)
    response.notes = response.notes.map(note => note.replace(@of(at), name))
  }

  response
}

fn Session.statements(self) -> List<Text> {
  Session { ..self, footer: "" }.text()
    .lines()
    .filter(line => not line.starts_with("#"))
    .map(line => Text(line))
}

// Records what he has typed, as he saves.
pub fn Session.save(edit self) {
  // What he typed in a save that balanced is over, unless this is that same save again. A
  // figure that bent for it goes on from there.
  if @balanced.take() is some(statements) and statements != @statements() {
    for at, edit figure in @figures {
      if figure.is_held
          and not figure.is_typed()
          and not figure.is_blank()
          and @in_file[at].value() != rounding.value_of(figure.text) {
        figure.settled = copy @in_file[at].settled
      }

      figure.is_held = false
    }
  }

  if not @footer.contains("[balance] version") { @allow_for_deleted_version() }
  typed = figures.filter(at => @figures[at].is_typed())
  blanks = figures.filter(at => @figures[at].is_blank())
  @newest_first =
    typed + @newest_first.filter(at => not typed.has(at) and not blanks.has(at)) + blanks
  keeps_holds = typed.is_empty() or @had_mistake
  named = @unanswered.flat_map(conflict => conflict.figures)
  @unanswered.retain(conflict => not conflict.figures.any(at => typed.has(at)))
  still_named = @unanswered.flat_map(conflict => conflict.figures)
  for at, edit figure in @figures {
    stays = if named.has(at) { still_named.has(at) } else { keeps_holds }
    figure.is_held = typed.has(at) or (figure.is_held and stays and not figure.is_blank())
    if typed.has(at) { (figure.before_zero, figure.unseen) = (0.0, none) }
    figure.saved = copy figure.text
  }

  @had_mistake = @has_typo
}

// If he types the watcher's own numbers before he has ever reloaded, his text is the same as if he
// had reloaded and deleted the version line.
fn Session.allow_for_deleted_version(edit self) {
  if @in_file.is_empty() { return }
  matching = figures.filter(at => @figures[at].text == @in_file[at].text)
  if matching == figures {
    @figures = figures.map(at => Figure { ..@in_file[at], is_locked: @figures[at].is_locked })
  } else if matching.any(at => @figures[at].is_typed()) {
    @figures = @figures.map(figure => Figure { text: figure.text, is_locked: figure.is_locked })
    @unanswered = []
  }
}

pub type Outcome = mistake | conflict | unsettled | unchanged | changed

// Judges the response to a save. `values` are the unrounded ones that the watcher remembers.
pub fn Session.judge(edit self, response: Response, values: [F64?], reloads: Bool) -> Outcome {
  var file = copy self
  file.footer = response.text.cut_text("\n\n").1 else panic("it has a blank line")
  for at, edit figure in file.figures {
    figure.text = response.text.lines()[at].words().get(1) else panic("it has a number")
    if @figures[at].is_fixed() or response.notes != [] { expect figure.text == @figures[at].text }
  }

  expect file.text() == response.text
  if response.notes != [] {
    expect file.footer.starts_with(response.notes.map(note => "[balance] {note}\n").join(""))
    if reloads { self = file }
    @in_file = copy @figures
    return @judge_notes(response.notes)
  }

  expect not @has_typo
  file.expect_formulas_hold(values)
  file.expect_limits_met()
  @expect_proportions_kept(values)
  @expect_right_figures_moved(file, values)
  @expect_blanks_settled(values)
  for at, edit figure in file.figures {
    (figure.saved, figure.is_held) = (copy figure.text, false)
    figure.settled = values[at].map(value => (copy figure.text, value))
    was = @amount(at)
    before_zero = if was.value == 0.0 { was.before_zero } else { was.value }
    (figure.before_zero, figure.unseen) = (if values[at] == 0.0 { before_zero } else { 0.0 }, none)
  }

  for at, figure in file.figures {
    is_member = @in_use().any(line => @formulas[line].members.has(at))
    amount = values[at].map(value => Amount { value, before_zero: figure.before_zero })
    @figures[at].unseen = if is_member { amount } else { none }
  }

  is_changed = figures.any(at => file.figures[at].text != @figures[at].text)
  in_file = copy file.figures
  if reloads or not is_changed { self = file } else { @balanced = @statements() }
  (@in_file, @unanswered) = (in_file, [])
  if is_changed { :changed } else { :unchanged }
}

fn Session.in_use(self) -> List<Size> {
  List<Size>.filled_by(@formulas.size, at => at).filter(at => @formulas[at].is_in_use)
}

fn Session.is_used(self, figure: Size) -> Bool {
  @is_padded or @in_use().any(at => @formulas[at].factors[figure] != 0)
}

fn Session.free_members(self, line: Size) -> List<Size> {
  @formulas[line].members.filter(at => not @figures[at].is_fixed() and not @figures[at].is_blank())
}

fn Session.lines_in_use(self) -> List<(Size, List<Size>)> {
  @in_use().map(line => (line, @free_members(line)))
}

// The figures that this one gives way with, and itself.
fn Session.companions(self, figure: Size) -> List<Size> {
  @in_use().map(line => @free_members(line)).first_where(members => members.has(figure))
    else [figure]
}

fn Figure.shown(self) -> Amount {
  value = if @is_blank() { @settled?.1 else 0.0 } else { @value() }
  Amount { value, before_zero: @before_zero }
}

// The proportions that result from a save are the group's from then on, whatever his editor shows.
fn Session.amount(self, figure: Size) -> Amount {
  members = @companions(figure)
  shown = proportions(members.map(at => @figures[at].shown()))
  unseen = proportions(members.filter_map(at => @figures[at].unseen))
  is_tied = @in_use().any(line => @free_members(line).has(figure))
  are_outdated = is_tied
    and unseen.size == members.size
    and any at in 0..members.size { (shown[at] - unseen[at]).abs() > 1e-12 * shown[at] }
  if are_outdated and @figures[figure].unseen is some(amount) {
    amount
  } else {
    @figures[figure].shown()
  }
}

// Each member's size beside the largest. They're all zero if none of them can grow.
fn proportions(amounts: [Amount]) -> List<F64> {
  are_zero = amounts.all(amount => amount.value == 0.0)
  sizes = amounts.map(amount => if are_zero { amount.before_zero } else { amount.value })
  largest = sizes.max_by(size => size) else 0.0
  sizes.map(size => if largest == 0.0 { 0.0 } else { size / largest })
}

// The free members of a Together line, as rows that each tie one of them to the largest.
fn Session.ties(self, line: Size) -> List<Row> {
  members = @free_members(line)
  parts = proportions(members.map(at => @amount(at)))
  largest = parts.find(1.0)
  List.filled_by(members.size, at => {
    var row = Row { factors: figures.map(_ => 0.0), total: 0.0 }
    row.factors[members[at]] = 1.0
    if largest is some(other) {
      row.factors[members[other]] -= if @shape is :sums { parts[at] } else { 1.0 }
      if @shape is :products { row.total = parts[at].ln() }
    }

    row
  })
}

// Rule 9.
fn Session.expect_proportions_kept(self, values: [F64?]) {
  for (_, members) in @lines_in_use() {
    now = members.map(at => values[at] else panic("a free member has a value"))
    largest = now.max_by(value => value) else continue
    for at, part in proportions(members.map(member => @amount(member))) {
      expect (now[at] - part * largest).abs() <= 1e-14 * now[at]
    }
  }
}

// The limits among these lines that are on the figure. A ? that no formula uses has none.
fn Session.limits(self, lines: [Size], figure: Size) -> List<Limit> {
  if @figures[figure].is_blank() and not @is_used(figure) { return [] }
  lines.filter_map(at => @formulas[at].limit).filter(limit => limit.figure == figure)
}

fn Session.meets_limits(self, lines: [Size], figure: Size) -> Bool {
  @limits(lines, figure).all(limit => limit.allows(rounding.value_of(@figures[figure].text)))
}

// Rule 10, judged by the text alone.
fn Session.expect_limits_met(self) {
  for at in figures { expect @meets_limits(@in_use(), at) }
}

// Where these lines let a figure be. If its number meets its limits, it may keep its value too.
fn Session.leave(self, lines: [Size], figure: Size) -> Bounds {
  var bounds = Bounds { low: 0.0, high: F64.infinity() }
  may_stay = not @figures[figure].is_blank() and @meets_limits(@in_use(), figure)
  for limit in @limits(lines, figure) {
    keeps_value = may_stay and not limit.allows(@figures[figure].value())
    end = if keeps_value { @figures[figure].value() } else { rounding.value_of(limit.text) }
    if limit.is_upper {
      bounds.high = min(bounds.high, end)
    } else {
      bounds.low = max(bounds.low, end)
    }
  }

  bounds
}

// The value that a figure should keep: its own, unless that or a companion's is beyond a limit.
fn Session.target(self, figure: Size) -> F64 {
  value = @amount(figure).value
  if @figures[figure].is_fixed() { return value }
  members = @companions(figure)
  parts: List<F64> = if members.size == 1 {
    [1.0]
  } else {
    proportions(members.map(at => @amount(at)))
  }

  part = parts[members.find(figure) else panic("it's its own companion")]
  var target = value
  for at, member in members {
    if parts[at] == 0.0 { continue }
    bounds = @leave(@in_use(), member)
    now = if target == value { @amount(member).value } else { target / part * parts[at] }
    if now < bounds.low * (1.0 - 1e-13) { target = bounds.low / parts[at] * part }
    if now > bounds.high * (1.0 + 1e-13) { target = bounds.high / parts[at] * part }
  }

  target
}

// Where each figure is pinned, by being fixed or kept, or none if it's free to move.
type Pins = List<Bounds?>

fn around(value: F64, leeway: F64) -> Bounds {
  Bounds { low: max(value - leeway, 0.0), high: value + leeway }
}

// A fixed figure lies between its exact value and its number. He may have rounded a new number.
fn Figure.pin(self) -> Bounds {
  shown = rounding.value_of(@text)
  if @exact() is some(exact) {
    return Bounds { low: min(exact, shown), high: max(exact, shown) }
  }

  around(shown, if shown == 0.0 { 0.0 } else { rounding.leeway(@text) })
}

fn Session.pins(self, fixed: [Size]) -> Pins {
  figures.map(at => if fixed.has(at) { some(@figures[at].pin()) } else { none })
}

fn Session.fixed(self) -> List<Size> { figures.filter(at => @figures[at].is_fixed()) }

fn Session.least_error(self, formulas: [Size], pins: Pins, free: Bounds) -> F64 {
  rows = formulas.flat_map(at => {
    if @formulas[at].limit is not none { return [] }
    if not @formulas[at].members.is_empty() { return @ties(at) }
    [@formulas[at].row(@shape.straighten(rounding.value_of(@formulas[at].total)))]
  })

  var straight = List<Bounds>(), beyond = 0.0
  for at, pin in pins {
    var bounds = pin else free
    if pin is not none and @figures[at].is_fixed() {
      if not @meets_limits(formulas, at) { beyond += 1.0 }
    } else {
      leave = @leave(formulas, at)
      bounds = Bounds { low: max(bounds.low, leave.low), high: min(bounds.high, leave.high) }
    }

    (low, high) = (@shape.straighten(bounds.low), @shape.straighten(bounds.high))
    beyond += max(low - high, 0.0)
    straight.push(Bounds { low, high: max(low, high) })
  }

  beyond + simplex.least_error(rows, straight)
}

// Between these two lie the cases that the rules leave open, which turn on the arithmetic's own
// error or on a figure that would be absurd.
fn Session.can_surely_hold(self, formulas: [Size], pins: Pins) -> Bool {
  low = if @shape is :sums { 0.0 } else { 1e-4 }
  @least_error(formulas, pins, Bounds { low, high: 1e4 }) < 1e-12
}

fn Session.may_hold(self, formulas: [Size], pins: Pins) -> Bool {
  high = if @shape is :sums { 1e6 } else { 1e30 }
  @least_error(formulas, pins, Bounds { low: 0.0, high }) < 1e-7
}

// Rule 4, judged once by the text alone and once by the unrounded values.
fn Session.expect_formulas_hold(self, values: [F64?]) {
  written = @figures.map(figure => {
    if figure.is_blank() { return none }
    some(around(rounding.value_of(figure.text), rounding.leeway(figure.text)))
  })

  formulas =
    @in_use().filter(at => @formulas[at].members.is_empty() and @formulas[at].limit is none)
  expect @may_hold(formulas, written)
  expect @may_hold(formulas, values.map(value => value.map(exact => around(exact, 0.0))))
  for at, figure in @figures {
    if figure.is_blank() and not @is_used(at) { continue }
    expect values[at] is some(value)
      and value >= 0.0
      and rounding.is_near_enough(figure.text, value)
  }
}

// Rule 5. A figure moves only if there's no solution with it and the newer ones that stayed. A
// group has its turn with the last of its free members.
fn Session.expect_right_figures_moved(self, file: Session, values: [F64?]) {
  var pins = @pins(@fixed()), reached = List<Size>()
  for at in @newest_first.sorted_by(at => (not @figures[at].is_locked, not @figures[at].is_held)) {
    figure = @figures[at]
    members = @companions(at)
    reached.push(at)
    if figure.is_blank() or not members.all(member => reached.has(member)) { continue }
    if members.any(member => @target(member) != @amount(member).value) {
      @expect_brought_back(members, edit pins, values)
      continue
    }

    var kept = copy pins
    for member in members { kept[member] = around(@amount(member).value, 0.0) }
    if members.all(member => values[member] == @amount(member).value) {
      for member in members.filter(each => values[each] == @figures[each].value()) {
        expect (file.figures[member].text == @figures[member].text)
          == @meets_limits(@in_use(), member)
      }

      pins = kept
    } else {
      expect not @can_surely_hold(@in_use(), kept)
      if figure.is_fixed() and figure.exact() is not none {
        expect values[at] is some(value) and figure.pin().low <= value <= figure.pin().high
      }
    }
  }
}

// Figures that were beyond a limit are at it, or there's no solution in which they're nearer.
fn Session.expect_brought_back(self, members: [Size], edit pins: Pins, values: [F64?]) {
  var nearer = copy pins, is_short = false
  for member in members {
    (value, target) = (values[member] else panic("it has a value"), @target(member))
    is_short = is_short or (value - target).abs() > 1e-6 * target
    step = value + 0.01 * (target - value)
    nearer[member] = Bounds { low: min(step, target), high: max(step, target) }
    pins[member] = around(value, 0.0)
  }

  if is_short { expect not @can_surely_hold(@in_use(), nearer) }
}

fn Session.blanks(self) -> List<Size> {
  figures.filter(at => @figures[at].is_blank() and @is_used(at))
}

// Whether the other blanks can make up for a change in this one.
fn Session.is_loose(self, blank: Size) -> Bool {
  moves = figures.map(at => {
    reach = if @figures[at].is_blank() { 1000.0 } else { 0.0 }
    if at == blank { Bounds { low: 1.0, high: 1.0 } } else { Bounds { low: -reach, high: reach } }
  })

  rows = @in_use().map(at => @formulas[at].row(0.0))
  simplex.least_error(rows, moves) < 1e-7
}

// Blanks that are at zero may be settled by that alone, as in a + b = 0. So may those that are at a
// limit.
fn Session.expect_blanks_settled(self, values: [F64?]) {
  if @blanks().any(at => values[at] == 0.0) { return }
  for at in @blanks() {
    value = values[at] else panic("it has been worked out")
    if @limits(@in_use(), at)
        .any(limit => not limit.allows(value * 1.001) or not limit.allows(value * 0.999)) {
      return
    }
  }

  expect not @blanks().any(at => @is_loose(at))
}

// Rule 3. A note comes only if there's no solution, and says truly why.
fn Session.judge_notes(edit self, notes: [Text]) -> Outcome {
  expect notes.size >= 2 and notes.last() == "No number was changed."
  expect notes[0].starts_with("Can't read the formula") == @has_typo
  if @has_typo { return :mistake }

  if notes[0].starts_with("The formulas don't settle") {
    named = figures.filter(at => notes[0].contains(names[at]))
    expect named != [] and named.all(at => @blanks().has(at) and @is_loose(at))
    expect @may_hold(@in_use(), @pins(@fixed()))
    @unanswered = []
    return :unsettled
  }

  // There's no conflict among the groups and the formulas that no note names.
  conflicts = notes[..notes.size - 1].map(note => @judge_conflict(note))
  named =
    conflicts.flat_map(conflict => conflict.formulas).filter(at => @formulas[at].members.is_empty())
  expect @may_hold(@in_use().filter(at => not named.has(at)), @pins(@fixed()))

  // An unanswered conflict keeps its note for as long as that's true, whatever else conflicts too.
  for earlier in @unanswered {
    pins = @pins(@fixed().filter(at => earlier.figures.has(at)))
    if earlier.among == @lines_in_use() and not @may_hold(earlier.formulas, pins) {
      expect conflicts.has(earlier)
    }
  }

  @unanswered = conflicts
  :conflict
}

// What the note names can't hold together, but could without any one part.
fn Session.judge_conflict(self, note: Str) -> Conflict {
  (opening, some(rest)) = note.cut_text(" can't hold") else panic("it's a conflict")
  lines = opening.replace(",", "").words().filter_map(word => word.to_int())
  formulas = lines.map(line => Size.of(line - 1 - names.size) else panic("it's a formula's line"))
  named = @fixed().filter(at => {
    why = if @figures[at].is_locked { "locked" } else { "just typed" }
    rest.contains("{names[at]} at {@figures[at].text} ({why})")
  })

  expect named.size == rest.count(" at ") and formulas.all(at => @formulas[at].is_in_use)
  expect not @can_surely_hold(formulas, @pins(named))

  // He can only check a note by the numbers that it quotes.
  quoted = figures.map(at => {
    if named.has(at) { some(around(rounding.value_of(@figures[at].text), 0.0)) } else { none }
  })

  expect not @can_surely_hold(formulas, quoted)
  for spared in named {
    expect @may_hold(formulas, @pins(named.filter(at => at != spared)))
  }

  for spared in formulas {
    expect @may_hold(formulas.filter(at => at != spared), @pins(named))
  }

  Conflict {
    formulas,
    figures: figures.filter(at => rest.contains(names[at])),
    among: @lines_in_use(),
  }
}
