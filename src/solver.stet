// Finds values that satisfy a set of formulas, with each figure inside a range. It's Newton's
// method with damping (Levenberg-Marquardt), so it may miss a solution, but it checks each one it
// returns.
import graph
import random
import ./formula { Formula, Reading }

pub data Range { low: F64, high: F64 }

pub fn Range.only(value: F64) -> Range { Range { low: value, high: value } }
pub fn Range.has(self, value: F64) -> Bool { @low <= value <= @high }
pub fn Range.nearest(self, value: F64) -> F64 { value.clamp(@low, @high) }
pub fn Range.all() -> Range { Range { low: -F64.infinity(), high: F64.infinity() } }
pub fn Range.empty() -> Range { Range { low: 1.0, high: 0.0 } }
pub fn Range.is_empty(self) -> Bool { @low > @high }

pub fn Range.overlap(self, other: Range) -> Range {
  claim every value: F64 { result.has(value) == (@has(value) and other.has(value)) }

  Range { low: max(@low, other.low), high: min(@high, other.high) }
}

// Returns a value for each figure, or none if it finds no solution. The search begins at `start`,
// and then at `fallback`. Figures stay at `start` unless they're tied to a formula that's off
// there.
pub fn solve(formulas: [Formula], ranges: [Range], start: [F64], fallback: [F64]) -> List<F64>? {
  claim if result is some(solution) { is_solution(formulas, ranges, solution) }

  if ranges.any(range => range.is_empty()) { return none }
  var values = List.filled_by(ranges.size, at => ranges[at].nearest(start[at]))
  for cluster in clusters(formulas, ranges) {
    if cluster.formulas.all(at => formulas[at].holds(values)) { continue }
    search = Search { formulas, ranges, start, cluster }
    if not search.run(edit values, fallback) { return none }
    search.polish(edit values)
  }

  if is_solution(formulas, ranges, values) { values } else { none }
}

pub fn is_solution(formulas: [Formula], ranges: [Range], values: [F64]) -> Bool {
  values.size == ranges.size
    and (every at in 0..ranges.size { ranges[at].has(values[at]) })
    and formulas.all(formula => formula.holds(values))
}

// Formulas that have to be solved together, and the figures in them that can move.
data Cluster { formulas: List<Size> = [], figures: List<Size> = [] }

fn clusters(formulas: [Formula], ranges: [Range]) -> List<Cluster> {
  var links = graph.UnionFind.new(), first_user = Map<Size, Size>()
  for at, formula in formulas {
    for figure in formula.figures {
      if ranges[figure].low < ranges[figure].high {
        _ = links.union(at, first_user.get_or_insert(figure, at))
      }
    }
  }

  var by_root = Map<Size, Cluster>()
  for at in 0..formulas.size {
    by_root.get_or_insert(links.find(at), Cluster {}).formulas.push(at)
  }

  for figure, at in first_user { by_root[links.find(at)].figures.push(figure) }

  // The small ones come first, since one failure settles the matter and theirs is quick.
  by_root.values().sorted_by(cluster => cluster.figures.size)
}

type Search { formulas: [Formula], ranges: [Range], start: [F64], cluster: read Cluster }

// A search can begin where a formula is flat or has no value, so it's tried again from guesses that
// are ever further from the start. These say how far, in powers of ten.
const restarts = [0.03, 0.1, 0.3, 0.5, 1.0, 1.0, 2.0, 3.0, 6.0]

// A bold step solves a straight formula at once, and can reach zero or cross it. But it can also
// overshoot to where a curve is flat, or lose its way in a bend, which a careful one doesn't.
type Stride = bold | careful

const max_steps = 200
const max_leaps = 20
const max_crossings = 27
const crossing_budget = 200  // the most attempts to cross over, times the formulas in each
const dampings = [1e-12, 1e-6, 1e-3, 0.03, 1.0, 10.0, 1e2, 1e4, 1e6]

fn Search.run(self, edit values: [F64], fallback: [F64]) -> Bool {
  if @cluster.figures.is_empty() { return false }
  if @descend_from(edit values) { return true }

  if @cluster.figures.any(figure => fallback[figure] != @start[figure]) {
    for figure in @cluster.figures { values[figure] = @ranges[figure].nearest(fallback[figure]) }
    if @descend_from(edit values) { return true }
  }

  if @leap(edit values) { return true }

  var rng = random.new(1)  // The seed is fixed, so that a recipe always gets the same answer.
  for reach in restarts {
    for figure in @cluster.figures {
      values[figure] = @ranges[figure].nearest(@guess(figure, reach, edit rng))
    }

    if @descend_from_guess(edit values) { return true }
  }

  // After a wild edit, the start itself may be too far out for any of those guesses to come back.
  // Its scale is no guide then either.
  ones = List.filled(@start.size, 1.0)
  for figure in @cluster.figures { values[figure] = @ranges[figure].nearest(1.0) }
  Search { ..self, start: ones }.descend_from(edit values) or @cross_over(edit values, edit rng)
}

fn Search.guess(self, figure: Size, reach: F64, edit rng: random.Rng) -> F64 {
  @magnitude(figure).copysign(@start[figure]) * F64(10).pow(reach * (2.0 * rng.float() - 1.0))
}

// No slope leads off the flat side of a min or a max, or through a division by zero. So this draws
// a side for each min and max, and a sign for each figure that has one, and heads for those first.
fn Search.cross_over(self, edit values: [F64], edit rng: random.Rng) -> Bool {
  has_sides = @cluster.formulas.any(at => @formulas[at].has_kinks())
    or @cluster.figures.any(figure => @ranges[figure].low < 0.0 < @ranges[figure].high)
  if not has_sides { return false }

  // Each figure that can't keep its value costs all these attempts, so a large cluster gets fewer.
  for attempt in 0..(crossing_budget / @cluster.formulas.size).clamp(2, max_crossings) {
    reach = restarts[attempt % restarts.size]
    for figure in @cluster.figures {
      sign = if @ranges[figure].low < 0.0 and rng.below(2) == 0 { -1.0 } else { 1.0 }
      values[figure] = @ranges[figure].nearest(sign * @guess(figure, reach, edit rng))
    }

    smooth = @formulas.map(formula => formula.without_kinks(edit rng))
    _ = Search { ..self, formulas: smooth }.descend_from(edit values)
    if @descend_from_guess(edit values) { return true }
  }

  false
}

// The scale of a figure that starts at this value.
pub fn magnitude(start: F64) -> F64 {
  if start == 0.0 { 1.0 } else { start.abs() }
}

fn Search.magnitude(self, figure: Size) -> F64 { magnitude(@start[figure]) }

fn Search.measure(self, values: [F64]) -> List<Reading>? {
  var readings = List<Reading>()
  for at in @cluster.formulas { readings.push(try @formulas[at].measure(values)) }
  readings
}

fn Search.descend_from(self, edit values: [F64]) -> Bool {
  guesses = @cluster.figures.map(figure => values[figure])
  for stride in Stride.all {
    for at, figure in @cluster.figures { values[figure] = guesses[at] }
    if @descend(edit values, stride) { return true }
    if @recall_strays(edit values) and @descend(edit values, stride) { return true }
  }

  false
}

// A wild guess can make an impossible formula seem to hold, as a = a + 1 does once a is large
// enough, and exp(-a) = 0. So what it leads to has to meet the standard of the start.
fn Search.descend_from_guess(self, edit values: [F64]) -> Bool {
  if not @descend_from(edit values) { return false }
  @polish(edit values)
  @cluster.formulas.all(at => {
    reading = @formulas[at].measure(values) else panic("formulas that hold have values")
    reading.is_as_exact_as(@formulas[at].measure(@start))
  })
}

// A figure has strayed if it's over twice its scale, and has all but no part in any formula's
// slope.
const stray_growth = 2.0
const flat_slope = 0.01

// While the batch is still far too large, a longer boil adds bitterness, and the search can run the
// boil out to where its curve is flat and no step leads back. This returns each such figure to its
// start, and says whether there was one.
fn Search.recall_strays(self, edit values: [F64]) -> Bool {
  readings = @measure(values) else return false
  var has_strays = false
  for at, column in @linearize(values, readings, :bold).columns {
    figure = @cluster.figures[at]
    is_flat = column.slopes.all(((_, slope)) => slope.abs() < flat_slope)
    if is_flat and column.value.abs() > stray_growth * @magnitude(figure) {
      values[figure] = @ranges[figure].nearest(@start[figure])
      has_strays = true
    }
  }

  has_strays
}

// Where two formulas say nearly the same thing, the way to the solution is a narrow valley, and
// only tiny steps along it reduce the error. So this takes whole steps, even if the error grows at
// first.
fn Search.leap(self, edit values: [F64]) -> Bool {
  for _ in 0..max_leaps {
    readings = @measure(values) else return false
    if @has_closed_gaps(values, readings) { return @has_real_divisors(values, readings) }
    for at, moved in @linearize(values, readings, :bold).step(dampings[0]) {
      values[@cluster.figures[at]] = moved
    }
  }

  false
}

// A step is slow if it leaves nearly all the error and grows no figure much. A search gives up
// after a few in a row, since most searches are for a solution that isn't there.
const slow_error = 0.99
const slow_growth = 1.05
const max_slow_steps = 3

// Takes steps until the formulas hold, or the steps stop helping.
fn Search.descend(self, edit values: [F64], stride: Stride) -> Bool {
  var readings = @measure(values) else return false
  var slow_steps = 0
  for _ in 0..max_steps {
    if @has_closed_gaps(values, readings) { return @has_real_divisors(values, readings) }
    model = @linearize(values, readings, stride)
    before = model.error(readings)
    readings = @step(edit values, model, before) else return false

    // A figure that's far too small has to grow for a while before the error shows it.
    var is_slow = model.error(readings) > slow_error * before
    for at, column in model.columns {
      if values[@cluster.figures[at]].abs() > slow_growth * column.unit { is_slow = false }
    }

    slow_steps = if is_slow { slow_steps + 1 } else { 0 }
    if slow_steps == max_slow_steps { return false }
  }

  false
}

// A gap this small beside a formula's tolerance is in an F64's last digit, and may not show at all.
const last_digit = 1e-5

// A gap is only closed if it's no more than this part of what the figures that can move contribute.
const open_gap = 0.001

// Whether the formulas hold, and not because the figures have gone where their whole effect fits in
// the tolerance. A gram of malt in a vast batch isn't a gravity of exactly 1.
fn Search.has_closed_gaps(self, values: [F64], readings: [Reading]) -> Bool {
  if not readings.all(reading => reading.holds()) { return false }
  for row, reading in readings {
    var effect = 0.0
    for slot, figure in @formulas[@cluster.formulas[row]].figures {
      if @ranges[figure].low < @ranges[figure].high {
        effect += (reading.slopes[slot] * values[figure]).abs()
      }
    }

    if effect > 0.0 and reading.gap.abs() > max(open_gap * effect, last_digit * reading.tolerance) {
      return false
    }
  }

  true
}

// A move of this part of a figure's scale swamps any trace, but leaves a real divisor much as it
// is.
const trace_nudge = 1e-6

// A formula is steep if that nudge puts it off by this many times its tolerance. An ordinary one is
// off by about 10,000 times, since it tolerates one part in 10^10.
const steep_tolerances = 1e6

// The second of the three checks on divisors that answer.stet lists. A formula may be off by a
// trace, and a search can find just that trace to divide by, as when an OG that should be 1 is
// 1.00000000005. Such a divisor is mostly gone once the gaps are closed.
fn Search.has_real_divisors(self, values: [F64], readings: [Reading]) -> Bool {
  var nudged = copy values, closed = copy values
  for figure in @cluster.figures { nudged[figure] += trace_nudge * @magnitude(figure) }
  widest = List.filled_by(readings.size, row => {
    (formula, reading) = (@formulas[@cluster.formulas[row]], readings[row])

    // A formula that's steep from dividing by a trace would hold that trace in place.
    if not formula.keeps_divisors(values, nudged)
        and formula.measure(nudged) is some(moved)
        and moved.gap.abs() > steep_tolerances * reading.tolerance {
      return Reading { ..reading, gap: 0.0, slopes: reading.slopes.map(_ => 0.0) }
    }

    Reading { ..reading, gap: reading.gap + (last_digit * reading.tolerance).copysign(reading.gap) }
  })

  @move_to(edit closed, @linearize(values, widest, :bold).step(dampings[0]))
  @cluster.formulas.all(at => @formulas[at].keeps_divisors(values, closed))
}

// Takes the boldest step that reduces the error, and returns the readings after it.
fn Search.step(self, edit values: [F64], model: Model, error: F64) -> List<Reading>? {
  for damping in dampings {
    @move_to(edit values, model.step(damping))
    if @measure(values) is some(readings) and model.error(readings) < error { return readings }
  }

  none
}

// A step that ends within this part of a figure's scale from zero was meant to end at zero.
const noise = 1e-10

fn Search.move_to(self, edit values: [F64], goals: [F64]) {
  for at, figure in @cluster.figures {
    is_noise = goals[at].abs() < noise * @magnitude(figure)
    values[figure] = @ranges[figure].nearest(if is_noise { 0.0 } else { goals[at] })
  }
}

// A search stops as soon as the formulas hold, which may be only just. Later saves build on these
// values, so this takes one more step, and keeps it if it helps.
fn Search.polish(self, edit values: [F64]) {
  before = @measure(values) else panic("formulas that hold have values")
  model = @linearize(values, before, :bold)
  var polished = copy values
  @move_to(edit polished, model.step(dampings[0]))
  after = @measure(polished) else return
  if after.all(reading => reading.holds()) and model.error(after) < model.error(before) {
    for figure in @cluster.figures { values[figure] = polished[figure] }
  }
}

// The formulas as straight lines through the current values. Each row is scaled to length 1, so
// that grams and gravities count alike.
data Model { columns: List<Column>, gaps: List<F64>, weights: List<F64> }

data Column {
  value: F64,
  unit: F64,                  // the size of a move that counts as 1
  range: Range,               // where one step may take the value
  slopes: List<(Size, F64)>,  // for each row that it's in
}

// A product has no slope once two of its factors are zero. So a figure nears zero by tenths, until
// it's down to this part of its scale.
const last_stage = 1e-3

fn Search.column(self, figure: Size, value: F64, stride: Stride) -> Column {
  var range = @ranges[figure]
  if stride is :careful and value != 0.0 {
    reach = value.abs() / 10.0
    range = Range { low: range.nearest(value - reach), high: range.nearest(value + reach) }
    return Column { value, unit: value.abs(), range, slopes: [] }
  }

  unit = max(value.abs(), @magnitude(figure))
  if range.low == 0.0 and value > last_stage * @magnitude(figure) { range.low = value / 10.0 }
  Column { value, unit, range, slopes: [] }
}

fn Search.linearize(self, values: [F64], readings: [Reading], stride: Stride) -> Model {
  var columns =
    Map.of(@cluster.figures, figure => (figure, @column(figure, values[figure], stride)))
  var gaps = List<F64>(), weights = List<F64>()
  for row, reading in readings {
    figures = @formulas[@cluster.formulas[row]].figures
    var length = 0.0
    for slot, figure in figures {
      if columns.get(figure) is some(column) {
        length = length.hypot(reading.slopes[slot] * column.unit)
      }
    }

    weight = if length > 0.0 { 1.0 / length } else { 1.0 }
    for slot, figure in figures {
      if edit columns.get(figure) is some(column) {
        column.slopes.push((row, reading.slopes[slot] * column.unit * weight))
      }
    }

    gaps.push(reading.gap * weight)
    weights.push(weight)
  }

  Model { columns: columns.values(), gaps, weights }
}

fn Model.error(self, readings: [Reading]) -> F64 {
  var total = 0.0
  for row, reading in readings { total += (reading.gap * @weights[row]).powi(2) }
  total
}

// Returns each column's value after the shortest step that closes the gaps, or comes nearest to
// that within the ranges. This is bounded least squares: a figure that reaches an end stops there
// while the others make up for it, and is let go again if they'd rather have it back.
fn Model.step(self, damping: F64) -> List<F64> {
  var moved = @columns.map(column => column.value), is_stopped = @columns.map(_ => false)

  // Rounding errors could otherwise stop and free the same figure forever.
  for _ in 0..3 * @columns.size {
    wanted = @wanted(moved, is_stopped, damping)
    shares = List.filled_by(moved.size, at => {
      if is_stopped[at] { 1.0 } else { @columns[at].range.share_inside(moved[at], wanted[at]) }
    })

    share = shares.min_by(each => each) else panic("a model has a column")
    for at, column in @columns {
      if is_stopped[at] { continue }
      is_stopped[at] = shares[at] == share and share < 1.0
      goal = if shares[at] == share {
        wanted[at]
      } else {
        moved[at] + share * (wanted[at] - moved[at])
      }

      moved[at] = column.range.nearest(goal)
    }

    if share < 1.0 { continue }
    pulled_back =
      List.filled_by(moved.size, at => @columns[at].range.nearest(wanted[at]) != moved[at])
    is_stopped[pulled_back.find(true) else break] = false
  }

  moved
}

// How much of the way from `from` to `to` is inside the range, from 0 to 1.
fn Range.share_inside(self, from: F64, to: F64) -> F64 {
  if @has(to) { 1.0 } else { (@nearest(to) - from) / (to - from) }
}

// Where each column is pulled to, while the stopped ones are held where they've been moved.
fn Model.wanted(self, moved: [F64], is_stopped: [Bool], damping: F64) -> List<F64> {
  var gaps = copy @gaps
  for at, column in @columns {
    if not is_stopped[at] { continue }
    units = (moved[at] - column.value) / column.unit
    for (row, slope) in column.slopes { gaps[row] += slope * units }
  }

  pulls = solve_symmetric(@normal_matrix(is_stopped, damping), gaps)
  @columns.map(column => {
    column.value - column.unit * column.slopes.sum(((row, slope)) => slope * pulls[row])
  })
}

// The lower triangle of J Jᵀ + damping I, where J has the slopes of the columns that can still
// move.
fn Model.normal_matrix(self, is_stopped: [Bool], damping: F64) -> List<List<F64>> {
  var matrix = List.filled_by(@gaps.size, row => List.filled(row + 1, 0.0))
  for row in 0..@gaps.size { matrix[row][row] = damping }
  for at, column in @columns {
    if is_stopped[at] { continue }
    for (row, slope) in column.slopes {
      for (other, other_slope) in column.slopes {
        if other <= row { matrix[row][other] += slope * other_slope }
      }
    }
  }

  matrix
}

// Solves a positive definite system, given its lower triangle, by Cholesky's method.
fn solve_symmetric(take matrix: List<List<F64>>, take sides: List<F64>) -> List<F64> {
  for row in 0..sides.size {
    // A row's leading zeros stay zero.
    first = matrix[row].find_where(entry => entry != 0.0) else row
    for column in first..=row {
      var entry = matrix[row][column]
      for k in first..column { entry -= matrix[row][k] * matrix[column][k] }
      matrix[row][column] = if column < row { entry / matrix[column][column] } else { entry.sqrt() }
    }

    for k in first..row { sides[row] -= matrix[row][k] * sides[k] }
    sides[row] /= matrix[row][row]
  }

  for row in reverse 0..sides.size {
    sides[row] /= matrix[row][row]
    for k in 0..row { sides[k] -= matrix[row][k] * sides[row] }
  }

  sides
}
