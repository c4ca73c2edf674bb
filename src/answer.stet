// Tells an answer from a solution that's no use to a brewer. `Water = Volume * (50 / 55 - 1)` holds
// once there's no water and no wort, but that doesn't reach his target.
import ./formula { Formula }
import ./solver { Range }

// Where a figure's value came from, as far as that matters to a zero.
pub type Source = number | blank | watchers_zero

pub data Problem {
  formulas: [Formula],
  allowed: List<Range>,  // before any figure is kept
  start: List<F64>,
  sources: List<Source>,
  fixed: List<Size> = [],
}

pub fn Problem.accepts(self, values: [F64]) -> Bool {
  @emptying_zeros(values) is none and not @hides_division_by_zero(values)
}

// A fixed figure may bend within its rounding, but not just to give a formula something to divide
// by.
fn Problem.hides_division_by_zero(self, values: [F64]) -> Bool {
  var unbent = copy values
  for at in @fixed { unbent[at] = @start[at] }
  @formulas.any(formula => formula.divides_by_zero(unbent))
}

// What a search settles for. An answer is slow to tell from any other solution.
pub type Goal = any_solution | answer

pub spec fn Goal.is_met(self, problem: Problem, ranges: [Range], values: [F64]) -> Bool {
  solver.is_solution(problem.formulas, ranges, values)
    and (self is :any_solution or problem.accepts(values))
}

pub fn Goal.search(self, problem: Problem, ranges: [Range], fallback: [F64]) -> List<F64>? {
  claim if result is some(values) { @is_met(problem, ranges, values) }

  match self {
    :any_solution => solver.solve(problem.formulas, ranges, problem.start, fallback)
    :answer => problem.solve(ranges, fallback)
  }
}

// A figure has been kept from zero if it's at least this part of what it was.
const least_floor = 0.001

// Does what `solver.solve` does, but passes over the solutions that aren't answers.
pub fn Problem.solve(self, ranges: [Range], fallback: [F64]) -> List<F64>? {
  claim if result is some(values) {
    solver.is_solution(@formulas, ranges, values) and @accepts(values)
  }

  var values = try solver.solve(@formulas, ranges, @start, fallback)

  // Each round keeps one more figure from zero.
  var narrowed = copy ranges
  while @emptying_zeros(values) is some(zeros) {
    values = try @refill(edit narrowed, zeros, fallback)
  }

  if @hides_division_by_zero(values) { return none }
  if solver.is_solution(@formulas, ranges, values) { values } else { none }
}

// Returns a solution in which one of these figures isn't zero, and narrows its range to that.
fn Problem.refill(self, edit ranges: [Range], zeros: [Size], fallback: [F64]) -> List<F64>? {
  for figure in zeros {
    above = @with_floor(ranges, figure, least_floor)
    values = solver.solve(@formulas, above, @start, fallback) else continue
    ranges[figure] = above[figure]

    // The search may have gone all the way down to the floor without need.
    return solver.solve(@formulas, @with_floor(ranges, figure, 0.5), @start, fallback) else values
  }

  none
}

fn Problem.with_floor(self, ranges: [Range], figure: Size, floor: F64) -> List<Range> {
  end = floor * solver.magnitude(@start[figure])
  beyond = if @start[figure] < 0.0 {
    Range { ..Range.all(), high: -end }
  } else {
    Range { ..Range.all(), low: end }
  }

  var narrowed = copy ranges
  narrowed[figure] = ranges[figure].overlap(beyond)
  narrowed
}

// A search may leave a trace of a figure that it takes to zero.
fn Problem.is_zero(self, values: [F64], figure: Size) -> Bool {
  values[figure].abs() <= 1e-7 * solver.magnitude(@start[figure])
}

// If a formula is met just by zeros on both its sides, returns those.
fn Problem.emptying_zeros(self, values: [F64]) -> List<Size>? {
  var zeros = @suspect_zeros(values)
  if zeros.is_empty() { return none }
  var kept = List.filled_by(values.size, at => {
    has_stayed = values[at] == @start[at] and values[at] != 0.0
    if has_stayed { Range.only(values[at]) } else { @allowed[at] }
  })

  // A zero is called for if the other formulas, and the numbers that stay, leave it no choice. A
  // formula that it empties then follows from it, and may call for more.
  loop {
    by_emptiness = @formulas.group_by(formula => @is_emptied(formula, values, zeros))
    emptied = try by_emptiness.get(true)

    // A group's factor can settle a hundred formulas at once, so the most used zeros come first.
    used = emptied.flat_map(formula => formula.figures).filter(at => zeros.has(at))
    zeros = Set.of(used.sorted_by(at => -used.count(each => each == at)))
    others = by_emptiness.get(false) else []
    called_for = @stuck_at_zero(others, kept, values, zeros, _ => true)
    [figure] = called_for.keys() else return @needed_zeros(emptied, values, zeros)
    kept[figure] = Range.only(values[figure])
    zeros.retain(at => at != figure)
  }
}

// The figures that this solution takes to zero. On a side that has none of those, the ones that are
// at zero already count instead, if the other side has some.
fn Problem.suspect_zeros(self, values: [F64]) -> Set<Size> {
  loose = List<Size>.filled_by(values.size, at => at).filter(at => {
    @is_zero(values, at) and @allowed[at].low < @allowed[at].high
  })

  taken = Set.of(loose.filter(at => @start[at] != 0.0))
  if taken.is_empty() { return taken }
  var zeros = copy taken
  for formula in @formulas {
    sides = formula.sides()
    for at, side in sides {
      if sides[1 - at].has_any(taken) and not side.has_any(taken) {
        zeros.extend(loose.filter(figure => side.has(figure)))
      }
    }
  }

  zeros
}

// Whether these zeros take something from each side, and it then holds whatever its other figures
// are.
fn Problem.is_emptied(self, formula: Formula, values: [F64], zeros: Set<Size>) -> Bool {
  if not formula.has_on_both_sides(zeros) { return false }
  var empty = copy values, full = copy values
  for at in formula.figures {
    if @is_zero(values, at) { empty[at] = 0.0 }
    full[at] = if zeros.has(at) { solver.magnitude(@start[at]) } else { empty[at] }
  }

  reading = formula.measure(empty) else return false
  formula.differs_on_both_sides(empty, full)
    and every slot, at in formula.figures { empty[at] == 0.0 or reading.slopes[slot] == 0.0 }
}

// Returns the zeros of a formula that couldn't hold without them, with the other figures as they
// are. A figure may also just have been used up, and its cost with it, and that's an answer.
fn Problem.needed_zeros(self, emptied: [Formula], values: [F64], zeros: Set<Size>) -> List<Size>? {
  // The watcher's own zero is no reason to take one of his numbers there too, so it's held.
  losing = emptied.filter(formula => @loses_a_number(formula, zeros))
  ranges = List.filled_by(values.size, at => {
    is_held = @sources[at] is :watchers_zero and losing.any(formula => formula.figures.has(at))
    if zeros.has(at) and not is_held { @allowed[at] } else { Range.only(values[at]) }
  })

  stuck = @stuck_at_zero(emptied, ranges, values, zeros, found => {
    emptied.any(formula => formula.has_on_both_sides(found))
  })

  emptied
    .filter(formula => formula.has_on_both_sides(stuck))
    .map(formula => formula.figures.filter(at => zeros.has(at)))
    .min_by(figures => figures.size)
}

// A figure that's alone on its side is a result, which is no loss.
fn Problem.loses_a_number(self, formula: Formula, zeros: Set<Size>) -> Bool {
  formula.sides().any(side => {
    side.size > 1
      and side.any(at => zeros.has(at) and @sources[at] is :number and @start[at] != 0.0)
  })
}

// Returns those of the zeros that these formulas and ranges leave no other value. Each takes a
// search that fails, which is slow, so it stops once it has enough.
fn Problem.stuck_at_zero(
  self,
  formulas: [Formula],
  ranges: [Range],
  values: [F64],
  zeros: Set<Size>,
  is_enough: fn(Set<Size>) -> Bool,
) -> Set<Size> {
  var stuck = Set<Size>(), in_doubt = copy zeros
  for figure in zeros {
    if not in_doubt.has(figure) { continue }
    above = @with_floor(ranges, figure, least_floor)
    if solver.solve(formulas, above, @start, values) is some(other) {
      in_doubt.retain(at => @is_zero(other, at))
      continue
    }

    stuck.add(figure)
    if is_enough(stuck) { break }
  }

  stuck
}
