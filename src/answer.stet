// Tells an answer from a solution that's no use to a brewer. `Water = Volume * (50 / 55 - 1)` holds
// once there's no water and no wort, but that doesn't reach his target.
// emptying.stet finds such a formula.
//
// Nor is a division by zero any use. A divisor that should be zero can seem not to be in three
// ways, and each is caught by the only code that knows enough. With `IBU / (OG - 1)` and no malt:
// 1. The arithmetic leaves 1e-16 of it. One formula's values show that, so it's caught whenever a
//    formula is measured, by `Formula.has_zero_divisor`.
// 2. A search puts the OG at 1.00000000005, which the OG's own formula tolerates. It takes all the
//    formulas together to see that, so the solver catches it, by `Search.has_real_divisors`.
// 3. He typed 1.000, and that's bent to 1.0005 within its rounding. Only a Problem knows which
//    figures are fixed, so that's caught here, by `Problem.hides_division_by_zero`.
part emptying

import ./formula { Formula }
import ./solver { Range }

// Where a figure's value came from, as far as that matters to a zero.
pub type Source = number | blank | watchers_zero

pub data Problem {
  formulas: [Formula],
  allowed: List<Range>,  // before any figure is kept
  start: List<F64>,
  sources: List<Source>,
  fixed: List<Size> = [],
}

pub fn Problem.accepts(self, values: [F64]) -> Bool {
  @emptying_zeros(values) is none and not @hides_division_by_zero(values)
}

// The third check on divisors. A fixed figure may bend within its rounding, but not just to give a
// formula something to divide by.
fn Problem.hides_division_by_zero(self, values: [F64]) -> Bool {
  var unbent = copy values
  for at in @fixed { unbent[at] = @start[at] }
  @formulas.any(formula => formula.divides_by_zero(unbent))
}

// What a search settles for. An answer is slow to tell from any other solution.
pub type Goal = any_solution | answer

pub spec fn Goal.is_met(self, problem: Problem, ranges: [Range], values: [F64]) -> Bool {
  solver.is_solution(problem.formulas, ranges, values)
    and (self is :any_solution or problem.accepts(values))
}

pub fn Goal.search(self, problem: Problem, ranges: [Range], fallback: [F64]) -> List<F64>? {
  claim if result is some(values) { @is_met(problem, ranges, values) }

  match self {
    :any_solution => solver.solve(problem.formulas, ranges, problem.start, fallback)
    :answer => problem.solve(ranges, fallback)
  }
}

// Does what `solver.solve` does, but passes over the solutions that aren't answers.
pub fn Problem.solve(self, ranges: [Range], fallback: [F64]) -> List<F64>? {
  claim if result is some(values) {
    solver.is_solution(@formulas, ranges, values) and @accepts(values)
  }

  var values = try solver.solve(@formulas, ranges, @start, fallback)

  // Each round keeps one more figure from zero.
  var narrowed = copy ranges
  while @emptying_zeros(values) is some(zeros) {
    values = try @refill(edit narrowed, zeros, fallback)
  }

  if @hides_division_by_zero(values) { return none }
  if solver.is_solution(@formulas, ranges, values) { values } else { none }
}

// A search may go all the way down to `least_floor` without need, so this one is tried too.
const preferred_floor = 0.5

// Returns a solution in which one of these figures isn't zero, and narrows its range to that.
fn Problem.refill(self, edit ranges: [Range], zeros: [Size], fallback: [F64]) -> List<F64>? {
  for figure in zeros {
    above = @with_floor(ranges, figure, least_floor)
    values = solver.solve(@formulas, above, @start, fallback) else continue
    ranges[figure] = above[figure]

    higher = @with_floor(ranges, figure, preferred_floor)
    return solver.solve(@formulas, higher, @start, fallback) else values
  }

  none
}
