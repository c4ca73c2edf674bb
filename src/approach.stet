// Takes a figure that can't be at its limit as near to it as the formulas allow.
import ./answer { Goal, Problem }
import ./solver { Range }

// Each halving doubles the precision. All of them come to a billionth of the way.
const rough_halvings = 14
const fine_halvings = 16

// The part of the way that's tried first. A figure that can't come even this much nearer stays.
const first_step = 1e-6

// If the fine halvings still move a figure by this part of its scale, it's running on without end.
const runaway = 0.05

// Bisection has taken a figure to the end of its range if it's within this part of its scale.
const near_end = 1e-6

// The part of its scale that the figure may give back when the others are put at their ends.
const leeway = 1e-7

// Returns a solution in which the figure is as near as it can be to its value at the start, given
// one in which it may be further off. Returns none if there's no nearest, as when an ever longer
// boil adds ever less bitterness.
pub fn nearest(
  problem: Problem,
  goal: Goal,
  ranges: [Range],
  solution: [F64],
  figure: Size,
) -> List<F64>? {
  proved require goal.is_met(problem, ranges, solution)

  claim if result is some(values) { goal.is_met(problem, ranges, values) }

  search = Approach { problem, goal, ranges, figure }
  wanted = problem.start[figure]

  // Mostly the formulas leave it no room at all, which one try shows.
  first = search.reach(solution[figure] + first_step * (wanted - solution[figure]), solution)
    else return copy solution
  (rough, too_near) = search.bisect(first, wanted, rough_halvings)
  (fine, _) = search.bisect(rough, too_near, fine_halvings)
  if any at in 0..fine.size {
    (fine[at] - rough[at]).abs() > runaway * search.scale(at, rough)
  } {
    return none
  }

  search.sharpened(fine) else fine
}

type Approach { problem: read Problem, goal: Goal, ranges: [Range], figure: Size }

fn Approach.scale(self, at: Size, values: [F64]) -> F64 {
  max(values[at].abs(), solver.magnitude(@problem.start[at]))
}

// Returns a solution in which the figure is at least as near to its start as this value.
fn Approach.reach(self, value: F64, fallback: [F64]) -> List<F64>? {
  claim if result is some(values) { @goal.is_met(@problem, @ranges, values) }

  var ranges = copy @ranges
  wanted = @problem.start[@figure]
  ranges[@figure] =
    ranges[@figure].overlap(Range { low: min(value, wanted), high: max(value, wanted) })
  @goal.search(@problem, ranges, fallback)
}

// Returns the best solution, and the value nearest to it that the figure can't have.
fn Approach.bisect(
  self,
  take best: List<F64>,
  take too_near: F64,
  halvings: Size,
) -> (List<F64>, F64) {
  proved require @goal.is_met(@problem, @ranges, best)

  claim @goal.is_met(@problem, @ranges, result.0)

  for _ in 0..halvings {
    middle = (best[@figure] + too_near) / 2.0
    if @reach(middle, best) is some(better) { best = better } else { too_near = middle }
  }

  (best, too_near)
}

// What stops the figure is usually that others have come to their limits, or to zero. Bisection
// leaves them a trace short, which would show in a number that should be zero. So this puts them
// there, and works the figure out again.
fn Approach.sharpened(self, values: [F64]) -> List<F64>? {
  proved require @goal.is_met(@problem, @ranges, values)

  claim if result is some(sharp) { @goal.is_met(@problem, @ranges, sharp) }

  ranges = List.filled_by(values.size, at => {
    range = @ranges[at]
    end = if values[at] - range.low < range.high - values[at] { range.low } else { range.high }
    is_near = (end - values[at]).abs() <= near_end * @scale(at, values)
    if is_near and at != @figure { Range.only(end) } else { range }
  })

  // It has a little room too, in case the formulas only just held.
  room = (leeway * @scale(@figure, values)).copysign(values[@figure] - @problem.start[@figure])
  Approach { ..self, ranges }.reach(values[@figure] + room, values)
}
