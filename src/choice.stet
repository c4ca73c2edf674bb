// Chooses which figures give way.
import ./formula { Formula }
import ./solver { Range }

pub data Candidate {
  value: F64,       // what it is now
  possible: Range,  // all that it could sensibly be
  // For a figure that's fixed, the values that round to what's written.
  fixed_to: Range? = none,
}

fn Candidate.allowed(self) -> Range { @fixed_to else @possible }

// Returns values that satisfy the formulas, or none if the fixed figures leave no way to. Each
// figure in `keep_order` keeps its exact value unless that would move an earlier one, or leave no
// solution.
pub fn balance(formulas: [Formula], candidates: [Candidate], keep_order: [Size]) -> List<F64>? {
  start = candidates.map(candidate => candidate.value)
  var ranges = candidates.map(candidate => candidate.allowed())
  var solution = try solver.solve(formulas, ranges, start, start)
  take_greedily(keep_order, figures => {
    var narrowed = copy ranges
    for figure in figures { narrowed[figure] = Range.only(start[figure]) }
    solution = solver.solve(formulas, narrowed, start, solution) else return false
    ranges = narrowed
    true
  })

  solution
}

// Offers each item in turn to `accept`, which takes all that it's offered or none. Offering them
// in halves has the same outcome as one at a time, and takes fewer tries when most are accepted.
fn take_greedily(items: [Size], accept: fn([Size]) -> Bool) {
  if items.is_empty() or accept(items) or items.size == 1 { return }
  take_greedily(items[..items.size / 2], accept)
  take_greedily(items[items.size / 2..], accept)
}
