// Finds out whether a solution meets some formula just by zeros on both its sides.
//
// Such a formula is "emptied", but not every emptied formula is a fault. So there are three steps:
// 1. `suspect_zeros` finds the zeros that the solution brings about.
// 2. `without_called_for` lets off those that his numbers call for, as an OG of 1.000 calls for no
//    grain. A formula that's emptied by those alone, such as the color's, only follows from them.
// 3. `needed_zeros` lets off a formula that could also hold without its zeros. Its figures were
//    only used up, like a malt and its cost. Any formula that's left is at fault.
// README.md has the rule, and what it misses, under "Zeros".
part of answer

// A search may leave a trace of a figure that it takes to zero. This is the largest part of the
// figure's scale that's taken for such a trace.
const largest_trace = 1e-7

// A figure has been kept from zero if it's at least this part of what it was.
const least_floor = 0.001

// If a formula is at fault, returns its zeros. Keeping any one of them from zero may mend it.
fn Problem.emptying_zeros(self, values: [F64]) -> List<Size>? {
  suspects = @suspect_zeros(values)
  if suspects.is_empty() { return none }
  emptied = try @without_called_for(values, suspects)
  @needed_zeros(values, emptied)
}

// Step 1. Returns the figures that this solution takes to zero. On a side that has none of those,
// the ones that are at zero already count instead, if the other side has some. Otherwise a volume
// could be emptied to match water that's at zero.
fn Problem.suspect_zeros(self, values: [F64]) -> Set<Size> {
  loose = List<Size>.filled_by(values.size, at => at).filter(at => {
    @is_zero(values, at) and @allowed[at].low < @allowed[at].high
  })

  taken = Set.of(loose.filter(at => @start[at] != 0.0))
  if taken.is_empty() { return taken }
  var zeros = copy taken
  for formula in @formulas {
    sides = formula.sides()
    for at, side in sides {
      if sides[1 - at].has_any(taken) and not side.has_any(taken) {
        zeros.extend(loose.filter(figure => side.has(figure)))
      }
    }
  }

  zeros
}

// Some formulas, and the suspect zeros that empty them.
data Emptied { formulas: List<Formula>, zeros: Set<Size> }

// Step 2. A zero is called for if the formulas that aren't emptied, and the numbers that stay,
// leave it no choice. It's then no longer a suspect, so fewer formulas are emptied, and those may
// call for more. Returns what's emptied once no more are called for, or none if nothing is.
fn Problem.without_called_for(self, values: [F64], take zeros: Set<Size>) -> Emptied? {
  var kept = List.filled_by(values.size, at => {
    has_stayed = values[at] == @start[at] and values[at] != 0.0
    if has_stayed { Range.only(values[at]) } else { @allowed[at] }
  })

  loop {
    var by_emptiness = @formulas.group_by(formula => @is_emptied(formula, values, zeros))
    emptied = try by_emptiness.swap_remove(true)
    others = by_emptiness.swap_remove(false) else []

    // A group's factor can settle a hundred formulas at once, so the most used zeros come first.
    used = emptied.flat_map(formula => formula.figures).filter(at => zeros.has(at))
    zeros = Set.of(used.sorted_by(at => -used.count(each => each == at)))
    called_for = @stuck_at_zero(others, kept, values, zeros, found => not found.is_empty())
    [figure] = called_for.keys() else return Emptied { formulas: emptied, zeros }
    kept[figure] = Range.only(values[figure])
    zeros.retain(at => at != figure)
  }
}

// Whether these zeros take something from each side, and it then holds whatever its other figures
// are.
fn Problem.is_emptied(self, formula: Formula, values: [F64], zeros: Set<Size>) -> Bool {
  if not formula.has_on_both_sides(zeros) { return false }
  var empty = copy values, full = copy values
  for at in formula.figures {
    if @is_zero(values, at) { empty[at] = 0.0 }
    full[at] = if zeros.has(at) { solver.magnitude(@start[at]) } else { empty[at] }
  }

  reading = formula.measure(empty) else return false
  formula.differs_on_both_sides(empty, full)
    and every slot, at in formula.figures { empty[at] == 0.0 or reading.slopes[slot] == 0.0 }
}

// Step 3. Returns the zeros of a formula that couldn't hold without them, with the other figures as
// they are. If there are several such formulas, it's the one with the fewest.
fn Problem.needed_zeros(self, values: [F64], emptied: Emptied) -> List<Size>? {
  Emptied { formulas, zeros } = emptied
  stuck = @stuck_at_zero(formulas, @room_to_refill(values, emptied), values, zeros, found => {
    formulas.any(formula => formula.has_on_both_sides(found))
  })

  formulas
    .filter(formula => formula.has_on_both_sides(stuck))
    .map(formula => formula.figures.filter(at => zeros.has(at)))
    .min_by(figures => figures.size)
}

// In step 3 only the zeros may move. But one that the watcher wrote earlier is no reason to take a
// number of his to zero too. So in a formula that does that, it stays, and the fault shows.
fn Problem.room_to_refill(self, values: [F64], emptied: Emptied) -> List<Range> {
  costly = emptied.formulas.filter(formula => @zeroes_his_number(formula, emptied.zeros))
  List.filled_by(values.size, at => {
    stays = @sources[at] is :watchers_zero and costly.any(formula => formula.figures.has(at))
    if emptied.zeros.has(at) and not stays { @allowed[at] } else { Range.only(values[at]) }
  })
}

// A figure that's alone on its side doesn't count, since it's a result.
fn Problem.zeroes_his_number(self, formula: Formula, zeros: Set<Size>) -> Bool {
  formula.sides().any(side => {
    side.size > 1
      and side.any(at => zeros.has(at) and @sources[at] is :number and @start[at] != 0.0)
  })
}

// The test behind steps 2 and 3. Returns those of the zeros that these formulas and ranges leave no
// other value. Each takes a search that fails, which is slow, so it stops once it has enough.
fn Problem.stuck_at_zero(
  self,
  formulas: [Formula],
  ranges: [Range],
  values: [F64],
  zeros: Set<Size>,
  is_enough: fn(Set<Size>) -> Bool,
) -> Set<Size> {
  var stuck = Set<Size>(), in_doubt = copy zeros
  for figure in zeros {
    if not in_doubt.has(figure) { continue }
    above = @with_floor(ranges, figure, least_floor)
    if solver.solve(formulas, above, @start, values) is some(other) {
      in_doubt.retain(at => @is_zero(other, at))
      continue
    }

    stuck.add(figure)
    if is_enough(stuck) { break }
  }

  stuck
}

fn Problem.is_zero(self, values: [F64], figure: Size) -> Bool {
  values[figure].abs() <= largest_trace * solver.magnitude(@start[figure])
}

// Returns the ranges with the figure kept from zero, by this part of its scale.
fn Problem.with_floor(self, ranges: [Range], figure: Size, floor: F64) -> List<Range> {
  end = floor * solver.magnitude(@start[figure])
  beyond = if @start[figure] < 0.0 {
    Range { ..Range.all(), high: -end }
  } else {
    Range { ..Range.all(), low: end }
  }

  var narrowed = copy ranges
  narrowed[figure] = ranges[figure].overlap(beyond)
  narrowed
}
