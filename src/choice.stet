// Chooses which figures give way, and finds out why when none can.
import ./answer { Goal, Problem, Source }
import ./approach
import ./formula { Formula, Share }
import ./solver { Range }

pub data Candidate {
  value: F64,       // what it is now
  possible: Range,  // all that it could sensibly be
  // For a figure that's fixed, the values that round to what's written.
  fixed_to: Range? = none,
  // For a free member of a group, its multiple of the group's factor, which is a candidate too.
  share: Share? = none,
  group: Size? = none,  // for such a factor, the position of its group
  bounds: List<Bound> = [],
  source: Source = :number,
}

// What one limit asks of a candidate.
pub data Bound {
  limit: Size,   // its position among the recipe's limits
  range: Range,  // where the figure may go, if it isn't fixed
  is_met: Bool,  // by the number that's written, which is all that's asked of a fixed figure
  // How far a group's member may pass the range, since a product can't come to every value.
  margin: F64 = 0.0,
}

fn Candidate.allowed(self) -> Range { @range_under(@bounds) }

fn Candidate.range_under(self, bounds: [Bound]) -> Range {
  rounding = @fixed_to else return @range_if_free(bounds)
  if bounds.all(bound => bound.is_met) { rounding } else { Range.empty() }
}

fn Candidate.range_if_free(self, bounds: [Bound]) -> Range {
  claim every value: F64 {
    if result.has(value) { @possible.has(value) }
  }

  var range = @possible
  for bound in bounds { range = range.overlap(bound.range) }

  range
}

fn Candidate.bounds_among(self, limits: [Size]) -> List<Bound> {
  @bounds.filter(bound => limits.has(bound.limit))
}

// The value that it would keep: the one that it has, or else the limit that it's beyond.
fn Candidate.wanted(self) -> F64 {
  claim identical(result, @value) or @allowed().has(result)

  if @bounds.is_empty() or @fixed_to is not none { return @value }
  nearest = @allowed().nearest(@value)
  if @allowed().has(nearest) { nearest } else { @value }
}

// Whether the value is the one that the figure has, or one that it may move to.
pub spec fn Candidate.may_be(self, value: F64) -> Bool { value == @value or @allowed().has(value) }

pub spec fn Candidate.is_fixed_beyond_limit(self) -> Bool {
  @fixed_to is not none and any bound in @bounds { not bound.is_met }
}

// Returns values that satisfy the formulas, or none if the fixed figures and the limits leave no
// way to. Each figure in `keep_order` keeps its exact value, or is brought back to its limit,
// unless that would move an earlier one, or leave no solution. One that can't be at its limit comes
// as near as it can. The formulas have to have their shares in them already.
pub fn balance(formulas: [Formula], candidates: [Candidate], keep_order: [Size]) -> List<F64>? {
  claim if result is some(values) { formulas.all(formula => formula.holds(values)) }
  claim if result is some(values) {
    values.size == candidates.size and every at, value in values { candidates[at].may_be(value) }
  }

  claim if result is not none {
    every candidate in candidates { not candidate.is_fixed_beyond_limit() }
  }

  // None of them is met just by zeros, or by bending a number that makes a divisor zero.
  claim if result is some(values) { problem_of(formulas, candidates).accepts(values) }

  // It's slow to judge every solution on the way, and only needed if the last one is no answer.
  problem = problem_of(formulas, candidates)
  first = try keep_in_turn(problem, :any_solution, candidates, keep_order)
  if problem.accepts(first) {
    first
  } else {
    keep_in_turn(problem, :answer, candidates, keep_order)
  }
}

fn problem_of(formulas: [Formula], candidates: [Candidate]) -> Problem {
  Problem {
    formulas,
    allowed: candidates.map(candidate => candidate.allowed()),
    start: candidates.map(candidate => candidate.wanted()),
    sources: candidates.map(candidate => candidate.source),
    fixed: fixed_among(candidates),
  }
}

fn fixed_among(candidates: [Candidate]) -> List<Size> {
  positions(candidates.size).filter(at => candidates[at].fixed_to is not none)
}

fn keep_in_turn(
  problem: Problem,
  goal: Goal,
  candidates: [Candidate],
  keep_order: [Size],
) -> List<F64>? {
  proved require identical(problem.allowed, candidates.map(candidate => candidate.allowed()))
  proved require identical(problem.start, candidates.map(candidate => candidate.wanted()))

  claim if result is some(values) { problem.formulas.all(formula => formula.holds(values)) }
  claim if result is some(values) and goal is :answer { problem.accepts(values) }
  claim if result is some(values) {
    values.size == candidates.size and every at, value in values { candidates[at].may_be(value) }
  }

  claim if result is not none {
    every candidate in candidates { not candidate.is_fixed_beyond_limit() }
  }

  (formulas, start) = (problem.formulas, problem.start)
  var ranges = copy problem.allowed
  var solution = try goal.search(problem, ranges, start)
  wide = factors_of(candidates).filter(factor => is_wide(formulas, factor))
  var has_narrowed = true
  take_greedily(keep_order, figures => {
    invariant are_narrowed(ranges, candidates) and goal.is_met(problem, ranges, solution)

    // A fixed figure has little room to bend, which mustn't be taken for none before its turn.
    if has_narrowed and candidates[figures[0]].fixed_to is none {
      pin_forced(formulas, edit ranges, solution, wide)
      has_narrowed = false
    }

    var narrowed = copy ranges
    for figure in figures {
      invariant are_narrowed(narrowed, candidates)

      narrowed[figure] = Range.only(start[figure])
    }

    if goal.search(problem, narrowed, solution) is some(kept) {
      (solution, ranges, has_narrowed) = (kept, narrowed, true)
      return true
    }

    if figures is [figure] and start[figure] != candidates[figure].value {
      solution = approach.nearest(problem, goal, ranges, solution, figure) else return false
      (ranges[figure], has_narrowed) = (Range.only(solution[figure]), true)
    }

    false
  })

  solution
}

// Whether each figure has all the range that it's allowed, or else just the value that it would
// keep, or just another that it may have.
spec fn are_narrowed(ranges: [Range], candidates: [Candidate]) -> Bool {
  ranges.size == candidates.size and every at, range in ranges {
    identical(range, candidates[at].allowed())
      or identical(range, Range.only(candidates[at].wanted()))
      or (identical(range.low, range.high) and candidates[at].may_be(range.low))
  }
}

fn factors_of(candidates: [Candidate]) -> List<Size> {
  Set.of(candidates.filter_map(candidate => candidate.share?.factor)).keys().sorted()
}

// README.md gives this number, since a solution can be missed beyond it.
const most_narrow_formulas = 7

// While a factor can move, all its formulas are solved together. If they're many, it takes seconds
// to find that one of their figures can't be kept.
fn is_wide(formulas: [Formula], factor: Size) -> Bool {
  formulas.count(formula => formula.figures.has(factor)) > most_narrow_formulas
}

// A factor that can't move by this part of itself is forced. That's well above a search's error.
const least_room = 1e-6

// Narrows each of these factors to its value in the solution, if it has no room to move from there.
// That only loses solutions that are far off, as on the other side of a peak.
fn pin_forced(formulas: [Formula], edit ranges: [Range], solution: [F64], factors: [Size]) {
  require solution.size == ranges.size

  claim every at, range in ranges {
    identical(range, (old ranges)[at]) or identical(range, Range.only(solution[at]))
  }

  for factor in factors {
    nudge = least_room * if solution[factor] == 0.0 { 1.0 } else { solution[factor] }
    if not has_room(formulas, ranges, solution, factor, nudge) {
      ranges[factor] = Range.only(solution[factor])
    }
  }
}

// Whether there's another solution, in which the figure is this much higher or lower.
fn has_room(
  formulas: [Formula],
  ranges: [Range],
  solution: [F64],
  figure: Size,
  nudge: F64,
) -> Bool {
  [solution[figure] + nudge, solution[figure] - nudge].any(other => {
    var nudged = copy ranges
    nudged[figure] = Range.only(other)
    ranges[figure].has(other) and solver.solve(formulas, nudged, solution, solution) is not none
  })
}

// Formulas, limits, fixed figures and groups that can't all hold, though they could without any one
// of them. Each goes by its position among its own kind. It has no figures if the rest can't hold
// whatever the figures are.
pub data Conflict {
  formulas: List<Size> = [],
  limits: List<Size> = [],
  figures: List<Size> = [],
  groups: List<Size> = [],
}

// Formulas and limits are searched together for those that conflict.
type Suspect = formula(Size) | limit(Size)

// The limits come first, so that none is blamed if there's a conflict without it.
fn suspects_of(formulas: [Size], limits: [Size]) -> List<Suspect> {
  limits.map(at => Suspect.limit(at)) + formulas.map(at => Suspect.formula(at))
}

fn formulas_among(suspects: [Suspect]) -> List<Size> {
  suspects.filter_map(suspect => if suspect is :formula(at) { some(at) } else { none })
}

fn limits_among(suspects: [Suspect]) -> List<Size> {
  suspects.filter_map(suspect => if suspect is :limit(at) { some(at) } else { none })
}

// Conflicts go in the order of their first formulas, and then those that have only limits.
fn Conflict.rank(self) -> (Int, Size) {
  if @formulas.is_empty() { (1, @limits[0]) } else { (0, @formulas[0]) }
}

// Returns those of the `earlier` conflicts that still stand, and then conflicts among the other
// formulas and limits, until the ones that are left can be solved.
pub fn conflicts(
  formulas: [Formula],
  candidates: [Candidate],
  earlier: [Conflict] = [],
) -> List<Conflict> {
  fixed = fixed_among(candidates)
  all = suspects_of(positions(formulas.size), limits_of(candidates))
  var found = List<Conflict>()
  for was in earlier {
    // Its formulas may have moved, so if those in their place hold, it's looked for among them all.
    involved = suspects_of(was.formulas, was.limits)
    own = all.filter(suspect => involved.has(suspect))
    figures = fixed.filter(at => was.figures.has(at))
    standing = find_conflict(formulas, own, candidates, figures)
      else find_conflict(formulas, all, candidates, figures)
    if standing is some(conflict) { _ = found.push_unique(conflict) }
  }

  loop {
    involved = Set.of(found.flat_map(conflict => suspects_of(conflict.formulas, conflict.limits)))
    rest = all.filter(suspect => not involved.has(suspect))
    found.push(find_conflict(formulas, rest, candidates, fixed) else break)
  }

  found.sorted_by(conflict => conflict.rank())
}

// Returns a conflict among the `suspects`, if only the figures in `fixed` are fixed.
fn find_conflict(
  formulas: [Formula],
  suspects: [Suspect],
  candidates: [Candidate],
  fixed: [Size],
) -> Conflict? {
  all = factors_of(candidates)
  if can_hold(formulas, suspects, candidates, fixed, all) { return none }

  // The groups are let off first, so that none is blamed if there's a conflict without it.
  factors = essential(all, chosen => not can_hold(formulas, suspects, candidates, fixed, chosen))
  involved =
    essential(suspects, chosen => not can_hold(formulas, chosen, candidates, fixed, factors))
  if involved.is_empty() { panic("with no formulas, there's nothing to conflict") }
  figures =
    essential(fixed, chosen => not can_hold(formulas, involved, candidates, chosen, factors))
  Conflict {
    formulas: formulas_among(involved),
    limits: limits_among(involved),
    figures,
    groups: factors.map(factor => candidates[factor].group else panic("a factor is a group's")),
  }
}

fn limits_of(candidates: [Candidate]) -> List<Size> {
  bounds = candidates.flat_map(candidate => candidate.bounds)
  Set.of(bounds.map(bound => bound.limit)).keys().sorted()
}

fn positions(count: Size) -> List<Size> { List.filled_by(count, at => at) }

// Whether the chosen formulas and limits have a solution, if only the figures in `fixed` are fixed,
// and only the groups with these `factors` are kept together.
fn can_hold(
  formulas: [Formula],
  chosen: [Suspect],
  candidates: [Candidate],
  fixed: [Size],
  factors: [Size],
) -> Bool {
  limits = limits_among(chosen)
  var ranges = candidates.map(candidate => candidate.range_if_free(candidate.bounds_among(limits)))
  for figure in fixed {
    ranges[figure] = candidates[figure].range_under(candidates[figure].bounds_among(limits))
  }

  for factor in factors_of(candidates) {
    if not factors.has(factor) { ranges[factor] = candidates[factor].possible }
  }

  shares = candidates.map(candidate => {
    if candidate.share is some(share) and factors.has(share.factor) { some(share) } else { none }
  })

  tied = formulas_among(chosen).map(at => formulas[at].with_shares(shares))
  problem = Problem { ..problem_of(tied, candidates), allowed: ranges, fixed: copy fixed }
  problem.solve(problem.allowed, problem.start) is not none
}

// Leaves out every item that the rest still conflict without.
fn essential<T: Key + Copy>(items: [T], is_conflict: fn([T]) -> Bool) -> List<T> {
  var kept = copy items
  take_greedily(items, left_out => {
    dropped = Set.of(left_out)
    fewer = kept.filter(item => not dropped.has(item))
    if not is_conflict(fewer) { return false }
    kept = fewer
    true
  })

  kept
}

// Returns those of the `blanks` that could have another value with all other figures as they are.
pub fn undetermined(
  formulas: [Formula],
  candidates: [Candidate],
  solution: [F64],
  blanks: [Size],
) -> List<Size> {
  var ranges = solution.map(value => Range.only(value))
  for blank in blanks { ranges[blank] = candidates[blank].allowed() }
  blanks.filter(blank => {
    nudges(solution[blank].abs()).any(nudge => has_room(formulas, ranges, solution, blank, nudge))
  })
}

// How far from a blank of this size to look for another solution.
fn nudges(size: F64) -> List<F64> {
  if size >= 0.0001 { return [size / 1000.0] }

  // A blank that should be zero may have some of the arithmetic's error, and no formula would
  // notice a thousandth of that. But one that's large enough to show may have little room to move.
  if size >= 0.000001 { [0.001, size / 2.0] } else { [0.001] }
}

// Offers each item in turn to `accept`, which takes all that it's offered or none. Offering them
// in halves has the same outcome as one at a time, and takes fewer tries when most are accepted.
fn take_greedily<T>(items: [T], accept: fn([T]) -> Bool) {
  var offers: List<(Size, Size)> = [(0, items.size)]
  while offers.pop() is some((from, to)) {
    if from == to or accept(items[from..to]) or to - from == 1 { continue }
    middle = (from + to) / 2
    offers.extend([(middle, to), (from, middle)])
  }
}
