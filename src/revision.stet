// Decides what becomes of one save: which numbers change, or which notes it gets instead.
part proofs/revision

import ./answer { Source }
import ./choice { Bound, Candidate }
import ./disputes { conflict_of, dispute_of }
import ./limit { Limit }
import ./memory { Amount, Dispute, Known, Memory, Settled }
import ./notes
import ./number
import ./recipe { Figure, Recipe }
import ./solver { Range }
import ./together

pub data Revision {
  numbers: List<Text>,  // for each figure of the recipe
  notes: List<Text>,    // empty if the recipe balances
  memory: Memory,       // of the recipe with these numbers in it
}

pub fn revise(recipe: Recipe, last: Memory) -> Revision {
  claim result.numbers.size == recipe.figures.size

  // A figure that he just typed, or marked as locked, is never changed.
  claim every at, figure in recipe.figures {
    if figure.is_locked or last.is_just_typed(recipe, figure) {
      result.numbers[at] == figure.written
    }
  }

  // A note doesn't end that. The figure is held for the next save, however many notes there are.
  claim if not result.notes.is_empty() {
    every figure in recipe.figures {
      if last.is_just_typed(recipe, figure) { result.memory.holds(figure) }
    }
  }

  // A recipe that gets a note keeps all its numbers, and so does one that he hasn't edited.
  claim if not result.notes.is_empty() or last.is_unedited(recipe) {
    every at, figure in recipe.figures { result.numbers[at] == figure.written }
  }

  claim if not recipe.mistakes.is_empty() {
    not result.notes.is_empty() and result.memory.status is :unreadable
  }

  // If an edit gets no note, the formulas hold, to within the rounding of the numbers.
  claim if result.notes.is_empty() and not last.is_unedited(recipe) {
    any values: List<F64> { is_rounded_solution(recipe, result.numbers, values) }
  }

  // And each group's free members are all multiplied by one factor.
  claim if result.notes.is_empty() and not last.is_unedited(recipe) {
    any values: List<F64> {
      keeps_proportions(recipe, last.after_save(recipe), result.memory, values)
    }
  }

  // If there's no note, every number is within its limits.
  claim if result.notes.is_empty() {
    every at, written in result.numbers { limit.are_met(limit.on(recipe.limits, at), written) }
  }

  // Every number that's written is remembered.
  claim result.memory.figures.size == recipe.figures.size
  claim every at, figure in recipe.figures {
    result.memory.figures[at].key == figure.key
      and result.memory.figures[at].seen == result.numbers[at]
  }

  claim not result.memory.predates_disputes()
  claim if result.notes.is_empty() { result.memory.status == :balanced(recipe.formula_texts()) }

  // The outcome of an edit depends on nothing but the recipe and the memory of that save.
  claim if last.is_unedited(recipe) {
    result.notes.is_empty()
  } else {
    identical(result, rebalance(recipe, last.after_save(recipe)))
  }

  claim if not result.notes.is_empty() {
    result.memory.is_but_for_disputes(last.after_save(recipe))
  }

  saved = last.after_save(recipe)
  if not last.is_unedited(recipe) { return rebalance(recipe, saved) }
  Revision {
    numbers: recipe.numbers(),
    notes: [],
    memory: Memory { ..last, figures: saved.figures },
  }
}

// Whether the values satisfy every formula, and are written as these numbers.
pub spec fn is_rounded_solution(recipe: Recipe, numbers: [Text], values: [F64]) -> Bool {
  values.size == numbers.size and every equation in recipe.equations {
    equation.formula.holds(values) and every at in 0..numbers.size {
      if equation.formula.figures.has(at) { number.is_rounding(numbers[at], values[at]) }
    }
  }
}

// Whether the values scale each group, and are what its free members are remembered with and
// rounded from.
pub spec fn keeps_proportions(
  recipe: Recipe,
  saved: Memory,
  outcome: Memory,
  values: [F64],
) -> Bool {
  opaque

  groups = free_members(recipe, saved.figures)
  values.size == outcome.figures.size
    and together.are_scaled(groups, starting_amounts(recipe, saved), values)
    and every at, known in outcome.figures {
      if any members in groups { members.has(at) } {
        known.settled is some(kept)
          and identical(kept.value, values[at])
          and number.is_rounding(known.seen, values[at])
      }
    }
}

fn rebalance(recipe: Recipe, saved: Memory) -> Revision {
  earlier = saved.basis?.disputes else []
  amounts = starting_amounts(recipe, saved)
  values = solve(recipe, saved.figures, amounts, earlier) catch Unsolved(unsolved) {
    return Revision {
      numbers: recipe.numbers(),
      notes: unsolved.notes + [notes.closing],
      memory: Memory { ..saved, disputes: unsolved.disputes else saved.disputes },
    }
  }

  related = recipe.related_figures()
  settled = List.filled_by(recipe.figures.size, at => {
    solved: F64? = if related.has(at) { values[at] } else { none }
    settle(recipe.figures[at], saved.figures[at], limit.on(recipe.limits, at), solved).map(kept => {
      Settled { ..kept, before_zero: amounts[at].changed_to(kept.value).before_zero }
    })
  })

  balanced = saved.after_balance(recipe, settled)
  spec groups = free_members(recipe, saved.figures)
  prove every members in groups {
    every at in members { related.has(at) }
  }

  prove keeps_proportions(recipe, saved, balanced, values)
  Revision { numbers: balanced.figures.map(known => known.seen), notes: [], memory: balanced }
}

// `disputes` is none if the formulas can't be read, which ends no conflict.
pub data Unsolved { notes: List<Text>, disputes: List<Dispute>? }

// Returns a value for each figure, which only means something if it's among the related ones.
pub fn solve(recipe: Recipe, known: [Known], amounts: [Amount], earlier: [Dispute]) -> List<F64> {
  claim if not recipe.mistakes.is_empty() { fails }
  claim if succeeds {
    every equation in recipe.equations { equation.formula.holds(result) }
  }

  claim if succeeds {
    result.size == known.size and every at, value in result {
      at < recipe.figures.size and is_within_rounding_if_fixed(recipe.figures[at], known[at], value)
    }
  }

  claim if succeeds {
    together.are_scaled(free_members(recipe, known), amounts, result)
  }

  claim if succeeds {
    every at, figure in recipe.figures {
      if at < known.size and is_fixed(figure, known[at]) {
        limit.are_met(limit.on(recipe.limits, at), figure.written)
      }
    }
  }

  if not recipe.mistakes.is_empty() { fail Unsolved { notes: recipe.mistakes, disputes: none } }

  formulas = recipe.equations.map(equation => equation.formula)
  related = recipe.related_figures()
  alone = List.filled_by(known.size, at => {
    unlimited = candidate(recipe.figures[at], known[at])
    bounds = if related.has(at) { bounds_on(recipe, at, unlimited.value) } else { [] }
    Candidate { ..unlimited, bounds, source: source_of(recipe.figures[at], amounts[at]) }
  })

  groups = free_members(recipe, known)
  blanks = related.keys().filter(at => recipe.figures[at].number is none).sorted()
  keep_order = related.keys()
    .filter(at => recipe.figures[at].number is not none)
    .sorted_by(at => (not recipe.figures[at].is_locked, not known[at].is_held, known[at].age))

  values = together.balance(formulas, groups, alone, amounts, keep_order) else {
    standing = earlier.map(dispute => conflict_of(recipe, dispute))
    conflicts = choice.conflicts(formulas, together.tie(groups, alone, amounts), standing)
    fail Unsolved {
      notes: conflicts.map(conflict => notes.on_conflict(recipe, conflict)),
      disputes: conflicts.map(conflict => dispute_of(recipe, conflict)),
    }
  }

  open = choice.undetermined(formulas, alone, values, blanks)
  if not open.is_empty() {
    fail Unsolved { notes: [notes.on_undetermined(recipe, open)], disputes: some([]) }
  }

  values
}

fn starting_amounts(recipe: Recipe, saved: Memory) -> List<Amount> {
  together.with_latest_proportions(
    free_members(recipe, saved.figures),
    amounts_of(recipe, saved.figures),
    saved.basis?.replacements else [],
  )
}

// A blank goes by the number that it replaced.
pub fn amounts_of(recipe: Recipe, known: [Known]) -> List<Amount> {
  List.filled_by(known.size, at => {
    figure = recipe.figures[at]
    typed = figure.number else return known[at].settled?.amount() else Amount { value: 0.0 }
    unchanged(figure, known[at])?.amount() else Amount { value: typed.value }
  })
}

fn free_members(recipe: Recipe, known: [Known]) -> List<List<Size>> {
  recipe.groups.map(group => group.members.filter(at => is_free(recipe.figures[at], known[at])))
}

fn is_fixed(figure: Figure, known: Known) -> Bool { figure.is_locked or known.is_held }

fn is_free(figure: Figure, known: Known) -> Bool {
  figure.number is not none and not is_fixed(figure, known)
}

spec fn is_within_rounding_if_fixed(figure: Figure, known: Known, value: F64) -> Bool {
  if is_fixed(figure, known) and figure.number is some(typed) {
    typed.stands_for(value)
  } else {
    true
  }
}

// The figure as it was last settled, if it still has that number or has been given it again. The
// history comes from a file, so its value is only believed if that number is a rounding of it.
fn unchanged(figure: Figure, known: Known) -> Settled? {
  settled = try known.settled
  is_same = settled.written == figure.written and (try figure.number).stands_for(settled.value)
  if is_same { settled } else { none }
}

// A blank has no sign of its own, so it goes by the number that it replaced.
fn had_sign(known: Known) -> Bool {
  known.settled is some(settled) and number.parse(settled.written) is some(was) and was.has_sign
}

// Without a limit, a batch of trillions of litres would pass for a way to reach a gravity of 1.000.
const most_growth = 1e6
const largest_blank = 1e15

fn candidate(figure: Figure, known: Known) -> Candidate {
  claim every value: F64 {
    if result.may_be(value) { is_within_rounding_if_fixed(figure, known, value) }
  }

  // Whatever is remembered of a fixed figure, it may be just what it says.
  claim if result.fixed_to is some(range) and figure.number is some(shown) {
    range.has(shown.value)
  }

  typed = figure.number else {
    guess = known.settled?.value else 1.0
    low = if had_sign(known) { -largest_blank } else { 0.0 }
    return Candidate { value: guess, possible: Range { low, high: largest_blank } }
  }

  exact = unchanged(figure, known)?.value
  value = exact else typed.value
  high = max(value.abs(), 1.0) * most_growth
  possible = Range { low: if typed.has_sign { -high } else { 0.0 }, high }

  // A new number may have been rounded by hand. But once a figure has an exact value, it only bends
  // toward the number that he sees, or a locked figure would change behind his back. And a zero is
  // never a rounding of anything.
  slack = if exact is none and value != 0.0 { typed.slack() } else { 0.0 }
  rounding = Range {
    low: min(max(value - slack, possible.low), typed.value),
    high: max(value + slack, typed.value),
  }

  Candidate { value, possible, fixed_to: if is_fixed(figure, known) { rounding } else { none } }
}

fn source_of(figure: Figure, amount: Amount) -> Source {
  if figure.number is none { return :blank }
  if amount.before_zero is none { :number } else { :watchers_zero }
}

// Returns what its limits ask of a figure, which has this unrounded value.
fn bounds_on(recipe: Recipe, at: Size, value: F64) -> List<Bound> {
  claim if result.all(bound => bound.is_met) {
    limit.are_met(limit.on(recipe.limits, at), recipe.figures[at].written)
  }

  (figure, limits, first) = (recipe.figures[at], recipe.limits, recipe.equations.size)
  is_within = figure.number is not none and limit.are_met(limit.on(limits, at), figure.written)
  own = List.filled_by(limits.size, index => index).filter(index => limits[index].figure == at)
  own.map(index => {
    each = limits[index]

    // A number that he sees within its limits needn't change, whatever it was rounded from.
    (end, margin) = if is_within and not each.allows(value) {
      (value, 0.0)
    } else {
      (each.number.value, min(1e-14 * each.number.value.abs(), each.number.slack()))
    }

    range = match each.side {
      :at_most => Range { ..Range.all(), high: end }
      :at_least => Range { ..Range.all(), low: end }
    }

    Bound { position: first + index, range, is_met: each.is_met_by(figure.written), margin }
  })
}

// Decides how a figure is written, given the value that was found for it, if it's a related one.
// Returns none for a blank that stays blank.
fn settle(figure: Figure, known: Known, limits: [Limit], solved: F64?) -> Settled? {
  claim if is_fixed(figure, known) and result is some(kept) { kept.written == figure.written }
  claim if solved is some(value) { result is some(kept) and identical(kept.value, value) }
  claim if solved is some(value) and is_within_rounding_if_fixed(figure, known, value) {
    result is some(kept) and number.is_rounding(kept.written, value)
  }

  claim if solved is not none and result is some(kept) and not is_fixed(figure, known) {
    limit.are_met(limits, kept.written)
  }

  typed = figure.number else {
    value = solved else return none
    if is_fixed(figure, known) { panic("a locked blank is a mistake, and no blank is held") }
    places = known.settled?.places else number.usual_places(value)
    return Settled { written: limit.write(value, places, had_sign(known), limits), value, places }
  }

  was = unchanged(figure, known)
    else Settled { written: figure.written, value: typed.value, places: typed.places }
  value = solved else was.value
  is_still_right = typed.stands_for(value) and limit.are_met(limits, figure.written)
  if is_fixed(figure, known) or is_still_right { return Settled { ..was, value } }

  Settled { ..was, written: limit.write(value, was.places, typed.has_sign, limits), value }
}
