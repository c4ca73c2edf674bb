// Decides what becomes of one save: which numbers change, or which notes it gets instead.
part proofs/revision

import ./candidates
import ./choice
import ./disputes { conflict_of, dispute_of }
import ./limit
import ./memory { Amount, Dispute, Known, Memory, Settled }
import ./notes
import ./number
import ./recipe { Recipe }
import ./settling { settle }
import ./standing { free_members, is_fixed, is_within_rounding_if_fixed, starting_amounts }
import ./together

pub data Revision {
  numbers: List<Text>,  // for each figure of the recipe
  notes: List<Text>,    // empty if the recipe balances
  memory: Memory,       // of the recipe with these numbers in it
}

pub fn revise(recipe: Recipe, last: Memory) -> Revision {
  claim result.numbers.size == recipe.figures.size

  // A figure that he just typed, or marked as locked, is never changed.
  claim every at, figure in recipe.figures {
    if figure.is_locked or last.is_just_typed(recipe, figure) {
      result.numbers[at] == figure.written
    }
  }

  // A note doesn't end that. The figure is held for the next save, however many notes there are.
  claim if not result.notes.is_empty() {
    every figure in recipe.figures {
      if last.is_just_typed(recipe, figure) { result.memory.holds(figure) }
    }
  }

  // A recipe that gets a note keeps all its numbers, and so does one that he hasn't edited.
  claim if not result.notes.is_empty() or last.is_unedited(recipe) {
    every at, figure in recipe.figures { result.numbers[at] == figure.written }
  }

  claim if not recipe.mistakes.is_empty() {
    not result.notes.is_empty() and result.memory.status is :unreadable
  }

  // If an edit gets no note, the formulas hold, to within the rounding of the numbers.
  claim if result.notes.is_empty() and not last.is_unedited(recipe) {
    any values: List<F64> { is_rounded_solution(recipe, result.numbers, values) }
  }

  // And each group's free members are all multiplied by one factor.
  claim if result.notes.is_empty() and not last.is_unedited(recipe) {
    any values: List<F64> {
      keeps_proportions(recipe, last.after_save(recipe), result.memory, values)
    }
  }

  // If there's no note, every number is within its limits.
  claim if result.notes.is_empty() {
    every at, written in result.numbers { limit.are_met(limit.on(recipe.limits, at), written) }
  }

  // Every number that's written is remembered.
  claim result.memory.figures.size == recipe.figures.size
  claim every at, figure in recipe.figures {
    result.memory.figures[at].key == figure.key
      and result.memory.figures[at].seen == result.numbers[at]
  }

  claim not result.memory.predates_disputes()
  claim if result.notes.is_empty() { result.memory.status == :balanced(recipe.formula_texts()) }

  // The outcome of an edit depends on nothing but the recipe and the memory of that save.
  claim if last.is_unedited(recipe) {
    result.notes.is_empty()
  } else {
    identical(result, rebalance(recipe, last.after_save(recipe)))
  }

  claim if not result.notes.is_empty() {
    result.memory.is_but_for_disputes(last.after_save(recipe))
  }

  saved = last.after_save(recipe)
  if not last.is_unedited(recipe) { return rebalance(recipe, saved) }
  Revision {
    numbers: recipe.numbers(),
    notes: [],
    memory: Memory { ..last, figures: saved.figures },
  }
}

// Whether the values satisfy every formula, and are written as these numbers.
pub spec fn is_rounded_solution(recipe: Recipe, numbers: [Text], values: [F64]) -> Bool {
  values.size == numbers.size and every equation in recipe.equations {
    equation.formula.holds(values) and every at in 0..numbers.size {
      if equation.formula.figures.has(at) { number.is_rounding(numbers[at], values[at]) }
    }
  }
}

// Whether the values scale each group, and are what its free members are remembered with and
// rounded from.
pub spec fn keeps_proportions(
  recipe: Recipe,
  saved: Memory,
  outcome: Memory,
  values: [F64],
) -> Bool {
  opaque

  groups = free_members(recipe, saved.figures)
  values.size == outcome.figures.size
    and together.are_scaled(groups, starting_amounts(recipe, saved), values)
    and every at, known in outcome.figures {
      if any members in groups { members.has(at) } {
        known.settled is some(kept)
          and identical(kept.value, values[at])
          and number.is_rounding(known.seen, values[at])
      }
    }
}

fn rebalance(recipe: Recipe, saved: Memory) -> Revision {
  earlier = saved.basis?.disputes else []
  amounts = starting_amounts(recipe, saved)
  values = solve(recipe, saved.figures, amounts, earlier) catch Unsolved(unsolved) {
    return Revision {
      numbers: recipe.numbers(),
      notes: unsolved.notes + [notes.closing],
      memory: Memory { ..saved, disputes: unsolved.disputes else saved.disputes },
    }
  }

  related = recipe.related_figures()
  settled = List.filled_by(recipe.figures.size, at => {
    solved: F64? = if related.has(at) { values[at] } else { none }
    settle(recipe.figures[at], saved.figures[at], limit.on(recipe.limits, at), solved).map(kept => {
      Settled { ..kept, before_zero: amounts[at].changed_to(kept.value).before_zero }
    })
  })

  balanced = saved.after_balance(recipe, settled)
  spec groups = free_members(recipe, saved.figures)
  prove every members in groups {
    every at in members { related.has(at) }
  }

  prove keeps_proportions(recipe, saved, balanced, values)
  Revision { numbers: balanced.figures.map(known => known.seen), notes: [], memory: balanced }
}

// `disputes` is none if the formulas can't be read, which ends no conflict.
pub data Unsolved { notes: List<Text>, disputes: List<Dispute>? }

// Returns a value for each figure, which only means something if it's among the related ones.
pub fn solve(recipe: Recipe, known: [Known], amounts: [Amount], earlier: [Dispute]) -> List<F64> {
  claim if not recipe.mistakes.is_empty() { fails }
  claim if succeeds {
    every equation in recipe.equations { equation.formula.holds(result) }
  }

  claim if succeeds {
    result.size == known.size and every at, value in result {
      at < recipe.figures.size and is_within_rounding_if_fixed(recipe.figures[at], known[at], value)
    }
  }

  claim if succeeds {
    together.are_scaled(free_members(recipe, known), amounts, result)
  }

  claim if succeeds {
    every at, figure in recipe.figures {
      if at < known.size and is_fixed(figure, known[at]) {
        limit.are_met(limit.on(recipe.limits, at), figure.written)
      }
    }
  }

  if not recipe.mistakes.is_empty() { fail Unsolved { notes: recipe.mistakes, disputes: none } }

  formulas = recipe.equations.map(equation => equation.formula)
  related = recipe.related_figures()
  alone = candidates.of(recipe, known, amounts, related)
  groups = free_members(recipe, known)
  blanks = related.keys().filter(at => recipe.figures[at].number is none).sorted()
  keep_order = related.keys()
    .filter(at => recipe.figures[at].number is not none)
    .sorted_by(at => (not recipe.figures[at].is_locked, not known[at].is_held, known[at].age))

  values = together.balance(formulas, groups, alone, amounts, keep_order) else {
    disputed = earlier.map(dispute => conflict_of(recipe, dispute))
    conflicts = choice.conflicts(formulas, together.tie(groups, alone, amounts), disputed)
    fail Unsolved {
      notes: conflicts.map(conflict => notes.on_conflict(recipe, conflict)),
      disputes: conflicts.map(conflict => dispute_of(recipe, conflict)),
    }
  }

  open = choice.undetermined(formulas, alone, values, blanks)
  if not open.is_empty() {
    fail Unsolved { notes: [notes.on_undetermined(recipe, open)], disputes: some([]) }
  }

  values
}
