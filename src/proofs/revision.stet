// What the rules about two saves need to know of a revision that gets a note.
part of revision

// If a recipe got a note and he saves it again as it is, it gets the same notes and keeps its
// numbers. The memory is the same too, so that goes for every further save.
pub proof fn noted_recipe_stays(first: Recipe, last: Memory, again: Recipe) {
  require again.reads_as(first)

  claim if revise(first, last) returns revised and not revised.notes.is_empty() {
    if revise(again, revised.memory) returns next { identical(next, revised) }
  }

  if revise(first, last) returns revised {
    memory.second_save_adds_nothing(last, first, revised.memory, again)
    if not revised.notes.is_empty() and revise(again, revised.memory) returns next {
      spec once = last.after_save(first)
      prove identical(next, rebalance(again, revised.memory))
      notes_come_again(first, once, again, revised.memory)
    }
  }
}

proof fn notes_come_again(first: Recipe, once: Memory, again: Recipe, twice: Memory) {
  require again.reads_as(first) and twice.is_but_for_disputes(once)

  claim if rebalance(first, once) returns revised and rebalance(again, twice) returns next {
    if identical(revised.memory, twice) and not revised.notes.is_empty() {
      identical(next, revised)
    }
  }

  if rebalance(first, once) returns revised and rebalance(again, twice) returns next {
    spec amounts = starting_amounts(first, once)
    prove identical(amounts, starting_amounts(again, twice))
    solving_fails_alike(first, again, once.figures, amounts, once.basis?.disputes else [])
    prove revised.notes == next.notes
  }
}

proof fn solving_fails_alike(
  first: Recipe,
  again: Recipe,
  known: [Known],
  amounts: [Amount],
  earlier: [Dispute],
) {
  require again.reads_as(first)

  claim if solve(first, known, amounts, earlier) fails Unsolved(one)
      and solve(again, known, amounts, earlier) fails Unsolved(other) {
    identical(one, other)
  }
}
