// What the rules about two saves need to know of a memory.
part of memory

// Saving the same recipe twice is the same as saving it once, whatever disputes came of that, and
// even if its numbers were replaced. `left` is the memory that the first save left.
pub proof fn second_save_adds_nothing(last: Memory, first: Recipe, left: Memory, again: Recipe) {
  require again.reads_as(first)

  claim if last.after_save(first) returns once
      and left.has_figures_and_basis_of(once)
      and not left.has_moved_on(again) {
    if left.after_save(again) returns twice {
      identical(twice, Memory { ..left, status: once.status })
    }
  }

  if last.after_save(first) returns once
      and left.has_figures_and_basis_of(once)
      and not left.has_moved_on(again) {
    prove left.has_figures_of(again)
    prove every one in once.figures {
      every other in once.figures {
        if one.key == other.key and one.seen == other.seen {
          one.is_held == other.is_held and identical(one.settled, other.settled)
        }
      }
    }

    prove every figure in again.figures { not left.is_typed(figure) }
  }
}

spec fn Memory.has_figures_and_basis_of(self, other: Memory) -> Bool {
  identical(@figures, other.figures) and identical(@basis, other.basis)
}
