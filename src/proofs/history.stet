// Rules about two saves in a row. Nothing calls the four functions. Each is proved to return true.
part of history

// Saving the file as the watcher left it changes nothing, whether it balanced or got a note.
pub fn second_save_changes_nothing(take history: History, text: Str) -> Bool {
  claim result

  spec before = recipe.parse(text)
  spec known = history.origin_of(before)
  first = history.respond(text)
  spec after = recipe.parse(first.text)
  spec outcome = revision.revise(before, known)
  prove outcome.memory.has_figures_of(after)
  prove identical(history.origin_of(after), outcome.memory)
  proof own_text_is_revised_alike(before, known, after)
  history.respond(first.text).text == first.text
}

// An editor that hasn't reloaded can save the same text again, and the file ends up as before.
pub fn repeated_save_ends_alike(take history: History, text: Str) -> Bool {
  claim result

  spec before = recipe.parse(text)
  spec known = history.origin_of(before)
  first = history.respond(text)
  proof own_text_is_revised_alike(before, known, before)
  proof old_text_is_revised_alike(before, known)
  spec outcome = revision.revise(before, known)
  prove if outcome.numbers != before.numbers() {
    not history.latest().after_renames(before).has_figures_of(before)
  }

  spec left = history.recall(before.version)
  prove if outcome.numbers == before.numbers() { outcome.memory.has_figures_of(before) }
  prove if outcome.numbers == before.numbers() { left.has_figures_of(before) }
  prove if outcome.numbers != before.numbers() { left.has_figures_of(before) }
  prove left.has_figures_of(before) and not left.predates_disputes()
  prove identical(left.after_renames(before), left)
  prove every figure in before.figures { not left.is_typed(figure) }
  prove identical(history.edited_version(before), left)
  prove identical(history.origin_of(before), left)
  spec origin = history.origin_of(before)
  second = history.respond(text)
  prove if outcome.numbers != before.numbers() {
    identical(revision.revise(before, origin), outcome)
  }

  second.text == first.text
}

// If he deletes the version line, and edits no figure or formula, no number changes.
pub fn deleted_version_changes_nothing(take history: History, text: Str, bare: Str) -> Bool {
  claim result

  before = recipe.parse(text)
  spec known = history.origin_of(before)
  first = recipe.parse(history.respond(text).text).numbers()
  again = recipe.parse(bare)
  if not again.version.is_empty() or not again.is_rewrite_of(before, first) { return true }

  spec outcome = revision.revise(before, known)
  prove first == outcome.numbers and again.numbers() == first
  prove outcome.memory.has_figures_of(again)
  prove identical(history.origin_of(again), outcome.memory)
  second = history.respond(bare)
  prove revision.revise(again, outcome.memory) returns _
  proof own_text_is_revised_alike(before, known, again)
  recipe.parse(second.text).numbers() == first
}

// In a balanced recipe, he can remove limits, or add any that its numbers meet. He can also edit
// its prose, locks and groups. Unless he makes a mistake, there's no note and no number changes.
pub fn met_limits_change_nothing(take history: History, text: Str, edited: Str) -> Bool {
  claim result

  spec before = recipe.parse(text)
  spec known = history.origin_of(before)
  first = history.respond(text)
  (left, again) = (recipe.parse(first.text), recipe.parse(edited))
  is_limit_edit = again.version == left.version
    and again.figures.map(figure => figure.key) == left.figures.map(figure => figure.key)
    and again.numbers() == left.numbers()
    and again.formula_texts() == left.formula_texts()
    and again.mistakes.is_empty()
  if not (first.notes.is_empty() and is_limit_edit and again.is_within_limits()) { return true }

  spec outcome = revision.revise(before, known)
  prove outcome.memory.has_figures_of(left)
  prove again.figures.size == left.figures.size
  prove every at in 0..left.figures.size {
    again.figures.map(figure => figure.key)[at] == left.figures.map(figure => figure.key)[at]
  }

  prove every at in 0..left.figures.size { again.figures[at].key == left.figures[at].key }
  prove every at in 0..left.figures.size { again.figures[at].written == left.figures[at].written }
  prove outcome.memory.has_figures_of(again)
  prove identical(history.origin_of(again), outcome.memory)
  prove left.formula_texts() == before.formula_texts()
  prove outcome.memory.is_unedited(again)
  second = history.respond(edited)
  second.notes.is_empty() and recipe.parse(second.text).numbers() == again.numbers()
}

proof fn own_text_is_revised_alike(before: Recipe, known: Memory, after: Recipe) {
  claim if revision.revise(before, known) returns first and after.numbers() == first.numbers {
    if after.is_rewrite_of(before, first.numbers) or identical(after, before) {
      if revision.revise(after, first.memory) returns second {
        second.numbers == first.numbers and second.notes == first.notes
      }
    }
  }

  if revision.revise(before, known) returns first and after.numbers() == first.numbers {
    if after.is_rewrite_of(before, first.numbers) or identical(after, before) {
      if first.notes.is_empty() {
        prove after.formula_texts() == before.formula_texts()
        prove identical(after.limits, before.limits)
        prove after.is_within_limits()
        prove every at, figure in after.figures {
          first.memory.figures[at].key == figure.key
            and first.memory.figures[at].seen == figure.written
        }
      } else {
        prove identical(after.limits, before.limits)
        revision.noted_recipe_stays(before, known, after)
      }
    }
  }
}

proof fn old_text_is_revised_alike(before: Recipe, known: Memory) {
  claim if revision.revise(before, known) returns first and first.numbers != before.numbers() {
    if known.after_replaced(before, first.memory) returns left
        and revision.revise(before, left) returns second {
      identical(second, first)
    }
  }

  if revision.revise(before, known) returns first
      and known.after_replaced(before, first.memory) returns left {
    memory.second_save_adds_nothing(known, before, left, before)
  }
}
