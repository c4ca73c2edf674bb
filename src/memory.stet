// What the watcher remembers of a recipe, so that it can tell what the brewer did to it since.
part replaced, proofs/memory

import json { Json }
import ./number { Places }
import ./recipe { Figure, Recipe }

// A figure as it was when the recipe last balanced.
pub data Settled {
  written: Text,
  value: F64,                // before rounding, so that rounding never feeds into a later change
  places: Places,            // as the brewer typed it, whatever places the watcher had to add
  before_zero: F64? = none,  // if the watcher took it to zero, the value that it had until then
}

pub fn Settled.amount(self) -> Amount { Amount { value: @value, before_zero: @before_zero } }

// What a figure's part in a group's proportions goes by.
pub data Amount { value: F64, before_zero: F64? = none }

// Returns the amount once the watcher has given it this value.
pub fn Amount.changed_to(self, value: F64) -> Amount {
  if value != 0.0 { return Amount { value } }
  Amount { value, before_zero: if @value != 0.0 { some(@value) } else { @before_zero } }
}

pub data Known {
  key: Text,
  seen: Text,     // its number in the latest text, whoever wrote it
  age: Size,      // 0 for the figure that was touched most recently
  is_held: Bool,  // he typed it, and it was fixed in this text's latest save. See `Memory.holds`.
  settled: Settled? = none,
}

pub type Status =
  | unreadable
  | unsolved
  | balanced(formulas: List<Text>)
  // It balanced with other numbers, which his editor may not be showing. See replaced.stet.
  | replaced(outline: Text, bent: List<Settled?>)

// A conflict that he got a note on: its formulas and limits, as disputes.stet numbers them, and the
// figures that the note named.
pub data Dispute {
  formulas: List<Size>,
  keys: List<Text>,
  // A group or a limit can't hold with the formulas, whichever figures are fixed.
  is_structural: Bool = false,
}

// A save's formulas, locks and groups, and the disputes that stood before it. Saving it again
// begins from the same disputes, and not from those that it led to, so it's sure to get the same
// notes. The same goes for the replacements.
pub data Basis {
  formulas: List<Text>,  // and then the limits
  locks: List<Bool>,
  groups: List<List<Size>> = [],
  disputes: List<Dispute>,
  replacements: List<Amount?> = [],
}

// An empty Memory is that of a new recipe, in which every number is just typed.
pub data Memory {
  figures: List<Known> = [],
  status: Status = :unsolved,
  disputes: List<Dispute> = [],  // the unanswered ones
  basis: Basis? = none,          // none once the recipe balances
  // If the watcher has replaced this text's numbers, what it gave each member. See replaced.stet.
  replacements: List<Amount?> = [],
}

pub Memory is Json { is_saved = true }

pub fn Memory.has_seen(self, figure: Figure) -> Bool {
  @figures.any(known => known.key == figure.key and known.seen == figure.written)
}

pub fn Memory.is_typed(self, figure: Figure) -> Bool {
  // No edit is missed or made up: a number counts as typed unless that figure is remembered with
  // it.
  claim result
    == (figure.number is not none
      and not any known in @figures { known.key == figure.key and known.seen == figure.written })

  figure.number is not none and not @has_seen(figure)
}

// Whether he typed the figure's number, and it was still fixed in this text's latest save. Either
// that save got a note, or it balanced with other numbers and he may yet save it again. So a figure
// that's held isn't always fixed in the next save. `is_just_typed` says when it is.
pub spec fn Memory.holds(self, figure: Figure) -> Bool {
  (any known in @figures { known.key == figure.key and known.seen == figure.written })
    and every known in @figures {
      if known.key == figure.key and known.seen == figure.written { known.is_held }
    }
}

// Whether the figure counts as "just typed" in this save. Either it was typed now, or it's held and
// this save doesn't free it.
pub spec fn Memory.is_just_typed(self, recipe: Recipe, figure: Figure) -> Bool {
  figure.number is not none
    and (@is_typed(figure)
      or (@holds(figure) and not @has_moved_on(recipe) and @keeps_hold(recipe, figure)))
}

// A figure that conflicts name is held until he has typed a figure of each. Any other is held until
// he types any figure, unless the watcher couldn't read the formulas.
spec fn Memory.keeps_hold(self, recipe: Recipe, figure: Figure) -> Bool {
  if any dispute in @disputes { dispute.keys.has(figure.key) } {
    any dispute in @disputes {
      dispute.keys.has(figure.key)
        and every other in recipe.figures { not (@is_typed(other) and dispute.keys.has(other.key)) }
    }
  } else {
    @status is :unreadable or every other in recipe.figures { not @is_typed(other) }
  }
}

// Whether the recipe has the very numbers and formulas that were last found to balance, and those
// numbers meet whatever limits it has now.
pub fn Memory.is_unedited(self, recipe: Recipe) -> Bool {
  // Such a save isn't solved again, so no edit to a formula or a number may pass for one.
  claim result
    == (@status is :balanced(formulas)
      and formulas == recipe.equations.map(equation => equation.text)
      and recipe.mistakes.is_empty()
      and recipe.is_within_limits()
      and every figure in recipe.figures {
        any known in @figures { known.key == figure.key and known.seen == figure.written }
      })

  @status is :balanced(formulas)
    and formulas == recipe.formula_texts()
    and recipe.mistakes.is_empty()
    and recipe.is_within_limits()
    and recipe.figures.all(figure => @has_seen(figure))
}

// Whether this is an unsolved recipe's memory from a release that kept no disputes, and so only
// says which figures are held. Every later release gives such a memory a basis.
pub fn Memory.predates_disputes(self) -> Bool {
  @status is :unsolved and @basis is none and not @figures.is_empty()
}

// Whether these are the recipe's figures, with the same numbers and in the same order.
pub fn Memory.has_figures_of(self, recipe: Recipe) -> Bool {
  @figures.size == recipe.figures.size and every at in 0..@figures.size {
    @figures[at].key == recipe.figures[at].key and @figures[at].seen == recipe.figures[at].written
  }
}

// Whether the figure at this position has a new name, and the number of one whose name is gone.
pub fn Memory.is_renamed(self, recipe: Recipe, at: Size) -> Bool {
  was = @figures.get(at) else return false
  figure = recipe.figures.get(at) else return false
  was.seen == figure.written
    and not @figures.any(known => known.key == figure.key)
    and not recipe.figures.any(other => other.key == was.key)
}

// Returns the memory as if each figure that he has renamed had always had its new name.
pub fn Memory.after_renames(self, recipe: Recipe) -> Memory {
  claim result.figures.size == @figures.size
  claim every at, known in @figures {
    if @is_renamed(recipe, at) {
      identical(result.figures[at], Known { ..known, key: recipe.figures[at].key })
    } else {
      identical(result.figures[at], known)
    }
  }

  claim if @has_figures_of(recipe) { identical(result, self) }

  if @has_figures_of(recipe) { return self }
  figures = List.filled_by(@figures.size, at => {
    key = if @is_renamed(recipe, at) { recipe.figures[at].key } else { @figures[at].key }
    Known { ..@figures[at], key }
  })

  disputes = @disputes.map(dispute => {
    keys = dispute.keys.map(key => {
      if @figures.find_where(known => known.key == key) is some(at) { figures[at].key } else { key }
    })

    Dispute { ..dispute, keys }
  })

  Memory { ..self, figures, disputes }
}

// Returns the memory of a save that hasn't been balanced yet. It has the recipe's figures in order.
pub fn Memory.after_save(self, recipe: Recipe) -> Memory {
  claim result.figures.size == recipe.figures.size
  claim every at, figure in recipe.figures {
    result.figures[at].key == figure.key and result.figures[at].seen == figure.written
  }

  claim every at, figure in recipe.figures {
    if @is_just_typed(recipe, figure) { result.figures[at].is_held }
  }

  claim every figure in recipe.figures {
    if @is_just_typed(recipe, figure) { result.holds(figure) }
  }

  claim result.status == if recipe.mistakes.is_empty() { :unsolved } else { :unreadable }

  typed = recipe.figures.filter(figure => @is_typed(figure))
  disputes = @disputes_after(typed)
  (ages, has_moved_on) = (@ages_after(recipe), @has_moved_on(recipe))
  figures = List.filled_by(recipe.figures.size, at => {
    figure = recipe.figures[at]
    was = @find(figure)
    is_typed = @is_typed(figure)
    was_held = not has_moved_on and figure.number is not none and (was?.is_held else false)
    is_held = is_typed or (was_held and @stays_held(figure, typed, disputes))
    settled = @settled_after(figure, was?.settled, is_typed, has_moved_on)
    Known { key: figure.key, seen: figure.written, age: ages[at], is_held, settled }
  })

  status: Status = if recipe.mistakes.is_empty() { :unsolved } else { :unreadable }
  replacements = @replacements_after(recipe)
  basis = @basis_after(recipe, disputes, replacements)
  Memory { figures, status, disputes, basis, replacements }
}

// Typing a figure answers each dispute that names it.
fn Memory.disputes_after(self, typed: [Figure]) -> List<Dispute> {
  @disputes.filter(dispute => not typed.any(figure => dispute.keys.has(figure.key)))
}

// Typing a figure says that it matters more than the others in its conflict, and than any that's in
// no conflict. But figures that were typed beside a mistake haven't had their turn yet.
fn Memory.stays_held(self, figure: Figure, typed: [Figure], unanswered: [Dispute]) -> Bool {
  typed.is_empty()
    or names(unanswered, figure.key)
    or (@status is :unreadable and not names(@disputes, figure.key))
}

fn names(disputes: [Dispute], key: Str) -> Bool { disputes.any(dispute => dispute.keys.has(key)) }

fn Memory.settled_after(
  self,
  figure: Figure,
  settled: Settled?,
  is_typed: Bool,
  has_moved_on: Bool,
) -> Settled? {
  // A zero that he types never grows back, even if it's the one that the watcher last wrote.
  if is_typed {
    return settled.map(last => Settled { ..last, before_zero: none })
  }

  if has_moved_on { @bent_to(figure) else settled } else { settled }
}

fn Memory.basis_after(
  self,
  recipe: Recipe,
  disputes: [Dispute],
  replacements: [Amount?],
) -> Basis? {
  if @has_basis_of(recipe) { return @basis }
  Basis {
    formulas: recipe.formula_and_limit_texts(),
    locks: recipe.locks(),
    groups: recipe.members(),
    disputes,
    replacements,
  }
}

// Whether this is the save that the basis was taken for, spelled the same. If so it keeps that
// basis, even with a mistake in it. `has_moved_on` asks another question, and says why.
fn Memory.has_basis_of(self, recipe: Recipe) -> Bool {
  @basis is some(basis)
    and basis.formulas == recipe.formula_and_limit_texts()
    and basis.locks == recipe.locks()
    and basis.groups == recipe.members()
    and @has_figures_of(recipe)
}

// A name can be there twice for a while, as when he types a new line before he deletes the old one.
pub fn Memory.find(self, figure: Figure) -> read Known? {
  @figures.first_where(known => known.key == figure.key and known.seen == figure.written)
    else @figures.first_where(known => known.key == figure.key)
}

// Typed figures become the newest, from the top of the file down, and blanks the oldest.
fn Memory.ages_after(self, recipe: Recipe) -> List<Size> {
  // Ranking them again would shuffle two lines that have the same name and number.
  if @has_figures_of(recipe) { return @figures.map(known => known.age) }

  ranks = recipe.figures.map(figure => {
    if figure.number is none { return (2, 0) }
    if @is_typed(figure) { return (0, 0) }
    (1, Int(@find(figure)?.age else panic("a figure that wasn't typed is known")))
  })

  var ages = List<Size>.filled(ranks.size, 0)
  for age, at in List.filled_by(ranks.size, at => at).sorted_by(at => ranks[at]) { ages[at] = age }
  ages
}

// Returns the memory of a recipe whose figures have been settled like this.
pub fn Memory.after_balance(self, recipe: Recipe, settled: [Settled?]) -> Memory {
  require settled.size == @figures.size

  figures = List.filled_by(settled.size, at => {
    seen = settled[at]?.written else @figures[at].seen
    Known { ..@figures[at], seen, is_held: false, settled: settled[at] }
  })

  Memory { figures, status: :balanced(recipe.formula_texts()) }
}

// The replacements may differ too, since a save that's repeated takes both from its basis.
pub spec fn Memory.is_but_for_disputes(self, other: Memory) -> Bool {
  identical(@figures, other.figures)
    and identical(@status, other.status)
    and identical(@basis, other.basis)
}
