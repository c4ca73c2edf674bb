// The memory of a save whose numbers the watcher has replaced. His editor may still be showing that
// text, so his next save may go on from it, and should take up what the watcher made of it.
//
// That's remembered in two fields, since they last for different times. Only this file fills them.
// - `Status.replaced` is about what he typed, and is used up by the very next save. It has the
//   recipe's `outline`, and the figures that `bent`.
// - `Memory.replacements` is about the groups' proportions. It's handed on through any saves that
//   get a note, until the recipe balances. Older histories have it without that status.
part of memory

// Returns the memory of a save that balanced with other numbers, given the memory of that
// `outcome`. Its conflicts are over, but what he typed is still held, in case he saves it again.
pub fn Memory.after_replaced(self, recipe: Recipe, outcome: Memory) -> Memory {
  claim result.has_figures_of(recipe) and not result.predates_disputes()

  saved = @after_save(recipe)
  Memory {
    ..saved,
    status: :replaced(recipe.outline(), saved.bent_in(recipe, outcome)),
    disputes: [],
    replacements: outcome.member_amounts(recipe),
  }
}

// Returns the outcome for each figure that he typed, and that only held within its rounding.
fn Memory.bent_in(self, recipe: Recipe, outcome: Memory) -> List<Settled?> {
  List.filled_by(@figures.size, at => {
    settled = try (try outcome.figures.get(at)).settled
    is_bent = @figures[at].is_held and settled.value != recipe.figures[at].number?.value
    if is_bent { settled } else { none }
  })
}

// Returns the amount of each figure that's in a group, given the memory of this recipe balanced.
fn Memory.member_amounts(self, recipe: Recipe) -> List<Amount?> {
  if recipe.groups.is_empty() { return [] }
  List.filled_by(@figures.size, at => {
    if recipe.groups.any(group => group.members.has(at)) {
      @figures[at].settled?.amount()
    } else {
      none
    }
  })
}

// Whether this is the memory of a replaced save, and the recipe is any other save. That frees what
// he typed, which only stays fixed so that the same save again has the same outcome.
//
// `has_basis_of` also looks for the same save again, but the two can't stand in for each other:
// - Renaming may change no number, so this goes by the outline, which has no names. A basis has the
//   formulas as they're spelled, and a save that respells one just takes a new basis.
// - A line that can't be read is in neither. Here it makes another save, since the replaced one
//   balanced. But a basis also serves a save that got a note, and has to outlast its mistakes.
fn Memory.has_moved_on(self, recipe: Recipe) -> Bool {
  @status is :replaced(outline, _)
    and not (outline == recipe.outline() and @has_figures_of(recipe) and recipe.mistakes.is_empty())
}

// If the figure bent in the replaced save, returns what it was settled as.
fn Memory.bent_to(self, figure: Figure) -> Settled? {
  :replaced(_, bent) = @status else return none
  try bent.get(try @position_of(figure))
}

// Returns the replacements in the order of the recipe's figures, without those that he has typed.
fn Memory.replacements_after(self, recipe: Recipe) -> List<Amount?> {
  if @replacements.is_empty() or @has_figures_of(recipe) { return @replacements }
  recipe.figures.map(figure => try @replacements.get(try @position_of(figure)))
}

fn Memory.position_of(self, figure: Figure) -> Size? {
  @figures.find_where(known => known.key == figure.key and known.seen == figure.written)
}
