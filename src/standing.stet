// Where a figure stands in a save, given its line and what's known of it: whether it's fixed, and
// which unrounded value it goes on from.
import ./memory { Amount, Known, Memory, Settled }
import ./number
import ./recipe { Figure, Recipe }
import ./together

pub fn is_fixed(figure: Figure, known: Known) -> Bool { figure.is_locked or known.is_held }

fn is_free(figure: Figure, known: Known) -> Bool {
  figure.number is not none and not is_fixed(figure, known)
}

pub spec fn is_within_rounding_if_fixed(figure: Figure, known: Known, value: F64) -> Bool {
  if is_fixed(figure, known) and figure.number is some(typed) {
    typed.stands_for(value)
  } else {
    true
  }
}

// The figure as it was last settled, if it still has that number or has been given it again. The
// history comes from a file, so its value is only believed if that number is a rounding of it.
pub fn unchanged(figure: Figure, known: Known) -> Settled? {
  settled = try known.settled
  is_same = settled.written == figure.written and (try figure.number).stands_for(settled.value)
  if is_same { settled } else { none }
}

// A blank has no sign of its own, so it goes by the number that it replaced.
pub fn had_sign(known: Known) -> Bool {
  known.settled is some(settled) and number.parse(settled.written) is some(was) and was.has_sign
}

pub fn starting_amounts(recipe: Recipe, saved: Memory) -> List<Amount> {
  together.with_latest_proportions(
    free_members(recipe, saved.figures),
    amounts_of(recipe, saved.figures),
    saved.basis?.replacements else [],
  )
}

// A blank goes by the number that it replaced.
pub fn amounts_of(recipe: Recipe, known: [Known]) -> List<Amount> {
  List.filled_by(known.size, at => {
    figure = recipe.figures[at]
    typed = figure.number else return known[at].settled?.amount() else Amount { value: 0.0 }
    unchanged(figure, known[at])?.amount() else Amount { value: typed.value }
  })
}

pub fn free_members(recipe: Recipe, known: [Known]) -> List<List<Size>> {
  recipe.groups.map(group => group.members.filter(at => is_free(recipe.figures[at], known[at])))
}
