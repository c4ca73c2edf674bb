// Translates between a conflict, which goes by positions in one recipe, and the dispute that a
// history keeps of it. A dispute has one list for its formulas and limits, in which the limits are
// numbered after the formulas. Only this file knows that.
import ./choice { Conflict }
import ./memory { Dispute }
import ./notes
import ./recipe { Recipe }

pub fn dispute_of(recipe: Recipe, conflict: Conflict) -> Dispute {
  keys = notes.named_figures(recipe, conflict).map(at => recipe.figures[at].key)
  is_structural =
    conflict.figures.is_empty() and not (conflict.limits.is_empty() and conflict.groups.is_empty())
  limits = conflict.limits.map(at => Size(recipe.equations.size + at))
  Dispute { formulas: conflict.formulas + limits, keys, is_structural }
}

// A dispute doesn't keep its groups, which are found again.
pub fn conflict_of(recipe: Recipe, dispute: Dispute) -> Conflict {
  formulas = dispute.formulas.filter(at => at < recipe.equations.size)
  limits = dispute.formulas.filter_map(at => Size.of(at - recipe.equations.size))
  if dispute.is_structural { return Conflict { formulas, limits } }
  figures: List<Size> =
    dispute.keys.filter_map(key => recipe.figures.find_where(figure => figure.key == key))
  Conflict { formulas, limits, figures }
}
