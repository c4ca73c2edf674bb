// Translates between a conflict, which goes by positions in one recipe, and the dispute that a
// history keeps of it.
import ./choice { Conflict }
import ./memory { Dispute }
import ./notes
import ./recipe { Recipe }

pub fn dispute_of(recipe: Recipe, conflict: Conflict) -> Dispute {
  keys = notes.named_figures(recipe, conflict).map(at => recipe.figures[at].key)
  has_limit = conflict.formulas.any(at => at >= recipe.equations.size)
  is_structural = conflict.figures.is_empty() and (has_limit or not conflict.factors.is_empty())
  Dispute { formulas: conflict.formulas, keys, is_structural }
}

pub fn conflict_of(recipe: Recipe, dispute: Dispute) -> Conflict {
  if dispute.is_structural { return Conflict { formulas: dispute.formulas, figures: [] } }
  figures: List<Size> =
    dispute.keys.filter_map(key => recipe.figures.find_where(figure => figure.key == key))
  Conflict { formulas: dispute.formulas, figures }
}
