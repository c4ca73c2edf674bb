// The words of the notes on a recipe that can't be solved. own_lines.stet has to know each wording.
import ./choice { Conflict }
import ./recipe { Figure, Recipe }

pub const closing = "No number was changed."

pub fn on_conflict(recipe: Recipe, conflict: Conflict) -> Text {
  numbers = conflict.formulas.map(at => recipe.equations[at].line_number)
    + conflict.limits.map(at => recipe.limits[at].line_number)
    + conflict.groups.map(at => recipe.groups[at].line_number)
  lines = listed(numbers.sorted().map(number => "{number}"))
  formulas = if numbers.size == 1 { "the formula on line" } else { "the formulas on lines" }
  opening = "Conflict: {formulas} {lines} can't hold"
  if conflict.figures.is_empty() {
    used = named_figures(recipe, conflict)
    if used.is_empty() { return "{opening}." }
    return "{opening} for any amounts of {names(recipe, used)}."
  }

  figures = listed(conflict.figures.map(at => described(recipe.figures[at])))
  "{opening} with {figures}. Change one, or write ? for its number."
}

// The figures that the note on this conflict names.
pub fn named_figures(recipe: Recipe, conflict: Conflict) -> List<Size> {
  if not conflict.figures.is_empty() { return conflict.figures }
  used = conflict.formulas.flat_map(at => recipe.equations[at].formula.figures)
    + conflict.limits.map(at => recipe.limits[at].figure)
    + conflict.groups.flat_map(at => recipe.groups[at].members)
  Set.of(used).keys().sorted()
}

pub fn on_undetermined(recipe: Recipe, blanks: [Size]) -> Text {
  "The formulas don't settle {names(recipe, blanks)}. Type a number for one."
}

fn described(figure: Figure) -> Text {
  "{figure.name} at {figure.written} ({if figure.is_locked { "locked" } else { "just typed" }})"
}

fn names(recipe: Recipe, figures: [Size]) -> Text {
  listed(figures.map(at => recipe.figures[at].name))
}

// Joins items as in "a, b and c".
fn listed(items: [Text]) -> Text {
  last = items.last() else panic("a note names something")
  if items.size == 1 { last } else { "{items[..items.size - 1].join(", ")} and {last}" }
}
