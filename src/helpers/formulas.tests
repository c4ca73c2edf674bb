// Formulas for the tests that need no recipe.
import ../formula { Formula }

// Reads formulas whose figures have these names, in this order.
pub fn formulas_of(names: [Str], texts: [Text]) -> List<Formula> {
  var positions = Map<Text, Size>()
  for at, name in names { positions[name] = at }
  texts.map(text => formula.parse(text, positions))
}
