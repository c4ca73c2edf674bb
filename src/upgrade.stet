// Brings a memory from an early release up to date.
import ./memory { Known, Memory }
import ./recipe { Recipe, parse }
import ./revision { Unsolved, solve }
import ./standing { amounts_of }

// Finds an old history's conflicts again, by putting the numbers that it remembers into the recipe.
pub fn with_disputes(recipe: Recipe, last: Memory) -> Memory {
  claim result.is_but_for_disputes(last)
  claim if not last.predates_disputes() { identical(result, last) }

  if not last.predates_disputes() { return last }

  numbers = recipe.figures.map(figure => last.find(figure)?.seen else figure.written)
  earlier = parse(recipe.text(numbers, [], ""))
  known = earlier.figures.map(figure => {
    last.find(figure) else Known { key: figure.key, seen: figure.written, age: 0, is_held: false }
  })

  _ = solve(earlier, known, amounts_of(earlier, known), []) catch Unsolved(unsolved) {
    return Memory { ..last, disputes: unsolved.disputes else [] }
  }

  last
}
