// Says what values each figure may take, in the terms that choice.stet works in.
import ./answer { Source }
import ./choice { Bound, Candidate }
import ./limit
import ./memory { Amount, Known }
import ./recipe { Figure, Recipe }
import ./solver { Range }
import ./standing { had_sign, is_fixed, is_within_rounding_if_fixed, unchanged }

// Returns a candidate for each figure, as if it were in no group.
pub fn of(
  recipe: Recipe,
  known: [Known],
  amounts: [Amount],
  related: Set<Size>,
) -> List<Candidate> {
  List.filled_by(known.size, at => {
    unlimited = candidate(recipe.figures[at], known[at])
    bounds = if related.has(at) { bounds_on(recipe, at, unlimited.value) } else { [] }
    Candidate { ..unlimited, bounds, source: source_of(recipe.figures[at], amounts[at]) }
  })
}

// Without these, a batch of trillions of litres would pass for a way to reach a gravity of 1.000.
const most_growth = 1e6
const largest_blank = 1e15

fn candidate(figure: Figure, known: Known) -> Candidate {
  claim every value: F64 {
    if result.may_be(value) { is_within_rounding_if_fixed(figure, known, value) }
  }

  // Whatever is remembered of a fixed figure, it may be just what it says.
  claim if result.fixed_to is some(range) and figure.number is some(shown) {
    range.has(shown.value)
  }

  typed = figure.number else {
    guess = known.settled?.value else 1.0
    low = if had_sign(known) { -largest_blank } else { 0.0 }
    return Candidate { value: guess, possible: Range { low, high: largest_blank } }
  }

  exact = unchanged(figure, known)?.value
  value = exact else typed.value
  high = max(value.abs(), 1.0) * most_growth
  possible = Range { low: if typed.has_sign { -high } else { 0.0 }, high }

  // A new number may have been rounded by hand. But once a figure has an exact value, it only bends
  // toward the number that he sees, or a locked figure would change behind his back. And a zero is
  // never a rounding of anything.
  slack = if exact is none and value != 0.0 { typed.slack() } else { 0.0 }
  rounding = Range {
    low: min(max(value - slack, possible.low), typed.value),
    high: max(value + slack, typed.value),
  }

  Candidate { value, possible, fixed_to: if is_fixed(figure, known) { rounding } else { none } }
}

fn source_of(figure: Figure, amount: Amount) -> Source {
  if figure.number is none { return :blank }
  if amount.before_zero is none { :number } else { :watchers_zero }
}

// A member's value is a product, which may miss a limit by the last digits of an F64.
const product_error = 1e-14

// Returns what its limits ask of a figure, which has this unrounded value.
fn bounds_on(recipe: Recipe, at: Size, value: F64) -> List<Bound> {
  claim if result.all(bound => bound.is_met) {
    limit.are_met(limit.on(recipe.limits, at), recipe.figures[at].written)
  }

  (figure, limits) = (recipe.figures[at], recipe.limits)
  is_within = figure.number is not none and limit.are_met(limit.on(limits, at), figure.written)
  own = List.filled_by(limits.size, index => index).filter(index => limits[index].figure == at)
  own.map(index => {
    each = limits[index]

    // A number that he sees within its limits needn't change, whatever it was rounded from.
    (end, margin) = if is_within and not each.allows(value) {
      (value, 0.0)
    } else {
      (each.number.value, min(product_error * each.number.value.abs(), each.number.slack()))
    }

    range = match each.side {
      :at_most => Range { ..Range.all(), high: end }
      :at_least => Range { ..Range.all(), low: end }
    }

    Bound { limit: index, range, is_met: each.is_met_by(figure.written), margin }
  })
}
