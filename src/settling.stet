// Turns the value that was found for a figure into the number that's written and remembered.
import ./limit { Limit }
import ./memory { Known, Settled }
import ./number
import ./recipe { Figure }
import ./standing { had_sign, is_fixed, is_within_rounding_if_fixed, unchanged }

// Decides how a figure is written, given the value that was found for it, if it's a related one.
// Returns none for a blank that stays blank.
pub fn settle(figure: Figure, known: Known, limits: [Limit], solved: F64?) -> Settled? {
  claim if is_fixed(figure, known) and result is some(kept) { kept.written == figure.written }
  claim if solved is some(value) { result is some(kept) and identical(kept.value, value) }
  claim if solved is some(value) and is_within_rounding_if_fixed(figure, known, value) {
    result is some(kept) and number.is_rounding(kept.written, value)
  }

  claim if solved is not none and result is some(kept) and not is_fixed(figure, known) {
    limit.are_met(limits, kept.written)
  }

  typed = figure.number else {
    value = solved else return none
    if is_fixed(figure, known) { panic("a locked blank is a mistake, and no blank is held") }
    places = known.settled?.places else number.usual_places(value)
    return Settled { written: limit.write(value, places, had_sign(known), limits), value, places }
  }

  was = unchanged(figure, known)
    else Settled { written: figure.written, value: typed.value, places: typed.places }
  value = solved else was.value
  is_still_right = typed.stands_for(value) and limit.are_met(limits, figure.written)
  if is_fixed(figure, known) or is_still_right { return Settled { ..was, value } }

  Settled { ..was, written: limit.write(value, was.places, typed.has_sign, limits), value }
}
