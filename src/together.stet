// Makes the free members of each group give way as one figure: the factor that they're multiplied
// by.
import ./choice { Bound, Candidate }
import ./formula { Formula, Share }
import ./memory { Amount }
import ./solver { Range }

// Does what `choice.balance` does, but keeps the members of each group in proportion. Here and
// below, `groups` has the positions of the free members, and `alone` has a candidate for each
// figure.
pub fn balance(
  formulas: [Formula],
  groups: [List<Size>],
  alone: [Candidate],
  amounts: [Amount],
  keep_order: [Size],
) -> List<F64>? {
  claim if result is some(values) { formulas.all(formula => formula.holds(values)) }
  claim if result is some(values) {
    values.size == alone.size and every at, value in values {
      alone[at].may_be(value) or any members in groups { members.has(at) }
    }
  }

  claim if result is some(values) { are_scaled(groups, amounts, values) }
  claim if result is not none {
    every candidate in alone { not candidate.is_fixed_beyond_limit() }
  }

  candidates = tie(groups, alone, amounts)
  shares = candidates.map(candidate => candidate.share)
  tied = formulas.map(formula => formula.with_shares(shares))
  solution = try choice.balance(tied, candidates, turns(keep_order, candidates))
  prove every group in 0..groups.size {
    candidates[alone.size + group].may_be(solution[alone.size + group])
  }

  prove every group in 0..groups.size { solution[alone.size + group] >= 0.0 }
  values = List.filled_by(alone.size, at => {
    if shares[at] is some(share) { share.size * solution[share.factor] } else { solution[at] }
  })

  if not formulas.all(formula => formula.holds(values)) {
    panic("a formula holds if it does with its shares")
  }

  values
}

// Whether each group's members have been multiplied by one factor, which isn't negative.
pub spec fn are_scaled(groups: [List<Size>], amounts: [Amount], values: [F64]) -> Bool {
  every group, members in groups {
    any factor: F64 {
      factor >= 0.0 and every at, value in values {
        if groups.find_where(each => each.has(at)) == group {
          identical(value, size_of(at, members, amounts) / unit_of(members, amounts) * factor)
        }
      }
    }
  }
}

// Returns the figures' candidates with a share for each free member, and then each group's factor.
pub fn tie(groups: [List<Size>], alone: [Candidate], amounts: [Amount]) -> List<Candidate> {
  figures = List.filled_by(alone.size, at => {
    group = groups.find_where(members => members.has(at))
      else return Candidate { ..alone[at], share: none }
    size = size_of(at, groups[group], amounts) / unit_of(groups[group], amounts)
    Candidate { ..alone[at], share: Share { factor: alone.size + group, size } }
  })

  figures + List.filled_by(groups.size, group => factor(group, groups[group], alone, amounts))
}

fn are_zero(members: [Size], amounts: [Amount]) -> Bool {
  members.all(at => amounts[at].value == 0.0)
}

// The member's part in the proportions of these members.
fn size_of(member: Size, members: [Size], amounts: [Amount]) -> F64 {
  if are_zero(members, amounts) {
    amounts[member].before_zero else 0.0
  } else {
    amounts[member].value
  }
}

// The search takes a figure's value for its scale, and 1 for a sensible one. So a factor is about
// as large as its largest member. It's a power of two, so that dividing by it loses nothing.
fn unit_of(members: [Size], amounts: [Amount]) -> F64 {
  largest = members.map(at => size_of(at, members, amounts).abs()).max_by(size => size) else 0.0
  power = F64.from_bits((largest.bits() >> 52) << 52)
  if power > 0.0 { power } else { 1.0 }
}

fn factor(group: Size, members: [Size], alone: [Candidate], amounts: [Amount]) -> Candidate {
  claim every value: F64 {
    if result.may_be(value) { value >= 0.0 }
  }

  unit = unit_of(members, amounts)

  // No member may grow by more than it could alone.
  highs = members.map(at => alone[at].possible.high / (size_of(at, members, amounts) / unit).abs())
  bounds = members.flat_map(at => {
    size = size_of(at, members, amounts) / unit
    alone[at].bounds.map(bound => Bound { ..bound, range: factors_within(bound, size) })
  })

  Candidate {
    value: if are_zero(members, amounts) { 0.0 } else { unit },
    possible: Range { low: 0.0, high: highs.min_by(each => each) else 1.0 },
    group,
    bounds,
  }
}

// The factors that keep a member of this size within the bound.
fn factors_within(bound: Bound, size: F64) -> Range {
  range = Range { low: bound.range.low - bound.margin, high: bound.range.high + bound.margin }
  if size == 0.0 {
    return if bound.range.has(0.0) { Range.all() } else { Range.empty() }
  }

  // A quotient may have been rounded the wrong way.
  (least, most) = if size > 0.0 { (range.low, range.high) } else { (range.high, range.low) }
  (low, high) = (least / size, most / size)
  Range {
    low: if range.has(size * low) { low } else { low.nextafter(F64.infinity()) },
    high: if range.has(size * high) { high } else { high.nextafter(-F64.infinity()) },
  }
}

// Replaces each group's free members by its factor, in the place of the one that's kept last.
fn turns(keep_order: [Size], candidates: [Candidate]) -> List<Size> {
  Set.of(keep_order.reversed().map(at => candidates[at].share?.factor else at)).keys().reversed()
}

// An editor that hasn't reloaded still shows the members' old numbers. Those will do unless the
// group has had new proportions since, and then its free members go on from their replacements.
pub fn with_latest_proportions(
  groups: [List<Size>],
  shown: [Amount],
  replacements: [Amount?],
) -> List<Amount> {
  latest = List.filled_by(shown.size, at => (replacements.get(at) else none) else shown[at])
  outdated = groups.filter(members => {
    members.all(at => replacements.get(at) is some(some(_)))
      and not are_in_proportion(members, shown, latest)
  })

  List.filled_by(shown.size, at => if outdated.any(members => members.has(at)) {
    latest[at]
  } else {
    shown[at]
  })
}

// Scaling a group disturbs its proportions by less than this, and any edit of his by far more.
const scaling_error = 1e-12

// Whether one set of amounts is the other scaled, but for the arithmetic's own error.
fn are_in_proportion(members: [Size], one: [Amount], other: [Amount]) -> Bool {
  (these, those) = (proportions(members, one), proportions(members, other))
  every at in 0..members.size {
    (these[at] - those[at]).abs() <= scaling_error * these[at].abs()
  }
}

fn proportions(members: [Size], amounts: [Amount]) -> List<F64> {
  sizes = members.map(at => size_of(at, members, amounts))
  total = sizes.sum(size => size.abs())
  sizes.map(size => if size == 0.0 { 0.0 } else { size / total })
}
