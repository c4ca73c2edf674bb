// Makes the free members of each group give way as one figure: the factor that they're multiplied
// by.
import ./choice { Candidate }
import ./formula { Share }
import ./memory { Amount }
import ./solver { Range }

// Returns the figures' candidates with a share for each free member, and then each group's factor.
// `groups` has the positions of the free members.
pub fn tie(groups: [List<Size>], alone: [Candidate], amounts: [Amount]) -> List<Candidate> {
  figures = List.filled_by(alone.size, at => {
    group = groups.find_where(members => members.has(at)) else return alone[at]
    size = size_of(at, groups[group], amounts) / unit_of(groups[group], amounts)
    Candidate { ..alone[at], share: Share { factor: alone.size + group, size } }
  })

  figures + groups.map(members => factor(members, alone, amounts))
}

fn are_zero(members: [Size], amounts: [Amount]) -> Bool {
  members.all(at => amounts[at].value == 0.0)
}

// The member's part in the proportions of these members.
fn size_of(member: Size, members: [Size], amounts: [Amount]) -> F64 {
  if are_zero(members, amounts) {
    amounts[member].before_zero else 0.0
  } else {
    amounts[member].value
  }
}

// The search takes a figure's value for its scale, and 1 for a sensible one. So a factor is about
// as large as its largest member. It's a power of two, so that dividing by it loses nothing.
fn unit_of(members: [Size], amounts: [Amount]) -> F64 {
  largest = members.map(at => size_of(at, members, amounts).abs()).max_by(size => size) else 0.0
  power = F64.from_bits((largest.bits() >> 52) << 52)
  if power > 0.0 { power } else { 1.0 }
}

fn factor(members: [Size], alone: [Candidate], amounts: [Amount]) -> Candidate {
  unit = unit_of(members, amounts)

  // No member may grow by more than it could alone.
  limits = members.map(at => alone[at].possible.high / (size_of(at, members, amounts) / unit).abs())
  Candidate {
    value: if are_zero(members, amounts) { 0.0 } else { unit },
    possible: Range { low: 0.0, high: limits.min_by(each => each) else 1.0 },
  }
}

// Replaces each group's free members by its factor, in the place of the one that's kept last.
pub fn turns(keep_order: [Size], candidates: [Candidate]) -> List<Size> {
  Set.of(keep_order.reversed().map(at => candidates[at].share?.factor else at)).keys().reversed()
}

// An editor that hasn't reloaded still shows the members' old numbers. Those will do unless the
// group has had new proportions since, and then its free members go on from their replacements.
pub fn with_latest_proportions(
  groups: [List<Size>],
  shown: [Amount],
  replacements: [Amount?],
) -> List<Amount> {
  latest = List.filled_by(shown.size, at => (replacements.get(at) else none) else shown[at])
  outdated = groups.filter(members => {
    members.all(at => replacements.get(at) is some(some(_)))
      and not are_in_proportion(members, shown, latest)
  })

  List.filled_by(shown.size, at => if outdated.any(members => members.has(at)) {
    latest[at]
  } else {
    shown[at]
  })
}

// Whether one set of amounts is the other scaled, but for the arithmetic's own error.
fn are_in_proportion(members: [Size], one: [Amount], other: [Amount]) -> Bool {
  (these, those) = (proportions(members, one), proportions(members, other))
  every at in 0..members.size { (these[at] - those[at]).abs() <= 1e-12 * these[at].abs() }
}

fn proportions(members: [Size], amounts: [Amount]) -> List<F64> {
  sizes = members.map(at => size_of(at, members, amounts))
  total = sizes.sum(size => size.abs())
  sizes.map(size => if size == 0.0 { 0.0 } else { size / total })
}
