// Makes the free members of each group give way as one figure: the factor that they're multiplied
// by.
import ./choice { Candidate }
import ./formula { Share }
import ./solver { Range }

// Returns the figures' candidates with a share for each free member, and then each group's factor.
// `groups` has the positions of the free members.
pub fn tie(groups: [List<Size>], alone: [Candidate]) -> List<Candidate> {
  figures = List.filled_by(alone.size, at => {
    group = groups.find_where(members => members.has(at)) else return alone[at]
    Candidate { ..alone[at], share: Share { factor: alone.size + group, size: alone[at].value } }
  })

  figures + groups.map(members => factor(members, alone))
}

fn factor(members: [Size], alone: [Candidate]) -> Candidate {
  // No member may grow by more than it could alone.
  limits = members.map(at => alone[at].possible.high / alone[at].value.abs())
  Candidate { value: 1.0, possible: Range { low: 0.0, high: limits.min_by(each => each) else 1.0 } }
}

// Replaces each group's free members by its factor, in the place of the one that's kept last.
pub fn turns(keep_order: [Size], candidates: [Candidate]) -> List<Size> {
  Set.of(keep_order.reversed().map(at => candidates[at].share?.factor else at)).keys().reversed()
}
