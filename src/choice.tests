import random
import ./helpers/formulas { formulas_of }

const names = ["a", "b", "c", "d", "e", "f"]

fn free(value: F64) -> Candidate { Candidate { value, possible: Range { low: 0.0, high: 1e6 } } }

fn fixed(value: F64) -> Candidate {
  Candidate { ..free(value), fixed_to: Range { low: value - 0.05, high: value + 0.05 } }
}

fn balanced(text: Str, candidates: [Candidate], keep_order: [Size]) -> Text? {
  values = try balance(formulas_of(names, [text]), candidates, keep_order)
  values.map(value => value.to_fixed(2)).join(" ")
}

test "the last figure that can give way does" {
  candidates = [fixed(12.0), free(5.0), free(5.0), free(1.0)]
  expect balanced("a = b + c", candidates, [0, 1, 2, 3]) == "12.00 5.00 7.00 1.00"
  expect balanced("a = b + c", candidates, [0, 2, 1, 3]) == "12.00 7.00 5.00 1.00"
}

test "a figure that would go below zero is passed over" {
  expect balanced("a = b + c", [fixed(4.0), free(5.0), free(1.0)], [0, 1, 2]) == "4.00 3.00 1.00"
}

test "figures that each can't do it alone share the change" {
  expect balanced("a = b + c", [fixed(3.0), free(5.0), free(5.0)], [0, 1, 2]) == "3.00 1.50 1.50"
}

test "fixed figures can disagree by their rounding, and no more" {
  expect balanced("a = 3 * b", [fixed(1.0), fixed(0.3)], [0, 1]) == "1.00 0.33"
  expect balanced("a = 3 * b", [fixed(1.0), fixed(0.41)], [0, 1]) is none
}

test "a conflict names only what takes part in it" {
  formulas = formulas_of(names, ["e = 2 * a", "c = a + b", "d = 2 * c"])
  candidates = [fixed(1.0), fixed(2.0), free(3.0), fixed(9.0), fixed(2.0)]
  expect conflicts(formulas, candidates) == [Conflict { formulas: [1, 2], figures: [0, 1, 3] }]
}

test "separate conflicts are each named" {
  candidates = [fixed(1.0), fixed(2.0), fixed(3.0), fixed(4.0)]
  expect conflicts(formulas_of(names, ["a = b", "c = d"]), candidates)
    == [Conflict { formulas: [0], figures: [0, 1] }, Conflict { formulas: [1], figures: [2, 3] }]
}

test "no figure is blamed for formulas that contradict each other" {
  expect conflicts(formulas_of(names, ["a = b + 1", "a = b + 2"]), [fixed(2.0), free(1.0)])
    == [Conflict { formulas: [0, 1], figures: [] }]
}

fn Candidate.between(take self, low: F64, high: F64, limit: Size = 0) -> Candidate {
  range = Range { low, high }
  Candidate { ..self, bounds: @bounds + [Bound { limit, range, is_met: range.has(@value) }] }
}

test "a figure gives way within its limits, or is passed over" {
  (b, c) = (free(5.0), free(5.0).between(4.0, 7.0))
  expect balanced("a = b + c", [fixed(12.0), b, c], [0, 1, 2]) == "12.00 5.00 7.00"
  expect balanced("a = b + c", [fixed(13.0), b, c], [0, 1, 2]) == "13.00 8.00 5.00"
  expect balanced("a = b + c", [fixed(8.0), b, c], [0, 1, 2]) == "8.00 3.00 5.00"
}

test "a figure that's beyond a limit is brought back to it, and the others give way in turn" {
  candidates = [free(10.0).between(0.0, 8.0), free(5.0), free(5.0)]
  expect balanced("a = b + c", candidates, each([0, 1, 2], [1, 2, 0])) == "8.00 5.00 3.00"
  expect balanced("a = b + c", candidates, [2, 0, 1]) == "8.00 3.00 5.00"
}

test "a fixed figure's number has to meet its limits, though its rounding needn't" {
  expect balanced("a = 5.04", [fixed(5.0).between(0.0, 5.0)], [0]) == "5.04"
  expect balanced("a = a", [fixed(5.0).between(0.0, 4.99)], [0]) is none
}

test "a conflict has just the limits that it needs" {
  b = free(1.0).between(0.5, 9.0, 0).between(0.0, 2.0, 1)
  formulas = formulas_of(names, ["a = b + c", "d = c"])
  expect conflicts(formulas, [fixed(6.0), b, fixed(1.0), free(1.0).between(0.0, 9.0, 2)])
    == [Conflict { formulas: [0], limits: [1], figures: [0, 2] }]
  expect conflicts(formulas, [fixed(1.0), b, fixed(6.0), free(1.0)])
    == [Conflict { formulas: [0], figures: [0, 2] }]
}

test "a limit can conflict with no more than its figure, or another limit" {
  crossed = free(1.0).between(3.0, 9.0, 1).between(0.0, 2.0, 2)
  expect conflicts([], [fixed(6.0).between(0.0, 5.0, 0), crossed])
    == [Conflict { limits: [0], figures: [0] }, Conflict { limits: [1, 2], figures: [] }]
}

// The figure f is the factor of the only group.
const factor = Candidate { ..free(1.0), group: 0 }

fn member(value: F64) -> Candidate {
  Candidate { ..free(value), share: Share { factor: 5, size: value } }
}

test "a group is only blamed for a conflict that needs it" {
  candidates = [fixed(12.0), member(1.0), member(3.0), fixed(4.0), free(7.0), factor]
  formulas = formulas_of(names, ["a = b + c", "d = b", "e = c"])
  expect conflicts(formulas, candidates)
    == [Conflict { formulas: [0, 1], figures: [0, 3], groups: [0] }]
  expect conflicts(formulas_of(names, ["a = b + 9", "a = b + c", "d = b"]), candidates)
    == [Conflict { formulas: [0, 2], figures: [0, 3] }]
}

test "one group can take part in two conflicts" {
  candidates = [fixed(2.0), member(1.0), member(3.0), fixed(4.0), member(7.0), factor]
  expect conflicts(formulas_of(names, ["a = c / b", "d = e / b"]), candidates) == [
    Conflict { formulas: [0], figures: [0], groups: [0] },
    Conflict { formulas: [1], figures: [3], groups: [0] },
  ]
}

test "a blank needs formulas that settle it" {
  candidates = names.map(_ => free(1.0))
  formulas = formulas_of(names, ["a = b + c", "d = 2 * a", "e + f = 0"])
  expect undetermined(formulas, candidates, [3.0, 1.0, 2.0, 6.0, 0.0, 0.0], [1, 2, 3, 4, 5])
    == [1, 2]
}

test "limits can settle blanks" {
  candidates = [free(1.0).between(0.0, 4.0), free(1.0).between(0.0, 6.0)]
  expect undetermined(formulas_of(names, ["a + b = 10"]), candidates, [4.0, 6.0], [0, 1]) == []
  expect undetermined(formulas_of(names, ["a + b = 9"]), candidates, [4.0, 5.0], [0, 1]) == [0, 1]
}

test "a blank is settled even if it comes to a trace above zero" {
  candidates = [free(1.0), free(1.0), free(1.0)]
  expect undetermined(
    formulas_of(names, ["a = b + c"]),
    candidates,
    [40.0, 39.999999996, 4e-9],
    [2],
  ) == []
}

// The rank of some rows, counting only the columns that are marked, in exact arithmetic.
fn rank(rows: [List<Int>], is_counted: [Bool]) -> Int {
  var left = copy rows, found = 0
  for column, counts in is_counted {
    if not counts { continue }
    pivot = left.remove(left.find_where(row => row[column] != 0) else continue)
    left = left.map(row => {
      List.filled_by(row.size, at => row[at] * pivot[column] - pivot[at] * row[column])
    })

    found += 1
  }

  found
}

// Linear algebra says exactly when straight formulas have a solution. Each row has a factor for
// each figure's move, and ends with what those moves have to add up to.
fn is_solvable(rows: [List<Int>], can_move: [Bool]) -> Bool {
  rank(rows, can_move + [false]) == rank(rows, can_move + [true])
}

test "the figures that move are the ones that linear algebra picks" (seed: u64) {
  var rng = random.new(seed), rows = List<List<Int>>(), texts = List<Text>()
  for _ in 0..=rng.below(4) {
    row = List.filled_by(names.size + 1, _ => if rng.below(2) == 0 { 0 } else { rng.below(7) - 3 })
    terms = List.filled_by(names.size, at => "{row[at]} * ({names[at]} - 10)")
    texts.push("{terms.join(" + ")} = {row[names.size]}")
    rows.push(row)
  }

  var keep_order = List<Size>.filled_by(names.size, at => at)
  rng.shuffle(edit keep_order)
  var can_move = List.filled(names.size, true)
  for figure in keep_order {
    can_move[figure] = false
    can_move[figure] = not is_solvable(rows, can_move)
  }

  candidates = names.map(_ => Candidate { value: 10.0, possible: Range { low: -1e6, high: 1e6 } })
  moved =
    balance(formulas_of(names, texts), candidates, keep_order).map(all => all.map(v => v != 10.0))
  expect moved == if is_solvable(rows, can_move) { some(can_move) } else { none }
}
