// Says whether straight formulas have a solution inside some bounds, by the simplex method. That
// shares nothing with the solver, and can't miss a solution, so tests can judge the solver by it.

// The figures, each times its factor, add up to the total.
pub data Row { factors: List<F64>, total: F64 }

pub data Bounds { low: F64, high: F64 }

// The least that the rows can be off by, all told.
pub fn least_error(rows: [Row], bounds: [Bounds]) -> F64 {
  // The variables are how far each figure is above its low bound and below its high one, and then
  // how far each row is under and over. The last column is the value of the line's basic variable.
  first_error = 2 * bounds.size
  last = first_error + 2 * rows.size
  var lines = List<List<F64>>(), basic = List<Int>()
  for figure, bound in bounds {
    var line = List.filled(last + 1, 0.0)
    (line[figure], line[bounds.size + figure], line[last]) = (1.0, 1.0, bound.high - bound.low)
    lines.push(line)
    basic.push(bounds.size + figure)
  }

  for at, row in rows {
    var line = List.filled(last + 1, 0.0)
    under = first_error + 2 * at
    (line[under], line[under + 1], line[last]) = (1.0, -1.0, row.total)
    for figure, factor in row.factors {
      line[figure] = factor
      line[last] -= factor * bounds[figure].low
    }

    is_over = line[last] < 0.0
    lines.push(if is_over { line.map(entry => -entry) } else { line })
    basic.push(if is_over { under + 1 } else { under })
  }

  // Taking the first variable that helps, and the first that it displaces, never goes in circles.
  loop {
    var errors = List.filled_by(last + 1, at => if first_error <= at < last { -1.0 } else { 0.0 })
    for at, line in lines {
      if basic[at] >= first_error { add_multiple(edit errors, line, 1.0) }
    }

    entering = errors[..last].find_where(gain => gain > 1e-9) else return errors[last]
    leaving = List
        .filled_by(lines.size, at => at)
        .filter(at => lines[at][entering] > 1e-9)
        .min_by(at => (lines[at][last] / lines[at][entering], basic[at]))
      else panic("the error can't go below zero")
    pivot = lines[leaving].map(entry => entry / lines[leaving][entering])
    for edit line in lines { add_multiple(edit line, pivot, -line[entering]) }
    (lines[leaving], basic[leaving]) = (pivot, entering)
  }
}

fn add_multiple(edit line: [F64], other: [F64], factor: F64) {
  for at, entry in other { line[at] += factor * entry }
}

test "the least error is found" {
  sum = Row { factors: [1.0, 1.0], total: 10.0 }
  wide = Bounds { low: 0.0, high: 100.0 }
  expect least_error([], [wide]) == 0.0
  expect least_error([sum, Row { factors: [1.0, -1.0], total: 4.0 }], [wide, wide]) == 0.0
  expect least_error([sum, Row { factors: [1.0, -1.0], total: 14.0 }], [wide, wide]) == 4.0
  expect least_error([sum, Row { ..sum, total: 11.0 }], [wide, wide]) == 1.0
  expect least_error([sum], [Bounds { low: 1.0, high: 2.0 }, Bounds { low: 3.0, high: 5.0 }]) == 3.0
  expect least_error([sum], [Bounds { low: 12.0, high: 12.0 }, wide]) == 2.0
}
