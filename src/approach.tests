import random
import ./helpers/formulas { formulas_of }
import ./simplex { Bounds, Row }

const names = ["a", "b", "c", "d", "e"]

test "with straight formulas, the figure comes as near as the simplex method allows" (seed: u64) {
  var rng = random.new(seed), rows = List<Row>()
  solution = names.map(_ => F64(1 + rng.below(20)))
  ranges = solution.map(value => {
    Range { low: max(value - F64(rng.below(20)), 0.0), high: value + F64(rng.below(20)) }
  })

  for _ in 0..=rng.below(4) {
    factors = names.map(_ => F64(rng.below(5) - 2))
    rows.push(Row {
      factors,
      total: List.filled_by(5, at => factors[at] * solution[at]).sum(x => x),
    })
  }

  texts = rows.map(row => {
    terms = List.filled_by(names.size, at => "{row.factors[at]} * {names[at]}")
    "{terms.join(" + ")} = {row.total}"
  })

  formulas = formulas_of(names, texts)
  var start = ranges.map(range => range.low + rng.float() * (range.high - range.low))
  start[0] = each(ranges[0].low, ranges[0].high)
  problem = Problem { formulas, allowed: ranges, start, sources: names.map(_ => :number) }
  values = nearest(problem, :answer, ranges, solution, 0) else panic("there's a nearest")
  expect solver.is_solution(formulas, ranges, values)
  if (start[0] - values[0]).abs() > 1e-5 {
    var nearer = ranges.map(range => Bounds { low: range.low, high: range.high })
    step = values[0] + F64(1e-5).copysign(start[0] - values[0])
    nearer[0] = Bounds { low: min(step, start[0]), high: max(step, start[0]) }
    expect simplex.least_error(rows, nearer) > 1e-9
  }
}
