import ./helpers/formulas { formulas_of }

const names = ["batch", "pale", "crystal", "hops", "minutes", "fg", "og", "abv", "ibu", "srm"]
const positive = Range { low: 0.0, high: 1e9 }

// Solves for the first figure, which begins at `start`.
fn root(text: Str, start: F64) -> Text? {
  solve(formulas_of(names, [text]), [positive], [start], [start])
    .map(values => values[0].to_fixed(6))
}

test "a formula is solved in whichever direction is needed" {
  expect root("batch = 3 * 4", 1.0) == "12.000000"
  expect root("5 = 100 / batch", 1000.0) == "20.000000"
  expect root("0.000125^(batch - 1) = 0.000125^0.05", 1.0) == "1.050000"
  expect root("batch * 7 = 0", 3.0) == "0.000000"
}

test "the root that's nearer the start is found" {
  expect root("(batch - 2) * (batch - 9) = 0", 3.0) == "2.000000"
  expect root("(batch - 2) * (batch - 9) = 0", 8.0) == "9.000000"
}

test "a start that's flat or has no value is left behind" {
  expect root("1 / (batch - 1) = 4", 1.0) == "1.250000"
  expect root("max(batch, 10) = 12", 1.0) == "12.000000"
  expect root("batch^2 = 4", 0.0) == "2.000000"
}

test "there's no solution outside the range, or at infinity" {
  expect root(each("batch = -1", "batch^2 = -1", "1 / batch = 0", "batch = batch + 1"), 5.0) is none
}

// The formulas of Tinseth and Morey, which are among the least linear that brewers use.
fn brewing_formulas() -> List<Formula> {
  formulas_of(names, [
    "og = 1 + (pale * 308 + crystal * 284) * 0.72 / batch / 1000",
    "fg = og - (og - 1) * 0.76",
    "abv = 76.08 * (og - fg) / (1.775 - og) * fg / 0.794",
    "ibu = 1.65 * 0.000125^(og - 1) * (1 - exp(-0.04 * minutes)) / 4.15 * hops * 55 / batch",
    "srm = 1.4922 * ((pale * 3 + crystal * 60) * 8.345 / batch)^0.6859",
  ])
}

fn random_beer(edit rng: random.Rng) -> List<F64> {
  batch = 4.0 + 100.0 * rng.float()
  pale = batch * (0.1 + 0.35 * rng.float())
  crystal = batch * 0.05 * rng.float()
  hops = batch * (0.2 + 5.0 * rng.float())
  minutes = 5.0 + 85.0 * rng.float()
  og = 1.0 + (pale * 308.0 + crystal * 284.0) * 0.72 / batch / 1000.0
  fg = og - (og - 1.0) * 0.76
  abv = 76.08 * (og - fg) / (1.775 - og) * fg / 0.794
  use = 1.65 * F64(0.000125).pow(og - 1.0) * (1.0 - (-0.04 * minutes).exp()) / 4.15
  srm = 1.4922 * ((pale * 3.0 + crystal * 60.0) * 8.345 / batch).pow(0.6859)
  [batch, pale, crystal, hops, minutes, fg, og, abv, use * hops * 55.0 / batch, srm]
}

// Whether the solver finds a solution in ranges that were drawn around one. Each figure is exact,
// rounded or free.
fn finds_planted(formulas: [Formula], seed: u64) -> Bool {
  var rng = random.new(seed)
  planted = random_beer(edit rng)
  start = if seed % 4 == 0 { List.filled(names.size, 1.0) } else { random_beer(edit rng) }
  var ranges = List<Range>()
  for value in planted {
    low = value * (1.0 - 0.002 * rng.float())
    ranges.push(match rng.below(4) {
      0 => Range.only(value)
      1 => Range { low, high: low + value * 0.002 }
      else => positive
    })
  }

  solve(formulas, ranges, start, start) is not none
}

// A miss would be reported to the brewer as a conflict that isn't one.
test "a planted solution isn't missed, whichever figures are exact, rounded or free" {
  formulas = brewing_formulas()
  expect List.filled_by(5000, seed => u64(seed)).filter(seed => not finds_planted(formulas, seed))
    == []
}

test "a solution isn't missed when the batch shrinks tenfold and the boil is free" {
  expect finds_planted(brewing_formulas(), each(14753, 29802, 36058, 110354, 131950, 170647))
}

test "a solution isn't missed when only a trace of crystal malt settles the batch" {
  expect finds_planted(brewing_formulas(), each(661350, 983107, 1614317, 1725775, 1912935))
}

// Each of these is flat or broken somewhere between its start and its solution. The first two
// figures are drawn, and may be below zero if `is_signed`.
table Kinked | text: Str                                      | is_signed: Bool {
  floor      | "max(0, batch / pale - 5)"                     | false
  ceiling    | "min(batch * pale, 30)"                        | false
  band       | "min(max(batch - pale, 10), 12)"               | false
  two_floors | "max(0, batch - 300) + 2 * max(0, pale - 500)" | false
  frost      | "10 - min(batch, 0) * pale"                    | true
  inverse    | "pale / batch"                                 | true
  root       | "sqrt(max(batch, 0)) - min(pale, 0)"           | true
}

fn Kinked.draw(self, edit rng: random.Rng) -> F64 {
  sign = if @is_signed and rng.below(2) == 0 { -1.0 } else { 1.0 }
  sign * F64(10).pow(4.0 * rng.float() - 1.0)
}

fn finds_planted_past_kink(kinked: Kinked, seed: u64) -> Bool {
  var rng = random.new(seed)
  formulas = formulas_of(names, ["{kinked.text} = crystal"])
  planted = [kinked.draw(edit rng), kinked.draw(edit rng), 0.0]
  goal = formulas[0].measure(planted)?.gap else panic("it has a value")
  start = [kinked.draw(edit rng), kinked.draw(edit rng), goal]
  free = if kinked.is_signed { Range { low: -1e9, high: 1e9 } } else { positive }
  var ranges = [free, free, Range.only(goal)]
  if rng.below(3) is 0 | 1 {
    exact = rng.below(2)
    ranges[exact] = Range.only(planted[exact])
  }

  solve(formulas, ranges, start, start) is not none
}

test "a planted solution isn't missed beyond a min, a max or a change of sign" {
  kinked = each(Kinked.all)
  seeds = List.filled_by(1000, seed => u64(seed))
  expect seeds.count(seed => not finds_planted_past_kink(kinked, seed)) == 0
}
