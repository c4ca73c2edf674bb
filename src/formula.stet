// A brewer's formula, such as `abv = (og - fg) * 131.25`: reading it, and measuring how far it is
// from holding. A formula has no direction, so either side can be any expression.
import random
import scan
import unicode

// The parts of a formula, each after its operands, which it names by position. The last one is the
// left side minus the right side.
pub type Formula {
  nodes: List<Node>,
  // The positions in the recipe of the figures that it uses, each once.
  pub readonly figures: List<Size>,
}

// A minus sign is a node of its own. With no -0.0, formulas that are `==` are the very same.
type Unsigned = F64 where it.bits() >> 63 == 0
type Nonzero = F64 where it != 0.0

type Node =
  | constant(Unsigned)
  | figure(slot: Size)  // a position in `Formula.figures`
  | multiple(slot: Size, times: Nonzero)
  | idle_member(factor: Size)  // one that's at zero, whatever its group's factor is
  | unary(Unary, Size)
  | binary(Binary, Size, Size)

type Unary = same | negate | sqrt | exp | ln | log10
type Binary = add | subtract | multiply | divide | power | min | max

pub data Unreadable { reason: Text }
pub data UnknownFigure { name: Text }

const digits = ascii_set("0123456789.")

// A name can have any character outside ASCII, as in "Hallertau Mittelfrüh".
fn is_in_name(c: Char) -> Bool {
  c is 'a'..='z' | 'A'..='Z' | '0'..='9' | '_' | ' ' | '\t' or Int(c) >= 0x80
}

// Reads a name of one or more words, such as "Crystal 60". It's empty if no name comes next.
pub fn read_name(edit input: scan.Scanner) -> Text {
  if input.skip_to_token() is some(first) and first.is_digit() { return "" }
  input.eat_chars_while(is_in_name).words().list().join(" ")
}

pub fn is_name(text: Str) -> Bool {
  var input = scan.new(text)
  not text.is_empty() and read_name(edit input) == text
}

// `positions` has each figure's position in the recipe, by its `unicode.name_key`.
pub fn parse(text: Str, positions: Map<Text, Size>) -> Formula {
  var parser = Parser { input: scan.new(text), positions }
  parser.equation() catch TooDeep(_) { fail Unreadable { reason: "it's nested too deeply" } }
  Formula { nodes: parser.nodes, figures: parser.figures }
}

type Parser {
  input: scan.Scanner,
  positions: read Map<Text, Size>,
  nodes: List<Node> = [],
  figures: List<Size> = [],
}

fn Parser.add(edit self, node: Node) -> Size {
  @nodes.push(node)
  @nodes.size - 1
}

fn Parser.expected(self, what: Str) -> Unreadable {
  rest = @input.rest.trim()
  place = if rest.is_empty() { "at the end" } else { "before \"{rest}\"" }
  Unreadable { reason: "expected {what} {place}" }
}

fn Parser.skip(edit self, token: Str) {
  if not @input.eat_token(token) { fail @expected("\"{token}\"") }
}

fn Parser.equation(edit self) {
  left = @sum()
  @skip("=")
  right = @sum()
  if @input.skip_to_token() is not none { fail @expected("an operator") }
  _ = @add(:binary(:subtract, left, right))
}

fn Parser.sum(edit self) -> Size {
  var left = @product()
  loop {
    operator: Binary = if @input.eat_token("+") {
      :add
    } else if @input.eat_token("-") {
      :subtract
    } else {
      break
    }

    right = @product()
    left = @add(:binary(operator, left, right))
  }

  left
}

fn Parser.product(edit self) -> Size {
  var left = @factor()
  loop {
    operator: Binary = if @input.eat_token("*") {
      :multiply
    } else if @input.eat_token("/") {
      :divide
    } else {
      break
    }

    right = @factor()
    left = @add(:binary(operator, left, right))
  }

  left
}

// As in mathematics, -2^2 is -4, and 2^3^2 is 2^9.
fn Parser.factor(edit self) -> Size {
  max_depth 500  // This only keeps a damaged file from overflowing the stack.

  if @input.eat_token("-") {
    operand = @factor()
    return @add(:unary(:negate, operand))
  }

  base = @operand()
  if not @input.eat_token("^") { return base }
  exponent = @factor()
  @add(:binary(:power, base, exponent))
}

fn Parser.operand(edit self) -> Size {
  if @input.eat_token("(") {
    inner = @sum()
    @skip(")")
    return inner
  }

  number = @input.eat_word(digits)
  if not number.is_empty() {
    value = number.to_float() else fail Unreadable { reason: "{number} isn't a number" }
    return @add(:constant(value))
  }

  name = read_name(edit @input)
  if name.is_empty() { fail @expected("a number or a name") }
  if @input.eat_token("(") { return @call(name) }

  position = @positions.get(unicode.name_key(name)) else fail UnknownFigure { name }
  slot = slot_of(edit @figures, position)
  @add(:figure(slot))
}

fn slot_of(edit figures: List<Size>, position: Size) -> Size {
  slot = figures.find(position) else figures.size
  if slot == figures.size { figures.push(position) }
  slot
}

fn Parser.call(edit self, name: Str) -> Size {
  first = @sum()
  node: Node = match name.lower_ascii() {
    "sqrt" => :unary(:sqrt, first)
    "exp" => :unary(:exp, first)
    "ln" => :unary(:ln, first)
    "log10" => :unary(:log10, first)
    "min" => :binary(:min, first, @next_argument())
    "max" => :binary(:max, first, @next_argument())
    else => fail Unreadable { reason: "there's no function called {name}" }
  }

  @skip(")")
  @add(node)
}

fn Parser.next_argument(edit self) -> Size {
  @skip(",")
  @sum()
}

// The first and last nodes of its left side, and those of its right.
fn Formula.spans(self) -> List<(Size, Size)> {
  :binary(_, left, right) = @nodes[@nodes.size - 1] else panic("it ends with a difference")
  [(0, left), (left + 1, right)]
}

// The figures on the left of the equals sign, and those on the right.
pub fn Formula.sides(self) -> List<Set<Size>> {
  @spans().map(((first, last)) => {
    Set.of(@nodes[first..last + 1].filter_map(node => match node {
      :figure(slot) | :multiple(slot, _) => some(@figures[slot])
      :idle_member(factor) => some(factor)
      else => none
    }))
  })
}

pub fn Formula.has_on_both_sides(self, figures: Set<Size>) -> Bool {
  @sides().all(side => side.has_any(figures))
}

// Whether each side comes to something else with the other values, unless it's an idle member.
pub fn Formula.differs_on_both_sides(self, values: [F64], others: [F64]) -> Bool {
  (these, those) = (@parts(values), @parts(others))
  @spans().all(((_, last)) => these[last].0 != those[last].0 or @nodes[last] is :idle_member(_))
}

// Spells it out with positions for names.
pub fn Formula.outline(self) -> Text { "{@nodes} {@figures}" }

pub fn Formula.has_kinks(self) -> Bool { @nodes.any(node => node is :binary(:min | :max, _, _)) }

// Returns the formula with each min and max replaced by one of its two sides, at random.
pub fn Formula.without_kinks(self, edit rng: random.Rng) -> Formula {
  var smooth = copy self
  for edit node in smooth.nodes {
    if node is :binary(:min | :max, a, b) {
      node = :unary(:same, if rng.below(2) == 0 { a } else { b })
    }
  }

  smooth
}

// Says that a figure is always `size` times the one at the position `factor`.
pub data Share { factor: Size, size: F64 }

// Returns the formula with each figure that has a share replaced by that multiple of its factor. It
// holds just if this one does, with those multiples for the figures.
pub fn Formula.with_shares(self, shares: [Share?]) -> Formula {
  if @figures.all(figure => shares[figure] is none) { return self }
  var nodes = copy @nodes, figures = List<Size>()
  for edit node in nodes {
    :figure(slot) = node else continue
    node = match shares[@figures[slot]] {
      none => :figure(slot_of(edit figures, @figures[slot]))
      some(share) if share.size == 0.0 => :idle_member(share.factor)
      some(share) => :multiple(slot_of(edit figures, share.factor), share.size)
    }
  }

  Formula { nodes, figures }
}

// Returns the result, and its derivative.
fn Unary.apply(self, x: F64) -> (F64, F64) {
  match self {
    :same => (x, 1.0)
    :negate => (-x, -1.0)
    :sqrt => (x.sqrt(), 0.5 / x.sqrt())
    :exp => (x.exp(), x.exp())
    :ln => (x.ln(), 1.0 / x)
    :log10 => (x.log10(), 1.0 / (x * F64(10).ln()))
  }
}

// Returns the result, and its derivatives by `a` and by `b`.
fn Binary.apply(self, a: F64, b: F64) -> (F64, F64, F64) {
  match self {
    :add => (a + b, 1.0, 1.0)
    :subtract => (a - b, 1.0, -1.0)
    :multiply => (a * b, b, a)
    :divide => (a / b, 1.0 / b, -a / b / b)
    :power => (a.pow(b), b * a.pow(b - 1.0), a.pow(b) * a.ln())
    :min => if a <= b { (a, 1.0, 0.0) } else { (b, 0.0, 1.0) }
    :max => if a >= b { (a, 1.0, 0.0) } else { (b, 0.0, 1.0) }
  }
}

// Whether exact arithmetic couldn't give zero, given which of the operands are zero.
fn Node.is_never_zero(self, is_zero: fn(Size) -> Bool) -> Bool {
  match self {
    :unary(:exp, _) => true
    :binary(:power | :divide, a, _) => not is_zero(a)
    :binary(:multiply, a, b) => not is_zero(a) and not is_zero(b)
    else => false
  }
}

pub data Reading {
  gap: F64,             // the left side minus the right side
  slopes: List<F64>,    // how fast the gap grows with each of `Formula.figures`
  tolerance: F64,       // the largest gap that's put down to the arithmetic's own error
  blur: F64,            // how much of a gap the largest part could swallow
  has_underflow: Bool,  // whether some part was too near zero for an F64
}

pub fn Reading.holds(self) -> Bool { @gap.abs() <= @tolerance }

// Whether the formula would hold by the standard of an earlier reading too, and so doesn't owe it
// to figures that have since gone where the arithmetic can't see the gap.
pub fn Reading.is_as_exact_as(self, earlier: Reading?) -> Bool {
  @gap.abs() + @blur <= max(earlier?.tolerance else 0.0, invisible)
    and (not @has_underflow or (earlier?.has_underflow else false))
}

// A gap that can't show in six places.
const invisible = 1e-7

// An F64 has 16 digits. A long formula is allowed to lose six of them, but only three if the gap
// would otherwise show.
const usual_error = 1e-10
const least_error = 1e-13

// The largest gap that's put down to arithmetic. `size` is the most that any part of the formula
// moves the gap by when it doubles, and `largest` is the largest value of a part.
fn tolerance(size: F64, largest: F64) -> F64 {
  // Beside a division by zero `size` is enormous, and a search can make it so by growing the
  // figures. So a gap that could show in six places passes only if an F64 can hardly do better.
  min(usual_error * size, max(invisible, least_error * largest))
}

// A node's value, and its derivatives by its operands.
type Part = (F64, F64, F64)

// Works out each node, whether or not it has a value.
fn Formula.parts(self, values: [F64]) -> List<Part> {
  var parts = List<Part>()
  parts.reserve(@nodes.size)
  for node in @nodes {
    part = match node {
      :constant(value) => (value, 0.0, 0.0)
      :idle_member(_) => (0.0, 0.0, 0.0)
      :figure(slot) => (values[@figures[slot]], 0.0, 0.0)
      :multiple(slot, times) => (times * values[@figures[slot]], times, 0.0)
      :unary(operator, a) => {
        (value, slope) = operator.apply(parts[a].0)
        (value, slope, 0.0)
      }
      :binary(operator, a, b) => operator.apply(parts[a].0, parts[b].0)
    }

    parts.push(part)
  }

  parts
}

// The operand that it divides by, if any. A logarithm has no value at zero either.
fn Node.divisor(self, parts: [Part]) -> Size? {
  match self {
    :binary(:divide, _, b) => b
    :binary(:power, a, b) if parts[b].0 < 0.0 => a
    :unary(:ln | :log10, a) => a
    else => none
  }
}

pub fn Formula.divides_by_zero(self, values: [F64]) -> Bool { @has_zero_divisor(@parts(values)) }

// The first of the three checks on divisors that answer.stet lists. What's left when equal terms
// cancel is zero too, as in 0.1 + 0.2 - 0.3.
fn Formula.has_zero_divisor(self, parts: [Part]) -> Bool {
  // Most divisors are a figure or a number, which has no terms.
  if not @nodes.any(node => {
    node.divisor(parts) is some(b)
      and (parts[b].0 == 0.0 or @nodes[b] is :unary(_, _) | :binary(_, _, _))
  }) {
    return false
  }

  // For each node, the most that any part of it moves it by when that doubles.
  var sizes = parts.map(part => part.0.abs())
  for at, node in @nodes {
    if node.divisor(parts) is some(b) and parts[b].0.abs() <= tolerance(sizes[b], sizes[b]) {
      return true
    }

    (_, by_first, by_second) = parts[at]
    (first, second) = match node {
      :unary(_, a) => (by_first * sizes[a], 0.0)
      :binary(_, a, b) => (by_first * sizes[a], by_second * sizes[b])
      else => continue
    }

    sizes[at] = max(sizes[at], max(finite_or_zero(first).abs(), finite_or_zero(second).abs()))
  }

  false
}

// A root has no slope at zero, and a power of a negative number has none by its exponent.
fn finite_or_zero(slope: F64) -> F64 {
  if slope.is_finite() { slope } else { 0.0 }
}

// A tiny move of the figures hardly changes a real divisor, but it changes a trace by about its own
// size or more. This part of a divisor lies well between the two.
const most_divisor_change = 0.25

// Whether each divisor is much the same with the other values as with these.
pub fn Formula.keeps_divisors(self, values: [F64], others: [F64]) -> Bool {
  (these, those) = (@parts(values), @parts(others))
  divisors = @nodes.filter_map(node => node.divisor(these))
  divisors.all(at => (those[at].0 - these[at].0).abs() < most_divisor_change * these[at].0.abs())
}

// Measures the formula, given a value for each figure of the recipe. Returns none if some part of
// it has no value, as after a division by zero.
pub fn Formula.measure(self, values: [F64]) -> Reading? {
  parts = @parts(values)
  if not parts.all(part => part.0.is_finite()) or @has_zero_divisor(parts) { return none }

  // The chain rule, from the whole formula down to its figures.
  var weights = List.filled(@nodes.size, 0.0), slopes = List.filled(@figures.size, 0.0)
  weights[@nodes.size - 1] = 1.0
  var size = 0.0, largest = 0.0, has_underflow = false
  for at, node in reverse @nodes {
    weight = finite_or_zero(weights[at])
    (value, by_first, by_second) = parts[at]
    match node {
      :constant(_) | :idle_member(_) => {}
      :figure(slot) => slopes[slot] += weight
      :multiple(slot, _) => slopes[slot] = sum_or_zero(slopes[slot], weight * by_first)
      :unary(_, a) => weights[a] = weight * by_first
      :binary(_, a, b) => (weights[a], weights[b]) = (weight * by_first, weight * by_second)
    }

    if value == 0.0 and node.is_never_zero(operand => parts[operand].0 == 0.0) {
      has_underflow = true
    }

    size = max(size, (weight * value).abs())
    largest = max(largest, value.abs())
  }

  if not size.is_finite() { return none }
  gap = parts[@nodes.size - 1].0
  Reading {
    gap,
    slopes,
    tolerance: tolerance(size, largest),
    blur: F64.epsilon() * largest,
    has_underflow,
  }
}

// Two slopes have cancelled if no more than this part of one is left.
const cancelled = 1e-9

// A factor cancels out of a ratio between its multiples, such as a malt's percentage of the grist.
// The search would take what the arithmetic leaves of that slope for a way to change the ratio.
fn sum_or_zero(a: F64, b: F64) -> F64 {
  if (a + b).abs() < cancelled * a.abs() { 0.0 } else { a + b }
}

pub fn Formula.holds(self, values: [F64]) -> Bool {
  claim if result { not @divides_by_zero(values) }

  @measure(values) is some(reading) and reading.holds()
}
