// The text of a recipe: finding its figures, formulas, groups and limits, and putting new numbers
// back in.
import scan
import unicode
import xxh
import ./formula { Formula }
import ./limit { Limit }
import ./mistakes { FigureMistake }
import ./number { Number }
import ./own_lines { version_prefix }
import ./statement { Statement }

// A line such as "Pale malt: 4.50 kg".
pub type Figure {
  pub readonly name: Text,
  pub readonly key: Text,        // what saved histories know it by, so its form mustn't change
  pub readonly written: Text,    // the number as it's spelled, or "?"
  pub readonly number: Number?,  // none for "?", which asks the watcher to work it out
  pub readonly is_locked: Bool,
  lead: Text,  // all the text between the previous figure's number and this one
}
  claim identical(@number, number.parse(@written))

// A line such as "abv = (og - fg) * 131.25".
pub data Equation { line_number: Int, text: Text, formula: Formula }

// A line such as "Together: Pale, Munich". The members are positions of figures.
pub data Group { line_number: Int, members: List<Size> }

// A recipe without the watcher's own lines, which line numbers don't count either.
pub data Recipe {
  figures: List<Figure> = [],
  equations: List<Equation> = [],
  groups: List<Group> = [],
  limits: List<Limit> = [],
  mistakes: List<Text> = [],  // a note on each line that can't be used
  version: Text = "",         // from the version line, and empty if there's none
  tail: Text = "",            // all the text after the last figure's number
}

pub fn Recipe.numbers(self) -> List<Text> { @figures.map(figure => figure.written) }
pub fn Recipe.locks(self) -> List<Bool> { @figures.map(figure => figure.is_locked) }
pub fn Recipe.members(self) -> List<List<Size>> { @groups.map(group => group.members) }
pub fn Recipe.formula_texts(self) -> List<Text> { @equations.map(equation => equation.text) }

pub fn Recipe.formula_and_limit_texts(self) -> List<Text> {
  @formula_texts() + @limits.map(each => each.text)
}

// Stands for the formulas, limits, groups and locks, whatever the figures are called.
pub fn Recipe.outline(self) -> Text {
  formulas = @equations.map(equation => equation.formula.outline())
  limits = @limits.map(each => (each.figure, each.side, each.number))
  "{xxh.xxh64("{formulas} {limits} {@members()} {@locks()}")}"
}

// Whether every number in the text is within its limits.
pub fn Recipe.is_within_limits(self) -> Bool {
  claim result == every at, figure in @figures {
    every each in @limits {
      if each.figure == at and figure.number is some(shown) {
        (each.side is :at_most and shown.value <= each.number.value)
          or (each.side is :at_least and shown.value >= each.number.value)
      } else {
        true
      }
    }
  }

  every at in 0..@figures.size { limit.are_met(limit.on(@limits, at), @figures[at].written) }
}

// The positions of the figures that some formula uses.
pub fn Recipe.used_figures(self) -> Set<Size> {
  claim every equation in @equations {
    every at in equation.formula.figures { result.has(at) }
  }

  Set.of(@equations.flat_map(equation => equation.formula.figures))
}

// Those, the groups' members and the figures with limits, but for a "?" that no formula could work
// out.
pub fn Recipe.related_figures(self) -> Set<Size> {
  claim every equation in @equations {
    every at in equation.formula.figures { result.has(at) }
  }

  claim every group in @groups {
    every at in group.members { result.has(at) or @figures[at].number is none }
  }

  claim every each in @limits {
    result.has(each.figure) or @figures[each.figure].number is none
  }

  others = @groups.flat_map(group => group.members) + @limits.map(each => each.figure)
  @used_figures().union(Set.of(others.filter(at => @figures[at].number is not none)))
}

// Whether the two differ in no more than their version lines and the text after the last number.
pub spec fn Recipe.reads_as(self, other: Recipe) -> Bool {
  identical(@figures, other.figures)
    and identical(@equations, other.equations)
    and identical(@groups, other.groups)
    and identical(@limits, other.limits)
    and @mistakes == other.mistakes
}

const byte_order_mark = "\u{feff}"
const number_bytes = ascii_set("0123456789.+-?")
const joiners = "\t,'’/\u{2044}:*×·^+−_"  // and any kind of space or dash

pub fn parse(text: Str) -> Recipe {
  var recipe = Recipe {}
  var versions = List<Str>()
  var statements = List<(Int, Statement)>()
  var line_number = 0
  var input = scan.new(text)
  while not input.is_at_end() {
    // The mark may follow the watcher's lines, and will come first once those move to the end.
    if line_number == 0 and recipe.tail.is_empty() and input.eat(byte_order_mark) {
      recipe.tail.add(byte_order_mark)
    }

    start = input.offset()
    _ = input.eat_until('\n')
    _ = input.eat("\n")
    line = input.text_since(start)
    if own_lines.is_note(line) { continue }
    if own_lines.version_in(line) is some(version) {
      versions.push(version)
      continue
    }

    line_number += 1
    statements.push((line_number, recipe.add_line(line)))
  }

  // Text that was pasted together from several versions is none of them.
  recipe.version = versions.join(" ")
  recipe.add_statements(statements)
  recipe
}

// Adds the line's text, and its figure if it has one. Returns what else it may be.
fn Recipe.add_line(edit self, line: Str) -> Statement {
  var input = scan.new(line)
  name = formula.read_name(edit input)
  if name.is_empty() or not input.eat(":") {
    @tail.add(line)
    return Statement.unlabeled(line)
  }

  _ = input.skip_to_token()
  @tail.add(input.text_since(0))
  after_label = input.rest
  written = input.eat_while(number_bytes)
  value = number.parse(written)
  if (value is none and written != "?") or continues_number(input.rest) {
    @tail.add(after_label)
    return Statement.labeled(line, name, after_label)
  }

  lead = replace(edit @tail, copy input.rest)
  is_locked = says_locked(input.rest)
  @figures.push(Figure { name, key: name.lower_ascii(), written, number: value, is_locked, lead })
  Statement.of_figure(line)
}

// Whether the digits before this are only the start of something like 20,5 or 1 1/2 or 1½ or 2e9.
fn continues_number(rest: Str) -> Bool {
  more = if rest.starts_with("e") or rest.starts_with("E") { rest[1..] } else { rest }
  for c in more.chars {
    match unicode.category(c) {
      :decimal_number | :other_number => return true
      :space_separator | :dash_punctuation => {}
      else => if not joiners.chars.has(c) { return false }
    }
  }

  false
}

const non_letters = ascii_set_where(c => c is not 'a'..='z')

fn says_locked(rest: Str) -> Bool { rest.lower_ascii().split_in(non_letters).has("locked") }

// Reads what the lines say of the figures, which is only possible once all those are known.
fn Recipe.add_statements(edit self, statements: [(Int, Statement)]) {
  var positions = Map<Text, Size>(), repeated = Set<Size>()
  for position, figure in @figures {
    name = unicode.name_key(figure.name)
    if positions.has(name) { repeated.add(position) }
    positions[name] = position
  }

  for (line_number, statement) in statements {
    meaning = statement.meaning(line_number, positions) catch mistake {
      @mistakes.push(mistake.note(line_number))
      continue
    }

    match take meaning {
      :limit(found) => @limits.push(found)
      :formula(parsed) =>
        @equations.push(Equation { line_number, text: statement.text, formula: parsed })
      :group(members) => @groups.push(Group { line_number, members })
      :nothing => {}
    }
  }

  @check_figures(repeated)
}

// A figure has to be clear if a formula, a group or a limit names it. Any other needn't be.
fn Recipe.check_figures(edit self, repeated: Set<Size>) {
  used = @used_figures()
  members = @groups.flat_map(group => group.members)
  for position in used.union(Set.of(members + @limits.map(each => each.figure))) {
    figure = @figures[position]
    if repeated.has(position) { @mistakes.push(FigureMistake.repeated.note(figure.name)) }
    if used.has(position) and figure.is_locked and figure.number is none {
      @mistakes.push(FigureMistake.locked_blank.note(figure.name))
    }

    if members.count(member => member == position) > 1 {
      @mistakes.push(FigureMistake.grouped_twice.note(figure.name))
    }
  }
}

// Returns the same as `text`, once it's sure that this will be read back as it was meant. Anything
// else could change a figure unseen, or have the watcher rewrite its own work without end.
pub fn Recipe.checked_text(self, numbers: [Text], notes: [Text], version: Str) -> Text {
  claim result == @text(numbers, notes, version)
  claim if parse(result) returns reread {
    reread.is_rewrite_of(self, numbers)
      and reread.version == version
      and reread.text(numbers, notes, version) == result
  }

  text = @text(numbers, notes, version)
  reread = parse(text)
  is_sound = reread.is_rewrite_of(self, numbers)
    and reread.version == version
    and reread.text(numbers, notes, version) == text
  if not is_sound { panic("a recipe reads back as it was written") }
  text
}

// Whether this is `model` with these numbers, and the same words up to the last of them.
pub fn Recipe.is_rewrite_of(self, model: Recipe, numbers: [Text]) -> Bool {
  @equations == model.equations
    and @groups == model.groups
    and @limits == model.limits
    and @mistakes == model.mistakes
    and @figures.size == model.figures.size == numbers.size
    and every at in 0..numbers.size { @figures[at].is_rewrite_of(model.figures[at], numbers[at]) }
}

// The limits that new numbers were written to meet are those that the new text has.
pub proof fn rewrite_meets_limits(reread: Recipe, model: Recipe, numbers: [Text]) {
  require reread.is_rewrite_of(model, numbers)

  claim if every at, written in numbers { limit.are_met(limit.on(model.limits, at), written) } {
    reread.is_within_limits()
  }

  prove identical(reread.limits, model.limits)
}

fn Figure.is_rewrite_of(self, model: Figure, written: Str) -> Bool {
  @written == written
    and @name == model.name
    and @key == model.key
    and @is_locked == model.is_locked
    and @lead == model.lead
}

// Returns the recipe's text with these numbers for its figures, and the watcher's lines at the end.
pub fn Recipe.text(self, numbers: [Text], notes: [Text], version: Str) -> Text {
  require numbers.size == @figures.size

  var text = ""
  for position, figure in @figures { text.add("{figure.lead}{numbers[position]}") }
  text.add(@tail)
  if notes.is_empty() and version.is_empty() { return text }

  line_end = if text.contains("\r\n") or text.ends_with("\r") { "\r\n" } else { "\n" }
  if not text.ends_with("\n") { text.add(line_end) }
  if not text.ends_with("\n{line_end}") { text.add(line_end) }
  for note in notes { text.add("{note_line(note)}{line_end}") }
  if not version.is_empty() { text.add("{version_prefix}{version}{line_end}") }
  text
}

// A note on a figure that's called "version" shouldn't look like the version line.
fn note_line(note: Str) -> Text {
  line = "{own_lines.prefix}{note}"
  if line.strip_prefix(version_prefix) is some(rest) {
    "{own_lines.prefix}Version {rest}"
  } else {
    line
  }
}
