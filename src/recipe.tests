const tag = "bcdfghjkmnpq"
const old_note = "No number was changed."

fn numbers_in(recipe: Recipe) -> List<Text> { recipe.figures.map(figure => figure.written) }

test "figures and formulas are found among the prose" {
  recipe = parse("""
    Pale ale
    ========
    Brewed: 2027-01-09
    Source: http://example.com/?id=3
      Pale  Malt :  4.50kg  # from the new sack
    # old: 3 = 4
    batch: 20 L (Locked)
    strength: ? unlocked
    strength = pale malt / batch  # roughly
    """)
  expect recipe.mistakes.is_empty()
  expect recipe.figures.map(figure => "{figure.key}|{figure.written}|{figure.is_locked}")
    == ["pale malt|4.50|false", "batch|20|true", "strength|?|false"]
  [equation] = recipe.equations else panic("there's one formula")
  expect equation.line_number == 9 and equation.formula.figures == [2, 0, 1]
}

test "the start of a longer number is never taken for a figure" {
  amount =
    each("20,5", "1 1/2", "1/2", "2e9", "2e-3", "4-5", "4 - 5", "1 000", "1:30", "?.", "lots")
  expect parse("a: {amount} L\na = 1").mistakes
    == ["Line 2 needs a figure with a plain number, such as \"a: 1.5\"."]
}

test "1½ oz isn't a figure of 1" { expect parse("Hops: 1½ oz").figures == [] }

test "a longer number isn't a figure in any typography, and a unit doesn't make it longer" {
  joiner =
    each("", " ", "\u{a0}", "\u{2009}", "\u{202f}", "’", "\u{2044}", "–", " — ", "−", "×", "·", "_")
  expect parse("a: 1{joiner}{each("½", "⅓", "²", "５", "٥", "0,5")} L").figures == []
  expect parse("a: 1{joiner}{each("m²", "°C", "µg", "€", "(60 min)", "Stück")}").numbers() == ["1"]
}

test "a name can be in any case outside ASCII too, and its accents typed either way" {
  (name, spelling) = each(("Äpfel", "äpfel"), ("Солод", "СОЛОД"), ("Früh", "Fru\u{308}h"))
  expect parse("{name}: 2\n{spelling} = 2").mistakes == []
  expect parse("{name}: 2\n{spelling}: 3\n{name} = 2").mistakes.size == 1
}

test "a figure that a formula uses has to be clear, and others needn't be" {
  expect parse("a: 1\nA: 2\na = 1").mistakes == ["A is given more than once."]
  expect parse("a: ? locked\na = 1").mistakes == ["a is locked, so it needs a number."]
  expect parse("step: 1\nstep: 2\nb: ? locked").mistakes.is_empty()
  expect parse("a: 1\na = (1").mistakes
    == ["Can't read the formula on line 2: expected \")\" at the end."]
}

// What may stand beside an equals sign, in a recipe with the figures IBU and Früh hops.
table Side  | text: Str       | is_figure: Bool {
  figure    | "IBU"           | true
  respelled | "FRÜH \t hops"  | true
  unknown   | "pH"            | false
  sum       | "IBU + 1"       | false
  product   | "1.5 * 2 * IBU" | false
  sentence  | "aim for IBU"   | false
  address   | "http://x/?IBU" | false
  nothing   | ""              | false
}

test "a line with a label gets a note just if a figure stands alone beside an equals sign" (
  first: Side,
  others: List<Side>,
  is_spaced: Bool,
  is_above_figures: Bool,
) {
  sides = [first] + others.first_items(2)
  code = sides.map(side => side.text).join(if is_spaced { " = " } else { "=" })
  line = "{each("Tinseth: ", " By Märzen 2 :", "IBU:")}{code}{each("\n", "\r\n", " # IBU = IBU\n")}"
  figures = "IBU: 25\nFrüh hops: 40\n"
  recipe = parse(if is_above_figures { line + figures } else { figures + line })
  expect recipe.numbers() == ["25", "40"] and recipe.equations == []
  if sides.size > 1 and sides.any(side => side.is_figure) {
    at = if is_above_figures { 1 } else { 3 }
    expect recipe.mistakes
      == ["Line {at} has a label before its formula. Remove the label, or begin the line with #."]
  } else {
    expect recipe.mistakes == []
  }
}

const grains = "Pale malt: 5\nMünich: 1\nOats: ?\nRye: 0 locked\n"

test "a group is read in any case and spacing, wherever it stands" {
  line = each(
    "Together: Pale malt, Oats, Münich\n",
    "together:PALE \t MALT ,oats,MÜNICH\r\n",
    "  TOGETHER : Pale malt, Oats, Münich  # Rye, or Oats = 2\n",
  )
  is_above = each(true, false)
  text = if is_above { line + grains } else { grains + line }
  recipe = parse(text)
  expect recipe.groups == [Group { line_number: if is_above { 1 } else { 5 }, members: [0, 2, 1] }]
  expect recipe.mistakes == [] and recipe.equations == []
  expect recipe.text(recipe.numbers(), [], "") == text
}

test "a figure that's called Together is no group, and nor is prose" {
  line = each(
    "Together: 5 kg, Oats",
    "Together: ?",
    "# Together: Oats, Rye",
    "Together Oats, Rye",
    "Mashed together: Oats, Rye",
  )
  recipe = parse(grains + line)
  expect recipe.groups == [] and recipe.mistakes == []
}

test "a Together line that isn't a list of two or more names gets a note" {
  list = each(
    "",
    "Oats",
    "Oats # , Rye",
    "Oats Rye",
    "Oats; Rye",
    "Oats, Rye,",
    "Oats,, Rye",
    "Oats, 2 row",
    "Oats, Rye.",
    "Oats = Rye",
    "20,5",
  )
  expect parse("{grains}Together: {list}").mistakes
    == ["Line 5 needs two or more names with commas between."]
}

test "a member has to be one figure, and be listed once" {
  (lines, note) = each(
    ("Oats, Spelt", "Line 5 needs a figure with a plain number, such as \"Spelt: 1.5\"."),
    ("Oats, Rye\nRYE: 2", "RYE is given more than once."),
    ("Oats, Rye\nRYE: 2\nRye = 1", "RYE is given more than once."),
    ("Oats, oats, OATS", "Oats is listed together more than once."),
    ("Oats, Rye\nTogether: rye, Münich", "Rye is listed together more than once."),
  )
  expect parse("{grains}Together: {lines}").mistakes == [Text(note)]
}

test "a limit is read in any case and spacing, wherever it stands" {
  (line, side, bound) = each(
    ("Pale malt <= 23\n", limit.Side.at_most, 23.0),
    ("PALE \t MALT>=.5\r\n", :at_least, 0.5),
    ("  pale malt <=-2.50# Oats >= 2\n", :at_most, -2.5),
    ("Pale malt\t>=\t+4.  \n", :at_least, 4.0),
  )
  is_above = each(true, false)
  text = if is_above { line + grains } else { grains + line }
  recipe = parse(text)
  expect recipe.limits.map(each => (each.line_number, each.figure, each.side, each.number.value))
    == [(if is_above { 1 } else { 5 }, 0, side, bound)]
  expect recipe.mistakes == [] and recipe.equations == []
  expect recipe.text(recipe.numbers(), [], "") == text
}

test "any other line with <= or >= is a formula that can't be read" {
  (left, right) = each(
    ("Rye ", "<= Oats * 5"),
    ("Rye ", ">= - 2"),
    ("Rye ", ">= ?"),
    ("Rye ", ">="),
    ("Rye ", "< = 2"),
    ("2 * Rye ", "<= 2"),
    ("(Rye) ", "<= 2"),
    ("2 ", "<= Rye"),
  )
  recipe = parse(grains + left + right)
  expect recipe.limits == []
  expect recipe.mistakes == ["Can't read the formula on line 5: expected \"=\" before \"{right}\"."]
  expect parse("<= 2").mistakes[0].starts_with("Can't read the formula on line 1")
}

test "a line that begins as a limit does gets the note on that" {
  line = each(
    "Rye <= 23 kg",
    "Rye >= 20,5",
    "Rye >= 2e3",
    "Rye <= 2 <= 3",
    "Kettle: Rye <= 2",
    "Spelt: 5 <= 2",
    "Rye < 2",
    "Rye\u{a0}≤\u{a0}2",
    "Together: Rye < 2",
  )
  recipe = parse(grains + line)
  expect recipe.limits == [] and recipe.mistakes.size == 1
  expect recipe.mistakes[0].starts_with("Line 5 looks like a limit.")
}

test "a limit in a comment is prose, and so is any other comparison without an equals sign" {
  recipe = parse(grains + each("# Rye <= 2", "Rye < Oats", "2 > Rye", "Spelt: 5 < 6", "- Rye ≤ 2"))
  expect recipe.limits == [] and recipe.mistakes == []
}

table Subject | text: Str      | is_figure: Bool {
  figure      | "Rye"          | true
  respelled   | "PALE \t malt" | true
  accented    | "MÜNICH"       | true
  unknown     | "pH"           | false
  sentence    | "Keep the Rye" | false
  sum         | "Rye + Oats"   | false
  nothing     | ""             | false
}

table Comparison | text: Str | limits_a_figure: Bool {
  at_most        | "<="      | true
  at_least       | ">="      | true
  at_most_sign   | "≤"       | true
  at_least_sign  | "≥"       | true
  below          | "<"       | false
  above          | ">"       | false
}

table Object | text: Str        | has_number: Bool | is_plain: Bool {
  whole      | "18"             | true             | true
  signed     | "-.5"            | true             | true
  with_unit  | "18.5 L"         | true             | false
  with_comma | "20,5"           | true             | false
  with_words | "18: my kettle." | true             | false
  product    | "2 * Oats"       | true             | false
  figure     | "Oats"           | false            | false
  blank      | "?"              | false            | false
  dots       | "..."            | false            | false
}

test "a figure that's compared with a number is limited, or else its line gets the note on that" (
  subject: Subject,
  comparison: Comparison,
  object: Object,
  is_spaced: Bool,
) {
  label = each("", "  ", "Kettle: ", "Rye:")
  code = [subject.text, comparison.text, object.text].join(if is_spaced { " " } else { "" })
  recipe = parse("{grains}{label}{code}{each("", "\r\n", " # Rye < 2\n")}")
  is_meant = subject.is_figure and object.has_number
  is_limit = is_meant and label.is_blank() and comparison.text.ends_with("=") and object.is_plain
  expect recipe.limits.size == if is_limit { 1 } else { 0 }

  // "≤ 18: my kettle." has no number after its colon, so it's no figure.
  expect recipe.figures.size == 4
  expect recipe.mistakes.any(note => note.starts_with("Line 5 looks like a limit."))
    == (is_meant and not is_limit)
  expect recipe.mistakes.size <= 1
}

test "a figure's line gets that note just if it has a limit's sign before any comment" (
  comparison: Comparison,
  object: Object,
  is_comment: Bool,
) {
  line = each("Spelt: 5 ", "Spelt: ? kg", "Spelt: 5 kg locked, Rye ")
  recipe =
    parse("{line}{if is_comment { "# " } else { "" }}{comparison.text}{object.text}\n{grains}")
  expect recipe.figures.size == 5 and recipe.limits == []
  expect recipe.mistakes.map(note => note.starts_with("Line 1 looks like a limit."))
    == if comparison.limits_a_figure and not is_comment { [true] } else { List<Bool>() }
}

test "a limit has to be on one figure, which can have several" {
  expect parse("{grains}Spelt <= 2").mistakes
    == ["Line 5 needs a figure with a plain number, such as \"Spelt: 1.5\"."]
  expect parse("{grains}Rye <= 2\nRYE: 2\nRye >= 0").mistakes == ["RYE is given more than once."]
  expect parse("{grains}Rye <= 2\nRye <= 3\nRye >= 0").limits.size == 3
}

test "the watcher's lines are replaced, and move to the end" {
  recipe = parse("a: 1 kg\n[balance] {old_note}\n[balance] version {tag}\na = 2")
  expect recipe.version == tag and recipe.equations[0].line_number == 2
  expect recipe.text(["2"], [], "") == "a: 2 kg\na = 2"
  expect recipe.text(["1"], ["New"], "xyz")
    == "a: 1 kg\na = 2\n\n[balance] New\n[balance] version xyz\n"
}

test "the version lines of a text that was pasted together become one" {
  recipe = parse("a: 1\n[balance] version {tag}\n[balance] version {tag}b\n")
  rewritten = recipe.checked_text(["1"], [], recipe.version)
  expect rewritten == "a: 1\n\n[balance] version {tag} {tag}b\n"
}

test "a line of his that begins with [balance] is counted, and can be a mistake" {
  expect parse("[balance] malty\n[balance] malt = hops").mistakes[0]
    .starts_with("Can't read the formula on line 2")
}

test "a byte-order mark and CR LF are kept" {
  recipe = parse("\u{feff}a: 1\r\na = 2\r\n")
  expect recipe.mistakes.is_empty()
  expect recipe.text(["2"], [], "v") == "\u{feff}a: 2\r\na = 2\r\n\r\n[balance] version v\r\n"
}

test "a last line that ends in half a CR LF is only rewritten once" {
  rewritten = parse("\r").text([], [], tag)
  expect parse(rewritten).text([], [], tag) == rewritten
}

table Piece | text: Str {
  name      | "a"
  label     | "\nbé: "
  group     | "\nTogether: bé,"
  limit     | "\nbé <="
  colon     | ":"
  digit     | "1"
  point     | "."
  blank     | "?"
  space     | " "
  equals    | "="
  minus     | "-"
  comment   | "#"
  locked    | "locked"
  line_feed | "\n"
  crlf      | "\r\n"
  mark      | "\u{feff}"
}

test "any text is put back as it was, and new numbers read back" (pieces: List<Piece>, end: Text) {
  text = pieces.map(piece => piece.text).join("") + end.replace("[", "(")
  recipe = parse(text)
  expect recipe.text(numbers_in(recipe), [], "") == text

  numbers = List<Text>.filled_by(recipe.figures.size, position => "{position}.5")
  rewritten = recipe.text(numbers, recipe.mistakes, tag)
  reread = parse(rewritten)
  expect numbers_in(reread) == numbers and reread.version == tag
  expect reread.figures.map(f => (f.key, f.is_locked))
    == recipe.figures.map(f => (f.key, f.is_locked))
  expect reread.text(numbers, recipe.mistakes, tag) == rewritten

  // A locked blank has been given a number here, which mends that mistake.
  expect reread.mistakes == recipe.mistakes.filter(note => not note.ends_with("it needs a number."))
}

test "a locked blank that's given a number is no longer a mistake" {
  recipe = parse("1 = a\na:?locked")
  expect recipe.mistakes == ["a is locked, so it needs a number."]
  expect parse(recipe.text(["0.5"], recipe.mistakes, tag)).mistakes == []
}

test "a note on a figure that's called version isn't taken for the version line" {
  recipe = parse("version: 1\nversion: 2\nversion = 2\n")
  rewritten = recipe.text(["1", "2"], recipe.mistakes, "")
  expect rewritten.ends_with("\n[balance] Version is given more than once.\n")
  expect parse(rewritten).version == ""
}

test "a byte-order mark below the watcher's line isn't part of a name" {
  expect parse("[balance] {old_note}\n\u{feff}a: 1\na = 1\n").mistakes == []
}

table Line | text: Str                                | is_his: Bool {
  figure   | "a: 1 kg"                                | true
  blank    | "version : ? locked"                     | true
  formula  | "version = a"                            | true
  prose    | "Tasted good. [balance] 2"               | true
  marked   | "\u{feff}a: 2"                           | true
  empty    | ""                                       | true
  tasting  | " [balance] a: 3"                        | true
  sequel   | "[balance] version v"                    | true
  note     | " [balance] a is given more than once. " | false
  version  | "[balance] version bcdfghjkmnpq"         | false
}

test "his lines are all kept, wherever the watcher's are among them" (
  lines: List<Line>,
  has_crlf: Bool,
) {
  line_end = if has_crlf { "\r\n" } else { "\n" }
  recipe = parse(lines.map(line => "{line.text}{line_end}").join(""))
  his = lines.filter(line => line.is_his).map(line => "{line.text}{line_end}").join("")
  rewritten = recipe.text(numbers_in(recipe), recipe.mistakes, recipe.version)
  footer = rewritten.strip_prefix(his) else panic("his text comes first")
  expect footer.lines().all(line => line.is_empty() or line.starts_with("[balance] "))

  reread = parse(rewritten)
  expect reread.figures == recipe.figures and reread.formula_texts() == recipe.formula_texts()
  expect reread.text(numbers_in(reread), reread.mistakes, reread.version) == rewritten
}

test "the check on a rewritten text notices each kind of difference" {
  model = parse("Ale\na: 1 kg\nb: 2\na = b")
  expect parse("Ale\na: 3 kg\nb: 2\na = b\n").is_rewrite_of(model, ["3", "2"])
  other = each(
    "Ale\na: 1 kg\nb: 2\na = b",
    "Ale\na: 3 kg\nb: 2 locked\na = b",
    "Ale\nA: 3 kg\nb: 2\na = b",
    "Ale\na: 3 g\nb: 2\na = b",
    "Ale\na: 3 kg\nb: 2\na = 2 * b",
    "Ale\na: 3 kg\nb: 2\na = b\na = (",
    "Ale\na: 3 kg\nb: 2\na = b\nc: 1",
    "Ale\na: 3 kg\nb: 2\na = b\nTogether: a, b",
    "Ale\na: 3 kg\nb: 2\na = b\na <= 3",
  )
  expect not parse(other).is_rewrite_of(model, ["3", "2"])
}
