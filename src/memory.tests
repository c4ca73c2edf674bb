// Saves each text in turn, after a recipe with a, b and c all 1 has balanced.
fn after(texts: [Str]) -> Memory {
  first = recipe.parse("a: 1\nb: 1\nc: 1")
  one = Settled { written: "1", value: 1.0, places: 0 }
  var memory = Memory {}.after_save(first).after_balance(first, [one, one, one])
  for text in texts { memory = memory.after_save(recipe.parse(text)) }
  memory
}

fn Memory.held(self) -> Text { @figures.filter(k => k.is_held).map(k => k.key).join(" ") }
fn Memory.newest_first(self) -> Text { @figures.sorted_by(k => k.age).map(k => k.key).join(" ") }

test "a figure is typed if its number is new or spelled differently" {
  expect Memory {}.after_save(recipe.parse("a: 1\nb: ?")).held() == "a"
  expect after(["a: 1\nb: 1.0\nc: 1\nd: 1"]).held() == "b d"
  expect after(["c: 1 locked\nMore prose\nB:   1 kg\na: 1"]).held() == ""
}

test "a typed figure that no conflict names is held until another is typed" {
  expect after(["a: 2\nb: 2\nc: 1", "a: 2\nb: 2\nc: 1 locked"]).held() == "a b"
  expect after(["a: 2\nb: 2\nc: 1", "a: 2\nb: ?\nc: 1"]).held() == "a"
  expect after(["a: 2\nb: 2\nc: 1", "a: 2\nb: 3\nc: 1"]).held() == "b"
}

test "a figure that was typed beside a mistake is still held once that's mended" {
  expect after(["a: 2\nb: 1\nc: 1\na = (", "a: 2\nb: 3\nc: 1"]).held() == "a b"
}

test "a figure that was typed below its old line is still held once that's deleted" {
  expect after(["a: 1\na: 2\nb: 1\na = b", "a: 2\nb: 1\na = b"]).held() == "a"
}

test "figures are ordered by when they were typed" {
  expect after([]).newest_first() == "a b c"
  expect after(["a: 1\nb: 1\nc: 2", "a: 1\nb: 2\nc: 2"]).newest_first() == "b c a"
  expect after(["a: ?\nb: 1\nc: 1"]).newest_first() == "b c a"
}

test "saving again leaves the order alone, even of two lines that are alike" {
  twins = "x: 1\na: 2\nx: 1"
  expect after([twins, twins]) == after([twins])
}

test "a new name is only a rename in the position of a name that's gone, with the same number" {
  (text, typed) = each(
    ("x: 1\ny: 1 kg locked\nc: 1\nd: 1", "d"),
    ("x: 1.0\nb: 1\nc: 1", "x"),
    ("x: 1\nb: 1\nc: 1\na: 1", "x"),
    ("b: 1\nc: 1\nx: 1", "x"),
    ("d: 5\nx: 1\nb: 1\nc: 1", "d x"),
  )
  saved = recipe.parse(text)
  expect after([]).after_renames(saved).after_save(saved).held() == typed
}
