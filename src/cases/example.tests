// The example recipe, as README.md takes a newcomer through it.
import ../helpers/brewer { seen }
import ../helpers/recipes { example }

test "the example balances as it is" { expect seen(example).file == example }

test "a larger batch, the old gravity and more bitterness each move the right figures" {
  var brewer = seen(example)
  expect brewer.adjust("20.0", "25.0") == "OG 1.043, FG 1.010, ABV 4.3, IBU 22"
  expect brewer.adjust("1.043", "1.054") == "Pale malt 5.72, FG 1.013, ABV 5.4, IBU 19.8"
  expect brewer.adjust("19.8", "40") == "Cascade 82"
}
