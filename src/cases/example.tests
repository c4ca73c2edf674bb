// The example recipe, as README.md takes a newcomer through it.
import ../helpers/brewer { seen }
import ../helpers/recipes { example }

test "the example balances as it is" { expect seen(example).file == example }
