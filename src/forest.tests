import ./language { Language }
import ./line { BlockSize }
import ./model
import ./setup { PricedChart }

// Returns the cost and the tree of a line's cheapest reading.
fn cheapest(supplied: Language, letters: Str, block_size: BlockSize) -> (Int, Text) {
  chart = PricedChart(supplied, letters, block_size)
  forest = chart.forest()
  var tree = List<u8>()
  forest.add_tree(edit tree)
  (forest.least_cost(), tree[1..].utf8_lossy())
}

test "the cheapest reading is one of the model's cheapest" (seed: u32) {
  (costed, letters) = model.random_costed_case(seed)
  supplied = setup.read_with_costs(costed, keeps_sequences: seed % 2 == 0)
  found = cheapest(supplied, letters, [1, 2, 64][seed % 3])
  all = costed.language.readings(letters).map(((division, tree)) => {
    (costed.of_joins(division) + costed.of_tree(tree), copy tree)
  })

  expect all.has(found) and all.all(each => found.0 <= each.0)
}

test "of equally cheap trees, the earliest right side with the longest last part is taken" {
  rules = "S -> S S S [3] | S A [1] | S S [1]\nA -> S S [1] | S"
  supplied = language.read("a S", "_ + _ -> _", rules, each(false, true), keeps_costs: true)
  expect cheapest(supplied, "aaa", each(1, 64)) == (5, "[S [S a] [A [S a] [S a]]]")
}
