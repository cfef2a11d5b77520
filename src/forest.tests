import ./chart { Chart }
import ./filler { Filler }
import ./language { Language }
import ./lattice { Divider }
import ./line { BlockSize, Line }
import ./model
import ./priced { Priced }

// Returns the cost and the tree of a line's cheapest reading.
fn cheapest(supplied: Language, letters: Str, block_size: BlockSize) -> (Int, Text) {
  var divider = Divider(), filler = Filler(supplied.plan), tree = List<u8>()
  Priced { lattice, words } = Priced(supplied.divide(letters, edit divider), supplied)
  line = Line(lattice, supplied.plan, block_size)
  chart = Chart.filled_by_agenda(line, supplied.plan, edit filler)
  forest = Forest(Source { chart, line, language: supplied }, words)
  forest.add_tree(edit tree)
  (forest.least_cost(), tree[1..].utf8_lossy())
}

test "the cheapest reading is one of the model's cheapest" (seed: u32) {
  (costed, letters) = model.random_costed_case(seed)
  (words, joins, rules) = (costed.word_list(), costed.joining_rules(), costed.grammar_rules())
  supplied = language.read(words, joins, rules, seed % 2 == 0, keeps_costs: true)
  found = cheapest(supplied, letters, [1, 2, 64][seed % 3])
  all = costed.language.readings(letters).map(((division, tree)) => {
    (costed.of_joins(division) + costed.of_tree(tree), copy tree)
  })

  expect all.has(found) and all.all(each => found.0 <= each.0)
}

test "of equally cheap trees, the earliest right side with the longest last part is taken" {
  rules = "S -> S S S [3] | S A [1] | S S [1]\nA -> S S [1] | S"
  supplied = language.read("a S", "_ + _ -> _", rules, each(false, true), keeps_costs: true)
  expect cheapest(supplied, "aaa", each(1, 64)) == (5, "[S [S a] [A [S a] [S a]]]")
}
