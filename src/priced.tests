import ./model
import ./setup

fn priced(words: Str, joining_rules: Str, letters: Str) -> Priced {
  supplied = language.read(words, joining_rules, "S -> S S", keeps_costs: true)
  Priced(setup.divide(supplied, letters), supplied)
}

// Lists each path's line of words, with the sum of its tolls.
fn Priced.paths(self) -> List<(Text, Int)> {
  var paths = List.filled(@lattice.vertices.size, List<(Text, Int)>())
  paths[0].push(("", 0))
  for index, word in @words.list {
    for (text, tolls) in copy paths[word.from] {
      paths[@lattice.arcs[index].to].push(
        (text + @words.printed(index).utf8_lossy(), tolls + word.toll)
      )
    }
  }

  paths[@lattice.last_vertex()].sorted()
}

test "a vertex is only copied if the words before it favor different words after it" {
  words = "a S\nb S\nab S\nc S\nd S\ncd S"
  expect priced(words, "_ + _ -> _ [5]\nab + _ -> ab [1]\n_ + d -> d", "abcd").lattice.vertices.size
    == 5

  found = priced(words, "_ + _ -> _ [5]\nab + cd -> abcd [1]", "abcd")
  expect found.lattice.vertices.size == 6
  expect found.paths() == [("a b c d", 15), ("a b cd", 10), ("ab c d", 10), ("ab cd", 1)]
}

test "each of the model's divisions is one path, whose tolls are what its joins cost" (seed: u32) {
  (costed, letters) = model.random_costed_case(seed)
  expected = costed.language.divisions(letters).map(each => (each.printed(), costed.of_joins(each)))
  expect priced(costed.word_list(), costed.joining_rules(), letters).paths() == expected.sorted()
}
