import ./agenda { Pace }
import ./lattice { Divider }
import ./model { Division }
import ./parser

fn spread(count: u64, wanted: Size) -> List<Text> {
  var numbers = List<Text>()
  each_spread(Nat.from_u64(count), wanted, (_, number) => numbers.push(number.decimal()))
  numbers
}

test spread {
  100, 4 => ["0", "25", "50", "75"]
  3, 4   => ["0", "1", "2"]
  0, 4   => []
  9, 0   => []
}

test "no number is picked twice" (count: u8, wanted: u8) {
  expect Set.of(spread(count, wanted)).size == min(count, wanted)
}

fn all_readings(supplied: Language, line: Str) -> List<(Division, Text)> {
  var divider = Divider()
  lattice = supplied.divide(line, edit divider)
  filled = parser.parse(lattice, supplied, Pace { threads: 2, min_batch: 1 })
  var found = List<(Division, Text)>()
  each_spread(
    filled.count(supplied.grammar.start, Stretch { start: 0, width: lattice.last_vertex() }),
    1 << 40,
    (_, number) => {
      sample = reading(filled, lattice, supplied, number)
      words = sample.words.map(word => copy word.0)
      joins =
        sample.words[..words.size - 1].map(word => supplied.dictionary.changes[word.1].spelling())
      found.push((Division { words, joins }, sample.tree))
    },
  )

  found
}

test "the numbers give just the model's readings, each once" (seed: u32) {
  (plain, line) = model.random_case(seed)
  supplied = language.read(plain.word_list(), plain.joining_rules(), plain.grammar_rules())
  found = all_readings(supplied, line)
  expected = plain.readings(line)
  expect found.size == expected.size and Set.of(found) == Set.of(expected)
}
