import big { Nat }
import ./chart { Chart }
import ./language
import ./lattice { Divider }
import ./line { BlockSize }
import ./model

// Returns the count of the whole line and of the pairs.
fn count(words: Str, joins: Str, rules: Str, letters: Str, block_size: BlockSize) -> (Nat, Int) {
  require not letters.is_empty()

  supplied = language.read(words, joins, rules, keeps_sequences: each(false, true))
  var divider = Divider(), filler = Filler(supplied.plan)
  line = Line(supplied.divide(letters, edit divider), supplied.plan, block_size)
  chart = Chart.filled_alone(line, supplied.plan, edit filler)
  (chart.readings(line, supplied.plan), chart.pair_count())
}

test "the bracketings of 70 words are a Catalan number, in blocks of any size" {
  (readings, pairs) = count("a S", "_ + _ -> _", "S -> S S", "a".repeat(70), each(7, 64))
  expect readings.decimal() == "337485502510215975556783793455058624700"
  expect pairs == 71 * 70 * 69 / 6
}

type Small = Int where 1 <= it <= 4

test "the count is the number of the model's readings" (seed: u32, block_size: Small) {
  (drawn, letters) = model.random_case(seed)
  (words, joins, rules) = (drawn.word_list(), drawn.joining_rules(), drawn.grammar_rules())
  (readings, _) = count(words, joins, rules, letters, block_size)
  expect readings.to_u64() == u64(drawn.readings(letters).size)
}
