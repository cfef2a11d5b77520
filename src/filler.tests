import big { Nat }
import ./chart { Chart }
import ./language
import ./line { BlockSize }
import ./model
import ./setup { Counted }

// Returns the count of the whole line and of the pairs.
fn count(words: Str, joins: Str, rules: Str, letters: Str, block_size: BlockSize) -> (Nat, Int) {
  require not letters.is_empty()

  supplied = language.read(words, joins, rules, keeps_sequences: each(false, true))
  counted = Counted(supplied, letters, block_size)
  expect counted.chart.pair_count() == compatible_pairs(counted.chart, counted.line, supplied.plan)
  (counted.readings(), counted.chart.pair_count())
}

// Counts the pairs that a finished chart has, by trying every two stretches that touch.
fn compatible_pairs(filled: Chart, line: Line, plan: Plan) -> Int {
  var pairs = 0
  for node in plan.nodes {
    for body in node.bodies {
      first = body.first else continue
      for middle in 0..line.lattice.vertices.size {
        var lefts = 0, rights = 0
        for start in 0..middle { lefts += Int(has(filled, line, plan, first, start, middle)) }
        for end in middle + 1..line.lattice.vertices.size {
          rights += Int(has(filled, line, plan, body.last, middle, end))
        }

        pairs += lefts * rights
      }
    }
  }

  pairs
}

fn has(filled: Chart, line: Line, plan: Plan, label: Int, start: Int, end: Int) -> Bool {
  (first, last) = (line.block_of(start), line.block_of(end))
  tile = filled.tile(Stretch { start: first, width: last - first + 1 }) else return false
  tile.find(label, start % line.block_size, end % line.block_size, plan.pages) is not none
}

test "the bracketings of 70 words are a Catalan number, in blocks of any size" {
  (readings, pairs) = count("a S", "_ + _ -> _", "S -> S S", "a".repeat(70), each(7, 64))
  expect readings.decimal() == "337485502510215975556783793455058624700"
  expect pairs == 71 * 70 * 69 / 6
}

type Small = Int where 1 <= it <= 4

test "the count is the number of the model's readings" (seed: u32, block_size: Small) {
  (drawn, letters) = model.random_case(seed)
  (words, joins, rules) = (drawn.word_list(), drawn.joining_rules(), drawn.grammar_rules())
  (readings, _) = count(words, joins, rules, letters, block_size)
  expect readings.to_u64() == u64(drawn.readings(letters).size)
}
