import big { Nat }
import ./language
import ./lattice { Divider }
import ./line { BlockSize }
import ./model

// Fills every tile in order of width, and returns the count of the whole line and of the pairs.
fn count(words: Str, joins: Str, rules: Str, letters: Str, block_size: BlockSize) -> (Nat, Int) {
  require not letters.is_empty()

  supplied = language.read(words, joins, rules)
  sets = supplied.dictionary.category_sets
  plan = Plan(supplied.grammar, supplied.word_category_count, sets, each(false, true))
  var divider = Divider(), filler = Filler(plan), tiles = Map<(Int, Int), Frozen<Tile>>()
  line = Line(supplied.divide(letters, edit divider), plan, block_size)
  for width in 1..=line.block_count() {
    for start in 0..=line.block_count() - width {
      last = start + width - 1
      sources: Sources? = if width == 1 {
        none
      } else {
        Sources {
          first: tiles[(start, start)],
          last: tiles[(last, last)],
          meetings: List
            .filled_by(width - 2, n => Meeting {
              left: tiles[(start, start + 1 + n)],
              right: tiles[(start + 1 + n, last)],
            })
            .filter(meeting => meeting.left.may_meet(meeting.right.value)),
        }
      }

      tiles[(start, last)] = Frozen.of(filler.fill(line, plan, Stretch { start, width }, sources))
    }
  }

  whole = tiles[(0, line.block_count() - 1)]
  found = whole.find(plan.start, 0, line.lattice.last_vertex() % block_size, plan.pages)
  number = if found is some(index) { Nat.from_limbs(whole.number(index)) } else { Nat.zero() }
  (number, tiles.map((_, tile) => tile.pairs).sum())
}

test "the bracketings of 70 words are a Catalan number, in blocks of any size" {
  (readings, pairs) = count("a S", "_ + _ -> _", "S -> S S", "a".repeat(70), each(7, 64))
  expect readings.decimal() == "337485502510215975556783793455058624700"
  expect pairs == 71 * 70 * 69 / 6
}

type Small = Int where 1 <= it <= 4

test "the count is the number of the model's readings" (seed: u32, block_size: Small) {
  (drawn, letters) = model.random_case(seed)
  (words, joins, rules) = (drawn.word_list(), drawn.joining_rules(), drawn.grammar_rules())
  (readings, _) = count(words, joins, rules, letters, block_size)
  expect readings.to_u64() == u64(drawn.readings(letters).size)
}
