import big { Nat }
import ./language { Language }
import ./lattice { Divider }
import ./line { BlockSize }
import ./model

data Outcome { readings: Nat, entries: Int, pairs: Int }

// Blocks and batches of one give the threads the most chances to cross.
fn outcome(
  language: Language,
  letters: Str,
  threads: agenda.Threads,
  block_size: BlockSize = 1,
) -> Outcome {
  require not letters.is_empty()

  var divider = Divider()
  line = Line(language.divide(letters, edit divider), language.plan, block_size)
  filled = parse(line, language.plan, Pace { threads, min_batch: 1 })
  expect filled.pair_count() == compatible_pairs(filled, line, language.plan)
  Outcome {
    readings: filled.readings(line, language.plan),
    entries: filled.entry_count(),
    pairs: filled.pair_count(),
  }
}

// Counts the pairs that a finished chart has, by trying every two stretches that touch.
fn compatible_pairs(filled: Chart, line: Line, plan: Plan) -> Int {
  var pairs = 0
  for node in plan.nodes {
    for body in node.bodies {
      first = body.first else continue
      for middle in 0..line.lattice.vertices.size {
        var lefts = 0, rights = 0
        for start in 0..middle { lefts += Int(has(filled, line, plan, first, start, middle)) }
        for end in middle + 1..line.lattice.vertices.size {
          rights += Int(has(filled, line, plan, body.last, middle, end))
        }

        pairs += lefts * rights
      }
    }
  }

  pairs
}

fn has(filled: Chart, line: Line, plan: Plan, label: Int, start: Int, end: Int) -> Bool {
  (first, last) = (line.block_of(start), line.block_of(end))
  tile = filled.tile(Stretch { start: first, width: last - first + 1 }) else return false
  tile.find(label, start % line.block_size, end % line.block_size, plan.pages) is not none
}

fn bracketings() -> Language {
  language.read("a S", "_ + _ -> _", "S -> S S", keeps_sequences: true)
}

test "the bracketings of 40 words are a Catalan number, which needs more than 64 bits" {
  found = outcome(bracketings(), "a".repeat(40), each(1, 4), each(1, 6))
  expect found.readings.decimal() == "680425371729975800390"
  expect found.pairs == 41 * 40 * 39 / 6
}

test "a line of many clauses has only a few entries for each" {
  rule = each("Text -> Text Clause | Clause", "Text -> Clause Text | Clause")
  clauses = language.read("n N\nv V", "_ + _ -> _", "{rule}\nClause -> N V", keeps_sequences: true)
  found = outcome(clauses, "nv".repeat(50), 2, 3)
  expect found.readings.to_u64() == 1 and found.entries == 6 * 50 - 1
}

test "the count is the number of the model's readings" (seed: u32) {
  (plain, line) = model.random_case(seed)
  supplied = language.read(plain.word_list(), plain.joining_rules(), plain.grammar_rules())
  expect outcome(supplied, line, 2).readings.to_u64() == u64(plain.readings(line).size)
}

test "partners that are filed at the same time are combined once, in any order of threads" {
  found = simulate(only: [], () => outcome(bracketings(), "aaaaaa", each(2, 3, 8)))
  expect found == Outcome { readings: Nat.from_u64(42), entries: 36, pairs: 35 }
}

test "any order of threads fills the chart as one thread does" (seed: u32) {
  (plain, line) = model.random_case(seed)
  supplied = language.read(plain.word_list(), plain.joining_rules(), plain.grammar_rules())
  alone = outcome(supplied, line, 1)
  expect simulate(only: [], () => outcome(supplied, line, 3)) == alone
}
