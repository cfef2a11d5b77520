import ./lattice { Divider }
import ./model

data Outcome { readings: Nat, entries: Int, pairs: Int }

// Batches of one give the threads the most chances to cross.
fn outcome(language: Language, line: Str, threads: agenda.Threads) -> Outcome {
  var divider = Divider()
  lattice = language.divide(line, edit divider)
  filled = parse(lattice, language, Pace { threads, min_batch: 1 })
  expect filled.pairs == compatible_pairs(filled, language)
  Outcome {
    readings: filled.count(language.grammar.start, Stretch {
      start: 0,
      width: lattice.last_vertex(),
    }),
    entries: filled.entry_count(),
    pairs: filled.pairs,
  }
}

// Counts the pairs that a finished chart has, by trying every two stretches that touch.
fn compatible_pairs(filled: Chart, language: Language) -> Int {
  var pairs = 0
  for symbol in language.grammar.symbols {
    :sequence(first, last) = symbol.shape else continue
    for middle in 0..filled.junctions.size {
      lefts = filled.ending_at(middle, first)?.size() else 0
      for end in middle + 1..filled.junctions.size {
        if not filled.count(last, Stretch { start: middle, width: end - middle }).is_zero() {
          pairs += lefts
        }
      }
    }
  }

  pairs
}

fn bracketings() -> Language { language.read("a S", "_ + _ -> _", "S -> S S") }

test "the bracketings of 40 words are a Catalan number, which needs more than 64 bits" {
  found = outcome(bracketings(), "a".repeat(40), each(1, 4))
  expect found.readings.decimal() == "680425371729975800390"
  expect found.pairs == 41 * 40 * 39 / 6
}

test "a line of many clauses has only a few entries for each" {
  rule = each("Text -> Text Clause | Clause", "Text -> Clause Text | Clause")
  clauses = language.read("n N\nv V", "_ + _ -> _", "{rule}\nClause -> N V")
  found = outcome(clauses, "nv".repeat(50), 2)
  expect found.readings.to_u64() == 1 and found.entries == 6 * 50 - 1
}

test "the count is the number of the model's readings" (seed: u32) {
  (plain, line) = model.random_case(seed)
  supplied = language.read(plain.word_list(), plain.joining_rules(), plain.grammar_rules())
  expect outcome(supplied, line, 2).readings.to_u64() == u64(plain.readings(line).size)
}

test "partners that are filed at the same time are combined once, in any order of threads" {
  found = simulate(only: [], () => outcome(bracketings(), "aaaaaa", each(2, 3, 8)))
  expect found == Outcome { readings: Nat.from_u64(42), entries: 36, pairs: 35 }
}

test "any order of threads fills the chart as one thread does" (seed: u32) {
  (plain, line) = model.random_case(seed)
  supplied = language.read(plain.word_list(), plain.joining_rules(), plain.grammar_rules())
  alone = outcome(supplied, line, 1)
  expect simulate(only: [], () => outcome(supplied, line, 3)) == alone
}
