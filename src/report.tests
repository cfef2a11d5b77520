import random
import ./model
import ./plain

const verse_words: [u8] = embed "../examples/verses/words.txt"
const verse_joins: [u8] = embed "../examples/verses/joins.txt"
const verse_grammar: [u8] = embed "../examples/verses/grammar.txt"
const verse_text: [u8] = embed "../examples/verses/text.txt"

fn expect_plain_answers(words: Str, joins: Str, rules: Str, lines: [Str], samples: Size) {
  expected = plain.read(words, joins, rules)
  for shows_stats in [false, true] {
    supplied = language.read(words, joins, rules, keeps_sequences: shows_stats)
    var desk = Desk(supplied)
    for line in lines {
      answer = expected.answer(line, samples, shows_stats)
      for block_size in [2, 7, 64] {
        pace = Pace { threads: 2, min_batch: 1 }
        settings = Settings { pace, samples, shows_stats, block_size }
        var found = List<u8>()
        _ = desk.describe(line, supplied, settings, text => found.extend(text))
        expect found.utf8_lossy() == answer
      }
    }
  }
}

test "verses and a paragraph get the plain version's answers" {
  set_time_limit(120s)
  text = verse_text.utf8_lossy()
  expect_plain_answers(
    verse_words.utf8_lossy(),
    verse_joins.utf8_lossy(),
    verse_grammar.utf8_lossy(),
    text.lines(),
    7,
  )
}

test "random languages get the plain version's answers" (seed: u32) {
  var rng = random.new(seed)
  (drawn, line) = model.random_case(seed)
  others = List.filled_by(3, _ => line + model.random_line(edit rng))
  lines = [line[..], others[0], others[1], others[2]]
  expect_plain_answers(drawn.word_list(), drawn.joining_rules(), drawn.grammar_rules(), lines, 5)
}

test "counts of several limbs get the plain version's answers" {
  set_time_limit(120s)
  rules = each("S -> S S | A", "S -> A S | S A | A", "S -> T T\nT -> T A | A")
  words = List.filled_by(40, n => "a A{n}").join("\n")
  choices = List.filled_by(40, n => "A{n}").join(" | ")
  expect_plain_answers(words, "_ + _ -> _", "{rules}\nA -> {choices}", ["a".repeat(30)], 7)
}
