import random
import ./model
import ./plain

const verse_words: [u8] = embed "../examples/verses/words.txt"
const verse_joins: [u8] = embed "../examples/verses/joins.txt"
const verse_grammar: [u8] = embed "../examples/verses/grammar.txt"
const verse_text: [u8] = embed "../examples/verses/text.txt"

fn expect_plain_answers(words: Str, joins: Str, rules: Str, lines: [Str], samples: Size) {
  supplied = language.read(words, joins, rules)
  expected = plain.read(words, joins, rules)
  for shows_stats in [false, true] {
    settings = Settings { pace: Pace { threads: 2 }, samples, shows_stats }
    for line in lines {
      var answer = ""
      _ = describe(line, supplied, settings, text => answer.add("{text}\n"))
      expect answer == expected.answer(line, samples, shows_stats)
    }
  }
}

test "verses and a paragraph get the plain version's answers" {
  set_time_limit(120s)
  text = verse_text.utf8_lossy()
  expect_plain_answers(
    verse_words.utf8_lossy(),
    verse_joins.utf8_lossy(),
    verse_grammar.utf8_lossy(),
    text.lines(),
    7,
  )
}

test "random languages get the plain version's answers" (seed: u32) {
  var rng = random.new(seed)
  (drawn, line) = model.random_case(seed)
  others = List.filled_by(3, _ => line + model.random_line(edit rng))
  lines = [line[..], others[0], others[1], others[2]]
  expect_plain_answers(drawn.word_list(), drawn.joining_rules(), drawn.grammar_rules(), lines, 5)
}

test "counts of several limbs get the plain version's answers" {
  set_time_limit(120s)
  rules = each("S -> S S | A", "S -> A S | S A | A", "S -> T T\nT -> T A | A")
  words = List.filled_by(40, n => "a A{n}").join("\n")
  choices = List.filled_by(40, n => "A{n}").join(" | ")
  expect_plain_answers(words, "_ + _ -> _", "{rules}\nA -> {choices}", ["a".repeat(30)], 7)
}
