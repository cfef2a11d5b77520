import random { Rng }
import ./model
import ./plain
import ./setup

const verse_words: [u8] = embed "../examples/verses/words.txt"
const verse_joins: [u8] = embed "../examples/verses/joins.txt"
const verse_grammar: [u8] = embed "../examples/verses/grammar.txt"
const verse_text: [u8] = embed "../examples/verses/text.txt"

port Paper {
  add(text: [u8])
}

locked type Sheet { text: List<u8> = [] }

Sheet is Paper {
  fn add(edit self, text: [u8]) { @text.extend(text) }
}

fn answers(supplied: Language, text: Str, settings: Settings) -> Text {
  var sheet = Sheet {}, progress = Progress {}
  with Paper = edit sheet {
    answer(text, supplied, settings, edit progress, piece => Paper.add(piece))
  }

  printed = sheet.text.utf8_lossy()
  expect progress.all_have_readings == not printed.contains("\n  0 readings")
  printed
}

// Tiny blocks and jobs give the threads the most chances to cross.
fn crowded(threads: Threads, block_size: BlockSize = 1, wanted: Wanted = :samples(0)) -> Settings {
  Settings {
    threads,
    wanted,
    shows_stats: true,
    block_size,
    most_blocks_alone: 0,
    job_size: 1,
    bytes_per_thread: 1,
    backlog_per_thread: 0,
    most_ahead: 1,
  }
}

fn bracketings() -> Language {
  language.read("a S", "_ + _ -> _", "S -> S S", keeps_sequences: true)
}

test "the bracketings of 40 words are a Catalan number, which needs more than 64 bits" {
  found = answers(bracketings(), "a".repeat(40), crowded(each(1, 4), each(1, 6)))
  expect found.contains("\n  680425371729975800390 readings\n")
  expect found.ends_with(" {41 * 40 * 39 / 6} pairs combined\n")
}

test "a line of many clauses has only a few entries for each" {
  rule = each("Text -> Text Clause | Clause", "Text -> Clause Text | Clause")
  clauses = language.read("n N\nv V", "_ + _ -> _", "{rule}\nClause -> N V", keeps_sequences: true)
  found = answers(clauses, "nv".repeat(50), crowded(2, 3))
  expect found.contains("\n  1 reading\n") and found.contains(" {6 * 50 - 1} entries")
}

// How many entries and pairs a line's chart has in all.
fn chart_work(words: Str, rules: Str, letters: Str) -> Int {
  supplied = language.read(words, "_ + _ -> _", rules, keeps_sequences: true)
  found =
    answers(supplied, letters, Settings { threads: 1, wanted: :samples(0), shows_stats: true })
  found.lines()[2].words().filter_map(field => field.to_int())[1..].sum()
}

test "a heading adds little to the chart of a long line" {
  (words, letters) = ("n Nom\nv Verb Aux", "nv".repeat(500))
  rules = "Text -> Clause | Text Clause\nClause -> Nom Verb | Nom Aux"
  expect chart_work(words, "Chapter -> Clause Text\n{rules}", letters)
    <= 2 * chart_work(words, rules, letters)
}

const framed_words = "n Nom Voc\nv Verb Aux\no Voc\nc And\nm Mark"

// Returns the rules for a text of clauses that has this name.
fn random_text_rules(name: Str, edit rng: Rng) -> Text {
  ways = [
    "@ -> Clause | @ Clause",
    "@ -> Clause | Clause @",
    "@ -> Clause | @' Clause\n@' -> @",
    "@ -> Clause | Clause @'\n@' -> Clause | Clause @",
    "@ -> Clause | Clause Clause | @ Clause Clause",
  ]

  ways[rng.below(ways.size)].replace("@", name)
}

fn random_clause_rules(edit rng: Rng) -> Text {
  plain_ones = ["Nom Verb | Nom Aux", "Verb | Aux | Nom Clause"][rng.below(2)]
  others = ["", "| Clause Clause And", "| And Text And"][rng.below(3)]
  "Clause -> {plain_ones} {others}\nNames -> Voc | Voc Names"
}

// Puts a drawn phrase, or none, on each side of a category and of its letters.
fn framed(category: Str, letters: Str, edit rng: Rng) -> (Text, Text) {
  phrases = [("", ""), ("Clause", "nv"), ("Voc", "o"), ("Names", "ooo"), ("Voc Clause", "onv")]
  (before, after) = (phrases[rng.below(phrases.size)], phrases[rng.below(phrases.size)])
  bare = if rng.chance(0.5) { "| {category}" } else { "" }
  ("{before.0} {category} {after.0} {bare}", "{before.1}{letters}{after.1}")
}

// Returns a grammar and a line for two texts with phrases around them, and then for the texts
// alone.
fn random_document(seed: u32, clauses: Size) -> ((Text, Text), (Text, Text)) {
  var rng = random.new(seed)
  (first, second) = (random_text_rules("Text", edit rng), random_text_rules("Gloss", edit rng))
  (rules, text) = ("{first}\n{second}\n{random_clause_rules(edit rng)}", "nv".repeat(clauses))
  (part, gloss) = (framed("Text", text, edit rng), framed("Gloss", text, edit rng))
  (
    ("Doc -> A Mark B\nA -> {part.0}\nB -> {gloss.0}\n{rules}", "{part.1}m{gloss.1}"),
    ("Doc -> Text Mark Gloss\n{rules}", "{text}m{text}"),
  )
}

test "whatever stands around a text, its chart is at most a few times the text's own" (seed: u32) {
  set_time_limit(120s)
  (whole, alone) = random_document(seed, 150)
  expect chart_work(framed_words, whole.0, whole.1)
    <= 4 * chart_work(framed_words, alone.0, alone.1)
}

test "whatever stands around a text, it gets the plain version's count and samples" (seed: u32) {
  set_time_limit(120s)
  (rules, letters) = random_document(seed, 70).0
  expected = plain.read(framed_words, "_ + _ -> _", rules).answer(letters, 3, false)
  supplied = language.read(framed_words, "_ + _ -> _", rules)
  settings = Settings { ..crowded(1 + seed % 3, 16, :samples(3)), shows_stats: false }
  expect answers(supplied, letters, settings) == "line 1: {letters}\n{expected}"
  expect not expected.starts_with("  0")
}

fn supplied_by(drawn: model.Language) -> Language { setup.read(drawn, keeps_sequences: true) }

test "the count is the number of the model's readings" (seed: u32) {
  (drawn, letters) = model.random_case(seed)
  expect answers(supplied_by(drawn), letters, crowded(2))
    .contains("\n  {drawn.readings(letters).size} reading")
}

test "partners that are filed at the same time are combined once, in any order of threads" {
  supplied = bracketings()
  found = simulate(only: [], () => answers(supplied, "aaaaaa", crowded(each(2, 3, 8))))
  expect found
    == "line 1: aaaaaa\n  42 readings\n  chart: 7 boundaries, 36 entries, 35 pairs combined\n"
}

test "any order of threads fills the chart as one thread does" (seed: u32) {
  (drawn, letters) = model.random_case(seed)
  supplied = supplied_by(drawn)
  alone = answers(supplied, letters, crowded(1))
  expect simulate(only: [], () => answers(supplied, letters, crowded(3))) == alone
}

test "lines of every kind are answered in order, in any order of threads" {
  set_time_limit(120s)
  (supplied, text) = (bracketings(), "aaaa\n\nb\naa\naaaaaa\naaa\na\naaaaa")
  settings = Settings { ..crowded(3, 2, :samples(2)), most_blocks_alone: 2, job_size: each(1, 12) }
  alone = answers(supplied, text, Settings { threads: 1, wanted: :samples(2), shows_stats: true })
  expect simulate(only: [], () => answers(supplied, text, settings)) == alone
}

test "a failure to print stops every thread" {
  supplied = bracketings()
  simulate(only: [], () => {
    var progress = Progress {}
    expect answer("aaa\naaaa\naa\na", supplied, crowded(3), edit progress, _ => {
      fail io.error("output", :full)
    }) fails io.Error { reason: :full, .. }
  })
}

fn expect_plain_answers(words: Str, joins: Str, rules: Str, text: Str, samples: Size) {
  reference = plain.read(words, joins, rules)
  for shows_stats in [false, true] {
    var expected = ""
    for index, letters in text.lines() {
      expected.add("line {index + 1}: {letters}\n{reference.answer(letters, samples, shows_stats)}")
    }

    supplied = language.read(words, joins, rules, keeps_sequences: shows_stats)
    for block_size in [2, 7, 64] {
      settings = Settings { threads: 2, wanted: :samples(samples), shows_stats, block_size }
      expect answers(supplied, text, settings) == expected
    }
  }
}

test "verses and a paragraph get the plain version's answers" {
  set_time_limit(120s)
  expect_plain_answers(
    verse_words.utf8_lossy(),
    verse_joins.utf8_lossy(),
    verse_grammar.utf8_lossy(),
    verse_text.utf8_lossy(),
    7,
  )
}

test "random languages get the plain version's answers" (seed: u32) {
  var rng = random.new(seed)
  (drawn, letters) = model.random_case(seed)
  others = List.filled_by(3, _ => letters + model.random_line(edit rng))
  text = "{letters}\n{others.join("\n")}"
  expect_plain_answers(drawn.word_list(), drawn.joining_rules(), drawn.grammar_rules(), text, 5)
}

test "counts of several limbs get the plain version's answers" {
  set_time_limit(120s)
  rules = each("S -> S S | A", "S -> A S | S A | A", "S -> T T\nT -> T A | A")
  words = List.filled_by(40, n => "a A{n}").join("\n")
  choices = List.filled_by(40, n => "A{n}").join(" | ")
  expect_plain_answers(words, "_ + _ -> _", "{rules}\nA -> {choices}", "a".repeat(30), 7)
}

test "words and names of more than 16 bytes get the plain version's answers" {
  (word, name) = ("ā".repeat(9), "N".repeat(20))
  rules = "S -> {name} | {name} S"
  expect_plain_answers("{word} {name}\nā {name}", "_ + _ -> _", rules, word.repeat(2), 7)
}

test "grammars and joins that need several pages get the plain version's answers" (seed: u32) {
  set_time_limit(120s)
  (drawn, letters) = model.random_case(seed)
  names = List.filled_by(70, n => "X{n}")
  words = "{names.map(name => "a {name}").join("\n")}\n{drawn.word_list()}\na Y"
  rules = "{drawn.grammar_rules()}\nB -> {names.join(" | ")}\nA -> X3 B | Y B | X69 A | B X0 | Y"
  unused = names.map(name => "a + a -> {name}").join("\n")
  expect_plain_answers(words, "ā + a -> a\n{unused}\n{drawn.joining_rules()}", rules, letters, 5)
}

fn counted(readings: Int) -> Text {
  if readings == 1 { "1 reading" } else { "{readings} readings" }
}

fn expect_ranked(found: Str, expected: [model.Ranked]) {
  lines = found.lines()
  expect lines.size == 2 + 3 * expected.size
  expect lines[1] == "  {counted(expected.sum(each => each.readings))}"
  for index, division in expected {
    [words, cost, tree] = lines[2..].chunk(index, 3) else panic("a division has three lines")
    expect words == "  {index + 1}. {division.words}" and division.trees.has(tree.trim())
    expect cost.trim() == "cost {division.cost}, {counted(division.readings)}"
  }
}

test "each division has the model's place, cost and readings, and one of its cheapest trees" (
  seed: u32,
) {
  (drawn, letters) = model.random_costed_case(seed)
  settings = Settings { threads: 1, wanted: :best(1000), shows_stats: false }
  found = answers(setup.read_with_costs(drawn, false), letters, settings)
  expect_ranked(found, drawn.ranked(letters))

  // The trees are the same with --stats, whose own line is what it is without --best or costs.
  stats = answers(supplied_by(drawn.language), letters, crowded(1)).lines()[2] + "\n"
  shared = crowded(2, 2, :best(1000))
  expect answers(setup.read_with_costs(drawn, true), letters, shared) == found + stats
}

test "costs change no count, sample or size of a chart" (seed: u32) {
  (drawn, letters) = model.random_costed_case(seed)
  expect answers(setup.read_with_costs(drawn, true), letters, crowded(1, 64, :samples(5)))
    == answers(supplied_by(drawn.language), letters, crowded(1, 64, :samples(5)))
}

test "the cheapest divisions are the same in any order of threads" {
  set_time_limit(120s)
  joins = "_ + _ -> _ [2]\naa + aa -> aaaa"
  supplied = language.read("a S\naa S [2]", joins, "S -> S S", true, keeps_costs: true)
  (text, settings) = ("aaaaa\nb\naa\naaaa", crowded(3, 2, :best(3)))
  alone = answers(supplied, text, Settings { threads: 1, wanted: :best(3), shows_stats: true })
  expect simulate(only: [], () => answers(supplied, text, settings)) == alone
}

test "a line with spaces has the model's readings and cheapest divisions" (seed: u32) {
  var rng = random.new(seed)
  (drawn, letters) = model.random_costed_case(seed)
  (supplied, text) = (setup.read_with_costs(drawn, false), model.with_spaces(letters, edit rng))
  readings = drawn.language.readings(text).map(((division, tree)) => "{division.printed()} {tree}")
  settings = Settings { ..crowded(2, 2, :samples(50)), shows_stats: false, keeps_spaces: true }
  lines = answers(supplied, text, settings).lines()
  expect lines[0] == "line 1: {text}" and lines[1].starts_with("  {counted(readings.size)}")

  shown = Set.of(lines[2..].chunks(2).map(pair => "{pair[0].split_text(". ")[1]} {pair[1].trim()}"))
  expect shown.size == min(readings.size, 50) and shown.all(sample => readings.has(sample))
  if not readings.is_empty() {
    expect_ranked(
      answers(supplied, text, Settings { ..settings, wanted: :best(50) }),
      drawn.ranked(text),
    )
  }
}

test "lines with spaces and without are answered alike in any order of threads" {
  set_time_limit(120s)
  supplied = language.read("a S\naa S", "_ + _ -> _", "S -> S S", keeps_sequences: true)
  text = "aa aaa\naaa\na b\na a\naa"
  alone = answers(supplied, text, Settings {
    threads: 1,
    wanted: :samples(2),
    shows_stats: true,
    keeps_spaces: true,
  })

  settings = Settings { ..crowded(3, 2, :samples(2)), most_blocks_alone: 2, keeps_spaces: true }
  expect simulate(only: [], () => answers(supplied, text, settings)) == alone
}
