import random
import ./lexicon
import ./model { Division }
import ./joins

fn divide(word_list: Str, joining_rules: Str, line: Str) -> (Lattice, Dictionary) {
  require not line.is_empty()

  rules = joins.read(joining_rules).joins
  compiled = Dictionary(lexicon.read(word_list), rules)
  (promising, written) = (Sites.promising(compiled, rules), Sites.written(compiled))
  var divider = Divider(), letters = "", spaces = List<Int>()
  for letter in line.chars {
    if letter == ' ' { spaces.push(letters.size) } else { letters.push_char(letter) }
  }

  lattice = divider.divide(letters, compiled, promising, written, spaces)
  expect divider.divide(letters, compiled, written, written, spaces) == lattice
  (lattice, compiled)
}

// Lists every path through the line's lattice.
fn divisions(word_list: Str, joining_rules: Str, line: Str) -> List<Division> {
  (lattice, compiled) = divide(word_list, joining_rules, line) catch Undividable(_) { return [] }
  var paths = List.filled(lattice.vertices.size, List<Division>())
  paths[0].push(Division { words: [], joins: [] })
  for vertex, from in lattice.vertices {
    leaving = lattice.leaving(vertex)
    expect not paths[vertex].is_empty() and leaving.is_empty() == (vertex == lattice.last_vertex())
    for arc in leaving {
      expect arc.to > vertex
      for path in copy paths[vertex] {
        var longer = path
        longer.words.push(lattice.form(from, arc, compiled).utf8_lossy())
        if arc.to != lattice.last_vertex() {
          longer.joins.push(compiled.changes[arc.join].spelling())
        }

        paths[arc.to].push(longer)
      }
    }
  }

  paths[lattice.last_vertex()]
}

fn spaced(joining_rules: Str, line: Str) -> List<Text> {
  divisions("ca X\niti X\ni X\nti X\nā X", joining_rules, line)
    .map(each => each.words.join(" "))
    .sorted()
}

test "a boundary needs a rule, even where no sound changes" {
  expect spaced("", "iti") == ["iti"]
  expect spaced("i + c -> ic", "iti") == ["iti"]
  expect spaced("a + t -> at", "iti") == ["iti"]
  expect spaced("i + t -> it", "iti") == ["i ti", "iti"]
}

test "a join is undone to find the words" {
  expect spaced("a + i -> e", "ceti") == ["ca iti"]
  expect spaced("a + i -> e", "caiti") == []
  expect spaced("a + i -> e\ni + t -> it", "ceti") == ["ca i ti", "ca iti"]
}

test "a boundary that several rules allow is proposed once" {
  expect spaced("_ + _ -> _\na + t -> at\nca + _ -> ca", "cati") == ["ca ti"]
}

test "a line can't end with a join" { expect spaced("a + _ -> e", "ce") == [] }

test "two joins can't change the same letter" {
  expect spaced("a + i -> e\ni + ā -> yā", "ceyā") == []
}

test "a word that would leave no trace isn't proposed" { expect spaced("ā + ā -> ā", "ā") == ["ā"] }

test "a line that can't be divided says how far the words reach" {
  expect divide("ca X\niti X", "a + i -> e", "cetx") fails Undividable { reached: 2 }
  expect divide("ca X\niti X", "a + i -> e", "cex") fails Undividable { reached: 2 }
  expect divide("ca X\niti X", "a + i -> e", "x") fails Undividable { reached: 0 }
}

test "all that a join writes has to be there, however long it is" {
  expect spaced("a + i -> 123456", "c123456ti") == ["ca iti"]
  expect spaced("a + i -> 123456", "c123457ti") == []
  expect spaced("a + i -> 123456789012345678901234567890", "c1234") == []
}

test "a join's next word can lose its beginning to the join after it" {
  expect spaced("i + ā -> yā\nā + i -> e", "tyeti") == ["ti ā iti"]
}

test "the paths are just the model's divisions, each once" (seed: u32) {
  var rng = random.new(seed)
  for _ in 0..10 {
    language = model.random_language(edit rng)
    line = model.random_line(edit rng)
    found = divisions(language.word_list(), language.joining_rules(), line)
    expected = language.divisions(line)
    expect found.size == expected.size and Set.of(found) == expected
  }
}

// The model can take minutes on an unlucky line, so the seeds are fixed.
test "the paths are the model's when rules are long, and some joins nearly fit" {
  set_time_limit(120s)
  var divided = 0
  for seed in 0..600 {
    var rng = random.new(u32(seed))
    language = model.language_with_long_rules(edit rng)
    line = language.nearly_joined_line(edit rng)
    found = divisions(language.word_list(), language.joining_rules(), line)
    expected = language.divisions(line)
    expect found.size == expected.size and Set.of(found) == expected
    divided += Int(found.any(division => division.words.size > 1))
  }

  expect 300 < divided < 600
}

test "a divider works as before after a long line, which may have no division" {
  rules = joins.read("a + i -> e\ni + c -> ic").joins
  compiled = Dictionary(lexicon.read("ca X\niti X"), rules)
  (promising, written) = (Sites.promising(compiled, rules), Sites.written(compiled))
  (long, pairs) = ("ceti".repeat(most_kept / 4 + 1), most_kept / 4 + 1)
  var divider = Divider()
  short = divider.divide("ceti", compiled, promising, written)
  expect divider.divide(long, compiled, promising, written).arcs.size == 2 * pairs
  expect divider.divide("{long}x", compiled, promising, written) fails Undividable {
    reached: long.size,
  }

  expect divider.divide("ceti", compiled, promising, written) == short
}

test "a space needs a join, and a join needs a rule but no space" {
  expect spaced("i + t -> it", "i ti") == ["i ti"]
  expect spaced("i + t -> it", "iti ti") == ["i ti ti", "iti ti"]
  expect spaced("i + t -> it", "it i") == []
  expect spaced("a + t -> at", "i ti") == []
}

test "a space may stand before, among or after the letters that a join writes, or at them all" {
  expect spaced("a + i -> ey", each("c eyti", "ce yti", "cey ti", "c e y ti")) == ["ca iti"]
  expect spaced("a + i -> ey", "ceyt i") == []
}

test "the letters that a rule leaves alone account for no space" {
  expect spaced("ca + ti -> cayti", each("c ayti", "cayt i")) == []
}

test "a join that writes nothing accounts for a space, unless it takes from its second word" {
  expect spaced("a + i -> i", "c iti") == ["ca iti"]
  expect spaced("a + i -> a", "cati") == ["ca iti"] and spaced("a + i -> a", "ca ti") == []
  expect spaced("a + i -> _", "cti") == ["ca iti"] and spaced("a + i -> _", "c ti") == []
}

test "words may fuse at a space that the join before or after them accounts for" {
  expect spaced("a + i -> e\n_ + i -> _", "ce ti") == ["ca i iti", "ca iti"]
  expect spaced("a + ā -> a\n_ + t -> yt", "ca yti") == ["ca ti", "ca ā ti"]

  // `ce` comes to the same join as `ca i`, but with nothing for the space.
  found = divisions("ca X\nce X\ni X\nāti X", "a + i -> e\n_ + ā -> _", "ce ti")
  expect found.map(each => each.printed()) == ["ca (a+i>e) i (_+ā>_) āti"]
}

test "words reach a join only if each space before it has one" {
  expect divide("ca X\niti X", "_ + _ -> _", "ca i tix") fails Undividable { reached: 2 }
  expect divide("ca X\niti X", "_ + _ -> _", "c aitix") fails Undividable { reached: 0 }
  expect divide("ca X\niti X", "_ + i -> _", "ca tix") fails Undividable { reached: 2 }
}

// Returns whether the line can be divided.
fn expect_as_modeled(language: model.Language, line: Str) -> Bool {
  (words, rules) = (language.word_list(), language.joining_rules())
  (found, expected) = (divisions(words, rules, line), language.divisions(line))
  expect found.size == expected.size and Set.of(found) == expected
  _ = divide(words, rules, line) catch Undividable { reached } {
    expect line.replace(" ", "")[..reached].char_count() == language.reach(line)
    return false
  }

  true
}

test "a line with spaces has the model's divisions, or else its reach" (seed: u32) {
  var rng = random.new(seed)
  (language, line) = model.random_case(seed)
  for _ in 0..5 {
    _ = expect_as_modeled(language, model.with_spaces(line, edit rng))
  }
}

test "a line with spaces has the model's divisions or reach when rules are long" {
  set_time_limit(120s)
  var divided = 0
  for seed in 0..600 {
    var rng = random.new(u32(seed))
    language = model.language_with_long_rules(edit rng)
    letters = language.nearly_joined_line(edit rng)
    line = model.with_spaces(letters, edit rng)
    divided += Int(expect_as_modeled(language, line) and line.has(' '))
  }

  expect 100 < divided < 500
}

test "rules with classes give the model's divisions, with spaces or without" {
  set_time_limit(120s)
  var changed = 0
  for seed in 0..400 {
    var rng = random.new(u32(seed))
    written_out = model.language_with_long_rules(edit rng)
    language = written_out.with_classes(edit rng)
    letters = language.nearly_joined_line(edit rng)
    _ = expect_as_modeled(language, letters)
    _ = expect_as_modeled(language, model.with_spaces(letters, edit rng))
    changed += Int(language.divisions(letters) != written_out.divisions(letters))
  }

  expect changed > 20
}

test "the paths are the model's when its joins are scattered among many pages of others" (
  seed: u32,
) {
  set_time_limit(120s)
  (language, line) = model.random_case(seed)
  var rules = ""
  for index, rule in language.joining_rules().lines() {
    for n in 0..seed % 200 { rules.add("{["a", "q"][index % 2]} + a -> {index}.{n}\n") }
    rules.add("{rule}\n")
  }

  (found, expected) = (divisions(language.word_list(), rules, line), language.divisions(line))
  expect found.size == expected.size and Set.of(found) == expected
}
