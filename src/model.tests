// A slow and obvious version of the program, and small random languages to try both on. It shares
// no code with the program.
import random { Rng }

// `left` begins the ending and `right` ends the beginning. Each is written as a class, which the
// result repeats.
pub data Rule { ending: Text, beginning: Text, written: Text, left: Text = "", right: Text = "" }

pub data Production { category: Text, parts: List<Text> }
pub data Language { words: List<(Text, Text)>, rules: List<Rule>, productions: List<Production> }

// `joins` has the change between each word and the next, as in `a+i>e`.
pub data Division { words: List<Text>, joins: List<Text> }

const categories = ["S", "A", "B"]

// With only two letters, most lines can be divided in several ways.
fn random_letters(edit rng: Rng, least: Int, most: Int) -> Text {
  List.filled_by(rng.between(least, most), _ => ["a", "ā"][rng.below(2)]).join("")
}

pub fn random_language(edit rng: Rng) -> Language {
  words = List.filled_by(rng.between(3, 6), index => {
    (random_letters(edit rng, 1, 3), copy categories[index % 3])
  })

  var rules = List<Rule>()
  for _ in 0..rng.between(1, 5) {
    (ending, beginning) = (random_letters(edit rng, 0, 1), random_letters(edit rng, 0, 2))
    written = if rng.chance(0.4) { ending + beginning } else { random_letters(edit rng, 0, 2) }
    rules.push(Rule { ending, beginning, written })
  }

  productions = List.filled_by(rng.between(2, 7), index => {
    random_production(edit rng, if index < 2 { 0 } else { rng.below(3) })
  })

  Language { words, rules, productions }
}

// A rule with one part only leads to a later category, so that none goes in a circle.
fn random_production(edit rng: Rng, category: Int) -> Production {
  parts = if category < 2 and rng.chance(0.3) {
    [rng.between(category + 1, 2)][..].map(part => copy categories[part])
  } else {
    List.filled_by([2, 2, 3][rng.below(3)], _ => copy categories[rng.below(3)])
  }

  Production { category: categories[category], parts }
}

pub fn random_line(edit rng: Rng) -> Text { random_letters(edit rng, 1, 5) }

// Puts a space between some of the letters.
pub fn with_spaces(line: Str, edit rng: Rng) -> Text {
  var spaced = ""
  for letter in line.chars {
    if not spaced.is_empty() and rng.chance(0.4) { spaced.push(' ') }
    spaced.push_char(letter)
  }

  spaced
}

// Returns a language whose rules name several letters on each side, and keep some of them. Most
// are made to fit two of its words.
pub fn language_with_long_rules(edit rng: Rng) -> Language {
  words =
    List.filled_by(rng.between(3, 6), _ => (random_letters(edit rng, 1, 4), copy categories[0]))
  rules = List.filled_by(rng.between(2, 6), _ => {
    ending = last_letters(words[rng.below(words.size)].0, rng.below(4))
    beginning = first_letters(words[rng.below(words.size)].0, rng.below(4))
    (kept_end, kept_start) =
      (first_letters(ending, rng.below(4)), last_letters(beginning, rng.below(4)))
    middle = random_letters(edit rng, 0, [0, 1, 4][rng.below(3)])
    Rule { ending, beginning, written: kept_end + middle + kept_start }
  })

  Language { words: Set.of(words).keys(), rules: Set.of(rules).keys(), productions: [] }
}

// Writes some of the letters that the rules repeat as classes.
pub fn Language.with_classes(self, edit rng: Rng) -> Language {
  rules = @rules.map(rule => {
    right = last_letters(rule.beginning.common_suffix(rule.written), rng.below(3))
    rest = rule.written[..rule.written.size - right.size]
    Rule { ..rule, left: first_letters(rule.ending.common_prefix(rest), rng.below(3)), right }
  })

  Language { ..self, rules }
}

fn first_letters(letters: Str, count: Int) -> Text {
  letters.char_list().first_items(count).map(letter => "{letter}").join("")
}

fn last_letters(letters: Str, count: Int) -> Text {
  letters.char_list().last_items(count).map(letter => "{letter}").join("")
}

// Runs a few words together. Now and then it uses a rule that doesn't quite fit them.
pub fn Language.nearly_joined_line(self, edit rng: Rng) -> Text {
  var line = @words[rng.below(@words.size)].0, joins = 0
  for _ in 0..12 {
    (next, rule) = (@words[rng.below(@words.size)].0, @rules[rng.below(@rules.size)])
    if joins == 3 { break }
    if not (line.ends_with(rule.ending) and next.starts_with(rule.beginning)) and rng.chance(0.9) {
      continue
    }

    core = rule.core()
    before = line.strip_suffix(core.ending) else continue
    after = next.strip_prefix(core.beginning) else continue
    longer = before + core.written + after
    if 1 <= longer.char_count() <= 8 { (line, joins) = (longer, joins + 1) }
  }

  line
}

fn shown(letters: Str) -> Str {
  if letters == "" { "_" } else { letters }
}

pub fn Language.word_list(self) -> Text {
  @words.map(((form, category)) => "{form} {category}").join("\n")
}

pub fn Language.joining_rules(self) -> Text { @classes() + @rule_lines() }

// Each class has one sound, which is also its name.
fn Language.classes(self) -> Text {
  sounds = Set.of(@rules.map(rule => copy rule.left) + @rules.map(rule => copy rule.right))
  sounds.filter(sound => sound != "").map(sound => "<{sound}> = {sound}\n").join("")
}

fn Language.rule_lines(self) -> Text { @rules.map(rule => rule.line()).join("\n") }

fn Rule.line(self) -> Text {
  (left, right) = ("<{@left}>".replace("<>", ""), "<{@right}>".replace("<>", ""))
  Rule { ending, beginning, written, .. } = @without_classes()
  "{shown(left + ending)} + {shown(beginning + right)} -> {shown(left + written + right)}"
}

fn Rule.without_classes(self) -> Rule {
  Rule {
    ending: @ending[@left.size..],
    beginning: @beginning[..@beginning.size - @right.size],
    written: @written[@left.size..@written.size - @right.size],
  }
}

pub fn Language.grammar_rules(self) -> Text {
  @productions.map(each => "{each.category} -> {each.parts.join(" ")}").join("\n")
}

// The rule without the letters that it leaves alone.
fn Rule.core(self) -> Rule {
  if @left != "" or @right != "" { return @without_classes().core() }

  for letter in ["a", "ā"] {
    if @ending.strip_prefix(letter) is some(ending)
        and @written.strip_prefix(letter) is some(written) {
      return Rule { ..self, ending, written }.core()
    }
  }

  for letter in ["a", "ā"] {
    if @beginning.strip_suffix(letter) is some(beginning)
        and @written.strip_suffix(letter) is some(written) {
      return Rule { ..self, beginning, written }.core()
    }
  }

  self
}

// Writes words one after another in every way that the rules allow, and keeps those that give the
// line, with a join at each of its spaces.
pub fn Language.divisions(self, line: Str) -> Set<Division> {
  spaces = spaces_in(line)
  @attempts(line).whole.filter(division => spaces.all(space => division.has_join_at(space)))
}

// How many letters there are up to the end of the furthest join that has one at each space before
// it.
pub fn Language.reach(self, line: Str) -> Int {
  var furthest = 0
  for begun in @attempts(line).begun {
    last = begun.placed_joins()[begun.joins.size - 1]
    if spaces_in(line).all(space => space >= last.start or begun.has_join_at(space)) {
      furthest = max(furthest, last.end)
    }
  }

  furthest
}

// The divisions of a line's letters, wherever its spaces are. Those only `begun` end with a join.
data Attempts { whole: Set<Division> = Set(), begun: List<Division> = [] }

fn Language.attempts(self, line: Str) -> Attempts {
  var found = Attempts {}
  for (form, _) in @words {
    @go_on(line.replace(" ", ""), Division { words: [form], joins: [] }, "", "", form, edit found)
  }

  found
}

// How many letters come before each space.
fn spaces_in(line: Str) -> List<Int> {
  var spaces = List<Int>(), letters = 0
  for letter in line.chars {
    if letter == ' ' { spaces.push(letters) } else { letters += 1 }
  }

  spaces
}

// A join writes the line's letters from `start` to `end`, and takes `taken` from its second word.
data PlacedJoin { start: Int, end: Int, taken: Int }

// Works out where the joins stand from their printed changes.
fn Division.placed_joins(self) -> List<PlacedJoin> {
  var placed = List<PlacedJoin>(), last = PlacedJoin { start: 0, end: 0, taken: 0 }
  for index, change in @joins {
    sizes = change.replace("_", "").replace(">", "+").split('+').map(part => part.char_count())
    start = last.end + @words[index].char_count() - last.taken - sizes[0]
    last = PlacedJoin { start, end: start + sizes[2], taken: sizes[1] }
    placed.push(last)
  }

  placed
}

fn Division.has_join_at(self, space: Int) -> Bool {
  @placed_joins().any(join => {
    if join.start < join.end {
      join.start <= space <= join.end
    } else {
      space == join.start and join.taken == 0
    }
  })
}

// The last word so far follows `done`, of which the last join wrote `last_written`, and `kept` is
// what that join left of the word.
fn Language.go_on(
  self,
  line: Str,
  so_far: Division,
  done: Str,
  last_written: Str,
  kept: Str,
  edit found: Attempts,
) {
  if not line.starts_with(done) { return }
  if done + kept == line and last_written + kept != "" { _ = found.whole.add(so_far) }
  last = so_far.words[so_far.words.size - 1]
  for rule in @rules {
    core = rule.core()
    middle = kept.strip_suffix(core.ending) else continue
    if not last.ends_with(rule.ending) or last_written + middle + core.written == "" { continue }
    joins = so_far.joins + ["{shown(core.ending)}+{shown(core.beginning)}>{shown(core.written)}"]
    if line.starts_with(done + middle + core.written) {
      found.begun.push(Division { ..so_far, joins })
    }

    for (next, _) in @words {
      if not next.starts_with(rule.beginning) { continue }
      longer = Division { words: so_far.words + [next], joins }
      @go_on(
        line,
        longer,
        done + middle + core.written,
        core.written,
        next[core.beginning.size..],
        edit found,
      )
    }
  }
}

// Lists every tree of this category over the words, as in `[S [A a] [B ā]]`.
pub fn Language.trees(self, category: Str, words: [Text]) -> Set<Text> {
  var found = Set<Text>()
  if words is [word] and @words.has((word, category)) { _ = found.add("[{category} {word}]") }
  for production in @productions {
    if production.category != category { continue }
    for children in @rows_of_trees(production.parts, words) {
      _ = found.add("[{category} {children}]")
    }
  }

  found
}

fn Language.rows_of_trees(self, parts: [Text], words: [Text]) -> List<Text> {
  if parts is [only] { return @trees(only, words).keys() }

  var rows = List<Text>()
  for cut in 1..words.size {
    firsts = @trees(parts[0], words[..cut])
    if firsts.is_empty() { continue }
    for rest in @rows_of_trees(parts[1..], words[cut..]) {
      for first in firsts { rows.push("{first} {rest}") }
    }
  }

  rows
}

// Whether some run of words is of this category. The smallest tree for one has no category twice on
// its way down, so those `above` needn't be tried.
pub fn Language.can_finish(self, category: Str, above: [Text] = []) -> Bool {
  if @words.any(word => word.1 == category) { return true }
  if above.has(category) { return false }
  @productions.any(each => {
    each.category == category and each.parts.all(part => @can_finish(part, above + [category]))
  })
}

// Lists every division of the line with each of its trees.
pub fn Language.readings(self, line: Str) -> List<(Division, Text)> {
  @divisions(line).keys().flat_map(division => {
    @trees("S", division.words).map(tree => (copy division, copy tree))
  })
}

// Returns a language and a line that has a reading. The model takes exponential time, so the line
// has only a few divisions, of a few words each.
pub fn random_case(seed: u32) -> (Language, Text) {
  var rng = random.new(seed)
  loop {
    language = random_language(edit rng)
    line = random_line(edit rng)
    divisions = language.divisions(line)
    is_small = 2 <= divisions.size <= 40 and divisions.all(each => each.words.size <= 5)
    if is_small and not language.readings(line).is_empty() { return (language, line) }
  }
}

pub fn Division.printed(self) -> Text {
  var text = copy @words[0]
  for index, change in @joins {
    if change != "_+_>_" { text.add(" ({change})") }
    text.add(" {@words[index + 1]}")
  }

  text
}

// A language, and any cost that's written after each of its words, rules and productions.
pub data Costed {
  language: Language,
  words: List<Int?>,
  rules: List<Int?>,
  productions: List<Int?>,
}

// Some cases have no costs, or only low ones, so that there are many ties.
pub fn random_costed_case(seed: u32) -> (Costed, Text) {
  var rng = random.new(~seed)
  (language, line) = random_case(seed)
  (share, most) = ([0.0, 0.5, 1.0][rng.below(3)], [0, 1, 2, 9][rng.below(4)])
  words = random_costs(edit rng, language.words.size, share, most)
  rules = random_costs(edit rng, language.rules.size, share, most)
  productions = random_costs(edit rng, language.productions.size, share, most)
  (Costed { language, words, rules, productions }, line)
}

fn random_costs(edit rng: Rng, count: Int, share: F64, most: Int) -> List<Int?> {
  List.filled_by(count, _ => if rng.chance(share) { some(rng.between(0, most)) } else { none })
}

fn with_costs(file: Str, costs: [Int?]) -> Text {
  var text = ""
  for index, line in file.lines() {
    text.add(if costs[index] is some(cost) { "{line} [{cost}]\n" } else { "{line}\n" })
  }

  text
}

pub fn Costed.word_list(self) -> Text { with_costs(@language.word_list(), @words) }

pub fn Costed.joining_rules(self) -> Text {
  @language.classes() + with_costs(@language.rule_lines(), @rules)
}

pub fn Costed.grammar_rules(self) -> Text { with_costs(@language.grammar_rules(), @productions) }

// Adds up the words and right sides of a printed tree.
pub fn Costed.of_tree(self, tree: Str) -> Int {
  var open = List<Production>(), total = 0
  for field in tree.split(' ') {
    if field.strip_prefix("[") is some(category) {
      if edit open.last() is some(parent) { parent.parts.push(category) }
      open.push(Production { category, parts: [] })
      continue
    }

    for _ in 0..field.count("]") {
      closed = open.pop() else panic("a tree's brackets match")
      total += if closed.parts.is_empty() {
        least_given(@language.words, @words, (field.replace("]", ""), copy closed.category), 1)
      } else {
        least_given(@language.productions, @productions, closed, 0)
      }
    }
  }

  total
}

fn least_given<T: Equal>(items: [T], costs: [Int?], wanted: T, unwritten: Int) -> Int {
  var given = List<Int>()
  for index, item in items {
    if item == wanted { given.push(costs[index] else unwritten) }
  }

  least(given)
}

// Each join costs the least of the rules that fit its two words and make its change.
pub fn Costed.of_joins(self, division: Division) -> Int {
  var total = 0
  for at, change in division.joins {
    var costs = List<Int>()
    for index, rule in @language.rules {
      core = rule.core()
      if change == "{shown(core.ending)}+{shown(core.beginning)}>{shown(core.written)}"
          and division.words[at].ends_with(rule.ending)
          and division.words[at + 1].starts_with(rule.beginning) {
        costs.push(@rules[index] else 0)
      }
    }

    total += least(costs)
  }

  total
}

fn least(costs: [Int]) -> Int {
  costs.min() else panic("a reading only uses what's in the files")
}

// A division's printed words, its number of readings, and those of its trees that cost the least.
pub data Ranked { cost: Int, word_count: Int, words: Text, readings: Int, trees: List<Text> }

// Lists the divisions that have a reading: the cheapest first, then by their number of words, and
// then by the code points of their printed words.
pub fn Costed.ranked(self, line: Str) -> List<Ranked> {
  all = @language.divisions(line).filter_map(division => {
    trees = @language.trees("S", division.words).keys()
    cheapest = try trees.map(tree => @of_tree(tree)).min()
    Ranked {
      cost: cheapest + @of_joins(division),
      word_count: division.words.size,
      words: division.printed(),
      readings: trees.size,
      trees: trees.filter(tree => @of_tree(tree) == cheapest),
    }
  })

  all.sorted_by(each => (each.cost, each.word_count, each.words.char_list().map(c => Int(c))))
}
