// A slow and obvious version of the program, and small random languages to try both on. It shares
// no code with the program.
import random { Rng }

pub data Rule { ending: Text, beginning: Text, written: Text }
pub data Language { words: List<(Text, Text)>, rules: List<Rule> }

// `joins` has the change between each word and the next, as in `a+i>e`.
pub data Division { words: List<Text>, joins: List<Text> }

const categories = ["S", "A", "B"]

// With only two letters, most lines can be divided in several ways.
fn random_letters(edit rng: Rng, least: Int, most: Int) -> Text {
  List.filled_by(rng.between(least, most), _ => ["a", "ā"][rng.below(2)]).join("")
}

pub fn random_language(edit rng: Rng) -> Language {
  words = List.filled_by(rng.between(3, 6), index => {
    (random_letters(edit rng, 1, 3), copy categories[index % 3])
  })

  var rules = List<Rule>()
  for _ in 0..rng.between(1, 5) {
    (ending, beginning) = (random_letters(edit rng, 0, 1), random_letters(edit rng, 0, 2))
    written = if rng.chance(0.4) { ending + beginning } else { random_letters(edit rng, 0, 2) }
    rules.push(Rule { ending, beginning, written })
  }

  Language { words, rules }
}

pub fn random_line(edit rng: Rng) -> Text { random_letters(edit rng, 1, 5) }

fn shown(letters: Str) -> Str {
  if letters == "" { "_" } else { letters }
}

pub fn Language.word_list(self) -> Text {
  @words.map(((form, category)) => "{form} {category}").join("\n")
}

pub fn Language.joining_rules(self) -> Text {
  @rules.map(r => "{shown(r.ending)} + {shown(r.beginning)} -> {shown(r.written)}").join("\n")
}

// The rule without the letters that it leaves alone.
fn Rule.core(self) -> Rule {
  for letter in ["a", "ā"] {
    if @ending.strip_prefix(letter) is some(ending)
        and @written.strip_prefix(letter) is some(written) {
      return Rule { ..self, ending, written }.core()
    }
  }

  for letter in ["a", "ā"] {
    if @beginning.strip_suffix(letter) is some(beginning)
        and @written.strip_suffix(letter) is some(written) {
      return Rule { ..self, beginning, written }.core()
    }
  }

  self
}

// Writes words one after another in every way that the rules allow, and keeps those that give the
// line.
pub fn Language.divisions(self, line: Str) -> Set<Division> {
  var found = Set<Division>()
  for (form, _) in @words {
    @go_on(line, Division { words: [form], joins: [] }, "", "", form, edit found)
  }

  found
}

// The last word so far follows `done`, of which the last join wrote `last_written`, and `kept` is
// what that join left of the word.
fn Language.go_on(
  self,
  line: Str,
  so_far: Division,
  done: Str,
  last_written: Str,
  kept: Str,
  edit found: Set<Division>,
) {
  if not line.starts_with(done) { return }
  if done + kept == line and last_written + kept != "" { _ = found.add(so_far) }
  last = so_far.words[so_far.words.size - 1]
  for rule in @rules {
    core = rule.core()
    middle = kept.strip_suffix(core.ending) else continue
    if not last.ends_with(rule.ending) or last_written + middle + core.written == "" { continue }
    for (next, _) in @words {
      if not next.starts_with(rule.beginning) { continue }
      longer = Division {
        words: so_far.words + [next],
        joins: so_far.joins
          + ["{shown(core.ending)}+{shown(core.beginning)}>{shown(core.written)}"],
      }

      @go_on(
        line,
        longer,
        done + middle + core.written,
        core.written,
        next[core.beginning.size..],
        edit found,
      )
    }
  }
}
