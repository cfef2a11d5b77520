import random

fn draft_of(words: Map<Text, u8>) -> Draft {
  forms = words.keys().sorted()
  Draft(forms.map(form => Listed { form: form.bytes, value: words[form] }))
}

// A state's tag is its word's value plus 1, or 0 if no word ends there.
fn laid_out(draft: Draft) -> Automaton {
  Automaton(draft, (value, _) => value.map(found => found + 1) else 0)
}

fn of(words: Map<Text, u8>) -> Automaton { laid_out(draft_of(words)) }

fn Automaton.find(self, form: Str) -> u8? {
  state = try @follow(@root, form)
  if state.tag == 0 { none } else { u8(state.tag - 1) }
}

test "just the listed words are found" (words: Map<Text, u8>, other: Text) {
  automaton = of(words)
  for form, value in words { expect automaton.find(form) == value }
  expect automaton.find(other) == words.get(other)
}

test "words that end alike share their states" {
  automaton = of(Map.of_pairs([("devam", u8(1)), ("devena", 2), ("vanam", 1), ("vanena", 2)]))
  expect automaton.follow(automaton.root, "dev") == automaton.follow(automaton.root, "van")
}

test "the union of crowded automata has just their words" (seed: u32) {
  var rng = random.new(seed), all = Map<Text, u8>(), parts = List<Draft>()
  letters = ["a", "b", "z", "ā", "ṭ", "\u{0}", "\u{10ffff}"]
  for first in ["a", "ā", "\u{0}"] {
    var words = Map<Text, u8>()
    for _ in 0..100 {
      rest = List.filled_by(rng.below(4), _ => letters[rng.below(letters.size)])
      words[first + rest.join("")] = u8(rng.below(3))
    }

    for form, value in words { all[form] = value }
    parts.push(draft_of(words))
  }

  united = laid_out(unite(parts, (_, value) => value))
  for form, value in all {
    expect united.find(form) == value
    for letter in letters {
      expect united.find(form + letter) == all.get(form + letter)
      expect united.find(letter + form) == all.get(letter + form)
    }
  }
}
