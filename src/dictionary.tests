import random
import ./model

// Lists each join at which a word can stop after these letters, with the word's categories.
fn Dictionary.stops(self, kept: Str) -> List<(Int, List<Int>)> {
  state = @automaton.follow(@automaton.root, kept) else return []
  @exits_from(state).map(exit => { (Int(exit.join), copy @category_sets[exit.categories]) })
}

test "a state's exits are the joins that restore a word there" (seed: u32) {
  var rng = random.new(seed)
  drawn = model.random_language(edit rng)
  words = lexicon.read(drawn.word_list())
  rules = joins.read(drawn.joining_rules()).joins
  dictionary = Dictionary(words, rules)
  for kept in ["", "a", "ā", "aa", "aā", "āa", "āā", "aaa", "āaā"] {
    var expected = List<(Int, List<Int>)>()
    for join, change in dictionary.changes {
      form = kept + change.lost_end
      var categories = List<Int>()
      for category, name in words.category_names {
        if drawn.words.has((copy form, copy name)) { categories.push(category) }
      }

      fits =
        join == rules.size or rules[join].contexts.any((ending, _) => form.bytes.ends_with(ending))
      if fits and not categories.is_empty() { expected.push((join, categories)) }
    }

    expect dictionary.stops(kept) == expected
  }
}

test "there can be more joins than a page holds" {
  rules = joins.read(List.filled_by(150, n => "{["a", "i"][n % 2]} + x -> {n}").join("\n")).joins
  stops = Dictionary(lexicon.read("ka N\nki V"), rules).stops("k")
  expect stops == List.filled_by(150, n => (n, [n % 2][..].list()))
}
