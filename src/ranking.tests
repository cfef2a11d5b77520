import ./language { Language }
import ./model
import ./setup { PricedChart }

// Returns the cost and the printed words of each of a line's first divisions.
fn ranked(supplied: Language, letters: Str, wanted: Int) -> List<(Int, Text)> {
  chart = PricedChart(supplied, letters, 3)
  found = first_divisions(chart.forest(), wanted)
  found.divisions.map(division => {
    text = found.routes.arcs(division.route).flat_map(arc => copy chart.words.printed(arc))
    (division.price.cost, text.utf8_lossy())
  })
}

test "the first divisions are the model's, however many are wanted" (seed: u32) {
  (costed, letters) = model.random_costed_case(seed)
  supplied = setup.read_with_costs(costed, keeps_sequences: seed % 2 == 0)
  expected = costed.ranked(letters).map(each => (each.cost, copy each.words))
  for wanted in [1, 2, 3, 5, 1000] {
    expect ranked(supplied, letters, wanted) == expected.first_items(wanted)
  }
}

test "a printed change is compared with the next word, which may come before it or after it" {
  (letter, is_plain_first) = each(("'", true), ("\u{1}", true), ("(", true), ("b", false))
  joins = "_ + _ -> _\n_ + q -> _"
  supplied = language.read("a A\n{letter} A\nq{letter} A", joins, "S -> A A", keeps_costs: true)
  plain = (2, "a {letter}")
  changed = (2, "a (_+q>_) q{letter}")
  expect ranked(supplied, "a{letter}", 2)
    == if is_plain_first { [plain, changed] } else { [changed, plain] }
}

// The first two words of one division are printed as the start of the other's first two, so which
// comes first depends on the third.
test "a word that's spelled like a change is still compared as it's printed" {
  (last, is_plain_first) = each(("a", true), ("z", false))
  words = "x A\n(_+i>_) A\ni(_+i>_) A\n{last} A"
  supplied = language.read(words, "_ + _ -> _\n_ + i -> _", "S -> A | S A", keeps_costs: true)
  plain = (3, "x (_+i>_) {last}")
  changed = (3, "x (_+i>_) i(_+i>_) {last}")
  expect ranked(supplied, "x(_+i>_){last}", 1) == [if is_plain_first { plain } else { changed }]
}
