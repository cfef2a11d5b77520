import sim
import ./model { Production }

fn read_with_words(text: Str) -> Grammar { read(text, ["N", "V"]) }

fn Grammar.rules(self) -> List<Text> {
  var rules = List<Text>()
  for label, symbol in @symbols {
    for body in symbol.bodies { rules.push("{@name(label)} -> {@name(body)}") }
  }

  rules
}

test "the first rule's category is the start, and a repeated rule counts once" {
  grammar = read_with_words("S -> N VP | VP\nVP -> V N N | V\nS -> VP")
  expect grammar.name(grammar.start) == "S"
  expect grammar.rules() == ["S -> N VP", "S -> VP", "VP -> V N N", "VP -> V"]
}

test "rules that begin alike share a sequence" {
  grammar = read_with_words("S -> V N N | V N V\nN -> V N")
  expect grammar.symbols[1].partners_after.map(each => grammar.name(each.result)) == ["V N"]
}

test "a label ranks below all that it completes" {
  grammar = read_with_words("S -> A | B\nB -> A | N V\nA -> N\nN -> V | S S")
  for symbol in grammar.symbols {
    expect symbol.completes.all(category => grammar.symbols[category].rank > symbol.rank)
  }
}

fn mistake_in(text: Str) -> Text {
  _ = read_with_words(text) catch mistake { return "{mistake.line_number}: {mistake.message}" }
  "none"
}

test mistake_in {
  "# nothing"              => "1: the grammar has no rules"
  "S -> N\nS N"            => "2: expected `CATEGORY -> CATEGORIES`"
  "S ->"                   => "1: a rule's right side can't be empty"
  "S -> N |"               => "1: a rule's right side can't be empty"
  "S -> N|V"               => "1: `N|V` can't be the name of a category"
  "S -> N\nS -> N Verb"    => "2: no word or rule makes `Verb`"
  "S -> N\nS -> S"         => "2: `S -> S` goes in a circle, which would give endless readings"
  "S -> N\nN -> V\nV -> N" => "2: `N -> V -> N` goes in a circle, which would give endless readings"
}

test "each right side has its own cost, and one that's given twice has the lower" {
  grammar = read_with_words("S -> N V [7] | V | N [2]\nS -> N V [1] | V [3] | N [4]\nV -> N V [9]")
  expect grammar.costs.map(
    (rule, cost) => "{grammar.name(rule.0)} -> {grammar.name(rule.1)} {cost}"
  ) == ["S -> N V 1", "S -> V 0", "S -> N 2", "V -> N V 9"]
}

test "a cost that's malformed, too large, not last or alone is a mistake" {
  bad = each("[x]", "[3", "[1000001]", "[3]|")
  expect mistake_in("S -> N\nS -> N {bad} | V")
    == "2: expected a cost from `[0]` to `[1000000]`, but found `{bad}`"
  expect mistake_in("S -> N [3] {each("V", "[4]")}") == "1: the cost `[3]` has to come last"
  expect mistake_in("S -> N | [3]") == "1: a rule's right side can't be empty"
}

// Lists each warning's line and the category that it names.
fn unfinished_in(text: Str) -> List<Text> {
  read_with_words(text).warnings.map(warning => {
    "{warning.line_number}: {warning.message.split('`').get(1) else ""}"
  })
}

test unfinished_in {
  "S -> N | X\nX -> X N"                       => ["2: X"]
  "S -> X\n\nX -> X N | N X\nX -> N V X"       => ["1: S", "3: X"]
  "S -> N | X Y\nY -> X N\nX -> N Y"           => ["2: Y", "3: X"]
  "S -> X X\nX -> X N\nX -> Y\nY -> Y Y | V V" => []
  "S -> N\nN -> N V"                           => []
}

test "just the categories that the model can't finish get a warning, at their first rules" (
  seed: u32,
) {
  names = ["A", "B", "C", "D", "N", "V"]
  var productions = List<Production>()
  for index in [0, 1, 2, 3][..] + List.filled_by(Sim.below(6), _ => Sim.below(5)) {
    // A rule with one part only leads to a later category, so that none goes in a circle.
    size = 1 + Sim.below(3)
    least = if size == 1 { index + 1 } else { 0 }
    parts = List.filled_by(size, _ => copy names[least + Sim.below(names.size - least)])
    productions.insert(Sim.below(productions.size + 1), Production {
      category: names[index],
      parts,
    })
  }

  drawn = model.Language { words: [("n", "N"), ("v", "V")], rules: [], productions }
  var expected = List<Text>()
  for index, rule in productions {
    is_first = productions[..index].all(earlier => earlier.category != rule.category)
    if is_first and not drawn.can_finish(rule.category) {
      expected.push("{index + 1}: {rule.category}")
    }
  }

  expect unfinished_in(drawn.grammar_rules()) == expected
}
