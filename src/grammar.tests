fn read_with_words(text: Str) -> Grammar { read(text, ["N", "V"]) }

fn Grammar.rules(self) -> List<Text> {
  var rules = List<Text>()
  for label, symbol in @symbols {
    for body in symbol.bodies { rules.push("{@name(label)} -> {@name(body)}") }
  }

  rules
}

test "the first rule's category is the start, and a repeated rule counts once" {
  grammar = read_with_words("S -> N VP | VP\nVP -> V N N | V\nS -> VP")
  expect grammar.name(grammar.start) == "S"
  expect grammar.rules() == ["S -> N VP", "S -> VP", "VP -> V N N", "VP -> V"]
}

test "rules that begin alike share a sequence" {
  grammar = read_with_words("S -> V N N | V N V\nN -> V N")
  expect grammar.symbols[1].partners_after.map(each => grammar.name(each.result)) == ["V N"]
}

test "a label ranks below all that it completes" {
  grammar = read_with_words("S -> A | B\nB -> A | N V\nA -> N\nN -> V | S S")
  for symbol in grammar.symbols {
    expect symbol.completes.all(category => grammar.symbols[category].rank > symbol.rank)
  }
}

fn mistake_in(text: Str) -> Text {
  _ = read_with_words(text) catch mistake { return "{mistake.line_number}: {mistake.message}" }
  "none"
}

test mistake_in {
  "# nothing"              => "1: the grammar has no rules"
  "S -> N\nS N"            => "2: expected `CATEGORY -> CATEGORIES`"
  "S ->"                   => "1: a rule's right side can't be empty"
  "S -> N |"               => "1: a rule's right side can't be empty"
  "S -> N|V"               => "1: `N|V` can't be the name of a category"
  "S -> N\nS -> N Verb"    => "2: no word or rule makes `Verb`"
  "S -> N\nS -> S"         => "2: `S -> S` goes in a circle, which would give endless readings"
  "S -> N\nN -> V\nV -> N" => "2: `N -> V -> N` goes in a circle, which would give endless readings"
}
