// Lists the labels that can have each of N, V and the line's edge on this side. Other categories
// come first, which puts these three at each place around the end of a page.
fn allowed(rules: Str, side: Side) -> List<Text> {
  others = each(0, 61, 62, 63, 64)
  parsed = grammar.read(rules, List.filled_by(others, n => "X{n}") + ["N", "V"])
  neighbors = Table.new(parsed, others + 2, side)
  labels = List.filled_by(parsed.symbols.size, label => label)
  List.filled_by(3, n => {
    fitting = labels.filter(label => neighbors.allows(label, [others + n]))
    fitting.map(label => parsed.name(label)).sorted().join(", ")
  })
}

test "a category that recurs on the left can only start the line" {
  rules = "Text -> Text Clause | Clause\nClause -> N V"
  expect allowed(rules, :start) == ["V", "Clause, N, N V", "Clause, N, N V, Text, Text Clause"]
}

test "a category that recurs on the right can only end the line" {
  rules = "Text -> Clause Text | Clause\nClause -> N V"
  expect allowed(rules, :end) == ["Clause, N V, V", "N", "Clause, Clause Text, N V, Text, V"]
}
