// Lists the labels that can have each of N, V and the line's edge on this side.
fn allowed(rules: Str, side: Side) -> List<Text> {
  parsed = grammar.read(rules, ["N", "V"])
  Table.new(parsed, 2, side).labels
    .map(set => set.list().map(label => parsed.name(label)).sorted().join(", "))
}

test "a category that recurs on the left can only start the line" {
  rules = "Text -> Text Clause | Clause\nClause -> N V"
  expect allowed(rules, :start) == ["V", "Clause, N, N V", "Clause, N, N V, Text, Text Clause"]
}

test "a category that recurs on the right can only end the line" {
  rules = "Text -> Clause Text | Clause\nClause -> N V"
  expect allowed(rules, :end) == ["Clause, N V, V", "N", "Clause, Clause Text, N V, Text, V"]
}
