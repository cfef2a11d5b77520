fn plan_of(rules: Str, keeps_sequences: Bool) -> Plan {
  Plan(grammar.read(rules, ["N", "V"]), 2, [[0], [0, 1]], keeps_sequences)
}

fn Plan.name(self, label: Int) -> Text {
  @nodes[label].name else "({@spelling(@nodes[label].bodies[0])})"
}

fn Plan.spelling(self, body: Body) -> Text {
  if body.first is some(first) { "{@name(first)} {@name(body.last)}" } else { @name(body.last) }
}

// Lists the rules as a sample would find them.
fn Plan.rules_by_node(self) -> List<Text> {
  var rules = List<Text>()
  for label, node in @nodes {
    for body in node.bodies { rules.push("{@name(label)} -> {@spelling(body)}") }
  }

  rules.sorted()
}

// Lists the rules as filling a chart would apply them.
fn Plan.rules_by_role(self) -> List<Text> {
  var rules = List<Text>()
  for label, role in @roles {
    for parent in role.parents {
      expect parent > label
      rules.push("{@name(parent)} -> {@name(label)}")
    }

    for index, pairing in role.pairings {
      is_circular = pairing.result == label or role.circle_start <= pairing.result < role.circle_end
      expect is_circular == (index < role.circular_pairings)
      expect (is_circular or pairing.result > label) and @roles[pairing.partner].is_left
      rules.push("{@name(pairing.result)} -> {@name(pairing.partner)} {@name(label)}")
    }
  }

  rules.sorted()
}

test "a sequence is kept only if it's part of another, or makes several categories" {
  expect plan_of("S -> N V N | V N | X\nX -> V N | V V", false).rules_by_node() == [
    "(N V) -> N V",
    "(V N) -> V N",
    "S -> (N V) N",
    "S -> (V N)",
    "S -> X",
    "X -> (V N)",
    "X -> V V",
  ]
}

test "filling and sampling see the same rules, on any number of pages" {
  rules = List
    .filled_by(each(1, 70), n => "S -> X{n} V | X{n}\nX{n} -> N | N X{n} N | V X{n / 2} | N S")
    .join("\n")
  plan = plan_of(rules, each(false, true))
  expect plan.rules_by_role() == plan.rules_by_node()
}
