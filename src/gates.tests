import random
import ./model

test "two words can meet at a join just if one of its rules fits both" (seed: u32) {
  var rng = random.new(seed)
  drawn = if each(false, true) {
    model.language_with_long_rules(edit rng)
  } else {
    model.random_language(edit rng)
  }

  rules = joins.read(drawn.joining_rules()).joins
  gates = Gates(rules)
  for _ in 0..20 {
    (first, second) = (model.random_line(edit rng), model.random_line(edit rng))
    found = gates.after[gates.ending_of(first)]
      .filter(gate => gates.admits(gate, gates.opening(second)))
      .map(gate => gates.list[gate].join)

    var expected = List<Int>()
    for index, join in rules {
      fits = join.contexts.any((ending, context) => {
        first.bytes.ends_with(ending)
          and context.any((beginning, _) => second.bytes.starts_with(beginning))
      })

      if fits { expected.push(index) }
    }

    expect found == expected + [rules.size]
  }
}

test "a rule about a beginning fits every longer one, among many" {
  text = List.filled_by(150, n => "m + a{n} -> ma{n}").join("\n")
  gates = Gates(joins.read("{text}\nt + a1 -> da1").joins)
  gate = gates.after[gates.ending_of("tat")][0]
  for n in 0..150 {
    expect gates.admits(gate, gates.opening("a{n}x")) == "{n}".starts_with("1")
  }
}
