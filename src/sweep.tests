import random
import ./language
import ./lattice { Undividable }
import ./model
import ./setup { PricedChart }

// Lists the vertices at which a Text may have this side, in a line of four clauses.
fn places_of_text(rules: Str, side: Side) -> List<Int> {
  supplied = language.read("n N\nv V", "_ + _ -> _", "{rules}\nClause -> N V")
  (plan, lattice) = (supplied.plan, setup.divide(supplied, "nvnvnvnv"))
  var may_start = List.filled(9, u64.max_value()), may_end = copy may_start
  narrow(edit may_start, edit may_end, [side], lattice, plan)

  text = plan.nodes.find_where(node => node.name == "Text") else panic("the rules have a Text")
  sets = if side is :start { may_start } else { may_end }
  List.filled_by(9, vertex => vertex).filter(vertex => bits.has(sets[vertex..], text))
}

test places_of_text {
  "Doc -> Clause Text\nText -> Clause | Text Clause", :start      => [2]
  "Doc -> Text | Text Clause\nText -> Clause | Clause Text", :end => [6, 8]
  "Doc -> Text Text\nText -> Clause | Text Clause", :start        => [0, 2, 4, 6, 8]
}

// Returns whether the line has a reading.
fn expect_readings_kept(drawn: model.Language, letters: Str) -> Bool {
  require not letters.is_empty()

  (words, joins, rules) = (drawn.word_list(), drawn.joining_rules(), drawn.grammar_rules())
  unused = List.filled_by(each(0, 62), n => "x X{n}\n").join("")
  supplied = language.read(unused + words, joins, rules, each(false, true), keeps_costs: true)
  chart = PricedChart(supplied, letters, 64) catch Undividable(_) { return false }
  if chart.counted.readings().is_zero() { return false }

  (whole, used) = (chart.counted.line, chart.forest().entries)
  for sides in [Side.all[..1], Side.all[1..], Side.all[..]] {
    var may_start = copy whole.may_start, may_end = copy whole.may_end
    narrow(edit may_start, edit may_end, sides, whole.lattice, supplied.plan)
    for entry in used {
      expect bits.has(may_start.chunk(entry.start, supplied.plan.pages), entry.label)
      expect bits.has(may_end.chunk(entry.end, supplied.plan.pages), entry.label)
    }
  }

  true
}

test "sweeping from either edge or both keeps each entry of every reading" (seed: u32) {
  var rng = random.new(seed)
  (drawn, letters) = model.random_case(seed)
  if rng.chance(0.5) {
    expect expect_readings_kept(drawn, letters)
  } else {
    _ = expect_readings_kept(drawn, letters.repeat(rng.between(2, 12)))
  }
}
