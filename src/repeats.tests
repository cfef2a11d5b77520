import ./language
import ./setup

// Lists the sides from which a line of many clauses is swept.
fn swept_sides(rules: Str) -> List<Side> {
  supplied = language.read("n N\nv V", "_ + _ -> _", "{rules}\nClause -> V | N Clause")
  divided = setup.divide(supplied, "nnv".repeat(step))
  Side.all.filter(side => supplied.plan.repeats.may_crowd(side, divided))
}

test swept_sides {
  "Text -> Clause | Text Clause"                              => []
  "Doc -> Text | N\nText -> Clause | Clause Text"             => []
  "Doc -> N Text\nText -> Clause | Text Clause"               => [:start]
  "Doc -> N Text\nText -> Clause | Clause Text"               => [:start]
  "Doc -> Body N\nBody -> Text\nText -> Clause | Clause Text" => [:end]
  "Doc -> Text | N Doc | Doc N\nText -> Clause | Text Clause" => [:start, :end]
}
