// Reads the cost that may end a word's line, a joining rule or a right side of the grammar.

const highest_cost = 1_000_000

// How unlikely a word, a joining rule or a right side is.
pub type Cost = Int where 0 <= it <= highest_cost

// Reads a field such as `[4]`.
pub fn cost_in(field: [u8]) -> Cost? {
  digits = try field.strip_prefix("[")?.strip_suffix("]")
  Cost.of(try digits.parse_digits(10))
}

// Says why a field that begins like a cost wasn't taken for one.
pub fn cost_problem(field: Str) -> Text {
  if cost_in(field) is none {
    "expected a cost from `[0]` to `[{highest_cost}]`, but found `{field}`"
  } else {
    "the cost `{field}` has to come last"
  }
}
