import sim

fn change_of(rule: Str) -> Text {
  change = read(rule).joins[0].change
  "{change.lost_end}|{change.lost_start}|{change.written}"
}

test change_of {
  "a + i -> e"    => "a|i|e"
  "_ + _ -> _"    => "||"
  "m + k -> mk"   => "||"
  "aḥ + t -> ast" => "ḥ||s"
  "a + a -> a"    => "|a|"
  "a + ā -> ā"    => "a||"
  "ḥ + ṭ -> ṣṭ"   => "ḥ||ṣ"  // ḥ and ṣ begin with the same byte.
}

test change_of {
  "<V> = a\na + <V> -> <V>"          => "a||"
  "<V> = a\n<V> + a -> <V>"          => "|a|"
  "<V> = a\n<V>a + <V> -> <V><V>"    => "a||"
  "<V> = a\na + a<V> -> a<V>"        => "|a|"
  "<V> = ai\na + <V> -> <V>"         => "a||"
  "<V> = _\na + a<V> -> a<V>"        => "|a|"
  "<V> = \u{304}t\nāt + <V> -> a<V>" => "t|\u{304}|"
}

test "rules that make the same change are one join" {
  [join] =
    read("m + k -> mk\nt + k -> tk\nm + p -> mp\nm + k -> mk").joins else panic("not one join")
  expect join.change == Change { lost_end: "", lost_start: "", written: "" }
  expect join.contexts.keys() == [['m'], ['t']]
  expect join.contexts.values().map(context => context.into_list())
    == [[(['k'], 0), (['p'], 0)], [(['k'], 0)]]
}

test "a rule with classes is short for a rule for each choice of sounds" {
  expect read("<V> = i u\n<W> = <V> g\n<V>ḥ + <W> -> <V>r<W>").joins
    == read("""
      iḥ + i -> iri
      iḥ + u -> iru
      iḥ + g -> irg
      uḥ + i -> uri
      uḥ + u -> uru
      uḥ + g -> urg
      """).joins
}

// What the first join of these rules costs between `tam` and `atra`.
fn first_cost(rules: Str) -> Cost? { read(rules).joins[0].cost_between("tam", "atra") }

test first_cost {
  "m + a -> ma"                                       => 0
  "m + i -> mi [3]"                                   => none
  "m + a -> ma [3]\nm + a -> ma [2]\nm + a -> ma [4]" => 2
  "_ + _ -> _ [9]\nam + at -> amat [3]\nm + i -> mi [1]" => 3
  "_ + _ -> _ [2]\nm + a -> ma [3]\nm + a -> ṃa [1]"  => 2
  "<V> = i a\nm + <V> -> m<V> [5]"                    => 5
  "m + a -> [3]"                                      => 0
  "m + a -> [3] [4] # [5]"                            => 4
}

// Letters that combine with their neighbors or change places with them, and some that don't.
fn draw_letters(at_least: Int) -> Text {
  latin = ["a", "s", "ā", "ṣ", "\u{301}", "\u{304}", "\u{323}"]
  others = ["न", "\u{93c}", "\u{1100}", "\u{1161}"]
  var drawn = ""
  for _ in 0..at_least + Sim.below(2) {
    drawn.add(if Sim.below(4) == 0 { sim.one_of(others) } else { sim.one_of(latin) })
  }

  drawn
}

// Lists each rule's ending and beginning, and what's written for the two.
fn rewritings(rules: Str) -> Set<(List<u8>, List<u8>, List<u8>)> {
  var found = Set<(List<u8>, List<u8>, List<u8>)>()
  for join in read(rules).joins {
    for ending, context in join.contexts {
      for beginning, _ in context {
        kept_end = ending[..ending.size - join.change.lost_end.size]
        kept_start = beginning[join.change.lost_start.size..]
        _ = found.add((ending, beginning, concat([kept_end, join.change.written, kept_start])))
      }
    }
  }

  found
}

test "a rule with classes writes what it would if it were written out, whatever its letters" (
  seed: u32,
) {
  firsts = List.filled_by(1 + Sim.below(3), _ => draw_letters(1))
  lasts = List.filled_by(1 + Sim.below(3), _ => draw_letters(1))
  (ending, beginning, written) = (draw_letters(0), draw_letters(0), draw_letters(0))
  var written_out = ""
  for first in firsts {
    for last in lasts {
      written_out.add("{first}{ending} + {beginning}{last} -> {first}{written}{last}\n")
    }
  }

  classes = "<A> = {firsts.join(" ")}\n<B> = {lasts.join(" ")}"
  rule = "{classes}\n<A>{ending} + {beginning}<B> -> <A>{written}<B>"
  expect rewritings(rule) == rewritings(written_out)

  // Its changes are the same too, unless the first word could have kept the second class's letters.
  is_apart = read(written_out).joins.all(join => {
    unicode.nfc(beginning).starts_with(join.change.lost_start) or not join.change.written.is_empty()
  })

  if is_apart { expect read(rule).joins == read(written_out).joins }
}

fn warned_lines(text: Str) -> List<Int> { read(text).warnings.map(warning => warning.line_number) }

test "a result that begins with a bare accent gets one warning, at its rule" {
  expect warned_lines("a + i -> e\n_ + a -> \u{304}\n_ + a -> \u{304}") == [2, 3]
  expect warned_lines("<V> = a i u\n_ + <V> -> \u{304}<V>") == [2]
  expect warned_lines("<V> = a \u{300} \u{36f}\n<V> + a -> <V>y\na + <V> -> <V>") == [2, 3]
  expect warned_lines("<V> = a _\n<V> + a -> <V>\u{304}") == [2]
}

test "an accent elsewhere in a rule, or another kind of mark, gets no warning" {
  expect warned_lines("<V> = a x\n<V> + a -> <V>\u{304}\nx + a -> x\u{304}\n_ + _ -> _") == []
  expect warned_lines("<V> = \u{301}\n\u{301} + <V> -> y<V>\n_ + अ -> \u{93e}") == []
}

fn strays_in(text: Str) -> List<Text> {
  read(text, absent: ascii_set(",;'_<>+=[]")).warnings.map(warning => {
    "{warning.line_number}: {warning.message.trim_prefix("no listed word has ")}"
  })
}

test strays_in {
  "<V> = a, i, u"                             => ["1: the `,` in `a,`"]
  "<V> = a , i;"                              => ["1: the `,` in `,`", "1: the `;` in `i;`"]
  "a, + i -> e\na + 'i -> e"                  => ["1: the `,` in `a,`", "2: the `'` in `'i`"]
  "<V> = a i\n<V>, + ,<V> -> <V><V>"          => ["2: the `,` in `,`"]
  "<V> = a,\n<W> = <V> g\n<V> + _ -> <V>"     => ["1: the `,` in `a,`"]
  "<a,b> = _ a\n<a,b>_ + <a,b> -> <a,b><a,b>" => []
  "aḥ + a -> o' # a, b"                       => []
  "a + i -> e [3]"                            => []
  "<V> = a [3]"                               => ["1: the `[` in `[3]`", "1: the `]` in `[3]`"]
  "x- + -y -> z"                              => []
}

test "a mistake is reported with its line" {
  mistake = each(
    "a+i->e",
    "a + i ->",
    "a_ + i -> e",
    "V = a",
    "<V> = e",
    "<W> =",
    "<W> = <X>",
    "a + <X> -> a<X>",
    "a + <V> -> e",
    "a + <V>k -> a<V>k",
    "a + i -> <V>",
    "<V> + <V> -> <V>",
    "a + i -> e 3",
    "a + i -> e [x]",
    "a + i -> e [ 3 ]",
    "a + i -> e [1000001]",
    "a + i -> e [3] [3]",
    "a + i -> [3] e",
    "a + i [3] -> e",
  )
  expect read("<V> = a i\n{mistake}") fails Mistake { line_number: 2, .. }
}

test "a change rewrites the letters as its rule does" (
  ending: Text,
  beginning: Text,
  middle: Text,
  keeps: (Bool, Bool),
) {
  written = (if keeps.0 { ending } else { "" }) + middle + (if keeps.1 { beginning } else { "" })
  change = Rule { ending, beginning, written }.change()
  expect ending.strip_suffix(change.lost_end) is some(kept_end)
    and beginning.strip_prefix(change.lost_start) is some(kept_start)
    and kept_end + change.written + kept_start == written
}
