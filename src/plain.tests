// A plain version of the program's answer for a line, down to the order of its samples. It shares
// only the readers of the joining rules and of the grammar.
//
// model.tests says which readings there are. This is quicker, and also says how they're numbered.
//
// It leaves entries out by their neighbors alone, and never sweeps. So its chart is only sure to be
// the size of the program's on a line that the program doesn't sweep either (see repeats.stet).
import big { Nat }
import ./grammar { Grammar, Label }
import ./joins { Join }

pub type Language {
  words: Map<Text, Set<Label>>,
  longest_word: Int,
  edge: Label,  // stands for the edge of the line among the categories of words
  joins: List<Join>,
  grammar: Grammar,
}

pub fn read(word_list: Str, joining_rules: Str, grammar_rules: Str) -> Language {
  var words = Map<Text, Set<Label>>(), names = Map<Text, ()>()
  for line in word_list.lines() {
    fields = line.cut('#').0.words().list()
    if fields.is_empty() { continue }
    for name in fields[1..] {
      _ = words.get_or_insert(fields[0], Set()).add(names.position_or_insert(name, ()))
    }
  }

  Language {
    longest_word: words.map((form, _) => form.size).max() else 0,
    words,
    edge: -1,
    joins: joins.read(joining_rules).joins,
    grammar: grammar.read(grammar_rules, names.keys()),
  }
}

data Arc { form: Text, join: Int?, to: Int }

// A join writes `line[start..end]`, and `contexts` are those that fit the word before it.
data Boundary { start: Int, end: Int, join: Int? = none, contexts: List<List<u8>> = [] }

fn Language.words_from(self, line: [u8], from: Boundary) -> List<(Text, Boundary)> {
  lost_start = if from.join is some(join) { @joins[join].change.lost_start[..] } else { "" }
  var found = List<(Text, Boundary)>()
  for at in from.end..=min(line.size, from.end + @longest_word) {
    kept = line[from.end..at].utf8() else continue
    for index, join in @joins {
      if not line[at..].starts_with(join.change.written) { continue }
      form = lost_start + kept + join.change.lost_end
      contexts = join.contexts.keys().filter(ending => form.bytes.ends_with(ending))
      end = at + join.change.written.size
      if not contexts.is_empty() {
        found.push((form, Boundary { start: at, end, join: index, contexts }))
      }
    }

    if at == line.size {
      found.push((lost_start + kept, Boundary { start: at, end: at }))
    }
  }

  found.filter(((form, to)) => @words.has(form) and from.start < to.end and @admits(from, form))
}

fn Language.admits(self, from: Boundary, form: Str) -> Bool {
  join = from.join else return true
  from.contexts.any(context => {
    @joins[join].contexts[context].any((beginning, _) => form.bytes.starts_with(beginning))
  })
}

data Undividable { reached: Int }

// Returns the arcs that leave each vertex.
fn Language.divide(self, line: Str) -> List<List<Arc>> {
  var boundaries = Map<Boundary, ()>(), arcs = List<List<Arc>>()
  boundaries[Boundary { start: 0, end: 0 }] = ()
  boundaries[Boundary { start: line.size, end: line.size }] = ()
  while arcs.size < boundaries.size {
    var leaving = List<Arc>()
    for (form, to) in @words_from(line, copy boundaries.key_at(arcs.size)) {
      leaving.push(Arc { form, join: to.join, to: boundaries.position_or_insert(to, ()) })
    }

    arcs.push(leaving)
  }

  // Boundaries are put in order, dead ends are dropped, and those that go on alike are merged.
  found = boundaries.keys()
  var order = List.filled_by(found.size, index => index)
  order.sort_by(index => found[index].start + found[index].end)
  var vertices = Map<List<Arc>, ()>(), vertex_of = List<Int?>.filled(found.size, none)
  vertex_of[1] = vertices.position_or_insert([], ())
  for index in reverse order {
    live = arcs[index].filter_map(arc => Arc { ..arc, to: try vertex_of[arc.to] })
    if not live.is_empty() { vertex_of[index] = vertices.position_or_insert(live, ()) }
  }

  if vertex_of[0] is none {
    joined = found.filter(boundary => boundary.join is not none)
    fail Undividable { reached: joined.map(boundary => boundary.end).max() else 0 }
  }

  last = vertices.size - 1
  List.filled_by(vertices.size, vertex => vertices.key_at(last - vertex)
    .map(arc => Arc { ..arc, to: last - arc.to }))
}

// Returns the categories of words that each label can have just before it, or just after it.
fn Language.neighbors(self, before: Bool) -> List<Set<Label>> {
  symbols = @grammar.symbols[..]
  var neighbors = List.filled(symbols.size, Set<Label>())
  var far_words = List.filled_by(symbols.size, label => Set.of([label]))
  _ = neighbors[@grammar.start].add(@edge)
  loop {
    known = neighbors.sum(each => each.size) + far_words.sum(each => each.size)
    for label, symbol in symbols {
      for body in symbol.bodies {
        neighbors[body].add_all(copy neighbors[label])
        far_words[label].add_all(copy far_words[body])
      }

      :sequence(first, last) = symbol.shape else continue
      (near, far) = if before { (first, last) } else { (last, first) }
      neighbors[near].add_all(copy neighbors[label])
      neighbors[far].add_all(far_words[near])
      far_words[label].add_all(copy far_words[far])
    }

    if known == neighbors.sum(each => each.size) + far_words.sum(each => each.size) {
      return neighbors
    }
  }
}

// `ending` has, for each vertex and label, the count of each entry that ends there by its start.
type Chart {
  language: read Language,
  arcs: List<List<Arc>>,
  ending: List<List<Map<Int, Nat>>> = [],
  pairs: Int = 0,
}

fn Chart.count(self, label: Label, start: Int, end: Int) -> Nat {
  @ending[end][label].get(start) else Nat.zero()
}

fn Chart.fill(edit self) {
  symbols = @language.grammar.symbols[..]
  var before = List.filled(@arcs.size, Set<Label>()), after = copy before
  for start, leaving in @arcs {
    for arc in leaving {
      after[start].add_all(@language.words[arc.form])
      before[arc.to].add_all(@language.words[arc.form])
    }
  }

  _ = before[0].add(@language.edge)
  _ = after[@arcs.size - 1].add(@language.edge)
  (may_follow, may_precede) = (@language.neighbors(true), @language.neighbors(false))
  by_rank = List.filled_by(symbols.size, label => label).sorted_by(label => symbols[label].rank)
  for end in 0..@arcs.size {
    @ending.push(List.filled(symbols.size, Map<Int, Nat>()))
    var sums = Map<Int, Map<Label, Nat>>()
    for start in reverse 0..end {
      for arc in @arcs[start] {
        if arc.to != end { continue }
        for label in @language.words[arc.form] { add(edit sums, start, label, Nat.from_u64(1)) }
      }

      if not sums.has(start) { continue }
      for label in by_rank {
        count = copy sums[start].get(label) else continue
        if not may_follow[label].has_any(before[start]) { continue }
        if not may_precede[label].has_any(after[end]) { continue }
        @ending[end][label][start] = count
        for category in symbols[label].completes { add(edit sums, start, category, count) }
        for pairing in symbols[label].partners_before {
          @pairs += @ending[start][pairing.partner].size
          for earlier, other in @ending[start][pairing.partner] {
            add(edit sums, earlier, pairing.result, other.mul(count))
          }
        }
      }
    }
  }
}

fn add(edit sums: Map<Int, Map<Label, Nat>>, start: Int, label: Label, count: Nat) {
  edit sum = sums.get_or_insert(start, Map()).get_or_insert(label, Nat.zero())
  sum = sum.add(count)
}

// Returns the tree that has this number, and adds its words to `words`. A category's readings are
// its words and then those of each rule, and a sequence's are in order of where its last part
// starts.
fn Chart.tree(self, label: Label, start: Int, end: Int, wanted: Nat, edit words: Text) -> Text {
  var number = wanted
  match @language.grammar.symbols[label].shape {
    :category(name) => {
      for arc in @arcs[start] {
        if arc.to != end or not @language.words[arc.form].has(label) { continue }
        number = number.checked_sub(Nat.from_u64(1)) else {
          words.add(arc.form)
          if arc.join is some(join) {
            change = @language.joins[join].change
            words.add(if change.is_plain() { " " } else { " ({change.spelling()}) " })
          }

          return "[{name} {arc.form}]"
        }
      }

      for body in @language.grammar.symbols[label].bodies {
        number = number.checked_sub(@count(body, start, end))
          else return "[{name} {@tree(body, start, end, number, edit words)}]"
      }
    }
    :sequence(first, last) => for middle in @ending[end][last].keys().sorted() {
      right = @count(last, middle, end)
      number = number.checked_sub(@count(first, start, middle).mul(right)) else {
        parts = number.div_rem(right) else panic("an entry has a reading")
        left = @tree(first, start, middle, parts.quotient, edit words)
        return "{left} {@tree(last, middle, end, parts.remainder, edit words)}"
      }
    }
  }

  panic("the number is below the count")
}

// Returns what's printed below the line itself.
pub fn Language.answer(self, line: Str, samples: Size, shows_stats: Bool) -> Text {
  arcs = @divide(line) catch Undividable { reached } {
    letter = line[..reached].char_count() + 1
    return "  0 readings: the line can't be divided into words from letter {letter} on\n"
  }

  var chart = Chart { language: self, arcs }
  chart.fill()
  last = chart.arcs.size - 1
  count = chart.count(@grammar.start, 0, last)
  var text = match count.to_u64() {
    0 => "  0 readings: the line can be divided into words, but not as the grammar requires\n"
    1 => "  1 reading\n"
    else => "  {count.decimal()} readings\n"
  }

  parts = if count.to_u64() is some(few) and few < samples { Int(few) } else { samples }
  for index in 0..parts {
    share =
      count.mul(Nat.from_u64(u64(index))).div_rem(Nat.from_u64(u64(parts))) else panic("parts > 0")

    var words = ""
    tree = chart.tree(@grammar.start, 0, last, share.quotient, edit words)
    bullet = "  {index + 1}. "
    text.add("{bullet}{words}\n{" ".repeat(bullet.size)}{tree}\n")
  }

  if shows_stats {
    entries = chart.ending.sum(column => column.sum(starts => starts.size))
    text.add("  chart: {last + 1} boundaries, {entries} entries, {chart.pairs} pairs combined\n")
  }

  text
}
