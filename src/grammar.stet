// The grammar. A line such as `S -> NP VP | VP` gives the ways to make a category, and a whole
// line of text has to be the first rule's category. Each right side may end with a cost.
//
// A long rule is recognized a category at a time, so that entries always combine in pairs. Rules
// that begin alike share that work.
import graph
import ./costs { Cost }
import ./slips { Warning }
import ./source { Mistake }

// What an entry has recognized. The word list's categories keep their own numbers.
pub type Label = Int

// A sequence is the first two or more categories of some rule.
pub type Shape = category(Text) | sequence(first: Label, last: Label)

// An entry that meets one labeled `partner` makes one labeled `result`.
pub data Pairing { partner: Label, result: Label }

pub data Symbol {
  shape: Shape,
  partners_before: List<Pairing> = [],
  partners_after: List<Pairing> = [],
  bodies: List<Label> = [],     // the right sides of this category's rules
  completes: List<Label> = [],  // the categories that have this among their bodies
  rank: Int = 0,                // lower than that of all it completes
}

// One end of an entry, or of a tile.
pub type Side = start | end

pub fn Side.opposite(self) -> Side {
  if self is :start { :end } else { :start }
}

pub type Grammar {
  pub readonly symbols: List<Symbol>,
  pub readonly start: Label,
  pub readonly costs: Map<(Label, Label), Cost>,  // of each category and body
  pub readonly warnings: List<Warning>,
}

type Builder {
  symbols: List<Symbol> = [],
  labels: Map<Shape, Label> = Map(),
  rule_lines: Map<(Label, Label), Int> = Map(),  // where each category and body is first given
  first_uses: Map<Label, Int> = Map(),           // where each category is first on a right side
  costs: Map<(Label, Label), Cost> = Map(),
}

pub fn read(text: Str, word_categories: [Text]) -> Grammar {
  var builder = Builder {}
  for name in word_categories { _ = builder.label(:category(name)) }

  source.each_line(text, (line_number, fields) => {
    [name, "->", ..] = fields
      else fail Mistake { line_number, message: "expected `CATEGORY -> CATEGORIES`" }

    category = builder.category(name, line_number)
    for side in fields[2..].split_where(field => field == "|") {
      if side.last() is some(last) and costs.cost_in(last) is some(cost) {
        builder.add_rule(category, side[..side.size - 1], cost, line_number)
      } else {
        builder.add_rule(category, side, 0, line_number)
      }
    }
  })

  if builder.rule_lines.is_empty() {
    fail Mistake { line_number: 1, message: "the grammar has no rules" }
  }

  builder.check_all_defined(word_categories.size)
  builder.assign_ranks()
  warnings = builder.never_finished(word_categories.size)
  Grammar {
    start: builder.rule_lines.key_at(0).0,
    symbols: builder.symbols,
    costs: builder.costs,
    warnings,
  }
}

// Lists the categories that no rule uses. They may be misspelled, or a word list may just have more
// than this grammar needs.
pub fn Grammar.unused_categories(self) -> List<Text> {
  var unused = List<Text>()
  for label, symbol in @symbols {
    has_partners = not symbol.partners_before.is_empty() or not symbol.partners_after.is_empty()
    if label != @start and not has_partners and symbol.completes.is_empty() {
      unused.push(@name(label))
    }
  }

  unused
}

// Spells a label as its categories, with spaces between them.
pub fn Grammar.name(self, label: Label) -> Text { name(@symbols, label) }

fn name(symbols: [Symbol], label: Label) -> Text {
  match symbols[label].shape {
    :category(name) => name
    :sequence(first, last) => "{name(symbols, first)} {name(symbols, last)}"
  }
}

// Returns the label for this shape, adding it if it's new.
fn Builder.label(edit self, shape: Shape) -> Label {
  if @labels.get(shape) is some(known) { return known }

  label = @symbols.size
  @labels[shape] = label
  @symbols.push(Symbol { shape })
  if shape is :sequence(first, last) {
    @symbols[first].partners_after.push(Pairing { partner: last, result: label })
    @symbols[last].partners_before.push(Pairing { partner: first, result: label })
  }

  label
}

fn Builder.category(edit self, name: Str, line_number: Int) -> Label {
  source.check_category(name, line_number)
  @label(:category(name))
}

fn Builder.add_rule(edit self, category: Label, names: [Str], cost: Cost, line_number: Int) {
  var so_far: Label? = none
  for name in names {
    next = @category(name, line_number)
    _ = @first_uses.get_or_insert(next, line_number)
    so_far = if so_far is some(first) { @label(:sequence(first, next)) } else { next }
  }

  body = so_far else fail Mistake { line_number, message: "a rule's right side can't be empty" }
  edit least = @costs.get_or_insert((category, body), cost)
  least = min(least, cost)

  // A rule that's given twice would double the count of every reading that uses it.
  if @rule_lines.has((category, body)) { return }
  @rule_lines[(category, body)] = line_number
  @symbols[category].bodies.push(body)
  @symbols[body].completes.push(category)
}

// A misspelled category would quietly lose readings.
fn Builder.check_all_defined(self, word_category_count: Int) {
  for label, line_number in @first_uses {
    if label >= word_category_count and @symbols[label].bodies.is_empty() {
      fail Mistake { line_number, message: "no word or rule makes `{name(@symbols, label)}`" }
    }
  }
}

// Warns of each category that no run of words can be, at its first rule.
fn Builder.never_finished(self, word_category_count: Int) -> List<Warning> {
  can_finish = finishable(@symbols, word_category_count)
  var seen = Set<Label>(), warnings = List<Warning>()
  for (category, _), line_number in @rule_lines {
    if not can_finish[category] and seen.add(category) {
      message = "`{name(@symbols, category)}` can never be finished: no run of listed words is one"
      warnings.push(Warning { line_number, message })
    }
  }

  warnings
}

// Returns, for each label, whether some run of words can be it. It works up from the words'
// categories, so a sequence is reached when the later of its two halves is.
fn finishable(symbols: [Symbol], word_category_count: Int) -> List<Bool> {
  var reached = List.filled(symbols.size, false)
  var waiting = List.filled_by(word_category_count, label => label)
  while waiting.pop() is some(label) {
    if reached[label] { continue }
    reached[label] = true
    symbol = symbols[label]
    waiting.extend(symbol.completes)
    for pairing in symbol.partners_before + symbol.partners_after {
      if reached[pairing.partner] { waiting.push(pairing.result) }
    }
  }

  reached
}

fn Builder.assign_ranks(edit self) {
  needs = graph.Graph.of(@symbols, (edges, symbol) => edges.add_all(symbol.bodies))
  order = needs.reverse_toposort() catch cycle {
    labels = cycle.nodes.map(node => Int(node)) + [Int(cycle.nodes[0])]
    names = labels.map(label => name(@symbols, label)).join(" -> ")
    fail Mistake {
      line_number: @rule_lines[(labels[0], labels[1])],
      message: "`{names}` goes in a circle, which would give endless readings",
    }
  }

  for rank, label in order { @symbols[Int(label)].rank = rank }
}
