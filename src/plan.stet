// The grammar, laid out for filling a chart and for reading samples out of it.
//
// A plan numbers its own labels, so that each comes after those that it can end with. Labels that
// can end with each other are a circle, and are in order of rank.
//
// Most sequences only serve to make one category, so a plan can leave them out, and add the product
// of their parts straight to that category.
import graph { Graph }
import ./bits
import ./costs { Cost }
import ./grammar { Grammar, Label, Side }
import ./neighbors { Neighbors }
import ./repeats { Repeats }

// An entry that meets one labeled `partner` makes one labeled `result`. If that's a category,
// `cost` is its right side's. The list that has the pairing says which side the partner is on.
pub data Pairing { partner: u32, result: u32, cost: u32 = 0 }

// What to do with a new entry. `parents` are the categories that it completes. Both lists begin
// with those that lead to its own label, or to one in its circle.
pub data Role {
  parents: List<u32>,
  circular_parents: Size,
  pairings: List<Pairing>,  // with the partner before the entry
  circular_pairings: Size,
  is_left: Bool = false,   // whether it can have a partner after it
  ends_with_itself: Bool,  // and is in no circle with others
  circle_start: Size,
  circle_end: Size,  // 0 if it's in no circle with others
}

// The right side of a rule, or the two parts of a sequence.
pub data Body { first: u32?, last: u32, cost: Cost = 0 }

pub fn Body.part_at(self, side: Side) -> Int {
  if side is :start { @first else @last } else { @last }
}

// `label` is the grammar's own for it, and `name` is none for a sequence.
pub data Node { label: Label, name: Text?, has_words: Bool, bodies: List<Body> }

// The last three lists have a set of labels for each of the words' sets of categories, and then one
// for the edge of the line.
pub type Plan {
  pub readonly start: Int,
  pub readonly pages: Int,  // in a set of labels
  pub readonly roles: List<Role> = [],
  pub readonly right_labels: List<u64>,  // the set of those that can have a partner before them
  pub readonly nodes: List<Node> = [],
  pairings_after: List<List<Pairing>>,  // like a role's, but with the partner after the label
  pub readonly repeats: Repeats,
  pub readonly word_labels: List<u64> = [],
  pub readonly may_follow: List<u64> = [],  // the labels that can stand after such a word
  pub readonly may_precede: List<u64> = [],
}
  claim 0 <= @roles.size <= 64 * @pages and @right_labels.size == @pages
  // Both labels of every pair are known to be such, since only their entries are looked at.
  claim every role in @roles {
    every pairing in role.pairings { @is_left(pairing.partner) }
  }
  claim every label: Int { bits.contains(@right_labels, label) == @is_right(label) }

// Whether a label can have a partner after it.
pub spec fn Plan.is_left(self, label: Int) -> Bool {
  @roles.get(label) is some(role) and role.is_left
}

pub spec fn Plan.is_right(self, label: Int) -> Bool { not @pairings_of(label).is_empty() }

pub spec fn Plan.pairings_of(self, label: Int) -> [Pairing] {
  if @roles.get(label) is some(role) { role.pairings } else { [] }
}

// The pairings in which a label has its partner at this side.
pub inline fn Plan.pairings_at(self, label: Int, side: Side) -> [Pairing] {
  if side is :start { @roles[label].pairings } else { @pairings_after[label] }
}

pub fn Plan.new(
  grammar: Grammar,
  word_category_count: Size,
  category_sets: [List<Label>],
  keeps_sequences: Bool,
) -> Plan {
  symbols = grammar.symbols[..]
  is_kept = symbols.map(symbol => keeps_sequences or not is_shortcut(symbol))
  circles = circles_of(symbols, is_kept)
  kept = circles.flatten()
  var numbers = List<u32?>.filled(symbols.size, none)
  for number, label in kept { numbers[label] = u32(number) }

  var roles = List<Role>(), nodes = List<Node>()
  for circle in circles {
    start = roles.size
    for label in circle {
      roles.push(role_of(grammar, label, numbers, start, start + circle.size))
      nodes.push(node_of(grammar, label, numbers, label < word_category_count))
    }
  }

  mark_left_labels(edit roles)
  word_sets = category_sets.map(set => set.map(label => number_of(numbers, label)))
  var plan = Plan {
    start: number_of(numbers, grammar.start),
    pages: bits.pages_for(roles.size),
    right_labels: right_labels_of(roles),
    pairings_after: pairings_after(nodes),
    repeats: Repeats(nodes, word_sets),
    roles,
    nodes,
  }

  neighbors = Neighbors(grammar, word_category_count)
  for set in category_sets { plan.add_set(set, kept, neighbors) }
  plan.add_set([word_category_count], kept, neighbors)
  for index, set in word_sets {
    for label in set {
      bits.add(edit plan.word_labels.chunk(index, plan.pages), label)
    }
  }

  plan
}

fn pairings_after(nodes: [Node]) -> List<List<Pairing>> {
  var by_first = List.filled(nodes.size, List<Pairing>())
  for label, node in nodes {
    for body in node.bodies {
      first = body.first else continue
      by_first[first].push(Pairing { partner: body.last, result: u32(label), cost: u32(body.cost) })
    }
  }

  by_first
}

fn mark_left_labels(edit roles: [Role]) {
  claim every role in roles {
    every pairing in role.pairings {
      pairing.partner < roles.size and roles[pairing.partner].is_left
    }
  }

  for label in 0..roles.size {
    for pairing in copy roles[label].pairings { roles[pairing.partner].is_left = true }
  }
}

fn right_labels_of(roles: [Role]) -> List<u64> {
  claim result.size == bits.pages_for(roles.size)
  claim every label: Int {
    bits.contains(result, label)
      == (0 <= label < roles.size and not roles[label].pairings.is_empty())
  }

  var set = List.filled(bits.pages_for(roles.size), u64(0))
  for label, role in roles {
    if not role.pairings.is_empty() { bits.add(edit set, label) }
  }

  set
}

// Whether this is a sequence that a plan can leave out.
fn is_shortcut(symbol: grammar.Symbol) -> Bool {
  symbol.shape is :sequence(_, _)
    and symbol.partners_after.is_empty()
    and symbol.completes.size == 1
}

fn number_of(numbers: [u32?], label: Label) -> u32 {
  numbers[label] else panic("only a sequence that's no part of another is left out")
}

// Lists the kept labels in the plan's order, with each circle together.
fn circles_of(symbols: [grammar.Symbol], is_kept: [Bool]) -> List<List<Label>> {
  var edges = List<(Int, Int)>()
  for label, symbol in symbols {
    for body in symbol.bodies { edges.push((label, body)) }
    if symbol.shape is :sequence(_, last) { edges.push((label, last)) }
  }

  ends_with =
    Graph.from_edges(symbols.size, edges) else panic("a grammar has fewer than 2^28 labels")
  ends_with.strongly_connected_components().to_lists().map(circle => {
    circle.filter(label => is_kept[label]).sorted_by(label => symbols[label].rank)
  })
}

// The label's circle has the numbers from `start` up to `end`.
fn role_of(grammar: Grammar, label: Label, numbers: [u32?], start: Size, end: Size) -> Role {
  symbols = grammar.symbols[..]
  parents = symbols[label].completes.map(category => number_of(numbers, category)).sorted()
  pairings = symbols[label].partners_before
    .map(pairing => {
      partner = number_of(numbers, pairing.partner)
      if numbers[pairing.result] is some(sequence) { return Pairing { partner, result: sequence } }
      category = symbols[pairing.result].completes[0]
      cost = u32(grammar.costs[(category, pairing.result)])
      Pairing { partner, result: number_of(numbers, category), cost }
    })
    .sorted_by(pairing => pairing.result)

  circular_pairings = pairings.count(pairing => pairing.result < end)
  is_alone = end == start + 1
  Role {
    circular_parents: parents.count(parent => parent < end),
    parents,
    circular_pairings,
    pairings,
    ends_with_itself: is_alone and circular_pairings > 0,
    circle_start: start,
    circle_end: if is_alone { 0 } else { end },
  }
}

fn node_of(grammar: Grammar, label: Label, numbers: [u32?], has_words: Bool) -> Node {
  symbol = grammar.symbols[label]
  match symbol.shape {
    :category(name) => Node {
      label,
      name,
      has_words,
      bodies: symbol.bodies.map(body => {
        cost = grammar.costs[(label, body)]
        if numbers[body] is some(last) {
          Body { first: none, last, cost }
        } else {
          Body { ..parts(grammar.symbols[body], numbers), cost }
        }
      }),
    }
    :sequence(_, _) => Node { label, name: none, has_words, bodies: [parts(symbol, numbers)] }
  }
}

fn parts(symbol: grammar.Symbol, numbers: [u32?]) -> Body {
  :sequence(first, last) = symbol.shape else panic("only a sequence has parts")
  Body { first: number_of(numbers, first), last: number_of(numbers, last) }
}

fn Plan.add_set(edit self, set: [Label], kept: [Label], neighbors: Neighbors) {
  first = 64 * @word_labels.size
  @word_labels.grow_by(@pages, 0)
  @may_follow.grow_by(@pages, 0)
  @may_precede.grow_by(@pages, 0)
  for number, label in kept {
    if neighbors.can_follow(label, set) { bits.add(edit @may_follow, first + number) }
    if neighbors.can_precede(label, set) { bits.add(edit @may_precede, first + number) }
  }
}

pub inline fn Plan.word_has(self, categories: Int, label: Int) -> Bool {
  (@word_labels[categories * @pages + bits.page_of(label)] & bits.bit_of(label)) != 0
}
