// Which labels can stand next to which words in a reading of a whole line.
//
// An entry that can't stand where it is belongs to no reading, so it's left out of the chart. With
// `Text -> Text Clause`, for one, a Text can only start the line, and a line of n clauses then has
// n entries for Text, and not n² / 2.
import graph { Graph }
import ./grammar { Grammar, Label, Side, Symbol }

// What each label can have on one of its sides. A neighbor is a category of words, or, after the
// last of those, the edge of the line. Neighbor n is bit `n % 64` of `pages[n / 64][label]`.
type Table { pages: List<List<u64>> }

pub type Neighbors { start: Table, end: Table }

pub fn Neighbors.new(grammar: Grammar, word_category_count: Size) -> Neighbors {
  Neighbors {
    start: Table.new(grammar, word_category_count, :start),
    end: Table.new(grammar, word_category_count, :end),
  }
}

fn Table.new(grammar: Grammar, word_category_count: Size, side: Side) -> Table {
  label_count = grammar.symbols.size
  sources = neighbor_sources(grammar.symbols, side)
  components = sources.strongly_connected_components()
  pages = List.filled_by(word_category_count / 64 + 1, page => {
    var bits = List<u64>.filled(2 * label_count, 0)
    for neighbor in 64 * page..min(64 * page + 64, word_category_count + 1) {
      node = if neighbor == word_category_count { grammar.start } else { label_count + neighbor }
      bits[node] |= u64(1 << (neighbor % 64))
    }

    copy sources.gather_bits(components, bits)[..label_count]
  })

  Table { pages }
}

// Makes a graph with two nodes for each label. The first stands for its neighbors on this side, and
// the second for the words that it can have at its opposite end. Each includes all that it leads
// to.
fn neighbor_sources(symbols: [Symbol], side: Side) -> Graph {
  var edges = List<(Int, Int)>()
  for label, symbol in symbols {
    for part in parts_at(symbol, side) { edges.push((part, label)) }
    pairings = if side is :start { symbol.partners_before[..] } else { symbol.partners_after[..] }
    for pairing in pairings { edges.push((label, symbols.size + pairing.partner)) }
    for part in parts_at(symbol, if side is :start { :end } else { :start }) {
      edges.push((symbols.size + label, symbols.size + part))
    }
  }

  Graph.from_edges(2 * symbols.size, edges) else panic("a grammar has fewer than 2^28 labels")
}

// The labels that an entry with this symbol can have as its part at this side.
fn parts_at(symbol: Symbol, side: Side) -> List<Label> {
  match symbol.shape {
    :category(_) => symbol.bodies
    :sequence(first, last) => [if side is :start { first } else { last }]
  }
}

fn Table.allows(self, label: Label, neighbors: [Int]) -> Bool {
  neighbors.any(neighbor => ((@pages[neighbor / 64][label] >> (neighbor % 64)) & 1) == 1)
}

// Whether an entry with this label can stand after a word of one of these categories.
pub fn Neighbors.can_follow(self, label: Label, categories: [Int]) -> Bool {
  @start.allows(label, categories)
}

pub fn Neighbors.can_precede(self, label: Label, categories: [Int]) -> Bool {
  @end.allows(label, categories)
}
