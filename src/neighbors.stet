// Which labels can stand next to which words in a reading of a whole line.
//
// An entry that can't stand where it is belongs to no reading, so it's left out of the chart. With
// `Text -> Text Clause`, for one, a Text can only start the line, and a line of n clauses then has
// n entries for Text, and not n² / 2.
import bitset { BitSet }
import graph { Graph }
import ./chart { Side }
import ./grammar { Grammar, Label, Symbol }
import ./lattice { Lattice }
import ./lexicon { Lexicon }

// For one side of an entry, the labels that can have a word of each category on that side, and last
// those that can have the edge of the line there.
type Table { labels: List<BitSet> }

pub type Neighbors { start: Table, end: Table }

pub fn Neighbors.new(grammar: Grammar, word_category_count: Size) -> Neighbors {
  Neighbors {
    start: Table.new(grammar, word_category_count, :start),
    end: Table.new(grammar, word_category_count, :end),
  }
}

fn Table.new(grammar: Grammar, word_category_count: Size, side: Side) -> Table {
  symbols = grammar.symbols[..]
  inward = corners(symbols, side)
  from_word = corners(symbols, side.opposite()).reversed()
  var labels = List.filled_by(word_category_count, category => {
    // The word is at the near corner of some entry, whose partner has the label at its own.
    var partners = List<Label>()

    // allow(slow-guard): the search takes longer than checking where it starts
    for label, has_word_at_corner in from_word.reached([category]) {
      if not has_word_at_corner { continue }
      for pairing in side.opposite().pairings(symbols[label]) { partners.push(pairing.partner) }
    }

    // allow(slow-guard): as above
    to_set(inward.reached(partners))
  })

  // allow(slow-guard): as above
  labels.push(to_set(inward.reached([grammar.start])))
  Table { labels }
}

// Leads from each label to the parts that it can have at this side.
fn corners(symbols: [Symbol], side: Side) -> Graph {
  Graph.of(symbols, (edges, symbol) => match symbol.shape {
    :category(_) => edges.add_all(symbol.bodies)
    :sequence(first, last) => edges.add(if side is :start { first } else { last })
  })
}

fn to_set(flags: [Bool]) -> BitSet {
  var set = BitSet()
  for label, is_set in flags {
    if is_set { set.add(label) }
  }

  set
}

// What's before and after each vertex of one line, as indexes into a Table.
pub type Surroundings { before: List<List<Int>>, after: List<List<Int>> }

pub fn Surroundings.new(lattice: Lattice, lexicon: Lexicon) -> Surroundings {
  var before = List.filled(lattice.arcs.size, List<Int>()), after = copy before
  for vertex, leaving in lattice.arcs {
    for arc in leaving {
      for category in lexicon.words[arc.word].categories {
        _ = after[vertex].push_unique(category)
        _ = before[arc.to].push_unique(category)
      }
    }
  }

  edge = lexicon.category_names.size
  before[0].push(edge)
  after[lattice.last_vertex()].push(edge)
  Surroundings { before, after }
}

// Whether an entry with this label could be part of a reading, between these two vertices.
pub fn Neighbors.allow(self, label: Label, line: Surroundings, start: Int, end: Int) -> Bool {
  @start.allows(label, line.before[start]) and @end.allows(label, line.after[end])
}

fn Table.allows(self, label: Label, neighbors: [Int]) -> Bool {
  neighbors.any(neighbor => @labels[neighbor].has(label))
}
