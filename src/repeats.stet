// Tells whether a line is worth sweeping, which takes about as long as filling its chart.
//
// `Text -> Text Clause` is a recursion that repeats a Clause, so a Text can be as long as a run of
// words that may all be in clauses. If another rule puts something beside a Text, the next word
// can't tell that place from those inside the run. A wrong guess here changes no reading.
import graph { Graph }
import ./bits
import ./grammar { Side }
import ./lattice { Lattice }
import ./plan { Node }

// These are sets of recursions. Labels that recur through each other at one side share a bit, and
// after 64 recursions the bits are used again.
pub type Repeats {
  of_words: List<u64>,  // for each set of categories, those that can repeat such a word
  flanked: List<u64>,   // for each side, those that can have something else there
}

pub fn Repeats.new(nodes: [Node], category_sets: [List<u32>]) -> Repeats {
  wholes = part_to_whole(nodes, Side.all)
  components = wholes.strongly_connected_components()
  inner_sides = wholes.gather_bits(components, sides_with_partners(nodes))
  var repeated = List.filled(nodes.size, u64(0)), flanked = List.filled(Side.all.size, u64(0))
  for index, recursion in Side.all.flat_map(side => recursions_at(side, nodes, inner_sides)) {
    for label in recursion.repeated { repeated[label] |= bits.bit_of(index) }
    for side in Side.all {
      if (recursion.flanks & bit_of(side)) != 0 { flanked[Int(side)] |= bits.bit_of(index) }
    }
  }

  within = wholes.gather_bits(components, repeated)
  var of_words = List.filled(category_sets.size, u64(0))
  for index, set in category_sets {
    for label in set { of_words[index] |= within[label] }
  }

  Repeats { of_words, flanked }
}

// Makes a graph that leads from each label to those that can have it as a part at these sides.
fn part_to_whole(nodes: [Node], sides: [Side]) -> Graph {
  Graph
    .of(nodes, (edges, node) => {
      for body in node.bodies { edges.add_all(sides.map(side => body.part_at(side))) }
    })
    .reversed()
}

fn bit_of(side: Side) -> u64 { bits.bit_of(Int(side)) }

// Returns the set of sides at which each label can have a partner.
fn sides_with_partners(nodes: [Node]) -> List<u64> {
  var sides = List.filled(nodes.size, u64(0))
  for node in nodes {
    for body in node.bodies {
      first = body.first else continue
      sides[first] |= bit_of(:end)
      sides[body.last] |= bit_of(:start)
    }
  }

  sides
}

// `flanks` is the set of sides at which other rules can put something beside it.
data Recursion { repeated: List<Int> = [], flanks: u64 = 0 }

// `inner_sides` has each label's set of the sides that needn't be at the line's edge.
fn recursions_at(side: Side, nodes: [Node], inner_sides: [u64]) -> List<Recursion> {
  circle_of = part_to_whole(nodes, [side]).strongly_connected_components().labels
  var circles = List.filled(nodes.size, Recursion {})
  for label, node in nodes {
    for body in node.bodies {
      (near, far) = (body.part_at(side), body.part_at(side.opposite()))
      recurs = circle_of[near] == circle_of[label]
      if not recurs { circles[circle_of[near]].flanks |= inner_sides[label] }
      if body.first is none { continue }

      circles[circle_of[far]].flanks |= inner_sides[label] | bit_of(side)
      edit circle = circles[circle_of[near]]
      if recurs { circle.repeated.push(far) } else { circle.flanks |= bit_of(side.opposite()) }
    }
  }

  circles.filter(circle => not circle.repeated.is_empty())
}

// A line is looked at in steps of this many vertices. A shorter run has too few entries to matter.
const step = 128

// Whether runs that something can stand beside, at this side, may add much to the line's chart.
pub fn Repeats.may_crowd(self, side: Side, lattice: Lattice) -> Bool {
  if lattice.vertices.size <= step { return false }

  // A run can have entries from each of its steps to each later one.
  crossed = @crossed_steps(@flanked[Int(side)], lattice)
  var run = 0, spans = 0
  for is_crossed in crossed {
    run = if is_crossed { run + 1 } else { 0 }
    spans += run
  }

  4 * spans >= crossed.size
}

// Returns, for each step, whether one of these recursions can repeat all the words on a way across.
fn Repeats.crossed_steps(self, recursions: u64, lattice: Lattice) -> List<Bool> {
  var crossed = List.filled(lattice.vertices.size.ceil_div(step), false)
  var running = List.filled(lattice.vertices.size, u64(0))
  running[0] = recursions
  for vertex in 0..running.size {
    for arc in lattice.leaving(vertex) {
      going_on = running[vertex] & @of_words[arc.categories]
      if arc.to / step == vertex / step {
        running[arc.to] |= going_on
      } else {
        running[arc.to] = recursions
        if going_on != 0 { crossed[vertex / step] = true }
      }
    }
  }

  crossed
}
