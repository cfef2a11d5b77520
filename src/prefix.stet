// The first words of a division, and the least price of a whole line that goes on with each word
// that can come next. A vertex is "on" the prefix if its words pass through it.
//
// Adding a word only looks at the entries that end or start after it. So following a division to
// its end is at most one pass over the chart, however many trees and ties there are.
import ./forest { Entry, Forest, Price }

// Stands for the price of what can't be done. It's above any that a line in memory could have, and
// a few of them can still be added up.
const impossible = Price { cost: 1 << 60, words: 0 }

pub type Prefix {
  forest: read Forest,
  starting: List<List<Entry>>,  // at each vertex, with parts before what they make
  ending: List<List<Entry>>,
  is_on: List<Bool>,
  vertices: List<Int> = [],  // where each word ends

  // For an entry with both ends on the prefix, the least price of reading those words as it.
  inside: List<Price>,

  // For an entry that starts on the prefix, the least price of all the rest of a reading that has
  // the prefix's words before it.
  outside: List<Price>,

  // For an arc that starts on the prefix, the least price of a reading that goes on with it.
  onward: List<Price>,

  // For each label, the entries that the latest words can be read as.
  finished: List<List<Entry>>,
}

// Returns the prefix that has no words.
pub fn Prefix.new(forest: Forest) -> Prefix {
  lattice = forest.view.line.lattice
  var starting = List.filled(lattice.vertices.size, List<Entry>()), ending = copy starting
  for entry in forest.entries {
    starting[entry.start].push(entry)
    ending[entry.end].push(entry)
  }

  entry_count = forest.view.chart.entry_count()
  var prefix = Prefix {
    forest,
    starting,
    ending,
    is_on: List.filled(lattice.vertices.size, false),
    inside: List.filled(entry_count, impossible),
    outside: List.filled(entry_count, impossible),
    onward: List.filled(lattice.arcs.size, impossible),
    finished: List.filled(forest.view.language.plan.nodes.size, List<Entry>()),
  }

  prefix.is_on[0] = true
  prefix.outside[forest.root().number] = Price { cost: 0, words: 0 }
  prefix.look_ahead(0)
  prefix
}

pub fn Prefix.size(self) -> Int { @vertices.size }

// Returns the least price of the readings that go on with this arc, or none if none does.
pub fn Prefix.price_with(self, arc: Int) -> Price? {
  if @onward[arc] == impossible { none } else { @onward[arc] }
}

// Keeps just the first `size` words.
pub fn Prefix.truncate(edit self, size: Int) {
  for vertex in @vertices[size..] { @is_on[vertex] = false }
  @vertices.truncate(size)
}

// Adds an arc that starts where the prefix ends.
pub fn Prefix.push(edit self, arc: Int) {
  vertex = @forest.view.line.lattice.arcs[arc].to
  @vertices.push(vertex)
  @is_on[vertex] = true
  @look_back(vertex, arc)
  for entry in @starting[vertex] { @outside[entry.number] = @outside_as_last_part(entry) }
  for entry in @ending[vertex] { @finished[entry.label].clear() }
  @look_ahead(vertex)
}

// Works out `inside` for the entries that end with the last arc.
simd fn Prefix.look_back(edit self, vertex: Int, last_arc: Int) {
  for entry in @ending[vertex] {
    var least = impossible
    if @is_on[entry.start] and @outside[entry.number] != impossible {
      @forest.each_way(entry, way => match way.parts {
        :word(arc) => if arc == last_arc { least.lower_to(way.price) }
        :one(part) => least.lower_to(way.price.plus(@inside[part.number]))
        :two(before, after) => if @is_on[after.start] {
          least.lower_to(way.price.plus(@inside[before.number]).plus(@inside[after.number]))
        }
      })
    }

    @inside[entry.number] = least
    if least != impossible { @finished[entry.label].push(entry) }
  }
}

// The least that can be outside an entry that starts where the prefix ends, if it has a partner
// before it.
simd fn Prefix.outside_as_last_part(self, entry: Entry) -> Price {
  var least = impossible
  for pairing in @forest.view.language.plan.roles[entry.label].pairings {
    for partner in @finished[pairing.partner] {
      whole = @forest.entry(pairing.result, partner.start, entry.end) else continue
      rule = Price { cost: pairing.cost, words: 0 }
      least.lower_to(@outside[whole.number].plus(rule).plus(@inside[partner.number]))
    }
  }

  least
}

// Passes `outside` down from the entries that start here to their first parts, and so to the arcs.
simd fn Prefix.look_ahead(edit self, vertex: Int) {
  from = @forest.view.line.lattice.vertices[vertex]
  @onward[from.first_arc..from.end_arc].fill(impossible)
  for entry in reverse @starting[vertex] {
    around = copy @outside[entry.number]
    if around == impossible { continue }
    @forest.each_way(entry, way => {
      price = around.plus(way.price)
      match way.parts {
        :word(arc) => @onward[arc].lower_to(price)
        :one(part) => @outside[part.number].lower_to(price)
        :two(before, after) =>
          @outside[before.number].lower_to(price.plus(@forest.least[after.number]))
      }
    })
  }
}
