// Finds every way to divide a line into listed words. The answer is a graph whose vertices are word
// boundaries and whose arcs are words, and each path through it is one division.
import ./bits
import ./dictionary { Dictionary }
import ./gates
import ./sites { Sites }

// A word that keeps the line's letters up to `kept_end`, and the join that follows it.
pub data Arc { to: u32, join: u32, categories: u32, kept_end: u32 }

// The words that leave a vertex have lost their start to `join`, and keep the line's letters from
// `kept_start` on.
pub data Vertex { first_arc: u32, end_arc: u32, join: u32, kept_start: u32 }

// Arcs all lead to higher vertices, and each vertex is on a path from the first to the last.
pub type Lattice {
  pub readonly line: List<u8>,  // followed by `margin` bytes of padding
  pub readonly vertices: List<Vertex>,
  pub readonly arcs: List<Arc>,
}

// This many bytes can be read from any place in a line.
pub const margin = 16

// No division gets further into the line than this many bytes.
pub data Undividable { reached: Int }

pub fn Lattice.last_vertex(self) -> Int { @vertices.size - 1 }

pub inline fn Lattice.leaving(self, vertex: Int) -> [Arc] {
  @arcs[@vertices[vertex].first_arc..@vertices[vertex].end_arc]
}

// Spells the word on an arc that leaves this vertex.
pub fn Lattice.form(self, from: Vertex, arc: Arc, dictionary: Dictionary) -> List<u8> {
  concat([
    dictionary.changes[from.join].lost_start,
    @line[from.kept_start..arc.kept_end],
    dictionary.changes[arc.join].lost_end,
  ])
}

// A place where a word may begin: its gate's join writes the line's letters from `start` to `end`.
// Its arcs end where the next boundary's begin.
data Boundary { start: u32, end: u32, gate: u32, next_here: u32, first_arc: u32 = 0 }

// The numbers of the line's own two boundaries.
const line_start: u32 = 0
const line_end: u32 = 1

// Ends a linked list, or stands for a boundary that's a dead end.
const nothing = u32.max_value()

// A vertex that's been made, linked to the others whose first arcs lead to the same place.
data Made { hash: u32, next_alike: u32, latest_before: u32 = nothing }

// Holds the lists that dividing needs, so that many lines can use the same ones.
pub type Divider {
  boundaries: List<Boundary> = [],  // in the order that a breadth-first search finds them
  arcs: List<Arc> = [],             // these lead to boundaries
  latest_at: List<u32> = [],        // the last boundary that was found at each byte
  order: List<u32> = [],
  tallies: List<u32> = [],
  vertex_of: List<u32> = [],
  made: List<Made> = [],
}

pub fn Divider.new() -> Divider { Divider {} }

// `promising` finds the same lattice as `written`, with fewer dead ends on the way.
pub fn Divider.divide(
  edit self,
  letters: Str,
  dictionary: Dictionary,
  promising: Sites,
  written: Sites,
) -> Lattice {
  require not letters.is_empty()

  var line = List<u8>()
  line.reserve_exact(letters.size + margin)
  line.extend(letters)
  line.grow_by(margin, sites.padding)
  @explore(line, dictionary, promising)
  @put_in_order(letters.size)
  lattice = @compact(line, dictionary)
  if @vertex_of[line_start] != nothing { return lattice }

  @explore(lattice.line, dictionary, written)
  fail Undividable { reached: @boundaries[2..].map(boundary => Int(boundary.end)).max() else 0 }
}

// Finds each boundary that some division reaches, and the words that leave it.
simd fn Divider.explore(edit self, line: [u8], dictionary: Dictionary, allowed: Sites) {
  size = u32(line.size - margin)
  @arcs.clear()
  @boundaries.clear()
  @boundaries.push(Boundary { start: 0, end: 0, gate: gates.edge, next_here: nothing })
  @boundaries.push(Boundary { start: size, end: size, gate: gates.edge, next_here: nothing })
  @latest_at.clear()
  @latest_at.grow_by(size, nothing)
  @latest_at.push(line_end)

  var index = 0
  while index < @boundaries.size {
    @boundaries[index].first_arc = u32(@arcs.size)
    @add_words(copy @boundaries[index], line, dictionary, allowed)
    index += 1
  }
}

// Adds an arc for each word that can begin at `from`, once for each boundary that can end it.
inline fn Divider.add_words(
  edit self,
  from: Boundary,
  line: [u8],
  dictionary: Dictionary,
  allowed: Sites,
) {
  var state = dictionary.entrances[from.gate].state else return
  var at: Int = from.end
  loop {
    next = line.load_le32(at)
    for page in 0..dictionary.pages {
      exits = dictionary.exit_pages[state.tag * dictionary.pages + page]
      var joins = exits.joins & allowed.before(next, page)
      while joins != 0 {
        exit = dictionary.exits[exits.first + bits.rank(exits.joins, bits.lowest(joins))]
        joins = bits.without_lowest(joins)
        entrance = dictionary.entrances[exit.gate]
        end = at + entrance.written_size
        if not leaves_a_trace(from, end) { continue }
        if not dictionary.gates.admits(from.gate, exit.beginning) { continue }
        if entrance.written_size > sites.depth
            and not line[at..].starts_with(dictionary.changes[entrance.join].written) {
          continue
        }

        to = @boundary(u32(at), u32(end), exit.gate)
        @arcs.push(Arc { to, join: entrance.join, categories: exit.categories, kept_end: u32(at) })
      }
    }

    state = dictionary.automaton.step(state, u8.wrap(next)) else return
    at += 1
  }
}

// Whether a word and the joins on both its sides write any letter, if the second join ends at
// `end`. A word that writes none could be repeated without limit.
fn leaves_a_trace(from: Boundary, end: Int) -> Bool { from.start < end }

// Returns the number of this boundary, adding it if it's new.
inline fn Divider.boundary(edit self, start: u32, end: u32, gate: u32) -> u32 {
  var known = @latest_at[start]
  while known != nothing {
    if @boundaries[known].gate == gate { return known }
    known = @boundaries[known].next_here
  }

  added = u32(@boundaries.size)
  @boundaries.push(Boundary { start, end, gate, next_here: @latest_at[start] })
  @latest_at[start] = added
  added
}

// Sorts the boundaries by the sum of their start and end, keeping the order of those that tie.
// Every word leaves a trace, so every arc leads to a boundary with a greater sum.
fn Divider.put_in_order(edit self, size: Int) {
  @tallies.clear()
  @tallies.grow_by(2 * size + 1, 0)
  for boundary in @boundaries { @tallies[Int(boundary.start) + boundary.end] += 1 }

  var total: u32 = 0
  for edit tally in @tallies { (tally, total) = (total, total + tally) }

  @order.clear()
  @order.grow_by(@boundaries.size, 0)
  for index, boundary in @boundaries {
    edit place = @tallies[Int(boundary.start) + boundary.end]
    @order[place] = u32(index)
    place += 1
  }
}

// Drops the boundaries that don't lead to the end of the line, merges those that go on in the same
// ways, and numbers the rest in order. Parsing can take the cube of their number.
fn Divider.compact(edit self, take line: List<u8>, dictionary: Dictionary) -> Lattice {
  var lattice = Lattice { line, vertices: [], arcs: [] }
  lattice.vertices.reserve_exact(@boundaries.size)
  lattice.arcs.reserve_exact(@arcs.size)
  @vertex_of.clear()
  @vertex_of.grow_by(@boundaries.size, nothing)
  @made.clear()

  // Vertices are first numbered from the end of the line.
  @vertex_of[line_end] = 0
  lattice.vertices.push(Vertex { first_arc: 0, end_arc: 0, join: 0, kept_start: 0 })
  @made.push(Made { hash: 0, next_alike: nothing })
  for index in reverse @order {
    boundary = @boundaries[index]
    end_arc = @boundaries.get(index + 1)?.first_arc else u32(@arcs.size)
    first_arc = u32(lattice.arcs.size)
    for arc in @arcs[boundary.first_arc..end_arc] {
      to = @vertex_of[arc.to]
      if to != nothing { lattice.arcs.push(Arc { ..arc, to }) }
    }

    if lattice.arcs.size == first_arc { continue }
    vertex = Vertex {
      first_arc,
      end_arc: u32(lattice.arcs.size),
      join: dictionary.entrances[boundary.gate].join,
      kept_start: boundary.end,
    }

    @vertex_of[index] = lattice.add_or_merge(vertex, edit @made, dictionary)
  }

  last = u32(lattice.last_vertex())
  lattice.vertices.reverse()
  for edit arc in lattice.arcs { arc.to = last - arc.to }
  lattice
}

// Returns the number of the vertex that has the same words as this one, whose arcs are the last.
inline fn Lattice.add_or_merge(
  edit self,
  vertex: Vertex,
  edit made: List<Made>,
  dictionary: Dictionary,
) -> u32 {
  first = @arcs[vertex.first_arc]
  start_size = dictionary.changes[vertex.join].lost_start.size + first.kept_end - vertex.kept_start
  hash = u32.wrap(start_size) +% ((vertex.end_arc - vertex.first_arc) <<% 10) +% (first.join <<% 20)
  var other = made[first.to].latest_before
  while other != nothing {
    if made[other].hash == hash and @have_same_words(@vertices[other], vertex, dictionary) {
      @arcs.truncate(vertex.first_arc)
      return other
    }

    other = made[other].next_alike
  }

  added = u32(@vertices.size)
  @vertices.push(vertex)
  made.push(Made { hash, next_alike: made[first.to].latest_before })
  made[first.to].latest_before = added
  added
}

fn Lattice.have_same_words(self, a: Vertex, b: Vertex, dictionary: Dictionary) -> Bool {
  (a_arcs, b_arcs) = (@arcs[a.first_arc..a.end_arc], @arcs[b.first_arc..b.end_arc])
  if a_arcs.size != b_arcs.size { return false }

  // Nearly always, each pair of arcs spells its word from the same place in the line.
  (a_lost, b_lost) = (dictionary.changes[a.join].lost_start, dictionary.changes[b.join].lost_start)
  start_alike = a.kept_start == b.kept_start and a_lost == b_lost
  for index, a_arc in a_arcs {
    b_arc = b_arcs[index]
    if a_arc.to != b_arc.to or a_arc.join != b_arc.join { return false }
    if start_alike and a_arc.kept_end == b_arc.kept_end { continue }
    if @form(a, a_arc, dictionary) != @form(b, b_arc, dictionary) { return false }
  }

  true
}
