// Finds every way to divide a line into listed words. The answer is a graph whose vertices are word
// boundaries and whose arcs are words, and each path through it is one division.
import ./dictionary { Dictionary }
import ./search { Search, line_end, line_start }
import ./sites { Sites }

// A word that keeps the line's letters up to `kept_end`, and the join that follows it.
pub data Arc { to: u32 = 0, join: u32 = 0, categories: u32 = 0, kept_end: u32 = 0 }

// The words that leave a vertex have lost their start to `join`, and keep the line's letters from
// `kept_start` on.
pub data Vertex { first_arc: u32, end_arc: u32, join: u32, kept_start: u32 }

// Arcs all lead to higher vertices, and each vertex is on a path from the first to the last.
pub type Lattice {
  pub readonly line: List<u8>,  // followed by `margin` bytes of padding
  pub readonly vertices: List<Vertex>,
  pub readonly arcs: List<Arc>,
}

// This many bytes can be read from any place in a line.
pub const margin = 16

// No division gets further into the line than this many bytes.
pub data Undividable { reached: Int }

pub fn Lattice.last_vertex(self) -> Int { @vertices.size - 1 }

pub inline fn Lattice.leaving(self, vertex: Int) -> [Arc] {
  @arcs[@vertices[vertex].first_arc..@vertices[vertex].end_arc]
}

// Spells the word on an arc that leaves this vertex.
pub fn Lattice.form(self, from: Vertex, arc: Arc, dictionary: Dictionary) -> List<u8> {
  concat([
    dictionary.changes[from.join].lost_start,
    @line[from.kept_start..arc.kept_end],
    dictionary.changes[arc.join].lost_end,
  ])
}

// Ends a linked list, or stands for a boundary that's a dead end.
const nothing = u32.max_value()

// A vertex that's been made, linked to the others whose first arcs lead to the same place.
data Made { hash: u32, next_alike: u32, latest_before: u32 = nothing }

// Holds the lists that dividing needs, so that many lines can use the same ones.
pub type Divider {
  search: Search = Search(),
  order: List<u32> = [],
  tallies: List<u32> = [],
  vertex_of: List<u32> = [],
  made: List<Made> = [],
}

// The lists for a line of more bytes than this are freed as soon as they can be, for its chart.
const most_kept = 16 << 10

pub fn Divider.new() -> Divider { Divider {} }

// `promising` finds the same lattice as `written`, with fewer dead ends on the way.
pub fn Divider.divide(
  edit self,
  letters: Str,
  dictionary: Dictionary,
  promising: Sites,
  written: Sites,
) -> Lattice {
  require not letters.is_empty()

  var line = List<u8>()
  line.reserve_exact(letters.size + margin)
  line.extend(letters)
  line.grow_by(margin, sites.padding)
  @search.explore(line, dictionary, promising)
  is_long = letters.size > most_kept
  if is_long { @search.free_tables() }
  @put_in_order(letters.size)
  if is_long { @tallies = [] }
  var lattice = @compact(line, dictionary)
  var reached: Int? = none
  if @vertex_of[line_start] == nothing {
    @search.explore(lattice.line, dictionary, written)
    reached = @search.boundaries()[2..].map(boundary => Int(boundary.end)).max() else 0
  }

  if is_long {
    self = Divider()
    lattice.vertices.shrink_to_fit()
    lattice.arcs.shrink_to_fit()
  }

  if reached is some(bytes) { fail Undividable { reached: bytes } }
  lattice
}

// Sorts the boundaries by the sum of their start and end, keeping the order of those that tie.
// Every word leaves a trace, so every arc leads to a boundary with a greater sum.
fn Divider.put_in_order(edit self, size: Int) {
  @tallies.clear()
  @tallies.grow_by(2 * size + 1, 0)
  for boundary in @search.boundaries() { @tallies[Int(boundary.start) + boundary.end] += 1 }

  var total: u32 = 0
  for edit tally in @tallies { (tally, total) = (total, total + tally) }

  @order.clear()
  @order.grow_by(@search.boundaries().size, 0)
  for index, boundary in @search.boundaries() {
    edit place = @tallies[Int(boundary.start) + boundary.end]
    @order[place] = u32(index)
    place += 1
  }
}

// Drops the boundaries that don't lead to the end of the line, merges those that go on in the same
// ways, and numbers the rest in order. Parsing can take the cube of their number.
fn Divider.compact(edit self, take line: List<u8>, dictionary: Dictionary) -> Lattice {
  var lattice = Lattice { line, vertices: [], arcs: [] }
  lattice.vertices.reserve_exact(@search.boundaries().size)
  lattice.arcs.reserve_exact(@search.arc_count)

  @vertex_of.clear()
  @vertex_of.grow_by(@search.boundaries().size, nothing)
  @made.clear()

  // Vertices are first numbered from the end of the line.
  @vertex_of[line_end] = 0
  lattice.vertices.push(Vertex { first_arc: 0, end_arc: 0, join: 0, kept_start: 0 })
  @made.push(Made { hash: 0, next_alike: nothing })
  var kept = 0
  for index in reverse @order {
    (boundary, leaving) = (@search.boundaries()[index], @search.leaving(index))
    if lattice.arcs.size < kept + leaving.size {
      lattice.arcs.grow_to(min(kept + leaving.size + 256, @search.arc_count), Arc {})
    }

    var end_arc = kept
    for arc in leaving {
      to = @vertex_of[arc.to]
      lattice.arcs[end_arc] = Arc { ..arc, to }
      end_arc += Int(to != nothing)
    }

    if end_arc == kept { continue }
    vertex = Vertex {
      first_arc: u32(kept),
      end_arc: u32(end_arc),
      join: dictionary.entrances[boundary.gate].join,
      kept_start: boundary.end,
    }

    @vertex_of[index] = lattice.add_or_merge(vertex, edit @made, dictionary)
    kept = lattice.vertices[lattice.last_vertex()].end_arc
  }

  lattice.arcs.truncate(kept)
  last = u32(lattice.last_vertex())
  lattice.vertices.reverse()
  for edit arc in lattice.arcs { arc.to = last - arc.to }
  lattice
}

// Returns the number of the vertex that has the same words as this one, adding it if it's new.
inline fn Lattice.add_or_merge(
  edit self,
  vertex: Vertex,
  edit made: List<Made>,
  dictionary: Dictionary,
) -> u32 {
  first = @arcs[vertex.first_arc]
  start_size = dictionary.changes[vertex.join].lost_start.size + first.kept_end - vertex.kept_start
  hash = u32.wrap(start_size) +% ((vertex.end_arc - vertex.first_arc) <<% 10) +% (first.join <<% 20)
  var other = made[first.to].latest_before
  while other != nothing {
    if made[other].hash == hash and @have_same_words(@vertices[other], vertex, dictionary) {
      return other
    }

    other = made[other].next_alike
  }

  added = u32(@vertices.size)
  @vertices.push(vertex)
  made.push(Made { hash, next_alike: made[first.to].latest_before })
  made[first.to].latest_before = added
  added
}

fn Lattice.have_same_words(self, a: Vertex, b: Vertex, dictionary: Dictionary) -> Bool {
  (a_arcs, b_arcs) = (@arcs[a.first_arc..a.end_arc], @arcs[b.first_arc..b.end_arc])
  if a_arcs.size != b_arcs.size { return false }

  // Nearly always, each pair of arcs spells its word from the same place in the line.
  (a_lost, b_lost) = (dictionary.changes[a.join].lost_start, dictionary.changes[b.join].lost_start)
  start_alike = a.kept_start == b.kept_start and a_lost == b_lost
  for index, a_arc in a_arcs {
    b_arc = b_arcs[index]
    if a_arc.to != b_arc.to or a_arc.join != b_arc.join { return false }
    if start_alike and a_arc.kept_end == b_arc.kept_end { continue }
    if @form(a, a_arc, dictionary) != @form(b, b_arc, dictionary) { return false }
  }

  true
}
