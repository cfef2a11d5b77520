// Finds every way to divide a line into listed words. The answer is a graph whose vertices are word
// boundaries and whose arcs are words, and each path through it is one division.
import ./dictionary { Dictionary }
import ./search {
  Boundary, Search, is_at_join, is_word, line_end, line_start, meets, spelling, stands,
}
import ./sites { Sites, is_written }

part proofs/compact, proofs/lattice, proofs/spaces

// A word that keeps the line's letters up to `kept_end`, and the join that follows it.
pub data Arc { to: u32 = 0, join: u32 = 0, categories: u32 = 0, kept_end: u32 = 0 }

// The words that leave a vertex have lost their start to `join`, and keep the line's letters from
// `kept_start` on.
pub data Vertex { first_arc: u32, end_arc: u32, join: u32, kept_start: u32 }

// Arcs all lead to higher vertices, and each vertex is on a path from the first to the last.
pub type Lattice {
  pub readonly line: List<u8>,     // followed by `margin` bytes of padding
  pub readonly spaces: List<Int>,  // the bytes of the line that have a space before them
  pub readonly vertices: List<Vertex>,
  pub readonly arcs: List<Arc>,
}

// This many bytes can be read from any place in a line.
pub const margin = 16

// No division gets further into the line than this many bytes.
pub data Undividable { reached: Int }

pub fn Lattice.last_vertex(self) -> Int { @vertices.size - 1 }

pub inline fn Lattice.leaving(self, vertex: Int) -> [Arc] {
  @arcs[@vertices[vertex].first_arc..@vertices[vertex].end_arc]
}

// Spells the word on an arc that leaves this vertex.
pub fn Lattice.form(self, from: Vertex, arc: Arc, dictionary: Dictionary) -> List<u8> {
  claim result == word(@line, dictionary, from, arc)

  concat([
    dictionary.changes[from.join].lost_start,
    @line[from.kept_start..arc.kept_end],
    dictionary.changes[arc.join].lost_end,
  ])
}

// Returns the same line with no vertices, for copies of some of this lattice's to be added to.
pub fn Lattice.emptied(self) -> Lattice {
  Lattice { line: @line, spaces: @spaces, vertices: [], arcs: [] }
}

// Adds a copy of a vertex, without its arcs.
pub fn Lattice.add_vertex(edit self, vertex: Vertex) {
  @vertices.push(Vertex { ..vertex, first_arc: u32(@arcs.size), end_arc: u32(@arcs.size) })
}

// Adds an arc that leaves the vertex that was added last.
pub fn Lattice.add_arc(edit self, arc: Arc) {
  @arcs.push(arc)
  @vertices[@vertices.size - 1].end_arc += 1
}

// Whether every boundary stands where a rule allows: wherever one word leads to another, one rule
// fits the end of the first and the beginning of the second, and the line has what it writes.
pub spec fn Lattice.obeys_rules(self, dictionary: Dictionary) -> Bool {
  every from in @vertices, first in from.first_arc..from.end_arc {
    @arcs.get(first) is some(arc)
      and @vertices.get(arc.to) is some(to)
      and every second in to.first_arc..to.end_arc {
        @arcs.get(second) is some(next)
          and may_join(
            word(@line, dictionary, from, arc),
            arc.join,
            arc.kept_end,
            word(@line, dictionary, to, next),
            @line,
            dictionary,
          )
      }
  }
}

// Whether every division has a join at each of these spaces.
pub spec fn Lattice.has_joins_at(self, spaces: [Int], dictionary: Dictionary) -> Bool {
  opaque
  every path: List<Arc> {
    if @leads_to_end(0, path) {
      every space in spaces {
        any arc in path { is_at_join(space, arc, dictionary) }
      }
    }
  }
}

// Whether these arcs lead from a vertex to the last one.
spec fn Lattice.leads_to_end(self, vertex: Int, path: [Arc]) -> Bool {
  arc = path.first() else return vertex == @vertices.size - 1
  @vertices.get(vertex) is some(from)
    and (any at in from.first_arc..from.end_arc { @arcs.get(at) == arc })
    and @leads_to_end(arc.to, path[1..])
}

spec fn word(line: [u8], dictionary: Dictionary, from: Vertex, arc: Arc) -> [u8] {
  spelling(line, dictionary, from.join, from.kept_start, arc.kept_end, arc.join)
}

spec fn may_join(
  first: [u8],
  join: Int,
  at: Int,
  second: [u8],
  line: [u8],
  dictionary: Dictionary,
) -> Bool {
  opaque
  dictionary.gates.joins.get(join) is some(rules)
    and rules.allows(first, second)
    and 0 <= at <= line.size
    and line[at..].starts_with(rules.change.written.bytes)
}

// Ends a linked list, or stands for a boundary that's a dead end.
const nothing = u32.max_value()

// A vertex that's been made, linked to the others whose first arcs lead to the same place.
data Made { hash: u32, next_alike: u32, latest_before: u32 = nothing }

// Holds the lists that dividing needs, so that many lines can use the same ones.
pub type Divider {
  search: Search = Search(),
  order: List<u32> = [],
  tallies: List<u32> = [],
  vertex_of: List<u32> = [],
  made: List<Made> = [],
  met: ProofOnly<List<Int>> = proof_only([]),  // see proofs/spaces.stet
}

// The lists for a line of more bytes than this are freed as soon as they can be, for its chart.
const most_kept = 16 << 10

pub fn Divider.new() -> Divider { Divider {} }

// Each division has a join at all the `spaces`, which are places between letters, in order.
// `promising` finds the same lattice as `written`, with fewer dead ends on the way.
pub fn Divider.divide(
  edit self,
  letters: Str,
  dictionary: Dictionary,
  promising: Sites,
  written: Sites,
  spaces: [Int] = [],
) -> Lattice {
  require not letters.is_empty()
  proved require promising.changes == dictionary.changes and written.changes == dictionary.changes
  claim if succeeds {
    result.obeys_rules(dictionary)
      and result.line.size == letters.size + margin
      and result.line.starts_with(letters.bytes)
  }

  claim if succeeds {
    result.has_joins_at(spaces, dictionary) and result.spaces == spaces
  }

  var line = List<u8>()
  line.reserve_exact(letters.size + margin)
  line.extend(letters)
  line.grow_by(margin, sites.padding)
  proof sites.has_no_padding(letters)
  @search.explore(line, spaces, dictionary, promising)
  is_long = letters.size > most_kept
  if is_long { @search.free_tables() }
  @put_in_order(letters.size)
  if is_long { @tallies = [] }
  var lattice = @compact(line, dictionary)
  var reached: Int? = none
  if @vertex_of[line_start] == nothing {
    @search.explore(lattice.line, spaces, dictionary, written)
    reached = @search.boundaries()[2..].map(boundary => Int(boundary.end)).max() else 0
  }

  if is_long {
    self = Divider()
    lattice.vertices.shrink_to_fit()
    lattice.arcs.shrink_to_fit()
  }

  if reached is some(bytes) { fail Undividable { reached: bytes } }
  lattice
}

// Sorts the boundaries by the sum of their start and end, keeping the order of those that tie.
// Every word leaves a trace, so every arc leads to a boundary with a greater sum.
fn Divider.put_in_order(edit self, size: Int) {
  @tallies.clear()
  @tallies.grow_by(2 * size + 1, 0)
  for boundary in @search.boundaries() { @tallies[Int(boundary.start) + boundary.end] += 1 }

  var total: u32 = 0
  for edit tally in @tallies { (tally, total) = (total, total + tally) }

  @order.clear()
  @order.grow_by(@search.boundaries().size, 0)
  for index, boundary in @search.boundaries() {
    edit place = @tallies[Int(boundary.start) + boundary.end]
    @order[place] = u32(index)
    place += 1
  }
}

// Drops the boundaries that don't lead to the end of the line, merges those that go on in the same
// ways, and numbers the rest in order. Parsing can take the cube of their number.
fn Divider.compact(edit self, take line: List<u8>, dictionary: Dictionary) -> Lattice {
  proved require @search.has_only_words(line, dictionary) and @search.spans_spaces()
  claim result.obeys_rules(dictionary)
    and result.line == old line
    and result.spaces == @search.spaces
  claim @vertex_of.get(line_start) == nothing or result.has_joins_at(@search.spaces, dictionary)

  // Vertices are first numbered from the end of the line.
  var lattice = @begin_at_end(line, dictionary)
  for place in reverse 0..@order.size {
    invariant lattice.line == old line and @has_built(lattice, dictionary)

    index = copy @order[place]
    vertex = @live_vertex(index, edit lattice, dictionary) else continue
    @give_vertex(index, vertex, edit lattice, dictionary)
  }

  if @vertex_of[line_start] != nothing and @vertex_of[line_start] != lattice.last_vertex() {
    panic("no boundary comes before the line's start, or is merged with it")
  }

  spec backward = lattice
  lattice.turn_around(dictionary)
  proof if @vertex_of[line_start] != nothing {
    turned_has_joins(backward, lattice, @met, dictionary)
  }

  lattice
}

// Returns a lattice whose only vertex is the end of the line.
inline fn Divider.begin_at_end(edit self, take line: List<u8>, _dictionary: Dictionary) -> Lattice {
  proved require @search.spans_spaces()
  claim result.line == old line and @has_built(result, _dictionary)

  var lattice = Lattice { line, spaces: @search.spaces, vertices: [], arcs: [] }
  lattice.vertices.reserve_exact(@search.boundaries().size)
  lattice.arcs.reserve_exact(@search.arc_count)
  lattice.vertices.push(Vertex { first_arc: 0, end_arc: 0, join: 0, kept_start: 0 })

  @vertex_of.clear()
  @vertex_of.grow_by(@search.boundaries().size, nothing)
  @vertex_of[line_end] = 0
  @made.clear()
  @made.push(Made { hash: 0, next_alike: nothing })
  @met = proof_only([@search.spaces.size])
  lattice
}

// Returns a vertex for the boundary with this index, or none if that's a dead end. The vertex's
// arcs are written over the lattice's spare ones.
inline fn Divider.live_vertex(
  self,
  index: Int,
  edit lattice: Lattice,
  dictionary: Dictionary,
) -> Vertex? {
  proved require @has_built(lattice, dictionary)
    and @search.has_only_words(lattice.line, dictionary)
  claim lattice.line == old lattice.line and @has_built(lattice, dictionary)
  claim if result is some(live) { @can_give(index, live, lattice, dictionary) }

  (boundary, leaving) = (@search.boundaries()[index], @search.leaving(index))
  first_arc = lattice.used_arcs()
  if lattice.arcs.size < first_arc + leaving.size {
    lattice.arcs.grow_to(min(first_arc + leaving.size + 256, @search.arc_count), Arc {})
  }

  end_arc = first_arc + copy_live(leaving, @vertex_of, edit lattice.arcs[first_arc..])
  proof @ignores_spare_arcs(old lattice, lattice, dictionary)
  if end_arc == first_arc { return none }

  vertex = Vertex {
    first_arc: u32(first_arc),
    end_arc: u32(end_arc),
    join: dictionary.entrances[boundary.gate].join,
    kept_start: boundary.end,
  }

  prove every at in first_arc..end_arc {
    lattice.goes_on(boundary, vertex, lattice.arcs[at], dictionary)
      and lattice.meets_from(boundary.spaces_met, lattice.arcs[at], @met, dictionary)
  } by {
    @live_arc_is_right(boundary, vertex, lattice.arcs[at], leaving, lattice, dictionary)
  }

  vertex
}

// Gives the boundary with this index its vertex, or an earlier one that has the same words.
inline fn Divider.give_vertex(
  edit self,
  index: Int,
  vertex: Vertex,
  edit lattice: Lattice,
  dictionary: Dictionary,
) {
  proved require @has_built(lattice, dictionary) and @can_give(index, vertex, lattice, dictionary)
  claim lattice.line == old lattice.line and @has_built(lattice, dictionary)

  number = lattice.add_or_merge(vertex, edit @made, dictionary)
  @vertex_of[index] = number
  @met = proof_only(lowered(@met, number, @search.boundaries()[index].spaces_met))
}

// While a lattice is being built, the arcs after this many are spare.
inline fn Lattice.used_arcs(self) -> Int { @vertices[@last_vertex()].end_arc }

// Copies the arcs that don't lead to dead ends, and returns how many there are.
inline fn copy_live(arcs: [Arc], vertex_of: [u32], edit into: [Arc]) -> Int {
  claim 0 <= result <= into.size and every at in 0..result { is_copy(into[at], arcs, vertex_of) }

  var count = 0
  for arc in arcs {
    to = vertex_of[arc.to]
    into[count] = Arc { ..arc, to }
    count += Int(to != nothing)
  }

  count
}

// Numbers the vertices from the start of the line, and drops the spare arcs.
inline fn Lattice.turn_around(edit self, _dictionary: Dictionary) {
  proved require @is_packed() and @obeys_rules(_dictionary)
  claim @obeys_rules(_dictionary) and @line == old @line
  claim @is_reverse_of(old self) and @arcs.size == (old self).used_arcs()

  @arcs.truncate(@used_arcs())
  last = u32(@last_vertex())
  @vertices.reverse()
  for edit arc in @arcs { arc.to = last - arc.to }
}

// Returns the number of the vertex that has the same words as this one, adding it if it's new.
inline fn Lattice.add_or_merge(
  edit self,
  vertex: Vertex,
  edit made: List<Made>,
  dictionary: Dictionary,
) -> u32 {
  claim @line == old @line and @arcs == old @arcs
  claim if result == old @vertices.size {
    @vertices == old @vertices + [vertex]
  } else {
    @vertices == old @vertices
      and @vertices.get(result) is some(same)
      and @has_words_of(same, vertex, dictionary)
  }

  first = @arcs[vertex.first_arc]
  start_size = dictionary.changes[vertex.join].lost_start.size + first.kept_end - vertex.kept_start
  hash = u32.wrap(start_size) +% ((vertex.end_arc - vertex.first_arc) <<% 10) +% (first.join <<% 20)
  var other = made[first.to].latest_before
  while other != nothing {
    if made[other].hash == hash and @have_same_words(@vertices[other], vertex, dictionary) {
      return other
    }

    other = made[other].next_alike
  }

  added = u32(@vertices.size)
  @vertices.push(vertex)
  made.push(Made { hash, next_alike: made[first.to].latest_before })
  made[first.to].latest_before = added
  added
}

fn Lattice.have_same_words(self, a: Vertex, b: Vertex, dictionary: Dictionary) -> Bool {
  claim if result { @has_words_of(a, b, dictionary) }

  (a_arcs, b_arcs) = (@arcs[a.first_arc..a.end_arc], @arcs[b.first_arc..b.end_arc])
  if a_arcs.size != b_arcs.size { return false }

  // Nearly always, each pair of arcs spells its word from the same place in the line.
  (a_lost, b_lost) = (dictionary.changes[a.join].lost_start, dictionary.changes[b.join].lost_start)
  start_alike = a.kept_start == b.kept_start and a_lost == b_lost
  for index, a_arc in a_arcs {
    b_arc = b_arcs[index]
    if a_arc.to != b_arc.to or a_arc.join != b_arc.join or a_arc.kept_end != b_arc.kept_end {
      return false
    }

    if start_alike { continue }
    if @form(a, a_arc, dictionary) != @form(b, b_arc, dictionary) { return false }
  }

  true
}
