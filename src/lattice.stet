// Finds every way to divide a line into listed words. The answer is a graph whose vertices are word
// boundaries and whose arcs are words, and each path through it is one division.
import hint
import ./bits
import ./dictionary { Dictionary, Exit, Exits }
import ./gates
import ./joins { Change }
import ./sites { Sites }

// A word that keeps the line's letters up to `kept_end`, and the join that follows it.
pub data Arc { to: u32, join: u32, categories: u32, kept_end: u32 }

// The words that leave a vertex have lost their start to `join`, and keep the line's letters from
// `kept_start` on.
pub data Vertex { first_arc: u32, end_arc: u32, join: u32, kept_start: u32 }

// Arcs all lead to higher vertices, and each vertex is on a path from the first to the last.
pub type Lattice {
  pub readonly line: List<u8>,  // followed by `margin` bytes of padding
  pub readonly vertices: List<Vertex>,
  pub readonly arcs: List<Arc>,
}

// This many bytes can be read from any place in a line.
pub const margin = 16

// No division gets further into the line than this many bytes.
pub data Undividable { reached: Int }

pub fn Lattice.last_vertex(self) -> Int { @vertices.size - 1 }

pub inline fn Lattice.leaving(self, vertex: Int) -> [Arc] {
  @arcs[@vertices[vertex].first_arc..@vertices[vertex].end_arc]
}

// Spells the word on an arc that leaves this vertex.
pub fn Lattice.form(self, from: Vertex, arc: Arc, dictionary: Dictionary) -> List<u8> {
  concat([
    dictionary.changes[from.join].lost_start,
    @line[from.kept_start..arc.kept_end],
    dictionary.changes[arc.join].lost_end,
  ])
}

// A place where a word may begin: its gate's join writes the line's letters from `start` to `end`.
// Its arcs follow those of the boundary before it, and `next_in_slot` links it into a hash table.
data Boundary { start: u32, end: u32, gate: u32, next_in_slot: u32 = 0, end_arc: u32 = 0 }

// A walk from a boundary has spelled the line up to `at`, and may stop there at some of these
// joins. If it's short, the join decides whether the word can follow that boundary.
data Stop { joins: u64, tag: u32, at: u32, from: u32, is_short: Bool }

// The numbers of the line's own two boundaries.
const line_start: u32 = 0
const line_end: u32 = 1

// Ends a linked list, or stands for a boundary that's a dead end.
const nothing = u32.max_value()

// A vertex that's been made, linked to the others whose first arcs lead to the same place.
data Made { hash: u32, next_alike: u32, latest_before: u32 = nothing }

// Holds the lists that dividing needs, so that many lines can use the same ones.
//
// The processor can't guess where words end, so the hot loops avoid branches. They write each item
// to a list that has room to spare, and only count the ones that they keep.
pub type Divider {
  boundaries: List<Boundary> = [],  // in the order that a breadth-first search finds them
  boundary_count: Int = 0,
  arcs: List<Arc> = [],  // these lead to boundaries
  arc_count: Int = 0,
  slots: List<u32> = [],
  stops: List<Stop> = [],
  joins_at: List<u64> = [],  // those worth trying at each byte, with all pages in one
  order: List<u32> = [],
  tallies: List<u32> = [],
  vertex_of: List<u32> = [],
  made: List<Made> = [],
}

// The lists for a line of more bytes than this are freed as soon as they can be, for its chart.
const most_kept = 16 << 10

pub fn Divider.new() -> Divider { Divider {} }

// `promising` finds the same lattice as `written`, with fewer dead ends on the way.
pub fn Divider.divide(
  edit self,
  letters: Str,
  dictionary: Dictionary,
  promising: Sites,
  written: Sites,
) -> Lattice {
  require not letters.is_empty()

  var line = List<u8>()
  line.reserve_exact(letters.size + margin)
  line.extend(letters)
  line.grow_by(margin, sites.padding)
  @explore(line, dictionary, promising)
  is_long = letters.size > most_kept
  if is_long { (@slots, @joins_at) = ([], []) }
  @put_in_order(letters.size)
  if is_long { @tallies = [] }
  var lattice = @compact(line, dictionary)
  var reached: Int? = none
  if @vertex_of[line_start] == nothing {
    @explore(lattice.line, dictionary, written)
    reached = @boundaries[2..@boundary_count].map(boundary => Int(boundary.end)).max() else 0
  }

  if is_long {
    self = Divider()
    lattice.vertices.shrink_to_fit()
    lattice.arcs.shrink_to_fit()
  }

  if reached is some(bytes) { fail Undividable { reached: bytes } }
  lattice
}

// Finds each boundary that some division reaches, and the words that leave it.
simd fn Divider.explore(edit self, line: [u8], dictionary: Dictionary, allowed: Sites) {
  size = line.size - margin
  @joins_at.clear()
  @joins_at.grow_by(size + 1, 0)
  for page in 0..dictionary.pages {
    for at, edit joins in @joins_at { joins |= allowed.before(line.load_le32(at), page) }
  }

  @slots.clear()
  @slots.grow_by(slot_of(size + 1, 0) + gate_slots, line_start)
  @make_room(2)
  @boundaries[line_start] = Boundary { start: 0, end: 0, gate: gates.edge }
  @boundaries[line_end] = Boundary { start: u32(size), end: u32(size), gate: gates.edge }
  @slots[slot_of(size, gates.edge)] = line_end
  (@boundary_count, @arc_count) = (2, 0)

  var walked = 0
  while walked < @boundary_count {
    known = @boundaries[..@boundary_count]
    stop_count = walk_from(known, walked, line, @joins_at, dictionary, edit @stops)
    walked = @boundary_count
    @add_stops(stop_count, line, dictionary, allowed)
  }
}

// Spells the line from each boundary from `first` on, for as long as some word does. Returns how
// many stops that finds.
simd fn walk_from(
  boundaries: [Boundary],
  first: Int,
  line: [u8],
  joins_at: [u64],
  dictionary: Dictionary,
  edit stops: List<Stop>,
) -> Int {
  hint.no_inline()
  var stop_count = 0
  for index in first..boundaries.size {
    from = boundaries[index]
    entrance = dictionary.entrances[from.gate]
    var state = entrance.state else continue
    var opening = entrance.opening, at: Int = from.end
    short_end = at + max(dictionary.gates.read_on(edit opening, line[at..]), 1)
    end = if dictionary.gates.admits(from.gate, opening.beginning) {
      joins_at.size
    } else {
      min(short_end, joins_at.size)
    }

    if stops.size <= stop_count + dictionary.longest_word {
      stops.grow_by(dictionary.longest_word + 1, Stop {
        joins: 0,
        tag: 0,
        at: 0,
        from: 0,
        is_short: false,
      })
    }

    while at < end {
      joins = dictionary.exit_joins[state.tag] & joins_at[at]
      stops[stop_count] = Stop {
        joins,
        tag: state.tag,
        at: u32.wrap(at),
        from: u32.wrap(index),
        is_short: at < short_end,
      }

      stop_count += Int(joins != 0)
      state = dictionary.automaton.step(state, line[at]) else break
      at += 1
    }
  }

  stop_count
}

// Adds an arc for each word that can end at one of the stops, once for each boundary that can end
// it.
simd fn Divider.add_stops(
  edit self,
  stop_count: Int,
  line: [u8],
  dictionary: Dictionary,
  allowed: Sites,
) {
  hint.no_inline()
  for index in 0..stop_count {
    stop = copy @stops[index]
    if stop.is_short or dictionary.pages > 1 or (stop.joins & allowed.unsure[0]) != 0 {
      @add_with_care(stop, line, dictionary, allowed)
    } else {
      @add_words(stop.at, stop.joins, dictionary.exit_pages[stop.tag], dictionary.exits)
    }

    @boundaries[stop.from].end_arc = u32(@arc_count)
  }
}

// Adds the words of a stop whose joins may not all be right.
simd fn Divider.add_with_care(
  edit self,
  stop: Stop,
  line: [u8],
  dictionary: Dictionary,
  allowed: Sites,
) {
  hint.no_inline()
  for page, exits in dictionary.exit_pages.chunk(stop.tag, dictionary.pages) {
    var joins = exits.joins & allowed.before(line.load_le32(stop.at), page)
    var doubtful = if stop.is_short { joins } else { joins & allowed.unsure[page] }
    while doubtful != 0 {
      change = dictionary.changes[64 * page + doubtful.trailing_zeros()]
      if not can_stand(@boundaries[stop.from], stop.at, change, line, dictionary) {
        joins ^= bits.lowest(doubtful)
      }

      doubtful = bits.without_lowest(doubtful)
    }

    @add_words(stop.at, joins, exits, dictionary.exits)
  }
}

// Whether a word can follow `from`, if it keeps the letters up to `at` and then has this change.
fn can_stand(from: Boundary, at: Int, change: Change, line: [u8], dictionary: Dictionary) -> Bool {
  var opening = copy dictionary.entrances[from.gate].opening
  _ = dictionary.gates.read_on(edit opening, line[from.end..at])
  _ = dictionary.gates.read_on(edit opening, change.lost_end)
  line[at..].starts_with(change.written)
    and leaves_a_trace(from, at + change.written.size)
    and dictionary.gates.admits(from.gate, opening.beginning)
}

// Adds an arc for each of these joins, which are among those on the page.
inline fn Divider.add_words(edit self, at: u32, joins: u64, page: Exits, exits: [Exit]) {
  @make_room(64)
  var rest = joins
  while rest != 0 {
    exit = exits[page.first + bits.rank(page.joins, bits.lowest(rest))]
    to = @boundary(at, at + exit.written_size, exit.gate)
    @arcs[@arc_count] = Arc { to, join: exit.join, categories: exit.categories, kept_end: at }
    @arc_count += 1
    rest = bits.without_lowest(rest)
  }
}

// Makes room for this many more arcs, and as many boundaries.
inline fn Divider.make_room(edit self, arcs: Int) {
  if @arcs.size < @arc_count + arcs {
    @arcs.grow_by(1024, Arc { to: 0, join: 0, categories: 0, kept_end: 0 })
  }

  if @boundaries.size < @boundary_count + arcs {
    @boundaries.grow_by(1024, Boundary { start: 0, end: 0, gate: 0 })
  }
}

// Whether a word and the joins on both its sides write any letter, if the second join ends at
// `end`. A word that writes none could be repeated without limit.
fn leaves_a_trace(from: Boundary, end: Int) -> Bool { from.start < end }

const gate_slots = 256

// Nearby boundaries get nearby slots, which keeps a long line's table in the cache.
fn slot_of(start: Int, gate: Int) -> Int { 4 * start + ((gate * 29) & (gate_slots - 1)) }

// Returns the number of this boundary, adding it if it's new. No arc leads to the line's start,
// so that number marks an empty slot.
inline fn Divider.boundary(edit self, start: u32, end: u32, gate: u32) -> u32 {
  edit slot = @slots[slot_of(start, gate)]
  var known = slot
  while (known != line_start)
      & ((@boundaries[known].start != start) | (@boundaries[known].gate != gate)) {
    known = @boundaries[known].next_in_slot
  }

  (next, is_added) = (u32(@boundary_count), known == line_start)
  @boundaries[next] = Boundary { start, end, gate, next_in_slot: slot }
  @boundary_count += Int(is_added)
  added = next & (0 -% u32(is_added))
  slot = max(slot, added)
  known | added
}

// Sorts the boundaries by the sum of their start and end, keeping the order of those that tie.
// Every word leaves a trace, so every arc leads to a boundary with a greater sum.
fn Divider.put_in_order(edit self, size: Int) {
  @tallies.clear()
  @tallies.grow_by(2 * size + 1, 0)
  for boundary in @boundaries[..@boundary_count] {
    @tallies[Int(boundary.start) + boundary.end] += 1
  }

  var total: u32 = 0
  for edit tally in @tallies { (tally, total) = (total, total + tally) }

  @order.clear()
  @order.grow_by(@boundary_count, 0)
  for index, boundary in @boundaries[..@boundary_count] {
    edit place = @tallies[Int(boundary.start) + boundary.end]
    @order[place] = u32(index)
    place += 1
  }
}

// Drops the boundaries that don't lead to the end of the line, merges those that go on in the same
// ways, and numbers the rest in order. Parsing can take the cube of their number.
fn Divider.compact(edit self, take line: List<u8>, dictionary: Dictionary) -> Lattice {
  var lattice = Lattice { line, vertices: [], arcs: [] }
  lattice.vertices.reserve_exact(@boundary_count)
  lattice.arcs.reserve_exact(@arc_count)

  // A boundary that had no stops hasn't been told where its arcs end.
  var arcs_so_far: u32 = 0
  for edit boundary in @boundaries[..@boundary_count] {
    arcs_so_far = max(arcs_so_far, boundary.end_arc)
    boundary.end_arc = arcs_so_far
  }

  @vertex_of.clear()
  @vertex_of.grow_by(@boundary_count, nothing)
  @made.clear()

  // Vertices are first numbered from the end of the line.
  @vertex_of[line_end] = 0
  lattice.vertices.push(Vertex { first_arc: 0, end_arc: 0, join: 0, kept_start: 0 })
  @made.push(Made { hash: 0, next_alike: nothing })
  var kept = 0
  for index in reverse @order {
    boundary = @boundaries[index]
    var end_arc = kept
    first_arc = if index == line_start { 0 } else { @boundaries[index - 1].end_arc }
    if lattice.arcs.size < kept + boundary.end_arc - first_arc {
      lattice.arcs.grow_to(min(kept + boundary.end_arc - first_arc + 256, @arc_count), Arc {
        to: 0,
        join: 0,
        categories: 0,
        kept_end: 0,
      })
    }

    for arc in @arcs[first_arc..boundary.end_arc] {
      to = @vertex_of[arc.to]
      lattice.arcs[end_arc] = Arc { ..arc, to }
      end_arc += Int(to != nothing)
    }

    if end_arc == kept { continue }
    vertex = Vertex {
      first_arc: u32(kept),
      end_arc: u32(end_arc),
      join: dictionary.entrances[boundary.gate].join,
      kept_start: boundary.end,
    }

    @vertex_of[index] = lattice.add_or_merge(vertex, edit @made, dictionary)
    kept = lattice.vertices[lattice.last_vertex()].end_arc
  }

  lattice.arcs.truncate(kept)
  last = u32(lattice.last_vertex())
  lattice.vertices.reverse()
  for edit arc in lattice.arcs { arc.to = last - arc.to }
  lattice
}

// Returns the number of the vertex that has the same words as this one, adding it if it's new.
inline fn Lattice.add_or_merge(
  edit self,
  vertex: Vertex,
  edit made: List<Made>,
  dictionary: Dictionary,
) -> u32 {
  first = @arcs[vertex.first_arc]
  start_size = dictionary.changes[vertex.join].lost_start.size + first.kept_end - vertex.kept_start
  hash = u32.wrap(start_size) +% ((vertex.end_arc - vertex.first_arc) <<% 10) +% (first.join <<% 20)
  var other = made[first.to].latest_before
  while other != nothing {
    if made[other].hash == hash and @have_same_words(@vertices[other], vertex, dictionary) {
      return other
    }

    other = made[other].next_alike
  }

  added = u32(@vertices.size)
  @vertices.push(vertex)
  made.push(Made { hash, next_alike: made[first.to].latest_before })
  made[first.to].latest_before = added
  added
}

fn Lattice.have_same_words(self, a: Vertex, b: Vertex, dictionary: Dictionary) -> Bool {
  (a_arcs, b_arcs) = (@arcs[a.first_arc..a.end_arc], @arcs[b.first_arc..b.end_arc])
  if a_arcs.size != b_arcs.size { return false }

  // Nearly always, each pair of arcs spells its word from the same place in the line.
  (a_lost, b_lost) = (dictionary.changes[a.join].lost_start, dictionary.changes[b.join].lost_start)
  start_alike = a.kept_start == b.kept_start and a_lost == b_lost
  for index, a_arc in a_arcs {
    b_arc = b_arcs[index]
    if a_arc.to != b_arc.to or a_arc.join != b_arc.join { return false }
    if start_alike and a_arc.kept_end == b_arc.kept_end { continue }
    if @form(a, a_arc, dictionary) != @form(b, b_arc, dictionary) { return false }
  }

  true
}
