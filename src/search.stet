// Undoes the joins, to find every boundary that words can reach from the start of a line.
//
// The processor can't guess where words end, so the hot loops avoid branches. They write each item
// to a list that has room to spare, and only count the ones that they keep.
import ./bits
import ./dictionary { Dictionary, Exit, Exits }
import ./gates
import ./joins { Change }
import ./lattice { Arc, margin }
import ./sites { Sites }

// A place where a word may begin: its gate's join writes the line's letters from `start` to `end`.
// Its arcs follow those of the boundary before it, and `next_in_slot` links it into a hash table.
pub data Boundary { start: u32, end: u32, gate: u32, next_in_slot: u32 = 0, end_arc: u32 = 0 }

// A walk from a boundary has spelled the line up to `at`, and may stop there at some of these
// joins. If it's short, the join decides whether the word can follow that boundary.
data Stop { joins: u64 = 0, tag: u32 = 0, at: u32 = 0, from: u32 = 0, is_short: Bool = false }

// The numbers of the line's own two boundaries.
pub const line_start: u32 = 0
pub const line_end: u32 = 1

pub type Search {
  found: List<Boundary> = [],
  boundary_count: Int = 0,
  arcs: List<Arc> = [],  // these lead to boundaries
  pub readonly arc_count: Int = 0,
  slots: List<u32> = [],
  stops: List<Stop> = [],
  joins_at: List<u64> = [],  // those worth trying at each byte, with all pages in one
}

pub fn Search.new() -> Search { Search {} }

// These are in the order that a breadth-first search finds them, which the order of the samples
// depends on.
pub inline fn Search.boundaries(self) -> [Boundary] { @found[..@boundary_count] }

pub inline fn Search.leaving(self, boundary: Int) -> [Arc] {
  first = if boundary == line_start { 0 } else { @found[boundary - 1].end_arc }
  @arcs[first..@found[boundary].end_arc]
}

// Frees what's only needed while exploring.
pub fn Search.free_tables(edit self) { (@slots, @joins_at) = ([], []) }

// Finds each boundary that some division reaches, and the words that leave it.
pub simd fn Search.explore(edit self, line: [u8], dictionary: Dictionary, allowed: Sites) {
  size = line.size - margin
  @joins_at.clear()
  @joins_at.grow_by(size + 1, 0)
  for page in 0..dictionary.pages {
    for at, edit joins in @joins_at { joins |= allowed.before(line.load_le32(at), page) }
  }

  @slots.clear()
  @slots.grow_by(slot_of(size + 1, 0) + gate_slots, line_start)
  @make_room(2)
  @found[line_start] = Boundary { start: 0, end: 0, gate: gates.edge }
  @found[line_end] = Boundary { start: u32(size), end: u32(size), gate: gates.edge }
  @slots[slot_of(size, gates.edge)] = line_end
  (@boundary_count, @arc_count) = (2, 0)

  var walked = 0
  while walked < @boundary_count {
    known = @found[..@boundary_count]
    stop_count = walk_from(known, walked, line, @joins_at, dictionary, edit @stops)
    walked = @boundary_count
    @add_stops(stop_count, line, dictionary, allowed)
  }

  // A boundary that had no stops hasn't been told where its arcs end.
  var arcs_so_far: u32 = 0
  for edit boundary in @found[..@boundary_count] {
    arcs_so_far = max(arcs_so_far, boundary.end_arc)
    boundary.end_arc = arcs_so_far
  }
}

// Spells the line from each boundary from `first` on, for as long as some word does. Returns how
// many stops that finds.
simd fn walk_from(
  boundaries: [Boundary],
  first: Int,
  line: [u8],
  joins_at: [u64],
  dictionary: Dictionary,
  edit stops: List<Stop>,
) -> Int {
  var stop_count = 0
  for index in first..boundaries.size {
    from = boundaries[index]
    entrance = dictionary.entrances[from.gate]
    var state = entrance.state else continue
    var opening = entrance.opening, at: Int = from.end
    short_end = at + max(dictionary.gates.read_on(edit opening, line[at..]), 1)
    end = if dictionary.gates.admits(from.gate, opening) {
      joins_at.size
    } else {
      min(short_end, joins_at.size)
    }

    if stops.size <= stop_count + dictionary.longest_word {
      stops.grow_by(dictionary.longest_word + 1, Stop {})
    }

    while at < end {
      joins = dictionary.exit_joins[state.tag] & joins_at[at]
      stops[stop_count] = Stop {
        joins,
        tag: state.tag,
        at: u32(at),
        from: u32(index),
        is_short: at < short_end,
      }

      stop_count += Int(joins != 0)
      state = dictionary.automaton.step(state, line[at]) else break
      at += 1
    }
  }

  stop_count
}

// Adds an arc for each word that can end at one of the stops, once for each boundary that can end
// it.
simd fn Search.add_stops(
  edit self,
  stop_count: Int,
  line: [u8],
  dictionary: Dictionary,
  allowed: Sites,
) {
  for index in 0..stop_count {
    stop = copy @stops[index]
    if stop.is_short or dictionary.pages > 1 or (stop.joins & allowed.unsure[0]) != 0 {
      @add_with_care(stop, line, dictionary, allowed)
    } else {
      @add_words(stop.at, stop.joins, dictionary.exit_pages[stop.tag], dictionary.exits)
    }

    @found[stop.from].end_arc = u32(@arc_count)
  }
}

// Adds the words of a stop whose joins may not all be right.
simd fn Search.add_with_care(
  edit self,
  stop: Stop,
  line: [u8],
  dictionary: Dictionary,
  allowed: Sites,
) {
  for page, exits in dictionary.exit_pages.chunk(stop.tag, dictionary.pages) {
    var joins = exits.joins & allowed.before(line.load_le32(stop.at), page)
    var doubtful = if stop.is_short { joins } else { joins & allowed.unsure[page] }
    while doubtful != 0 {
      change = dictionary.changes[64 * page + doubtful.trailing_zeros()]
      if not can_stand(@found[stop.from], stop.at, change, line, dictionary) {
        joins ^= bits.lowest(doubtful)
      }

      doubtful = bits.without_lowest(doubtful)
    }

    @add_words(stop.at, joins, exits, dictionary.exits)
  }
}

// Whether a word can follow `from`, if it keeps the letters up to `at` and then has this change.
fn can_stand(from: Boundary, at: Int, change: Change, line: [u8], dictionary: Dictionary) -> Bool {
  var opening = copy dictionary.entrances[from.gate].opening
  _ = dictionary.gates.read_on(edit opening, line[from.end..at])
  _ = dictionary.gates.read_on(edit opening, change.lost_end)
  line[at..].starts_with(change.written)
    and leaves_a_trace(from, at + change.written.size)
    and dictionary.gates.admits(from.gate, opening)
}

// Adds an arc for each of these joins, which are among those on the page.
inline fn Search.add_words(edit self, at: u32, joins: u64, page: Exits, exits: [Exit]) {
  @make_room(64)
  var rest = joins
  while rest != 0 {
    exit = exits[page.first + bits.rank(page.joins, bits.lowest(rest))]
    to = @boundary(at, at + exit.written_size, exit.gate)
    @arcs[@arc_count] = Arc { to, join: exit.join, categories: exit.categories, kept_end: at }
    @arc_count += 1
    rest = bits.without_lowest(rest)
  }
}

// Makes room for this many more arcs, and as many boundaries.
inline fn Search.make_room(edit self, arcs: Int) {
  if @arcs.size < @arc_count + arcs { @arcs.grow_by(1024, Arc {}) }

  if @found.size < @boundary_count + arcs {
    @found.grow_by(1024, Boundary { start: 0, end: 0, gate: 0 })
  }
}

// Whether a word and the joins on both its sides write any letter, if the second join ends at
// `end`. A word that writes none could be repeated without limit.
fn leaves_a_trace(from: Boundary, end: Int) -> Bool { from.start < end }

const gate_slots = 256

// Nearby boundaries get nearby slots, which keeps a long line's table in the cache.
fn slot_of(start: Int, gate: Int) -> Int { 4 * start + ((gate * 29) & (gate_slots - 1)) }

// Returns the number of this boundary, adding it if it's new. No arc leads to the line's start,
// so that number marks an empty slot.
inline fn Search.boundary(edit self, start: u32, end: u32, gate: u32) -> u32 {
  edit slot = @slots[slot_of(start, gate)]
  var known = slot
  while (known != line_start) & ((@found[known].start != start) | (@found[known].gate != gate)) {
    known = @found[known].next_in_slot
  }

  (next, is_added) = (u32(@boundary_count), known == line_start)
  @found[next] = Boundary { start, end, gate, next_in_slot: slot }
  @boundary_count += Int(is_added)
  added = next & (0 -% u32(is_added))
  slot = max(slot, added)
  known | added
}
