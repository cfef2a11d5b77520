// Undoes the joins, to find every boundary that words can reach from the start of a line.
//
// The processor can't guess where words end, so the hot loops avoid branches. They write each item
// to a list that has room to spare, and only count the ones that they keep.
import ./bits
import ./dictionary { Dictionary, Exit }
import ./gates { Gate }
import ./lattice { Arc, margin }
import ./sites { Sites, is_padded, is_written, shows }
import ./promises

part proofs/search

// A place where a word may begin: its gate's join writes the line's letters from `start` to `end`.
// That join and those before it account for the line's first `spaces_met` spaces. Its arcs follow
// those of the boundary before it, and `next_in_slot` links it into a hash table.
pub data Boundary {
  start: u32,
  end: u32,
  gate: u32,
  spaces_met: u32 = 0,
  next_in_slot: u32 = 0,
  end_arc: u32 = 0,
}

// A walk from a boundary has spelled the line up to `at`, and may stop there at some of these
// joins. If it's short, the join decides whether the word can follow that boundary.
data Stop { joins: u64 = 0, tag: u32 = 0, at: u32 = 0, from: u32 = 0, is_short: Bool = false }

// The numbers of the line's own two boundaries.
pub const line_start: u32 = 0
pub const line_end: u32 = 1

pub type Search {
  pub readonly spaces: List<Int> = [],
  found: List<Boundary> = [],
  boundary_count: Int = 0,
  arcs: List<Arc> = [],  // these lead to boundaries
  pub readonly arc_count: Int = 0,
  slots: List<u32> = [],
  stops: List<Stop> = [],
  joins_at: List<u64> = [],  // those worth trying at each byte, with all pages in one
  owners: ProofOnly<List<Int>> = proof_only([]),  // the boundary that each arc leaves
}

// Spells the word that keeps the line's letters from `start` to `end`, between two joins.
pub spec fn spelling(
  line: [u8],
  dictionary: Dictionary,
  before: Int,
  start: Int,
  end: Int,
  after: Int,
) -> [u8] {
  kept_letters(line, dictionary, before, start, end)
    + if dictionary.changes.get(after) is some(change) { change.lost_end.bytes } else { [] }
}

spec fn kept_letters(
  line: [u8],
  dictionary: Dictionary,
  before: Int,
  start: Int,
  end: Int,
) -> [u8] {
  (if dictionary.changes.get(before) is some(change) { change.lost_start.bytes } else { [] })
    + if 0 <= start <= end <= line.size { line[start..end] } else { [] }
}

// Whether an arc's word fits the gates on both its sides, and its join is on the line.
pub spec fn is_word(
  from: Boundary,
  arc: Arc,
  to: Boundary,
  line: [u8],
  dictionary: Dictionary,
) -> Bool {
  dictionary.gates.list.get(from.gate) is some(before)
    and dictionary.gates.list.get(to.gate) is some(after)
    and after.join == arc.join
    and to.start == arc.kept_end
    and from.start < line.size - margin
    and stands(before, from.end, arc.kept_end, after, line, dictionary)
}

pub spec fn stands(
  before: Gate,
  start: Int,
  end: Int,
  after: Gate,
  line: [u8],
  dictionary: Dictionary,
) -> Bool {
  opaque
  form = spelling(line, dictionary, before.join, start, end, after.join)
  before.fits_next(form, dictionary.gates.joins)
    and after.fits_previous(form)
    and is_written(line, end, dictionary.changes, after.join)
}

// Whether a space is at the join after an arc: beside or among the letters that it writes, or if it
// writes none, at its place, so long as it takes nothing from the second word.
pub spec fn is_at_join(space: Int, arc: Arc, dictionary: Dictionary) -> Bool {
  change = dictionary.changes.get(arc.join) else return false
  if change.written.size > 0 {
    arc.kept_end <= space <= arc.kept_end + change.written.size
  } else {
    space == arc.kept_end and change.lost_start.size == 0
  }
}

// Whether the spaces from `first` up to `end` are all at the join after an arc.
pub spec fn meets(arc: Arc, first: Int, end: Int, spaces: [Int], dictionary: Dictionary) -> Bool {
  every index, space in spaces {
    if first <= index < end { is_at_join(space, arc, dictionary) }
  }
}

// Whether no space has been met at the line's start, and all have at its end.
pub spec fn Search.spans_spaces(self) -> Bool {
  2 <= @boundary_count <= @found.size
    and @found[line_start].spaces_met == 0
    and @found[line_end].spaces_met == @spaces.size
}

// Whether each arc that leaves a boundary is a word, whose join is at the spaces that it meets.
pub spec fn Search.has_only_words(self, line: [u8], dictionary: Dictionary) -> Bool {
  2 <= @boundary_count <= @found.size and every index in 0..@boundary_count {
    spec first = if index == 0 { 0 } else { @found[index - 1].end_arc }
    @found[index].end_arc <= @arcs.size and every at in first..@found[index].end_arc {
      @arcs[at].to < @boundary_count
        and is_word(@found[index], @arcs[at], @found[@arcs[at].to], line, dictionary)
        and meets(
          @arcs[at],
          @found[index].spaces_met,
          @found[@arcs[at].to].spaces_met,
          @spaces,
          dictionary,
        )
    }
  }
}

pub fn Search.new() -> Search { Search {} }

// These are in the order that a breadth-first search finds them, which the order of the samples
// depends on.
pub inline fn Search.boundaries(self) -> [Boundary] { @found[..@boundary_count] }

pub inline fn Search.leaving(self, boundary: Int) -> [Arc] {
  first = if boundary == line_start { 0 } else { @found[boundary - 1].end_arc }
  @arcs[first..@found[boundary].end_arc]
}

// Frees what's only needed while exploring.
pub fn Search.free_tables(edit self) { (@slots, @joins_at) = ([], []) }

// Finds each boundary that some division reaches with a join at every space before it, and the
// words that leave it.
pub simd fn Search.explore(
  edit self,
  line: [u8],
  spaces: [Int],
  dictionary: Dictionary,
  allowed: Sites,
) {
  proved require is_padded(line) and allowed.changes == dictionary.changes
  claim @has_only_words(line, dictionary) and @spans_spaces() and @spaces == spaces

  size = line.size - margin
  @spaces = spaces
  find_sites(edit @joins_at, line, dictionary, allowed)
  @slots.clear()
  @slots.grow_by(slot_of(size + 1, 0) + gate_slots, line_start)
  @make_room(2)
  @found[line_start] = Boundary { start: 0, end: 0, gate: gates.edge }
  @found[line_end] = Boundary {
    start: u32(size),
    end: u32(size),
    gate: gates.edge,
    spaces_met: u32(spaces.size),
  }

  @slots[slot_of(size, gates.edge)] = line_end
  (@boundary_count, @arc_count) = (2, 0)
  @owners = proof_only([])

  var walked = 0
  while walked < @boundary_count {
    // Boundaries are walked in order, so each one's arcs lie together.
    invariant @is_sound(line, dictionary) and @has_arcs_before(walked)

    known = @found[..@boundary_count]
    stop_count = walk_from(known, walked, line, spaces, @joins_at, dictionary, edit @stops)
    first = replace(edit walked, @boundary_count)
    @add_stops(first, stop_count, line, dictionary, allowed)
  }

  close_gaps(edit @found[..@boundary_count], @owners)
}

// With more pages of joins than this, putting them all in one takes longer than it saves.
const most_hinted_pages = 8

inline fn find_sites(edit joins_at: List<u64>, line: [u8], dictionary: Dictionary, allowed: Sites) {
  proved require is_padded(line) and allowed.changes == dictionary.changes
  claim are_sites(joins_at, line, dictionary)

  joins_at.clear()
  if dictionary.pages > most_hinted_pages {
    joins_at.grow_by(line.size - margin + 1, u64.max_value())
    return
  }

  joins_at.grow_by(line.size - margin + 1, 0)
  for page in 0..dictionary.pages {
    for at in 0..joins_at.size {
      joins = allowed.at(line, at, page)
      joins_at[at] |= joins
    }
  }
}

// A boundary that had no stops hasn't been told where its arcs end.
inline fn close_gaps(edit boundaries: [Boundary], owners: ProofOnly<List<Int>>) {
  proved require every index, boundary in boundaries {
    boundary.end_arc <= owners.size and every at in 0..boundary.end_arc { owners[at] <= index }
  }

  proved require every at, owner in owners {
    0 <= owner < boundaries.size and at < boundaries[owner].end_arc
  }

  claim every index, boundary in boundaries {
    boundary == Boundary { ..(old boundaries)[index], end_arc: boundary.end_arc }
      and ends_arcs(boundary.end_arc, index, owners)
  }

  var arcs_so_far: u32 = 0
  for index in 0..boundaries.size {
    arcs_so_far = max(arcs_so_far, boundaries[index].end_arc)
    boundaries[index].end_arc = arcs_so_far
  }
}

// Spells the line from each boundary from `first` on, for as long as some word does, but not past a
// space that still needs a join. Returns how many stops that finds.
simd fn walk_from(
  boundaries: [Boundary],
  first: Int,
  line: [u8],
  spaces: [Int],
  joins_at: [u64],
  dictionary: Dictionary,
  edit stops: List<Stop>,
) -> Int {
  proved require first >= 0 and are_sites(joins_at, line, dictionary)
  claim are_stops(stops, result, first, boundaries, line, dictionary)

  var stop_count = 0
  for index in first..boundaries.size {
    invariant are_stops(stops, stop_count, first, boundaries, line, dictionary)

    from = boundaries[index]
    entrance = dictionary.entrances[from.gate]
    var state = entrance.state else continue
    var opening = entrance.opening, at: Int = from.end
    short_end = at + max(dictionary.gates.read_on(edit opening, line[at..]), 1)
    var end = joins_at.size
    if not dictionary.gates.admits(from.gate, opening) { end = min(end, short_end) }
    if spaces.get(from.spaces_met) is some(space) { end = min(end, space + 1) }

    if stops.size <= stop_count + dictionary.longest_word {
      stops.grow_by(dictionary.longest_word + 1, Stop {})
    }

    spec gate = dictionary.gates.list[from.gate]
    while at < end {
      invariant are_stops(stops, stop_count, first, boundaries, line, dictionary)
      invariant every each in 0..stop_count { stops[each].from <= index }
      invariant dictionary.automaton.reach(kept_letters(line, dictionary, gate.join, from.end, at))
        == state

      spec kept = kept_letters(line, dictionary, gate.join, from.end, at)
      proof promises.is_kept(dictionary.automaton, dictionary.kept_endings, kept)
      proof gate.fits_longer(opening.read, kept, dictionary.gates.joins)
      joins = dictionary.exit_joins[state.tag] & joins_at[at]
      stops[stop_count] = Stop {
        joins,
        tag: state.tag,
        at: u32(at),
        from: u32(index),
        is_short: at < short_end,
      }

      prove is_stop(stops[stop_count], from.gate, from.end, line, dictionary)

      stop_count += Int(joins != 0)
      prove kept_letters(line, dictionary, gate.join, from.end, at + 1) == kept + [line[at]]
      state = dictionary.automaton.step(state, line[at]) else break
      at += 1
    }
  }

  stop_count
}

// Adds an arc for each word that can end at one of the stops, once for each boundary that can end
// it.
simd fn Search.add_stops(
  edit self,
  _first: Int,
  stop_count: Int,
  line: [u8],
  dictionary: Dictionary,
  allowed: Sites,
) {
  proved require is_padded(line) and allowed.changes == dictionary.changes
  proved require @is_sound(line, dictionary)
    and @has_arcs_before(_first)
    and _first <= @boundary_count
  proved require are_stops(@stops, stop_count, _first, @found[..@boundary_count], line, dictionary)
  claim @is_sound(line, dictionary)
    and @has_arcs_before(old @boundary_count)
    and @goes_on_from(old self)

  for index in 0..stop_count {
    invariant @is_sound(line, dictionary) and @goes_on_from(old self)
    invariant @has_arcs_before(if index == 0 { _first } else { (old @stops)[index - 1].from + 1 })

    stop = copy @stops[index]
    spec from = @found[stop.from]
    if stop.is_short or dictionary.pages > 1 or (stop.joins & allowed.unsure[0]) != 0 {
      @add_with_care(stop, line, dictionary, allowed)
    } else {
      // The joins all fit on one page, so each tag has just one, whose place is the tag's own
      // number. The Dictionary claims that, as `is_only_page`.
      proof plain_stop_can_end(stop, from, line, dictionary, allowed)
      @add_words(stop, stop.joins, 0, stop.tag, line, dictionary)
    }

    @found[stop.from].end_arc = u32(@arc_count)
  }
}

// Adds the words of a stop whose joins may not all be right.
simd fn Search.add_with_care(
  edit self,
  stop: Stop,
  line: [u8],
  dictionary: Dictionary,
  allowed: Sites,
) {
  proved require is_padded(line) and allowed.changes == dictionary.changes
  proved require @is_adding(stop, line, dictionary)
  claim @is_adding(stop, line, dictionary) and @goes_on_from(old self)

  for place in dictionary.first_pages[stop.tag]..dictionary.first_pages[stop.tag + 1] {
    page = dictionary.exit_pages[place].index
    joins = right_joins(stop, @found[stop.from], page, place, line, dictionary, allowed)
    @add_words(stop, joins, page, place, line, dictionary)
  }
}

// Returns those on a page of the stop's joins that can end a word there. Its exits are at `place`.
inline fn right_joins(
  stop: Stop,
  from: Boundary,
  page: Int,
  place: Int,
  line: [u8],
  dictionary: Dictionary,
  allowed: Sites,
) -> u64 {
  proved require is_padded(line) and allowed.changes == dictionary.changes
  proved require is_stop(stop, from.gate, from.end, line, dictionary) and from.start <= from.end
  proved require dictionary.has_page(stop.tag, page, place)
  claim can_all_end(result, page, place, from, stop.at, line, dictionary)

  (exits, shown) = (dictionary.exit_pages[place].joins, allowed.at(line, stop.at, page))
  var joins = exits & shown
  var doubtful = if stop.is_short { joins } else { joins & allowed.unsure[page] }
  prove every k in 0..64 {
    not has_bit(joins, k)
      or has_bit(doubtful, k)
      or can_end(from.gate, from.start, from.end, stop.at, 64 * page + k, line, dictionary)
  } by {
    sure_join_can_end(stop, from, page, place, k, line, dictionary, allowed)
  }

  while doubtful != 0 {
    invariant every k in 0..64 {
      not has_bit(joins, k)
        or (has_bit(exits, k)
          and has_bit(shown, k)
          and (has_bit(doubtful, k)
            or can_end(from.gate, from.start, from.end, stop.at, 64 * page + k, line, dictionary)))
    }

    proof bits.lowest_bit(doubtful)
    if not can_stand(from, stop.at, 64 * page + doubtful.trailing_zeros(), line, dictionary) {
      joins &= ~bits.lowest(doubtful)
    }

    doubtful = bits.without_lowest(doubtful)
  }

  joins
}

// Whether a word can follow `from`, if it keeps the letters up to `at` and then has this join.
fn can_stand(from: Boundary, at: Int, join: Int, line: [u8], dictionary: Dictionary) -> Bool {
  proved require is_padded(line)
    and at <= line.size - margin
    and shows(line, at, dictionary.changes, join)
  claim if result {
    can_end(from.gate, from.start, from.end, at, join, line, dictionary)
  }

  change = dictionary.changes[join]
  var opening = copy dictionary.entrances[from.gate].opening
  _ = dictionary.gates.read_on(edit opening, line[from.end..at])
  _ = dictionary.gates.read_on(edit opening, change.lost_end)
  proof if line[at..].starts_with(change.written.bytes) {
    sites.shown_is_written(line, at, dictionary.changes, join)
  }

  line[at..].starts_with(change.written)
    and leaves_a_trace(from, at + change.written.size)
    and dictionary.gates.admits(from.gate, opening)
}

// Adds an arc for each of these joins, which are on one page. Its exits are at `place`.
inline fn Search.add_words(
  edit self,
  stop: Stop,
  joins: u64,
  _page: Int,
  place: Int,
  _line: [u8],
  dictionary: Dictionary,
) {
  proved require @is_adding(stop, _line, dictionary)
  proved require dictionary.has_page(stop.tag, _page, place)
  proved require can_all_end(joins, _page, place, @found[stop.from], stop.at, _line, dictionary)
  claim @is_adding(stop, _line, dictionary) and @goes_on_from(old self)

  spec from = @found[stop.from]
  @make_room(64)
  (page, exits) = (copy dictionary.exit_pages[place], dictionary.exits[..])
  var rest = joins
  while rest != 0 {
    invariant @is_adding(stop, _line, dictionary) and @goes_on_from(old self)
    invariant every k in 0..64 { not has_bit(rest, k) or has_bit(joins, k) }

    proof bits.lowest_bit(rest)
    exit = exits[page.first + bits.rank(page.joins, bits.lowest(rest))]
    proof exit_stands(stop, from, _page, place, rest.trailing_zeros(), exit, _line, dictionary)
    @add_arc(stop, exit, proof_only(_line), dictionary)
    rest = bits.without_lowest(rest)
  }
}

inline fn Search.add_arc(
  edit self,
  stop: Stop,
  exit: Exit,
  line: ProofOnly<List<u8>>,
  dictionary: Dictionary,
) {
  proved require @is_adding(stop, line, dictionary)
  proved require can_take(@found[stop.from], stop.at, exit, line, dictionary)
  claim @is_adding(stop, line, dictionary) and @goes_on_from(old self)

  spaces_met = @spaces_met_after(stop, exit.join, dictionary)
  to = @boundary(stop.at, stop.at + exit.written_size, exit.gate, spaces_met)
  @arcs[@arc_count] = Arc { to, join: exit.join, categories: exit.categories, kept_end: stop.at }
  @arc_count += 1
  @owners = proof_only(@owners + [Int(stop.from)])
}

// How many of the line's spaces have a join, once a stop's word has ended with this one.
inline fn Search.spaces_met_after(self, stop: Stop, join: Int, dictionary: Dictionary) -> u32 {
  if @spaces.is_empty() { return 0 }

  var met = @found[stop.from].spaces_met
  while @spaces.get(met) is some(space) and dictionary.changes[join].accounts_for(space, stop.at) {
    met += 1
  }

  met
}

// Makes room for this many more arcs, and as many boundaries.
inline fn Search.make_room(edit self, arcs: Int) {
  if @arcs.size < @arc_count + arcs { @arcs.grow_by(1024, Arc {}) }

  if @found.size < @boundary_count + arcs {
    @found.grow_by(1024, Boundary { start: 0, end: 0, gate: 0 })
  }
}

// Whether a word and the joins on both its sides write any letter, if the second join ends at
// `end`. A word that writes none could be repeated without limit.
fn leaves_a_trace(from: Boundary, end: Int) -> Bool { from.start < end }

const gate_slots = 256

// Nearby boundaries get nearby slots, which keeps a long line's table in the cache.
fn slot_of(start: Int, gate: Int) -> Int { 4 * start + ((gate * 29) & (gate_slots - 1)) }

// Returns the number of this boundary, adding it if it's new. No arc leads to the line's start,
// so that number marks an empty slot.
//
// A join that fuses two words at a space can make two boundaries: one where the join before it has
// met that space, and one where the join after it has to.
inline fn Search.boundary(edit self, start: u32, end: u32, gate: u32, spaces_met: u32) -> u32 {
  proved require @is_linked()
  claim @is_linked()
    and result < @boundary_count
    and @found[result].start == start
    and @found[result].gate == gate
    and @found[result].spaces_met == spaces_met
  claim @found.size == old @found.size and old @boundary_count <= @boundary_count
  claim every index in 0..@boundary_count {
    if index < old @boundary_count {
      @found[index] == (old @found)[index]
    } else {
      @found[index].start == start and @found[index].end == end and @found[index].end_arc == 0
    }
  }

  edit slot = @slots[slot_of(start, gate)]
  var known = slot
  while (known != line_start)
      & ((@found[known].start != start)
        | (@found[known].gate != gate)
        | (@found[known].spaces_met != spaces_met)) {
    known = @found[known].next_in_slot
  }

  (next, is_added) = (u32(@boundary_count), known == line_start)
  @found[next] = Boundary { start, end, gate, spaces_met, next_in_slot: slot }
  @boundary_count += Int(is_added)
  added = next & (0 -% u32(is_added))
  prove added == (if is_added { next } else { 0 })
    and known | added == if is_added { next } else { known }
  slot = max(slot, added)
  known | added
}
