// A minimal automaton over the bytes of some UTF-8 words. Forms that are inflected alike share the
// states of their endings, so a large word list fits in a core's cache.
//
// The states are interleaved in one table, so that a step is one load: the edge for a byte is at
// the state's base plus that byte, and says which byte it's for. No two states with edges have the
// same base.
import ./bits

// `tag` is whatever the caller worked out for the state.
pub data State { base: u32, tag: u32 }

pub data Edge { to: State, byte: u8 }

pub type Automaton { edges: List<Edge>, pub readonly root: State }

// A word, and a number that the caller gives it.
pub data Listed { form: [u8], value: u32 }

// No UTF-8 has this byte.
const vacant = Edge { to: State { base: 0, tag: 0 }, byte: 0xfe }

// The words have to be sorted, with none twice. `tag_of` is given a state's value, if a word ends
// there, and its edges.
pub fn build(words: [Listed], tag_of: fn(u32?, [Edge]) -> u32) -> Automaton {
  var builder = Builder {}, previous: [u8] = ""
  for word in words {
    builder.close_to(previous.common_prefix(word.form).size, previous, tag_of)
    builder.open.grow_to(word.form.size + 1, Open { first_edge: builder.loose.size })
    builder.open[word.form.size].value = word.value
    previous = word.form
  }

  builder.close_to(0, previous, tag_of)
  root = builder.state(builder.open[0].value, 0, tag_of)
  Automaton { edges: builder.table.edges, root }
}

// Makes one automaton of several, whose words aren't empty and begin with different bytes.
// `new_tag` is given a part's index and one of its tags.
pub fn unite(take parts: List<Automaton>, new_tag: fn(Int, u32) -> u32) -> Automaton {
  var edges = List<Edge>()
  edges.reserve_exact(256 + parts.sum(part => part.edges.size))
  edges.grow_by(256, vacant)
  for index, part in take parts {
    offset = u32(edges.size)
    for edge in part.edges {
      edges.push(
        if edge.byte == vacant.byte {
          edge
        } else {
          Edge {
            ..edge,
            to: State { base: offset + edge.to.base, tag: new_tag(index, edge.to.tag) },
          }
        }
      )
    }

    for edge in part.edges_from(part.root) {
      edges[edge.byte] = edges[offset + part.root.base + edge.byte]
    }
  }

  Automaton { edges, root: State { base: 0, tag: 0 } }
}

pub inline fn Automaton.step(self, from: State, byte: u8) -> State? {
  edge = @edges[Int(from.base) + byte]
  if edge.byte == byte { edge.to } else { none }
}

pub fn Automaton.follow(self, from: State, bytes: [u8]) -> State? {
  var state = from
  for byte in bytes { state = try @step(state, byte) }
  state
}

pub fn Automaton.edges_from(self, from: State) -> List<Edge> {
  var found = List<Edge>()
  for byte in 0..vacant.byte {
    if @step(from, u8(byte)) is some(to) { found.push(Edge { to, byte: u8(byte) }) }
  }

  found
}

// A state on the path of the latest word, which may still get more edges.
data Open { first_edge: Int, value: u32? = none }

// A finished state, whose edges are `closed_edges[first_edge..]`.
data Closed { hash: u64, value: u32?, first_edge: u32, edge_count: u32, state: State }

type Builder {
  open: List<Open> = [Open { first_edge: 0 }],
  loose: List<Edge> = [],  // the edges of the open states
  closed: List<Closed> = [],
  closed_edges: List<Edge> = [],
  slots: List<u32> = List.filled(64, u32(0)),  // a hash table of indexes into `closed`, plus 1
  table: Table = Table {},
}

// Finishes the states on the path of `form` that are deeper than `depth`.
fn Builder.close_to(edit self, depth: Int, form: [u8], tag_of: fn(u32?, [Edge]) -> u32) {
  for at in reverse depth..form.size {
    open = @open[at + 1]
    to = @state(open.value, open.first_edge, tag_of)
    @loose.truncate(open.first_edge)
    @loose.push(Edge { to, byte: form[at] })
  }

  @open.truncate(depth + 1)
}

// Returns the state that has this value and the loose edges from `first_edge` on, making it if
// it's new.
inline fn Builder.state(
  edit self,
  value: u32?,
  first_edge: Int,
  tag_of: fn(u32?, [Edge]) -> u32,
) -> State {
  var hash = mix(1, u64(value else 0))
  for edge in @loose[first_edge..] {
    hash = mix(hash, (u64(edge.to.tag) << 32) ^ (u64(edge.to.base) << 8) ^ u64(edge.byte))
  }

  var slot = slot_of(hash, @slots.size)
  while @slots[slot] != 0 {
    known = @closed[@slots[slot] - 1]
    if known.hash == hash
        and known.value == value
        and @closed_edges[known.first_edge..][..known.edge_count] == @loose[first_edge..] {
      return known.state
    }

    slot = (slot + 1) & (@slots.size - 1)
  }

  state = State {
    base: @table.place(@loose[first_edge..]),
    tag: tag_of(value, @loose[first_edge..]),
  }

  edge_count = u32(@loose.size - first_edge)
  @closed.push(Closed { hash, value, first_edge: u32(@closed_edges.size), edge_count, state })
  @closed_edges.extend(@loose[first_edge..])
  @slots[slot] = u32(@closed.size)
  if 4 * @closed.size > @slots.size { @add_slots() }
  state
}

fn Builder.add_slots(edit self) {
  @slots = List.filled(4 * @slots.size, u32(0))
  for index, known in @closed {
    var slot = slot_of(known.hash, @slots.size)
    while @slots[slot] != 0 { slot = (slot + 1) & (@slots.size - 1) }
    @slots[slot] = u32(index + 1)
  }
}

fn mix(hash: u64, more: u64) -> u64 { (hash.rotate_left(29) ^ more) *% 0x9e37_79b9_7f4a_7c15 }

fn slot_of(hash: u64, slots: Int) -> Int { Int(hash.mul_high(u64(slots))) }

// The states without edges all have base 0.
type Table {
  edges: List<Edge> = List.filled(256, vacant),
  used_edges: List<u64> = [],
  used_bases: List<u64> = [1],
  last_page: Int = 0,  // of the highest base
}

// Finds a base at which these edges fit, trying 64 at a time, and puts them there. Gaps that are
// far behind are given up, so that this takes constant time.
fn Table.place(edit self, edges: [Edge]) -> u32 {
  if edges.is_empty() { return 0 }

  var page = max(@last_page - 2, 0)
  loop {
    @used_bases.grow_to(page + 1, 0)
    @used_edges.grow_to(page + 5, 0)
    var used = @used_bases[page]
    for edge in edges {
      (at, shift) = (page + edge.byte / 64, edge.byte % 64)
      used |= (@used_edges[at] >> shift) | ((@used_edges[at + 1] <<% 1) <<% (63 - shift))
    }

    if used != u64.max_value() {
      base = 64 * page + (~used).trailing_zeros()
      @last_page = max(@last_page, page)
      @edges.grow_to(64 * page + 64 + 256, vacant)
      bits.add(edit @used_bases, base)
      for edge in edges {
        bits.add(edit @used_edges, base + edge.byte)
        @edges[base + edge.byte] = edge
      }

      return u32(base)
    }

    page += 1
  }
}
