// A minimal automaton over the bytes of some UTF-8 words. Forms that are inflected alike share the
// states of their endings, so a large word list fits in a core's cache.
//
// The states are interleaved in one table, so that a step is one load: the edge for a byte is at
// the state's base plus that byte, and says which byte it's for. No two states with edges have the
// same base.
import ./bits

// `tag` is whatever the caller worked out for the state.
pub data State { base: u32, tag: u32 }

pub data Edge { to: State, byte: u8 }

pub type Automaton { pub readonly edges: List<Edge>, pub readonly root: State }

// A word, and a number that the caller gives it.
pub data Listed { form: [u8], value: u32 }

// No UTF-8 has this byte.
const vacant = Edge { to: State { base: 0, tag: 0 }, byte: 0xfe }

// Lays out a draft. `tag_of` is given a state's value, if a word ends there, and its edges.
pub fn Automaton.new(draft: Draft, tag_of: fn(u32?, [Edge]) -> u32) -> Automaton {
  var table = Table {}, states = List<State>(), edges = List<Edge>()
  for node in draft.nodes {
    edges.clear()
    for link in draft.links_of(node) {
      edges.push(Edge { to: states[target(link)], byte: u8.wrap(link) })
    }

    states.push(State { base: table.place(edges), tag: tag_of(node.word(), edges) })
  }

  Automaton { edges: table.edges, root: states[draft.root] }
}

pub spec fn Automaton.next(self, from: State, byte: u8) -> State? {
  edge = try @edges.get(from.base + byte)
  if edge.byte == byte { edge.to } else { none }
}

// The state that these bytes lead to from the root.
pub spec fn Automaton.reach(self, bytes: [u8]) -> State? {
  last = bytes.last() else return @root
  @next(try @reach(bytes[..bytes.size - 1]), last)
}

pub inline fn Automaton.step(self, from: State, byte: u8) -> State? {
  claim result == @next(from, byte)

  edge = @edges[Int(from.base) + byte]
  if edge.byte == byte { edge.to } else { none }
}

pub fn Automaton.follow(self, from: State, bytes: [u8]) -> State? {
  claim if from == @root and result is not none { result == @reach(bytes) }

  var state = from
  for byte in bytes { state = try @step(state, byte) }

  state
}

pub fn State.has_edges(self) -> Bool { @base != 0 }

// An automaton that hasn't been laid out. Its nodes come after those that they lead to.
pub type Draft {
  nodes: List<Node> = [],
  links: List<Link> = [],
  // a hash table of indexes into `nodes` plus 1, until it's done
  slots: List<u32> = List.filled(1024, u32(0)),
  root: Int = 0,
}

// A node's index, and below that the byte that leads to it.
type Link = u64

fn link(node: Int, byte: u8) -> Link { (u64(node) << 8) | u64(byte) }

fn target(link: Link) -> Int { Int(link >> 8) }

// `mark` is 0 if no word ends here, or else its value plus 1.
data Node { hash: u32, mark: u32, first_link: u32, end_link: u32 }

fn Node.word(self) -> u32? {
  if @mark == 0 { none } else { @mark - 1 }
}

fn Draft.links_of(self, node: Node) -> [Link] { @links[node.first_link..node.end_link] }

// A node on the path of the latest word, which may still get more links.
data Open { first_link: u32 = 0, mark: u32 = 0 }

// The words have to be sorted, with none twice.
pub fn Draft.new(words: [Listed]) -> Draft {
  var draft = Draft {}, previous: [u8] = ""
  var open = List.filled((words.map(word => word.form.size).max() else 0) + 1, Open {})
  var loose = List<Link>()  // the links of the open nodes
  for word in words {
    shared = previous.common_prefix(word.form).size
    draft.close(open[shared + 1..previous.size + 1], previous[shared..], edit loose)
    open[shared + 1..word.form.size + 1].fill(Open { first_link: u32(loose.size) })
    open[word.form.size].mark = word.value + 1
    previous = word.form
  }

  draft.close(open[1..previous.size + 1], previous, edit loose)
  draft.root = draft.node(open[0].mark, loose)
  draft.slots = []
  draft
}

// Finishes the last open nodes, which these bytes lead to.
inline fn Draft.close(edit self, open: [Open], bytes: [u8], edit loose: List<Link>) {
  for at, each in reverse open {
    node = @node(each.mark, loose[each.first_link..])
    loose.truncate(each.first_link)
    loose.push(link(node, bytes[at]))
  }
}

// Makes one draft of several, whose words aren't empty and begin with different bytes. `new_value`
// is given a part's index and one of its values.
pub fn unite(take parts: List<Draft>, new_value: fn(Int, u32) -> u32) -> Draft {
  // In many scripts, all letters begin with the same byte.
  if parts.size == 1 {
    var only = parts.remove(0)
    for edit node in only.nodes {
      if node.word() is some(value) { node.mark = new_value(0, value) + 1 }
    }

    return only
  }

  var draft = Draft {}, root_links = List<Link>(), links = List<Link>()
  for index, part in take parts {
    var new_nodes = List<u32>()
    for number, node in part.nodes {
      links.clear()
      for each in part.links_of(node) { links.push(link(new_nodes[target(each)], u8.wrap(each))) }
      if number == part.root { root_links.extend(links) }
      mark = if node.word() is some(value) { new_value(index, value) + 1 } else { 0 }
      new_nodes.push(u32(draft.node(mark, links)))
    }
  }

  draft.root = draft.node(0, root_links)
  draft.slots = []
  draft
}

// Returns the index of the node that has this mark and these links, adding it if it's new.
inline fn Draft.node(edit self, mark: u32, links: [Link]) -> Int {
  var mixed = mix(1, mark)
  for each in links { mixed = mix(mixed, each) }

  hash = u32(mixed >> 32)
  var slot = slot_of(hash, @slots.size)
  while @slots[slot] != 0 {
    known = @nodes[@slots[slot] - 1]
    if known.hash == hash and known.mark == mark and @links_of(known) == links {
      return @slots[slot] - 1
    }

    slot = (slot + 1) & (@slots.size - 1)
  }

  first_link = u32(@links.size)
  @links.extend(links)
  @nodes.push(Node { hash, mark, first_link, end_link: u32(@links.size) })
  @slots[slot] = u32(@nodes.size)
  if 2 * @nodes.size > @slots.size { @add_slots() }
  @nodes.size - 1
}

fn Draft.add_slots(edit self) {
  @slots = List.filled(2 * @slots.size, u32(0))
  for index, known in @nodes {
    var slot = slot_of(known.hash, @slots.size)
    while @slots[slot] != 0 { slot = (slot + 1) & (@slots.size - 1) }
    @slots[slot] = u32(index + 1)
  }
}

fn mix(hash: u64, more: u64) -> u64 { (hash.rotate_left(29) ^ more) *% 0x9e37_79b9_7f4a_7c15 }

fn slot_of(hash: u32, slots: Int) -> Int { Int((u64(hash) << 32).mul_high(u64(slots))) }

// The states without edges all have base 0.
type Table {
  edges: List<Edge> = List.filled(256, vacant),
  used_edges: List<u64> = [],
  used_bases: List<u64> = [1],
  last_page: Int = 0,  // of the highest base
}

// Finds a base at which these edges fit, trying 64 at a time, and puts them there. Gaps that are
// far behind are given up, so that this takes constant time.
fn Table.place(edit self, edges: [Edge]) -> u32 {
  if edges.is_empty() { return 0 }

  var page = max(@last_page - 2, 0)
  loop {
    @used_bases.grow_to(page + 1, 0)
    @used_edges.grow_to(page + 5, 0)
    var used = @used_bases[page]
    for edge in edges {
      (at, shift) = (page + edge.byte / 64, edge.byte % 64)
      used |= (@used_edges[at] >> shift) | ((@used_edges[at + 1] <<% 1) <<% (63 - shift))
    }

    if used != u64.max_value() {
      base = 64 * page + (~used).trailing_zeros()
      @last_page = max(@last_page, page)
      @edges.grow_to(64 * page + 64 + 256, vacant)
      bits.add(edit @used_bases, base)
      for edge in edges {
        bits.add(edit @used_edges, base + edge.byte)
        @edges[base + edge.byte] = edge
      }

      return u32(base)
    }

    page += 1
  }
}
