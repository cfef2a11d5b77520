// Works out once which words the joining rules let meet, so that dividing a line compares no
// letters with a rule's.
//
// A word's ending is the longest of the rules' endings that it has, and likewise its beginning.
// Those two numbers are all that any rule can tell about it.
import ./automaton { Automaton, Draft, Listed, State }
import ./joins { Context, Join }
import ./promises { Promise }

// A join, with the longest of its rules' endings that the word before it has. The others that fit
// that word are the ends of this one.
pub data Gate { join: Int, ending: List<u8> }

// The gate at both edges of the line. Its join is the one after the last real one.
pub const edge = 0

// Beginnings are numbered in sorted order, so those that start alike go from `first` up to `end`.
data Span { first: u32, end: u32 }

// The beginnings that can follow a gate: those of its own ending's rules, in order, and those that
// can follow the gate for its join's next `shorter` ending.
data Admitted { spans: List<Span>, shorter: u32? }

pub type Gates {
  pub readonly list: List<Gate>,
  pub readonly after: List<List<u32>>,  // the gates that can follow each ending, in order of join
  by_beginning: Automaton,
  by_reversed_ending: Automaton,
  admitted: List<Admitted>,  // for each gate
  beginnings: ProofOnly<List<Promise>>,
  pub readonly joins: ProofOnly<List<Join>>,
}
  claim promises.are_kept(@by_beginning, @beginnings)
    and @beginnings.get(0) is some(first)
    and first.bytes.is_empty()
  claim every index in 1..@beginnings.size { @beginnings[index].is_whole }
  // A gate admits a beginning only if one of its rules does.
  claim @admitted.size == @list.size
    and every index, own in @admitted { own.is_of(@list[index], @list, @beginnings, @joins) }

spec fn Admitted.is_of(
  self,
  gate: Gate,
  gates: [Gate],
  beginnings: [Promise],
  joins: [Join],
) -> Bool {
  (every span in @spans, index in span.first..span.end {
    beginnings.get(index) is some(beginning) and gate.fits_next(beginning.bytes, joins)
  }) and not (@shorter is some(other) and not gate.is_longer_than(other, gates))
}

spec fn Gate.is_longer_than(self, other: Int, gates: [Gate]) -> Bool {
  gates.get(other) is some(gate) and gate.join == @join and @ending.ends_with(gate.ending)
}

// Whether this word before the gate has its ending.
pub spec fn Gate.fits_previous(self, form: [u8]) -> Bool {
  opaque
  form.ends_with(@ending)
}

// Whether one of the rules that fit the gate's ending fits this word after it.
pub spec fn Gate.fits_next(self, form: [u8], joins: [Join]) -> Bool {
  opaque
  join = joins.get(@join) else return @join == joins.size
  join.allows(@ending, form)
}

// Words that fit both sides of a gate fit one and the same rule.
pub proof fn Gate.has_a_rule(self, first: [u8], second: [u8], joins: [Join]) {
  require @fits_previous(first), @fits_next(second, joins)
  claim if joins.get(@join) is some(join) {
    join.allows(first, second)
  } else {
    @join == joins.size
  }
}

pub proof fn Gate.fits_longer(self, part: [u8], form: [u8], joins: [Join]) {
  claim if @fits_previous(part) and form.ends_with(part) { @fits_previous(form) }
  claim if @fits_next(part, joins) and form.starts_with(part) { @fits_next(form, joins) }
}

pub fn Gates.new(joins: [Join]) -> Gates {
  claim identical(result.joins, joins)

  var list: List<Gate> = [Gate { join: joins.size, ending: [] }]
  var by_ending = Map<List<u8>, List<u32>>(), all_beginnings = Set<List<u8>>()
  by_ending[[]] = [edge]
  _ = all_beginnings.add([])
  for index, join in joins {
    for ending, context in join.contexts {
      by_ending.get_or_insert(ending, []).push(u32(list.size))
      list.push(Gate { join: index, ending })
      for beginning, _ in context { _ = all_beginnings.add(beginning) }
    }
  }

  beginnings = all_beginnings.keys().sorted()
  by_beginning = numbering(beginnings)
  promised = List.filled_by(beginnings.size, index => Promise {
    bytes: beginnings[index],
    is_whole: index > 0,
  })

  if not (beginnings[0].is_empty() and promises.check(by_beginning, promised)) {
    panic("a state's tag is the beginning that leads to it")
  }

  spans = spans_of(promised)
  reversed_endings = by_ending.map((ending, _) => ending.reversed()).sorted()
  Gates {
    admitted: List.filled_by(list.size, gate => admitted_by(gate, list, spans, promised, joins)),
    after: reversed_endings.map(reversed => gates_after(reversed.reversed(), list, by_ending)),
    by_beginning,
    beginnings: proof_only(promised),
    joins: proof_only(joins),
    by_reversed_ending: numbering(reversed_endings),
    list,
  }
}

// Returns the gate of each join that fits a word with this ending. `by_ending` has each gate under
// its own, in order of join.
fn gates_after(ending: [u8], gates: [Gate], by_ending: Map<List<u8>, List<u32>>) -> List<u32> {
  var fitting = List<u32>()
  for start in 0..=ending.size {
    if by_ending.get(ending[start..]) is some(more) { fitting.extend(more) }
  }

  fitting.sort_by(gate => gates[gate].join)
  fitting.dedup_by(gate => gates[gate].join)
  fitting
}

spec fn are_spans(spans: Map<List<u8>, Span>, beginnings: [Promise]) -> Bool {
  every start, span in spans {
    every index in span.first..span.end {
      beginnings.get(index) is some(beginning) and beginning.bytes.starts_with(start)
    }
  }
}

// Returns, for each beginning, those that start with it.
fn spans_of(beginnings: [Promise]) -> Map<List<u8>, Span> {
  claim are_spans(result, beginnings)

  var spans = Map<List<u8>, Span>()
  for first, start in beginnings {
    var end = first
    while end < beginnings.size and beginnings[end].bytes.starts_with(start.bytes) { end += 1 }
    spans[start.bytes] = Span { first: u32(first), end: u32(end) }
  }

  spans
}

fn admitted_by(
  number: Int,
  gates: [Gate],
  spans: Map<List<u8>, Span>,
  _beginnings: [Promise],
  joins: [Join],
) -> Admitted {
  proved require are_spans(spans, _beginnings)
  claim result.is_of(gates[number], gates, _beginnings, joins)

  gate = gates[number]
  if gate.join == joins.size { return Admitted { spans: [spans[[]]], shorter: none } }

  // Two spans are apart, or else one is within the other.
  contexts = joins[gate.join].contexts
  var own = List<Span>()
  for span in contexts[gate.ending]
      .map((start, _) => copy spans[start])
      .sorted_by(each => each.first) {
    if span.first >= (own.last()?.end else 0) { own.push(span) }
  }

  Admitted { spans: own, shorter: shorter_gate(number, gates, contexts) }
}

// A join's gates are together, in the order of its contexts.
fn shorter_gate(number: Int, gates: [Gate], contexts: Map<List<u8>, Context>) -> u32? {
  claim if result is some(other) { gates[number].is_longer_than(other, gates) }

  gate = gates[number]
  first =
    number - (contexts.position(gate.ending) else panic("a gate has one of its join's endings"))
  for start in 1..=gate.ending.size {
    other = first + (contexts.position(gate.ending[start..]) else continue)
    if gates[other].join != gate.join or not gate.ending.ends_with(gates[other].ending) {
      panic("a join's gates are in the order of its contexts")
    }

    return u32(other)
  }

  none
}

// A state's tag is the index of the key that ends there. The first key is empty, so 0 also does for
// the states where none ends.
fn numbering(keys: [List<u8>]) -> Automaton {
  listed = List.filled_by(keys.size, index => Listed { form: keys[index], value: u32(index) })
  Automaton(Draft(listed), (value, _) => value else 0)
}

// What the first bytes of a word tell. `beginning` is the longest so far, and `state` has no edges
// once more bytes can't change it.
pub data Opening { state: State, beginning: u32, read: ProofOnly<List<u8>> = proof_only([]) }

// Whether an opening is true of the bytes that it has read.
pub spec fn Gates.is_true(self, opening: Opening) -> Bool {
  @beginnings.get(opening.beginning) is some(longest)
    and opening.read.starts_with(longest.bytes)
    and (opening.state.base == 0 or @by_beginning.reach(opening.read) == opening.state)
}

// Whether it's true of these bytes, and has read all of them that matter.
pub spec fn Gates.has_read(self, opening: Opening, bytes: [u8]) -> Bool {
  @is_true(opening)
    and bytes.starts_with(opening.read)
    and (opening.state.base == 0 or opening.read == bytes)
}

pub fn Gates.opening(self, bytes: [u8]) -> Opening {
  claim @has_read(result, bytes)

  var opening = Opening { state: @by_beginning.root, beginning: 0 }
  _ = @read_on(edit opening, bytes)
  opening
}

// Reads bytes until the beginning is known, and returns how many that took.
pub inline fn Gates.read_on(self, edit opening: Opening, bytes: [u8]) -> Int {
  proved require @is_true(opening)
  claim @is_true(opening)
    and 0 <= result <= bytes.size
    and opening.read == old opening.read + bytes[..result]
  claim result == bytes.size or opening.state.base == 0
  claim if old opening.state.base == 0 { result == 0 and opening.state.base == 0 }

  var size = 0
  while opening.state.has_edges() and size < bytes.size {
    opening.read = proof_only(opening.read + [bytes[size]])
    proof promises.is_kept(@by_beginning, @beginnings, opening.read)
    opening.state = @by_beginning.step(opening.state, bytes[size]) else State { base: 0, tag: 0 }
    opening.beginning = max(opening.beginning, opening.state.tag)  // a key sorts after its prefixes
    size += 1
  }

  size
}

pub fn Gates.ending_of(self, form: [u8]) -> u32 {
  var state = @by_reversed_ending.root, longest: u32 = 0
  for byte in reverse form {
    state = @by_reversed_ending.step(state, byte) else break
    longest = max(longest, state.tag)
  }

  longest
}

// Whether some rule lets a word with this opening follow the gate.
pub inline fn Gates.admits(self, gate: Int, opening: Opening) -> Bool {
  claim if result and @is_true(opening) {
    @list.get(gate) is some(own) and own.fits_next(opening.read, @joins)
  }

  var next = gate
  loop {
    invariant next == gate or (@list.get(gate) is some(own) and own.is_longer_than(next, @list))

    admitted = @admitted[next]
    index = admitted.spans.partition_point(span => span.end <= opening.beginning)
    if admitted.spans.get(index) is some(span) and span.first <= opening.beginning { return true }
    next = admitted.shorter else return false
  }
}
