// Works out once which words the joining rules let meet, so that dividing a line compares no
// letters with a rule's.
//
// A word's ending is the longest of the rules' endings that it has, and likewise its beginning.
// Those two numbers are all that any rule can tell about it.
import ./automaton { Automaton, Draft, Listed, State }
import ./bits
import ./joins { Join }
import ./promises { Promise }

// A join, with those of its contexts that fit the word before it.
pub data Gate { join: Int, contexts: List<Int> }

// The gate at both edges of the line. Its join is the one after the last real one.
pub const edge = 0

pub type Gates {
  pub readonly list: List<Gate>,
  pub readonly after: List<List<Int>>,  // the gates that can follow each ending, in order of join
  by_beginning: Automaton,
  by_reversed_ending: Automaton,
  admitted: List<u64>,  // for each gate, the set of beginnings that can follow it
  pages: Int,           // in each of those sets
  beginnings: ProofOnly<List<Promise>>,
  pub readonly joins: ProofOnly<List<Join>>,
}
  claim promises.are_kept(@by_beginning, @beginnings)
    and @beginnings.get(0) is some(first)
    and first.bytes.is_empty()
  claim every index in 1..@beginnings.size { @beginnings[index].is_whole }
  claim @beginnings.size <= 64 * @pages and @admitted.size == @list.size * @pages
  // A gate admits a beginning only if one of its rules does.
  claim every gate in 0..@list.size, index in 0..@beginnings.size {
    not bits.contains(@admitted, 64 * (gate * @pages) + index)
      or @list[gate].fits_next(@beginnings[index].bytes, @joins)
  }

// Whether all of the gate's contexts fit this word before it.
pub spec fn Gate.fits_previous(self, form: [u8], joins: [Join]) -> Bool {
  opaque
  join = joins.get(@join) else return @join == joins.size
  every index in @contexts {
    join.contexts.get(index) is some(context) and form.ends_with(context.ending.bytes)
  }
}

// Whether one of the gate's contexts fits this word after it.
pub spec fn Gate.fits_next(self, form: [u8], joins: [Join]) -> Bool {
  opaque
  join = joins.get(@join) else return @join == joins.size
  any index in @contexts {
    join.contexts.get(index) is some(context) and context.leads_to(form)
  }
}

pub fn Gate.longest_ending(self, joins: [Join]) -> List<u8> {
  claim @fits_previous(result, joins)

  var longest = List<u8>()
  if @join != joins.size {
    contexts = joins[@join].contexts[..]
    if @contexts.max_by(index => contexts[index].ending.size) is some(index) {
      longest = contexts[index].ending.bytes
    }

    for index in @contexts {
      if not longest.ends_with(contexts[index].ending) {
        panic("a gate's contexts all fit one word")
      }
    }
  }

  longest
}

// Words that fit both sides of a gate fit one and the same rule.
pub proof fn Gate.has_a_rule(self, first: [u8], second: [u8], joins: [Join]) {
  require @fits_previous(first, joins), @fits_next(second, joins)
  claim if joins.get(@join) is some(join) {
    join.allows(first, second)
  } else {
    @join == joins.size
  }
}

pub proof fn Gate.fits_longer(self, part: [u8], form: [u8], joins: [Join]) {
  claim if @fits_previous(part, joins) and form.ends_with(part) { @fits_previous(form, joins) }
  claim if @fits_next(part, joins) and form.starts_with(part) { @fits_next(form, joins) }
}

pub fn Gates.new(joins: [Join]) -> Gates {
  claim result.joins == joins

  var joins_by_ending = Map<List<u8>, List<Int>>(), all_beginnings = Set<Text>.of([""])
  joins_by_ending[[]] = []
  for index, join in joins {
    for context in join.contexts {
      joins_by_ending.get_or_insert(context.ending.bytes.reversed(), []).push(index)
      for beginning in context.beginnings { _ = all_beginnings.add(beginning.letters) }
    }
  }

  reversed_endings = joins_by_ending.keys().sorted()
  var gates = Map<Gate, ()>(), after = List<List<Int>>()
  gates[Gate { join: joins.size, contexts: [] }] = ()
  for reversed in reversed_endings {
    var fitting = List<Int>()
    for size in 0..=reversed.size {
      if joins_by_ending.get(reversed[..size]) is some(more) { fitting.extend(more) }
    }

    fitting.sort()
    fitting.dedup()
    ending = reversed.reversed().utf8_lossy()
    var following = List<Int>()
    for join in fitting {
      gate = Gate { join, contexts: joins[join].contexts_after(ending) }
      following.push(gates.position_or_insert(gate, ()))
    }

    following.push(edge)
    after.push(following)
  }

  beginnings = all_beginnings.keys().sorted()
  pages = bits.pages_for(beginnings.size)
  list = gates.keys()
  by_beginning = numbering(beginnings.map(beginning => beginning.bytes))
  promised = List.filled_by(beginnings.size, index => Promise {
    bytes: beginnings[index].bytes,
    is_whole: index > 0,
  })

  if not (beginnings[0].is_empty() and promises.check(by_beginning, promised)) {
    panic("a state's tag is the beginning that leads to it")
  }

  Gates {
    admitted: admitted_by_each(list, joins, beginnings),
    by_beginning,
    beginnings: proof_only(promised),
    joins: proof_only(joins),
    by_reversed_ending: numbering(reversed_endings.map(reversed => reversed[..])),
    list,
    after,
    pages,
  }
}

fn admitted_by_each(gates: [Gate], joins: [Join], beginnings: [Text]) -> List<u64> {
  spec pages = bits.pages_for(beginnings.size)
  claim result.size == gates.size * pages
  claim every gate in 0..gates.size, index in 0..beginnings.size {
    not bits.contains(result, 64 * (gate * pages) + index)
      or gates[gate].fits_next(beginnings[index].bytes, joins)
  }

  var admitted = List<u64>()
  for done, next in gates {
    invariant admitted.size == done * pages

    admitted.append(admitted_by(next, joins, beginnings))
  }

  admitted
}

fn admitted_by(gate: Gate, joins: [Join], beginnings: [Text]) -> List<u64> {
  claim result.size == bits.pages_for(beginnings.size)
    and admits_no_more(result, gate, joins, beginnings)

  pages = bits.pages_for(beginnings.size)
  if gate.join == joins.size { return List.filled(pages, u64.max_value()) }

  var admitted = List<u64>.filled(pages, 0)
  for context in gate.contexts {
    for allowed in joins[gate.join].contexts[context].beginnings {
      for index in beginnings.partition_point(other => other < allowed.letters)..beginnings.size {
        if not beginnings[index].starts_with(allowed.letters) { break }

        bits.add(edit admitted, index)
      }
    }
  }

  admitted
}

spec fn admits_no_more(admitted: [u64], gate: Gate, joins: [Join], beginnings: [Text]) -> Bool {
  every index in 0..beginnings.size {
    not bits.contains(admitted, index) or gate.fits_next(beginnings[index].bytes, joins)
  }
}

// A state's tag is the index of the key that ends there. The first key is empty, so 0 also does for
// the states where none ends.
fn numbering(keys: [[u8]]) -> Automaton {
  listed = List.filled_by(keys.size, index => Listed { form: keys[index], value: u32(index) })
  Automaton(Draft(listed), (value, _) => value else 0)
}

// What the first bytes of a word tell. `beginning` is the longest so far, and `state` has no edges
// once more bytes can't change it.
pub data Opening { state: State, beginning: u32, read: ProofOnly<List<u8>> = proof_only([]) }

// Whether an opening is true of the bytes that it has read.
pub spec fn Gates.is_true(self, opening: Opening) -> Bool {
  @beginnings.get(opening.beginning) is some(longest)
    and opening.read.starts_with(longest.bytes)
    and (opening.state.base == 0 or @by_beginning.reach(opening.read) == opening.state)
}

// Whether it's true of these bytes, and has read all of them that matter.
pub spec fn Gates.has_read(self, opening: Opening, bytes: [u8]) -> Bool {
  @is_true(opening)
    and bytes.starts_with(opening.read)
    and (opening.state.base == 0 or opening.read == bytes)
}

pub fn Gates.opening(self, bytes: [u8]) -> Opening {
  claim @has_read(result, bytes)

  var opening = Opening { state: @by_beginning.root, beginning: 0 }
  _ = @read_on(edit opening, bytes)
  opening
}

// Reads bytes until the beginning is known, and returns how many that took.
pub inline fn Gates.read_on(self, edit opening: Opening, bytes: [u8]) -> Int {
  proved require @is_true(opening)
  claim @is_true(opening)
    and 0 <= result <= bytes.size
    and opening.read == old opening.read + bytes[..result]
  claim result == bytes.size or opening.state.base == 0
  claim if old opening.state.base == 0 { result == 0 and opening.state.base == 0 }

  var size = 0
  while opening.state.has_edges() and size < bytes.size {
    opening.read = proof_only(opening.read + [bytes[size]])
    proof promises.is_kept(@by_beginning, @beginnings, opening.read)
    opening.state = @by_beginning.step(opening.state, bytes[size]) else State { base: 0, tag: 0 }
    opening.beginning = max(opening.beginning, opening.state.tag)  // a key sorts after its prefixes
    size += 1
  }

  size
}

pub fn Gates.ending_of(self, form: [u8]) -> u32 {
  var state = @by_reversed_ending.root, longest: u32 = 0
  for byte in reverse form {
    state = @by_reversed_ending.step(state, byte) else break
    longest = max(longest, state.tag)
  }

  longest
}

// Whether some rule lets a word with this opening follow the gate.
pub inline fn Gates.admits(self, gate: Int, opening: Opening) -> Bool {
  claim if result and @is_true(opening) {
    @list.get(gate) is some(own) and own.fits_next(opening.read, @joins)
  }

  page = @admitted[gate * @pages + bits.page_of(opening.beginning)]

  (page & bits.bit_of(opening.beginning)) != 0
}
