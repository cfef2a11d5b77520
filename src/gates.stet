// Works out once which words the joining rules let meet, so that dividing a line compares no
// letters with a rule's.
//
// A word's ending is the longest of the rules' endings that it has, and likewise its beginning.
// Those two numbers are all that any rule can tell about it.
import ./automaton { Automaton, Draft, Listed, State }
import ./bits
import ./joins { Join }

// A join, with those of its contexts that fit the word before it.
pub data Gate { join: Int, contexts: List<Int> }

// The gate at both edges of the line. Its join is the one after the last real one.
pub const edge = 0

pub type Gates {
  pub readonly list: List<Gate>,
  pub readonly after: List<List<Int>>,  // the gates that can follow each ending, in order of join
  by_beginning: Automaton,
  by_reversed_ending: Automaton,
  admitted: List<u64>,  // for each gate, the set of beginnings that can follow it
  pages: Int,           // in each of those sets
}

pub fn Gates.new(joins: [Join]) -> Gates {
  var joins_by_ending = Map<List<u8>, List<Int>>(), all_beginnings = Set<Text>.of([""])
  joins_by_ending[[]] = []
  for index, join in joins {
    for context in join.contexts {
      joins_by_ending.get_or_insert(context.ending.bytes.reversed(), []).push(index)
      all_beginnings.extend(context.beginnings)
    }
  }

  reversed_endings = joins_by_ending.keys().sorted()
  var gates = Map<Gate, ()>(), after = List<List<Int>>()
  gates[Gate { join: joins.size, contexts: [] }] = ()
  for reversed in reversed_endings {
    var fitting = List<Int>()
    for size in 0..=reversed.size {
      if joins_by_ending.get(reversed[..size]) is some(more) { fitting.extend(more) }
    }

    fitting.sort()
    fitting.dedup()
    ending = reversed.reversed().utf8_lossy()
    var following = List<Int>()
    for join in fitting {
      gate = Gate { join, contexts: joins[join].contexts_after(ending) }
      following.push(gates.position_or_insert(gate, ()))
    }

    following.push(edge)
    after.push(following)
  }

  beginnings = all_beginnings.keys().sorted()
  pages = bits.pages_for(beginnings.size)
  list = gates.keys()
  Gates {
    admitted: list.flat_map(gate => admitted_by(gate, joins, beginnings)),
    by_beginning: numbering(beginnings.map(beginning => beginning.bytes)),
    by_reversed_ending: numbering(reversed_endings.map(reversed => reversed[..])),
    list,
    after,
    pages,
  }
}

fn admitted_by(gate: Gate, joins: [Join], beginnings: [Text]) -> List<u64> {
  pages = bits.pages_for(beginnings.size)
  if gate.join == joins.size { return List.filled(pages, u64.max_value()) }

  var admitted = List<u64>.filled(pages, 0)
  for context in gate.contexts {
    for allowed in joins[gate.join].contexts[context].beginnings {
      for index in beginnings.partition_point(other => other < allowed)..beginnings.size {
        if not beginnings[index].starts_with(allowed) { break }
        bits.add(edit admitted, index)
      }
    }
  }

  admitted
}

// A state's tag is the index of the key that ends there. The first key is empty, so 0 also does for
// the states where none ends.
fn numbering(keys: [[u8]]) -> Automaton {
  listed = List.filled_by(keys.size, index => Listed { form: keys[index], value: u32(index) })
  Automaton(Draft(listed), (value, _) => value else 0)
}

// What the first bytes of a word tell. `beginning` is the longest so far, and `state` has no edges
// once more bytes can't change it.
pub data Opening { state: State, beginning: u32 }

pub fn Gates.opening(self, bytes: [u8]) -> Opening {
  var opening = Opening { state: @by_beginning.root, beginning: 0 }
  _ = @read_on(edit opening, bytes)
  opening
}

// Reads bytes until the beginning is known, and returns how many that took.
pub inline fn Gates.read_on(self, edit opening: Opening, bytes: [u8]) -> Int {
  var size = 0
  while opening.state.has_edges() and size < bytes.size {
    opening.state = @by_beginning.step(opening.state, bytes[size]) else State { base: 0, tag: 0 }
    opening.beginning = max(opening.beginning, opening.state.tag)  // a key sorts after its prefixes
    size += 1
  }

  size
}

pub fn Gates.beginning_of(self, form: [u8]) -> u32 { @opening(form).beginning }

pub fn Gates.ending_of(self, form: [u8]) -> u32 {
  var state = @by_reversed_ending.root, longest: u32 = 0
  for byte in reverse form {
    state = @by_reversed_ending.step(state, byte) else break
    longest = max(longest, state.tag)
  }

  longest
}

// Whether some rule lets a word with this beginning follow the gate.
pub inline fn Gates.admits(self, gate: Int, beginning: Int) -> Bool {
  (@admitted[gate * @pages + bits.page_of(beginning)] & bits.bit_of(beginning)) != 0
}
