// Checks what an automaton's tags say about the bytes that lead to them.
//
// How an automaton is built isn't proved. One pass over its edges shows that its tags can be
// believed, however many words it has.
import ./automaton { Automaton, Edge }

// Says that a word ends with these bytes, or if `is_whole`, that it has no others.
pub data Promise { bytes: List<u8> = [], is_whole: Bool = false }

pub spec fn Promise.is_true_of(self, word: [u8]) -> Bool { ends(word, @bytes, @is_whole) }

spec fn ends(word: [u8], bytes: [u8], is_whole: Bool) -> Bool {
  word.ends_with(bytes) and (not is_whole or word.size == bytes.size)
}

// Whether each word that leads to a state keeps the promise for that state's tag.
pub spec fn are_kept(automaton: Automaton, promises: [Promise]) -> Bool {
  opaque
  any known: List<Known> { is_evidence(known, automaton, promises) }
}

pub proof fn is_kept(automaton: Automaton, promises: [Promise], word: [u8]) {
  require are_kept(automaton, promises)
  claim if automaton.reach(word) is some(state) {
    promises.get(state.tag) is some(promise) and promise.is_true_of(word)
  }

  prove every known: List<Known> {
    if is_evidence(known, automaton, promises) and automaton.reach(word) is some(state) {
      promises.get(state.tag) is some(promise) and promise.is_true_of(word)
    }
  } by {
    is_known(known, automaton, promises, word)
  }
}

// A tag's promise, for a word that still lacks its last `missing` bytes.
data Known { tag: u32 = 0, missing: u32 = 0 }

spec fn Known.is_valid(self, promises: [Promise]) -> Bool {
  @tag < promises.size and @missing <= promises[@tag].bytes.size
}

spec fn Known.is_true_of(self, word: [u8], promises: [Promise]) -> Bool {
  @is_valid(promises)
    and ends(
      word,
      promises[@tag].bytes[..promises[@tag].bytes.size - @missing],
      promises[@tag].is_whole,
    )
}

inline fn Known.size(self, promises: [Promise]) -> Int { promises[@tag].bytes.size - @missing }

// Whether a word of which this is known, and then `byte`, makes one of which `wanted` is known.
spec fn Known.gives(self, byte: u8, wanted: Known, promises: [Promise]) -> Bool {
  if not (@is_valid(promises) and wanted.is_valid(promises)) { return false }
  (have, want) = (promises[@tag], promises[wanted.tag])
  size = want.bytes.size - wanted.missing
  if size == 0 { return not want.is_whole }
  want.bytes[size - 1] == byte
    and (have.is_whole or not want.is_whole)
    and ends(have.bytes[..have.bytes.size - @missing], want.bytes[..size - 1], want.is_whole)
}

inline fn Known.leads_to(self, byte: u8, wanted: Known, promises: [Promise]) -> Bool {
  claim if result { @gives(byte, wanted, promises) }

  (have, want) = (promises[@tag], promises[wanted.tag])
  (had, size) = (have.bytes[..@size(promises)], wanted.size(promises))
  if size == 0 { return not want.is_whole }
  want.bytes[size - 1] == byte
    and had.ends_with(want.bytes[..size - 1])
    and (not want.is_whole or (have.is_whole and had.size == size - 1))
}

// `known` has what's true of the words that lead to each base.
spec fn is_evidence(known: [Known], automaton: Automaton, promises: [Promise]) -> Bool {
  known.get(automaton.root.base) is some(first)
    and first.is_true_of([], promises)
    and Known { tag: automaton.root.tag }.is_true_of([], promises)
    and every slot, edge in automaton.edges { passes_on(known, slot, edge, promises) }
}

spec fn passes_on(known: [Known], slot: Int, edge: Edge, promises: [Promise]) -> Bool {
  slot < edge.byte
    or (known.get(slot - edge.byte) is some(from)
      and known.get(edge.to.base) is some(to)
      and from.gives(edge.byte, to, promises)
      and from.gives(edge.byte, Known { tag: edge.to.tag }, promises))
}

proof fn is_known(known: [Known], automaton: Automaton, promises: [Promise], word: [u8]) {
  require is_evidence(known, automaton, promises)
  claim if automaton.reach(word) is some(state) {
    known.get(state.base) is some(here)
      and here.is_true_of(word, promises)
      and Known { tag: state.tag }.is_true_of(word, promises)
  }

  if word.last() is some(byte)
      and automaton.reach(word) is some(state)
      and automaton.reach(word[..word.size - 1]) is some(from) {
    before = word[..word.size - 1]
    is_known(known, automaton, promises, before)
  }
}

// Tag 0 has to promise nothing.
pub fn check(automaton: Automaton, promises: [Promise]) -> Bool {
  claim if result { are_kept(automaton, promises) }

  known = needs(automaton, promises)
  for slot, edge in automaton.edges {
    invariant every earlier in 0..slot {
      passes_on(known, earlier, automaton.edges[earlier], promises)
    }

    if slot < edge.byte { continue }
    from = known[slot - edge.byte]
    if not from.leads_to(edge.byte, known[edge.to.base], promises) { return false }
    if not from.leads_to(edge.byte, Known { tag: edge.to.tag }, promises) { return false }
  }

  root = automaton.root
  is_sound = known[root.base].size(promises) == 0 and promises[root.tag].bytes.is_empty()
  is_sound
}

// Works out what has to be true at each base, by passing the promises back along the edges.
fn needs(automaton: Automaton, promises: [Promise]) -> List<Known> {
  var known = List.filled(automaton.edges.size, Known {}), has_changed = true
  while replace(edit has_changed, false) {
    for slot, edge in automaton.edges {
      if slot < edge.byte { continue }
      for wanted in [copy known[edge.to.base], Known { tag: edge.to.tag }] {
        before = Known { ..wanted, missing: wanted.missing + 1 }
        if before.strength(promises) > known[slot - edge.byte].strength(promises) {
          (known[slot - edge.byte], has_changed) = (before, true)
        }
      }
    }
  }

  known
}

inline fn Known.strength(self, promises: [Promise]) -> Int {
  2 * @size(promises) + Int(promises[@tag].is_whole)
}
