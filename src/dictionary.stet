// The word list and the joining rules, compiled for dividing lines.
//
// Walking the automaton spells the letters that a word keeps. Each state then lists its exits: the
// joins at which the word can stop there, once the end that the join takes away is put back.
import parallel
import ./automaton { Automaton, Draft, Edge, State }
import ./bits
import ./gates { Gates, Opening }
import ./joins { Change, Join }
import ./lexicon { Lexicon }

// A word that has the categories `category_sets[categories]`, the gate after it, and that gate's
// join and how many bytes it writes.
pub data Exit { categories: u32, join: u32, gate: u32, written_size: u32 }

// A page of a state's set of joins. Their exits are in order from `first` on.
pub data Exits { joins: u64, first: u32 }

// What a walk from a gate needs to know. `state` spells the start that the join takes away, and is
// none if no word begins so.
pub data Entrance { join: u32, state: State?, opening: Opening }

pub type Dictionary {
  pub readonly changes: List<Change>,  // for each join, and then a plain one for the line's edge
  pub readonly category_sets: List<List<Int>>,
  pub readonly gates: Gates,
  pub readonly entrances: List<Entrance>,  // for each gate
  pub readonly automaton: Automaton,
  pub readonly longest_word: Int,
  pub readonly pages: Int,               // in a set of joins
  pub readonly exit_pages: List<Exits>,  // for each tag, that many
  pub readonly exits: List<Exit>,
  pub readonly exit_joins: List<u64>,  // for each tag, its joins with all pages in one
}

// All that the program needs to know of a word, besides its letters.
data Kind { categories: u32, ending: u32 }

// Adding the letters of `tail` to a state makes a word of this kind.
data Completion { tail: Int, kind: Kind }

// Numbers the suffixes of the ends that joins take away. 0 is the empty one.
type Tails { longer: Map<(u8, Int), ()> = Map(), of_join: List<Int> = [] }

fn Tails.new(changes: [Change]) -> Tails {
  var tails = Tails {}
  for change in changes {
    var tail = 0
    for byte in reverse change.lost_end.bytes {
      tail = tails.longer.position_or_insert((byte, tail), ()) + 1
    }

    tails.of_join.push(tail)
  }

  tails
}

// Gives each distinct list of completions a tag. The empty list has 0.
type Tags { lists: Map<List<Completion>, ()> = Map.of_pairs([(List<Completion>(), ())]) }

// Returns the tag of a state that has these edges, and is a word of this kind if it has one.
fn Tags.of_state(edit self, kind: Kind?, edges: [Edge], tails: Tails) -> u32 {
  var completions = List<Completion>()
  if kind is some(whole) { completions.push(Completion { tail: 0, kind: whole }) }
  for edge in edges {
    for later in @lists.key_at(edge.to.tag) {
      index = tails.longer.position((edge.byte, later.tail)) else continue
      completions.push(Completion { tail: index + 1, kind: later.kind })
    }
  }

  if completions.is_empty() { 0 } else { u32(@lists.position_or_insert(completions, ())) }
}

// The words that begin with one byte. Its kinds and sets are numbered for it alone.
data Part { draft: Draft, longest_word: Int, kinds: List<Kind>, category_sets: List<List<Int>> }

fn part(lexicon: Lexicon, byte: u8, gates: Gates) -> Part? {
  var listing = lexicon.starting_with(byte), kinds = Map<Kind, ()>()
  if listing.words.is_empty() { return none }

  for edit word in listing.words {
    kind = Kind { categories: word.value, ending: gates.ending_of(word.form) }
    word.value = u32(kinds.position_or_insert(kind, ()))
  }

  longest_word = listing.words.map(word => word.form.size).max() else 0
  Part {
    draft: Draft(listing.words),
    longest_word,
    kinds: kinds.keys(),
    category_sets: listing.category_sets,
  }
}

pub fn Dictionary.new(lexicon: Lexicon, joins: [Join]) -> Dictionary {
  gates = Gates(joins)
  var changes = joins.map(join => copy join.change)
  changes.push(Change { lost_end: "", lost_start: "", written: "" })
  tails = Tails(changes)

  var sets = Map<List<Int>, ()>(), kinds = Map<Kind, ()>()
  var drafts = List<Draft>(), new_kinds = List<List<u32>>(), longest_word = 0
  for found in take parallel.filled_by(256, byte => part(lexicon, u8(byte), gates)) {
    some(each) = take found else continue
    new_kinds.push(each.kinds.map(kind => {
      categories = u32(sets.position_or_insert(each.category_sets[kind.categories], ()))
      u32(kinds.position_or_insert(Kind { ..kind, categories }, ()))
    }))

    longest_word = max(longest_word, each.longest_word)
    drafts.push(take each.draft)
  }

  var tags = Tags {}
  draft = automaton.unite(drafts, (index, kind) => new_kinds[index][kind])
  united = Automaton(draft, (kind, edges) => {
    tags.of_state(kind.map(index => kinds.key_at(index)), edges, tails)
  })

  entrances = gates.list.map(gate => Entrance {
    join: u32(gate.join),
    state: united.follow(united.root, changes[gate.join].lost_start),
    opening: gates.opening(changes[gate.join].lost_start),
  })

  var dictionary = Dictionary {
    pages: bits.pages_for(changes.size),
    changes,
    category_sets: sets.keys(),
    gates,
    entrances,
    automaton: united,
    longest_word,
    exit_pages: [],
    exits: [],
    exit_joins: [],
  }

  for completions, _ in tags.lists { dictionary.add_exits(completions, tails) }
  dictionary
}

// Adds the exits of the next tag.
fn Dictionary.add_exits(edit self, completions: [Completion], tails: Tails) {
  var found = List<Exit>(), joins = List<u64>.filled(@pages, 0)
  for completion in completions {
    kind = completion.kind
    for gate in @gates.after[kind.ending] {
      join = @gates.list[gate].join
      if tails.of_join[join] != completion.tail { continue }
      found.push(Exit {
        categories: kind.categories,
        join: u32(join),
        gate: u32(gate),
        written_size: u32(@changes[join].written.size),
      })

      bits.add(edit joins, join)
    }
  }

  var first = @exits.size, all: u64 = 0
  for page in joins {
    all |= page
    @exit_pages.push(Exits { joins: page, first: u32(first) })
    first += page.count_ones()
  }

  @exit_joins.push(all)
  found.sort_by(exit => exit.join)
  @exits.append(found)
}

// Returns the state's exits in order of join.
pub fn Dictionary.exits_from(self, state: State) -> [Exit] {
  pages = @exit_pages.chunk(state.tag, @pages)
  last = pages[@pages - 1]
  @exits[pages[0].first..last.first + last.joins.count_ones()]
}
