// The word list and the joining rules, compiled for dividing lines.
//
// Walking the automaton spells the letters that a word keeps. Each state then lists its exits: the
// joins at which the word can stop there, once the end that the join takes away is put back.
import parallel
import ./automaton { Automaton, Draft, Edge, State }
import ./bits
import ./gates { Gates, Opening }
import ./joins { Change, Join }
import ./lexicon { Lexicon }
import ./promises { Promise }

// A word that has the categories `category_sets[categories]`, the gate after it, and that gate's
// join and how many bytes it writes.
pub data Exit { categories: u32, join: u32, gate: u32, written_size: u32 }

// A page of a state's set of joins. Their exits are in order from `first` on.
pub data Exits { joins: u64, first: u32, index: u32 }

// What a walk from a gate needs to know. `state` spells the start that the join takes away, and is
// none if no word begins so.
pub data Entrance { join: u32, state: State?, opening: Opening }

pub type Dictionary {
  pub readonly changes: List<Change>,  // for each join, and then a plain one for the line's edge
  pub readonly category_sets: List<List<Int>>,
  pub readonly gates: Gates,
  pub readonly entrances: List<Entrance>,  // for each gate
  pub readonly automaton: Automaton,
  pub readonly longest_word: Int,
  pub readonly pages: Int,  // in a set of joins
  pub readonly exit_pages: List<Exits>,  // for each tag, its first and any others that have joins
  pub readonly first_pages: List<u32>,  // where each tag's begin, and then where the last one's end
  pub readonly exits: List<Exit>,
  pub readonly exit_joins: List<u64>,  // for each tag, its joins with all pages in one
  pub readonly kept_endings: ProofOnly<List<Promise>>,  // for each tag, what its words end with
}
  claim @changes.size == @gates.joins.size + 1 and @changes[@gates.joins.size].written.is_empty()
  claim every index, join in @gates.joins { @changes[index] == join.change }
  claim @entrances.size == @gates.list.size
    and every gate, entrance in @entrances { entrance.is_of(gate, @gates, @changes, @automaton) }
  // Whatever letters lead to a state, each of its exits has a gate whose rules fit that word's end.
  claim promises.are_kept(@automaton, @kept_endings)
  claim @pages >= 1
    and @first_pages.size == @kept_endings.size + 1
    and @exit_joins.size == @kept_endings.size
  claim every tag in 0..@kept_endings.size, place in @first_pages[tag]..@first_pages[tag + 1] {
    @exit_pages.get(place) is some(own)
      and are_exits(own, @exits, @kept_endings[tag].bytes, @gates, @changes)
  }
  claim if @pages == 1 {
    every tag in 0..@kept_endings.size { is_only_page(tag, @exit_pages, @first_pages, @exit_joins) }
  }

pub spec fn Entrance.is_of(
  self,
  gate: Int,
  gates: Gates,
  changes: [Change],
  words: Automaton,
) -> Bool {
  gates.list.get(gate) is some(own)
    and own.join == @join
    and changes.get(@join) is some(change)
    and (@state is none or @state == words.reach(change.lost_start.bytes))
    and gates.has_read(@opening, change.lost_start.bytes)
}

// Whether a word that has kept these letters can take this exit.
pub spec fn Exit.follows(self, kept: [u8], gates: Gates, changes: [Change]) -> Bool {
  gates.list.get(@gate) is some(gate)
    and gate.join == @join
    and changes.get(@join) is some(change)
    and @written_size == change.written.size
    and gate.fits_previous(kept + change.lost_end.bytes)
}

// Whether a tag has just one page, at its own number.
spec fn is_only_page(tag: Int, pages: [Exits], first_pages: [u32], exit_joins: [u64]) -> Bool {
  first_pages.get(tag) is some(first)
    and first_pages.get(tag + 1) is some(end)
    and first == tag
    and end == tag + 1
    and pages.get(tag) is some(own)
    and own.index == 0
    and exit_joins.get(tag) == own.joins
}

// Whether the page has each join's exit at its rank, and they all follow `kept`.
pub spec fn are_exits(
  page: Exits,
  exits: [Exit],
  kept: [u8],
  gates: Gates,
  changes: [Change],
) -> Bool {
  every k in 0..64 {
    not has_bit(page.joins, k)
      or (exits.get(page.first + bits.rank(page.joins, bits.bit_of(k))) is some(exit)
        and exit.join == 64 * page.index + k
        and exit.follows(kept, gates, changes))
  }
}

// All that the program needs to know of a word, besides its letters.
data Kind { categories: u32, ending: u32 }

// Adding the letters of `tail` to a state makes a word of this kind.
data Completion { tail: Int, kind: Kind }

// Numbers the suffixes of the ends that joins take away. 0 is the empty one.
type Tails { longer: Map<(u8, Int), ()> = Map(), of_join: List<Int> = [] }

fn Tails.new(changes: [Change]) -> Tails {
  var tails = Tails {}
  for change in changes {
    var tail = 0
    for byte in reverse change.lost_end.bytes {
      tail = tails.longer.position_or_insert((byte, tail), ()) + 1
    }

    tails.of_join.push(tail)
  }

  tails
}

// Gives each distinct list of completions a tag. The empty list has 0.
type Tags { lists: Map<List<Completion>, ()> = Map.of_pairs([(List<Completion>(), ())]) }

// Returns the tag of a state that has these edges, and is a word of this kind if it has one.
fn Tags.of_state(edit self, kind: Kind?, edges: [Edge], tails: Tails) -> u32 {
  var completions = List<Completion>()
  if kind is some(whole) { completions.push(Completion { tail: 0, kind: whole }) }
  for edge in edges {
    for later in @lists.key_at(edge.to.tag) {
      index = tails.longer.position((edge.byte, later.tail)) else continue
      completions.push(Completion { tail: index + 1, kind: later.kind })
    }
  }

  if completions.is_empty() { 0 } else { u32(@lists.position_or_insert(completions, ())) }
}

// The words that begin with one byte. Its kinds and sets are numbered for it alone.
data Part { draft: Draft, longest_word: Int, kinds: List<Kind>, category_sets: List<List<Int>> }

fn part(lexicon: Lexicon, byte: u8, gates: Gates) -> Part? {
  var listing = lexicon.starting_with(byte), kinds = Map<Kind, ()>()
  if listing.words.is_empty() { return none }

  for edit word in listing.words {
    kind = Kind { categories: word.value, ending: gates.ending_of(word.form) }
    word.value = u32(kinds.position_or_insert(kind, ()))
  }

  longest_word = listing.words.map(word => word.form.size).max() else 0
  Part {
    draft: Draft(listing.words),
    longest_word,
    kinds: kinds.keys(),
    category_sets: listing.category_sets,
  }
}

pub fn Dictionary.new(lexicon: Lexicon, joins: [Join]) -> Dictionary {
  claim identical(result.gates.joins, joins)

  gates = Gates(joins)
  var changes = joins.map(join => copy join.change)
  changes.push(Change { lost_end: "", lost_start: "", written: "" })
  tails = Tails(changes)

  var sets = Map<List<Int>, ()>(), kinds = Map<Kind, ()>()
  var drafts = List<Draft>(), new_kinds = List<List<u32>>(), longest_word = 0
  for found in take parallel.filled_by(256, byte => part(lexicon, u8(byte), gates)) {
    some(each) = take found else continue
    new_kinds.push(each.kinds.map(kind => {
      categories = u32(sets.position_or_insert(each.category_sets[kind.categories], ()))
      u32(kinds.position_or_insert(Kind { ..kind, categories }, ()))
    }))

    longest_word = max(longest_word, each.longest_word)
    drafts.push(take each.draft)
  }

  var tags = Tags {}
  draft = automaton.unite(drafts, (index, kind) => new_kinds[index][kind])
  united = Automaton(draft, (kind, edges) => {
    tags.of_state(kind.map(index => kinds.key_at(index)), edges, tails)
  })

  var lists = ExitLists { pages: bits.pages_for(changes.size) }
  for completions, _ in tags.lists { lists.add(completions, tails, gates, changes) }

  kept_endings = lists.checked_endings(gates, changes)
  if not promises.check(united, kept_endings) { panic("a word has the ending that its exits need") }
  Dictionary {
    entrances: entrances_of(gates, changes, united),
    changes,
    category_sets: sets.keys(),
    gates,
    automaton: united,
    longest_word,
    pages: lists.pages,
    exit_pages: lists.exit_pages,
    first_pages: lists.first_pages,
    exits: lists.exits,
    exit_joins: lists.exit_joins,
    kept_endings: proof_only(kept_endings),
  }
}

fn entrances_of(gates: Gates, changes: [Change], words: Automaton) -> List<Entrance> {
  claim result.size == gates.list.size
    and every gate, entrance in result { entrance.is_of(gate, gates, changes, words) }

  var entrances = List<Entrance>()
  for gate in gates.list {
    lost_start = changes[gate.join].lost_start
    entrances.push(Entrance {
      join: u32(gate.join),
      state: words.follow(words.root, lost_start),
      opening: gates.opening(lost_start),
    })
  }

  entrances
}

// The dictionary's lists of exits, while they're being made.
type ExitLists {
  pages: Int,
  exit_pages: List<Exits> = [],
  first_pages: List<u32> = [0],
  exits: List<Exit> = [],
  exit_joins: List<u64> = [],
}

// Adds the exits of the next tag.
fn ExitLists.add(
  edit self,
  completions: [Completion],
  tails: Tails,
  gates: Gates,
  changes: [Change],
) {
  var found = List<Exit>()
  for completion in completions {
    kind = completion.kind
    for gate in gates.after[kind.ending] {
      join = gates.list[gate].join
      if tails.of_join[join] != completion.tail { continue }
      found.push(Exit {
        categories: kind.categories,
        join: u32(join),
        gate: u32(gate),
        written_size: u32(changes[join].written.size),
      })
    }
  }

  var page = Exits { joins: 0, first: u32(@exits.size), index: 0 }, all: u64 = 0
  found.sort_by(exit => exit.join)
  for exit in found {
    if bits.page_of(exit.join) != page.index {
      @exit_pages.push(page)
      page = Exits { joins: 0, first: u32(@exits.size), index: u32(bits.page_of(exit.join)) }
    }

    page.joins |= bits.bit_of(exit.join)
    all |= bits.bit_of(exit.join)
    @exits.push(exit)
  }

  @exit_pages.push(page)
  @first_pages.push(u32(@exit_pages.size))
  @exit_joins.push(all)
}

// Returns what a word has to end with for each tag's exits to fit it. Panics if an exit isn't where
// the search will look for it.
fn ExitLists.checked_endings(self, gates: Gates, changes: [Change]) -> List<Promise> {
  claim @first_pages.size == result.size + 1 and result.size == @exit_joins.size
  claim every tag in 0..result.size, place in @first_pages[tag]..@first_pages[tag + 1] {
    @exit_pages.get(place) is some(own)
      and are_exits(own, @exits, result[tag].bytes, gates, changes)
  }

  claim if @pages == 1 {
    every tag in 0..result.size { is_only_page(tag, @exit_pages, @first_pages, @exit_joins) }
  }

  by_gate = kept_endings_of(gates, changes)
  if @first_pages.size != @exit_joins.size + 1 { panic("each tag has its pages") }
  var endings = List<Promise>()
  for tag, all_joins in @exit_joins {
    invariant endings.size == tag

    (first, end) = (@first_pages[tag], @first_pages[tag + 1])
    own = exits_on(@exit_pages[first..end], @exits)
    ending = if own.max_by(exit => by_gate[exit.gate].size) is some(exit) {
      copy by_gate[exit.gate]
    } else {
      []
    }

    is_alone = first == tag and end == tag + 1 and @exit_pages[tag].index == 0
    if @pages == 1 and not (is_alone and all_joins == @exit_pages[tag].joins) {
      panic("a tag's joins are those on its page")
    }

    for place in first..end {
      invariant every earlier in first..place {
        are_exits(@exit_pages[earlier], @exits, ending, gates, changes)
      }

      check_page(@exit_pages[place], @exits, ending, by_gate, gates, changes)
    }

    endings.push(Promise { bytes: ending })
  }

  endings
}

fn check_page(
  page: Exits,
  exits: [Exit],
  kept: [u8],
  by_gate: [List<u8>],
  gates: Gates,
  changes: [Change],
) {
  proved require are_kept_endings(by_gate, gates, changes)
  claim are_exits(page, exits, kept, gates, changes)

  var rest = page.joins
  while rest != 0 {
    invariant every k in 0..64 {
      not has_bit(page.joins, k)
        or has_bit(rest, k)
        or (exits.get(page.first + bits.rank(page.joins, bits.bit_of(k))) is some(exit)
          and exit.join == 64 * page.index + k
          and exit.follows(kept, gates, changes))
    }

    proof bits.lowest_bit(rest)
    exit = exits[page.first + bits.rank(page.joins, bits.lowest(rest))]
    is_right = exit.join == 64 * page.index + rest.trailing_zeros()
      and exit.join == gates.list[exit.gate].join
      and exit.written_size == changes[exit.join].written.size
      and kept.ends_with(by_gate[exit.gate])
    if not is_right { panic("an exit is at its join's rank, and fits its tag") }
    spec lost_end = changes[exit.join].lost_end.bytes
    proof gates.list[exit.gate].fits_longer(
      by_gate[exit.gate] + lost_end,
      kept + lost_end,
      gates.joins,
    )
    rest = bits.without_lowest(rest)
  }
}

spec fn are_kept_endings(by_gate: [List<u8>], gates: Gates, changes: [Change]) -> Bool {
  by_gate.size <= gates.list.size and every index, kept in by_gate {
    changes.get(gates.list[index].join) is some(change)
      and gates.list[index].fits_previous(kept + change.lost_end.bytes)
  }
}

// Returns the letters that a word has to keep at its end for each gate.
fn kept_endings_of(gates: Gates, changes: [Change]) -> List<List<u8>> {
  claim are_kept_endings(result, gates, changes)

  var by_gate = List<List<u8>>()
  for gate in gates.list {
    kept = gate.ending.strip_suffix(changes[gate.join].lost_end)
      else panic("a join takes away part of its ending")
    by_gate.push(kept)
  }

  by_gate
}

// Returns the state's exits in order of join.
pub fn Dictionary.exits_from(self, state: State) -> [Exit] {
  exits_on(@exit_pages[@first_pages[state.tag]..@first_pages[state.tag + 1]], @exits)
}

fn exits_on(pages: [Exits], exits: [Exit]) -> [Exit] {
  last = pages[pages.size - 1]
  exits[pages[0].first..last.first + last.joins.count_ones()]
}

// Whether one of this tag's pages is at `place`, and has this index.
pub spec fn Dictionary.has_page(self, tag: Int, index: Int, place: Int) -> Bool {
  0 <= tag < @kept_endings.size
    and @first_pages[tag] <= place < @first_pages[tag + 1]
    and @exit_pages.get(place) is some(page)
    and page.index == index
}
