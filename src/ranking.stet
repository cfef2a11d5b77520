// Puts a line's divisions in order, without listing those that aren't wanted.
//
// Each entry of the chart has a list of its own divisions, which is merged from the lists of its
// parts, and made longer only when a wider entry needs more. A division with many trees is met many
// times, and is listed the first time, which is at its least cost.
//
// Lists can wait on each other as deep as the line is long, which is too deep for recursion.
import ./forest { Entry, Forest, Price, Way }
import ./priced { Words }
import ./routes { Route, Routes }

pub data Division { price: Price, route: Route }

pub data Ranking { routes: Routes, divisions: List<Division> }

// An entry's first divisions. With `is_all`, it's known to have no more.
data Ranked { divisions: List<Division>, is_all: Bool }

// The division that a way makes from its parts' divisions of these ranks. Until those have been
// looked up it has no route, and its price may be too low.
data Candidate { price: Price, route: Route? = none, way: Int, left: Int = 0, right: Int = 0 }

// An entry whose list is being made.
type Goal {
  entry: Entry,
  wanted: Int,
  ways: List<Way>,
  candidates: Heap<Candidate>,
  found: Map<Route, Price> = Map(),
}

type Ranker {
  forest: read Forest,
  wanted: Int,
  routes: Routes,
  lists: Map<Int, Ranked> = Map(),  // by the entry's number
}

// Returns the first `wanted` divisions of the line that have a reading, or all if it has fewer.
pub fn first_divisions(forest: Forest, wanted: Int) -> Ranking {
  var ranker = Ranker { forest, wanted, routes: Routes(forest.words.list.size) }
  var goals: List<Goal> = [ranker.goal(forest.root(), wanted)]
  while edit goals.last() is some(goal) {
    if ranker.advance(edit goal) is some(part) {
      goals.push(ranker.goal(part, ranker.next_size(part)))
    } else {
      ranker.lists[goal.entry.number] = Ranked {
        divisions: goal.found.map((route, price) => Division { price, route }),
        is_all: goal.candidates.is_empty(),
      }

      goals.pop()
    }
  }

  Ranking { divisions: ranker.lists[forest.root().number].divisions, routes: ranker.routes }
}

// A list that's too short is made again from its start. Keeping each entry's candidates instead
// could take memory for every pair in the chart.
fn Ranker.next_size(self, entry: Entry) -> Int {
  size = @lists.get(entry.number)?.divisions.size else 0
  min(size + size / 2 + 1, @wanted)
}

simd fn Ranker.goal(self, entry: Entry, wanted: Int) -> Goal {
  var ways = List<Way>()
  if @forest.is_unbranched(entry) {
    ways.push(@forest.cheapest_way(entry))  // the others make the same division
  } else {
    @forest.each_way(entry, way => ways.push(way))
  }

  firsts = List.filled_by(ways.size, way => Candidate { price: @forest.price(ways[way]), way })
  Goal { entry, wanted, ways, candidates: Heap.of(firsts, (a, b) => @is_before(a, b)) }
}

// Adds to the goal's list until it's done, or else returns a part whose own list is too short.
fn Ranker.advance(edit self, edit goal: Goal) -> Entry? {
  while goal.found.size < goal.wanted and goal.candidates.peek() is some(first) {
    next = copy first
    way = copy goal.ways[next.way]
    if next.route is some(route) {
      goal.candidates.pop((a, b) => @is_before(a, b))
      _ = goal.found.get_or_insert(route, next.price)
      @offer_successors(edit goal, next, way)
      continue
    }

    found = @look_up(next, way) catch TooShort { entry } { return entry }
    if found is some(Division { price, route }) {
      goal.candidates.replace_first(Candidate { ..next, price, route }, (a, b) => @is_before(a, b))
    } else {
      goal.candidates.pop((a, b) => @is_before(a, b))
    }
  }

  none
}

// Each pair of ranks follows just one other, which comes before it in the order.
fn Ranker.offer_successors(self, edit goal: Goal, taken: Candidate, way: Way) {
  if way.parts is :two(_, _) {
    @offer(edit goal, Candidate { ..taken, route: none, right: taken.right + 1 })
  }

  if way.parts is not :word(_) and taken.right == 0 {
    @offer(edit goal, Candidate { ..taken, route: none, left: taken.left + 1 })
  }
}

fn Ranker.offer(self, edit goal: Goal, candidate: Candidate) {
  goal.candidates.push(candidate, (a, b) => @is_before(a, b))
}

data TooShort { entry: Entry }

// Returns a candidate's division, or none if one of its parts has too few.
fn Ranker.look_up(edit self, candidate: Candidate, way: Way) -> Division? {
  match way.parts {
    :word(arc) => Division { price: candidate.price, route: u32(arc) }
    :one(part) => {
      var only = try @division(part, candidate.left)
      only.price.cost += way.price.cost
      only
    }
    :two(before, after) => {
      left = try @division(before, candidate.left)
      right = try @division(after, candidate.right)
      cost = left.price.cost + right.price.cost + way.price.cost
      price = Price { cost, words: left.price.words + right.price.words }
      Division { price, route: @routes.join(left.route, right.route) }
    }
  }
}

fn Ranker.division(self, entry: Entry, rank: Int) -> Division? {
  list = @lists.get(entry.number) else fail TooShort { entry }
  if rank >= list.divisions.size and not list.is_all { fail TooShort { entry } }
  list.divisions.get(rank)
}

// A candidate that hasn't been looked up may come before any other of its price.
fn Ranker.is_before(self, a: Candidate, b: Candidate) -> Bool {
  if a.price != b.price { return a.price < b.price }
  other = b.route else return false
  one = a.route else return true
  if one == other { return false }

  // UTF-8 is in the order of code points.
  (byte, other_byte) = first_difference(one, other, @routes, @forest.words)
  byte < other_byte
}

// Stands for a byte after the end of a text.
const no_byte = -1

// Returns the first bytes in which the printed words of two different routes differ.
fn first_difference(one: Route, other: Route, routes: Routes, words: Words) -> (Int, Int) {
  var next = routes.parting(one, other), other_next = next
  var text: [u8] = "", other_text: [u8] = ""
  loop {
    if text.is_empty() and routes.arc_from(one, next) is some(arc) {
      (text, next) = (words.printed(arc), arc + 1)
    }

    if other_text.is_empty() and routes.arc_from(other, other_next) is some(arc) {
      (other_text, other_next) = (words.printed(arc), arc + 1)
    }

    shared = text.common_prefix(other_text).size
    if shared == 0 { return (first_byte(text), first_byte(other_text)) }
    (text, other_text) = (text[shared..], other_text[shared..])
  }
}

fn first_byte(text: [u8]) -> Int {
  if text.is_empty() { no_byte } else { text[0] }
}
