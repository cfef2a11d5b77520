// Puts a line's divisions in order, without listing those that aren't wanted.
//
// A candidate is the first words of some divisions, and has the least of their prices. None of them
// can come before it in the order, since their printed words begin with its own. So if the first
// candidate is always replaced by those that are a word longer, whole divisions come out in order.
// The prices are exact, so no work is spent on a candidate that's dearer than the last one shown.
import ./forest { Forest, Price }
import ./lattice { Vertex }
import ./prefix { Prefix }
import ./priced { Words }
import ./routes { Route, Routes }

pub data Division { price: Price, route: Route }

pub data Ranking { routes: Routes = Routes(), divisions: List<Division> = [] }

// The route `before`, and one more arc.
data Candidate { price: Price, before: Route, arc: u32 }

// Returns the first `wanted` divisions of the line that have a reading, or all if it has fewer.
pub fn first_divisions(forest: Forest, wanted: Int) -> Ranking {
  (lattice, words) = (forest.view.line.lattice, forest.words)
  var found = Ranking {}, queue = Queue { wanted }
  var prefix = Prefix(forest), followed = routes.empty
  queue.offer_each(lattice.vertices[0], prefix, followed, found.routes, words)
  while found.divisions.size < wanted and queue.pop(found.routes, words) is some(next) {
    route = found.routes.add(next.before, next.arc)
    vertex = lattice.vertices[lattice.arcs[next.arc].to]
    match vertex.end_arc - vertex.first_arc {
      0 => found.divisions.push(Division { price: next.price, route })
      1 => queue.offer(
        Candidate { ..next, before: route, arc: vertex.first_arc },
        found.routes,
        words,
      )
      else => {
        prefix.truncate(found.routes.shared_size(followed, route))
        for arc in found.routes.arcs(route, prefix.size()) { prefix.push(arc) }
        followed = route
        queue.offer_each(vertex, prefix, followed, found.routes, words)
      }
    }
  }

  found
}

// `kept` is how many candidates were left when the dear ones were last dropped.
type Queue { wanted: Int, candidates: Heap<Candidate> = Heap(), kept: Int = 0 }

fn Queue.pop(edit self, known: Routes, words: Words) -> Candidate? {
  @candidates.pop((a, b) => a.is_before(b, known, words))
}

// Offers each arc that a reading can go on with. The prefix is the route `before`, and ends at the
// vertex.
fn Queue.offer_each(
  edit self,
  vertex: Vertex,
  prefix: Prefix,
  before: Route,
  known: Routes,
  words: Words,
) {
  for arc in vertex.first_arc..vertex.end_arc {
    if prefix.price_with(arc) is some(price) {
      @offer(Candidate { price, before, arc }, known, words)
    }
  }
}

fn Queue.offer(edit self, candidate: Candidate, known: Routes, words: Words) {
  @candidates.push(candidate, (a, b) => a.is_before(b, known, words))
  if @candidates.size < 2 * (@kept + @wanted) { return }

  // Each candidate leads to a division at its price, so one that's dearer than enough others will
  // never be needed.
  highest = @candidates.unordered().map(each => each.price).sorted()[@wanted - 1]
  @candidates.retain(each => each.price <= highest, (a, b) => a.is_before(b, known, words))
  @kept = @candidates.size
}

// Compares prices, and then printed words. UTF-8 is in the order of code points.
fn Candidate.is_before(self, other: Candidate, known: Routes, words: Words) -> Bool {
  if @price != other.price { return @price < other.price }

  var index = known.shared_size(@before, other.before), other_index = index
  var text: [u8] = "", other_text: [u8] = ""
  loop {
    if text.is_empty() { (text, index) = (@printed(index, known, words), index + 1) }
    if other_text.is_empty() {
      (other_text, other_index) = (other.printed(other_index, known, words), other_index + 1)
    }

    shared = text.common_prefix(other_text).size
    if shared == 0 { return text < other_text }
    (text, other_text) = (text[shared..], other_text[shared..])
  }
}

// Returns one of the candidate's words as it's printed, or no text if it has no such word.
fn Candidate.printed(self, index: Int, known: Routes, words: Words) -> [u8] {
  size = known.size_of(@before)
  if index > size { return "" }
  words.printed(if index == size { @arc } else { known.arc_at(@before, index) })
}
