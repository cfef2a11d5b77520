// Finds every way to divide a line into listed words. The answer is a graph whose vertices are word
// boundaries and whose arcs are words, and each path through it is one division.
import ./agenda { Stretch }
import ./joins { Join }
import ./lexicon { Lexicon }

// A word, and the join that follows it, which is none if the word ends the line.
pub data Arc { word: Int, join: Int?, to: Int }

// `arcs` has the arcs that leave each vertex. They all lead to higher vertices, and each vertex is
// on a path from the first to the last.
pub type Lattice { pub readonly arcs: List<List<Arc>> }

// No division gets further into the line than this many bytes.
pub data Undividable { reached: Int }

// A place where a word may begin. After a join, the letters that it writes are `line[start..end]`,
// and `contexts` are those of its contexts that fit the word before.
data Boundary { start: Int, end: Int, join: Int? = none, contexts: List<Int> = [] }

// The numbers of the line's own two boundaries, while they're being found.
const line_start = 0
const line_end = 1

pub fn divide(line: Str, lexicon: Lexicon, joins: [Join]) -> Lattice {
  require not line.is_empty()

  var boundaries = Map<Boundary, ()>(), arcs = List<List<Arc>>()
  boundaries[Boundary { start: 0, end: 0 }] = ()
  boundaries[Boundary { start: line.size, end: line.size }] = ()
  while arcs.size < boundaries.size {
    var leaving = List<Arc>()
    from = copy boundaries.key_at(arcs.size)
    each_word(line, lexicon, joins, from, (word, next) => {
      leaving.push(Arc { word, join: next.join, to: boundaries.position_or_insert(next, ()) })
    })

    arcs.push(leaving)
  }

  compact(boundaries.keys(), arcs)
}

pub fn Lattice.last_vertex(self) -> Int { @arcs.size - 1 }

pub fn Lattice.whole_line(self) -> Stretch { Stretch { start: 0, width: @last_vertex() } }

// Calls `found` with each word that can begin at `from`, once for each boundary that can end it.
fn each_word(
  line: [u8],
  lexicon: Lexicon,
  joins: [Join],
  from: Boundary,
  found: fn(Int, Boundary),
) {
  lost_start = if from.join is some(join) { joins[join].change.lost_start[..] } else { "" }
  var prefix = lexicon.extend(lexicon.empty_prefix(), lost_start) else return
  for at in from.end..=line.size {
    for index, join in joins {
      if not line[at..].starts_with(join.change.written) { continue }
      end = at + join.change.written.size
      if not leaves_a_trace(from, end) { continue }
      restored = lexicon.extend(prefix, join.change.lost_end) else continue
      word = lexicon.whole_word(restored) else continue
      form = lexicon.words[word].form
      if not from.admits(joins, form) { continue }
      contexts = join.contexts_after(form)
      if not contexts.is_empty() {
        found(word, Boundary { start: at, end, join: index, contexts })
      }
    }

    if at < line.size {
      prefix = lexicon.extend(prefix, line[at..at + 1]) else return
    } else if lexicon.whole_word(prefix) is some(word) {
      if leaves_a_trace(from, at) and from.admits(joins, lexicon.words[word].form) {
        found(word, Boundary { start: at, end: at })
      }
    }
  }
}

// Whether a word and the joins on both its sides write any letter, if the second join ends at
// `end`. A word that writes none could be repeated without limit.
fn leaves_a_trace(from: Boundary, end: Int) -> Bool { from.start < end }

// Whether some rule lets this word follow the one before the boundary.
fn Boundary.admits(self, joins: [Join], form: Str) -> Bool {
  join = @join else return true
  @contexts.any(context => joins[join].contexts[context].leads_to(form))
}

// Drops the boundaries that don't lead to the end of the line, merges those that go on in the same
// ways, and numbers the rest in order. Parsing can take the cube of their number.
fn compact(boundaries: [Boundary], arcs: [List<Arc>]) -> Lattice {
  // Every word leaves a trace, so every arc leads to a boundary with a greater sum.
  var order = List.filled_by(boundaries.size, index => index)
  order.sort_by_int(index => boundaries[index].start + boundaries[index].end)

  // Vertices are first numbered from the end of the line.
  var vertices = Map<List<Arc>, ()>(), vertex_of = List<Int?>.filled(boundaries.size, none)
  vertex_of[line_end] = vertices.position_or_insert([], ())
  for index in reverse order {
    live = arcs[index].filter_map(arc => Arc { ..arc, to: try vertex_of[arc.to] })
    if not live.is_empty() { vertex_of[index] = vertices.position_or_insert(live, ()) }
  }

  if vertex_of[line_start] is none {
    joined = boundaries.filter(boundary => boundary.join is not none)
    fail Undividable { reached: joined.map(boundary => boundary.end).max() else 0 }
  }

  last = vertices.size - 1
  Lattice {
    arcs: List.filled_by(vertices.size, vertex => vertices.key_at(last - vertex)
      .map(arc => Arc { ..arc, to: last - arc.to })),
  }
}
