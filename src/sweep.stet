// Reads a line from one edge, to find where each label can stand given all that's on that side of
// it. With `Chapter -> Clause Text`, the word before a Text lets it start after any clause, but a
// sweep from the start only expects it after the first.
//
// This is Earley's method, without counts. A sweep from the end is its mirror image, so the side of
// an entry that a sweep comes to first is called near, and the other far.
import ./arrivals { Arrivals }
import ./bits
import ./grammar { Side }
import ./lattice { Lattice }
import ./plan { Plan }

// Takes labels out of each vertex's sets, but none that a reading of the line has there.
//
// A sweep finds some of the entries that the chart would have, so it too can be slow until the
// other has ruled them out. That's why the one that has done less work goes next.
pub fn narrow(
  edit may_start: [u64],
  edit may_end: [u64],
  sides: [Side],
  lattice: Lattice,
  plan: Plan,
) {
  var sweeps = sides.map(side => Sweep(side, lattice, plan))
  while sweeps.find_min_by(sweep => sweep.origins.size) is some(index) {
    edit sweep = sweeps[index]
    edit starting = may_start.chunk(sweep.vertex, plan.pages)
    edit ending = may_end.chunk(sweep.vertex, plan.pages)
    match sweep.side {
      :start => sweep.advance(edit starting, ending)
      :end => sweep.advance(edit ending, starting)
    }

    if not (0 <= sweep.vertex < lattice.vertices.size) { _ = sweeps.remove(index) }
  }
}

// The vertices at which some entries have their near sides: a page of that set, and its index.
data Origins { block: Int, rows: u64 }

// The vertices of one block at which a label may have its near side, at which it has that for an
// entry that reaches the vertex being read, and at which it has its far side.
data Places { allowed: u64 = 0, found: u64 = 0, reached: u64 = 0 }

// A page of the labels that have their far sides at a vertex. Their runs are in order from `first`.
data Page { labels: u64 = 0, first: Int = 0 }

type Sweep {
  side: Side,
  plan: read Plan,
  vertex: Int,           // the next one to be read
  words: Arrivals,       // from their near sides to their far ones
  places: List<Places>,  // by block and label

  // The entries so far. A run has the origins of one label at one vertex, up to the next run.
  pages: List<Page>,
  runs: List<Int> = [0],
  origins: List<Origins> = [],

  // For the vertex being read: the blocks where each label has been found, the entries whose
  // partners are still to be found, and the set of labels that can be partners beyond it.
  blocks: List<List<Int>>,
  waiting: List<(Int, Origins)> = [],
  expected: List<u64>,

  with_parts: Map<List<u64>, List<u64>> = Map(),  // what `with_near_parts` has returned
}

fn Sweep.new(side: Side, lattice: Lattice, plan: Plan) -> Sweep {
  size = lattice.vertices.size
  var words = Arrivals(size)
  for vertex in 0..size {
    for arc in lattice.leaving(vertex) {
      (origin, far) = if side is :start { (u32(vertex), arc.to) } else { (arc.to, u32(vertex)) }
      words.add(origin, far, arc.categories)
    }
  }

  var expected = List.filled(plan.pages, u64(0))
  bits.add(edit expected, plan.start)
  Sweep {
    side,
    plan,
    vertex: if side is :start { 0 } else { lattice.last_vertex() },
    words,
    places: List.filled(bits.pages_for(size) * plan.nodes.size, Places {}),
    pages: List.filled(size * plan.pages, Page {}),
    blocks: List.filled(plan.nodes.size, List<Int>()),
    expected,
  }
}

inline fn Sweep.places_of(self, label: Int, block: Int) -> edit Places {
  @places[block * @plan.nodes.size + label]
}

// Reads a vertex, and narrows its set of `near` labels.
simd fn Sweep.advance(edit self, edit near: [u64], far: [u64]) {
  @find_entries(far)
  for page in 0..near.size {
    @pages[@vertex * near.size + page].first = @runs.size - 1
    bits.each_on(@pages[@vertex * near.size + page].labels, page, label => @file(label))
  }

  possible = @with_parts.get_or_insert_by(@expected, () => with_near_parts(@expected, @side, @plan))
  for page, edit labels in near { labels &= possible[page] }
  for page, labels in near {
    bits.each_on(labels, page, label => {
      @places_of(label, bits.page_of(@vertex)).allowed |= bits.bit_of(@vertex)
    })
  }

  @expected.fill(0)
  @vertex += if @side is :start { 1 } else { -1 }
}

// Finds the entries that reach this vertex, and have one of the `far` labels.
inline fn Sweep.find_entries(edit self, far: [u64]) {
  plan = @plan
  var link = @words.at(@vertex)
  while @words.follow(edit link) is some(word) {
    origin = Origins { block: bits.page_of(word.origin), rows: bits.bit_of(word.origin) }
    for page, labels in plan.word_labels.chunk(word.categories, plan.pages) {
      bits.each_on(labels & far[page], page, label => @add(label, origin))
    }
  }

  while @waiting.pop() is some((label, found)) {
    for parent in plan.roles[label].parents {
      if bits.has(far, parent) { @add(parent, found) }
    }

    for pairing in plan.pairings_at(label, @side) {
      middles = found.rows & @places_of(pairing.partner, found.block).reached
      if middles == 0 or not bits.has(far, pairing.result) { continue }
      bits.each_on(middles, found.block, middle => {
        page = copy @pages[middle * plan.pages + bits.page_of(pairing.partner)]
        run = page.first + bits.rank(page.labels, bits.bit_of(pairing.partner))
        for at in @runs[run]..@runs[run + 1] { @add(pairing.result, copy @origins[at]) }
      })
    }
  }
}

// Adds those of a label's entries that are new, and can stand at their origins.
inline fn Sweep.add(edit self, label: Int, origins: Origins) {
  edit places = @places_of(label, origins.block)
  rows = origins.rows & places.allowed & ~places.found
  if rows == 0 { return }

  places.found |= rows
  if places.found == rows { @blocks[label].push(origins.block) }
  @pages[@vertex * @plan.pages + bits.page_of(label)].labels |= bits.bit_of(label)
  @waiting.push((label, Origins { ..origins, rows }))
}

// Moves a label's entries to a run, and expects each partner with which one of them makes something
// that can stand at its origin.
inline fn Sweep.file(edit self, label: Int) {
  while @blocks[label].pop() is some(block) {
    rows = replace(edit @places_of(label, block).found, 0)
    @origins.push(Origins { block, rows })
    for pairing in @plan.pairings_at(label, @side.opposite()) {
      if (rows & @places_of(pairing.result, block).allowed) != 0 {
        bits.add(edit @expected, pairing.partner)
      }
    }
  }

  @runs.push(@origins.size)
  @places_of(label, bits.page_of(@vertex)).reached |= bits.bit_of(@vertex)
}

// Returns a set of labels, with all that they can have as parts at this side.
fn with_near_parts(labels: [u64], side: Side, plan: Plan) -> List<u64> {
  var found = copy labels, waiting = List<Int>()
  for page, own in labels { bits.each_on(own, page, label => waiting.push(label)) }
  while waiting.pop() is some(label) {
    for body in plan.nodes[label].bodies {
      part = body.part_at(side)
      if not bits.has(found, part) { waiting.push(part) }
      bits.add(edit found, part)
    }
  }

  found
}
