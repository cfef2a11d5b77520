// Why every path through a lattice has a join at each space.
//
// A Divider's `met` has a number for each vertex: the fewest spaces that any of its boundaries had
// met. That's none at the line's start and all at its end, and it only rises along an arc by the
// spaces at the arc's join.
part of lattice

// Whether an arc's join is at each space from `first` up to those met at the vertex it leads to.
spec fn Lattice.meets_from(self, first: Int, arc: Arc, met: [Int], words: Dictionary) -> Bool {
  met.get(arc.to) is some(end) and meets(arc, first, end, @spaces, words)
}

spec fn Lattice.meets_spaces(self, met: [Int], words: Dictionary) -> Bool {
  opaque
  met.size == @vertices.size and every number, vertex in @vertices {
    every at in vertex.first_arc..vertex.end_arc {
      @arcs.get(at) is some(arc) and @meets_from(met[number], arc, met, words)
    }
  }
}

// Whether no vertex has met more than one of its boundaries. The first is still the line's end.
spec fn Lattice.has_least(self, met: [Int], boundaries: [Boundary], vertex_of: [u32]) -> Bool {
  @vertices.first() is some(end)
    and end.end_arc == 0
    and met.size == @vertices.size
    and met[0] == @spaces.size
    and vertex_of.size == boundaries.size
    and every index, number in vertex_of {
      number == nothing or (number < met.size and met[number] <= boundaries[index].spaces_met)
    }
}

// A boundary that had met `count` spaces gets this vertex, which may be a new one.
spec fn lowered(met: [Int], vertex: Int, count: Int) -> [Int] {
  if met.get(vertex) is some(had) {
    met.with_item_at(vertex, min(had, count))
  } else {
    met + [count]
  }
}

// Whether this is the other lattice, with its vertices numbered from the other end.
spec fn Lattice.is_reverse_of(self, other: Lattice) -> Bool {
  last = other.vertices.size - 1
  @spaces == other.spaces and @vertices == other.vertices.reversed() and every at, arc in @arcs {
    other.arcs.get(at) is some(was)
      and arc.to == last - was.to
      and arc.join == was.join
      and arc.kept_end == was.kept_end
  }
}

proof fn turned_has_joins(before: Lattice, after: Lattice, met: [Int], words: Dictionary) {
  require after.is_reverse_of(before), before.is_packed(), before.used_arcs() == after.arcs.size
  require before.meets_spaces(met, words),
    met.size > 0,
    met[0] == before.spaces.size,
    met[met.size - 1] <= 0
  claim after.has_joins_at(after.spaces, words)

  prove every path: List<Arc> {
    if after.leads_to_end(0, path) { has_joins_from(0, path, after.spaces, words) }
  } by {
    path_meets(after, 0, path, met.reversed(), words)
  }
}

spec fn has_joins_from(first: Int, path: [Arc], spaces: [Int], words: Dictionary) -> Bool {
  every index, space in spaces {
    index < first or any arc in path { is_at_join(space, arc, words) }
  }
}

// A path from a vertex has a join at each space that wasn't met there.
proof fn path_meets(lattice: Lattice, vertex: Int, path: [Arc], met: [Int], words: Dictionary) {
  require lattice.meets_spaces(met, words), met.last() == lattice.spaces.size
  claim if lattice.leads_to_end(vertex, path) and met.get(vertex) is some(count) {
    has_joins_from(count, path, lattice.spaces, words)
  }

  if path.first() is some(arc) { path_meets(lattice, arc.to, path[1..], met, words) }
}
