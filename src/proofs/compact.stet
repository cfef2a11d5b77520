// Takes the proofs about rules and about spaces through each step of `Divider.compact` together.
part of lattice

// Whether the lattice so far obeys the rules and meets the spaces, and each of its vertices can
// stand for all the boundaries that have been given it.
spec fn Divider.has_built(self, lattice: Lattice, words: Dictionary) -> Bool {
  @search.spans_spaces()
    and lattice.spaces == @search.spaces
    and lattice.is_packed()
    and lattice.obeys_rules(words)
    and lattice.stands_for(@search.boundaries(), @vertex_of, words)
    and lattice.meets_spaces(@met, words)
    and lattice.has_least(@met, @search.boundaries(), @vertex_of)
}

// Whether the boundary with this index can have this vertex, whose arcs are the first spare ones.
spec fn Divider.can_give(
  self,
  index: Int,
  vertex: Vertex,
  lattice: Lattice,
  words: Dictionary,
) -> Bool {
  @search.spans_spaces()
    and @search.boundaries().get(index) is some(boundary)
    and vertex.first_arc == lattice.vertices.last()?.end_arc
    and vertex.first_arc < vertex.end_arc <= lattice.arcs.size
    and every at in vertex.first_arc..vertex.end_arc {
      lattice.goes_on(boundary, vertex, lattice.arcs[at], words)
        and lattice.meets_from(boundary.spaces_met, lattice.arcs[at], @met, words)
    }
}

// The spare arcs don't matter.
proof fn Divider.ignores_spare_arcs(self, before: Lattice, after: Lattice, words: Dictionary) {
  require @has_built(before, words)
  require after.line == before.line,
    after.spaces == before.spaces,
    after.vertices == before.vertices
  require before.used_arcs() <= after.arcs.size
  require every at in 0..before.used_arcs() { after.arcs[at] == before.arcs[at] }
  claim @has_built(after, words)
}

// A word and the next one fit both sides of the gate between them, so they fit one of its rules.
// The word's join is at all the spaces that the search met along its arc.
proof fn Divider.live_arc_is_right(
  self,
  from: Boundary,
  vertex: Vertex,
  copied: Arc,
  leaving: [Arc],
  lattice: Lattice,
  words: Dictionary,
) {
  require @has_built(lattice, words), is_copy(copied, leaving, @vertex_of)
  require every arc in leaving {
    @search.boundaries().get(arc.to) is some(to)
      and is_word(from, arc, to, lattice.line, words)
      and meets(arc, from.spaces_met, to.spaces_met, lattice.spaces, words)
  }

  require words.gates.list.get(from.gate) is some(gate) and vertex.join == gate.join,
    vertex.kept_start == from.end
  claim lattice.goes_on(from, vertex, copied, words)
  claim lattice.meets_from(from.spaces_met, copied, @met, words)
}
