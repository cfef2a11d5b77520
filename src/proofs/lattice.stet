// What's true of a lattice while it's being made from a search's boundaries.
part of lattice

// Whether the vertices use only the first `count` arcs.
spec fn Lattice.is_packed(self, count: Int) -> Bool {
  0 <= count <= @arcs.size
    and @vertices.last() is some(last)
    and last.end_arc == count
    and every vertex in @vertices { vertex.end_arc <= count }
}

// Whether this word can follow a boundary, which is then not the line's end.
spec fn can_follow(boundary: Boundary, form: [u8], line: [u8], dictionary: Dictionary) -> Bool {
  boundary.start < line.size - margin
    and dictionary.gates.list.get(boundary.gate) is some(gate)
    and gate.fits_next(form, dictionary.gates.joins)
}

// Whether each word of a vertex can follow all the boundaries that were merged into it.
spec fn Lattice.stands_for(
  self,
  boundaries: [Boundary],
  vertex_of: [u32],
  dictionary: Dictionary,
) -> Bool {
  vertex_of.size == boundaries.size and every index, number in vertex_of {
    number == nothing
      or (@vertices.get(number) is some(vertex) and every at in vertex.first_arc..vertex.end_arc {
        @arcs.get(at) is some(arc)
          and can_follow(boundaries[index], word(@line, dictionary, vertex, arc), @line, dictionary)
      })
  }
}

// Whether an arc's word can follow the boundary, and can be joined to each word after it.
spec fn Lattice.goes_on(
  self,
  boundary: Boundary,
  from: Vertex,
  arc: Arc,
  dictionary: Dictionary,
) -> Bool {
  form = word(@line, dictionary, from, arc)
  can_follow(boundary, form, @line, dictionary)
    and @vertices.get(arc.to) is some(to)
    and every second in to.first_arc..to.end_arc {
      @arcs.get(second) is some(next)
        and may_join(
          form,
          arc.join,
          arc.kept_end,
          word(@line, dictionary, to, next),
          @line,
          dictionary,
        )
    }
}

spec fn Lattice.has_words_of(self, a: Vertex, b: Vertex, dictionary: Dictionary) -> Bool {
  a.end_arc - a.first_arc == b.end_arc - b.first_arc and every at in a.first_arc..a.end_arc {
    @arcs.get(at) is some(a_arc)
      and @arcs.get(at - a.first_arc + b.first_arc) is some(b_arc)
      and a_arc.to == b_arc.to
      and a_arc.join == b_arc.join
      and a_arc.kept_end == b_arc.kept_end
      and word(@line, dictionary, a, a_arc) == word(@line, dictionary, b, b_arc)
  }
}

spec fn is_copy(copied: Arc, arcs: [Arc], vertex_of: [u32]) -> Bool {
  copied.to != nothing and any arc in arcs {
    vertex_of.get(arc.to) == copied.to
      and arc.join == copied.join
      and arc.kept_end == copied.kept_end
  }
}

// The spare arcs don't matter.
proof fn keeps_vertices(
  before: Lattice,
  after: Lattice,
  count: Int,
  boundaries: [Boundary],
  vertex_of: [u32],
  words: Dictionary,
) {
  require before.is_packed(count),
    before.obeys_rules(words),
    before.stands_for(boundaries, vertex_of, words)
  require after.line == before.line, after.vertices == before.vertices, count <= after.arcs.size
  require every at in 0..count { after.arcs[at] == before.arcs[at] }
  claim after.is_packed(count)
    and after.obeys_rules(words)
    and after.stands_for(boundaries, vertex_of, words)
}

// A word and the next one fit both sides of the gate between them, so they fit one of its rules.
proof fn live_arc_goes_on(
  lattice: Lattice,
  from: Boundary,
  vertex: Vertex,
  copied: Arc,
  leaving: [Arc],
  boundaries: [Boundary],
  vertex_of: [u32],
  words: Dictionary,
) {
  require lattice.stands_for(boundaries, vertex_of, words), is_copy(copied, leaving, vertex_of)
  require every arc in leaving {
    arc.to < boundaries.size and is_word(from, arc, boundaries[arc.to], lattice.line, words)
  }

  require words.gates.list.get(from.gate) is some(gate) and vertex.join == gate.join,
    vertex.kept_start == from.end
  claim lattice.goes_on(from, vertex, copied, words)
}

// Boundary `index` gets vertex `added`, which is `vertex` or has its words.
proof fn takes_vertex(
  before: Lattice,
  after: Lattice,
  vertex: Vertex,
  added: u32,
  index: Int,
  boundaries: [Boundary],
  vertex_of: [u32],
  words: Dictionary,
) {
  require before.is_packed(vertex.first_arc),
    before.obeys_rules(words),
    before.stands_for(boundaries, vertex_of, words)
  require 0 <= index < boundaries.size, vertex.first_arc <= vertex.end_arc <= before.arcs.size
  require every at in vertex.first_arc..vertex.end_arc {
    before.goes_on(boundaries[index], vertex, before.arcs[at], words)
  }

  require after.line == before.line, after.arcs == before.arcs
  require if added == before.vertices.size {
    after.vertices == before.vertices + [vertex]
  } else {
    after.vertices == before.vertices
      and after.vertices.get(added) is some(same)
      and after.has_words_of(same, vertex, words)
  }

  claim after.is_packed(after.vertices[after.vertices.size - 1].end_arc)
  claim after.obeys_rules(words)
  claim after.stands_for(boundaries, vertex_of.with_item_at(index, added), words)
}
