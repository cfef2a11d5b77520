// What's true of a lattice while it's being made from a search's boundaries.
part of lattice

// Whether no vertex uses an arc after the last vertex's. Those arcs are spare.
spec fn Lattice.is_packed(self) -> Bool {
  @vertices.last() is some(last)
    and last.end_arc <= @arcs.size
    and every vertex in @vertices { vertex.end_arc <= last.end_arc }
}

// Whether this word can follow a boundary, which is then not the line's end.
spec fn can_follow(boundary: Boundary, form: [u8], line: [u8], dictionary: Dictionary) -> Bool {
  boundary.start < line.size - margin
    and dictionary.gates.list.get(boundary.gate) is some(gate)
    and gate.fits_next(form, dictionary.gates.joins)
}

// Whether each word of a vertex can follow all the boundaries that were merged into it.
spec fn Lattice.stands_for(
  self,
  boundaries: [Boundary],
  vertex_of: [u32],
  dictionary: Dictionary,
) -> Bool {
  vertex_of.size == boundaries.size and every index, number in vertex_of {
    number == nothing
      or (@vertices.get(number) is some(vertex) and every at in vertex.first_arc..vertex.end_arc {
        @arcs.get(at) is some(arc)
          and can_follow(boundaries[index], word(@line, dictionary, vertex, arc), @line, dictionary)
      })
  }
}

// Whether an arc's word can follow the boundary, and can be joined to each word after it.
spec fn Lattice.goes_on(
  self,
  boundary: Boundary,
  from: Vertex,
  arc: Arc,
  dictionary: Dictionary,
) -> Bool {
  form = word(@line, dictionary, from, arc)
  can_follow(boundary, form, @line, dictionary)
    and @vertices.get(arc.to) is some(to)
    and every second in to.first_arc..to.end_arc {
      @arcs.get(second) is some(next)
        and may_join(
          form,
          arc.join,
          arc.kept_end,
          word(@line, dictionary, to, next),
          @line,
          dictionary,
        )
    }
}

spec fn Lattice.has_words_of(self, a: Vertex, b: Vertex, dictionary: Dictionary) -> Bool {
  a.end_arc - a.first_arc == b.end_arc - b.first_arc and every at in a.first_arc..a.end_arc {
    @arcs.get(at) is some(a_arc)
      and @arcs.get(at - a.first_arc + b.first_arc) is some(b_arc)
      and a_arc.to == b_arc.to
      and a_arc.join == b_arc.join
      and a_arc.kept_end == b_arc.kept_end
      and word(@line, dictionary, a, a_arc) == word(@line, dictionary, b, b_arc)
  }
}

spec fn is_copy(copied: Arc, arcs: [Arc], vertex_of: [u32]) -> Bool {
  copied.to != nothing and any arc in arcs {
    vertex_of.get(arc.to) == copied.to
      and arc.join == copied.join
      and arc.kept_end == copied.kept_end
  }
}
