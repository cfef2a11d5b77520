// A divided line, ready to be parsed. Its vertices are taken in blocks.
import ./agenda { Stretch }
import ./grammar { Side }
import ./lattice { Lattice }
import ./plan { Plan }
import ./sweep

// A set of a block's vertices fits in a u64. Tests use smaller blocks.
pub type BlockSize = Int where 1 <= it <= 64

// `may_start` and `may_end` have a set of labels for each vertex. An entry with any other label
// there is part of no reading.
pub type Line {
  pub readonly lattice: Lattice,
  pub readonly block_size: BlockSize,
  pub readonly may_start: List<u64>,
  pub readonly may_end: List<u64>,
}

pub fn Line.new(take lattice: Lattice, plan: Plan, block_size: BlockSize) -> Line {
  pages = plan.pages
  var may_start = List<u64>.filled(lattice.vertices.size * pages, 0), may_end = copy may_start
  for page in 0..pages {
    for vertex in 0..lattice.vertices.size {
      var before_words: u64 = 0
      for arc in lattice.leaving(vertex) {
        before_words |= plan.may_precede[arc.categories * pages + page]
        may_start[arc.to * pages + page] |= plan.may_follow[arc.categories * pages + page]
      }

      may_end[vertex * pages + page] = before_words
    }
  }

  may_start[..pages].copy_from(plan.may_follow.last_items(pages))
  may_end.last_items(pages).copy_from(plan.may_precede.last_items(pages))

  // Looking at the next word on each side is nearly always enough.
  sides = Side.all.filter(side => plan.repeats.may_crowd(side, lattice))
  sweep.narrow(edit may_start, edit may_end, sides, lattice, plan)
  Line { lattice, block_size, may_start, may_end }
}

pub fn Line.block_count(self) -> Int { @lattice.vertices.size.ceil_div(@block_size) }

pub fn Line.block_of(self, vertex: Int) -> Int { vertex / @block_size }

pub fn Line.first_vertex(self, block: Int) -> Int { block * @block_size }

// The vertex after the block's last.
pub fn Line.end_vertex(self, block: Int) -> Int {
  min(@first_vertex(block + 1), @lattice.vertices.size)
}

// Where the chart has the entries from one vertex to another: their tile's blocks, and their row
// and column in it.
pub data Cell { blocks: Stretch, row: Int, column: Int }

pub inline fn Line.cell(self, start: Int, end: Int) -> Cell {
  (first, last) = (@block_of(start), @block_of(end))
  Cell {
    blocks: Stretch { start: first, width: last - first + 1 },
    row: start - @first_vertex(first),
    column: end - @first_vertex(last),
  }
}

// Lists the blocks of each tile that may have a word. Every block's own tile is among them.
pub fn Line.tiles_with_words(self) -> List<Stretch> {
  var found = List<Stretch>()
  for start in 0..@block_count() {
    var widths: List<Int> = [1]
    end = @end_vertex(start)
    for vertex in @first_vertex(start)..end {
      for arc in @lattice.leaving(vertex) {
        if arc.to >= end { _ = widths.push_unique(@block_of(arc.to) - start + 1) }
      }
    }

    for width in widths { found.push(Stretch { start, width }) }
  }

  found
}
