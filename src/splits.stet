// Finds the two halves that an entry of a finished chart can be made of.
import ./bits
import ./line { Cell }
import ./tile { Run, Tile }

// The halves meet at `middle`, which is a column of the left one's tile and a row of the right
// one's. `left` and `right` are their indexes in those tiles' counts.
pub data Split { middle: Int, left: Int, right: Int }

// An entry's splits between two tiles, in order of where the halves meet.
pub type Splits {
  left: read Tile,
  first: Int,
  row: Int,
  pages: Int,
  right_halves: Run,
  middles: u64,  // those that are still to be tried
}

// The entry is in `cell`. It needs a half labeled `first` in the left tile, and one labeled `last`
// in the right. `Chart.any_halves` gives the tiles to try.
pub inline fn Splits.new(
  cell: Cell,
  left: Tile,
  first: Int,
  right: Tile,
  last: Int,
  pages: Int,
) -> Splits {
  right_halves = right.find_run(last, cell.column, pages)
  var middles = right_halves.rows & left.columns[first]
  if cell.blocks.width == 1 { middles &= ~u64(1) <<% cell.row }  // no half ends before it starts
  Splits { left, first, row: cell.row, pages, right_halves, middles }
}

// Whether it's plain, without a search, that there are no more.
pub inline fn Splits.is_exhausted(self) -> Bool { @middles == 0 }

pub Splits is Iterator {
  inline fn next(edit self) -> Split? {
    while @middles != 0 {
      (middle, bit) = (@middles.trailing_zeros(), bits.lowest(@middles))
      @middles ^= bit
      left = @left.find(@first, @row, middle, @pages) else continue
      return Split { middle, left, right: @right_halves.first + bits.rank(@right_halves.rows, bit) }
    }

    none
  }
}
