// Finds the two halves that an entry of a finished chart can be made of.
import ./bits
import ./line { Cell }
import ./tile { Run, Tile }

// The halves meet at `middle`, which is a column of the left one's tile and a row of the right
// one's. `left` and `right` are their indexes in those tiles' counts.
pub data Split { middle: Int, left: Int, right: Int }

// An entry's splits between two tiles, in order of where the halves meet.
pub type Splits {
  left: read Tile,
  first: Int,
  row: Int,
  pages: Int,
  right_halves: Run,
  middles: u64,  // where the halves may meet
}

// The entry is in `cell`. It needs a half labeled `first` in the left tile, and one labeled `last`
// in the right. `Chart.any_halves` gives the tiles to try.
pub inline fn Splits.new(
  cell: Cell,
  left: Tile,
  first: Int,
  right: Tile,
  last: Int,
  pages: Int,
) -> Splits {
  right_halves = right.find_run(last, cell.column, pages)
  var middles = right_halves.rows & left.columns[first]
  if cell.blocks.width == 1 { middles &= ~u64(1) <<% cell.row }  // no half ends before it starts
  Splits { left, first, row: cell.row, pages, right_halves, middles }
}

// Whether it's plain, without a search, that there are none.
pub inline fn Splits.are_ruled_out(self) -> Bool { @middles == 0 }

// Tries each split, until `found` returns true.
pub inline fn Splits.any(self, found: fn(Split) -> Bool) -> Bool {
  var rest = @middles
  while rest != 0 {
    (middle, bit) = (rest.trailing_zeros(), bits.lowest(rest))
    rest ^= bit
    left = @left.find(@first, @row, middle, @pages) else continue
    right = @right_halves.first + bits.rank(@right_halves.rows, bit)
    if found(Split { middle, left, right }) { return true }
  }

  false
}
