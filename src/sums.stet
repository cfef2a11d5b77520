// The unfinished counts of one column of a tile, by label and row.
//
// Nearly all counts fit in a word, and adding to one takes a multiplication and a test. The rest
// leave that path, and are added to in place.
import ./bits
import ./limbs
import ./tile { Run, Tile, large }

// A count from here up is this plus an index into `numbers`. Any other is as it would be in the
// tile.
const unfinished = large + (1 << 62)

// One label's entries. It can only have those that start at an `allowed` row.
data Sum { rows: u64 = 0, allowed: u64 = 0, counts: [u64; 64] = [0; 64] }

pub type Sums {
  by_label: List<Sum>,
  pub readonly labels: List<u64>,  // the set of those that may have rows
  numbers: List<List<u64>> = [],
  numbers_in_use: Int = 0,
}

pub fn Sums.new(label_count: Size) -> Sums {
  Sums {
    by_label: List.filled(label_count, Sum {}),
    labels: List.filled(bits.pages_for(label_count), u64(0)),
  }
}

// An entry's count, and the tile that has its limbs if it's large.
pub data Factor { count: u64, tile: read Tile }

// Says at which rows each of a page's labels can start.
pub fn Sums.allow(edit self, page: Int, rows: [u64; 64]) {
  for index, edit sum in @by_label.chunk_up_to(page, 64) { sum.allowed = rows[index] }
}

pub inline fn Sums.rows(self, label: Int) -> u64 { @by_label[label].rows }

// Adds a word that has the labels on this page.
pub inline fn Sums.add_word(edit self, row: Int, page: Int, labels: u64) {
  @labels[page] |= labels
  var rest = labels
  while rest != 0 {
    edit sum = @by_label[64 * page + rest.trailing_zeros()]
    sum.rows |= bits.bit_of(row)
    sum.counts[row & 63] += 1  // words come before products, so this is small
    rest = bits.without_lowest(rest)
  }
}

// Adds the product of `factor` and each count of a run of `left` to this label, at the same rows.
pub inline fn Sums.add_run(edit self, label: Int, run: Run, left: Tile, factor: Factor) {
  edit sum = @by_label[label]
  rows = run.rows & sum.allowed
  sum.rows |= rows
  too_large = add_small(edit sum.counts, rows, run.rows, left.counts[run.first..], factor.count)
  bits.add(edit @labels, label)
  if too_large != 0 { @add_large(label, too_large, run, left, factor) }
}

// `counts` has one for each of `all_rows`. Returns the rows whose sums would be large, and leaves
// those alone.
inline fn add_small(
  edit sums: [u64; 64],
  rows: u64,
  all_rows: u64,
  counts: [u64],
  factor: u64,
) -> u64 {
  var rest = rows, too_large: u64 = 0
  while rest != 0 {
    (row, bit) = (rest.trailing_zeros() & 63, bits.lowest(rest))
    rest ^= bit
    (had, count) = (sums[row], counts[bits.rank(all_rows, bit)])

    // No count is 0, so the product of one that's large can't look small.
    product = count *% factor
    sum = had +% product
    if (count.mul_high(factor) | ((had | product | sum) >> 63)) == 0 {
      sums[row] = sum
    } else {
      too_large |= bit
    }
  }

  too_large
}

simd fn Sums.add_large(edit self, label: Int, rows: u64, run: Run, left: Tile, factor: Factor) {
  small = [factor.count]
  other = if factor.count < large { small[..] } else { factor.tile.large_number(factor.count) }
  var rest = rows
  while rest != 0 {
    number = left.number(run.first + bits.rank(run.rows, bits.lowest(rest)))
    @add_product(label, rest.trailing_zeros(), number, other)
    rest = bits.without_lowest(rest)
  }
}

inline fn Sums.add_product(edit self, label: Int, row: Int, a: [u64], b: [u64]) {
  edit count = @by_label[label].counts[row]
  if count < unfinished {
    if count >= large { panic("nothing is added to a finished count") }
    if @numbers_in_use == @numbers.size { @numbers.push([]) }
    @numbers[@numbers_in_use].clear()
    if count != 0 { @numbers[@numbers_in_use].push(count) }
    count = unfinished + u64(@numbers_in_use)
    @numbers_in_use += 1
  }

  limbs.add_product(edit @numbers[Int(count - unfinished)], a, b)
}

// Adds one finished count to this label, if it's allowed at the row.
pub fn Sums.add_one(edit self, label: Int, row: Int, amount: Factor) {
  edit sum = @by_label[label]
  if (sum.allowed & bits.bit_of(row)) == 0 { return }

  sum.rows |= bits.bit_of(row)
  bits.add(edit @labels, label)
  if amount.count >= large {
    @add_product(label, row, amount.tile.large_number(amount.count), [1])
  } else if sum.counts[row] < large - amount.count {
    sum.counts[row] += amount.count
  } else {
    @add_product(label, row, [amount.count], [1])
  }
}

// Returns a count that has nothing more to come, and moves any limbs that it has to the tile.
pub inline fn Sums.finish(edit self, label: Int, row: Int, edit into: Tile) -> u64 {
  edit count = @by_label[label].counts[row & 63]
  if count >= unfinished { count = into.add_number(@numbers[Int(count - unfinished)]) }
  count
}

// Finishes a label's counts, and moves them to the tile from `first` on.
pub inline fn Sums.take_run(edit self, label: Int, edit into: Tile, first: Int) -> Run {
  @labels[bits.page_of(label)] &= ~bits.bit_of(label)
  edit sum = @by_label[label]
  run = Run { rows: replace(edit sum.rows, 0), first: u32(first) }
  var rest = run.rows, all: u64 = 0
  for edit count in into.counts[first..first + run.rows.count_ones()] {
    count = replace(edit sum.counts[rest.trailing_zeros() & 63], 0)
    all |= count
    rest = bits.without_lowest(rest)
  }

  if all >= unfinished { @move_numbers(edit into, run) }
  run
}

fn Sums.move_numbers(self, edit into: Tile, run: Run) {
  for index in run.first..run.first + run.rows.count_ones() {
    count = into.counts[index]
    if count >= unfinished {
      into.counts[index] = into.add_number(@numbers[Int(count - unfinished)])
    }
  }
}

// Ends a column whose labels have all been taken out.
pub inline fn Sums.end_column(edit self) { @numbers_in_use = 0 }
