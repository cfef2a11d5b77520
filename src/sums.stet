// The unfinished counts of one column of a tile, by label and row.
//
// Nearly all counts fit in a word, and adding to one takes a multiplication and a test. The rest
// leave that path, and are added to in place. The claims speak of the numbers that the counts stand
// for, so they hold however a count is kept.
import big { limbs_value }
import ./bits
import ./limbs
import ./tile { Run, Tile, is_stored, large, value_of }

// A count from here up is this plus an index into `numbers`. Any other is as it would be in the
// tile.
const unfinished = large + (1 << 62)

// One label's entries. It can only have those that start at an `allowed` row.
data Sum { rows: u64 = 0, allowed: u64 = 0, counts: [u64; 64] = [0; 64] }

pub type Sums {
  by_label: List<Sum>,
  pub readonly labels: List<u64>,  // the set of those that may have rows
  numbers: List<List<u64>> = [],
  numbers_in_use: Size = 0,
}
  // No count is missed by looking only at the sets of labels and of rows.
  claim every label in 0..@by_label.size, row in 0..64 {
    @by_label[label].counts[row] == 0 or has_bit(@by_label[label].rows, row)
  }
  claim every label in 0..@by_label.size {
    @by_label[label].rows == 0 or bits.contains(@labels, label)
  }
  // Each unfinished count has a number to itself.
  claim @numbers_in_use <= @numbers.size
  claim every label in 0..@by_label.size, row in 0..64 {
    @by_label[label].counts[row] < unfinished + @numbers_in_use
  }
  claim every a in 0..@by_label.size, i in 0..64, b in 0..@by_label.size, j in 0..64 {
    if unfinished <= @by_label[a].counts[i] and @by_label[a].counts[i] == @by_label[b].counts[j] {
      a == b and i == j
    }
  }
  claim every pub method except [allow] {
    every label: Int, row: Int { @allows(label, row) == (old self).allows(label, row) }
  }

// The number that a label has at a row. `own` is the limbs of the tile that's being filled.
pub spec fn Sums.value(self, label: Int, row: Int, own: [u64]) -> Int {
  if not (0 <= label < @by_label.size and 0 <= row < 64) { return 0 }
  count = @by_label[label].counts[row]
  if count < unfinished { return value_of(count, own) }
  if @numbers.get(count - unfinished) is some(number) { limbs_value(number) } else { 0 }
}

// Whether a label can start at a row.
pub spec fn Sums.allows(self, label: Int, row: Int) -> Bool {
  0 <= label < @by_label.size and has_bit(@by_label[label].allowed, row)
}

pub fn Sums.new(label_count: Size) -> Sums {
  claim every label: Int, row: Int, own: List<u64> { result.value(label, row, own) == 0 }

  Sums {
    by_label: List.filled(label_count, Sum {}),
    labels: List.filled(bits.pages_for(label_count), u64(0)),
  }
}

// An entry's count, and the tile that has its limbs if it's large.
pub data Factor { count: u64, tile: read Tile }

pub spec fn Factor.value(self) -> Int { value_of(@count, @tile.limbs) }

// Says at which rows each of a page's labels can start.
pub fn Sums.allow(edit self, page: Int, rows: [u64; 64]) {
  claim every label: Int, row: Int, own: List<u64> {
    @value(label, row, own) == (old self).value(label, row, own)
  }

  for index, edit sum in @by_label.chunk_up_to(page, 64) { sum.allowed = rows[index] }
}

pub inline fn Sums.rows(self, label: Int) -> u64 { @by_label[label].rows }

// Adds a word that has the labels on this page.
pub inline fn Sums.add_word(edit self, row: Int, page: Int, labels: u64) {
  require 0 <= row < 64
  claim every label: Int, at: Int, own: List<u64> {
    @value(label, at, own)
      == (old self).value(label, at, own) + Int(at == row and has_bit(labels, label - 64 * page))
  }

  @labels[page] |= labels
  var rest = labels
  while rest != 0 {
    invariant every k in 0..64 { not has_bit(rest, k) or has_bit(labels, k) }
    invariant every k in 0..64 {
      not has_bit(labels, k) or has_bit(rest, k) or 0 <= 64 * page + k < @by_label.size
    }

    invariant every label in 0..@by_label.size, at in 0..64 {
      spec before = (old self).by_label[label].counts[at]
      if at == row and has_bit(labels, label - 64 * page) and not has_bit(rest, label - 64 * page) {
        @by_label[label].counts[at] == before + 1
          and before + 1 < large
          and has_bit(@by_label[label].rows, at)
      } else {
        @by_label[label].counts[at] == before
          and (before == 0 or has_bit(@by_label[label].rows, at))
      }
    }

    invariant every label in 0..@by_label.size {
      @by_label[label].rows == 0 or bits.contains(@labels, label)
    }

    proof bits.lowest_bit(rest)
    edit sum = @by_label[64 * page + rest.trailing_zeros()]
    if sum.counts[row] >= large - 1 { panic("words come before products, so this is small") }
    proof bits.one_bit(sum.rows, row)
    sum.rows |= bits.bit_of(row)
    sum.counts[row] += 1
    rest = bits.without_lowest(rest)
  }
}

// Adds the product of `factor` and each count of a run of `left` to this label, at the same rows.
pub inline fn Sums.add_run(edit self, label: Int, run: Run, left: Tile, factor: Factor) {
  claim every other: Int, row: Int, own: List<u64> {
    @value(other, row, own)
      == (old self).value(other, row, own)
        + if other == label and @allows(label, row) {
          left.value_in(run, row) * factor.value()
        } else {
          0
        }
  }

  edit sum = @by_label[label]
  rows = run.rows & sum.allowed
  proof bits.each_bit(run.rows, sum.allowed)
  sum.rows |= rows
  too_large = add_small(edit sum.counts, rows, run.rows, left.counts[run.first..], factor.count)
  bits.add(edit @labels, label)
  if too_large != 0 { @add_large(label, too_large, run, left, factor) }
}

// `counts` has one for each of `all_rows`. Returns the rows whose sums would be large, and leaves
// those alone.
inline fn add_small(
  edit sums: [u64; 64],
  rows: u64,
  all_rows: u64,
  counts: [u64],
  factor: u64,
) -> u64 {
  claim every row in 0..64 {
    is_settled(
      row,
      has_bit(rows, row),
      has_bit(result, row),
      (old sums)[row],
      sums[row],
      all_rows,
      counts,
      factor,
    )
  }

  var rest = rows, too_large: u64 = 0
  while rest != 0 {
    invariant every row in 0..64 { not has_bit(rest, row) or has_bit(rows, row) }
    invariant every row in 0..64 {
      is_settled(
        row,
        has_bit(rows, row) and not has_bit(rest, row),
        has_bit(too_large, row),
        (old sums)[row],
        sums[row],
        all_rows,
        counts,
        factor,
      )
    }

    proof bits.lowest_bit(rest)
    (row, bit) = (rest.trailing_zeros() & 63, bits.lowest(rest))
    proof bits.one_bit(too_large, row)
    rest ^= bit
    (had, count) = (sums[row], counts[bits.rank(all_rows, bit)])
    if stays_small(had, count, factor) {
      sums[row] = had +% count *% factor
    } else {
      too_large |= bit
    }
  }

  too_large
}

// What `add_small` has done to one row's sum.
spec fn is_settled(
  row: Int,
  is_tried: Bool,
  is_too_large: Bool,
  had: u64,
  has: u64,
  all_rows: u64,
  counts: [u64],
  factor: u64,
) -> Bool {
  if not is_tried or is_too_large { return has == had and (is_tried or not is_too_large) }
  0 <= row < 64
    and counts.get(bits.rank(all_rows, bits.bit_of(row))) is some(count)
    and has == had + count * factor
    and has < large
}

// A count that's large is at least `large` as a word too, so it can't pass for a small one.
inline fn stays_small(had: u64, count: u64, factor: u64) -> Bool {
  claim result == (had + count * factor < large)
  claim if result { had +% count *% factor == had + count * factor }

  proof big.word_product_splits(count, factor)
  product = count *% factor
  (count.mul_high(factor) | ((had | product | (had +% product)) >> 63)) == 0
}

simd fn Sums.add_large(edit self, label: Int, rows: u64, run: Run, left: Tile, factor: Factor) {
  proved require 0 <= label < @by_label.size
  proved require every row in 0..64 {
    not has_bit(rows, row) or (has_bit(run.rows, row) and has_bit(@by_label[label].rows, row))
  }

  claim every other: Int, row: Int, own: List<u64> {
    @value(other, row, own)
      == (old self).value(other, row, own)
        + if other == label and has_bit(rows, row) {
          left.value_in(run, row) * factor.value()
        } else {
          0
        }
  }

  claim @has_sets_of(old self)

  small = [factor.count]
  other = if factor.count < large { small[..] } else { factor.tile.large_number(factor.count) }
  var rest = rows
  prove limbs_value(other) == factor.value()
  while rest != 0 {
    invariant every row in 0..64 { not has_bit(rest, row) or has_bit(rows, row) }
    invariant every each: Int, row: Int, own: List<u64> {
      @value(each, row, own)
        == (old self).value(each, row, own)
          + if each == label and has_bit(rows, row) and not has_bit(rest, row) {
            left.value_in(run, row) * factor.value()
          } else {
            0
          }
    }

    proof bits.lowest_bit(rest)
    number = left.number(run.first + bits.rank(run.rows, bits.lowest(rest)))
    prove limbs_value(number) == left.value_in(run, rest.trailing_zeros())
    @add_product(label, rest.trailing_zeros(), number, other)
    rest = bits.without_lowest(rest)
  }
}

spec fn Sums.has_sets_of(self, before: Sums) -> Bool {
  @by_label.size == before.by_label.size and every label in 0..@by_label.size {
    @by_label[label].rows == before.by_label[label].rows
      and @by_label[label].allowed == before.by_label[label].allowed
  }
}

inline fn Sums.add_product(edit self, label: Int, row: Int, a: [u64], b: [u64]) {
  proved require 0 <= label < @by_label.size and has_bit(@by_label[label].rows, row)
  claim every other: Int, at: Int, own: List<u64> {
    @value(other, at, own)
      == (old self).value(other, at, own)
        + if other == label and at == row { limbs_value(a) * limbs_value(b) } else { 0 }
  }

  claim @has_sets_of(old self)

  edit count = @by_label[label].counts[row]
  if count < unfinished {
    if count >= large { panic("nothing is added to a finished count") }
    if @numbers_in_use == @numbers.size { @numbers.push([]) }
    @numbers[@numbers_in_use].clear()
    if count != 0 { @numbers[@numbers_in_use].push(count) }
    count = unfinished + u64(@numbers_in_use)
    @numbers_in_use += 1
  }

  limbs.add_product(edit @numbers[Int(count - unfinished)], a, b)
}

// Adds one finished count to this label, if it's allowed at the row.
pub fn Sums.add_one(edit self, label: Int, row: Int, amount: Factor) {
  require 0 <= row < 64
  claim every other: Int, at: Int, own: List<u64> {
    @value(other, at, own)
      == (old self).value(other, at, own)
        + if other == label and at == row and @allows(label, row) { amount.value() } else { 0 }
  }

  edit sum = @by_label[label]
  if (sum.allowed & bits.bit_of(row)) == 0 { return }

  sum.rows |= bits.bit_of(row)
  bits.add(edit @labels, label)
  if amount.count >= large {
    @add_product(label, row, amount.tile.large_number(amount.count), [1])
  } else if sum.counts[row] < large - amount.count {
    sum.counts[row] += amount.count
  } else {
    @add_product(label, row, [amount.count], [1])
  }
}

// Returns a count that has nothing more to come, and moves any limbs that it has to the tile.
pub inline fn Sums.finish(edit self, label: Int, row: Int, edit into: Tile) -> u64 {
  require 0 <= row < 64
  claim value_of(result, into.limbs) == (old self).value(label, row, into.limbs)
  claim (old into.limbs).is_prefix_of(into.limbs)
  claim every other: Int, at: Int {
    @value(other, at, into.limbs) == (old self).value(other, at, into.limbs)
  }

  edit count = @by_label[label].counts[row]
  if count >= unfinished { count = into.add_number(@numbers[Int(count - unfinished)]) }
  count
}

// Finishes a label's counts, and moves them to the tile from `first` on.
pub inline fn Sums.take_run(edit self, label: Int, edit into: Tile, first: Int) -> Run {
  claim every row in 0..64 {
    into.value_in(result, row) == (old self).value(label, row, into.limbs)
  }

  claim every other: Int, row: Int, own: List<u64> {
    @value(other, row, own) == if other == label { 0 } else { (old self).value(other, row, own) }
  }

  // The tile's earlier entries are left alone.
  claim into.counts[..first] == (old into.counts)[..first]
    and (old into.limbs).is_prefix_of(into.limbs)

  @labels[bits.page_of(label)] &= ~bits.bit_of(label)
  edit sum = @by_label[label]
  run = Run { rows: replace(edit sum.rows, 0), first: u32(first) }
  all = take_counts(
    edit sum.counts,
    run.rows,
    edit into.counts[first..first + run.rows.count_ones()],
  )

  if all >= unfinished { move_numbers(@numbers, edit into, run) }
  run
}

// Moves the counts at these rows to `packed`, and returns all their bits in one word.
inline fn take_counts(edit counts: [u64; 64], rows: u64, edit packed: [u64]) -> u64 {
  proved require packed.size == rows.count_ones()
  claim every row in 0..64 {
    if has_bit(rows, row) {
      counts[row] == 0
        and packed.get(bits.rank(rows, bits.bit_of(row))) == (old counts)[row]
        and (old counts)[row] <= result
    } else {
      counts[row] == (old counts)[row]
    }
  }

  var rest = rows, all: u64 = 0
  for index in 0..packed.size {
    invariant bits.is_rest(rows, rest) and index == bits.rank(rows, bits.lowest(rest))
    invariant every row in 0..64 {
      if has_bit(rows, row) and not has_bit(rest, row) {
        spec rank = bits.rank(rows, bits.bit_of(row))
        counts[row] == 0
          and rank < index
          and packed[rank] == (old counts)[row]
          and (old counts)[row] <= all
      } else {
        counts[row] == (old counts)[row]
      }
    }

    proof bits.next_rank(rows, rest)
    proof bits.lowest_bit(rest)
    packed[index] = replace(edit counts[rest.trailing_zeros() & 63], 0)
    all |= packed[index]
    rest = bits.without_lowest(rest)
  }

  proof if rest != 0 { bits.next_rank(rows, rest) }
  prove rest == 0
  all
}

fn move_numbers(numbers: [List<u64>], edit into: Tile, run: Run) {
  spec end = run.first + run.rows.count_ones()
  claim into.counts.size == old into.counts.size and (old into.limbs).is_prefix_of(into.limbs)
  claim every index, had in old into.counts {
    if run.first <= index < end and had >= unfinished {
      is_moved(had, numbers, into.counts[index], into.limbs)
    } else {
      into.counts[index] == had
    }
  }

  for index in run.first..run.first + run.rows.count_ones() {
    invariant every at, had in old into.counts {
      if run.first <= at < index and had >= unfinished {
        is_moved(had, numbers, into.counts[at], into.limbs)
      } else {
        into.counts[at] == had
      }
    }

    count = into.counts[index]
    if count >= unfinished {
      into.counts[index] = into.add_number(numbers[Int(count - unfinished)])
    }
  }
}

spec fn is_moved(had: u64, numbers: [List<u64>], count: u64, own: [u64]) -> Bool {
  numbers.get(had - unfinished) is some(number)
    and is_stored(count, own)
    and value_of(count, own) == limbs_value(number)
}

// Ends a column whose labels have all been taken out. A count that was left behind would be added
// to the next column's.
pub inline fn Sums.end_column(edit self) {
  claim every label: Int, row: Int, own: List<u64> {
    (old self).value(label, row, own) == 0 and @value(label, row, own) == 0
  }

  for page in @labels {
    if page != 0 { panic("a label is finished after all that add to it") }
  }

  @numbers_in_use = 0
}
