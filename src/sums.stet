// The unfinished counts of one column of a tile, by row and label.
//
// Nearly all counts fit in a word, and adding to one takes a multiplication and a test. The rest
// leave that path, and are added to in place.
import hint
import ./bits
import ./limbs
import ./plan { Partners, Plan }
import ./tile { Page, Tile, large }

pub type Sums {
  pub readonly rows: u64 = 0,  // those that have a count
  pub readonly pairs: Int = 0,
  labels: List<u64>,  // for each row, the set that has one
  counts: List<u64>,  // as in a tile, but a large one has an index into `numbers`
  numbers: List<List<u64>> = [],
  numbers_in_use: Int = 0,
}

pub fn Sums.new(plan: Plan) -> Sums {
  Sums {
    labels: List.filled(64 * plan.pages, u64(0)),
    counts: List.filled(64 * 64 * plan.pages, u64(0)),
  }
}

// An entry's count, and the tile that has its limbs if it's large.
pub data Factor { count: u64, tile: read Tile }

// Adds a word that has the labels on this page.
pub inline fn Sums.add_word(edit self, row: Int, page: Int, labels: u64, pages: Int) {
  @rows |= u64(labels != 0) << row
  @labels[row * pages + page] |= labels
  var rest = labels
  while rest != 0 {
    // A column's words come before its products, so this count is small.
    @counts[64 * (row * pages + page) + rest.trailing_zeros()] += 1
    rest = bits.without_lowest(rest)
  }
}

// Adds a count to a label of a row that's being finished, without listing the label.
pub inline fn Sums.add(edit self, row: Int, label: Int, amount: Factor, pages: Int) {
  slot = 64 * row * pages + label
  had = @counts[slot]
  sum = had +% amount.count
  if (had | amount.count | sum) < large {
    @counts[slot] = sum
  } else if amount.count != 0 {
    @add_large(slot, amount, Factor { count: 1, tile: amount.tile })
  }
}

pub inline fn Sums.list(edit self, row: Int, label: Int, pages: Int) {
  @labels[row * pages + bits.page_of(label)] |= bits.bit_of(label)
}

// Combines an entry with each of its partners on one page of a column of `left`.
pub inline fn Sums.combine(
  edit self,
  entry: Factor,
  partners: Partners,
  left: Tile,
  page: Page,
  plan: Plan,
  pages: Int,
) {
  var met = partners.labels & page.labels
  while met != 0 {
    partner = bits.lowest(met)
    met ^= partner
    made = plan.results[partners.first + bits.rank(partners.labels, partner)]
    run = left.run(page, partner)
    @rows |= run.rows
    @pairs += run.rows.count_ones()

    var rows = run.rows, index: Int = run.first
    while rows != 0 {
      row = rows.trailing_zeros()
      rows = bits.without_lowest(rows)
      @list(row, made, pages)
      slot = 64 * row * pages + made
      (had, other) = (@counts[slot], left.counts[index])
      index += 1

      // No count is 0, so the product of one that's large can't look small.
      product = other *% entry.count
      sum = had +% product
      if (other.mul_high(entry.count) | ((had | product | sum) >> 63)) == 0 {
        @counts[slot] = sum
      } else {
        @add_large(slot, Factor { count: other, tile: left }, entry)
      }
    }
  }
}

fn Sums.add_large(edit self, slot: Int, a: Factor, b: Factor) {
  hint.no_inline()
  had = @counts[slot]
  if had < large {
    if @numbers_in_use == @numbers.size { @numbers.push([]) }
    @numbers[@numbers_in_use].clear()
    if had != 0 { @numbers[@numbers_in_use].push(had) }
    @counts[slot] = large + u64(@numbers_in_use)
    @numbers_in_use += 1
  }

  (a_small, b_small) = ([a.count], [b.count])
  limbs.add_product(
    edit @numbers[Int(@counts[slot] - large)],
    if a.count < large { a_small[..] } else { a.tile.large_number(a.count) },
    if b.count < large { b_small[..] } else { b.tile.large_number(b.count) },
  )
}

// Takes out the last row that has counts. Its labels and counts have to be taken out next.
pub inline fn Sums.take_row(edit self) -> Int {
  row = 63 - @rows.leading_zeros()
  @rows ^= bits.bit_of(row)
  row
}

pub inline fn Sums.take_labels(edit self, row: Int, page: Int, pages: Int) -> u64 {
  replace(edit @labels[row * pages + page], 0)
}

// Takes out a count, and moves its limbs to the tile if it has any.
pub inline fn Sums.take_count(edit self, row: Int, label: Int, edit into: Tile, pages: Int) -> u64 {
  count = replace(edit @counts[64 * row * pages + label], 0)
  if count < large { count } else { into.add_number(@numbers[Int(count - large)]) }
}

pub inline fn Sums.drop_counts(edit self, row: Int, page: Int, labels: u64, pages: Int) {
  var rest = labels
  while rest != 0 {
    @counts[64 * (row * pages + page) + rest.trailing_zeros()] = 0
    rest = bits.without_lowest(rest)
  }
}

// Ends a column whose rows have all been taken out, and returns how many pairs it combined.
pub inline fn Sums.end_column(edit self) -> Int {
  require @rows == 0

  @numbers_in_use = 0
  replace(edit @pairs, 0)
}
