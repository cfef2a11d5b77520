// A tile of the chart: the entries that start in one block of vertices, and end in that block or
// in one later block. A row is a vertex of the first block, and a column is a vertex of the last.
//
// An entry is stored as just its count. Sets of labels and of rows say which entries there are, and
// counting their bits finds one.
import big { limbs_value }
import ./agenda { Stretch }
import ./bits
import ./plan { Plan }

// A count below this is the number itself. Any other is this plus an index into its tile's `limbs`,
// which has the number's size and then its limbs.
pub const large: u64 = 1 << 63

// Whether this count is small, or has all its limbs among these.
pub spec fn is_stored(count: u64, limbs: [u64]) -> Bool {
  count < large or (limbs.get(count - large) is some(size) and count - large + size < limbs.size)
}

// The number that a count stands for, in a tile that has these limbs.
pub spec fn value_of(count: u64, limbs: [u64]) -> Int {
  if count < large { return count }
  if not is_stored(count, limbs) { return 0 }
  at = count - large
  limbs_value(limbs[at + 1..at + 1 + limbs[at]])
}

// More limbs don't change a count that's already stored.
pub proof fn stays_stored(limbs: [u64], more: [u64]) {
  require limbs.is_prefix_of(more)
  claim every count: u64 {
    if is_stored(count, limbs) {
      is_stored(count, more) and value_of(count, more) == value_of(count, limbs)
    }
  }
}

// The entries with one label in one column. Their counts are in order of row from `first` on.
pub data Run { rows: u64, first: u32 }

// The number that a run has at this row, or 0 if it has no entry there.
pub spec fn Tile.value_in(self, run: Run, row: Int) -> Int {
  if not has_bit(run.rows, row) { return 0 }
  count = @counts.get(run.first + bits.rank(run.rows, bits.bit_of(row))) else return 0
  value_of(count, @limbs)
}

// A page of a column's set of labels. Their runs are in order from `first` on.
pub data Page { labels: u64, first: u32 }

pub data Tile {
  blocks: Stretch = Stretch { start: 0, width: 1 },
  pages: List<Page> = [],  // as many for each column as the plan has in a set
  runs: List<Run> = [],    // with a spare at the end, so that a lookup needs no branch
  counts: List<u64> = [],
  limbs: List<u64> = [],
  columns: List<u64> = [],  // for each label, those that have it
  open_rows: u64 = 0,       // where an entry starts that could have a partner before it
  open_columns: u64 = 0,    // where one ends that could have a partner after it
  pairs: Int = 0,           // how many were combined to make the entries
}

// The run with this label in this column. `pages` is how many each column has.
pub spec fn Tile.run_at(self, label: Int, column: Int, pages: Int) -> Run {
  run_in(@pages, @runs, label, column, pages)
}

spec fn run_in(all: [Page], runs: [Run], label: Int, column: Int, pages: Int) -> Run {
  empty = Run { rows: 0, first: 0 }
  if not (0 <= label < 64 * pages and 0 <= column < 64) { return empty }
  page = all.get(column * pages + label / 64) else return empty
  if not has_bit(page.labels, label % 64) { return empty }
  runs.get(page.first + bits.rank(page.labels, bits.bit_of(label % 64))) else empty
}

// The number of the entry with this label, row and column, or 0 if there's none.
pub spec fn Tile.value_at(self, label: Int, row: Int, column: Int, pages: Int) -> Int {
  @value_in(@run_at(label, column, pages), row)
}

pub spec fn Tile.lists_its_columns(self, pages: Int) -> Bool {
  every label: Int, column: Int {
    (@run_at(label, column, pages).rows != 0) == has_bit(@columns.get(label) else 0, column)
  }
}

// Whether the sets that sum up a tile's entries leave none out. Partners are found by those alone.
pub spec fn Tile.is_marked(self, plan: Plan) -> Bool {
  (every page in @pages {
    page.labels == 0 or page.first + page.labels.count_ones() <= @runs.size
  })
    and @lists_its_columns(plan.pages)
    and every label: Int, column: Int {
      spec rows = @run_at(label, column, plan.pages).rows
      (rows == 0 or not plan.is_left(label) or has_bit(@open_columns, column))
        and (not plan.is_right(label)
          or every row in 0..64 { not has_bit(rows, row) or has_bit(@open_rows, row) })
    }
}

// Empty pages and spare runs at the end change no entry.
pub proof fn keeps_runs(before: Tile, after: Tile, plan: Plan) {
  require before.is_marked(plan),
    before.runs.is_prefix_of(after.runs),
    before.pages.is_prefix_of(after.pages)
  require every at in before.pages.size..after.pages.size { after.pages[at].labels == 0 }
  claim every label: Int, column: Int {
    after.run_at(label, column, plan.pages) == before.run_at(label, column, plan.pages)
  } by {
    if before.pages.get(column * plan.pages + label / 64) is some(page) and label >= 0 {
      bits.rank_is_below(page.labels, label % 64)
    }
  }
}

// Returns the run of a label that's on this page.
pub inline fn Tile.run(self, page: Page, label_bit: u64) -> Run {
  @runs[page.first + bits.rank(page.labels, label_bit)]
}

// Returns the run with this label in this column, which may have no rows.
pub inline fn Tile.find_run(self, label: Int, column: Int, pages: Int) -> Run {
  page = @pages[column * pages + bits.page_of(label)]
  bit = bits.bit_of(label)
  run = @run(page, bit)
  Run { ..run, rows: run.rows & (0 -% u64((page.labels & bit) != 0)) }
}

// Returns the index in `counts` of the entry with this label, row and column.
pub inline fn Tile.find(self, label: Int, row: Int, column: Int, pages: Int) -> Int? {
  run = @find_run(label, column, pages)
  if (run.rows & bits.bit_of(row)) == 0 { return none }
  run.first + bits.rank(run.rows, bits.bit_of(row))
}

// Returns the limbs of the entry that has this index.
pub inline fn Tile.number(self, index: Int) -> [u64] {
  claim limbs_value(result) == value_of(@counts[index], @limbs)

  count = @counts[index]
  if count < large { @counts[index..index + 1] } else { @large_number(count) }
}

pub inline fn Tile.large_number(self, count: u64) -> [u64] {
  claim limbs_value(result) == value_of(count, @limbs)

  at = Int(count - large)
  @limbs[at + 1..][..Int(@limbs[at])]
}

// Adds a run to the last column, after those of lower labels. Its counts are here already.
pub inline fn Tile.add_run(edit self, label: Int, column: Int, run: Run, plan: Plan) {
  require run.rows != 0 and 0 <= column < 64
  claim if (old self).is_marked(plan) { @is_marked(plan) }
  claim if (old self).is_marked(plan) {
    every each: Int, at: Int {
      @run_at(each, at, plan.pages)
        == if each == label and at == column {
          run
        } else {
          (old self).run_at(each, at, plan.pages)
        }
    }
  }

  role = plan.roles[label]
  (is_left, is_right) = (role.is_left, not role.pairings.is_empty())
  edit page = @pages[column * plan.pages + bits.page_of(label)]
  first = u32(@runs.size - page.labels.count_ones())
  if (page.labels >= bits.bit_of(label)) | ((page.labels != 0) & (page.first != first)) {
    panic("a label is finished once, and after all that are lower")
  }

  proof bits.new_highest(page.labels, label % 64)
  proof bits.one_bit(page.labels, label)
  page.first = first
  page.labels |= bits.bit_of(label)
  @runs.push(run)
  @columns[label] |= bits.bit_of(column)
  @open_columns |= u64(is_left) << column
  prove run.rows & (0 -% u64(is_right)) == if is_right { run.rows } else { 0 }
  @open_rows |= run.rows & (0 -% u64(is_right))
  prove every each: Int, at: Int {
    if (old self).is_marked(plan) {
      @run_at(each, at, plan.pages)
        == if each == label and at == column {
          run
        } else {
          (old self).run_at(each, at, plan.pages)
        }
    }
  } by {
    places_differ(column, label / 64, at, each / 64, plan.pages)
    if (old @pages).get(at * plan.pages + each / 64) is some(other) and each >= 0 {
      bits.rank_is_below(other.labels, each % 64)
    }
  }
}

proof fn places_differ(column: Int, page: Int, other_column: Int, other_page: Int, pages: Int) {
  claim if 0 <= page < pages
      and 0 <= other_page < pages
      and column * pages + page == other_column * pages + other_page {
    column == other_column
  }
}

// Stores a large number, and returns its count.
pub fn Tile.add_number(edit self, number: [u64]) -> u64 {
  claim is_stored(result, @limbs) and value_of(result, @limbs) == limbs_value(number)
  claim result == large + old @limbs.size and (old @limbs).is_prefix_of(@limbs)

  count = large + u64(@limbs.size)
  @limbs.push(u64(number.size))
  @limbs.extend(number)
  count
}

// Whether a chart can do without this tile. One that has no entries may still have combined pairs,
// which count toward the chart's size.
pub fn Tile.is_blank(self) -> Bool { @counts.is_empty() and @pairs == 0 }

// Whether an entry of this tile may end where a partner in `next` starts. `next` has to start in
// the block where this one ends.
pub fn Tile.may_meet(self, next: Tile) -> Bool { (@open_columns & next.open_rows) != 0 }

// Two tiles may meet whenever an entry of one has a partner in the other. Here the right entry has
// `label`, and goes from `middle` to `column`.
pub proof fn partners_may_meet(
  left: Tile,
  right: Tile,
  plan: Plan,
  label: Int,
  middle: Int,
  column: Int,
) {
  require left.is_marked(plan), right.is_marked(plan)
  require has_bit(right.run_at(label, column, plan.pages).rows, middle)
  require any pairing in plan.pairings_of(label) {
    left.run_at(pairing.partner, middle, plan.pages).rows != 0
  }

  claim left.may_meet(right)
}
