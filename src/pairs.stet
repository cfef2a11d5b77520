// Combines entries with their partners, and adds the products of their counts to a column's sums.
//
// The code skips ahead by sets of labels, rows and columns. The claims try every label and every
// vertex, so they say that each pair is combined exactly once. Each function returns how many pairs
// it combined, which is only tested.
import ./bits
import ./plan { Pairing, Plan }
import ./sums { Factor, Sums }
import ./tile { Run, Tile }

part proofs/pairs

// Whether each sum has grown by `amount(label, row)`. A label that can't stand there is left out.
pub spec fn has_grown(
  now: Sums,
  before: Sums,
  may_end: [u64],
  amount: fn(Int, Int) -> Int,
) -> Bool {
  every label: Int, row: Int, own: List<u64> {
    now.allows(label, row) == before.allows(label, row)
      and now.value(label, row, own)
        == before.value(label, row, own)
          + if before.allows(label, row) and bits.contains(may_end, label) {
            amount(label, row)
          } else {
            0
          }
  }
}

// What the partners from `row` to `middle` give to `label`, for each reading of an entry after
// them.
spec fn from_partners(
  label: Int,
  row: Int,
  pairing: Pairing,
  left: Tile,
  middle: Int,
  pages: Int,
) -> Int {
  if pairing.result == label { left.value_at(pairing.partner, row, middle, pages) } else { 0 }
}

// What a run of `right` makes by one pairing, at the first `middles` vertices.
spec fn from_pairing(
  label: Int,
  row: Int,
  pairing: Pairing,
  left: Tile,
  right: Tile,
  run: Run,
  pages: Int,
  middles: Int,
) -> Int {
  range_list(0, middles).sum(
    middle => from_partners(label, row, pairing, left, middle, pages) * right.value_in(run, middle)
  )
}

spec fn from_run(
  label: Int,
  row: Int,
  pairings: [Pairing],
  left: Tile,
  right: Tile,
  run: Run,
  pages: Int,
) -> Int {
  pairings.sum(pairing => from_pairing(label, row, pairing, left, right, run, pages, 64))
}

// What a column of `right` makes with its first `labels` labels.
pub spec fn from_tiles(
  label: Int,
  row: Int,
  left: Tile,
  right: Tile,
  column: Int,
  plan: Plan,
  labels: Int,
) -> Int {
  range_list(0, labels).sum(
    last => from_run(
      label,
      row,
      plan.pairings_of(last),
      left,
      right,
      right.run_at(last, column, plan.pages),
      plan.pages,
    )
  )
}

// Combines each entry in one column of `right` with all its partners in `left`.
pub inline fn combine_tiles(
  edit sums: Sums,
  left: Tile,
  right: Tile,
  column: Int,
  may_end: [u64],
  plan: Plan,
) -> Int {
  require may_end.size == plan.pages and 0 <= column < 64
  claim if left.is_marked(plan) {
    has_grown(
      sums,
      old sums,
      may_end,
      (label, row) => from_tiles(label, row, left, right, column, plan, 64 * plan.pages),
    )
  }

  var pairs = 0
  for index, page in right.pages.chunk(column, plan.pages) {
    invariant if left.is_marked(plan) {
      has_grown(
        sums,
        old sums,
        may_end,
        (label, row) => from_tiles(label, row, left, right, column, plan, 64 * index),
      )
    }

    var labels = page.labels & plan.right_labels[index]
    spec all = labels
    prove page == right.pages[column * plan.pages + index]
    proof bits.each_bit(page.labels, plan.right_labels[index])
    proof bits.first_bit(labels)
    proof skip_labels(left, right, column, plan, index, 0, labels.trailing_zeros())
    while labels != 0 {
      invariant every k in 0..64 {
        has_bit(labels, k) == (has_bit(all, k) and k >= labels.trailing_zeros())
      }

      invariant if left.is_marked(plan) {
        has_grown(
          sums,
          old sums,
          may_end,
          (label, row) => from_tiles(
            label,
            row,
            left,
            right,
            column,
            plan,
            64 * index + labels.trailing_zeros(),
          ),
        )
      }

      proof bits.lowest_bit(labels)
      proof bits.first_bit(bits.without_lowest(labels))
      spec last = 64 * index + labels.trailing_zeros()
      run = right.run(page, bits.lowest(labels))
      prove run == right.run_at(last, column, plan.pages)
      proof next_label(left, right, column, plan, last)
      if (run.rows & left.open_columns) != 0 {
        pairings = plan.roles[64 * index + labels.trailing_zeros()].pairings[..]
        pairs += combine_run(edit sums, run, right, pairings, left, may_end)
      } else {
        proof if left.is_marked(plan) { closed_run(left, right, run, plan, last) }
      }

      proof skip_labels(
        left,
        right,
        column,
        plan,
        index,
        labels.trailing_zeros() + 1,
        bits.without_lowest(labels).trailing_zeros(),
      )
      labels = bits.without_lowest(labels)
    }
  }

  pairs
}

// Combines each entry in a run of `right` with its partners in `left`.
pub inline fn combine_run(
  edit sums: Sums,
  run: Run,
  right: Tile,
  pairings: [Pairing],
  left: Tile,
  may_end: [u64],
) -> Int {
  spec pages = may_end.size
  claim if left.lists_its_columns(pages) {
    has_grown(
      sums,
      old sums,
      may_end,
      (label, row) => from_run(label, row, pairings, left, right, run, pages),
    )
  }

  var pairs = 0
  for done, pairing in pairings {
    invariant if left.lists_its_columns(pages) {
      has_grown(
        sums,
        old sums,
        may_end,
        (label, row) => from_run(label, row, pairings[..done], left, right, run, pages),
      )
    }

    pairs += combine_by(edit sums, run, right, pairing, left, may_end)
  }

  pairs
}

inline fn combine_by(
  edit sums: Sums,
  run: Run,
  right: Tile,
  pairing: Pairing,
  left: Tile,
  may_end: [u64],
) -> Int {
  spec pages = may_end.size
  claim if left.lists_its_columns(pages) {
    has_grown(
      sums,
      old sums,
      may_end,
      (label, row) => from_pairing(label, row, pairing, left, right, run, pages, 64),
    )
  }

  var pairs = 0, middles = run.rows & left.columns[pairing.partner]
  spec all = middles
  proof bits.each_bit(run.rows, left.columns[pairing.partner])
  proof bits.first_bit(middles)
  proof if left.lists_its_columns(pages) {
    skip_middles(pairing, left, right, run, pages, 0, middles.trailing_zeros())
  }

  while middles != 0 {
    invariant every k in 0..64 {
      has_bit(middles, k) == (has_bit(all, k) and k >= middles.trailing_zeros())
    }

    invariant if left.lists_its_columns(pages) {
      has_grown(
        sums,
        old sums,
        may_end,
        (label, row) => from_pairing(
          label,
          row,
          pairing,
          left,
          right,
          run,
          pages,
          middles.trailing_zeros(),
        ),
      )
    }

    proof bits.lowest_bit(middles)
    proof bits.first_bit(bits.without_lowest(middles))
    middle = middles.trailing_zeros()
    count = right.counts[run.first + bits.rank(run.rows, bits.lowest(middles))]
    entry = Factor { count, tile: right }
    prove entry.value() == right.value_in(run, middle)
    pairs += combine(edit sums, entry, pairing, left, middle, may_end)
    middles = bits.without_lowest(middles)
    proof next_middle(pairing, left, right, run, pages, middle)
    proof if left.lists_its_columns(pages) {
      skip_middles(pairing, left, right, run, pages, middle + 1, middles.trailing_zeros())
    }
  }

  pairs
}

// Combines one entry, which starts at `middle`, with its partners in `left`.
pub inline fn combine_entry(
  edit sums: Sums,
  entry: Factor,
  middle: Int,
  pairings: [Pairing],
  left: Tile,
  may_end: [u64],
) -> Int {
  require 0 <= middle < 64
  spec pages = may_end.size
  claim if left.lists_its_columns(pages) {
    has_grown(
      sums,
      old sums,
      may_end,
      (label, row) => pairings.sum(
        pairing => from_partners(label, row, pairing, left, middle, pages) * entry.value()
      ),
    )
  }

  var pairs = 0
  for done, pairing in pairings {
    invariant if left.lists_its_columns(pages) {
      has_grown(
        sums,
        old sums,
        may_end,
        (label, row) => pairings[..done].sum(
          each => from_partners(label, row, each, left, middle, pages) * entry.value()
        ),
      )
    }

    proof bits.one_bit(left.columns.get(pairing.partner) else 0, middle)
    if (left.columns[pairing.partner] & bits.bit_of(middle)) != 0 {
      pairs += combine(edit sums, entry, pairing, left, middle, may_end)
    }
  }

  pairs
}

// Combines an entry with the partners that end at this column of `left`, which has to have some.
inline fn combine(
  edit sums: Sums,
  entry: Factor,
  pairing: Pairing,
  left: Tile,
  column: Int,
  may_end: [u64],
) -> Int {
  claim if left.run_at(pairing.partner, column, may_end.size).rows != 0 {
    has_grown(
      sums,
      old sums,
      may_end,
      (label, row) => from_partners(label, row, pairing, left, column, may_end.size)
        * entry.value(),
    )
  }

  page = left.pages[column * may_end.size + bits.page_of(pairing.partner)]
  partners = left.run(page, bits.bit_of(pairing.partner))
  prove if left.run_at(pairing.partner, column, may_end.size).rows != 0 {
    partners == left.run_at(pairing.partner, column, may_end.size)
  }

  if bits.has(may_end, pairing.result) { sums.add_run(pairing.result, partners, left, entry) }
  partners.rows.count_ones()
}
