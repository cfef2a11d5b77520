// What the loops skip adds nothing.
part of pairs

proof fn skip_zeros(from: Int, to: Int, term: fn(Int) -> Int) {
  require 0 <= from <= to, every k in from..to { term(k) == 0 }
  decreases to
  claim range_list(0, to).sum(term) == range_list(0, from).sum(term)

  if from < to { skip_zeros(from, to - 1, term) }
}

proof fn next_middle(pairing: Pairing, left: Tile, right: Tile, run: Run, pages: Int, middle: Int) {
  require 0 <= middle < 64
  claim every label: Int, row: Int {
    from_pairing(label, row, pairing, left, right, run, pages, middle + 1)
      == from_pairing(label, row, pairing, left, right, run, pages, middle)
        + from_partners(label, row, pairing, left, middle, pages) * right.value_in(run, middle)
  }
}

proof fn skip_middles(
  pairing: Pairing,
  left: Tile,
  right: Tile,
  run: Run,
  pages: Int,
  from: Int,
  to: Int,
) {
  require 0 <= from <= to <= 64, left.lists_its_columns(pages)
  require every k in from..to {
    not has_bit(run.rows, k) or not has_bit(left.columns.get(pairing.partner) else 0, k)
  }

  claim every label: Int, row: Int {
    from_pairing(label, row, pairing, left, right, run, pages, to)
      == from_pairing(label, row, pairing, left, right, run, pages, from)
  } by {
    skip_zeros(
      from,
      to,
      middle => from_partners(label, row, pairing, left, middle, pages)
        * right.value_in(run, middle),
    )
  }
}

// A run makes nothing if it starts at no open column.
proof fn closed_run(left: Tile, right: Tile, run: Run, plan: Plan, last: Int) {
  require left.is_marked(plan), run.rows & left.open_columns == 0
  claim every label: Int, row: Int {
    from_run(label, row, plan.pairings_of(last), left, right, run, plan.pages) == 0
  } by {
    prove every pairing in plan.pairings_of(last) {
      from_pairing(label, row, pairing, left, right, run, plan.pages, 64) == 0
    } by {
      skip_middles(pairing, left, right, run, plan.pages, 0, 64)
    }
  }
}

proof fn empty_run(
  label: Int,
  row: Int,
  pairings: [Pairing],
  left: Tile,
  right: Tile,
  run: Run,
  pages: Int,
) {
  require run.rows == 0
  claim from_run(label, row, pairings, left, right, run, pages) == 0

  prove every pairing in pairings {
    from_pairing(label, row, pairing, left, right, run, pages, 64) == 0
  } by {
    skip_zeros(
      0,
      64,
      middle => from_partners(label, row, pairing, left, middle, pages)
        * right.value_in(run, middle),
    )
  }
}

proof fn next_label(left: Tile, right: Tile, column: Int, plan: Plan, last: Int) {
  require last >= 0
  claim every label: Int, row: Int {
    from_tiles(label, row, left, right, column, plan, last + 1)
      == from_tiles(label, row, left, right, column, plan, last) + from_run(
        label,
        row,
        plan.pairings_of(last),
        left,
        right,
        right.run_at(last, column, plan.pages),
        plan.pages,
      )
  }
}

proof fn skip_labels(
  left: Tile,
  right: Tile,
  column: Int,
  plan: Plan,
  index: Int,
  from: Int,
  to: Int,
) {
  require 0 <= from <= to <= 64,
    0 <= index < plan.pages,
    0 <= column < 64,
    column * plan.pages + index < right.pages.size
  require every k in from..to {
    not has_bit(right.pages[column * plan.pages + index].labels, k)
      or not has_bit(plan.right_labels[index], k)
  }

  claim every label: Int, row: Int {
    from_tiles(label, row, left, right, column, plan, 64 * index + to)
      == from_tiles(label, row, left, right, column, plan, 64 * index + from)
  } by {
    prove every last in 64 * index + from..64 * index + to {
      from_run(
        label,
        row,
        plan.pairings_of(last),
        left,
        right,
        right.run_at(last, column, plan.pages),
        plan.pages,
      ) == 0
    } by {
      prove last / 64 == index and from <= last % 64 < to
      if bits.contains(plan.right_labels, last) {
        empty_run(
          label,
          row,
          plan.pairings_of(last),
          left,
          right,
          right.run_at(last, column, plan.pages),
          plan.pages,
        )
      }
    }
  }
}
