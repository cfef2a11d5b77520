// Fills one tile of the chart from the narrower ones, on one thread.
//
// It goes a column at a time. A pair that makes an entry there meets at some vertex between the
// entry's ends. If that's after the tile's first block, the right partner is in a finished tile. If
// it's in the first block, the right partner is in this column. So the labels are finished in the
// plan's order, in which each comes after those that it can end with. Labels that can end with
// themselves or each other are first settled from the last row to the first.
import ./agenda { Stretch }
import ./arrivals { Arrivals }
import ./bits
import ./line { Line }
import ./pairs { combine_entry, combine_run, combine_tiles, from_tiles, has_grown }
import ./plan { Plan, Role }
import ./sums { Factor, Sums }
import ./tile { Page, Run, Tile }

// Two tiles, of which `left` ends in the block where `right` starts. Both span several blocks.
pub data Meeting { left: Frozen<Tile>, right: Frozen<Tile> }

// The blocks of the tile whose entries this meeting adds to.
pub fn Meeting.blocks(self) -> Stretch {
  claim @spans(result)

  Stretch { start: @left.blocks.start, width: @left.blocks.width + @right.blocks.width - 1 }
}

pub spec fn Meeting.spans(self, blocks: Stretch) -> Bool {
  blocks.start == @left.blocks.start
    and blocks.width == @left.blocks.width + @right.blocks.width - 1
}

// What a tile that spans several blocks is made from. `first` and `last` are the tiles that lie
// within its first block and within its last.
pub data Inputs { first: Frozen<Tile>, last: Frozen<Tile>, meetings: List<Meeting> }

// Holds the lists that filling needs, so that many tiles can use the same ones.
pub type Filler {
  sums: Sums,
  tile: Tile = Tile {},  // its counts have room to spare, after the first `entry_count`
  entry_count: Int = 0,
  words: Arrivals = Arrivals(64),  // from the rows to the columns
}

pub fn Filler.new(plan: Plan) -> Filler { Filler { sums: Sums(plan.roles.size) } }

// `inputs` is none just if the tile lies within one block.
pub fn Filler.fill(edit self, line: Line, plan: Plan, blocks: Stretch, inputs: Inputs?) -> Tile {
  require (inputs is none) == (blocks.width == 1)
  claim result.is_marked(plan) and result.blocks == blocks

  @begin(line, plan, blocks)
  @fill_columns(line, plan, inputs)
  spec filled = @tile
  @tile.runs.push(Run { rows: 0, first: 0 })
  proof tile.keeps_runs(filled, @tile, plan)
  Tile {
    blocks,
    pages: @tile.pages,
    runs: @tile.runs,
    counts: copy @tile.counts[..@entry_count],
    limbs: @tile.limbs,
    columns: @tile.columns,
    open_rows: @tile.open_rows,
    open_columns: @tile.open_columns,
    pairs: @tile.pairs,
  }
}

simd fn Filler.begin(edit self, line: Line, plan: Plan, blocks: Stretch) {
  claim @tile.is_marked(plan) and @tile.blocks == blocks

  @tile.pages.clear()
  @tile.runs.clear()
  @tile.limbs.clear()
  @tile.columns.clear()
  @tile.columns.grow_by(plan.roles.size, 0)
  (@tile.blocks, @tile.open_rows, @tile.open_columns, @tile.pairs) = (blocks, 0, 0, 0)
  @entry_count = 0

  (first_row, end_row) = (line.first_vertex(blocks.start), line.end_vertex(blocks.start))
  for page in 0..plan.pages {
    var allowed = [u64(0); 64]
    for vertex in first_row..end_row {
      allowed[vertex - first_row] = line.may_start[vertex * plan.pages + page]
    }

    bits.transpose(edit allowed)
    @sums.allow(page, allowed)
  }

  @words.clear()
  first_column = line.first_vertex(blocks.last())
  for vertex in first_row..end_row {
    for arc in line.lattice.leaving(vertex) {
      column = arc.to - first_column
      if not (0 <= column < line.block_size) { continue }
      @words.add(u32(vertex - first_row), column, arc.categories)
    }
  }
}

simd fn Filler.fill_columns(edit self, line: Line, plan: Plan, inputs: Inputs?) {
  proved require @tile.is_marked(plan)
  claim @tile.is_marked(plan) and @tile.blocks == old @tile.blocks

  blocks = @tile.blocks
  may_start = line.may_start[line.first_vertex(blocks.start) * plan.pages..]
  first_column = line.first_vertex(blocks.last())
  for column in 0..line.end_vertex(blocks.last()) - first_column {
    invariant @tile.is_marked(plan) and @tile.blocks == blocks

    may_end = line.may_end.chunk(first_column + column, plan.pages)
    for page, allowed in may_end {
      var link = @words.at(column)
      while @words.follow(edit link) is some(word) {
        (row, labels) = (word.origin, plan.word_labels[word.categories * plan.pages + page])
        @sums.add_word(row, page, labels & allowed & may_start[row * plan.pages + page])
      }

      spec before = @tile
      @tile.pages.push(Page { labels: 0, first: 0 })
      proof tile.keeps_runs(before, @tile, plan)
    }

    if inputs is some(known) {
      @combine_finished(known, column, may_end, plan)
      @finish_column(column, known.first.value, may_end, plan)
    } else {
      @finish_column(column, none, may_end, plan)
    }
  }
}

// Combines the pairs whose right partners are in finished tiles.
simd fn Filler.combine_finished(
  edit self,
  inputs: Inputs,
  column: Int,
  may_end: [u64],
  plan: Plan,
) {
  spec labels = 64 * plan.pages
  proved require @tile.is_marked(plan)
  claim if every meeting in inputs.meetings { meeting.left.is_marked(plan) } {
    has_grown(
      @sums,
      old @sums,
      may_end,
      (label, row) => inputs.meetings.sum(
        meeting => from_tiles(
          label, row, meeting.left.value, meeting.right.value, column, plan, labels,
        )
      ) + from_tiles(label, row, old @tile, inputs.last.value, column, plan, labels),
    )
  }

  var pairs = 0
  for done, meeting in inputs.meetings {
    invariant if every each in inputs.meetings { each.left.is_marked(plan) } {
      has_grown(
        @sums,
        old @sums,
        may_end,
        (label, row) => inputs.meetings[..done].sum(
          each => from_tiles(label, row, each.left.value, each.right.value, column, plan, labels)
        ),
      )
    }

    (left, right) = (meeting.left.value, meeting.right.value)
    pairs += combine_tiles(edit @sums, left, right, column, may_end, plan)
  }

  pairs += combine_tiles(edit @sums, @tile, inputs.last.value, column, may_end, plan)
  @tile.pairs += pairs
}

// Moves each label's counts to the tile, and adds them to the later labels that they help to make.
// `first` is the tile within the first block, or none if that's this one.
inline fn Filler.finish_column(
  edit self,
  column: Int,
  first: read Tile?,
  may_end: [u64],
  plan: Plan,
) {
  proved require @tile.is_marked(plan)
  claim @tile.is_marked(plan) and @tile.blocks == old @tile.blocks

  var page = 0, settled = 0
  while page < plan.pages {
    invariant @tile.is_marked(plan) and @tile.blocks == old @tile.blocks

    waiting = @sums.labels[page]
    if waiting == 0 {
      page += 1
      continue
    }

    label = 64 * page + waiting.trailing_zeros()
    role = plan.roles[label]
    if role.circle_end > settled {
      @settle_circle(role.circle_start, role.circle_end, first, may_end, plan)
      (page, settled) = (bits.page_of(role.circle_start), role.circle_end)
      continue
    }

    if role.ends_with_itself { @settle_label(label, role, first, may_end) }
    if @tile.counts.size < @entry_count + 64 { @tile.counts.grow_by(1024, 0) }
    run = @sums.take_run(label, edit @tile, @entry_count)
    if run.rows == 0 { continue }

    @entry_count += run.rows.count_ones()
    @tile.add_run(label, column, run, plan)
    for parent in role.parents[role.circular_parents..] {
      if bits.has(may_end, parent) {
        @sums.add_run(parent, run, @tile, Factor { count: 1, tile: @tile })
      }
    }

    pairings = role.pairings[role.circular_pairings..]
    @tile.pairs += combine_run(edit @sums, run, @tile, pairings, first else @tile, may_end)
  }

  @sums.end_column()
}

// Applies the rules by which a label ends with itself.
inline fn Filler.settle_label(
  edit self,
  label: Int,
  role: Role,
  first: read Tile?,
  may_end: [u64],
) {
  pairings = role.pairings[..role.circular_pairings]
  var middles: u64 = 0
  for pairing in pairings { middles |= (first else @tile).columns[pairing.partner] }
  while (@sums.rows(label) & middles) != 0 {
    row = 63 - (@sums.rows(label) & middles).leading_zeros()
    middles &= bits.bit_of(row) - 1
    count = @sums.finish(label, row, edit @tile)
    @tile.pairs += combine_entry(
      edit @sums,
      Factor { count, tile: @tile },
      row,
      pairings,
      first else @tile,
      may_end,
    )
  }
}

// Applies the rules by which the labels from `start` up to `end` end with each other. They're in
// order of rank, so in each row a category's count is whole by the time that it's reached.
simd fn Filler.settle_circle(
  edit self,
  start: Int,
  end: Int,
  first: read Tile?,
  may_end: [u64],
  plan: Plan,
) {
  var unsettled = u64.max_value()
  loop {
    var rows: u64 = 0, next = start
    while bits.first_from(@sums.labels, next) is some(label) and label < end {
      (rows, next) = (rows | @sums.rows(label), label + 1)
    }

    if (rows & unsettled) == 0 { return }
    row = 63 - (rows & unsettled).leading_zeros()
    (unsettled, next) = (bits.bit_of(row) - 1, start)
    while bits.first_from(@sums.labels, next) is some(label) and label < end {
      next = label + 1
      if (@sums.rows(label) & bits.bit_of(row)) == 0 { continue }

      role = plan.roles[label]
      count = @sums.finish(label, row, edit @tile)
      for parent in role.parents[..role.circular_parents] {
        if bits.has(may_end, parent) { @sums.add_one(parent, row, Factor { count, tile: @tile }) }
      }

      pairings = role.pairings[..role.circular_pairings]
      @tile.pairs += combine_entry(
        edit @sums,
        Factor { count, tile: @tile },
        row,
        pairings,
        first else @tile,
        may_end,
      )
    }
  }
}
