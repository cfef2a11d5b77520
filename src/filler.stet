// Fills one tile of the chart from the narrower ones, on one thread.
//
// It goes a column at a time. A pair that makes an entry there meets at some vertex between the
// entry's ends. If that's after the tile's first block, the right partner is in a finished tile. If
// it's in the first block, the right partner is in this column, at a later row. So the rows are
// finished from the last to the first, and each is whole by the time that it's reached.
import ./agenda { Stretch }
import ./bits
import ./line { Line }
import ./plan { Plan, Role }
import ./sums { Factor, Sums }
import ./tile { Page, Run, Tile }

// Two tiles, of which `left` ends in the block where `right` starts. Both span several blocks.
pub data Meeting { left: Frozen<Tile>, right: Frozen<Tile> }

// The blocks of the tile whose entries this meeting adds to.
pub fn Meeting.blocks(self) -> Stretch {
  Stretch { start: @left.blocks.start, width: @left.blocks.width + @right.blocks.width - 1 }
}

// What a tile that spans several blocks is made from. `first` and `last` are the tiles that lie
// within its first block and within its last.
pub data Sources { first: Frozen<Tile>, last: Frozen<Tile>, meetings: List<Meeting> }

// A word that starts at this row, linked to the one before it that ends at the same column.
data Word { row: u32, categories: u32, next: u32 }

data Found { count: u64, label: u32, row: u32 }

const no_word = u32.max_value()

// Holds the lists that filling needs, so that many tiles can use the same ones.
pub type Filler {
  sums: Sums,
  tile: Tile = Tile {},
  words: List<Word> = [],
  last_words: [u32; 64] = [no_word; 64],  // by column
  found: List<Found> = [],                // the entries of this column
  rows_of: List<u64>,                     // the same, by label
  labels: List<u64>,                      // the set of labels in this column
  earlier_labels: List<u64>,              // and in those before it
  left_labels: List<u64>,                 // the set of those that can have a partner after them
  right_labels: List<u64>,
  places: List<u32>,  // where in the tile each label's next count goes
}

pub fn Filler.new(plan: Plan) -> Filler {
  empty = List<u64>.filled(plan.pages, 0)
  var left_labels = copy empty, right_labels = copy empty
  for label, role in plan.roles {
    if not role.followers.is_empty() { bits.add(edit left_labels, label) }
    if role.partners.labels != 0 { bits.add(edit right_labels, label) }
  }

  Filler {
    sums: Sums(plan),
    rows_of: List.filled(64 * plan.pages, u64(0)),
    labels: empty,
    earlier_labels: empty,
    left_labels,
    right_labels,
    places: List.filled(64 * plan.pages, u32(0)),
  }
}

// `sources` is none just if the tile lies within one block.
pub fn Filler.fill(edit self, line: Line, plan: Plan, blocks: Stretch, sources: Sources?) -> Tile {
  require (sources is none) == (blocks.width == 1)

  @begin(line, plan, blocks)
  @fill_columns(line, plan, sources)
  copy @tile
}

fn Filler.begin(edit self, line: Line, plan: Plan, blocks: Stretch) {
  @tile.pages.clear()
  @tile.runs.clear()
  @tile.counts.clear()
  @tile.limbs.clear()
  @tile.awaited.clear()
  @tile.awaited.grow_by(plan.pages, 0)
  (@tile.blocks, @tile.open_rows, @tile.open_columns, @tile.pairs) = (blocks, 0, 0, 0)
  @earlier_labels.fill(0)

  @words.clear()
  @last_words.fill(no_word)
  (first_row, first_column) = (line.first_vertex(blocks.start), line.first_vertex(blocks.last()))
  for vertex in first_row..line.end_vertex(blocks.start) {
    for arc in line.lattice.leaving(vertex) {
      column = arc.to - first_column
      if not (0 <= column < line.block_size) { continue }
      next = replace(edit @last_words[column], u32(@words.size))
      @words.push(Word { row: u32(vertex - first_row), categories: arc.categories, next })
    }
  }
}

// Most grammars have one page of labels, and this makes a copy of the code for them.
simd fn Filler.fill_columns(edit self, line: Line, plan: Plan, sources: Sources?) {
  if plan.pages == 1 {
    @fill_paged(line, plan, sources, 1)
  } else {
    @fill_paged(line, plan, sources, plan.pages)
  }
}

inline fn Filler.fill_paged(edit self, line: Line, plan: Plan, sources: Sources?, pages: Int) {
  blocks = @tile.blocks
  may_start = line.may_start[line.first_vertex(blocks.start) * pages..]
  first_column = line.first_vertex(blocks.last())
  for column in 0..line.end_vertex(blocks.last()) - first_column {
    may_end = line.may_end.chunk(first_column + column, pages)
    var next = @last_words[column]
    while next != no_word {
      word = @words[next]
      for page in 0..pages {
        allowed = may_start[word.row * pages + page] & may_end[page]
        @sums.add_word(
          word.row,
          page,
          plan.word_labels[word.categories * pages + page] & allowed,
          pages,
        )
      }

      next = word.next
    }

    if sources is some(known) {
      for meeting in known.meetings {
        combine_tiles(edit @sums, meeting.left.value, meeting.right.value, column, plan)
      }

      combine_tiles(edit @sums, @tile, known.last.value, column, plan)
    }

    while @sums.rows != 0 {
      row = @sums.take_row()
      first_found = @found.size
      for page in 0..pages {
        @finish_page(row, page, may_start[row * pages + page] & may_end[page], plan, pages)
      }

      left = if sources is some(known) { known.first.value } else { @tile }
      for found in @found[first_found..] {
        entry = Factor { count: found.count, tile: @tile }
        meet(edit @sums, entry, plan.roles[found.label], left, row, plan, pages)
      }
    }

    @end_column(plan, pages)
  }
}

// Makes the entries of a row that have this page's labels, and adds each to the categories that it
// completes. A category ranks above its bodies, so its count is whole by the time that it's
// reached.
inline fn Filler.finish_page(edit self, row: Int, page: Int, allowed: u64, plan: Plan, pages: Int) {
  var labels = @sums.take_labels(row, page, pages)
  while labels != 0 {
    bit = bits.lowest(labels)
    label = 64 * page + labels.trailing_zeros()
    labels ^= bit
    if (bit & allowed) == 0 {
      @sums.drop_counts(row, page, bit, pages)
      continue
    }

    count = @sums.take_count(row, label, edit @tile, pages)
    @found.push(Found { count, label: u32(label), row: u32(row) })
    @rows_of[label] |= bits.bit_of(row)
    @labels[page] |= bit

    role = plan.roles[label]
    parent_bit = role.parent_bit & allowed
    labels |= parent_bit
    passed_on = count & (0 -% u64(parent_bit != 0))
    @sums.add(row, role.parent, Factor { count: passed_on, tile: @tile }, pages)
    if role.has_more {
      for parent in role.more_parents {
        @sums.add(row, parent, Factor { count, tile: @tile }, pages)
        @sums.list(row, parent, pages)
      }

      labels |= @sums.take_labels(row, page, pages)
    }
  }
}

// Combines an entry with all its partners in one column of `left`.
inline fn meet(
  edit sums: Sums,
  entry: Factor,
  role: Role,
  left: Tile,
  column: Int,
  plan: Plan,
  pages: Int,
) {
  first_page = column * pages
  sums.combine(entry, role.partners, left, left.pages[first_page + role.partners.page], plan, pages)
  if pages > 1 and role.has_more {
    for partners in role.more_partners {
      sums.combine(entry, partners, left, left.pages[first_page + partners.page], plan, pages)
    }
  }
}

// Combines each entry in one column of `right` with all its partners in `left`.
simd fn combine_tiles(edit sums: Sums, left: Tile, right: Tile, column: Int, plan: Plan) {
  for index, page in right.pages.chunk(column, plan.pages) {
    if (left.open_columns >> page.first_row) == 0 { continue }
    var labels = page.labels & left.awaited[index]
    while labels != 0 {
      role = plan.roles[64 * index + labels.trailing_zeros()]
      run = right.run(page, bits.lowest(labels))
      labels = bits.without_lowest(labels)
      var rows = run.rows & left.open_columns
      while rows != 0 {
        count = right.counts[run.first + bits.rank(run.rows, bits.lowest(rows))]
        meet(
          edit sums,
          Factor { count, tile: right },
          role,
          left,
          rows.trailing_zeros(),
          plan,
          plan.pages,
        )
        rows = bits.without_lowest(rows)
      }
    }
  }
}

// Moves the column's entries into the tile, in order of label and then of row.
inline fn Filler.end_column(edit self, plan: Plan, pages: Int) {
  column = @tile.pages.size / pages
  var place = @tile.counts.size
  for page in 0..pages {
    labels = replace(edit @labels[page], 0)
    first = u32(@tile.runs.size)
    var rest = labels, right_rows: u64 = 0
    while rest != 0 {
      label = 64 * page + rest.trailing_zeros()
      rows = replace(edit @rows_of[label], 0)
      @tile.runs.push(Run { rows, first: u32(place) })
      place += rows.count_ones()
      @places[label] = u32(place)
      right_rows |= if (@right_labels[page] & bits.lowest(rest)) != 0 { rows } else { 0 }
      rest = bits.without_lowest(rest)
    }

    @tile.pages.push(Page { labels, first, first_row: u32(min(right_rows.trailing_zeros(), 63)) })
    @tile.open_rows |= right_rows
    @tile.open_columns |= u64((labels & @left_labels[page]) != 0) << column
    var fresh = labels & @left_labels[page] & ~@earlier_labels[page]
    @earlier_labels[page] |= labels
    while fresh != 0 {
      for follower in plan.roles[64 * page + fresh.trailing_zeros()].followers {
        bits.add(edit @tile.awaited, follower)
      }

      fresh = bits.without_lowest(fresh)
    }
  }

  @tile.counts.grow_to(place, 0)
  for found in @found {
    @places[found.label] -= 1
    @tile.counts[@places[found.label]] = found.count
  }

  @found.clear()
  @tile.pairs += @sums.end_column()
}
