// The chart: what has been recognized over each stretch of the line, in tiles.
//
// Entries of two tiles can combine if one tile ends in the block where the other starts. So the
// chart has a junction for each block, and a tile is filed at the junctions of both its ends.
import big { Nat }
import ./agenda { Stretch }
import ./filler { Filler, Inputs, Meeting }
import ./grammar { Side }
import ./language { Language }
import ./line { Line }
import ./open_chart { OpenChart }
import ./plan { Plan }
import ./tile { Tile }

// `within` lies within the junction's block. The lists have the tiles that span several blocks,
// narrowest first. `met` has all the meetings that `file` has returned.
pub type Junction {
  pub readonly within: Frozen<Tile>,
  starting: List<Frozen<Tile>> = [],
  ending: List<Frozen<Tile>> = [],
  met: ProofOnly<List<Meeting>> = proof_only([]),
}
  // Each two tiles here have met exactly once if they may have partners, and otherwise never.
  // `tile.partners_may_meet` shows that those that do have partners are among them.
  claim every meeting: Meeting {
    @met.count_of(meeting)
      == if meeting.left.may_meet(meeting.right.value) {
        @ending.count_of(meeting.left) * @starting.count_of(meeting.right)
      } else {
        0
      }
  }

pub fn Junction.new(take within: Frozen<Tile>) -> Junction {
  claim result.starting.is_empty() and result.ending.is_empty() and result.met.is_empty()

  Junction { within }
}

// Files a tile that starts or ends here, and returns its meetings with those that were here before
// it. These are one step, so of any two partners just the second to arrive is told of the other.
pub fn Junction.file(edit self, side: Side, tile: Frozen<Tile>) -> List<Meeting> {
  // The new tile meets all that had been filed on the other side and may have partners for it.
  claim if side is :start {
    every left in old @ending {
      not left.may_meet(tile.value) or result.has(Meeting { left, right: tile })
    }
  } else {
    every right in old @starting {
      not tile.may_meet(right.value) or result.has(Meeting { left: tile, right })
    }
  }

  // It's filed once itself, so later tiles will meet it.
  claim @starting == old @starting + if side is :start { [tile] } else { [] }
  claim @ending == old @ending + if side is :end { [tile] } else { [] }
  claim @met == old @met + result and @within == old @within

  var meetings = List<Meeting>()
  match side {
    :start => {
      for done, left in @ending {
        invariant every each in @ending[..done] {
          not each.may_meet(tile.value) or meetings.has(Meeting { left: each, right: tile })
        }

        invariant every each: Meeting {
          meetings.count_of(each)
            == if each.right == tile and each.left.may_meet(tile.value) {
              @ending[..done].count_of(each.left)
            } else {
              0
            }
        }

        if left.may_meet(tile.value) { meetings.push(Meeting { left, right: tile }) }
      }

      @starting.push(tile)
    }
    :end => {
      for done, right in @starting {
        invariant every each: Meeting {
          meetings.count_of(each)
            == if each.left == tile and tile.may_meet(each.right.value) {
              @starting[..done].count_of(each.right)
            } else {
              0
            }
        }

        if tile.may_meet(right.value) { meetings.push(Meeting { left: tile, right }) }
      }

      @ending.push(tile)
    }
  }

  @met = proof_only(@met + meetings)
  meetings
}

pub data Chart { junctions: List<Junction> }

// All that's needed to read trees out of a line's full chart.
pub data ChartView { chart: read Chart, line: read Line, language: read Language }

// A chart that one thread is filling. `found` has the meetings at all its junctions.
type Unshared { junctions: List<Junction>, found: List<Meeting> = [] }
  claim every meeting: Meeting { @found.count_of(meeting) == times_met(@junctions, meeting) }

spec fn times_met(junctions: [Junction], meeting: Meeting) -> Int {
  junctions.sum(junction => junction.met.count_of(meeting))
}

// Begins a chart with the tiles that lie within one block.
fn Unshared.new(line: Line, plan: Plan, edit filler: Filler) -> Unshared {
  var junctions = List<Junction>()
  for start in 0..line.block_count() {
    junctions.push(Junction(Frozen.of(filler.fill(line, plan, Stretch { start, width: 1 }, none))))
  }

  Unshared { junctions }
}

fn Unshared.file(edit self, tile: Frozen<Tile>) {
  // A tile is filed once at each of its ends, and nowhere else.
  claim @junctions.size == old @junctions.size
  claim every block, had in old @junctions {
    @junctions[block].starting
        == had.starting + (if block == tile.blocks.start { [tile] } else { [] })
      and @junctions[block].ending
        == had.ending + (if block == tile.blocks.last() { [tile] } else { [] })
  }

  @found.append(@junctions[tile.blocks.last()].file(:end, tile))
  @found.append(@junctions[tile.blocks.start].file(:start, tile))
}

fn Unshared.inputs(self, blocks: Stretch) -> Inputs {
  // A tile is made from just the meetings that span its blocks, each as often as it took place.
  claim every meeting: Meeting {
    result.meetings.count_of(meeting)
      == if meeting.spans(blocks) { times_met(@junctions, meeting) } else { 0 }
  }

  @inputs_with(blocks, @found.filter(meeting => meeting.blocks() == blocks))
}

fn Unshared.inputs_with(self, blocks: Stretch, take meetings: List<Meeting>) -> Inputs {
  Inputs {
    first: @junctions[blocks.start].within,
    last: @junctions[blocks.last()].within,
    meetings,
  }
}

// Fills the chart of a line that's too short to be worth sharing out. It has so few tiles that
// they can all be filled, with no agenda.
pub fn Chart.filled_alone(line: Line, plan: Plan, edit filler: Filler) -> Chart {
  // A tile that spans several blocks is filled from its meetings, and filed once.
  claim before Filler.fill(_, _, _, stretch, given) {
    stretch.width == 1
      or (last Unshared.inputs(_, asked) returned found
        and asked == stretch
        and given is some(all)
        and all.meetings == found.meetings)
  }

  claim before Unshared.file(_, tile) { last Filler.fill returned filled and filled == tile.value }
  claim if succeeds { Unshared.file.calls.size == Unshared.inputs.calls.size }

  var chart = Unshared(line, plan, edit filler)
  for width in 2..=line.block_count() {
    for start in 0..=line.block_count() - width {
      blocks = Stretch { start, width }
      chart.file(Frozen.of(filler.fill(line, plan, blocks, chart.inputs(blocks))))
    }
  }

  Chart { junctions: chart.junctions }
}

// Fills the chart of a line of any length on one thread. Nearly all of a long line's tiles are
// empty, so this only fills those that have a word or a meeting.
pub fn Chart.filled_by_agenda(line: Line, plan: Plan, edit filler: Filler) -> Chart {
  var chart = Unshared(line, plan, edit filler)
  var open = OpenChart(line.tiles_with_words().filter(blocks => blocks.width > 1), threads: 1)
  while open.next() is some(orders) {
    handed_in = chart.found.size
    for order in take orders {
      blocks = order.blocks
      tile = filler.fill(line, plan, blocks, chart.inputs_with(blocks, take order.meetings))
      if not tile.is_blank() { chart.file(Frozen.of(tile)) }
    }

    open.finish(chart.found[handed_in..])
  }

  Chart { junctions: chart.junctions }
}

pub fn Chart.within(self, block: Int) -> read Frozen<Tile> { @junctions[block].within }

pub fn Chart.tile(self, blocks: Stretch) -> read Frozen<Tile>? {
  if blocks.width == 1 { return @within(blocks.start) }
  with_width(@junctions[blocks.last()].ending, blocks.width)
}

fn with_width(tiles: [Frozen<Tile>], width: Int) -> read Frozen<Tile>? {
  claim if result is some(tile) { tile.blocks.width == width }

  found = try tiles.get(narrower(tiles, width))
  if found.blocks.width == width { found } else { none }
}

fn narrower(tiles: [Frozen<Tile>], width: Int) -> Int {
  tiles.partition_point(tile => tile.blocks.width < width)
}

// Tries each two tiles that can hold the halves of an entry of `own`, in order of where they meet,
// until `found` returns true.
pub inline fn Chart.any_halves(self, own: Tile, found: fn(Tile, Tile) -> Bool) -> Bool {
  blocks = own.blocks
  if blocks.width == 1 { return found(own, own) }
  found(@within(blocks.start).value, own)
    or @any_meeting(blocks, (left, right) => found(left.value, right.value))
    or found(own, @within(blocks.last()).value)
}

// Tries each two tiles that together span these blocks and may meet inside them, in order of where
// they meet, until `found` returns true.
fn Chart.any_meeting(self, blocks: Stretch, found: fn(Frozen<Tile>, Frozen<Tile>) -> Bool) -> Bool {
  (starting, ending) = (@junctions[blocks.start].starting[..], @junctions[blocks.last()].ending[..])
  lefts = starting[..narrower(starting, blocks.width)]
  rights = ending[..narrower(ending, blocks.width)]

  // A text's first or last block can have a tile for each other block, so this goes through the
  // shorter list.
  if lefts.size <= rights.size {
    for left in lefts {
      right = with_width(rights, blocks.width + 1 - left.blocks.width) else continue
      if left.may_meet(right.value) and found(left, right) { return true }
    }
  } else {
    for right in reverse rights {
      left = with_width(lefts, blocks.width + 1 - right.blocks.width) else continue
      if left.may_meet(right.value) and found(left, right) { return true }
    }
  }

  false
}

// Returns how many readings the whole line has.
pub fn Chart.readings(self, line: Line, plan: Plan) -> Nat {
  // It's the count of the whole line's entry for the start category, however that's stored.
  claim if @tile(Stretch { start: 0, width: line.block_count() }) is some(own)
      and own.find(plan.start, 0, line.lattice.last_vertex() % line.block_size, plan.pages)
        is some(entry) {
    result.value() == tile.value_of(own.counts[entry], own.limbs)
  } else {
    result.value() == 0
  }

  whole = @tile(Stretch { start: 0, width: line.block_count() }) else return Nat.zero()
  column = line.lattice.last_vertex() % line.block_size
  index = whole.find(plan.start, 0, column, plan.pages) else return Nat.zero()
  Nat.from_limbs(whole.number(index))
}

pub fn Chart.entry_count(self) -> Int { @total(tile => tile.counts.size) }

// How many pairs of entries were combined to make the chart.
pub fn Chart.pair_count(self) -> Int { @total(tile => tile.pairs) }

fn Chart.total(self, of: fn(Tile) -> Int) -> Int {
  var total = 0
  @each_tile(tile => { total += of(tile) })
  total
}

pub fn Chart.each_tile(self, visit: fn(Tile)) {
  for junction in @junctions {
    visit(junction.within.value)
    for tile in junction.ending { visit(tile.value) }
  }
}
