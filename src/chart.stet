// The chart: what has been recognized over each stretch of the line, in tiles.
//
// Entries of two tiles can combine if one tile ends in the block where the other starts. So the
// chart has a junction for each block, and a tile is filed at the junctions of both its ends.
import big { Nat }
import ./agenda { Stretch }
import ./filler { Filler, Meeting, Sources }
import ./grammar { Side }
import ./line { Line }
import ./plan { Plan }
import ./tile { Tile }

// `within` lies within the junction's block. The lists have the tiles that span several blocks,
// narrowest first.
pub type Junction {
  pub readonly within: Frozen<Tile>,
  starting: List<Frozen<Tile>> = [],
  ending: List<Frozen<Tile>> = [],
}

pub fn Junction.new(take within: Frozen<Tile>) -> Junction { Junction { within } }

// Files a tile that starts or ends here, and returns its meetings with those that were here before
// it. These are one step, so of any two partners just the second to arrive is told of the other.
pub fn Junction.file(edit self, side: Side, tile: Frozen<Tile>) -> List<Meeting> {
  // The new tile meets all that had been filed on the other side and may have partners for it.
  claim if side is :start {
    every left in old @ending {
      not left.may_meet(tile.value) or result.has(Meeting { left, right: tile })
    }
  } else {
    every right in old @starting {
      not tile.may_meet(right.value) or result.has(Meeting { left: tile, right })
    }
  }

  var meetings = List<Meeting>()
  match side {
    :start => {
      for left in @ending {
        if left.may_meet(tile.value) { meetings.push(Meeting { left, right: tile }) }
      }

      @starting.push(tile)
    }
    :end => {
      for right in @starting {
        if tile.may_meet(right.value) { meetings.push(Meeting { left: tile, right }) }
      }

      @ending.push(tile)
    }
  }

  meetings
}

pub data Chart { junctions: List<Junction> }

// Fills the chart of a line that's too short to be worth sharing out.
pub fn Chart.filled_alone(line: Line, plan: Plan, edit filler: Filler) -> Chart {
  var chart = Chart { junctions: [] }
  for start in 0..line.block_count() {
    within = Frozen.of(filler.fill(line, plan, Stretch { start, width: 1 }, none))
    chart.junctions.push(Junction { within })
  }

  for width in 2..=line.block_count() {
    for start in 0..=line.block_count() - width {
      blocks = Stretch { start, width }
      var meetings = List<Meeting>()
      _ = chart.any_meeting(blocks, (left, right) => {
        meetings.push(Meeting { left, right })
        false
      })

      sources = Sources { first: chart.within(start), last: chart.within(blocks.last()), meetings }
      tile = Frozen.of(filler.fill(line, plan, blocks, sources))
      chart.junctions[start].starting.push(tile)
      chart.junctions[blocks.last()].ending.push(tile)
    }
  }

  chart
}

pub fn Chart.within(self, block: Int) -> read Frozen<Tile> { @junctions[block].within }

pub fn Chart.tile(self, blocks: Stretch) -> read Frozen<Tile>? {
  if blocks.width == 1 { return @within(blocks.start) }
  with_width(@junctions[blocks.last()].ending, blocks.width)
}

fn with_width(tiles: [Frozen<Tile>], width: Int) -> read Frozen<Tile>? {
  found = try tiles.get(narrower(tiles, width))
  if found.blocks.width == width { found } else { none }
}

fn narrower(tiles: [Frozen<Tile>], width: Int) -> Int {
  tiles.partition_point(tile => tile.blocks.width < width)
}

// Tries each two tiles that together span these blocks and may meet inside them, in order of where
// they meet, until `found` returns true.
pub fn Chart.any_meeting(
  self,
  blocks: Stretch,
  found: fn(Frozen<Tile>, Frozen<Tile>) -> Bool,
) -> Bool {
  (starting, ending) = (@junctions[blocks.start].starting[..], @junctions[blocks.last()].ending[..])
  lefts = starting[..narrower(starting, blocks.width)]
  rights = ending[..narrower(ending, blocks.width)]

  // A text's first or last block can have a tile for each other block, so this goes through the
  // shorter list.
  if lefts.size <= rights.size {
    for left in lefts {
      right = with_width(rights, blocks.width + 1 - left.blocks.width) else continue
      if left.may_meet(right.value) and found(left, right) { return true }
    }
  } else {
    for right in reverse rights {
      left = with_width(lefts, blocks.width + 1 - right.blocks.width) else continue
      if left.may_meet(right.value) and found(left, right) { return true }
    }
  }

  false
}

// Returns how many readings the whole line has.
pub fn Chart.readings(self, line: Line, plan: Plan) -> Nat {
  whole = @tile(Stretch { start: 0, width: line.block_count() }) else return Nat.zero()
  column = line.lattice.last_vertex() % line.block_size
  index = whole.find(plan.start, 0, column, plan.pages) else return Nat.zero()
  Nat.from_limbs(whole.number(index))
}

pub fn Chart.entry_count(self) -> Int { @total(tile => tile.counts.size) }

// How many pairs of entries were combined to make the chart.
pub fn Chart.pair_count(self) -> Int { @total(tile => tile.pairs) }

fn Chart.total(self, of: fn(Tile) -> Int) -> Int {
  var total = 0
  for block, junction in @junctions {
    total += of(@within(block).value) + junction.ending.sum(tile => of(tile.value))
  }

  total
}
