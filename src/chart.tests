import ./model
import ./setup { Counted }

type Rows = Int where 0 <= it <= 3

test "each two tiles that may have partners meet once, in whatever order they arrive" (
  arrivals: List<(Side, Rows)>,
) {
  var junction = Junction(Frozen.of(Tile {}))
  var filed = List<(Side, Frozen<Tile>)>()
  var met = List<(Int, Int)>()
  for index, (side, open) in arrivals {
    // A width stands for its tile.
    blocks = Stretch { start: 0, width: index + 2 }
    tile = Frozen.of(Tile { blocks, open_rows: u64(open), open_columns: u64(open) })
    for meeting in junction.file(side, tile) {
      met.push((meeting.left.blocks.width, meeting.right.blocks.width))
    }

    filed.push((side, tile))
  }

  var expected = List<(Int, Int)>()
  for (_, left) in filed.filter(each => each.0 is :end) {
    for (_, right) in filed.filter(each => each.0 is :start) {
      if (left.open_columns & right.open_rows) != 0 {
        expected.push((left.blocks.width, right.blocks.width))
      }
    }
  }

  expect met.sorted() == expected.sorted()
}

test "only tiles that span the blocks together are tried, when some widths have none" {
  var chart = Chart { junctions: List.filled_by(6, _ => Junction(Frozen.of(Tile {}))) }
  for (start, width) in [(0, 2), (0, 3), (3, 3), (2, 4), (0, 5), (0, 6)] {
    tile = Frozen.of(Tile { blocks: Stretch { start, width }, open_rows: 1, open_columns: 1 })
    _ = chart.junctions[start].file(:start, tile)
    _ = chart.junctions[start + width - 1].file(:end, tile)
  }

  var tried = List<(Int, Int)>()
  _ = chart.any_meeting(Stretch { start: 0, width: 6 }, (left, right) => {
    tried.push((left.blocks.width, right.blocks.width))
    false
  })

  expect tried == [(3, 4)]
  expect chart.tile(Stretch { start: 4, width: 2 }) is none
}

test "a chart that's filled by an agenda has the model's count, and every entry and pair" (
  seed: u32,
) {
  (drawn, letters) = model.random_case(seed)
  supplied = setup.read(drawn)
  alone = Counted(supplied, letters, 1 + seed % 3)
  var filler = Filler(supplied.plan)
  chart = Chart.filled_by_agenda(alone.line, supplied.plan, edit filler)
  expect chart.readings(alone.line, supplied.plan).decimal() == "{drawn.readings(letters).size}"
  expect chart.entry_count() == alone.chart.entry_count()
  expect chart.pair_count() == alone.chart.pair_count()
}
