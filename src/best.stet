// A line's cheapest divisions.
//
// They're put in order once. Each is then parsed as a line that can only be divided in that way,
// which gives its readings and its cheapest tree, and can be done by any thread.
import big { Nat }
import ./chart { Chart, ChartView }
import ./filler { Filler }
import ./forest { Forest }
import ./lattice { Lattice }
import ./line { Line }
import ./priced { Priced }
import ./ranking { Ranking }

pub type Best { priced: Priced, ranking: Ranking }

// What's printed for a division. `tree` begins with a space.
pub data Analysis { words: List<u8>, cost: Int, readings: Nat, tree: List<u8> }

// The line has to have a reading.
pub fn Best.new(view: ChartView, wanted: Int, edit filler: Filler) -> Best {
  priced = Priced(view.line.lattice, view.language)
  (line, chart) = parse_copy(priced.lattice, view, edit filler)
  forest = Forest(ChartView { ..view, chart, line }, priced.words)
  Best { ranking: ranking.first_divisions(forest, wanted), priced }
}

pub fn Best.size(self) -> Int { @ranking.divisions.size }

// `view` is the one that the divisions were found in.
pub fn Best.analysis(self, index: Int, view: ChartView, edit filler: Filler) -> Analysis {
  division = @ranking.divisions[index]
  alone = @priced.along(@ranking.routes.arcs(division.route))
  (line, chart) = parse_copy(alone.lattice, view, edit filler)
  forest = Forest(ChartView { ..view, chart, line }, alone.words)
  if forest.least_cost() != division.price.cost {
    panic("a division is ranked by its cheapest reading")
  }

  var tree = List<u8>()
  forest.add_tree(edit tree)
  readings = chart.readings(line, view.language.plan)
  Analysis { words: alone.words.text, cost: division.price.cost, readings, tree }
}

// Parses the line's priced lattice, or one path through it. If that has as many arcs as the line's
// own lattice, none was copied or left out, so it has the same chart.
fn parse_copy(take lattice: Lattice, view: ChartView, edit filler: Filler) -> (Line, Chart) {
  line = Line(lattice, view.language.plan, view.line.block_size)
  if line.lattice.arcs.size == view.line.lattice.arcs.size { return (line, view.chart) }

  chart = Chart.filled_by_agenda(line, view.language.plan, edit filler)
  (line, chart)
}
