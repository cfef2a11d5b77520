// A line's cheapest divisions.
//
// They're put in order once. Each is then parsed as a line that can only be divided in that way,
// which gives its readings and its cheapest tree, and can be done by any thread.
import big { Nat }
import ./chart { Chart }
import ./filler { Filler }
import ./forest { Forest }
import ./lattice { Lattice }
import ./line { Line }
import ./priced { Priced }
import ./ranking { Ranking }
import ./samples { Source }

pub type Best { priced: Priced, ranking: Ranking }

// What's printed for a division. `tree` begins with a space.
pub data Analysis { words: List<u8>, cost: Int, readings: Nat, tree: List<u8> }

// The line has to have a reading.
pub fn Best.new(source: Source, wanted: Int, edit filler: Filler) -> Best {
  priced = Priced(source.line.lattice, source.language)
  (line, chart) = parse_copy(priced.lattice, source, edit filler)
  forest = Forest(Source { ..source, chart, line }, priced.words)
  Best { ranking: ranking.first_divisions(forest, wanted), priced }
}

pub fn Best.size(self) -> Int { @ranking.divisions.size }

// `source` is the one that the divisions were found in.
pub fn Best.analysis(self, index: Int, source: Source, edit filler: Filler) -> Analysis {
  division = @ranking.divisions[index]
  alone = @priced.along(@ranking.routes.arcs(division.route))
  (line, chart) = parse_copy(alone.lattice, source, edit filler)
  forest = Forest(Source { ..source, chart, line }, alone.words)
  if forest.least_cost() != division.price.cost {
    panic("a division is ranked by its cheapest reading")
  }

  var tree = List<u8>()
  forest.add_tree(edit tree)
  readings = chart.readings(line, source.language.plan)
  Analysis { words: alone.words.text, cost: division.price.cost, readings, tree }
}

// Parses the line's priced lattice, or one path through it. If that has as many arcs as the line's
// own lattice, none was copied or left out, so it has the same chart.
fn parse_copy(take lattice: Lattice, source: Source, edit filler: Filler) -> (Line, Chart) {
  line = Line(lattice, source.language.plan, source.line.block_size)
  if line.lattice.arcs.size == source.line.lattice.arcs.size { return (line, source.chart) }

  chart = Chart.filled_by_agenda(line, source.language.plan, edit filler)
  (line, chart)
}
