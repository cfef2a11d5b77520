// The steps from a language to a line's full chart, for the tests of the modules along the way.
import big { Nat }
import ./chart { Chart, ChartView }
import ./filler { Filler }
import ./forest { Forest }
import ./language { Language }
import ./lattice { Divider, Lattice }
import ./line { BlockSize, Line }
import ./model
import ./priced { Priced, Words }

// Has the program read one of the model's languages.
pub fn read(drawn: model.Language, keeps_sequences: Bool = false) -> Language {
  language.read(drawn.word_list(), drawn.joining_rules(), drawn.grammar_rules(), keeps_sequences)
}

pub fn read_with_costs(drawn: model.Costed, keeps_sequences: Bool) -> Language {
  (words, joins, rules) = (drawn.word_list(), drawn.joining_rules(), drawn.grammar_rules())
  language.read(words, joins, rules, keeps_sequences, keeps_costs: true)
}

pub fn divide(supplied: Language, letters: Str) -> Lattice {
  var divider = Divider()
  supplied.divide(letters, edit divider)
}

// A line's chart, filled in the way that a short line's is.
pub data Counted { language: read Language, line: Line, chart: Chart }

pub fn Counted.new(supplied: Language, letters: Str, block_size: BlockSize) -> Counted {
  var filler = Filler(supplied.plan)
  line = Line(divide(supplied, letters), supplied.plan, block_size)
  Counted { language: supplied, chart: Chart.filled_alone(line, supplied.plan, edit filler), line }
}

pub fn Counted.view(self) -> ChartView {
  ChartView { chart: @chart, line: @line, language: @language }
}

pub fn Counted.readings(self) -> Nat { @chart.readings(@line, @language.plan) }

// The chart of a line's priced lattice, filled in the way that it is for --best.
pub data PricedChart { counted: Counted, words: Words }

pub fn PricedChart.new(supplied: Language, letters: Str, block_size: BlockSize) -> PricedChart {
  var filler = Filler(supplied.plan)
  Priced { lattice, words } = Priced(divide(supplied, letters), supplied)
  line = Line(lattice, supplied.plan, block_size)
  chart = Chart.filled_by_agenda(line, supplied.plan, edit filler)
  PricedChart { counted: Counted { language: supplied, line, chart }, words }
}

// The line has to have a reading.
pub fn PricedChart.forest(self) -> Forest { Forest(@counted.view(), @words) }
