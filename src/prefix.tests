import ./chart { Chart }
import ./filler { Filler }
import ./language
import ./lattice { Divider }
import ./line { Line }
import ./model { Ranked }
import ./priced { Priced }
import ./samples { Source }

// Tries each way to go on from the words in `text`, and returns the least of the model's prices
// for the divisions that begin with them.
fn Prefix.explore(edit self, text: Str, divisions: [Ranked]) -> Price? {
  (size, lattice) = (@size(), copy @forest.source.line.lattice)
  vertex = copy @vertices.last() else 0
  if vertex == lattice.last_vertex() {
    whole = try divisions.first_where(each => each.words == text)
    return Price { cost: whole.cost, words: whole.word_count }
  }

  var prices = List<Price>()
  for arc in lattice.vertices[vertex].first_arc..lattice.vertices[vertex].end_arc {
    promised = @price_with(arc)
    @push(arc)
    expect @explore(text + @forest.words.printed(arc).utf8_lossy(), divisions) == promised
    @truncate(size)
    if promised is some(price) { prices.push(price) }
  }

  prices.min()
}

test "each next word has the price of the model's best division that begins so" (seed: u32) {
  (costed, letters) = model.random_costed_case(seed)
  (word_list, joins, rules) = (costed.word_list(), costed.joining_rules(), costed.grammar_rules())
  supplied = language.read(word_list, joins, rules, seed % 2 == 0, keeps_costs: true)
  var divider = Divider(), filler = Filler(supplied.plan)
  Priced { lattice, words } = Priced(supplied.divide(letters, edit divider), supplied)
  line = Line(lattice, supplied.plan, 3)
  chart = Chart.filled_by_agenda(line, supplied.plan, edit filler)
  whole = Forest(Source { chart, line, language: supplied }, words)
  var prefix = Prefix(whole)
  expect prefix.explore("", costed.ranked(letters)) is not none
}
