import ./model { Ranked }
import ./setup { PricedChart }

// Tries each way to go on from the words in `text`, and returns the least of the model's prices
// for the divisions that begin with them.
fn Prefix.explore(edit self, text: Str, divisions: [Ranked]) -> Price? {
  (size, lattice) = (@size(), copy @forest.view.line.lattice)
  vertex = copy @vertices.last() else 0
  if vertex == lattice.last_vertex() {
    whole = try divisions.first_where(each => each.words == text)
    return Price { cost: whole.cost, words: whole.word_count }
  }

  var prices = List<Price>()
  for arc in lattice.vertices[vertex].first_arc..lattice.vertices[vertex].end_arc {
    promised = @price_with(arc)
    @push(arc)
    expect @explore(text + @forest.words.printed(arc).utf8_lossy(), divisions) == promised
    @truncate(size)
    if promised is some(price) { prices.push(price) }
  }

  prices.min()
}

test "each next word has the price of the model's best division that begins so" (seed: u32) {
  (costed, letters) = model.random_costed_case(seed)
  supplied = setup.read_with_costs(costed, keeps_sequences: seed % 2 == 0)
  chart = PricedChart(supplied, letters, 3)
  whole = chart.forest()
  var prefix = Prefix(whole)
  expect prefix.explore("", costed.ranked(letters)) is not none
}
