// Reads a finished chart as the ways to make each entry, and finds what each costs at the least.
//
// A tree can be as deep as its line is long, which is too deep for recursion.
import ./agenda { Stretch }
import ./chart { ChartView }
import ./phrases
import ./priced { Words }
import ./splits { Splits }

// What divisions are put in order by, before their letters are looked at.
pub data Price { cost: Int, words: Int }

pub Price is Ordered

pub inline fn Price.plus(self, other: Price) -> Price {
  Price { cost: @cost + other.cost, words: @words + other.words }
}

pub inline fn Price.lower_to(edit self, other: Price) {
  if other < self { self = other }
}

// `number` is the entry's place among all of the chart's.
pub data Entry { number: Int, label: Int, start: Int, end: Int }

pub type Parts = word(arc: Int) | one(Entry) | two(Entry, Entry)

// A way to make an entry, and what it adds to the prices of its parts.
pub data Way { price: Price, parts: Parts }

// `firsts` has the number of each tile's first entry. `entries` has those that are part of a
// reading of the whole line, each after its parts. `least` has their prices, by their numbers.
pub type Forest {
  pub readonly view: ChartView,
  pub readonly words: read Words,
  firsts: Map<Stretch, Int>,
  pub readonly entries: List<Entry> = [],
  pub readonly least: List<Price>,
}

// The line has to have a reading, and `words` are those of its lattice.
pub fn Forest.new(view: ChartView, words: Words) -> Forest {
  var firsts = Map<Stretch, Int>(), count = 0
  view.chart.each_tile(tile => {
    firsts[tile.blocks] = count
    count += tile.counts.size
  })

  var forest = Forest {
    view,
    words,
    firsts,
    least: List.filled(count, Price { cost: 0, words: 0 }),
  }

  forest.price_all()
  forest
}

// The entry for the whole line.
pub fn Forest.root(self) -> Entry {
  @entry(@view.language.plan.start, 0, @view.line.lattice.last_vertex())
    else panic("the line has a reading")
}

pub inline fn Forest.entry(self, label: Int, start: Int, end: Int) -> Entry? {
  cell = @view.line.cell(start, end)
  own = try @view.chart.tile(cell.blocks)
  index = try own.find(label, cell.row, cell.column, @view.language.plan.pages)
  Entry { number: @firsts[cell.blocks] + index, label, start, end }
}

// Visits an entry's words, and then its rules in order, each by where its last part starts. A
// sequence that the plan keeps doesn't change which of a category's trees comes first.
pub inline fn Forest.each_way(self, entry: Entry, visit: fn(Way)) {
  (line, plan) = (@view.line, @view.language.plan)
  node = plan.nodes[entry.label]
  if node.has_words {
    from = line.lattice.vertices[entry.start]
    for index in from.first_arc..from.end_arc {
      arc = line.lattice.arcs[index]
      if arc.to == entry.end and plan.word_has(arc.categories, entry.label) {
        cost = @words.cost(index, node.label, @view.language)
        visit(Way { price: Price { cost, words: 1 }, parts: :word(index) })
      }
    }
  }

  if node.bodies.is_empty() { return }
  cell = line.cell(entry.start, entry.end)
  own = @view.chart.tile(cell.blocks) else panic("an entry is in the chart")
  for body in node.bodies {
    price = Price { cost: body.cost, words: 0 }
    first = body.first else {
      index = own.find(body.last, cell.row, cell.column, plan.pages) else continue
      part = Entry { ..entry, number: @firsts[cell.blocks] + index, label: body.last }
      visit(Way { price, parts: :one(part) })
      continue
    }

    _ = @view.chart.any_halves(own.value, (left, right) => {
      splits = Splits(cell, left, first, right, body.last, plan.pages)
      if splits.are_ruled_out() { return false }  // This saves looking the tiles up.

      (left_first, right_first) = (@firsts[left.blocks], @firsts[right.blocks])
      splits.any(split => {
        middle = line.first_vertex(right.blocks.start) + split.middle
        before = Entry { ..entry, number: left_first + split.left, label: first, end: middle }
        number = right_first + split.right
        after = Entry { ..entry, number, label: body.last, start: middle }
        visit(Way { price, parts: :two(before, after) })
        false
      })
    })
  }
}

// The least price of the readings that are made in this way.
inline fn Forest.price(self, way: Way) -> Price {
  match way.parts {
    :word(_) => way.price
    :one(part) => way.price.plus(@least[part.number])
    :two(before, after) => way.price.plus(@least[before.number]).plus(@least[after.number])
  }
}

fn Forest.is_priced(self, entry: Entry) -> Bool { @least[entry.number].words > 0 }

// An entry stays among the goals until all its parts have their prices.
simd fn Forest.price_all(edit self) {
  var goals: List<Entry> = [@root()]
  while goals.pop() is some(entry) {
    if @is_priced(entry) { continue }
    goals.push(entry)
    waiting = goals.size
    var least = Price { cost: Int.max_value(), words: 0 }
    @each_way(entry, way => {
      match way.parts {
        :word(_) => {}
        :one(part) => if not @is_priced(part) { goals.push(part) }
        :two(before, after) => {
          if not @is_priced(before) { goals.push(before) }
          if not @is_priced(after) { goals.push(after) }
        }
      }

      least.lower_to(@price(way))
    })

    if goals.size == waiting {
      @least[entry.number] = least
      @entries.push(entry)
      goals.pop()
    }
  }
}

// What the line's cheapest reading costs.
pub fn Forest.least_cost(self) -> Int { @least[@root().number].cost }

// Adds a space, and then the first of the line's cheapest trees.
pub fn Forest.add_tree(self, edit out: List<u8>) {
  language = @view.language

  // Each goal has the number of brackets to close after its last word.
  var goals: List<(Entry, Int)> = [(@root(), 0)]
  while goals.pop() is some((entry, outer)) {
    language.phrases.openings[entry.label].add_to(edit out)
    brackets = outer + Int(language.plan.nodes[entry.label].name is not none)
    match @cheapest_way(entry).parts {
      :word(arc) => {
        out.push(' ')
        out.extend(@words.form(arc))
        phrases.add_brackets(edit out, brackets)
      }
      :one(part) => goals.push((part, brackets))
      :two(before, after) => goals.extend([(after, brackets), (before, 0)])
    }
  }
}

fn Forest.cheapest_way(self, entry: Entry) -> Way {
  var found: Way? = none
  @each_way(entry, way => {
    if found is none and @price(way) == @least[entry.number] { found = way }
  })

  found else panic("an entry's price is that of one of its ways")
}
