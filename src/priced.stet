// A lattice whose arcs know what they cost, and how they're printed.
//
// A join's cost depends on the words on both its sides, and a vertex doesn't tell which word led to
// it. So here a vertex has a copy for each way in which the words before it price those after it.
// Each division is still one path, and its joins cost the sum of its arcs' tolls.
import ./language { Language }
import ./lattice { Arc, Lattice }

// An arc's word, which leaves the vertex `from`. `senses` is its position among the language's.
// It's printed as the text from `start` to `end`, which has any change after `form_end`.
pub data PricedWord { from: u32, senses: u32, toll: u32, start: Int, form_end: Int, end: Int }

// Arcs are numbered in the order of the vertices that they leave, so those on a path are in order.
pub data Priced { lattice: Lattice, words: Words }

// The word on each arc.
pub type Words { pub readonly list: List<PricedWord> = [], pub readonly text: List<u8> = [] }

pub fn Words.form(self, arc: Int) -> [u8] { @text[@list[arc].start..@list[arc].form_end] }

// The arc's part of a line of words, as in `ca (a+i>e) `.
pub fn Words.printed(self, arc: Int) -> [u8] { @text[@list[arc].start..@list[arc].end] }

// What the arc adds to a reading in which its word has this category.
pub fn Words.cost(self, arc: Int, category: Int, language: Language) -> Int {
  word = @list[arc]
  sense = language.senses.value_at(word.senses).first_where(each => each.category == category)
    else panic("a word is only read in its own categories")
  sense.cost + word.toll
}

pub fn Priced.new(lattice: Lattice, language: Language) -> Priced {
  require language.has_costs

  var words = spelled_out(lattice, language)

  // The least that a join can cost is paid by the arc before it, and any surcharge by the one after
  // it. A copy of a vertex has a surcharge for each arc that leaves it, so most have just one copy.
  var copies = List.filled(lattice.vertices.size, List<List<u32>>())
  var copy_after = List.filled(lattice.arcs.size, 0)
  copies[0].push(List.filled(lattice.leaving(0).size, u32(0)))
  for index, arc in lattice.arcs {
    var surcharges = join_costs(lattice, index, words, language)
    least = surcharges.min() else 0
    for edit cost in surcharges { cost -= least }
    words.list[index].toll = least
    copy_after[index] = copies[arc.to].find(surcharges) else copies[arc.to].size
    _ = copies[arc.to].push_unique(surcharges)
  }

  var first_copies = List<Int>(), count = 0
  for each in copies {
    first_copies.push(count)
    count += each.size
  }

  var priced = Priced { lattice: lattice.emptied(), words: Words { text: words.text.take() } }
  for number, vertex in lattice.vertices {
    for surcharges in copies[number] {
      priced.lattice.add_vertex(vertex)
      for offset, surcharge in surcharges {
        index = vertex.first_arc + offset
        (arc, word) = (lattice.arcs[index], words.list[index])
        to = u32(first_copies[arc.to] + copy_after[index])
        priced.add(Arc { ..arc, to }, PricedWord { ..word, toll: word.toll + surcharge })
      }
    }
  }

  priced
}

// Returns the lattice's words, without their tolls.
fn spelled_out(lattice: Lattice, language: Language) -> Words {
  blank = PricedWord { from: 0, senses: 0, toll: 0, start: 0, form_end: 0, end: 0 }
  var words = Words { list: List.filled(lattice.arcs.size, blank) }
  for vertex in lattice.vertices {
    for index in vertex.first_arc..vertex.end_arc {
      (arc, start) = (lattice.arcs[index], words.text.size)
      form = lattice.form(vertex, arc, language.dictionary)
      senses = language.senses.position(form) else panic("the language has each word's costs")
      words.text.extend(form)
      if arc.to != lattice.last_vertex() {
        language.phrases.joins[arc.join].between.add_to(edit words.text)
      }

      (form_end, end) = (start + form.size, words.text.size)
      words.list[index] = PricedWord { ..blank, senses: u32(senses), start, form_end, end }
    }
  }

  words
}

// Returns what the join after an arc costs before each of the words that can follow it.
fn join_costs(lattice: Lattice, index: Int, words: Words, language: Language) -> List<u32> {
  arc = lattice.arcs[index]
  var costs = List<u32>()
  for next in lattice.vertices[arc.to].first_arc..lattice.vertices[arc.to].end_arc {
    cost = language.joins[arc.join].cost_between(words.form(index), words.form(next))
      else panic("a rule fits the words at each boundary")
    costs.push(u32(cost))
  }

  costs
}

// Returns the lattice that has only this path. Its text is the division's line of words.
pub fn Priced.along(self, path: [Int]) -> Priced {
  var alone = Priced { lattice: @lattice.emptied(), words: Words {} }
  for done, arc in path {
    (word, start) = (@words.list[arc], alone.words.text.size)
    alone.words.text.extend(@words.printed(arc))
    (form_end, end) = (start + @words.form(arc).size, alone.words.text.size)
    alone.lattice.add_vertex(@lattice.vertices[word.from])
    alone.add(
      Arc { ..@lattice.arcs[arc], to: u32(done + 1) },
      PricedWord { ..word, start, form_end, end },
    )
  }

  alone.lattice.add_vertex(@lattice.vertices[@lattice.last_vertex()])
  alone
}

// Adds an arc that leaves the latest vertex.
fn Priced.add(edit self, arc: Arc, word: PricedWord) {
  @lattice.add_arc(arc)
  @words.list.push(PricedWord { ..word, from: u32(@lattice.last_vertex()) })
}
