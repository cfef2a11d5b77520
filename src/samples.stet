// Reads sample analyses out of a finished chart.
//
// The readings of a line are numbered in an order that depends only on the chart's counts, and not
// on which thread made an entry. Any one can be found from its number without listing the others.
// A category's readings are its words, and then those of each of its rules. Those of two parts are
// in order of where the second starts, then of the first's number, and then of the second's.
//
// A tree can be as deep as its line is long, which is too deep for recursion.
import big { Nat, limbs_value }
import ./agenda { Stretch }
import ./chart { ChartView }
import ./lattice { Arc, Vertex }
import ./limbs
import ./line { Cell }
import ./phrases
import ./plan { Body }
import ./splits { Splits }
import ./tile { Tile }

// How many samples a line gets.
pub fn how_many(count: Nat, wanted: Size) -> Int {
  claim result == min(count.value(), wanted)

  if count.to_u64() is some(few) and few < wanted { Int(few) } else { wanted }
}

// Returns one of `parts` numbers that are spread evenly below `count`. Readings with close numbers
// differ in little, so the first few would be dull.
pub fn spread(count: Nat, index: Int, parts: Int) -> List<u64> {
  require 0 <= index < parts
  claim limbs_value(result) == count.value() * index / parts and limbs.is_trimmed(result)

  var number = List<u64>()
  limbs.add_product(edit number, count.limbs, [u64(index)])
  _ = limbs.divide(edit number, [u64(parts)])
  number
}

// Each of a line's samples has a reading's number, and a later one has a higher number.
pub proof fn samples_differ(count: Nat, wanted: Size, earlier: Int, later: Int) {
  require 0 <= earlier <= later < how_many(count, wanted)

  spec parts = how_many(count, wanted)
  claim limbs_value(spread(count, later, parts)) < count.value()
  claim if earlier < later {
    limbs_value(spread(count, earlier, parts)) < limbs_value(spread(count, later, parts))
  }
}

// One of the ways to read a stretch as a label. `number` is below that entry's count, and
// `brackets` are to be closed after the last word.
data Goal { label: Int, start: Int, end: Int, number: List<u64>, brackets: Int }

// A goal within one block, whose number is small. Nearly all are.
data SmallGoal { label: Int, row: Int, column: Int, number: u64, brackets: Int }

// Holds the lists that sampling needs, so that many samples can use the same ones.
pub type Sampler {
  words: List<u8> = [],
  goals: List<Goal> = [],
  small_goals: List<SmallGoal> = [],
  product: List<u64> = [],
}

pub fn Sampler.new() -> Sampler { Sampler {} }

// Adds two lines for the reading of the whole line that has this number: its words, and then its
// tree, as in `[S [N rāmaḥ] [V gacchati]]`, after `indent` spaces.
pub fn Sampler.add(
  edit self,
  edit out: List<u8>,
  view: ChartView,
  take number: List<u64>,
  indent: Int,
) {
  require indent > 0

  // The tree is far longer than the words, so it's the one that's written in place. It begins with
  // a space of its own.
  start = out.size
  @words.clear()
  out.grow_by(indent - 1, ' ')
  (label, end) = (view.language.plan.start, view.line.lattice.last_vertex())
  @goals.push(Goal { label, start: 0, end, number, brackets: 0 })
  while @goals.pop() is some(goal) {
    block = view.line.block_of(goal.start)
    first = view.line.first_vertex(block)
    small = goal.number.first() else 0
    if goal.end < view.line.end_vertex(block) and goal.number.size <= 1 and small < tile.large {
      (row, column) = (goal.start - first, goal.end - first)
      whole = SmallGoal { label: goal.label, row, column, number: small, brackets: goal.brackets }
      @explain_within(edit out, whole, view.chart.within(block).value, first, view)
    } else {
      @explain(edit out, goal, view)
    }
  }

  out.push('\n')
  tree_size = out.size - start
  out.extend(@words)
  out.copy_items(start, start + @words.size, tree_size)
  out[start..start + @words.size].copy_from(@words)
}

// Takes one step: writes the goal's label, and then its word, or else adds its parts to the goals.
simd fn Sampler.explain(edit self, edit out: List<u8>, take goal: Goal, view: ChartView) {
  (line, plan) = (view.line, view.language.plan)
  Goal { label, start, end, .. } = goal
  var number = take goal.number
  node = plan.nodes[label]
  view.language.phrases.openings[label].add_to(edit out)
  brackets = goal.brackets + Int(node.name is not none)
  if node.has_words {
    for arc in line.lattice.leaving(start) {
      if arc.to == end
          and plan.word_has(arc.categories, label)
          and not limbs.subtract(edit number, [1]) {
        @add_word(edit out, line.lattice.vertices[start], arc, brackets, view)
        return
      }
    }
  }

  cell = line.cell(start, end)
  own = view.chart.tile(cell.blocks) else panic("a goal's entry is in the chart")
  for body in node.bodies {
    first = body.first else {
      index = own.find(body.last, cell.row, cell.column, plan.pages) else continue
      if limbs.subtract(edit number, own.number(index)) { continue }
      @goals.push(Goal { label: body.last, start, end, number, brackets })
      return
    }

    is_split = view.chart.any_halves(own.value, (left, right) => {
      Splits(cell, left, first, right, body.last, plan.pages).any(split => {
        (left_count, right_count) = (left.number(split.left), right.number(split.right))
        if limbs.subtract_product(edit number, left_count, right_count, edit @product) {
          return false
        }

        vertex = line.first_vertex(right.blocks.start) + split.middle
        remainder = limbs.divide(edit number, right_count)
        @goals.push(Goal { label: body.last, start: vertex, end, number: remainder, brackets })
        @goals.push(Goal { label: first, start, end: vertex, number: number.take(), brackets: 0 })
        true
      })
    })

    if is_split { return }
  }

  panic("a count is the sum of its words' and its rules'")
}

// Writes all of a small goal's tree. The tile's block begins at vertex `first_vertex`.
simd fn Sampler.explain_within(
  edit self,
  edit out: List<u8>,
  whole: SmallGoal,
  own: Tile,
  first_vertex: Int,
  view: ChartView,
) {
  (lattice, plan) = (view.line.lattice, view.language.plan)
  var goal = whole
  loop {
    node = plan.nodes[goal.label]
    view.language.phrases.openings[goal.label].add_to(edit out)
    goal.brackets += Int(node.name is not none)
    if node.has_words and goal.take_word(first_vertex, view) is some(arc) {
      @add_word(edit out, lattice.vertices[first_vertex + goal.row], arc, goal.brackets, view)
      goal = @small_goals.pop() else return
    } else {
      goal.take_body(node.bodies, own, plan.pages, edit @small_goals)
    }
  }
}

// Returns the word that has the goal's number, or else takes the words' readings off it.
inline fn SmallGoal.take_word(edit self, first_vertex: Int, view: ChartView) -> Arc? {
  for arc in view.line.lattice.leaving(first_vertex + @row) {
    if (arc.to == first_vertex + @column) & view.language.plan.word_has(arc.categories, @label) {
      if @number == 0 { return arc }
      @number -= 1
    }
  }

  none
}

// Becomes the first part of the body that has this number, and adds any second part to `later`.
// A large count is above any small number, so it needn't be looked up.
inline fn SmallGoal.take_body(
  edit self,
  bodies: [Body],
  own: Tile,
  pages: Int,
  edit later: List<SmallGoal>,
) {
  // With the width spelled out, the search doesn't have to test it.
  cell = Cell { blocks: Stretch { start: own.blocks.start, width: 1 }, row: @row, column: @column }
  for body in bodies {
    first = body.first else {
      count = own.counts[own.find(body.last, @row, @column, pages) else continue]
      if @number < count {
        @label = body.last
        return
      }

      @number -= count
      continue
    }

    is_split = Splits(cell, own, first, own, body.last, pages).any(split => {
      (left, right, middle) = (own.counts[split.left], own.counts[split.right], split.middle)
      if left.checked_mul(right) is some(count) and count <= @number {
        @number -= count
        return false
      }

      later.push(SmallGoal { ..self, label: body.last, row: middle, number: @number % right })
      self = SmallGoal {
        label: first,
        row: @row,
        column: middle,
        number: @number / right,
        brackets: 0,
      }

      true
    })

    if is_split { return }
  }

  panic("a count is the sum of its words' and its rules'")
}

// Adds a word to the tree, and to the line of words with the change that follows it.
inline fn Sampler.add_word(
  edit self,
  edit out: List<u8>,
  from: Vertex,
  arc: Arc,
  brackets: Int,
  view: ChartView,
) {
  (before, after) = (view.language.phrases.joins[from.join], view.language.phrases.joins[arc.join])
  (kept, kept_size) = (view.line.lattice.line[from.kept_start..], arc.kept_end - from.kept_start)
  before.lost_start.add_to(edit @words)
  phrases.add_start(edit @words, kept, kept_size)
  after.lost_end.add_to(edit @words)
  after.between.add_to(edit @words)

  out.push(' ')
  before.lost_start.add_to(edit out)
  phrases.add_start(edit out, kept, kept_size)
  after.lost_end.add_to(edit out)
  phrases.add_brackets(edit out, brackets)
}
