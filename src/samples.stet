// Reads sample analyses out of a finished chart.
//
// The readings of a line are numbered in an order that depends only on the chart's counts, and not
// on which thread made an entry. Any one can be found from its number without listing the others.
import big { Nat }
import ./agenda { Stretch }
import ./chart { Chart }
import ./grammar { Label }
import ./language { Language }
import ./lattice { Arc, Lattice }

// `words` has each word and the join after it, and `tree` is bracketed, as in
// `[S [N rāmaḥ] [V gacchati]]`.
pub data Reading { words: List<(Text, Int)>, tree: Text }

// One of the ways to read a stretch as a label. `number` is below that entry's count.
data Goal { label: Label, stretch: Stretch, number: Nat }

type Step = explain(Goal) | close_bracket
type Choice = word(Arc) | body(Goal)

// Calls `visit` with `wanted` numbers that are spread evenly below `count`, or with all of them if
// there are fewer. Readings with close numbers differ in little, so the first few would be dull.
pub fn each_spread<E>(count: Nat, wanted: Size, visit: fn(Int, Nat) fails E) {
  parts = if count.to_u64() is some(few) and few < wanted { Int(few) } else { wanted }
  for index in 0..parts {
    scaled = count.mul(Nat.from_u64(u64(index)))
    share = scaled.div_rem(Nat.from_u64(u64(parts))) else panic("the loop only runs if parts > 0")
    visit(index, share.quotient)
  }
}

// Returns the reading of the whole line that has this number, which is below their count.
pub fn reading(chart: Chart, lattice: Lattice, language: Language, number: Nat) -> Reading {
  whole = Goal {
    label: language.grammar.start,
    stretch: Stretch { start: 0, width: lattice.last_vertex() },
    number,
  }

  // A tree can be as deep as its line is long, which is too deep for recursion.
  var steps: List<Step> = [:explain(whole)], words = List<(Text, Int)>(), tree = ""
  while steps.pop() is some(step) {
    :explain(goal) = step else {
      tree.add("]")
      continue
    }

    match language.grammar.symbols[goal.label].shape {
      :category(name) => {
        tree.add(if tree.is_empty() { "[{name}" } else { " [{name}" })
        steps.push(:close_bracket)
        match choose(chart, lattice, language, goal) {
          :word(arc) => {
            from = lattice.vertices[goal.stretch.start]
            form = lattice.form(from, arc, language.dictionary).utf8_lossy()
            tree.add(" {form}")
            words.push((form, arc.join))
          }
          :body(body) => steps.push(:explain(body))
        }
      }
      :sequence(first, last) => {
        (left, right) = split(chart, goal, first, last)
        steps.push(:explain(right))
        steps.push(:explain(left))
      }
    }
  }

  Reading { words, tree }
}

// A category's readings are its words, and then those of each of its rules.
fn choose(chart: Chart, lattice: Lattice, language: Language, goal: Goal) -> Choice {
  var number = goal.number
  for arc in lattice.leaving(goal.stretch.start) {
    if arc.to == goal.stretch.end()
        and language.dictionary.category_sets[arc.categories].has(goal.label) {
      number = number.checked_sub(Nat.from_u64(1)) else return :word(arc)
    }
  }

  for label in language.grammar.symbols[goal.label].bodies {
    number = number.checked_sub(chart.count(label, goal.stretch))
      else return :body(Goal { label, stretch: goal.stretch, number })
  }

  panic("a category's count is the sum of its words' and its rules'")
}

// A sequence's readings are in order of where its last category starts, earliest first.
fn split(chart: Chart, goal: Goal, first: Label, last: Label) -> (Goal, Goal) {
  whole = goal.stretch
  rights = chart.ending_at(whole.end(), last) else panic("a sequence ends with its last category")
  var number = goal.number
  for index in reverse 0..rights.narrower_than(whole.width) {
    left = Stretch { start: whole.start, width: whole.width - rights.width_at(index) }
    right = Stretch { start: left.end(), width: rights.width_at(index) }
    right_count = rights.count_at(index)
    number = number.checked_sub(chart.count(first, left).mul(right_count)) else {
      parts = number.div_rem(right_count) else panic("an entry has at least one reading")
      return (
        Goal { label: first, stretch: left, number: parts.quotient },
        Goal { label: last, stretch: right, number: parts.remainder },
      )
    }
  }

  panic("a sequence's count is the sum of its pairs'")
}
