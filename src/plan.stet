// The grammar, laid out for filling a chart and for reading samples out of it.
//
// A plan numbers its own labels, in order of rank. Most sequences only serve to make one category,
// so a plan can leave them out, and add the product of their parts straight to that category.
import ./bits
import ./grammar { Grammar, Label }
import ./neighbors { Neighbors }

// A page of the labels that can stand before some label. What each of them makes with it is in the
// plan's `results`, in order from `first` on.
pub data Partners { page: u32 = 0, labels: u64 = 0, first: u32 = 0 }

// What to do with a new entry. Most labels complete at most one category and have one page of
// partners, so the first of each is kept apart, where it needs no loop.
pub data Role {
  parent: u32,          // a category on the same page that this label completes
  parent_bit: u64 = 0,  // 0 if there's none
  partners: Partners = Partners {},
  has_more: Bool = false,
  more_parents: List<u32> = [],
  more_partners: List<Partners> = [],
  followers: List<u32> = [],  // the labels that can stand after this one
}

// The right side of a rule, or the two parts of a sequence.
pub data Body { first: u32?, last: u32 }

// `name` is none for a sequence.
pub data Node { name: Text?, has_words: Bool, bodies: List<Body> }

// The last three lists have a set of labels for each of the words' sets of categories, and then one
// for the edge of the line.
pub type Plan {
  pub readonly start: Int,
  pub readonly pages: Int,  // in a set of labels
  pub readonly roles: List<Role>,
  pub readonly results: List<u32> = [],
  pub readonly nodes: List<Node> = [],
  pub readonly word_labels: List<u64> = [],
  pub readonly may_follow: List<u64> = [],  // the labels that can stand after such a word
  pub readonly may_precede: List<u64> = [],
}

pub fn Plan.new(
  grammar: Grammar,
  word_category_count: Size,
  category_sets: [List<Label>],
  keeps_sequences: Bool,
) -> Plan {
  symbols = grammar.symbols[..]
  kept = List
    .filled_by(symbols.size, label => label)
    .filter(label => keeps_sequences or not is_shortcut(symbols[label]))
    .sorted_by(label => symbols[label].rank)

  var numbers = List<u32?>.filled(symbols.size, none)
  for number, label in kept { numbers[label] = u32(number) }

  var plan = Plan {
    start: number_of(numbers, grammar.start),
    pages: bits.pages_for(kept.size),
    roles: List.filled_by(kept.size, number => Role { parent: u32(number) }),
  }

  for label in kept {
    plan.add_label(symbols, label, numbers, label < word_category_count)
  }

  neighbors = Neighbors(grammar, word_category_count)
  for set in category_sets { plan.add_set(set, kept, neighbors) }
  plan.add_set([word_category_count], kept, neighbors)
  for index, set in category_sets {
    for label in set {
      bits.add(edit plan.word_labels.chunk(index, plan.pages), number_of(numbers, label))
    }
  }

  plan
}

// Whether this is a sequence that a plan can leave out.
fn is_shortcut(symbol: grammar.Symbol) -> Bool {
  symbol.shape is :sequence(_, _)
    and symbol.partners_after.is_empty()
    and symbol.completes.size == 1
}

fn number_of(numbers: [u32?], label: Label) -> u32 {
  numbers[label] else panic("only a sequence that's no part of another is left out")
}

fn Plan.add_label(
  edit self,
  symbols: [grammar.Symbol],
  label: Label,
  numbers: [u32?],
  has_words: Bool,
) {
  (symbol, number) = (symbols[label], number_of(numbers, label))
  edit role = @roles[number]
  for parent in symbol.completes.map(category => number_of(numbers, category)) {
    if role.parent_bit == 0 and bits.page_of(parent) == bits.page_of(number) {
      (role.parent, role.parent_bit) = (parent, bits.bit_of(parent))
    } else {
      role.more_parents.push(parent)
    }
  }

  before = symbol.partners_before.sorted_by(pairing => number_of(numbers, pairing.partner))
  for same_page in before.chunks_by(pairing => bits.page_of(number_of(numbers, pairing.partner))) {
    var partners = Partners { first: u32(@results.size) }
    for pairing in same_page {
      partner = number_of(numbers, pairing.partner)
      partners.page = u32(bits.page_of(partner))
      partners.labels |= bits.bit_of(partner)
      result = numbers[pairing.result] else number_of(numbers, symbols[pairing.result].completes[0])
      @results.push(result)
    }

    if role.partners.labels == 0 {
      role.partners = partners
    } else {
      role.more_partners.push(partners)
    }
  }

  role.has_more = not role.more_parents.is_empty() or not role.more_partners.is_empty()
  role.followers = symbol.partners_after.map(pairing => number_of(numbers, pairing.partner))
  @nodes.push(match symbol.shape {
    :category(name) => Node {
      name,
      has_words,
      bodies: symbol.bodies.map(body => {
        if numbers[body] is some(last) {
          Body { first: none, last }
        } else {
          parts(symbols[body], numbers)
        }
      }),
    }
    :sequence(_, _) => Node { name: none, has_words, bodies: [parts(symbol, numbers)] }
  })
}

fn parts(symbol: grammar.Symbol, numbers: [u32?]) -> Body {
  :sequence(first, last) = symbol.shape else panic("only a sequence has parts")
  Body { first: number_of(numbers, first), last: number_of(numbers, last) }
}

fn Plan.add_set(edit self, set: [Label], kept: [Label], neighbors: Neighbors) {
  first = 64 * @word_labels.size
  @word_labels.grow_by(@pages, 0)
  @may_follow.grow_by(@pages, 0)
  @may_precede.grow_by(@pages, 0)
  for number, label in kept {
    if neighbors.can_follow(label, set) { bits.add(edit @may_follow, first + number) }
    if neighbors.can_precede(label, set) { bits.add(edit @may_precede, first + number) }
  }
}

pub inline fn Plan.word_has(self, categories: Int, label: Int) -> Bool {
  (@word_labels[categories * @pages + bits.page_of(label)] & bits.bit_of(label)) != 0
}
