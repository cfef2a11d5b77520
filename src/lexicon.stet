// The word list. Each line has a word, its categories and any cost, as in `vanam Nom Acc [4]`.
//
// It's read in pieces on several threads. What follows a word is much the same from line to line,
// so each different remainder is only split into its categories once. Every word may have a
// cost of its own, so costs are kept out of the remainders, and out of the dictionary.
import parallel
import unicode
import ./automaton { Listed }
import ./costs { Cost }
import ./line_breaks
import ./slips { Checker, Warning }
import ./source { Mistake }

pub type Lexicon {
  pub readonly category_names: List<Text>,
  pub readonly warnings: List<Warning>,
  category_sets: List<List<Int>>,  // sorted indexes into `category_names`, with none twice
  pieces: List<Piece>,
}

// The words of a piece that begin with one byte. Their forms lie end to end.
data Group { forms: List<u8> = [], words: List<WordLine> = [] }

// A line of the list. Its form ends at `end` of its group's, and `remainder` is an index into its
// piece's.
data WordLine { end: u32, remainder: u32, cost: u32 }

const default_cost = 1

data Piece {
  groups: List<Group>,             // for each byte
  remainders: Map<List<u8>, Int>,  // with the index of the first line that has each
  line_count: Int = 0,
  warnings: List<Warning> = [],   // with the piece's own line numbers
  category_sets: List<u32> = [],  // of each remainder
}

pub fn read(text: Str, piece_size: Size = 128 << 10) -> Lexicon {
  var pieces = parallel.map(cut_up(text, piece_size), read_piece)
  var names = Map<Text, ()>(), sets = Map<List<Int>, ()>(), lines_before = 0
  var warnings = List<Warning>()
  for edit piece in pieces {
    for remainder, index in piece.remainders {
      set = categories(remainder.utf8_lossy(), lines_before + index + 1, edit names)
      piece.category_sets.push(u32(sets.position_or_insert(set, ())))
    }

    for warning in take piece.warnings.take() {
      warnings.push(Warning { ..warning, line_number: lines_before + warning.line_number })
    }

    lines_before += piece.line_count
  }

  Lexicon { category_names: names.keys(), warnings, category_sets: sets.keys(), pieces }
}

// Cuts the text at the first end of a line after each `size` bytes.
fn cut_up(text: Str, size: Size) -> List<Str> {
  var pieces = List<Str>(), rest = text
  while rest.size > size and line_breaks.next_line(rest.bytes[size..]) is some(at) {
    pieces.push(rest[..size + at])
    rest = rest[size + at..]
  }

  pieces.push(rest)
  pieces
}

const blanks = ascii_set(" \t\u{b}\u{c}")
const form_ends = ascii_set(" \t\u{b}\u{c}\n#")
const remainder_ends = ascii_set("\n#")

fn read_piece(lines: Str) -> Piece {
  normal = source.with_ascii_spaces(source.normalized(line_breaks.with_line_feeds(lines)))
  text = normal.bytes
  var checker = Checker(text)
  var piece = Piece { groups: List.filled(256, Group {}), remainders: Map() }, at = 0
  while at < text.size {
    start = text.skip(at, blanks)
    form_end = start + text[start..].find_in_or_end(form_ends)
    at = form_end + text[form_end..].find_in_or_end(remainder_ends)
    if start < form_end {
      (names, cost) = cut_cost(text[form_end..at])
      remainder = piece.remainders.position_or_insert(names, piece.line_count)
      edit group = piece.groups[text[start]]
      group.forms.extend(text[start..form_end])
      group.words.push(WordLine {
        end: u32(group.forms.size),
        remainder: u32(remainder),
        cost: u32(cost),
      })

      checker.check_word(piece.line_count + 1, text[start..form_end])
    }

    if text.get(at) == '#' { at += text[at..].find_or_end('\n') }
    at += 1
    piece.line_count += 1
  }

  piece.warnings = checker.warnings
  piece
}

// Takes any cost off the end of what follows a word. A bad one is left for `categories` to report.
inline fn cut_cost(fields: [u8]) -> ([u8], Cost) {
  var end = fields.size
  while end > 0 and blanks.has(fields[end - 1]) { end -= 1 }
  if fields.get(end - 1) != ']' { return (fields, default_cost) }

  var start = end
  while start > 0 and not blanks.has(fields[start - 1]) { start -= 1 }
  cost = costs.cost_in(fields[start..end]) else return (fields, default_cost)
  (fields[..start], cost)
}

fn categories(remainder: Str, line_number: Int, edit names: Map<Text, ()>) -> List<Int> {
  var found = List<Int>()
  for name in unicode.words(remainder) {
    source.check_category(name, line_number)
    found.push(names.position_or_insert(name, ()))
  }

  if found.is_empty() {
    fail Mistake { line_number, message: "expected a word and then its categories" }
  }

  found.sort()
  found.dedup()
  found
}

const ascii_marks = ascii_set_where(c => c is '!'..='/' | ':'..='@' | '['..='`' | '{'..='~')

// Returns the ASCII punctuation marks that no word has.
pub fn Lexicon.absent_marks(self) -> AsciiSet {
  var absent = ascii_marks
  for piece in @pieces {
    for group in piece.groups {
      var rest = group.forms[..]
      while rest.find_in(absent) is some(at) {
        absent = absent.without([rest[at]])
        rest = rest[at + 1..]
      }
    }
  }

  absent
}

// Some of the words, sorted and with each form once. A word's value is an index into
// `category_sets`.
pub data Listing { words: List<Listed>, category_sets: List<List<Int>> }

pub fn Lexicon.starting_with(self, byte: u8) -> Listing {
  var words = List<Listed>()
  words.reserve_exact(@pieces.sum(piece => piece.groups[byte].words.size))
  for piece in @pieces {
    var start: u32 = 0
    for word in piece.groups[byte].words {
      form = piece.groups[byte].forms[start..word.end]
      words.push(Listed { form, value: piece.category_sets[word.remainder] })
      start = word.end
    }
  }

  if words.is_empty() { return Listing { words, category_sets: [] } }
  words.sort_by(word => word.form)

  // Words that are spelled alike become one, with the categories of them all.
  var sets = Map.of(@category_sets, set => (copy set, ())), kept = 0, first = 0
  while first < words.size {
    var word = words[first], end = first + 1
    while end < words.size and words[end].form == word.form { end += 1 }
    if end > first + 1 {
      var all = words[first..end].flat_map(each => copy @category_sets[each.value])
      all.sort()
      all.dedup()
      word.value = u32(sets.position_or_insert(all, ()))
    }

    words[kept] = word
    (kept, first) = (kept + 1, end)
  }

  words.truncate(kept)
  Listing { words, category_sets: sets.keys() }
}

// What a word costs in one of its categories.
pub data Sense { category: Int, cost: Cost }

// Returns each word's categories, once each and at the lowest cost that any line gives.
pub fn Lexicon.senses(self) -> Map<List<u8>, List<Sense>> {
  var by_form = Map<List<u8>, List<Sense>>()
  for piece in @pieces {
    for group in piece.groups {
      var start: u32 = 0
      for word in group.words {
        edit senses = by_form.get_or_insert(group.forms[start..word.end], [])
        for category in @category_sets[piece.category_sets[word.remainder]] {
          add_sense(edit senses, Sense { category, cost: word.cost })
        }

        start = word.end
      }
    }
  }

  by_form
}

spec fn cost_of(senses: [Sense], category: Int) -> Int? {
  senses[try senses.find_where(sense => sense.category == category)].cost
}

fn add_sense(edit senses: List<Sense>, given: Sense) {
  // A category has the lower of its costs, and the word's other categories keep theirs.
  claim cost_of(senses, given.category)
    == min(cost_of(old senses, given.category) else given.cost, given.cost)
  claim every other: Int {
    if other != given.category { cost_of(senses, other) == cost_of(old senses, other) }
  }

  if edit senses.first_where(sense => sense.category == given.category) is some(known) {
    known.cost = min(known.cost, given.cost)
  } else {
    senses.push(given)
  }
}
