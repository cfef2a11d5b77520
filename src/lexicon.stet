// The word list. Each line has a word and then its categories, as in `vanam Nom Acc`.
import ./automaton { Listed }
import ./source { Mistake }

// `categories` are indexes into the lexicon's `category_names`, and none is there twice.
pub data Word { form: Text, categories: List<Int> }

pub type Lexicon {
  pub readonly words: List<Word>,  // sorted by form, with each form once
  pub readonly category_names: List<Text>,
}

// The words that begin with the same `size` bytes, which are `words[first..end]`. It does the job
// of a node in a trie.
pub data Prefix { first: Int, end: Int, size: Int }

pub fn read(text: Str) -> Lexicon {
  var category_names = Map<Text, ()>(), listed = List<Word>()
  source.each_line(text, (line_number, fields) => {
    if fields.size < 2 {
      fail Mistake { line_number, message: "expected a word and then its categories" }
    }

    for name in fields[1..] {
      if not source.is_name(name) {
        fail Mistake { line_number, message: "`{name}` can't be the name of a category" }
      }
    }

    categories = fields[1..].map(name => category_names.position_or_insert(name, ()))
    listed.push(Word { form: fields[0], categories })
  })

  Lexicon { words: merge_repeats(listed), category_names: category_names.keys() }
}

// Sorts the words, and makes one of those that are spelled alike.
fn merge_repeats(take listed: List<Word>) -> List<Word> {
  listed.sort_by(word => word.form[..])
  var words = List<Word>()
  for word in take listed {
    if edit words.last() is some(last) and last.form == word.form {
      last.categories.extend(word.categories)
    } else {
      words.push(word)
    }
  }

  for edit word in words {
    word.categories.sort()
    word.categories.dedup()
  }

  words
}

pub fn Lexicon.empty_prefix(self) -> Prefix { Prefix { first: 0, end: @words.size, size: 0 } }

// Returns `prefix` with `bytes` added to it, or none if no word begins that way.
pub fn Lexicon.extend(self, prefix: Prefix, bytes: [u8]) -> Prefix? {
  var first = prefix.first, end = prefix.end, size = prefix.size
  for byte in bytes {
    // A word that ends here has no next byte, and sorts before those that go on.
    first += @words[first..end].partition_point(
      word => word.form.size == size or word.form[size] < byte
    )
    end = first + @words[first..end].partition_point(word => word.form[size] == byte)
    size += 1
  }

  if first < end { Prefix { first, end, size } } else { none }
}

// Returns the index of the word that is just this prefix, if there is one.
pub fn Lexicon.whole_word(self, prefix: Prefix) -> Int? {
  is_word = prefix.first < prefix.end and @words[prefix.first].form.size == prefix.size
  if is_word { prefix.first } else { none }
}

// Some of the words, sorted and with each form once. A word's value is an index into
// `category_sets`.
pub data Listing { words: List<Listed>, category_sets: List<List<Int>> }

pub fn Lexicon.starting_with(self, byte: u8) -> Listing {
  var words = List<Listed>(), sets = Map<List<Int>, ()>()
  if @extend(@empty_prefix(), [byte]) is some(prefix) {
    for word in @words[prefix.first..prefix.end] {
      value = u32(sets.position_or_insert(word.categories, ()))
      words.push(Listed { form: word.form.bytes, value })
    }
  }

  Listing { words, category_sets: sets.keys() }
}
