import ./language { Language }
import ./line { BlockSize }
import ./model { Division }
import ./setup { Counted }

fn spread_out(count: u64, wanted: Size) -> List<Text> {
  parts = how_many(Nat.from_u64(count), wanted)
  List.filled_by(
    parts,
    index => Nat.from_limbs(spread(Nat.from_u64(count), index, parts)).decimal(),
  )
}

test spread_out {
  100, 4 => ["0", "25", "50", "75"]
  3, 4   => ["0", "1", "2"]
  0, 4   => []
  9, 0   => []
}

test "no number is picked twice" (count: u8, wanted: u8) {
  expect Set.of(spread_out(count, wanted)).size == min(count, wanted)
}

// Reads a line of words, such as `ca (a+i>e) iti`.
fn division(text: Str) -> Division {
  var found = Division { words: [], joins: [] }
  for field in text.words() {
    if field.strip_prefix("(")?.strip_suffix(")") is some(change) {
      found.joins.push(change)
    } else {
      found.joins.grow_to(found.words.size, "_+_>_")
      found.words.push(field)
    }
  }

  found
}

fn all_readings(supplied: Language, letters: Str, block_size: BlockSize) -> List<(Division, Text)> {
  require not letters.is_empty()

  counted = Counted(supplied, letters, block_size)
  count = counted.readings()
  parts = how_many(count, 1 << 40)
  var sampler = Sampler(), found = List<(Division, Text)>()
  for index in 0..parts {
    var out = List<u8>()
    sampler.add(edit out, counted.view(), spread(count, index, parts), 1)
    text = out.utf8_lossy()
    [words, tree] = text.lines() else panic("a sample has two lines")
    found.push((division(words), tree[1..]))
  }

  found
}

test "the numbers give just the model's readings, each once" (seed: u32) {
  (plain, line) = model.random_case(seed)
  found = all_readings(setup.read(plain), line, each(2, 64))
  expected = plain.readings(line)
  expect found.size == expected.size and Set.of(found) == Set.of(expected)
}

// In blocks of one vertex, no goal takes the path for small numbers.
test "a small number finds the same reading where a product of counts overflows a word" {
  supplied = language.read("a T\nb U\nb V", "_ + _ -> _", "S -> T U\nT -> T T\nU -> V")
  (letters, number) = ("{"a".repeat(each(37, 38))}b", each(u64(1), 1 << 62, (1 << 63) - 1))
  var sampler = Sampler(), found = List<List<u8>>()
  for block_size in [1, 64] {
    counted = Counted(supplied, letters, block_size)
    var out = List<u8>()
    sampler.add(edit out, counted.view(), [number], 1)
    found.push(out)
  }

  expect found[0] == found[1]
}
