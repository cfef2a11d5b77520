import sim

// Lists each form with the names of its categories.
fn Lexicon.entries(self) -> List<(Text, List<Text>)> {
  var entries = List<(Text, List<Text>)>()
  for byte in 0..256 {
    listing = @starting_with(u8(byte))
    for word in listing.words {
      names = listing.category_sets[word.value].map(index => copy @category_names[index])
      entries.push((word.form.utf8_lossy(), names))
    }
  }

  entries
}

test "a word that's listed twice has each of its categories once" {
  lexicon = read("vanam Nom\nca Conj\nvanam Acc Nom Acc", each(0, 1000))
  expect lexicon.category_names == ["Nom", "Conj", "Acc"]
  expect lexicon.entries() == [("ca", ["Conj"]), ("vanam", ["Nom", "Acc"])]
}

test "a mistake is reported with its line" {
  expect read("ca Conj\n\nvanam", each(0, 1000)) fails Mistake { line_number: 3, .. }
  expect read("vanam Nom|Acc") fails Mistake { line_number: 1, .. }
}

// Lists each word's categories with their costs, or else gives the mistake.
fn costs_in(text: Str) -> Text {
  lexicon = read(text, 0) catch mistake { return "{mistake.line_number}: {mistake.message}" }
  var found = List<Text>()
  for form, senses in lexicon.senses() {
    for sense in senses {
      found.push("{form.utf8_lossy()} {lexicon.category_names[sense.category]} {sense.cost}")
    }
  }

  found.join(", ")
}

test costs_in {
  "ca A B [4]\napi A"                      => "ca A 4, ca B 4, api A 1"
  "ca A [4]\nca B [2]\nca A [3]\nca B [5]" => "ca A 3, ca B 2"
  "ca A [4]\nca B [0]\nca A B"             => "ca A 1, ca B 0"
  "ca A\u{a0}[7]\t # [8]\napi A #[8]"      => "ca A 7, api A 1"
  "[3] A\n[4] A [5]"                       => "[3] A 1, [4] A 5"
  "ca A\nca [3]"                           => "2: expected a word and then its categories"
  "ca A [3] B"                             => "1: the cost `[3]` has to come last"
  "ca A [3] [4]"                           => "1: the cost `[3]` has to come last"
  "ca A[3]"                                => "1: `A[3]` can't be the name of a category"
  "ca A [1]\nca A [1000001]"               => "2: expected a cost from `[0]` to `[1000000]`, but found `[1000001]`"
}

test "costs make no more sets of categories, which would slow every run" {
  lexicon = read(List.filled_by(100, n => "w{n} A B [{n}]").join("\n"))
  expect lexicon.category_sets.size == 1 and lexicon.pieces[0].remainders.size == 1
}

// Reads the list a line at a time, as the other two files are read.
fn plain_entries(text: Str) -> List<(Text, List<Text>)> {
  var names = Map<Text, ()>(), words = Map<Text, Set<Int>>()
  source.each_line(text, (line_number, fields) => {
    if fields.size < 2 or not fields[1..].all(name => source.is_name(name)) {
      fail Mistake { line_number, message: "" }
    }

    for name in fields[1..] {
      _ = words.get_or_insert(fields[0], Set()).add(names.position_or_insert(name, ()))
    }
  })

  words.keys().sorted().map(form => {
    (copy form, words[form].keys().sorted().map(index => copy names.key_at(index)))
  })
}

test "just the listed words are found, however the lines are typed and cut up" (size: u8) {
  var text = sim.one_of(["", "\u{feff}"])[..].repeat(1)
  for _ in 0..size % 8 {
    text.add(sim.one_of(["", "", " ", "\u{a0}", "#", "\u{feff}"]))
    for _ in 0..=Sim.below(3) { text.add(sim.one_of(["a", "b", "ā", "a\u{304}", "あ"])) }
    for _ in 0..sim.one_of([0, 1, 1, 1, 1, 1, 2, 3]) {
      text.add(sim.one_of([" ", "\t ", "\u{b}", "\u{2003}", "\u{c}"]))
      text.add(sim.one_of(["N", "N", "V", "V", "Ā", "A\u{304}", "X", "Y", "<\u{338}", "N|V"]))
    }

    text.add(sim.one_of(["\n", "\r", "\r\n", " \n\n", "\r\u{feff}\n", "# a N\n", "# a N\r"]))
  }

  if size % 3 == 0 { text.add("last N") }
  expected = plain_entries(text) catch mistake {
    _ = read(text, size / 8) catch found {
      expect found.line_number == mistake.line_number
      return
    }

    panic("the mistake wasn't found")
  }

  expect read(text, size / 8).entries() == expected
}

test "each line whose word begins with a bare accent gets one warning, however they're cut up" (
  size: u8,
) {
  var text = "", expected = List<Int>()
  for number in 1..=size % 16 {
    is_bare = Sim.below(3) == 0
    bare = ["\u{300}", "\u{301}pi", "\u{36f}\u{304}", "\u{344}a"]
    others = ["a\u{304}", "x\u{304}", "\u{2ff}", "\u{370}", "\u{93e}", "#\u{301}"]
    text.add(sim.one_of(["", " ", "\u{a0}", "\u{feff}"]))
    text.add(if is_bare { sim.one_of(bare) } else { sim.one_of(others) })
    text.add(sim.one_of([" N\n", " N V\r", " \u{301}N\r\n", " N # \u{301}\n"]))
    if is_bare { expected.push(number) }
  }

  expect read(text, size / 8).warnings.map(warning => warning.line_number) == expected
}

test "the absent marks are the punctuation that's in no word, however the lines are cut up" (
  size: u8,
) {
  marks = "!\"#$%&'()*+,-./:;<=>?@[\\]^_`\{|}~"
  var text = "", forms = ""
  for _ in 0..size % 8 {
    letters = List.filled_by(1 + Sim.below(4), _ => sim.one_of("aZ0ā।{marks}".char_list()))
    form = letters.map(letter => "{letter}").join("").replace("#", "a")
    text.add("{form} N.nom # a, b\n")
    forms.add(form)
  }

  absent = read(text, size / 8).absent_marks()
  for code in 0..256 {
    expect absent.has(u8(code)) == (marks.bytes.has(u8(code)) and not forms.bytes.has(u8(code)))
  }
}
