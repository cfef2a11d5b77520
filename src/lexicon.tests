fn Lexicon.find(self, form: Str) -> Int? { @whole_word(try @extend(@empty_prefix(), form)) }

test "a word that's listed twice has each of its categories once" {
  lexicon = read("vanam Nom\nca Conj\nvanam Acc Nom Acc")
  expect lexicon.category_names == ["Nom", "Conj", "Acc"]
  expect lexicon.words
    == [Word { form: "ca", categories: [1] }, Word { form: "vanam", categories: [0, 2] }]
}

test "a mistake is reported with its line" {
  expect read("ca Conj\n\nvanam") fails Mistake { line_number: 3, .. }
  expect read("vanam Nom|Acc") fails Mistake { line_number: 1, .. }
}

table Letter | text: Str {
  a          | "a"
  b          | "b"
  long_a     | "ā"
}

type Spelling = List<Letter> where 1 <= it.size <= 3

fn spell(spelling: Spelling) -> Text { spelling.map(letter => letter.text).join("") }

test "just the listed words are found" (listed: List<Spelling>, other: Spelling) {
  lexicon = read(listed.map(spelling => "{spell(spelling)} N").join("\n"))
  for spelling in listed {
    expect lexicon.find(spell(spelling)) is some(at) and lexicon.words[at].form == spell(spelling)
  }

  expect (lexicon.find(spell(other)) is not none) == listed.has(other)
}
