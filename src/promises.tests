import ./automaton { Draft, Listed }

type Letter = a | b
type Word = List<Letter> where it.size <= 4
type Tag = u32 where it <= 2

fn spelled(word: Word) -> List<u8> { word.map(letter => letter.name[0]) }

test "just the promises that every word keeps are accepted" (
  words: List<(Word, Tag)>,
  first: (Word, Bool),
  second: (Word, Bool),
) {
  tags = Map.of(words, ((word, tag)) => (spelled(word), u32(tag)))
  forms = tags.keys().sorted()
  draft = Draft(forms.map(form => Listed { form, value: tags[form] }))
  promised = [Promise {}]
    + [first, second][..].map(((word, is_whole)) => Promise { bytes: spelled(word), is_whole })
  is_true = tags.all((form, tag) => {
    if promised[tag].is_whole {
      form == promised[tag].bytes
    } else {
      form.ends_with(promised[tag].bytes)
    }
  })

  expect check(Automaton(draft, (value, _) => value else 0), promised) == is_true
}
