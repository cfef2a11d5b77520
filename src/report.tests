test "a line's letters are its words run together, in NFC and with no byte order mark" (
  line: Text,
  space: Bool,
) {
  for text in [line[..], "{line}{if space { "\u{2003}" } else { "\u{b}" }}a\u{feff}\u{304}\r\n"] {
    expect letters(text) == unicode.nfc(unicode.words(text).join("").replace("\u{feff}", ""))
  }
}

test "a run of spaces counts once, and only between letters" {
  gap = each(" ", "\t \u{b}", "\u{a0}", "\u{85}\u{1680}\u{2028}\u{3000}", " \u{feff} ", "\u{feff} ")
  expect letters_and_spaces("{gap}ra\u{304}{gap}m{gap}o{gap}\n") == ("rāmo", [3, 4])
  expect letters_and_spaces(gap) == ("", [])
}

test "an accent isn't put on a letter across a space" {
  expect letters_and_spaces("ra \u{304}mo") == ("ra\u{304}mo", [2])
}

test "a line with no space between its letters has the same ones either way" (line: Text) {
  text = " \u{feff} {unicode.words(line).join("")}\u{a0}\n"
  expect letters_and_spaces(text) == (letters(text), [])
}
