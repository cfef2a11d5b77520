test "a line's letters are its words run together, in NFC and with no byte order mark" (
  line: Text,
  space: Bool,
) {
  for text in [line[..], "{line}{if space { "\u{2003}" } else { "\u{b}" }}a\u{feff}\u{304}\r\n"] {
    expect letters(text) == unicode.nfc(unicode.words(text).join("").replace("\u{feff}", ""))
  }
}
