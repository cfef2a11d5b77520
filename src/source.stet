// What the scholar's three files have in common: lines of fields, with comments.
import unicode
import ./costs
import ./line_breaks

pub data Mistake { line_number: Int, message: Text }

// Calls `handle` with the number and the fields of each line that has any. A comment runs from `#`
// to the end of its line. Fields are `normalized`.
pub fn each_line(text: Str, handle: fn(Int, [Str]) fails Mistake) {
  for index, line in line_breaks.with_line_feeds(text).lines() {
    content = normalized(line.cut('#').0)
    fields = unicode.words(content)
    if not fields.is_empty() { handle(index + 1, fields) }
  }
}

// Spells letters in the one way in which they're compared. They're in NFC, so that it doesn't
// matter how an accent was typed. Byte order marks are dropped wherever they are, since files that
// are put together keep theirs.
pub fn normalized(text: Str) -> Text {
  if text.bytes.has(0xef) { unicode.nfc(text.replace("\u{feff}", "")) } else { unicode.nfc(text) }
}

// Whether this can name a category or a class of sounds. The characters that it rules out have a
// meaning in a rule or in a printed tree.
pub fn is_name(field: Str) -> Bool { not field.is_empty() and field.find_in(punctuation) is none }

const punctuation = ascii_set("[]<>|")

// Fails unless this field can name a category.
pub fn check_category(field: Str, line_number: Int) {
  if field.starts_with("[") {
    fail Mistake { line_number, message: costs.cost_problem(field) }
  }

  if not is_name(field) {
    fail Mistake { line_number, message: "`{field}` can't be the name of a category" }
  }
}

// Whether the text may have a space that isn't ASCII. Each of those begins with one of these.
pub fn may_have_wide_spaces(text: [u8]) -> Bool {
  text.has(0xc2) or text.has(0xe2) or text.has(0xe3) or text.contains("\u{1680}")
}

pub fn with_ascii_spaces(take text: Text) -> Text {
  if not may_have_wide_spaces(text) { return text }

  var plain = ""
  for letter in text.chars {
    plain.push_char(if letter.utf8_size() > 1 and letter.is_space() { ' ' } else { letter })
  }

  plain
}
