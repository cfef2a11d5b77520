// Warns of slips in the word list and the joining rules: lines that are read as they're written,
// but can't do what was meant.
import ./joins { Pattern }

pub data Warning { line_number: Int, message: Text }

// Gathers the warnings for the lines of one text. There's a method for each kind of line, and the
// order of its checks is the order of that line's warnings.
pub type Checker {
  absent_marks: AsciiSet,
  may_have_invisible: Bool,
  pub readonly warnings: List<Warning> = [],
}

// `absent_marks` has the punctuation marks that no listed word has.
pub fn Checker.new(text: [u8], absent_marks: AsciiSet = ascii_set("")) -> Checker {
  // Looking through the whole text once is quicker than looking through each word.
  Checker { absent_marks, may_have_invisible: invisible_leads.any(byte => text.has(byte)) }
}

pub inline fn Checker.check_word(edit self, line_number: Int, form: [u8]) {
  @check_accent(line_number, "the word", [form])
  @check_suffix(line_number, "the word", form)
  @check_visible(line_number, [form])
}

// `sounds` are those that the line spells, without those from other classes.
pub fn Checker.check_class(edit self, line_number: Int, sounds: [[u8]]) {
  @check_marks(line_number, sounds)
  @check_visible(line_number, sounds)
}

// `results` are those of the rules that the pattern is short for.
pub fn Checker.check_rule(edit self, line_number: Int, pattern: Pattern, results: [[u8]]) {
  @check_marks(line_number, [pattern.ending, pattern.beginning])
  @check_accent(line_number, "the result", results)
  result = pattern.left_class + pattern.written + pattern.right_class
  @check_suffix(line_number, "the result", result, repeats: pattern.beginning)
  @check_visible(line_number, [pattern.ending, pattern.beginning, pattern.written])
}

fn Checker.warn(edit self, line_number: Int, take message: Text) {
  @warnings.push(Warning { line_number, message })
}

// Warns once for each absent mark in the letters that a line spells, since they can fit no word.
fn Checker.check_marks(edit self, line_number: Int, spelled: [[u8]]) {
  var seen = Set<u8>()
  for field in spelled {
    for mark in field {
      if @absent_marks.has(mark) and seen.add(mark) {
        @warn(line_number, "no listed word has the `{Char(mark)}` in `{field.utf8_lossy()}`")
      }
    }
  }
}

// Warns of the first spelling that begins with a bare accent.
inline fn Checker.check_accent(edit self, line_number: Int, what: Str, spellings: [[u8]]) {
  for letters in spellings {
    accent = bare_accent(letters) else continue
    reason = "but an accented letter is one letter"
    @warn(line_number, "{what} begins with the bare accent {code_of(accent)}, {reason}")
    return
  }
}

// A suffix is no slip if the field only `repeats` it from the end of other letters.
inline fn Checker.check_suffix(
  edit self,
  line_number: Int,
  what: Str,
  field: [u8],
  repeats: [u8] = "",
) {
  suffix = stray_suffix(field) else return
  if repeats.ends_with(suffix) { return }
  @warn(line_number, "{what} ends in `{suffix.utf8_lossy()}`, which is read as part of it")
}

// Warns of the first invisible character among the letters that a line spells.
inline fn Checker.check_visible(edit self, line_number: Int, spelled: [[u8]]) {
  if not @may_have_invisible { return }
  letter = first_invisible(spelled) else return
  @warn(line_number, "the invisible character {code_of(letter)} is read as a letter")
}

fn code_of(letter: Char) -> Text { "U+{Int(letter).hex(4).upper_ascii()}" }

// Returns the accent, from U+0300 to U+036F, that these letters begin with. In a line it would be
// part of the letter before it, wherever Unicode has one character for the two.
fn bare_accent(letters: [u8]) -> Char? {
  (first, _) = try letters.decode_char(0)
  if first is '\u{300}'..='\u{36f}' { first } else { none }
}

// Returns the comma, or the ASCII digits between square brackets, that a field ends in, if it has
// other characters before them.
inline fn stray_suffix(field: [u8]) -> [u8]? {
  var start = field.size - 1
  if field.last() == ']' {
    while start > 0 and field[start - 1].is_digit() { start -= 1 }
    if start == field.size - 1 or field.get(start - 1) != '[' { return none }
    start -= 1
  } else if field.last() != ',' {
    return none
  }

  if start > 0 { field[start..] } else { none }
}

// Each invisible character begins with one of these bytes.
const invisible_leads: [u8; 2] = [0xc2, 0xe2]

// The joiners U+200C and U+200D don't count, since some scripts need them.
fn first_invisible(spelled: [[u8]]) -> Char? {
  for field in spelled {
    for at, byte in field {
      if not invisible_leads.has(byte) { continue }
      (letter, _) = field.decode_char(at) else panic("a field is UTF-8")
      if letter is '\u{ad}' | '\u{200b}' | '\u{200e}' | '\u{200f}' | '\u{2060}' { return letter }
    }
  }

  none
}
