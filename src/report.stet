// Parses one line, and words the answer.
import big { Nat }
import unicode
import ./agenda { Pace, Stretch }
import ./language { Language }
import ./lattice { Divider, Undividable }
import ./parser
import ./samples

pub data Settings { pace: Pace, samples: Size, shows_stats: Bool }

// Returns the line's letters, spelled as in the scholar's other files. A space isn't a letter, and
// says nothing about where words end.
pub fn letters(line: Str) -> Text { unicode.nfc(unicode.words(line).join("")) }

// Passes each line of the answer to `print`, and returns whether there's any reading.
pub fn describe<E>(
  letters: Str,
  language: Language,
  settings: Settings,
  print: fn(Str) fails E,
) -> Bool {
  var divider = Divider()
  lattice = language.divide(letters, edit divider) catch Undividable { reached } {
    stuck_at = letters[..reached].char_count() + 1
    print("  0 readings: the line can't be divided into words from letter {stuck_at} on")
    return false
  }

  chart = parser.parse(lattice, language, settings.pace)
  count = chart.count(language.grammar.start, Stretch { start: 0, width: lattice.last_vertex() })
  print("  {count_text(count)}")
  samples.each_spread(count, settings.samples, (index, number) => {
    reading = samples.reading(chart, lattice, language, number)
    bullet = "  {index + 1}. "
    print(bullet + division_text(reading.words, language))
    print(" ".repeat(bullet.size) + reading.tree)
  })

  if settings.shows_stats {
    size = "{lattice.vertices.size} boundaries, {chart.entry_count()} entries"
    print("  chart: {size}, {chart.pairs} pairs combined")
  }

  not count.is_zero()
}

fn count_text(count: Nat) -> Text {
  match count.to_u64() {
    0 => "0 readings: the line can be divided into words, but not as the grammar requires"
    1 => "1 reading"
    else => "{count.decimal()} readings"
  }
}

// Spells the words with each change of sound between them, as in `ca (a+i>e) iti`.
fn division_text(words: [(Text, Int)], language: Language) -> Text {
  var text = ""
  for index, (form, join) in words {
    text.add(form)
    if index == words.size - 1 { break }
    change = language.dictionary.changes[join]
    text.add(if change.is_plain() { " " } else { " ({change.spelling()}) " })
  }

  text
}
