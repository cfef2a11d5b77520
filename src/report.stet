// Parses one line, and words the answer.
import unicode
import ./agenda { Pace, Stretch }
import ./language { Language }
import ./lattice { Undividable }
import ./parser

pub data Settings { pace: Pace, shows_stats: Bool }
pub data Report { text: Text, has_reading: Bool }

// Returns the line's letters, spelled as in the scholar's other files. A space isn't a letter, and
// says nothing about where words end.
pub fn letters(line: Str) -> Text { unicode.nfc(unicode.words(line).join("")) }

pub fn describe(letters: Str, language: Language, settings: Settings) -> Report {
  lattice = language.divide(letters) catch Undividable { reached } {
    count = letters[..reached].char_count()
    return Report {
      text: "  0 readings: the line can't be divided, as no word fits at letter {count + 1}\n",
      has_reading: false,
    }
  }

  chart = parser.parse(lattice, language, settings.pace)
  count = chart.count(language.grammar.start, Stretch { start: 0, width: lattice.last_vertex() })
  var text = match count.to_u64() {
    0 => "  0 readings: the line can be divided into words, but not as the grammar requires\n"
    1 => "  1 reading\n"
    else => "  {count.decimal()} readings\n"
  }

  if settings.shows_stats {
    text.add("  chart: {lattice.arcs.size} boundaries, {chart.entry_count()} entries, ")
    text.add("{chart.pairs} pairs combined\n")
  }

  Report { text, has_reading: not count.is_zero() }
}
