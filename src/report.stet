// Parses one line, and words the answer.
import big { Nat }
import unicode
import ./agenda { Pace }
import ./chart { Chart }
import ./filler { Filler }
import ./language { Language }
import ./lattice { Divider, Undividable }
import ./line { BlockSize, Line }
import ./parser
import ./samples { Sampler, Source }

// A line of up to `most_blocks_alone` blocks is parsed by one thread.
pub data Settings {
  pace: Pace,
  samples: Size,
  shows_stats: Bool,
  block_size: BlockSize = 64,
  most_blocks_alone: Int = 4,
}

// Returns the line's letters, spelled as in the scholar's other files. A space isn't a letter, and
// says nothing about where words end.
pub fn letters(line: Str) -> Text { unicode.nfc(unicode.words(line).join("")) }

// One thread's scratch space.
pub type Desk { divider: Divider, filler: Filler, sampler: Sampler }

pub fn Desk.new(language: Language) -> Desk {
  Desk { divider: Divider(), filler: Filler(language.plan), sampler: Sampler() }
}

// Passes the answer to `print` in pieces, and returns whether there's any reading.
pub fn Desk.describe<E>(
  edit self,
  letters: Str,
  language: Language,
  settings: Settings,
  print: fn([u8]) fails E,
) -> Bool {
  lattice = language.divide(letters, edit @divider) catch Undividable { reached } {
    stuck_at = letters[..reached].char_count() + 1
    print("  0 readings: the line can't be divided into words from letter {stuck_at} on\n")
    return false
  }

  line = Line(lattice, language.plan, settings.block_size)
  chart = if line.block_count() <= settings.most_blocks_alone {
    Chart.filled_alone(line, language.plan, edit @filler)
  } else {
    parser.parse(line, language.plan, settings.pace)
  }

  count = chart.readings(line, language.plan)
  print("  {count_text(count)}\n")
  parts = samples.how_many(count, settings.samples)
  var out = List<u8>()
  for index in 0..parts {
    out.clear()
    out.extend("  {index + 1}. ")
    @sampler.add(
      edit out,
      Source { chart, line, language },
      samples.spread(count, index, parts),
      out.size,
    )
    print(out)
  }

  if settings.shows_stats {
    size = "{line.lattice.vertices.size} boundaries, {chart.entry_count()} entries"
    print("  chart: {size}, {chart.pair_count()} pairs combined\n")
  }

  not count.is_zero()
}

fn count_text(count: Nat) -> Text {
  match count.to_u64() {
    0 => "0 readings: the line can be divided into words, but not as the grammar requires"
    1 => "1 reading"
    else => "{count.decimal()} readings"
  }
}
