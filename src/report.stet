// Words the answer for one line.
import big { Nat }
import unicode
import ./best { Analysis, Best }
import ./chart { Chart, ChartView }
import ./filler { Filler }
import ./language { Language }
import ./lattice { margin }
import ./line { Line }
import ./samples { Sampler }
import ./source
import ./window { Lines }

const blanks = ascii_set(" \t\n\r\u{b}\u{c}")

// Returns the line's letters, spelled as in the scholar's other files. A space isn't a letter.
pub fn letters(line: Str) -> Text {
  trimmed = line.trim_end()
  if trimmed.find_in(blanks) is none and not source.may_have_wide_spaces(trimmed) {
    source.normalized(trimmed)
  } else {
    source.normalized(unicode.words(line).join(""))
  }
}

// Returns the line's letters, and how many of their bytes come before each run of spaces that's
// between two of them.
pub fn letters_and_spaces(line: Str) -> (Text, List<Int>) {
  var all = "", spaces = List<Int>()
  for piece in unicode.words(line) {
    spelled = source.normalized(piece)
    if spelled.is_empty() { continue }  // it had only byte order marks
    if not all.is_empty() { spaces.push(all.size) }
    all.add(spelled)
  }

  (all, spaces)
}

pub type BestCount = Int where 1 <= it <= 1000

// What to list under each line's count: up to so many samples, or so many cheapest divisions.
pub type Wanted = samples(Size) | best(BestCount)

pub fn Wanted.most_items(self) -> Int {
  match self {
    :samples(count) => count
    :best(count) => count
  }
}

pub fn Wanted.needs_costs(self) -> Bool { self is :best(_) }

// The numbered list under one line's count.
pub type Items = samples(count: Int) | divisions(Best) | no_reading

pub fn Items.size(self) -> Int {
  match self {
    :samples(count) => count
    :divisions(ranked) => ranked.size()
    :no_reading => 0
  }
}

// A line whose chart is full, and whose answer is ready to be written.
pub data Parsed {
  span: Lines,
  line: Line,
  chart: Chart,
  readings: Nat,
  items: Items,
  items_per_job: Int,
}

fn add_heading(edit out: List<u8>, line_number: Int, letters: [u8], spaces: [Int]) {
  out.extend("line ")
  out.extend_number(line_number, 10)
  out.extend(": ")
  var start = 0
  for space in spaces {
    out.extend(letters[start..space])
    out.push(' ')
    start = space
  }

  out.extend(letters[start..])
  out.extend("\n  ")
}

// No division gets further into the letters than `reached` bytes.
pub fn add_undividable(
  edit out: List<u8>,
  line_number: Int,
  letters: Str,
  spaces: [Int],
  reached: Int,
) {
  add_heading(edit out, line_number, letters, spaces)
  stuck_at = letters[..reached].char_count() + 1
  out.extend("0 readings: the line can't be divided into words from letter {stuck_at} on\n")
}

// Adds the items from `first` up to `end`, with the count if they're the first, and any size of
// the chart if they're the last.
pub fn Parsed.add_answer(
  self,
  edit out: List<u8>,
  first: Int,
  end: Int,
  language: Language,
  shows_stats: Bool,
  edit sampler: Sampler,
  edit filler: Filler,
) {
  if first == 0 {
    divided = @line.lattice
    add_heading(edit out, @span.number, divided.line[..divided.line.size - margin], divided.spaces)
    add_count(edit out, @readings)
  }

  whole = ChartView { chart: @chart, line: @line, language }
  for index in first..end {
    start = out.size
    out.extend("  ")
    out.extend_number(index + 1, 10)
    out.extend(". ")
    indent = out.size - start
    match @items {
      :samples(count) =>
        sampler.add(edit out, whole, samples.spread(@readings, index, count), indent)
      :divisions(ranked) =>
        add_analysis(edit out, ranked.analysis(index, whole, edit filler), indent)
      :no_reading => panic("a line with no reading has no items")
    }
  }

  if shows_stats and end == @items.size() {
    size = "{@line.lattice.vertices.size} boundaries, {@chart.entry_count()} entries"
    out.extend("  chart: {size}, {@chart.pair_count()} pairs combined\n")
  }
}

fn add_analysis(edit out: List<u8>, analysis: Analysis, indent: Int) {
  out.extend(analysis.words)
  out.push('\n')
  out.grow_by(indent, ' ')
  out.extend("cost {analysis.cost}, ")
  add_count(edit out, analysis.readings)
  out.grow_by(indent - 1, ' ')
  out.extend(analysis.tree)
  out.push('\n')
}

fn add_count(edit out: List<u8>, count: Nat) {
  match count.to_u64() {
    0 => out.extend(
      "0 readings: the line can be divided into words, but not as the grammar requires\n"
    )
    1 => out.extend("1 reading\n")
    else => {
      out.extend(count.decimal())
      out.extend(" readings\n")
    }
  }
}
