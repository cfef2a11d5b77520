// The command: reads the scholar's three files, and reports on each line of her text.
import cli
import cores
import io
import system
import ./agenda { Threads }
import ./language { Language, Part, Rejected }
import ./parser { Progress, Settings }
import ./report { BestCount, Wanted }
import ./window

// Counts the ways in which each line of a text can be divided into words and understood.
data Options {
  words: cli.File,    // the word list
  joins: cli.File,    // the joining rules
  grammar: cli.File,  // the grammar
  samples: Size?,     // how many readings of each line to show, in place of 3
  best: BestCount?,   // how many of each line's cheapest divisions to show, in place of samples
  threads: Threads?,  // how many threads to use, in place of one for each core
  spaces: Bool,       // take each space in a line as a boundary between words
  stats: Bool,        // also print the size of each line's chart
  text: cli.File?,    // the lines to parse (default: standard input)
}

const default_samples = 3

Options is cli.Cli {
  words as "-w --words"
  joins as "-j --joins"
  grammar as "-g --grammar"
  samples as "-s --samples"
  best as "-b --best"
  threads as "-t --threads"
  text as "TEXT"
}

// How many bytes of a file are read ahead. The threads wait for each other at the end of each
// window.
const window_size = 4 << 20

data NotText { line_number: Int }

fn Options.file_of(self, part: Part) -> Path {
  match part {
    :words => @words.path()
    :joins => @joins.path()
    :grammar => @grammar.path()
  }
}

fn Options.wanted(self) -> Wanted {
  if @best is some(count) { :best(count) } else { :samples(@samples else default_samples) }
}

fn warn(message: Str) { Log.line("chart: warning: {system.unquoted_line(message)}") }

// Returns whether every line has a reading.
fn run(options: Options) -> Bool {
  settings = Settings {
    threads: options.threads else cores.count(),
    wanted: options.wanted(),
    shows_stats: options.stats,
    keeps_spaces: options.spaces,
  }

  cores.at_most(settings.threads)
  supplied = language.read(
    io.read_text(options.words.path()),
    io.read_text(options.joins.path()),
    io.read_text(options.grammar.path()),
    keeps_sequences: settings.shows_stats,
    keeps_costs: settings.wanted.needs_costs(),
  )
  for (part, warning) in supplied.warnings {
    warn("{options.file_of(part)}:{warning.line_number}: {warning.message}")
  }

  unused = supplied.grammar.unused_categories().join(", ")
  if not unused.is_empty() { warn("no rule of the grammar uses {unused}") }

  var input = window.Reader(io.reader_or_stdin(options.text?.path())), progress = Progress {}
  while input.next(window_size) is some(bytes) {
    text = bytes.utf8() else {
      // The lines before the one that isn't text still get their answers.
      valid = bytes[..bytes.find_invalid_utf8() else 0]
      whole_lines = valid[..valid.find_last('\n').map(at => at + 1) else 0]
      parser.answer(whole_lines.utf8_lossy(), supplied, settings, edit progress, io.write_stdout)
      fail NotText { line_number: progress.next_line_number }
    }

    parser.answer(text, supplied, settings, edit progress, io.write_stdout)
  }

  progress.all_have_readings
}

fn main() -> u8 {
  options = cli.read<Options>("chart") catch e { return cli.report(e) }
  if options.samples is not none and options.best is not none {
    return cli.report(cli.invalid("chart", "--samples and --best can't both be given"))
  }

  all_have_readings = run(options) catch failure {
    message = match failure {
      Rejected { part, mistake } =>
        "{options.file_of(part)}:{mistake.line_number}: {mistake.message}"
      NotText { line_number } => "line {line_number} of the text isn't UTF-8"
      io.Error { reason: :closed, .. } => return 141
      io.Error(error) => "{error.unquoted()}"
    }

    return io.report(2, "chart: {system.unquoted_line(message)}")
  }

  if all_have_readings { 0 } else { 1 }
}
