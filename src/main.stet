// The command: reads the scholar's three files, and reports on each line of her text.
import cli
import cores
import io
import system
import ./agenda { Pace, Threads }
import ./language { Language, Part, Rejected }
import ./report

// Counts the ways in which each line of a text can be divided into words and understood.
data Options {
  words: cli.File,    // the word list
  joins: cli.File,    // the joining rules
  grammar: cli.File,  // the grammar
  samples: Size = 3,  // how many readings of each line to show
  threads: Threads?,  // how many threads to use, in place of one for each core
  stats: Bool,        // also print the size of each line's chart
  text: cli.File?,    // the lines to parse (default: standard input)
}

Options is cli.Cli {
  words as "-w --words"
  joins as "-j --joins"
  grammar as "-g --grammar"
  samples as "-s --samples"
  threads as "-t --threads"
  text as "TEXT"
}

data NotText { line_number: Int }

fn Options.file_of(self, part: Part) -> Path {
  match part {
    :words => @words.path()
    :joins => @joins.path()
    :grammar => @grammar.path()
  }
}

// Returns whether every line has a reading.
fn run(options: Options) -> Bool {
  threads = options.threads else cores.count()
  cores.at_most(threads)
  supplied = language.read(
    io.read_text(options.words.path()),
    io.read_text(options.joins.path()),
    io.read_text(options.grammar.path()),
    keeps_sequences: options.stats,
  )
  unused = supplied.grammar.unused_categories().join(", ")
  if not unused.is_empty() {
    Log.line("chart: warning: no rule of the grammar uses {system.unquoted_line(unused)}")
  }

  settings = report.Settings {
    pace: Pace { threads, min_batch: 1 },
    samples: options.samples,
    shows_stats: options.stats,
  }

  input = io.reader_or_stdin(options.text?.path())
  var desk = report.Desk(supplied), line_number = 0, all_have_readings = true
  input.each_line(line => {
    line_number += 1
    letters = report.letters(line.utf8() else fail NotText { line_number })
    if letters.is_empty() { return }

    io.with_stdout(add => {
      add("line {line_number}: {letters}\n")
      has_reading = desk.describe(letters, supplied, settings, add)
      if not has_reading { all_have_readings = false }
    })
  })

  all_have_readings
}

fn main() -> u8 {
  options = cli.read<Options>("chart") catch e { return cli.report(e) }
  all_have_readings = run(options) catch failure {
    message = match failure {
      Rejected { part, mistake } =>
        "{options.file_of(part)}:{mistake.line_number}: {mistake.message}"
      NotText { line_number } => "line {line_number} of the text isn't UTF-8"
      io.Error(error) => "{error.unquoted()}"
    }

    return io.report(2, "chart: {system.unquoted_line(message)}")
  }

  if all_have_readings { 0 } else { 1 }
}
