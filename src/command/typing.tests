// What makes no difference in how a file is typed: byte order marks, and the kinds of line break.
import sim
import server/scenarios { CommandResult, becomes_true, run_command, start_command, write_file }
import ../main {
  capi_on_line, counts_only, files, refusal, sample_grammar, sample_joins, sample_text,
  sample_words, with_samples, write_language,
}

// Puts some byte order marks between the text's characters.
fn with_marks(text: [u8]) -> Text {
  var letters = text.utf8_lossy().char_list()
  for _ in 0..Sim.below(20) { letters.insert(Sim.below(letters.size + 1), '\u{feff}') }
  letters.map(letter => "{letter}").join("")
}

// Gives each line one of the three line breaks. A line feed can't end an empty line after a
// carriage return, since the two would be one break.
pub fn with_any_line_breaks(text: [u8]) -> List<u8> {
  var mixed = List<u8>()
  for byte in text {
    if byte != '\n' {
      mixed.push(byte)
    } else if mixed.last() == '\r' {
      mixed.extend(sim.one_of(["\r", "\r\n"]))
    } else {
      mixed.extend(sim.one_of(["\r", "\r\n", "\n"]))
    }
  }

  mixed
}

// Puts in a few lines that do nothing, and now and then one that's refused or has no reading.
fn with_odd_lines(text: [u8]) -> List<u8> {
  var lines = text.split('\n').map(line => copy line)
  for _ in 0..Sim.below(6) {
    lines.insert(Sim.below(lines.size + 1), sim.one_of(["", " ", "\u{feff}", "# a"]).bytes)
  }

  if Sim.below(6) == 0 {
    lines.insert(Sim.below(lines.size + 1), [sim.one_of([u8('x'), 0xff])])
  }

  lines.join("\n")
}

test "spaces, blank lines and the way that an accent is typed don't matter" with scenarios {
  with_samples(() => {
    expect run_command(counts_only, input: "\n \nra\u{304}mo gac chati\r\n")
      == CommandResult { stdout: "line 3: rāmogacchati\n  1 reading\n" }
    expect run_command(counts_only, input: "\u{feff}rāmogacchati")
      == CommandResult { stdout: "line 1: rāmogacchati\n  1 reading\n" }
    expect run_command(files, input: "") == CommandResult {}
  })
}

test "a byte order mark inside a file loses no word, rule or line" with scenarios {
  with_samples(() => {
    marked = each("words", "joins", "text")
    for (name, first, second) in [
      ("words", "a A", "b A"),
      ("joins", "b + b -> bb", "a + b -> ab"),
      ("text", "ab", "ab"),
    ] {
      write_file(name, "{first}\n{if name == marked { "\u{feff}" } else { "" }}{second}")
    }

    write_file("grammar", "S -> A A")
    expect run_command("{counts_only} text")
      == CommandResult { stdout: "line 1: ab\n  1 reading\nline 2: ab\n  1 reading\n" }
  })
}

test "no answer depends on the byte order marks in any file, wherever they are" (seed: u32)
    with scenarios {
  with_samples(() => {
    expected = run_command("{files} text")
    write_file("words", with_marks(sample_words))
    write_file("joins", with_marks(sample_joins))
    write_file("grammar", with_marks(sample_grammar))
    write_file("text", with_marks(sample_text))
    expect run_command("{files} text") == expected
  })
}

test "a carriage return after a comment hides no rule" with scenarios {
  with_samples(() => {
    write_language("ca A\napi A\n", "i + a -> ya # glide\ra + a -> ā\r", "S -> A A\n")
    expect run_command(files, input: "cāpi\n") == CommandResult { stdout: capi_on_line(1) }
  })
}

test "a file may mix line breaks, and its lines are numbered by them all" with scenarios {
  with_samples(() => {
    write_language("# words\rca A\r\napi A\r", "a + a -> ā\n", "S -> A A # two words\rS -> A\r")
    ca = "line 3: ca\n  1 reading\n  1. ca\n     [S [A ca]]\n"
    expect run_command(files, input: "cāpi\r\rca\r\ncāpi\n\rcāpi")
      == CommandResult { stdout: capi_on_line(1) + ca + capi_on_line(4) + capi_on_line(6) }

    write_language("ca A\napi A\niti A\n", "a + a -> ā\n", "S -> A A\n")
    write_file("text", "cāpi\r\r\ncāpi\r")
    expect run_command("{files} text")
      == CommandResult { stdout: capi_on_line(1) + capi_on_line(3) }

    write_file("grammar", "# grammar\rS -> A A\r\n\rS A\r")
    expect run_command(files, input: "cāpi\n")
      == refusal("grammar:4: expected `CATEGORY -> CATEGORIES`")
  })
}

test "no answer, message or line number depends on how the lines of any file end" (seed: u32)
    with scenarios {
  with_samples(() => {
    (words, joins) = (with_odd_lines(sample_words), with_odd_lines(sample_joins))
    (grammar, text) = (with_odd_lines(sample_grammar), with_odd_lines(sample_text))
    all = [("words", words), ("joins", joins), ("grammar", grammar), ("text", text)]
    for (name, content) in all { write_file(name, content) }
    expected = run_command("{files} text")

    for (name, content) in all { write_file(name, with_any_line_breaks(content)) }
    expect run_command("{files} text") == expected
    expect run_command(files, input: with_any_line_breaks(text)) == expected
  })
}

test "a line from a pipe is answered at its break's first byte, and a pair is one break" (seed: u32)
    with scenarios {
  with_samples(() => {
    process = start_command(counts_only)
    var expected = "", late = ""
    for number in 1..=5 {
      // The line feed of the last pair comes on its own, or with this line.
      if not late.is_empty() and Sim.below(2) == 0 {
        process.type_text(replace(edit late, ""))
        scenarios.wait(1s)
      }

      line_break = sim.one_of(["\n", "\r", "\r\n"])
      is_blank = line_break != "\n" and Sim.below(3) == 0
      sent = 1 + Sim.below(line_break.size)
      process.type_text(late + (if is_blank { "" } else { "rāmogacchati" }) + line_break[..sent])
      late = line_break[sent..]
      if not is_blank { expected.add("line {number}: rāmogacchati\n  1 reading\n") }
      expect becomes_true(1s, () => process.stdout() == expected)
    }

    process.type_text(late)
    process.close_input()
    expect process.wait_for_exit(1m) == 0 and process.stdout() == expected
  })
}
