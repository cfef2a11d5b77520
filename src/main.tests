// Runs the real main on a simulated machine. This file has what the tests in command/ share, and
// then the tests of how a run can fail.
import server/scenarios { CommandResult, run_command, start_command, write_file }

pub const sample_words: [u8] = embed "../examples/sanskrit/words.txt"
pub const sample_joins: [u8] = embed "../examples/sanskrit/joins.txt"
pub const sample_grammar: [u8] = embed "../examples/sanskrit/grammar.txt"
pub const sample_text: [u8] = embed "../examples/sanskrit/text.txt"

pub const files = "-w words -j joins -g grammar"
pub const counts_only = "{files} --samples 0"

pub fn with_samples(scene: fn()) {
  scenarios.run(
    main,
    autostart: false,
    files: [
      ("words", sample_words),
      ("joins", sample_joins),
      ("grammar", sample_grammar),
      ("text", sample_text),
    ],
    scene,
  )
}

pub fn write_language(words: Str, joins: Str, grammar: Str) {
  write_file("words", words)
  write_file("joins", joins)
  write_file("grammar", grammar)
}

pub fn refusal(message: Str) -> CommandResult {
  CommandResult { exit_code: 2, stderr: "chart: {message}\n" }
}

// The answer for `cāpi`, if its one reading is two words of the category A.
pub fn capi_on_line(number: Int) -> Text {
  "line {number}: cāpi\n  1 reading\n  1. ca (a+a>ā) api\n     [S [A ca] [A api]]\n"
}

test "a mistake is reported with its file and line" with scenarios {
  with_samples(() => {
    write_file("bad", "\nS")
    expect run_command("-w bad -j joins -g grammar")
      == refusal("bad:2: expected a word and then its categories")
    expect run_command("-w words -j bad -g grammar")
      == refusal("bad:2: expected `ENDING + BEGINNING -> RESULT` or `<CLASS> = SOUNDS`")
    expect run_command("-w words -j joins -g bad")
      == refusal("bad:2: expected `CATEGORY -> CATEGORIES`")
  })
}

test "rules that go in a circle are a mistake" with scenarios {
  with_samples(() => {
    write_language("ca A\napi B\n", "a + a -> ā\n", "S -> A B\nA -> B\nB -> A\n")
    expect run_command(files, input: "cāpi\n")
      == refusal("grammar:2: `A -> B -> A` goes in a circle, which would give endless readings")
  })
}

test "input that can't be read, or a wrong option, exits with 2" with scenarios {
  with_samples(() => {
    expect run_command("{files} missing") == refusal("missing: no such file or folder")
    write_file("binary", [u8('\n'), 0xff])
    expect run_command("{files} binary") == refusal("line 2 of the text isn't UTF-8")
    write_file("late", concat(["rāmogacchati\nrāmo", [u8(0xff)], "\nrāmogacchati\n"]))
    expect run_command("{counts_only} late") == CommandResult {
      ..refusal("line 2 of the text isn't UTF-8"),
      stdout: "line 1: rāmogacchati\n  1 reading\n",
    }

    for arguments in ["text", "{files} -t 0", "{files} -t 257", "{files} -s -1"] {
      expect run_command(arguments).exit_code == 2
    }
  })
}

test "a reader that goes away ends the tool with 141" with scenarios {
  with_samples(() => {
    process = start_command("{files} text")
    process.close_output()
    expect process.wait_for_exit(1m) == 141
  })
}
