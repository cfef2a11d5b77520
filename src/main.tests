// These tests run the real main on a simulated machine.
import big { Nat }
import sim
import server/scenarios { CommandResult, becomes_true, run_command, start_command, write_file }

const sample_words: [u8] = embed "../examples/sanskrit/words.txt"
const sample_joins: [u8] = embed "../examples/sanskrit/joins.txt"
const sample_grammar: [u8] = embed "../examples/sanskrit/grammar.txt"
const sample_text: [u8] = embed "../examples/sanskrit/text.txt"
const costed_words: [u8] = embed "../examples/costs/words.txt"
const costed_joins: [u8] = embed "../examples/costs/joins.txt"
const costed_grammar: [u8] = embed "../examples/costs/grammar.txt"

const files = "-w words -j joins -g grammar"
const counts_only = "{files} --samples 0"

fn with_samples(scene: fn()) {
  scenarios.run(
    main,
    autostart: false,
    files: [
      ("words", sample_words),
      ("joins", sample_joins),
      ("grammar", sample_grammar),
      ("text", sample_text),
    ],
    scene,
  )
}

fn refusal(message: Str) -> CommandResult {
  CommandResult { exit_code: 2, stderr: "chart: {message}\n" }
}

test "the sample text has the same counts on any number of threads" with scenarios {
  with_samples(() => {
    expect run_command("{counts_only} text -t {each(1, 4)}").stdout == """
      line 1: śvetodhāvati
        2 readings
      line 2: rāmaḥsītācavanaṃgacchati
        1 reading
      line 3: sītāgacchati
        2 readings

      """
  })
}

test "a sample shows its words, their changes of sound and its tree" with scenarios {
  with_samples(() => {
    expect run_command("{files} -t {each(1, 4)}", input: "śvetodhāvati").stdout == """
      line 1: śvetodhāvati
        2 readings
        1. śvā (ā+i>e) itaḥ (aḥ+_>o) dhāvati
           [Text [Clause [Subject [Nom śvā]] [Predicate [Adverb itaḥ] [Predicate [Verb dhāvati]]]]]
        2. śvetaḥ (aḥ+_>o) dhāvati
           [Text [Clause [Subject [Nom śvetaḥ]] [Predicate [Verb dhāvati]]]]

      """
    expect run_command("{files} -s 1", input: "sītāgacchati").stdout == """
      line 1: sītāgacchati
        2 readings
        1. sītā gacchati
           [Text [Clause [Subject [Nom sītā]] [Predicate [Verb gacchati]]]]

      """
  })
}

test "spaces, blank lines and the way that an accent is typed don't matter" with scenarios {
  with_samples(() => {
    expect run_command(counts_only, input: "\n \nra\u{304}mo gac chati\r\n")
      == CommandResult { stdout: "line 3: rāmogacchati\n  1 reading\n" }
    expect run_command(counts_only, input: "\u{feff}rāmogacchati")
      == CommandResult { stdout: "line 1: rāmogacchati\n  1 reading\n" }
    expect run_command(files, input: "") == CommandResult {}
  })
}

test "a byte order mark inside a file loses no word, rule or line" with scenarios {
  with_samples(() => {
    marked = each("words", "joins", "text")
    for (name, first, second) in [
      ("words", "a A", "b A"),
      ("joins", "b + b -> bb", "a + b -> ab"),
      ("text", "ab", "ab"),
    ] {
      write_file(name, "{first}\n{if name == marked { "\u{feff}" } else { "" }}{second}")
    }

    write_file("grammar", "S -> A A")
    expect run_command("{counts_only} text")
      == CommandResult { stdout: "line 1: ab\n  1 reading\nline 2: ab\n  1 reading\n" }
  })
}

// Puts some byte order marks between the text's characters.
fn with_marks(text: [u8]) -> Text {
  var letters = text.utf8_lossy().char_list()
  for _ in 0..Sim.below(20) { letters.insert(Sim.below(letters.size + 1), '\u{feff}') }
  letters.map(letter => "{letter}").join("")
}

test "no answer depends on the byte order marks in any file, wherever they are" (seed: u32)
    with scenarios {
  with_samples(() => {
    expected = run_command("{files} text")
    write_file("words", with_marks(sample_words))
    write_file("joins", with_marks(sample_joins))
    write_file("grammar", with_marks(sample_grammar))
    write_file("text", with_marks(sample_text))
    expect run_command("{files} text") == expected
  })
}

fn write_language(words: Str, joins: Str, grammar: Str) {
  write_file("words", words)
  write_file("joins", joins)
  write_file("grammar", grammar)
}

// The answer for `cāpi`, if its one reading is two words of the category A.
fn capi_on_line(number: Int) -> Text {
  "line {number}: cāpi\n  1 reading\n  1. ca (a+a>ā) api\n     [S [A ca] [A api]]\n"
}

test "a carriage return after a comment hides no rule" with scenarios {
  with_samples(() => {
    write_language("ca A\napi A\n", "i + a -> ya # glide\ra + a -> ā\r", "S -> A A\n")
    expect run_command(files, input: "cāpi\n") == CommandResult { stdout: capi_on_line(1) }
  })
}

test "a file may mix line endings, and its lines are numbered by them all" with scenarios {
  with_samples(() => {
    write_language("# words\rca A\r\napi A\r", "a + a -> ā\n", "S -> A A # two words\rS -> A\r")
    ca = "line 3: ca\n  1 reading\n  1. ca\n     [S [A ca]]\n"
    expect run_command(files, input: "cāpi\r\rca\r\ncāpi\n\rcāpi")
      == CommandResult { stdout: capi_on_line(1) + ca + capi_on_line(4) + capi_on_line(6) }

    write_language("ca A\napi A\niti A\n", "a + a -> ā\n", "S -> A A\n")
    write_file("text", "cāpi\r\r\ncāpi\r")
    expect run_command("{files} text")
      == CommandResult { stdout: capi_on_line(1) + capi_on_line(3) }

    write_file("grammar", "# grammar\rS -> A A\r\n\rS A\r")
    expect run_command(files, input: "cāpi\n")
      == refusal("grammar:4: expected `CATEGORY -> CATEGORIES`")
  })
}

// Gives each line one of the three endings. A line feed can't end an empty line after a carriage
// return, since the two would be one ending.
fn with_any_endings(text: [u8]) -> List<u8> {
  var mixed = List<u8>()
  for byte in text {
    if byte != '\n' {
      mixed.push(byte)
    } else if mixed.last() == '\r' {
      mixed.extend(sim.one_of(["\r", "\r\n"]))
    } else {
      mixed.extend(sim.one_of(["\r", "\r\n", "\n"]))
    }
  }

  mixed
}

// Puts in a few lines that do nothing, and now and then one that's refused or has no reading.
fn with_odd_lines(text: [u8]) -> List<u8> {
  var lines = text.split('\n').map(line => copy line)
  for _ in 0..Sim.below(6) {
    lines.insert(Sim.below(lines.size + 1), sim.one_of(["", " ", "\u{feff}", "# a"]).bytes)
  }

  if Sim.below(6) == 0 {
    lines.insert(Sim.below(lines.size + 1), [sim.one_of([u8('x'), 0xff])])
  }

  lines.join("\n")
}

test "no answer, message or line number depends on how the lines of any file end" (seed: u32)
    with scenarios {
  with_samples(() => {
    (words, joins) = (with_odd_lines(sample_words), with_odd_lines(sample_joins))
    (grammar, text) = (with_odd_lines(sample_grammar), with_odd_lines(sample_text))
    all = [("words", words), ("joins", joins), ("grammar", grammar), ("text", text)]
    for (name, content) in all { write_file(name, content) }
    expected = run_command("{files} text")

    for (name, content) in all { write_file(name, with_any_endings(content)) }
    expect run_command("{files} text") == expected
    expect run_command(files, input: with_any_endings(text)) == expected
  })
}

test "a line from a pipe is answered at its ending's first byte, and a pair is one ending" (
  seed: u32,
) with scenarios {
  with_samples(() => {
    process = start_command(counts_only)
    var expected = "", late = ""
    for number in 1..=5 {
      // The line feed of the last pair comes on its own, or with this line.
      if not late.is_empty() and Sim.below(2) == 0 {
        process.type_text(replace(edit late, ""))
        scenarios.wait(1s)
      }

      ending = sim.one_of(["\n", "\r", "\r\n"])
      is_blank = ending != "\n" and Sim.below(3) == 0
      sent = 1 + Sim.below(ending.size)
      process.type_text(late + (if is_blank { "" } else { "rāmogacchati" }) + ending[..sent])
      late = ending[sent..]
      if not is_blank { expected.add("line {number}: rāmogacchati\n  1 reading\n") }
      expect becomes_true(1s, () => process.stdout() == expected)
    }

    process.type_text(late)
    process.close_input()
    expect process.wait_for_exit(1m) == 0 and process.stdout() == expected
  })
}

test "a rule can put an accent on each sound of a class" with scenarios {
  with_samples(() => {
    write_file("words", "ca A\napi B")
    write_file("joins", "<V> = a i u\n<V> + a -> <V>\u{304}")
    write_file("grammar", "S -> A B")
    expect run_command(files, input: "cāpi") == CommandResult {
      stdout: "line 1: cāpi\n  1 reading\n  1. ca (a+a>ā) api\n     [S [A ca] [B api]]\n",
    }
  })
}

test "a line with no reading says why, and the rest are still parsed" with scenarios {
  with_samples(() => {
    expect run_command(counts_only, input: "rāmaḥgacchati\nrāmoxyz\nrāmaḥ\nrāmogacchati")
      == CommandResult {
        exit_code: 1,
        stdout: """
          line 1: rāmaḥgacchati
            0 readings: the line can't be divided into words from letter 6 on
          line 2: rāmoxyz
            0 readings: the line can't be divided into words from letter 5 on
          line 3: rāmaḥ
            0 readings: the line can be divided into words, but not as the grammar requires
          line 4: rāmogacchati
            1 reading

          """,
      }
  })
}

test "--stats gives the size of the chart" with scenarios {
  with_samples(() => {
    write_file("words", "a S")
    write_file("joins", "_ + _ -> _")
    write_file("grammar", "S -> S S")
    expect run_command("{files} --stats", input: "aaa").stdout
      .ends_with("  chart: 4 boundaries, 9 entries, 4 pairs combined\n")
  })
}

test "a mistake is reported with its file and line" with scenarios {
  with_samples(() => {
    write_file("bad", "\nS")
    expect run_command("-w bad -j joins -g grammar")
      == refusal("bad:2: expected a word and then its categories")
    expect run_command("-w words -j bad -g grammar")
      == refusal("bad:2: expected `ENDING + BEGINNING -> RESULT` or `<CLASS> = SOUNDS`")
    expect run_command("-w words -j joins -g bad")
      == refusal("bad:2: expected `CATEGORY -> CATEGORIES`")
  })
}

test "without --best, costs change nothing that's printed" with scenarios {
  with_samples(() => {
    joins = "a + a -> ā [5]\nca + a -> cā [1]\n"
    write_language("ca A [7]\nca A [2]\napi A\n", joins, "S -> A A [3] | A A\n")
    expect run_command(files, input: "cāpi\n") == CommandResult { stdout: capi_on_line(1) }
  })
}

test "a category that no rule uses may be misspelled, so it gets a warning" with scenarios {
  with_samples(() => {
    write_file("words", "rāmaḥ Nom\nsītā Nmo")
    write_file("grammar", "Subject -> Nom\nSubjcet -> Nom Nom")
    expect run_command(counts_only, input: "rāmaḥ") == CommandResult {
      stdout: "line 1: rāmaḥ\n  1 reading\n",
      stderr: "chart: warning: no rule of the grammar uses Nmo, Subjcet\n",
    }
  })
}

test "a mark that no word has gets a warning where it's written" with scenarios {
  with_samples(() => {
    write_language("ca A\napi A\niti A\n", "# glides\n<V> = a, i\n<V> + i -> <V>yi\n", "S -> A A\n")
    expected = CommandResult {
      exit_code: 1,
      stdout: """
        line 1: cayiti
          0 readings: the line can't be divided into words from letter 1 on
        line 2: apiyiti
          1 reading
          1. api (_+_>y) iti
             [S [A api] [A iti]]

        """,
      stderr: "chart: warning: joins:2: no listed word has the `,` in `a,`\n",
    }

    expect run_command(files, input: "cayiti\napiyiti\n") == expected

    write_file("words", "ca A\napi A\niti A\nx,y A\n")
    expect run_command(files, input: "cayiti\napiyiti\n")
      == CommandResult { ..expected, stderr: "" }
  })
}

fn never_finished(line_number: Int, name: Str) -> Text {
  reason = "can never be finished: no run of listed words is one"
  "chart: warning: grammar:{line_number}: `{name}` {reason}\n"
}

test "a category that can never be finished gets a warning at its first rule" with scenarios {
  with_samples(() => {
    grammar = "S -> A A | X A\nX -> Y A\n\nY -> X A\nY -> A Y\n"
    write_language("ca A\napi A\niti A\n", "a + a -> ā\n", grammar)
    expect run_command(files, input: "cāpi\n") == CommandResult {
      stdout: capi_on_line(1),
      stderr: never_finished(2, "X") + never_finished(4, "Y"),
    }

    write_file("grammar", "S -> S A")
    reason = "the line can be divided into words, but not as the grammar requires"
    expect run_command(files, input: "cāpi\n") == CommandResult {
      exit_code: 1,
      stdout: "line 1: cāpi\n  0 readings: {reason}\n",
      stderr: never_finished(1, "S"),
    }

    write_file("grammar", "S -> S A\nS -> X")
    expect run_command(files, input: "cāpi\n") == refusal("grammar:2: no word or rule makes `X`")
  })
}

const undivided_capi =
  "line 1: cāpi\n  0 readings: the line can't be divided into words from letter 1 on\n"

test "a result or a word that begins with a bare accent gets a warning" with scenarios {
  with_samples(() => {
    reason = "but an accented letter is one letter"
    write_language("ca A\napi A\niti A\n", "a + i -> e\n_ + a -> \u{304}\n", "S -> A A\n")
    expect run_command(files, input: "cāpi\n") == CommandResult {
      exit_code: 1,
      stdout: undivided_capi,
      stderr: "chart: warning: joins:2: the result begins with the bare accent U+0304, {reason}\n",
    }

    write_language("ca A\napi A\n\u{301}pi A\n", "a + a -> ā\n", "S -> A A\n")
    expect run_command(files, input: "cāpi\n") == CommandResult {
      stdout: capi_on_line(1),
      stderr: "chart: warning: words:3: the word begins with the bare accent U+0301, {reason}\n",
    }
  })
}

// Writes the file with some slips after its line `after`, each with a name of its own for `@`.
// Returns their places, as warnings give them.
fn write_with_slips(name: Str, text: [u8], slips: [Str], after: Int = 0) -> List<Text> {
  var lines = List<Text>(), places = List<Text>()
  for index, line in text.utf8_lossy().lines() {
    lines.push(line)
    if index + 1 >= after and Sim.below(8) == 0 {
      lines.push(sim.one_of(slips).replace("@", "Q{index}"))
      places.push("{name}:{lines.size}")
    }
  }

  write_file(name, with_any_endings(lines.join("\n")))
  places
}

test "each slip is reported once at its line, and changes no answer or exit code" (seed: u32)
    with scenarios {
  with_samples(() => {
    input = concat([sample_text, sim.one_of(["", "rāmaḥ"])])
    plain = run_command(files, input: input)
    expect plain.stderr == ""

    words = ["\u{301}q Nom", "q[2] Nom", "q\u{ad} Nom"]
    rules = [
      "<@> = a, i, u",
      "a. + i -> e",
      "a + -i -> e",
      "q + q -> \u{304}",
      "q + q -> q,",
      "<@> = \u{2060}",
    ]
    places = write_with_slips("words", sample_words, words)
      + write_with_slips("joins", sample_joins, rules)
      + write_with_slips("grammar", sample_grammar, ["@ -> @ Nom | Nom @"], after: 3)
    warned = run_command(files, input: input)
    expect warned.stdout == plain.stdout and warned.exit_code == plain.exit_code
    expect warned.stderr.lines().map(line => line.split_text(": ")[..3].join(": "))
      == places.map(place => "chart: warning: {place}")
  })
}

test "input that can't be read, or a wrong option, exits with 2" with scenarios {
  with_samples(() => {
    expect run_command("{files} missing") == refusal("missing: no such file or folder")
    write_file("binary", [u8('\n'), 0xff])
    expect run_command("{files} binary") == refusal("line 2 of the text isn't UTF-8")
    write_file("late", concat(["rāmogacchati\nrāmo", [u8(0xff)], "\nrāmogacchati\n"]))
    expect run_command("{counts_only} late") == CommandResult {
      ..refusal("line 2 of the text isn't UTF-8"),
      stdout: "line 1: rāmogacchati\n  1 reading\n",
    }

    for arguments in ["text", "{files} -t 0", "{files} -t 257", "{files} -s -1"] {
      expect run_command(arguments).exit_code == 2
    }
  })
}

test "a reader that goes away ends the tool with 141" with scenarios {
  with_samples(() => {
    process = start_command("{files} text")
    process.close_output()
    expect process.wait_for_exit(1m) == 141
  })
}

test "--best favors the fewest words when no costs are given" with scenarios {
  with_samples(() => {
    write_language(
      "śvā Nom\nśvetaḥ Nom\nitaḥ Adverb\ndhāvati Verb\n",
      "ā + i -> e\naḥ + d -> od\n",
      "S -> Nom Verb | Nom Adverb Verb\n",
    )
    done = run_command("{files} --best 5", input: "śvetodhāvati\nśvetaḥ\n")
    expect done.exit_code == 1 and done.stderr == ""
    expect done.stdout == """
      line 1: śvetodhāvati
        2 readings
        1. śvetaḥ (aḥ+_>o) dhāvati
           cost 2, 1 reading
           [S [Nom śvetaḥ] [Verb dhāvati]]
        2. śvā (ā+i>e) itaḥ (aḥ+_>o) dhāvati
           cost 3, 1 reading
           [S [Nom śvā] [Adverb itaḥ] [Verb dhāvati]]
      line 2: śvetaḥ
        0 readings: the line can be divided into words, but not as the grammar requires

      """
  })
}

test "whatever is given twice has the lower cost, and a division counts all its readings"
    with scenarios {
  with_samples(() => {
    write_language(
      "ca A [4]\nca B [2]\nca A [3]\napi A B [0]\ncāpi A [9]\ncāpi C [0]\n",
      "a + a -> ā [2]\n",
      "S -> A A [7] | B A [5] | A B [2] | A | C C\nS -> A A [1]\n",
    )
    done = run_command("{files} -b 3", input: "cāpi\n")
    expect done.exit_code == 0 and done.stderr == ""
    expect done.stdout == """
      line 1: cāpi
        4 readings
        1. ca (a+a>ā) api
           cost 6, 3 readings
           [S [A ca] [A api]]
        2. cāpi
           cost 9, 1 reading
           [S [A cāpi]]

      """
  })
}

test "a join costs the least of the rules that fit its two words" with scenarios {
  with_samples(() => {
    write_language(
      "tam A\nsa A\natra A\niti A\n",
      "_ + _ -> _ [10]\nm + a -> ma [3]\nsa + i -> sai [1]\na + i -> e [0]\n",
      "S -> A A\n",
    )
    done = run_command("{files} --best 1", input: "tamatra\ntamiti\nsaiti\nsaatra\nseti\n")
    expect done.exit_code == 0 and done.stderr == ""
    expect done.stdout == """
      line 1: tamatra
        1 reading
        1. tam atra
           cost 5, 1 reading
           [S [A tam] [A atra]]
      line 2: tamiti
        1 reading
        1. tam iti
           cost 12, 1 reading
           [S [A tam] [A iti]]
      line 3: saiti
        1 reading
        1. sa iti
           cost 3, 1 reading
           [S [A sa] [A iti]]
      line 4: saatra
        1 reading
        1. sa atra
           cost 12, 1 reading
           [S [A sa] [A atra]]
      line 5: seti
        1 reading
        1. sa (a+i>e) iti
           cost 2, 1 reading
           [S [A sa] [A iti]]

      """
  })
}

test "divisions of one cost are in order of their number of words, and then of their letters"
    with scenarios {
  with_samples(() => {
    write_language("a A [1]\naa A [2]\naaa A [3]\n", "_ + _ -> _\n", "S -> A | S A\n")
    done = run_command("{files} --best 11", input: "aaaaa\n")
    expect done.exit_code == 0 and done.stderr == ""
    expect done.stdout == """
      line 1: aaaaa
        13 readings
        1. aa aaa
           cost 5, 1 reading
           [S [S [A aa]] [A aaa]]
        2. aaa aa
           cost 5, 1 reading
           [S [S [A aaa]] [A aa]]
        3. a a aaa
           cost 5, 1 reading
           [S [S [S [A a]] [A a]] [A aaa]]
        4. a aa aa
           cost 5, 1 reading
           [S [S [S [A a]] [A aa]] [A aa]]
        5. a aaa a
           cost 5, 1 reading
           [S [S [S [A a]] [A aaa]] [A a]]
        6. aa a aa
           cost 5, 1 reading
           [S [S [S [A aa]] [A a]] [A aa]]
        7. aa aa a
           cost 5, 1 reading
           [S [S [S [A aa]] [A aa]] [A a]]
        8. aaa a a
           cost 5, 1 reading
           [S [S [S [A aaa]] [A a]] [A a]]
        9. a a a aa
           cost 5, 1 reading
           [S [S [S [S [A a]] [A a]] [A a]] [A aa]]
        10. a a aa a
            cost 5, 1 reading
            [S [S [S [S [A a]] [A a]] [A aa]] [A a]]
        11. a aa a a
            cost 5, 1 reading
            [S [S [S [S [A a]] [A aa]] [A a]] [A a]]

      """
  })
}

test "divisions that differ only in a change are in the order in which that's printed"
    with scenarios {
  with_samples(() => {
    write_language("ca A\napi A\n", "a + a -> a\na + _ -> _\n", "S -> A A\n")
    done = run_command("{files} --best 2", input: "capi\n")
    expect done.exit_code == 0 and done.stderr == ""
    expect done.stdout == """
      line 1: capi
        2 readings
        1. ca (_+a>_) api
           cost 2, 1 reading
           [S [A ca] [A api]]
        2. ca (a+_>_) api
           cost 2, 1 reading
           [S [A ca] [A api]]

      """
  })
}

test "a division's cost and its readings are exact when they're large" with scenarios {
  with_samples(() => {
    rules = "S -> A | S A [1000000] | S B [1000000]\n"
    write_language("a A [999999]\na B [1000000]\n", "_ + _ -> _ [1000000]\n", rules)
    count =
      "1018517988167243043134222844204689080525734196832968125318070224677190649881668353091698688"
    expected = """
      line 1: {"a".repeat(300)}
        {count} readings
        1. a{" a".repeat(299)}
           cost 897999700, {count} readings
           {"[S ".repeat(300)}[A a]]{" [A a]]".repeat(299)}

      """
    expect run_command("{files} --best 3 -t 4", input: "a".repeat(300))
      == CommandResult { stdout: expected }
  })
}

test "a cost that's too large, a wrong N, or --samples with --best exits with 2" with scenarios {
  with_samples(() => {
    expect run_command("{files} -b 1000 text").exit_code == 0
    for options in ["-b 0", "-b 1001", "-b -1", "-b x", "-b 3 -s 3", "--samples 0 --best 1"] {
      done = run_command("{files} {options} text")
      expect done.exit_code == 2 and done.stdout == ""
    }

    write_language("ca A\napi A\n", "a + i -> e [1000000]\na + a -> ā [1000001]\n", "S -> A A\n")
    expect run_command("{files} {each("--best", "--samples")} 1", input: "cāpi\n")
      == refusal("joins:2: expected a cost from `[0]` to `[1000000]`, but found `[1000001]`")
  })
}

test "the README's example of costs prints what it shows" with scenarios {
  with_samples(() => {
    write_file("words", costed_words)
    write_file("joins", costed_joins)
    write_file("grammar", costed_grammar)
    expect run_command("{files} --best 3", input: "śvetodhāvati\n") == CommandResult {
      stdout: """
        line 1: śvetodhāvati
          2 readings
          1. śvā (ā+i>e) itaḥ (aḥ+_>o) dhāvati
             cost 5, 1 reading
             [S [Nom śvā] [Adverb itaḥ] [Verb dhāvati]]
          2. śvetaḥ (aḥ+_>o) dhāvati
             cost 7, 1 reading
             [S [Nom śvetaḥ] [Verb dhāvati]]

        """,
    }
  })
}

fn write_edition_language() {
  write_file(
    "words",
    """
      rāmaḥ Nom
      sītā Nom
      śvā Nom
      śvetaḥ Nom
      itaḥ Adverb
      atra Adverb
      gacchati Verb
      āgacchati Verb
      icchati Verb
      dhāvati Verb
      """,
  )
  write_file(
    "joins",
    """
      a + g -> ag
      ā + g -> āg
      ā + ā -> ā
      ā + i -> e
      aḥ + d -> od
      aḥ + g -> og
      aḥ + a -> o'
      aḥ + i -> ai
      """,
  )
  write_file("grammar", "S -> Nom Verb | Nom Adverb Verb | Nom\n")
}

test "with --spaces, two words can't fuse at a space" with scenarios {
  with_samples(() => {
    write_edition_language()
    done = run_command("{files} --spaces --best 5", input: "sītā gacchati\nsītāgacchati\n")
    expect done.exit_code == 0 and done.stderr == ""
    expect done.stdout == """
      line 1: sītā gacchati
        1 reading
        1. sītā gacchati
           cost 2, 1 reading
           [S [Nom sītā] [Verb gacchati]]
      line 2: sītāgacchati
        2 readings
        1. sītā (_+ā>_) āgacchati
           cost 2, 1 reading
           [S [Nom sītā] [Verb āgacchati]]
        2. sītā gacchati
           cost 2, 1 reading
           [S [Nom sītā] [Verb gacchati]]

      """
  })
}

test "without --spaces, two words can fuse at a space" with scenarios {
  with_samples(() => {
    write_edition_language()
    done = run_command("{files} --best 5", input: "sītā gacchati\n")
    expect done.exit_code == 0 and done.stderr == ""
    expect done.stdout == """
      line 1: sītāgacchati
        2 readings
        1. sītā (_+ā>_) āgacchati
           cost 2, 1 reading
           [S [Nom sītā] [Verb āgacchati]]
        2. sītā gacchati
           cost 2, 1 reading
           [S [Nom sītā] [Verb gacchati]]

      """
  })
}

test "sounds change across a space" with scenarios {
  with_samples(() => {
    write_edition_language()
    done = run_command(
      "{files} --spaces",
      input: "rāmo gacchati\nrāmo 'tra gacchati\nrāmo' tragacchati\nrāma icchati\n",
    )
    expect done.exit_code == 0 and done.stderr == ""
    expect done.stdout == """
      line 1: rāmo gacchati
        1 reading
        1. rāmaḥ (aḥ+_>o) gacchati
           [S [Nom rāmaḥ] [Verb gacchati]]
      line 2: rāmo 'tra gacchati
        1 reading
        1. rāmaḥ (aḥ+a>o') atra gacchati
           [S [Nom rāmaḥ] [Adverb atra] [Verb gacchati]]
      line 3: rāmo' tragacchati
        1 reading
        1. rāmaḥ (aḥ+a>o') atra gacchati
           [S [Nom rāmaḥ] [Adverb atra] [Verb gacchati]]
      line 4: rāma icchati
        1 reading
        1. rāmaḥ (ḥ+_>_) icchati
           [S [Nom rāmaḥ] [Verb icchati]]

      """
  })
}

test "a space rules out the divisions that have no join there" with scenarios {
  with_samples(() => {
    write_edition_language()
    done = run_command(
      "{files} --spaces --best 1",
      input: "śveto dhāvati\nśv eto dhāvati\nśve todhāvati\n",
    )
    expect done.exit_code == 0 and done.stderr == ""
    expect done.stdout == """
      line 1: śveto dhāvati
        2 readings
        1. śvetaḥ (aḥ+_>o) dhāvati
           cost 2, 1 reading
           [S [Nom śvetaḥ] [Verb dhāvati]]
      line 2: śv eto dhāvati
        1 reading
        1. śvā (ā+i>e) itaḥ (aḥ+_>o) dhāvati
           cost 3, 1 reading
           [S [Nom śvā] [Adverb itaḥ] [Verb dhāvati]]
      line 3: śve todhāvati
        1 reading
        1. śvā (ā+i>e) itaḥ (aḥ+_>o) dhāvati
           cost 3, 1 reading
           [S [Nom śvā] [Adverb itaḥ] [Verb dhāvati]]

      """
  })
}

test "a heading has one plain space for each run between letters" with scenarios {
  with_samples(() => {
    write_edition_language()
    done = run_command("{files} --spaces", input: "  sītā \t gacchati \n \t\nsītā\u{a0}gacchati\n")
    expect done.exit_code == 0 and done.stderr == ""
    expect done.stdout == """
      line 1: sītā gacchati
        1 reading
        1. sītā gacchati
           [S [Nom sītā] [Verb gacchati]]
      line 3: sītā gacchati
        1 reading
        1. sītā gacchati
           [S [Nom sītā] [Verb gacchati]]

      """
  })
}

test "a line with spaces and no reading says why, and its spaces aren't numbered" with scenarios {
  with_samples(() => {
    write_edition_language()
    done = run_command(
      "{files} --spaces",
      input: "śveto dhā vati\nsī tāgacchati\nrāmo 'tra gac chati\nśve taḥ\nśvetaḥ\n",
    )
    expect done.exit_code == 1 and done.stderr == ""
    expect done.stdout == """
      line 1: śveto dhā vati
        0 readings: the line can't be divided into words from letter 6 on
      line 2: sī tāgacchati
        0 readings: the line can't be divided into words from letter 1 on
      line 3: rāmo 'tra gac chati
        0 readings: the line can't be divided into words from letter 9 on
      line 4: śve taḥ
        0 readings: the line can be divided into words, but not as the grammar requires
      line 5: śvetaḥ
        1 reading
        1. śvetaḥ
           [S [Nom śvetaḥ]]

      """
  })
}

test "a long line with spaces has an exact count" with scenarios {
  with_samples(() => {
    write_language("a A\naa A\n", "_ + _ -> _\n", "S -> A | S A\n")
    long = [64, 130, 1, 105].map(size => "a".repeat(size)).join(" ")
    done = run_command("{counts_only} --spaces -t 4", input: "aaaaa\naa aaa\n{long}\n")
    expect done.exit_code == 0 and done.stderr == ""
    expect done.stdout == """
      line 1: aaaaa
        8 readings
      line 2: aa aaa
        6 readings
      line 3: {long}
        116362313967200801298301111805781990814806661369279885229772755 readings

      """
  })
}

test "--spaces changes no answer for lines with no space between their letters" with scenarios {
  with_samples(() => {
    (options, input) = (each("--stats", "--best 2"), concat([sample_text, " rāmoxyz\t\nrāmaḥ "]))
    expect run_command("{files} {options} --spaces", input: input)
      == run_command("{files} {options}", input: input)
  })
}

test "the README's example of spaces prints what it shows" with scenarios {
  with_samples(() => {
    expect run_command("{files} --spaces", input: "sītā gacchati\n") == CommandResult {
      stdout: """
        line 1: sītā gacchati
          1 reading
          1. sītā gacchati
             [Text [Clause [Subject [Nom sītā]] [Predicate [Verb gacchati]]]]

        """,
    }
  })
}

test "a long line under a heading has an exact count" with scenarios {
  with_samples(() => {
    rules = "Chapter -> Clause Text\nText -> Clause | Text Clause\nClause -> Nom Verb | Nom Aux\n"
    write_language("n Nom\nv Verb Aux\n", "_ + _ -> _\n", rules)
    (long, count) = ("nv".repeat(8000), Nat.from_u64(2).pow(8000).decimal())
    expect run_command(counts_only, input: "{long}\n")
      == CommandResult { stdout: "line 1: {long}\n  {count} readings\n" }
  })
}

fn write_elisions(more_joins: Str) {
  joins = "<V> = a i u\na + <V> -> <V>\n{more_joins}"
  write_language("na Not\nidha Word\natthi Word\n", joins, "S -> Not Word\n")
}

test "a letter that's repeated through a class is that word's" with scenarios {
  with_samples(() => {
    write_elisions("")
    done = run_command("{files} --spaces", input: "n idha\nn atthi\nna tthi\n")
    expect done.exit_code == 1 and done.stderr == ""
    expect done.stdout == """
      line 1: n idha
        1 reading
        1. na (a+_>_) idha
           [S [Not na] [Word idha]]
      line 2: n atthi
        1 reading
        1. na (a+_>_) atthi
           [S [Not na] [Word atthi]]
      line 3: na tthi
        0 readings: the line can't be divided into words from letter 2 on

      """
  })
}

test "a rule with a class and the same one written out can make two changes" with scenarios {
  with_samples(() => {
    write_elisions("a + a -> a [4]\n")
    done = run_command("{files} --best 5", input: "natthi\n")
    expect done.exit_code == 0 and done.stderr == ""
    expect done.stdout == """
      line 1: natthi
        2 readings
        1. na (a+_>_) atthi
           cost 2, 1 reading
           [S [Not na] [Word atthi]]
        2. na (_+a>_) atthi
           cost 6, 1 reading
           [S [Not na] [Word atthi]]

      """
  })
}

// Returns the warnings for a word and a rule that lose one of the two readings of `śvetodhāvati`.
fn warnings_with(word: Str, rule: Str) -> Text {
  write_language(
    "śvā Nom\nśvetaḥ Nom\n{word} Adverb\ndhāvati Verb\n",
    "aḥ + d -> od\n{rule}\n",
    "S -> Nom Verb | Nom Adverb Verb\n",
  )
  done = run_command(files, input: "śvetodhāvati\n")
  expect done.exit_code == 0
  expect done.stdout == """
    line 1: śvetodhāvati
      1 reading
      1. śvetaḥ (aḥ+_>o) dhāvati
         [S [Nom śvetaḥ] [Verb dhāvati]]

    """
  done.stderr
}

test "a word or a result that ends in a comma or like a cost gets a warning" with scenarios {
  with_samples(() => {
    slip = each(",", "[2]")
    expect warnings_with("itaḥ", "ā + i -> e{slip}")
      == "chart: warning: joins:2: the result ends in `{slip}`, which is read as part of it\n"
    expect warnings_with("itaḥ{slip}", "ā + i -> e")
      == "chart: warning: words:3: the word ends in `{slip}`, which is read as part of it\n"
  })
}

fn drawn_field(parts: [Str]) -> Text {
  List.filled_by(1 + Sim.below(3), _ => sim.one_of(parts)).join("")
}

// Tries each way to cut a field in two.
fn slip_ending(field: Str) -> Text? {
  for at in 1..field.size {
    end = field.bytes[at..].utf8() else continue
    if end == "," { return end }
    digits = end.strip_prefix("[")?.strip_suffix("]") else continue
    if digits != "" and digits.bytes.all(byte => byte is '0'..='9') { return end }
  }

  none
}

// Lists the warnings for these lines that have these words.
fn warnings_about(topic: Str, words: [Text], rules: [Text]) -> List<Text> {
  write_language(words.join("\n"), rules.join("\n"), "S -> A")
  done = run_command(files, input: "")
  expect done.exit_code == 0
  done.stderr.lines()
    .filter(line => line.contains(topic))
    .map(line => copy line.trim_prefix("chart: warning: "))
}

test "just the words and results that end in a slip are reported, whatever they're made of" (
  seed: u32,
) with scenarios {
  with_samples(() => {
    parts = ["ā", ",", ",", "[2]", "[2]", "[02]", "[99999999999999999999]", "[", "2]", "]", "[३]"]
    var words = List<Text>(), rules: List<Text> = ["<V> = a, [2]"], expected = List<Text>()
    reason = "which is read as part of it"
    for _ in 0..20 {
      word = drawn_field(parts)
      words.push("{word} A{sim.one_of(["", " [2]", " B,", " # a,"])}")
      if slip_ending(word) is some(slip) {
        expected.push("words:{words.size}: the word ends in `{slip}`, {reason}")
      }
    }

    for _ in 0..20 {
      (left, right) = (sim.one_of(["", "<V>"]), sim.one_of(["", "", "<V>"]))
      (beginning, written) = (drawn_field(parts) + right, left + drawn_field(parts) + right)
      rules.push("{left}{drawn_field(parts)} + {beginning} -> {written}{sim.one_of(["", " [2]"])}")
      if slip_ending(written) is some(slip) and slip_ending("x{beginning}") != slip {
        expected.push("joins:{rules.size}: the result ends in `{slip}`, {reason}")
      }
    }

    expect warnings_about(" ends in ", words, rules) == expected
  })
}

fn invisible(place: Str, code: Str) -> Text {
  "{place}: the invisible character U+{code} is read as a letter"
}

test "an invisible character in a word or a rule gets a warning" with scenarios {
  with_samples(() => {
    expect warnings_with("i\u{ad}taḥ", "ā + i -> e")
      == "chart: warning: {invisible("words:3", "00AD")}\n"
    expect warnings_with("itaḥ", "ā\u{200b} + i -> e")
      == "chart: warning: {invisible("joins:2", "200B")}\n"
  })
}

// Puts a drawn character, or none, at each `@` and `%` of a line. Returns it with the code of the
// first at an `@` that calls for a warning.
fn with_unseen(line: Str) -> (Text, Text?) {
  reported = [
    ("\u{ad}", "00AD"),
    ("\u{200b}", "200B"),
    ("\u{200e}", "200E"),
    ("\u{200f}", "200F"),
    ("\u{2060}", "2060"),
  ]
  others = ["", "", "\u{200c}", "\u{200d}", "\u{ac}", "\u{2061}", "í", "ṭ"]
  var text = "", first: Text? = none
  for letter in line.chars {
    if letter != '@' and letter != '%' {
      text.push_char(letter)
    } else if Sim.below(4) == 0 {
      (unseen, code) = sim.one_of(reported)
      text.add(unseen)
      if letter == '@' and first is none { first = code }
    } else {
      text.add(sim.one_of(others))
    }
  }

  (text, first)
}

test "each line with invisible letters is reported once, by the first of them" (seed: u32)
    with scenarios {
  with_samples(() => {
    var words: List<Text> = ["a A"], rules: List<Text> = ["<\u{ad}> = a\u{200e}"]
    var expected: List<Text> = []
    for _ in 0..10 {
      (line, first) = with_unseen("@a@b@ B% #%")
      words.push(line)
      if first is some(code) { expected.push(invisible("words:{words.size}", code)) }
    }

    // A class's name isn't letters, and its sounds are only reported where they're spelled.
    expected.push(invisible("joins:1", "200E"))
    for n in 0..20 {
      shapes = ["<C{n}> = @a V b@ #%", "@a@ + @b@ -> @c@ [1] #%", "Va@ + b@V -> Vc@V", "#%"]
      (line, first) = with_unseen(sim.one_of(shapes).replace("V", "<\u{ad}>"))
      rules.push(line)
      if first is some(code) { expected.push(invisible("joins:{rules.size}", code)) }
    }

    expect warnings_about(" U+", words, rules) == expected
  })
}

test "an invisible character is still a letter, and the text's gets no warning" with scenarios {
  with_samples(() => {
    write_language("a\u{200b}b A\n", "", "S -> A\n")
    done = run_command("{counts_only} --spaces", input: "a\u{200b}b\n")
    expect done == CommandResult {
      stdout: "line 1: a\u{200b}b\n  1 reading\n",
      stderr: "chart: warning: {invisible("words:1", "200B")}\n",
    }
  })
}
