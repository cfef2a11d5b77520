// The command's warnings about the scholar's files.
import sim
import server/scenarios { CommandResult, run_command, write_file }
import ../main {
  capi_on_line, counts_only, files, refusal, sample_grammar, sample_joins, sample_text,
  sample_words, with_samples, write_language,
}
import ./typing { with_any_line_breaks }

fn never_finished(line_number: Int, name: Str) -> Text {
  reason = "can never be finished: no run of listed words is one"
  "chart: warning: grammar:{line_number}: `{name}` {reason}\n"
}

fn invisible(place: Str, code: Str) -> Text {
  "{place}: the invisible character U+{code} is read as a letter"
}

const undivided_capi =
  "line 1: cāpi\n  0 readings: the line can't be divided into words from letter 1 on\n"

// Returns the warnings for a word and a rule that lose one of the two readings of `śvetodhāvati`.
fn warnings_with(word: Str, rule: Str) -> Text {
  write_language(
    "śvā Nom\nśvetaḥ Nom\n{word} Adverb\ndhāvati Verb\n",
    "aḥ + d -> od\n{rule}\n",
    "S -> Nom Verb | Nom Adverb Verb\n",
  )
  done = run_command(files, input: "śvetodhāvati\n")
  expect done.exit_code == 0
  expect done.stdout == """
    line 1: śvetodhāvati
      1 reading
      1. śvetaḥ (aḥ+_>o) dhāvati
         [S [Nom śvetaḥ] [Verb dhāvati]]

    """
  done.stderr
}

// Lists the warnings for these lines that have these words.
fn warnings_about(topic: Str, words: [Text], rules: [Text]) -> List<Text> {
  write_language(words.join("\n"), rules.join("\n"), "S -> A")
  done = run_command(files, input: "")
  expect done.exit_code == 0
  done.stderr.lines()
    .filter(line => line.contains(topic))
    .map(line => copy line.trim_prefix("chart: warning: "))
}

fn drawn_field(parts: [Str]) -> Text {
  List.filled_by(1 + Sim.below(3), _ => sim.one_of(parts)).join("")
}

// Tries each way to cut a field in two.
fn slip_suffix(field: Str) -> Text? {
  for at in 1..field.size {
    end = field.bytes[at..].utf8() else continue
    if end == "," { return end }
    digits = end.strip_prefix("[")?.strip_suffix("]") else continue
    if digits != "" and digits.bytes.all(byte => byte is '0'..='9') { return end }
  }

  none
}

// Puts a drawn character, or none, at each `@` and `%` of a line. Returns it with the code of the
// first at an `@` that calls for a warning.
fn with_unseen(line: Str) -> (Text, Text?) {
  reported = [
    ("\u{ad}", "00AD"),
    ("\u{200b}", "200B"),
    ("\u{200e}", "200E"),
    ("\u{200f}", "200F"),
    ("\u{2060}", "2060"),
  ]
  others = ["", "", "\u{200c}", "\u{200d}", "\u{ac}", "\u{2061}", "í", "ṭ"]
  var text = "", first: Text? = none
  for letter in line.chars {
    if letter != '@' and letter != '%' {
      text.push_char(letter)
    } else if Sim.below(4) == 0 {
      (unseen, code) = sim.one_of(reported)
      text.add(unseen)
      if letter == '@' and first is none { first = code }
    } else {
      text.add(sim.one_of(others))
    }
  }

  (text, first)
}

// Writes the file with some slips after its line `after`, each with a name of its own for `@`.
// Returns their places, as warnings give them.
fn write_with_slips(name: Str, text: [u8], slips: [Str], after: Int = 0) -> List<Text> {
  var lines = List<Text>(), places = List<Text>()
  for index, line in text.utf8_lossy().lines() {
    lines.push(line)
    if index + 1 >= after and Sim.below(8) == 0 {
      lines.push(sim.one_of(slips).replace("@", "Q{index}"))
      places.push("{name}:{lines.size}")
    }
  }

  write_file(name, with_any_line_breaks(lines.join("\n")))
  places
}

test "a mark that no word has gets a warning where it's written" with scenarios {
  with_samples(() => {
    write_language("ca A\napi A\niti A\n", "# glides\n<V> = a, i\n<V> + i -> <V>yi\n", "S -> A A\n")
    expected = CommandResult {
      exit_code: 1,
      stdout: """
        line 1: cayiti
          0 readings: the line can't be divided into words from letter 1 on
        line 2: apiyiti
          1 reading
          1. api (_+_>y) iti
             [S [A api] [A iti]]

        """,
      stderr: "chart: warning: joins:2: no listed word has the `,` in `a,`\n",
    }

    expect run_command(files, input: "cayiti\napiyiti\n") == expected

    write_file("words", "ca A\napi A\niti A\nx,y A\n")
    expect run_command(files, input: "cayiti\napiyiti\n")
      == CommandResult { ..expected, stderr: "" }
  })
}

test "a result or a word that begins with a bare accent gets a warning" with scenarios {
  with_samples(() => {
    reason = "but an accented letter is one letter"
    write_language("ca A\napi A\niti A\n", "a + i -> e\n_ + a -> \u{304}\n", "S -> A A\n")
    expect run_command(files, input: "cāpi\n") == CommandResult {
      exit_code: 1,
      stdout: undivided_capi,
      stderr: "chart: warning: joins:2: the result begins with the bare accent U+0304, {reason}\n",
    }

    write_language("ca A\napi A\n\u{301}pi A\n", "a + a -> ā\n", "S -> A A\n")
    expect run_command(files, input: "cāpi\n") == CommandResult {
      stdout: capi_on_line(1),
      stderr: "chart: warning: words:3: the word begins with the bare accent U+0301, {reason}\n",
    }
  })
}

test "a word or a result that ends in a comma or like a cost gets a warning" with scenarios {
  with_samples(() => {
    slip = each(",", "[2]")
    expect warnings_with("itaḥ", "ā + i -> e{slip}")
      == "chart: warning: joins:2: the result ends in `{slip}`, which is read as part of it\n"
    expect warnings_with("itaḥ{slip}", "ā + i -> e")
      == "chart: warning: words:3: the word ends in `{slip}`, which is read as part of it\n"
  })
}

test "just the words and results that end in a slip are reported, whatever they're made of" (
  seed: u32,
) with scenarios {
  with_samples(() => {
    parts = ["ā", ",", ",", "[2]", "[2]", "[02]", "[99999999999999999999]", "[", "2]", "]", "[३]"]
    var words = List<Text>(), rules: List<Text> = ["<V> = a, [2]"], expected = List<Text>()
    reason = "which is read as part of it"
    for _ in 0..20 {
      word = drawn_field(parts)
      words.push("{word} A{sim.one_of(["", " [2]", " B,", " # a,"])}")
      if slip_suffix(word) is some(slip) {
        expected.push("words:{words.size}: the word ends in `{slip}`, {reason}")
      }
    }

    for _ in 0..20 {
      (left, right) = (sim.one_of(["", "<V>"]), sim.one_of(["", "", "<V>"]))
      (beginning, written) = (drawn_field(parts) + right, left + drawn_field(parts) + right)
      rules.push("{left}{drawn_field(parts)} + {beginning} -> {written}{sim.one_of(["", " [2]"])}")
      if slip_suffix(written) is some(slip) and slip_suffix("x{beginning}") != slip {
        expected.push("joins:{rules.size}: the result ends in `{slip}`, {reason}")
      }
    }

    expect warnings_about(" ends in ", words, rules) == expected
  })
}

test "an invisible character in a word or a rule gets a warning" with scenarios {
  with_samples(() => {
    expect warnings_with("i\u{ad}taḥ", "ā + i -> e")
      == "chart: warning: {invisible("words:3", "00AD")}\n"
    expect warnings_with("itaḥ", "ā\u{200b} + i -> e")
      == "chart: warning: {invisible("joins:2", "200B")}\n"
  })
}

test "each line with invisible letters is reported once, by the first of them" (seed: u32)
    with scenarios {
  with_samples(() => {
    var words: List<Text> = ["a A"], rules: List<Text> = ["<\u{ad}> = a\u{200e}"]
    var expected: List<Text> = []
    for _ in 0..10 {
      (line, first) = with_unseen("@a@b@ B% #%")
      words.push(line)
      if first is some(code) { expected.push(invisible("words:{words.size}", code)) }
    }

    // A class's name isn't letters, and its sounds are only reported where they're spelled.
    expected.push(invisible("joins:1", "200E"))
    for n in 0..20 {
      shapes = ["<C{n}> = @a V b@ #%", "@a@ + @b@ -> @c@ [1] #%", "Va@ + b@V -> Vc@V", "#%"]
      (line, first) = with_unseen(sim.one_of(shapes).replace("V", "<\u{ad}>"))
      rules.push(line)
      if first is some(code) { expected.push(invisible("joins:{rules.size}", code)) }
    }

    expect warnings_about(" U+", words, rules) == expected
  })
}

test "an invisible character is still a letter, and the text's gets no warning" with scenarios {
  with_samples(() => {
    write_language("a\u{200b}b A\n", "", "S -> A\n")
    done = run_command("{counts_only} --spaces", input: "a\u{200b}b\n")
    expect done == CommandResult {
      stdout: "line 1: a\u{200b}b\n  1 reading\n",
      stderr: "chart: warning: {invisible("words:1", "200B")}\n",
    }
  })
}

test "a category that can never be finished gets a warning at its first rule" with scenarios {
  with_samples(() => {
    grammar = "S -> A A | X A\nX -> Y A\n\nY -> X A\nY -> A Y\n"
    write_language("ca A\napi A\niti A\n", "a + a -> ā\n", grammar)
    expect run_command(files, input: "cāpi\n") == CommandResult {
      stdout: capi_on_line(1),
      stderr: never_finished(2, "X") + never_finished(4, "Y"),
    }

    write_file("grammar", "S -> S A")
    reason = "the line can be divided into words, but not as the grammar requires"
    expect run_command(files, input: "cāpi\n") == CommandResult {
      exit_code: 1,
      stdout: "line 1: cāpi\n  0 readings: {reason}\n",
      stderr: never_finished(1, "S"),
    }

    write_file("grammar", "S -> S A\nS -> X")
    expect run_command(files, input: "cāpi\n") == refusal("grammar:2: no word or rule makes `X`")
  })
}

test "a category that no rule uses may be misspelled, so it gets a warning" with scenarios {
  with_samples(() => {
    write_file("words", "rāmaḥ Nom\nsītā Nmo")
    write_file("grammar", "Subject -> Nom\nSubjcet -> Nom Nom")
    expect run_command(counts_only, input: "rāmaḥ") == CommandResult {
      stdout: "line 1: rāmaḥ\n  1 reading\n",
      stderr: "chart: warning: no rule of the grammar uses Nmo, Subjcet\n",
    }

    write_language("ca A\napi A\niti Nmo\n", "a + a -> ā\n", "S -> A A\n")
    expect run_command(files, input: "cāpi\n") == CommandResult {
      stdout: capi_on_line(1),
      stderr: "chart: warning: no rule of the grammar uses Nmo\n",
    }
  })
}

test "a category that the first rule can't reach gets no warning if a rule uses it" with scenarios {
  with_samples(() => {
    write_language("ca A\napi A\n", "a + a -> ā\n", "S -> A A\nX -> A | X A\n")
    expect run_command(files, input: "cāpi\n") == CommandResult { stdout: capi_on_line(1) }
  })
}

test "each slip is reported once at its line, and changes no answer or exit code" (seed: u32)
    with scenarios {
  with_samples(() => {
    input = concat([sample_text, sim.one_of(["", "rāmaḥ"])])
    plain = run_command(files, input: input)
    expect plain.stderr == ""

    words = ["\u{301}q Nom", "q[2] Nom", "q\u{ad} Nom"]
    rules = [
      "<@> = a, i, u",
      "a. + i -> e",
      "a + -i -> e",
      "q + q -> \u{304}",
      "q + q -> q,",
      "<@> = \u{2060}",
    ]
    places = write_with_slips("words", sample_words, words)
      + write_with_slips("joins", sample_joins, rules)
      + write_with_slips("grammar", sample_grammar, ["@ -> @ Nom | Nom @"], after: 3)
    warned = run_command(files, input: input)
    expect warned.stdout == plain.stdout and warned.exit_code == plain.exit_code
    expect warned.stderr.lines().map(line => line.split_text(": ")[..3].join(": "))
      == places.map(place => "chart: warning: {place}")
  })
}
