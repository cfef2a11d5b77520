// What the command prints for a line: its count, its samples and the size of its chart.
import big { Nat }
import server/scenarios { CommandResult, run_command, write_file }
import ../main { counts_only, files, with_samples, write_language }

test "the sample text has the same counts on any number of threads" with scenarios {
  with_samples(() => {
    expect run_command("{counts_only} text -t {each(1, 4)}").stdout == """
      line 1: śvetodhāvati
        2 readings
      line 2: rāmaḥsītācavanaṃgacchati
        1 reading
      line 3: sītāgacchati
        2 readings

      """
  })
}

test "a sample shows its words, their changes of sound and its tree" with scenarios {
  with_samples(() => {
    expect run_command("{files} -t {each(1, 4)}", input: "śvetodhāvati").stdout == """
      line 1: śvetodhāvati
        2 readings
        1. śvā (ā+i>e) itaḥ (aḥ+_>o) dhāvati
           [Text [Clause [Subject [Nom śvā]] [Predicate [Adverb itaḥ] [Predicate [Verb dhāvati]]]]]
        2. śvetaḥ (aḥ+_>o) dhāvati
           [Text [Clause [Subject [Nom śvetaḥ]] [Predicate [Verb dhāvati]]]]

      """
    expect run_command("{files} -s 1", input: "sītāgacchati").stdout == """
      line 1: sītāgacchati
        2 readings
        1. sītā gacchati
           [Text [Clause [Subject [Nom sītā]] [Predicate [Verb gacchati]]]]

      """
  })
}

test "a line with no reading says why, and the rest are still parsed" with scenarios {
  with_samples(() => {
    expect run_command(counts_only, input: "rāmaḥgacchati\nrāmoxyz\nrāmaḥ\nrāmogacchati")
      == CommandResult {
        exit_code: 1,
        stdout: """
          line 1: rāmaḥgacchati
            0 readings: the line can't be divided into words from letter 6 on
          line 2: rāmoxyz
            0 readings: the line can't be divided into words from letter 5 on
          line 3: rāmaḥ
            0 readings: the line can be divided into words, but not as the grammar requires
          line 4: rāmogacchati
            1 reading

          """,
      }
  })
}

test "--stats gives the size of the chart" with scenarios {
  with_samples(() => {
    write_file("words", "a S")
    write_file("joins", "_ + _ -> _")
    write_file("grammar", "S -> S S")
    expect run_command("{files} --stats", input: "aaa").stdout
      .ends_with("  chart: 4 boundaries, 9 entries, 4 pairs combined\n")
  })
}

test "samples are spread over the readings, and the size of the chart follows them" with scenarios {
  with_samples(() => {
    write_language("a S\n", "_ + _ -> _\n", "S -> S S\n")
    expect run_command("{files} --stats -s 2", input: "aaaa\n") == CommandResult {
      stdout: """
        line 1: aaaa
          5 readings
          1. a a a a
             [S [S a] [S [S a] [S [S a] [S a]]]]
          2. a a a a
             [S [S [S a] [S a]] [S [S a] [S a]]]
          chart: 5 boundaries, 16 entries, 10 pairs combined

        """,
    }
  })
}

test "a long line under a heading has an exact count" with scenarios {
  with_samples(() => {
    rules = "Chapter -> Clause Text\nText -> Clause | Text Clause\nClause -> Nom Verb | Nom Aux\n"
    write_language("n Nom\nv Verb Aux\n", "_ + _ -> _\n", rules)
    (long, count) = ("nv".repeat(8000), Nat.from_u64(2).pow(8000).decimal())
    expect run_command(counts_only, input: "{long}\n")
      == CommandResult { stdout: "line 1: {long}\n  {count} readings\n" }
  })
}
