// The command with --spaces.
import server/scenarios { CommandResult, run_command, write_file }
import ../main { counts_only, files, sample_text, with_samples, write_language }

fn write_edition_language() {
  write_file(
    "words",
    """
      rāmaḥ Nom
      sītā Nom
      śvā Nom
      śvetaḥ Nom
      itaḥ Adverb
      atra Adverb
      gacchati Verb
      āgacchati Verb
      icchati Verb
      dhāvati Verb
      """,
  )
  write_file(
    "joins",
    """
      a + g -> ag
      ā + g -> āg
      ā + ā -> ā
      ā + i -> e
      aḥ + d -> od
      aḥ + g -> og
      aḥ + a -> o'
      aḥ + i -> ai
      """,
  )
  write_file("grammar", "S -> Nom Verb | Nom Adverb Verb | Nom\n")
}

test "the README's example of spaces prints what it shows" with scenarios {
  with_samples(() => {
    expect run_command("{files} --spaces", input: "sītā gacchati\n") == CommandResult {
      stdout: """
        line 1: sītā gacchati
          1 reading
          1. sītā gacchati
             [Text [Clause [Subject [Nom sītā]] [Predicate [Verb gacchati]]]]

        """,
    }
  })
}

test "with --spaces, two words can't fuse at a space" with scenarios {
  with_samples(() => {
    write_edition_language()
    done = run_command("{files} --spaces --best 5", input: "sītā gacchati\nsītāgacchati\n")
    expect done.exit_code == 0 and done.stderr == ""
    expect done.stdout == """
      line 1: sītā gacchati
        1 reading
        1. sītā gacchati
           cost 2, 1 reading
           [S [Nom sītā] [Verb gacchati]]
      line 2: sītāgacchati
        2 readings
        1. sītā (_+ā>_) āgacchati
           cost 2, 1 reading
           [S [Nom sītā] [Verb āgacchati]]
        2. sītā gacchati
           cost 2, 1 reading
           [S [Nom sītā] [Verb gacchati]]

      """
  })
}

test "without --spaces, two words can fuse at a space" with scenarios {
  with_samples(() => {
    write_edition_language()
    done = run_command("{files} --best 5", input: "sītā gacchati\n")
    expect done.exit_code == 0 and done.stderr == ""
    expect done.stdout == """
      line 1: sītāgacchati
        2 readings
        1. sītā (_+ā>_) āgacchati
           cost 2, 1 reading
           [S [Nom sītā] [Verb āgacchati]]
        2. sītā gacchati
           cost 2, 1 reading
           [S [Nom sītā] [Verb gacchati]]

      """
  })
}

test "sounds change across a space" with scenarios {
  with_samples(() => {
    write_edition_language()
    done = run_command(
      "{files} --spaces",
      input: "rāmo gacchati\nrāmo 'tra gacchati\nrāmo' tragacchati\nrāma icchati\n",
    )
    expect done.exit_code == 0 and done.stderr == ""
    expect done.stdout == """
      line 1: rāmo gacchati
        1 reading
        1. rāmaḥ (aḥ+_>o) gacchati
           [S [Nom rāmaḥ] [Verb gacchati]]
      line 2: rāmo 'tra gacchati
        1 reading
        1. rāmaḥ (aḥ+a>o') atra gacchati
           [S [Nom rāmaḥ] [Adverb atra] [Verb gacchati]]
      line 3: rāmo' tragacchati
        1 reading
        1. rāmaḥ (aḥ+a>o') atra gacchati
           [S [Nom rāmaḥ] [Adverb atra] [Verb gacchati]]
      line 4: rāma icchati
        1 reading
        1. rāmaḥ (ḥ+_>_) icchati
           [S [Nom rāmaḥ] [Verb icchati]]

      """
  })
}

test "a space rules out the divisions that have no join there" with scenarios {
  with_samples(() => {
    write_edition_language()
    done = run_command(
      "{files} --spaces --best 1",
      input: "śveto dhāvati\nśv eto dhāvati\nśve todhāvati\n",
    )
    expect done.exit_code == 0 and done.stderr == ""
    expect done.stdout == """
      line 1: śveto dhāvati
        2 readings
        1. śvetaḥ (aḥ+_>o) dhāvati
           cost 2, 1 reading
           [S [Nom śvetaḥ] [Verb dhāvati]]
      line 2: śv eto dhāvati
        1 reading
        1. śvā (ā+i>e) itaḥ (aḥ+_>o) dhāvati
           cost 3, 1 reading
           [S [Nom śvā] [Adverb itaḥ] [Verb dhāvati]]
      line 3: śve todhāvati
        1 reading
        1. śvā (ā+i>e) itaḥ (aḥ+_>o) dhāvati
           cost 3, 1 reading
           [S [Nom śvā] [Adverb itaḥ] [Verb dhāvati]]

      """
  })
}

test "a heading has one plain space for each run between letters" with scenarios {
  with_samples(() => {
    write_edition_language()
    done = run_command("{files} --spaces", input: "  sītā \t gacchati \n \t\nsītā\u{a0}gacchati\n")
    expect done.exit_code == 0 and done.stderr == ""
    expect done.stdout == """
      line 1: sītā gacchati
        1 reading
        1. sītā gacchati
           [S [Nom sītā] [Verb gacchati]]
      line 3: sītā gacchati
        1 reading
        1. sītā gacchati
           [S [Nom sītā] [Verb gacchati]]

      """
  })
}

test "a line with spaces and no reading says why, and its spaces aren't numbered" with scenarios {
  with_samples(() => {
    write_edition_language()
    done = run_command(
      "{files} --spaces",
      input: "śveto dhā vati\nsī tāgacchati\nrāmo 'tra gac chati\nśve taḥ\nśvetaḥ\n",
    )
    expect done.exit_code == 1 and done.stderr == ""
    expect done.stdout == """
      line 1: śveto dhā vati
        0 readings: the line can't be divided into words from letter 6 on
      line 2: sī tāgacchati
        0 readings: the line can't be divided into words from letter 1 on
      line 3: rāmo 'tra gac chati
        0 readings: the line can't be divided into words from letter 9 on
      line 4: śve taḥ
        0 readings: the line can be divided into words, but not as the grammar requires
      line 5: śvetaḥ
        1 reading
        1. śvetaḥ
           [S [Nom śvetaḥ]]

      """
  })
}

test "a join can be at two spaces, and one that fuses at a space is reached" with scenarios {
  with_samples(() => {
    write_language(
      "rāmaḥ Nom\nsītā Nom\natra Adverb\ngacchati Verb\nāgacchati Verb\n",
      "aḥ + a -> o'\nā + ā -> ā\n",
      "S -> Nom Verb | Nom Adverb\n",
    )
    expect run_command("{files} --spaces", input: "rām o' tra\nsītā gacchati\n") == CommandResult {
      exit_code: 1,
      stdout: """
        line 1: rām o' tra
          1 reading
          1. rāmaḥ (aḥ+a>o') atra
             [S [Nom rāmaḥ] [Adverb atra]]
        line 2: sītā gacchati
          0 readings: the line can't be divided into words from letter 5 on

        """,
    }
  })
}

test "a long line with spaces has an exact count" with scenarios {
  with_samples(() => {
    write_language("a A\naa A\n", "_ + _ -> _\n", "S -> A | S A\n")
    long = [64, 130, 1, 105].map(size => "a".repeat(size)).join(" ")
    done = run_command("{counts_only} --spaces -t 4", input: "aaaaa\naa aaa\n{long}\n")
    expect done.exit_code == 0 and done.stderr == ""
    expect done.stdout == """
      line 1: aaaaa
        8 readings
      line 2: aa aaa
        6 readings
      line 3: {long}
        116362313967200801298301111805781990814806661369279885229772755 readings

      """
  })
}

test "--spaces changes no answer for lines with no space between their letters" with scenarios {
  with_samples(() => {
    (options, input) = (each("--stats", "--best 2"), concat([sample_text, " rāmoxyz\t\nrāmaḥ "]))
    expect run_command("{files} {options} --spaces", input: input)
      == run_command("{files} {options}", input: input)
  })
}
