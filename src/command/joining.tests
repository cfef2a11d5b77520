// How the command applies the joining rules.
import server/scenarios { CommandResult, run_command, write_file }
import ../main { files, with_samples, write_language }

fn write_elisions(more_joins: Str) {
  joins = "<V> = a i u\na + <V> -> <V>\n{more_joins}"
  write_language("na Not\nidha Word\natthi Word\n", joins, "S -> Not Word\n")
}

test "a rule can put an accent on each sound of a class" with scenarios {
  with_samples(() => {
    write_file("words", "ca A\napi B")
    write_file("joins", "<V> = a i u\n<V> + a -> <V>\u{304}")
    write_file("grammar", "S -> A B")
    expect run_command(files, input: "cāpi") == CommandResult {
      stdout: "line 1: cāpi\n  1 reading\n  1. ca (a+a>ā) api\n     [S [A ca] [B api]]\n",
    }
  })
}

test "a letter that's repeated through a class is that word's" with scenarios {
  with_samples(() => {
    write_elisions("")
    done = run_command("{files} --spaces", input: "n idha\nn atthi\nna tthi\n")
    expect done.exit_code == 1 and done.stderr == ""
    expect done.stdout == """
      line 1: n idha
        1 reading
        1. na (a+_>_) idha
           [S [Not na] [Word idha]]
      line 2: n atthi
        1 reading
        1. na (a+_>_) atthi
           [S [Not na] [Word atthi]]
      line 3: na tthi
        0 readings: the line can't be divided into words from letter 2 on

      """
  })
}

test "a rule with a class and the same one written out can make two changes" with scenarios {
  with_samples(() => {
    write_elisions("a + a -> a [4]\n")
    done = run_command("{files} --best 5", input: "natthi\n")
    expect done.exit_code == 0 and done.stderr == ""
    expect done.stdout == """
      line 1: natthi
        2 readings
        1. na (a+_>_) atthi
           cost 2, 1 reading
           [S [Not na] [Word atthi]]
        2. na (_+a>_) atthi
           cost 6, 1 reading
           [S [Not na] [Word atthi]]

      """
  })
}

test "a rule can have a class on each side, and a class can include another" with scenarios {
  with_samples(() => {
    write_language(
      "\u{feff}agniḥ Nom\nguruḥ Nom\n\u{feff}gacchati Verb\nāgacchati Verb\n",
      "<iu> = i u\n<V> = a ā\n<voiced> = <V> g\n<iu>ḥ + <voiced> -> <iu>r<voiced>\n",
      "S -> Nom Verb\n",
    )
    expect run_command(files, input: "agnirgacchati\ngururāgacchati\n") == CommandResult {
      stdout: """
        line 1: agnirgacchati
          1 reading
          1. agniḥ (ḥ+_>r) gacchati
             [S [Nom agniḥ] [Verb gacchati]]
        line 2: gururāgacchati
          1 reading
          1. guruḥ (ḥ+_>r) āgacchati
             [S [Nom guruḥ] [Verb āgacchati]]

        """,
    }
  })
}

test "two joins can't change one letter, and a rule for i fits half of ai" with scenarios {
  with_samples(() => {
    write_language(
      "sītā Nom\nā Adverb\ntasmai Adverb\nihi Verb\nasti Verb\n",
      "ā + ā -> ā\nā + i -> e\ni + a -> ya\n",
      "S -> Nom Verb | Nom Adverb Verb | Adverb Verb\n",
    )
    expect run_command(files, input: "sītehi\ntasmayasti\n") == CommandResult {
      stdout: """
        line 1: sītehi
          1 reading
          1. sītā (ā+i>e) ihi
             [S [Nom sītā] [Verb ihi]]
        line 2: tasmayasti
          1 reading
          1. tasmai (i+_>y) asti
             [S [Adverb tasmai] [Verb asti]]

        """,
    }
  })
}
