// How the command applies the joining rules.
import server/scenarios { CommandResult, run_command, write_file }
import ../main { files, with_samples, write_language }

fn write_elisions(more_joins: Str) {
  joins = "<V> = a i u\na + <V> -> <V>\n{more_joins}"
  write_language("na Not\nidha Word\natthi Word\n", joins, "S -> Not Word\n")
}

test "a rule can put an accent on each sound of a class" with scenarios {
  with_samples(() => {
    write_file("words", "ca A\napi B")
    write_file("joins", "<V> = a i u\n<V> + a -> <V>\u{304}")
    write_file("grammar", "S -> A B")
    expect run_command(files, input: "cāpi") == CommandResult {
      stdout: "line 1: cāpi\n  1 reading\n  1. ca (a+a>ā) api\n     [S [A ca] [B api]]\n",
    }
  })
}

test "a letter that's repeated through a class is that word's" with scenarios {
  with_samples(() => {
    write_elisions("")
    done = run_command("{files} --spaces", input: "n idha\nn atthi\nna tthi\n")
    expect done.exit_code == 1 and done.stderr == ""
    expect done.stdout == """
      line 1: n idha
        1 reading
        1. na (a+_>_) idha
           [S [Not na] [Word idha]]
      line 2: n atthi
        1 reading
        1. na (a+_>_) atthi
           [S [Not na] [Word atthi]]
      line 3: na tthi
        0 readings: the line can't be divided into words from letter 2 on

      """
  })
}

test "a rule with a class and the same one written out can make two changes" with scenarios {
  with_samples(() => {
    write_elisions("a + a -> a [4]\n")
    done = run_command("{files} --best 5", input: "natthi\n")
    expect done.exit_code == 0 and done.stderr == ""
    expect done.stdout == """
      line 1: natthi
        2 readings
        1. na (a+_>_) atthi
           cost 2, 1 reading
           [S [Not na] [Word atthi]]
        2. na (_+a>_) atthi
           cost 6, 1 reading
           [S [Not na] [Word atthi]]

      """
  })
}
