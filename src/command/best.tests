// The command with costs, and with --best.
import server/scenarios { CommandResult, run_command, write_file }
import ../main { capi_on_line, files, refusal, with_samples, write_language }

const costed_words: [u8] = embed "../../examples/costs/words.txt"
const costed_joins: [u8] = embed "../../examples/costs/joins.txt"
const costed_grammar: [u8] = embed "../../examples/costs/grammar.txt"

test "the README's example of costs prints what it shows" with scenarios {
  with_samples(() => {
    write_file("words", costed_words)
    write_file("joins", costed_joins)
    write_file("grammar", costed_grammar)
    expect run_command("{files} --best 3", input: "śvetodhāvati\n") == CommandResult {
      stdout: """
        line 1: śvetodhāvati
          2 readings
          1. śvā (ā+i>e) itaḥ (aḥ+_>o) dhāvati
             cost 5, 1 reading
             [S [Nom śvā] [Adverb itaḥ] [Verb dhāvati]]
          2. śvetaḥ (aḥ+_>o) dhāvati
             cost 7, 1 reading
             [S [Nom śvetaḥ] [Verb dhāvati]]

        """,
    }
  })
}

test "without --best, costs change nothing that's printed" with scenarios {
  with_samples(() => {
    joins = "a + a -> ā [5]\nca + a -> cā [1]\n"
    write_language("ca A [7]\nca A [2]\napi A\n", joins, "S -> A A [3] | A A\n")
    expect run_command(files, input: "cāpi\n") == CommandResult { stdout: capi_on_line(1) }
  })
}

test "--best favors the fewest words when no costs are given" with scenarios {
  with_samples(() => {
    write_language(
      "śvā Nom\nśvetaḥ Nom\nitaḥ Adverb\ndhāvati Verb\n",
      "ā + i -> e\naḥ + d -> od\n",
      "S -> Nom Verb | Nom Adverb Verb\n",
    )
    done = run_command("{files} --best 5", input: "śvetodhāvati\nśvetaḥ\n")
    expect done.exit_code == 1 and done.stderr == ""
    expect done.stdout == """
      line 1: śvetodhāvati
        2 readings
        1. śvetaḥ (aḥ+_>o) dhāvati
           cost 2, 1 reading
           [S [Nom śvetaḥ] [Verb dhāvati]]
        2. śvā (ā+i>e) itaḥ (aḥ+_>o) dhāvati
           cost 3, 1 reading
           [S [Nom śvā] [Adverb itaḥ] [Verb dhāvati]]
      line 2: śvetaḥ
        0 readings: the line can be divided into words, but not as the grammar requires

      """
  })
}

test "whatever is given twice has the lower cost, and a division counts all its readings"
    with scenarios {
  with_samples(() => {
    write_language(
      "ca A [4]\nca B [2]\nca A [3]\napi A B [0]\ncāpi A [9]\ncāpi C [0]\n",
      "a + a -> ā [2]\n",
      "S -> A A [7] | B A [5] | A B [2] | A | C C\nS -> A A [1]\n",
    )
    done = run_command("{files} -b 3", input: "cāpi\n")
    expect done.exit_code == 0 and done.stderr == ""
    expect done.stdout == """
      line 1: cāpi
        4 readings
        1. ca (a+a>ā) api
           cost 6, 3 readings
           [S [A ca] [A api]]
        2. cāpi
           cost 9, 1 reading
           [S [A cāpi]]

      """
  })
}

test "a join costs the least of the rules that fit its two words" with scenarios {
  with_samples(() => {
    write_language(
      "tam A\nsa A\natra A\niti A\n",
      "_ + _ -> _ [10]\nm + a -> ma [3]\nsa + i -> sai [1]\na + i -> e [0]\n",
      "S -> A A\n",
    )
    done = run_command("{files} --best 1", input: "tamatra\ntamiti\nsaiti\nsaatra\nseti\n")
    expect done.exit_code == 0 and done.stderr == ""
    expect done.stdout == """
      line 1: tamatra
        1 reading
        1. tam atra
           cost 5, 1 reading
           [S [A tam] [A atra]]
      line 2: tamiti
        1 reading
        1. tam iti
           cost 12, 1 reading
           [S [A tam] [A iti]]
      line 3: saiti
        1 reading
        1. sa iti
           cost 3, 1 reading
           [S [A sa] [A iti]]
      line 4: saatra
        1 reading
        1. sa atra
           cost 12, 1 reading
           [S [A sa] [A atra]]
      line 5: seti
        1 reading
        1. sa (a+i>e) iti
           cost 2, 1 reading
           [S [A sa] [A iti]]

      """
  })
}

test "divisions of one cost are in order of their number of words, and then of their letters"
    with scenarios {
  with_samples(() => {
    write_language("a A [1]\naa A [2]\naaa A [3]\n", "_ + _ -> _\n", "S -> A | S A\n")
    done = run_command("{files} --best 11", input: "aaaaa\n")
    expect done.exit_code == 0 and done.stderr == ""
    expect done.stdout == """
      line 1: aaaaa
        13 readings
        1. aa aaa
           cost 5, 1 reading
           [S [S [A aa]] [A aaa]]
        2. aaa aa
           cost 5, 1 reading
           [S [S [A aaa]] [A aa]]
        3. a a aaa
           cost 5, 1 reading
           [S [S [S [A a]] [A a]] [A aaa]]
        4. a aa aa
           cost 5, 1 reading
           [S [S [S [A a]] [A aa]] [A aa]]
        5. a aaa a
           cost 5, 1 reading
           [S [S [S [A a]] [A aaa]] [A a]]
        6. aa a aa
           cost 5, 1 reading
           [S [S [S [A aa]] [A a]] [A aa]]
        7. aa aa a
           cost 5, 1 reading
           [S [S [S [A aa]] [A aa]] [A a]]
        8. aaa a a
           cost 5, 1 reading
           [S [S [S [A aaa]] [A a]] [A a]]
        9. a a a aa
           cost 5, 1 reading
           [S [S [S [S [A a]] [A a]] [A a]] [A aa]]
        10. a a aa a
            cost 5, 1 reading
            [S [S [S [S [A a]] [A a]] [A aa]] [A a]]
        11. a aa a a
            cost 5, 1 reading
            [S [S [S [S [A a]] [A aa]] [A a]] [A a]]

      """
  })
}

test "divisions that differ only in a change are in the order in which that's printed"
    with scenarios {
  with_samples(() => {
    write_language("ca A\napi A\n", "a + a -> a\na + _ -> _\n", "S -> A A\n")
    done = run_command("{files} --best 2", input: "capi\n")
    expect done.exit_code == 0 and done.stderr == ""
    expect done.stdout == """
      line 1: capi
        2 readings
        1. ca (_+a>_) api
           cost 2, 1 reading
           [S [A ca] [A api]]
        2. ca (a+_>_) api
           cost 2, 1 reading
           [S [A ca] [A api]]

      """
  })
}

test "a division's cost and its readings are exact when they're large" with scenarios {
  with_samples(() => {
    rules = "S -> A | S A [1000000] | S B [1000000]\n"
    write_language("a A [999999]\na B [1000000]\n", "_ + _ -> _ [1000000]\n", rules)
    count =
      "1018517988167243043134222844204689080525734196832968125318070224677190649881668353091698688"
    expected = """
      line 1: {"a".repeat(300)}
        {count} readings
        1. a{" a".repeat(299)}
           cost 897999700, {count} readings
           {"[S ".repeat(300)}[A a]]{" [A a]]".repeat(299)}

      """
    expect run_command("{files} --best 3 -t 4", input: "a".repeat(300))
      == CommandResult { stdout: expected }
  })
}

test "a long line with a closing clause has an exact cost and its cheapest tree" with scenarios {
  with_samples(() => {
    write_language(
      "n Nom\nv Verb Aux\n",
      "_ + _ -> _\n",
      "Chapter -> Text Clause [7]\nText -> Clause | Clause Text\nClause -> Nom Verb [1] | Nom Aux\n",
    )
    (long, clause) = ("nv".repeat(150), "[Clause [Nom n] [Aux v]]")
    count = "1427247692705959881058285969449495136382746624"
    expect run_command("{files} --best 2 -t 4", input: "{long}\n") == CommandResult {
      stdout: """
        line 1: {long}
          {count} readings
          1. n v{" n v".repeat(149)}
             cost 307, {count} readings
             [Chapter{" [Text {clause}".repeat(149)}{"]".repeat(149)} {clause}]

        """,
    }
  })
}

test "a cost that's too large, a wrong N, or --samples with --best exits with 2" with scenarios {
  with_samples(() => {
    expect run_command("{files} -b 1000 text").exit_code == 0
    for options in ["-b 0", "-b 1001", "-b -1", "-b x", "-b 3 -s 3", "--samples 0 --best 1"] {
      done = run_command("{files} {options} text")
      expect done.exit_code == 2 and done.stdout == ""
    }

    both = run_command("{files} -s 2 -b 2", input: "cāpi\n")
    expect both.exit_code == 2 and both.stdout == "" and both.stderr.contains("can't both be given")

    write_language("ca A\napi A\n", "a + i -> e [1000000]\na + a -> ā [1000001]\n", "S -> A A\n")
    expect run_command("{files} {each("--best", "--samples")} 1", input: "cāpi\n")
      == refusal("joins:2: expected a cost from `[0]` to `[1000000]`, but found `[1000001]`")
  })
}
