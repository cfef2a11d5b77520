# Reviews

## 2027-01-08, at 91caa83
I found one bug, in time and memory, and no wrong count, sample or ranking.

### What I tried
- A model of my own, written from README.md and NOTES.md, on 3,300 random languages and 35,000 lines,
  with and without `--spaces`. It compared counts, samples, `--best`'s order, costs and trees, letter N
  and exit codes. The cases had several scripts, decomposed accents, odd spaces, mixed line endings,
  ties, up to 200 joining rules, and about 150 lines of 60 to 280 words. All agreed.
- Files given twice, swapped, empty, in UTF-16, through links and pipes, and cut or replaced during a
  run. A full or closed output, the program piped into itself, and the corpus on 1 to 256 threads.
- A line of a million letters, millions of short lines, 5,000 more joining rules, thousands of
  categories, and the corpus's chapter under several shapes of grammar.

### Bug: one more rule above the text's own makes a long line run out of memory
**Input.** In examples/sanskrit, put `Chapter -> Clause Text` (a heading, and then the text) at the top
of grammar.txt. The text is one line of 96,000 letters: `python3 -c "print('sītāgacchati' * 8000)"`.

**The right answer** is 2^8000 readings, in about a second at most. SPEC.md says that long lines must
parse quickly, and README.md gives 650 MB for 100,000 such clauses. The heading adds no ambiguity:
`Chapter -> Clause Clause | Chapter Clause` has as many readings, and takes 0.04 s and 18 MB.

**What it did.** It printed nothing, and I stopped it at 9.5 GB, after 5 s. 2,000 clauses take 224 MB,
and 4,000 take 1.5 GB.

The same happens to the 200,000-letter chapter of bench/corpus.py, which takes 0.15 s and 53 MB as it is:

| At the top of its grammar | What it did | The same readings, by other rules |
|-|-|-|
| `Doc -> Text \| Voc Text` (an opening invocation) | Killed by the system at 23 GB, with no answer or message | 0.12 s, 60 MB |
| `Doc -> Text \| Text Voc`, with `Sentence Text` in place of `Text Sentence` | The right count, in 48 s and 5.8 GB | 0.08 s, 48 MB |

The other rules are `Doc -> Text | Opened` with `Opened -> Voc Sentence | Opened Sentence`, and their
mirror image.

### For the owner to decide
None of these breaks a written rule, but each could hurt you. They use examples/sanskrit unless they
name other files.

1. **A slip at the end of a rule or a word loses readings without a word.** Write `ā + i -> e[2]`, with
   no space before the cost, and `śvetodhāvati` has 1 reading in place of 2, with no warning and exit
   code 0. So it does with `ā + i -> e,`, or with `itaḥ[2]` or `itaḥ,` in the word list. README.md lets
   a result have any mark. Should one that ends like a cost get a warning?
2. **A rule about one letter also fits half of `ai`.** With `tasmai Adverb` listed, `i + a -> ya` accepts
   `sītātasmayatragacchati`, which is the wrong change for `ai`. A rule can't say "i, but not ai".
3. **A one-letter word between two joins may never be found.** With `ā Adverb` and `ihi Verb` listed,
   `sītehi` is never `sītā ā ihi`, since no letter is changed twice, and `sītāgacchati` is never
   `sītā ā gacchati`, since no word can vanish. The counts are lower, and nothing says so.
4. **One division can count twice.** With `a + _ -> _` and `_ + a -> _`, `nasti` has two readings that
   are both `na asti` with the same tree.
5. **Only the accents from U+0300 to U+036F get a warning.** With the Tamil words `கெ` and `ஆ`, the rule
   `_ + ஆ -> ா` never finds them in `கொ`, where the two signs make one letter, and there's no warning.
6. **`--spaces` accepts some misplaced spaces.** `rām o' tra gacchati` has a reading (the open question in
   NOTES.md), and so has `sītā vana ṃgacchati`. But `sītā tra gacchati`, for `sītā atra`, has none.
7. **Thousands of categories are slow to read, even if no rule uses them.** Give each five forms of the
   corpus's word list a label of their own, as a column of lemmas would, and one verse takes 45 s and
   3.1 GB in place of 0.02 s. With 10,000 labels it takes 8 s.
8. **One bad byte in your three files is reported with no line:** `chart: words.txt: it isn't UTF-8 text`.
   That's hard to find among 200,000 words. The text's own bad lines do get a number.

## 2027-01-08, a second review, at 3aa6d3f
I found one more bug, in time and memory, and no wrong count, sample or ranking. The code hasn't changed
since the review above, so its bug still stands.

### What I tried
- A parser of my own on about 1,470 random grammars of up to 200 categories, with right sides of up to
  7 parts. Lines had up to 330 letters, mostly near a multiple of 64, words had up to 260, and 1,100 counts
  were above 2^63. I checked each count, sample, cost and tree, that `--best` begins with the cheapest and
  is in order, and that `--stats`, the threads and a larger N change nothing. All agreed.
- The heading's spelling against Python's NFC, for every assigned character but spaces and private ones,
  and for 200,000 mixes of letters and accents. All agreed.
- Odd options and costs, circles of rules, a terminal, pipes that don't block, a reader that stalls for 70 s,
  signals, a closed or full standard error, and answers appended to the text's own file.
- 900 runs of short and long lines, on 2 to 256 threads held to 1, 2 or 4 cores. None hung or differed.
- 8 million forms, 50,000 grammar rules, a class of 20,000 words, rules for pairs of words, and `--best` on
  a million letters, on 20 chapters and on 1,000 words where every bracketing is a reading.

### Bug: joining rules for particular pairs of words take minutes and gigabytes
README.md says that a rule for a special case can make a join cheaper. That's the way to favor the pairs
of words that you've met before, and a corpus has hundreds of thousands of them.

**Input.** The corpus's first verse, with 200,000 more rules (9 MB) that each let two words meet unchanged:

    python3 bench/corpus.py tmp/corpus && cd tmp/corpus
    awk 'NR > 1 { print w, "+", $1, "->", w $1 } { w = $1 }' words | cat joins - > pairs
    head -1 text | ../chart -w words -j pairs -g grammar

**The right answer** is 7602 readings, in a few seconds. README.md gives no limit on rules, and only warns
of one that keeps thousands of letters. A rule whose two classes make a million rules is read in 0.6 s.

**What it did.** It gave that answer after 286 s, with 4.9 GB. Without those rules it takes 0.02 s. Twice
the rules take about four times as long: 25,000 take 3.5 s, 50,000 take 18 s, and 100,000 take 64 s.

It's much the same with real pairs. I gave the 300 rules a cost of 3, and added a free rule for each of the
270,000 pairs in the cheapest divisions of the 20,000 verses. One verse then took 87 s and 2 GB, and all
of them with `--best 3` took 179 s in place of 1.7 s.

### For the owner to decide
None of these breaks a written rule. They go on from the list above.

9. **With `--spaces`, a rule that drops a last letter fails before that same letter.** List `na`, `idha` and
   `atthi`, with `<V> = a i u` and `a + <V> -> <V>`. Then `n idha` has a reading, but `n atthi` has none.
   The `a` that's left is taken to be the first word's, though the class shows that it's the second's, so
   the join counts as fused. `a + _ -> _` finds it, but drops the `a` before consonants too.
10. **A Vedic accent on a long vowel can lose a join, with no warning.** With `a + ī -> e`, `ceśe` is `ca īśe`,
    but `céśe` is never `ca ī́śe`, though the rule fits that word. `ī́` is two letters, and `é` is one.
    It needs a rule of its own, `a + ī́ -> é`.
11. **An invisible character in a word loses its readings, with no warning.** With a zero-width space (U+200B)
    after `itaḥ`, or a soft hyphen (U+00AD) in it, `śvetodhāvati` has 1 reading in place of 2, and the exit
    code is 0. Words that are copied from a web page can have these.
12. **A category that only its own rule uses gets no warning.** Take `| Object Verb` out of grammar.txt, and
    no line can have an `Object`, but nothing says so. Nor is there a warning if the `Text` rule is moved to
    the end, after which a line of two clauses has no reading.
13. **`--best` can need more than README.md's table suggests.** Its memory grows with the threads: 20 chapters
    take 1 GB on 4 threads, and 3.3 GB on 16. With 15,000 more grammar rules, as a treebank might give,
    200 verses take 5.6 s with `--best 3` and 0.4 s without.
