# Reviews

## 2027-01-08, at 91caa83
I found one bug, in time and memory, and no wrong count, sample or ranking.

### What I tried
- A model of my own, written from README.md and NOTES.md, on 3,300 random languages and 35,000 lines,
  with and without `--spaces`. It compared counts, samples, `--best`'s order, costs and trees, letter N
  and exit codes. The cases had several scripts, decomposed accents, odd spaces, mixed line endings,
  ties, up to 200 joining rules, and about 150 lines of 60 to 280 words. All agreed.
- Files given twice, swapped, empty, in UTF-16, through links and pipes, and cut or replaced during a
  run. A full or closed output, the program piped into itself, and the corpus on 1 to 256 threads.
- A line of a million letters, millions of short lines, 5,000 more joining rules, thousands of
  categories, and the corpus's chapter under several shapes of grammar.

### Bug: one more rule above the text's own makes a long line run out of memory
**Input.** In examples/sanskrit, put `Chapter -> Clause Text` (a heading, and then the text) at the top
of grammar.txt. The text is one line of 96,000 letters: `python3 -c "print('sītāgacchati' * 8000)"`.

**The right answer** is 2^8000 readings, in about a second at most. SPEC.md says that long lines must
parse quickly, and README.md gives 650 MB for 100,000 such clauses. The heading adds no ambiguity:
`Chapter -> Clause Clause | Chapter Clause` has as many readings, and takes 0.04 s and 18 MB.

**What it did.** It printed nothing, and I stopped it at 9.5 GB, after 5 s. 2,000 clauses take 224 MB,
and 4,000 take 1.5 GB.

The same happens to the 200,000-letter chapter of bench/corpus.py, which takes 0.15 s and 53 MB as it is:

| At the top of its grammar | What it did | The same readings, by other rules |
|-|-|-|
| `Doc -> Text \| Voc Text` (an opening invocation) | Killed by the system at 23 GB, with no answer or message | 0.12 s, 60 MB |
| `Doc -> Text \| Text Voc`, with `Sentence Text` in place of `Text Sentence` | The right count, in 48 s and 5.8 GB | 0.08 s, 48 MB |

The other rules are `Doc -> Text | Opened` with `Opened -> Voc Sentence | Opened Sentence`, and their
mirror image.

### For the owner to decide
None of these breaks a written rule, but each could hurt you. They use examples/sanskrit unless they
name other files.

1. **A slip at the end of a rule or a word loses readings without a word.** Write `ā + i -> e[2]`, with
   no space before the cost, and `śvetodhāvati` has 1 reading in place of 2, with no warning and exit
   code 0. So it does with `ā + i -> e,`, or with `itaḥ[2]` or `itaḥ,` in the word list. README.md lets
   a result have any mark. Should one that ends like a cost get a warning?
2. **A rule about one letter also fits half of `ai`.** With `tasmai Adverb` listed, `i + a -> ya` accepts
   `sītātasmayatragacchati`, which is the wrong change for `ai`. A rule can't say "i, but not ai".
3. **A one-letter word between two joins may never be found.** With `ā Adverb` and `ihi Verb` listed,
   `sītehi` is never `sītā ā ihi`, since no letter is changed twice, and `sītāgacchati` is never
   `sītā ā gacchati`, since no word can vanish. The counts are lower, and nothing says so.
4. **One division can count twice.** With `a + _ -> _` and `_ + a -> _`, `nasti` has two readings that
   are both `na asti` with the same tree.
5. **Only the accents from U+0300 to U+036F get a warning.** With the Tamil words `கெ` and `ஆ`, the rule
   `_ + ஆ -> ா` never finds them in `கொ`, where the two signs make one letter, and there's no warning.
6. **`--spaces` accepts some misplaced spaces.** `rām o' tra gacchati` has a reading (the open question in
   NOTES.md), and so has `sītā vana ṃgacchati`. But `sītā tra gacchati`, for `sītā atra`, has none.
7. **Thousands of categories are slow to read, even if no rule uses them.** Give each five forms of the
   corpus's word list a label of their own, as a column of lemmas would, and one verse takes 45 s and
   3.1 GB in place of 0.02 s. With 10,000 labels it takes 8 s.
8. **One bad byte in your three files is reported with no line:** `chart: words.txt: it isn't UTF-8 text`.
   That's hard to find among 200,000 words. The text's own bad lines do get a number.
