# chart

chart is for a scholar of a language such as Sanskrit, whose words run together and change sound where
they join. You give it your own word list, joining rules and grammar, and it counts the readings of
each line of a text. A reading is one way to divide the line into words, with the change of sound at
each join and a tree that your grammar allows. chart then shows a few of those readings, or the
likeliest divisions. Counts are exact at any size, and the output is the same on any number of threads.

To build it and parse one line, run these commands from the project's top:

    stet build -o tmp/chart
    cd examples/sanskrit
    echo śvetodhāvati | ../../tmp/chart -w words.txt -j joins.txt -g grammar.txt

```text
line 1: śvetodhāvati
  2 readings
  1. śvā (ā+i>e) itaḥ (aḥ+_>o) dhāvati
     [Text [Clause [Subject [Nom śvā]] [Predicate [Adverb itaḥ] [Predicate [Verb dhāvati]]]]]
  2. śvetaḥ (aḥ+_>o) dhāvati
     [Text [Clause [Subject [Nom śvetaḥ]] [Predicate [Verb dhāvati]]]]
```

The line can mean that the dog runs from here, or that the white one runs. Each reading is shown as its
words and then its tree. Between two words, `(ā+i>e)` says that the first lost `ā`, the second lost
`i`, and `e` was written. `_` stands for no letters.

chart reads standard input, or a file that you name, such as `text.txt`. Spaces in a line are ignored,
unless you give `--spaces`.

| Option | |
|-|-|
| `-w FILE`, `-j FILE`, `-g FILE` | Read the word list, the joining rules and the grammar from these files |
| `-s N`, `--samples N` | Show N readings of each line, spread evenly over all of them (3 by default) |
| `-b N`, `--best N` | Show each line's N cheapest divisions in place of samples, from 1 to 1000. Not with `-s` |
| `-t N`, `--threads N` | Use up to N threads, from 1 to 256 (one for each core by default) |
| `--spaces` | Take each space in a line as a boundary between words |
| `--stats` | Also print how many entries the chart has, and how many pairs were combined. This is slower |

It exits with 0 if every line has a reading, 1 if some line has none, and 2 for a mistake in a file
or an option, or if it can't read or write. If its output is closed, as by `head`, it exits with 141.

## Your three files
They're UTF-8, with spaces between fields, and `#` begins a comment. In them and in the text, a line
ends at a line feed, a carriage return, or the two in that order, and a file may mix these.

**The word list** has a word and its categories on each line.

    vanam     Nom Acc
    gacchati  Verb

**The joining rules** say which ending may meet which beginning, and what's written for the two.
Words meet only where a rule allows it, even if no sound changes.

    a + i -> e                    # ca iti is written ceti
    m + a -> ma                   # these may meet unchanged
    _ + _ -> _                    # _ is no letters, so this lets any two words meet unchanged
    <voiced> = g d b              # a class of sounds, which may include earlier classes
    aḥ + <voiced> -> o<voiced>    # short for a rule for each sound

A class can begin the ending or end the beginning, and the result repeats it in the same place.
Letters that it repeats unchanged belong to the word on that class's side, so `a + <V> -> <V>` drops
the first word's `a`, even before another `a`. Any other kept letter that could be either word's is
the first's, so `a + a -> a` drops the second's.

**The grammar** is context-free, and a whole line has to be its first rule's category. A right side
can't be empty, and rules such as `A -> B` and `B -> A` can't go in a circle.

    Clause -> Nom Predicate
    Predicate -> Verb | Acc Verb

## Costs, and the likeliest divisions
A cost says how unlikely something is. It's one field, from `[0]` to `[1000000]`, that ends a line of
the word list, a joining rule or a right side of the grammar. Without one, a word costs 1, and a rule
or a right side costs 0, which favors the fewest words. These are the files in examples/costs:

    # words.txt           # joins.txt         # grammar.txt
    śvā      Nom          ā + i -> e [2]      S -> Nom Verb [1] | Nom Adverb Verb
    śvetaḥ   Nom [5]      aḥ + d -> od
    itaḥ     Adverb
    dhāvati  Verb

From the project's top:

    cd examples/costs
    echo śvetodhāvati | ../../tmp/chart -w words.txt -j joins.txt -g grammar.txt --best 3

```text
line 1: śvetodhāvati
  2 readings
  1. śvā (ā+i>e) itaḥ (aḥ+_>o) dhāvati
     cost 5, 1 reading
     [S [Nom śvā] [Adverb itaḥ] [Verb dhāvati]]
  2. śvetaḥ (aḥ+_>o) dhāvati
     cost 7, 1 reading
     [S [Nom śvetaḥ] [Verb dhāvati]]
```

A reading costs the sum of its words, its joins and each use of a right side. The first here has three
words at 1 and a join at 2. The second has words at 5 and 1, and a right side at 1.

A division is its words and the change at each join. Each that has a reading is shown once, with the
cost of its cheapest reading, the number of all its readings, and its cheapest tree. At equal cost
fewer words come first, and then the printed line of words that's first by Unicode code points.

- A word's cost is for each category on its line, and a rule's is for each sound of its classes.
- Whatever is given twice counts once, at the lower cost.
- A join costs the least of the rules that fit its two words and make its change, even if it changes
  nothing. So a rule for a special case can make a join cheaper, but not dearer.
- A cost that's malformed, too large, not last or without a category before it is a mistake. A word,
  a class's sound or a rule's result that's spelled `[3]` is no cost.
- Costs never change a count, and without `--best` they change nothing that's printed.

## Your edition's spaces
With `--spaces`, a space says that one word ends there and the next begins, so only the readings with
a join at every space are counted, sampled or ranked. Words may still meet where there's no space, as
in a compound. From the project's top:

    cd examples/sanskrit
    echo sītā gacchati | ../../tmp/chart -w words.txt -j joins.txt -g grammar.txt --spaces

```text
line 1: sītā gacchati
  1 reading
  1. sītā gacchati
     [Text [Clause [Subject [Nom sītā]] [Predicate [Verb gacchati]]]]
```

Without the option, that line can also be `sītā (_+ā>_) āgacchati`.

- Words that meet at a space still need a joining rule, and their sounds still change. A space is at a
  join if it stands just before, among or just after the letters that follow `>` in the printed change.
  So `rāmo 'tra` and `rāmo' tra` can both be `rāmaḥ (aḥ+a>o') atra`.
- A join that writes nothing stands between what's left of its two words, as in `rāma icchati` for
  `rāmaḥ (ḥ+_>_) icchati`. But if it takes letters from its second word, as `(_+ā>_)` does, it has
  fused the two, and accounts for no space.
- Any white space is a space, and costs nothing. A run of it counts as one, and at either end of a line
  it means nothing. The heading has one plain space for each run between letters.
- In "can't be divided into words from letter N on", spaces aren't numbered. N is the letter after the
  furthest join that can be reached with a join at every space before it, or 1 if there's none.

## Warnings
Some lines are unlikely to do what you meant, so each gets a warning on standard error that begins
`chart: warning: FILE:LINE: `. Warnings come before any answer, and change no answer or exit code.

**Stray punctuation.** In `<V> = a, i` the first sound is `a,`. You're warned, at the line where it's
written, if a class's sound or a rule's ending or beginning has an ASCII punctuation mark that no
listed word has. A result may have other marks, and a rule that merely fits no word gets no warning.

**A slip at the end of a word or a result.** In `ā + i -> e[2]` the result is `e[2]`, and in
`itaḥ, Adverb` the word is `itaḥ,`. You're warned if a listed word or a rule's result, as you wrote
it, has other characters and then ends in a comma, or in ASCII digits between square brackets. A
result gets no warning if its rule's beginning ends in the same, as in `a + , -> a,`.

**An invisible character.** A soft hyphen that was copied with `itaḥ` is a letter of that word. You're
warned if a listed word, a class's sound, or a rule's ending, beginning or result has U+00AD, U+200B,
U+200E, U+200F or U+2060, and the line's first is named. Comments and the text get no warning, nor do
the joiners U+200C and U+200D.

**A category that can never be finished.** With `X -> X A` and no other way to make an `X`, no run of
words is an `X`. Each such category is named at its first rule, whatever the joining rules are.

**A category that no rule uses.** It may be misspelled, or your word list may serve several grammars.
One warning names all such categories, and it has no file or line.

**A bare accent.** A letter and its accent are one letter wherever Unicode has one character for
them, so a word or a rule can't add just an accent to the word before. Write the whole letter:

    _ + a -> ◌̄    # with just U+0304 as its result, this doesn't find ca api in cāpi
    a + a -> ā    # this does

You're warned if a listed word, or a rule's result with its classes written out, begins with a
character from U+0300 to U+036F. Other marks, such as Devanagari vowel signs, get no warning.

## Limits
These can change a count without any warning.
- A rule sees letters, and not sounds, so a rule for `i` also fits half of `ai`. With `i + a -> ya`,
  `tasmayasti` is read as `tasmai asti`.
- No letter is changed by two joins, so a one-letter word can't be changed by both of its own. Nor can
  a word vanish. So `sītehi` is never `sītā ā ihi`, and `sītāgacchati` is never `sītā ā gacchati`.
- Two rules that make the same change count once, but two changes that give the same letters count
  twice. With `a + _ -> _` and `_ + a -> _`, `nasti` is `na asti` in two ways.
- An accent on a fused vowel needs a rule of its own: to find `ca ī́śe` in `céśe`, add `a + ī́ -> é` to
  `a + ī -> e`. So do two Tamil signs that make one letter, as when `கெ` and `ஆ` make `கொ`.
- A category that the first rule can't reach gets no warning if some rule uses it, even its own.

A byte that isn't UTF-8 in one of your three files is reported with the file's name, but with no line.
The limits on time and memory are under "Speed".

## What's proved, and what's only tested
The compiler proves parts of the rules below for every input, so long as the program doesn't crash.
The rest is tested, often against a slow version of the program that lists every reading. Some proofs
rest on a check that the program makes on every run, and it stops if that check fails.

- **The count is exact.** It's proved that counts of any size are added, multiplied and stored exactly.
  It's only tested that the printed count is the number of your line's readings.
- **Words meet only where a rule allows it.** In each division that's found, it's proved that one of
  the rules that were read fits both words at each join, and that the line has the letters that the
  join writes. This rests on a check of the program's tables. It's only tested that your files are read
  as written, that the words are yours and spell the line, that every division is found once, and
  that those are the ones that are counted and printed.
- **A join takes no letter that its rule repeats through a class.** This is proved of the change that's
  worked out for each rule, unless an accent beside a class alters its sound. That case is only tested,
  and so is the way from your file's rule to the join that's used.
- **With `--spaces`, there's a join at every space.** This is proved of each division that's found, with
  a check that it begins where the line does. Reading the spaces from your line is only tested.
- **Two partial readings that fit together are combined exactly once.** They're combined in batches.
  It's proved that two batches that are put in the chart side by side, and have such a pair, meet once
  in whichever order they come, and that each step of combining them counts each of its pairs once. It's
  only tested that every step is taken, once and in order, and that what's skipped is in no reading.
- **Parsing ends only when no thread holds or awaits work.** This is proved, and so is that answers are
  handed out for printing in order, with none lost or repeated. Both rest on checks of the work that
  threads hand back. It's only tested that parsing does end, that each answer is printed as it was
  handed out, and that the number of threads changes no answer.
- **Each sample is a real reading, and none is shown twice.** Readings are numbered, and it's proved
  that the formula that picks samples gives different numbers below the count. Finding the reading
  that has each number is only tested.
- **`--best` shows the cheapest divisions in order.** It's proved that looking up a join's cost gives
  the least of the rules that make its change and fit its words. The printed costs, order, counts and
  trees are only tested, and so is the rule that costs change no count.
- **The three kinds of line break are alike.** It's proved that converting a text makes each one a line
  feed, and changes nothing else. It's only tested that every file is converted and numbered so.
- **Mistakes and slips are reported, and a warning changes no answer.** This is only tested, as are
  the figures of `--stats`, the letter from which a line can't be divided, and the speed.

## Speed
bench/corpus.py writes a corpus with 200,000 forms, 300 joining rules and 50 grammar rules.

    python3 bench/corpus.py tmp/corpus
    sh bench/time.sh tmp/chart tmp/corpus

| On a machine with 4 cores | 1 thread | 4 threads | Memory |
|-|-:|-:|-:|
| That corpus, whose answers come to 82 MB | 1.3 s | 0.35 s | 58 MB |
| Just its 20,000 verses | | 0.22 s | 19 MB |
| Just its 200 paragraphs | | 0.09 s | 21 MB |
| Just its chapter, of 200,000 letters | | 0.15 s | 53 MB |
| The chapter under `Doc -> Sentence Text Sentence` | | 0.2 s | 50 MB |
| Just reading its language | | 0.02 s | 17 MB |
| 300 words, where every bracketing is a reading | 0.1 s | 0.1 s | 6 MB |
| 1,000 such words | 17 s | 6 s | 58 MB |
| The 20,000 verses with `--best 3` | 4.7 s | 1.4 s | 55 MB |
| The chapter with `--best 3` | 1.3 s | 1 s | 280 MB |
| One verse, with 200,000 more rules for pairs of words | | 1.2 s | 190 MB |
| The 20,000 verses with those and `--best 3` | | 3.4 s | 200 MB |

With a space at most of its joins, the corpus takes about as long with `--spaces` as it does unspaced.

A word list whose forms share few endings is slower to read: 300,000 random ones take 0.6 s. A
joining rule that keeps thousands of letters adds seconds to that. Rules that replace all of their
first word, each with a result of its own, are tried at every boundary: with 200,000 of them the
verses take a minute. A long line's counts grow with it, so its memory grows faster than its length:
100,000 clauses with two readings each take 650 MB.

Thousands of categories are slow to read, even if no rule uses them. With 10,000 in the corpus's word
list, one verse takes about 8 s.

Each division that `--best` shows can take another pass over its line's chart. `--best 1000` on the
chapter prints over a gigabyte, in 18 s without costs and 150 s with random ones. The memory for
`--best` grows with the threads: 20 chapters take about 1 GB on 4 threads, and over 3 GB on 16.

### Which grammars are costly on a long line
A category that can be as long as the line is cheap if it can only start in a few places, as with
`Text -> Clause | Text Clause`, or only end in a few, as with `Text -> Clause | Clause Text`. You can
put a heading, an invocation or a closing phrase around it. Its counts are then kept once for each
place where the heading can end, or where the closing phrase can start. Finding those places can
about double a long line's time. So can a grammar whose phrases may hold whole clauses.

These still take time and memory that grow with at least the square of the line's length:
- Two long parts that could meet almost anywhere, as in `Doc -> Text Text`, or in
  `Doc -> Text Voc Text` if many words can be a `Voc`. A heading that can be any number of clauses
  is such a part. A rare word between the two makes it cheap.
- A long part inside a clause, as in `Clause -> Text Quote` or `Clause -> Verb Text`, unless rare
  words mark both its ends.
- Every bracketing, as in `Text -> Text Text`, whose time grows with at least the cube.

## How it works
The program fills a *chart*, which is a table of what it has recognized over each stretch of a line.
An *entry* there has the number of ways to read one stretch as one category, or as the first parts of
a rule. Two neighboring entries that a rule puts together are *partners*, and make a wider entry.

1. The words and joins are compiled into one small automaton (src/dictionary.stet). Walking it undoes
   the joins (src/search.stet), and gives a graph in which each path is a division of the line
   (src/lattice.stet). With `--spaces`, no walk goes past a space that still needs a join.
   An entry is left out of the chart if it can't stand beside the words there (src/neighbors.stet).
   Where that may leave too many (src/repeats.stet), the line is first read from one edge or both, to
   see where each category can really start and end (src/sweep.stet).
2. The graph's boundaries are taken in blocks of 64. A tile of the chart has the entries that start
   in one block and end in another, or in the same one (src/tile.stet). One thread fills a tile from
   the narrower ones (src/filler.stet).
3. Threads take short lines several at a time, and each fills its own lines' charts. A line of more
   than 256 boundaries is shared: they take its tiles from one agenda (src/agenda.stet), narrowest
   first, so an entry's count is final before it's combined with anything.
4. A shared chart is kept in locked stripes (src/parser.stet). Filing a tile there and seeing its
   partners are one step (src/chart.stet), so of any two partners just the second puts their meeting
   on the agenda. No counts are multiplied under a lock. A short line's tiles are filed in the same
   way, without locks.
5. src/samples.stet finds a reading from its number, without listing the others, and
   src/schedule.stet puts the answers back in order.
6. For `--best`, the graph's words and joins are given their costs (src/priced.stet), and each entry
   its least cost (src/forest.stet). One thread then grows a line's divisions a word at a time
   (src/ranking.stet), knowing the least that each beginning can lead to (src/prefix.stet). Any
   thread can parse a division on its own, for its readings and its tree (src/best.stet).

Each module's tests are beside it, and src/setup.tests has the steps that they share. The tests in
src/command/ run the whole command, and the scripts in test/ run the built program on large inputs.
Many tests compare it with two slow versions, src/model.tests and src/plain.tests. `sh .ci/run` checks
all the proofs and tests, and `stet prove --list-claims` lists exactly what's proved.
