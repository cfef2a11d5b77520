# chart

Counts every way in which an unspaced line can be divided into words and understood, and shows
sample analyses or the likeliest divisions. You supply the word list, the rules by which words change
where they join, and the grammar. Counts are exact at any size, and the output is the same on any
number of threads.

    stet build -o tmp/chart
    cd examples/sanskrit
    echo śvetodhāvati | ../../tmp/chart -w words.txt -j joins.txt -g grammar.txt

```text
line 1: śvetodhāvati
  2 readings
  1. śvā (ā+i>e) itaḥ (aḥ+_>o) dhāvati
     [Text [Clause [Subject [Nom śvā]] [Predicate [Adverb itaḥ] [Predicate [Verb dhāvati]]]]]
  2. śvetaḥ (aḥ+_>o) dhāvati
     [Text [Clause [Subject [Nom śvetaḥ]] [Predicate [Verb dhāvati]]]]
```

Between two words, `(ā+i>e)` says that the first lost `ā`, the second lost `i`, and `e` was written.

It reads standard input, or a file that you name, such as `text.txt`. Spaces in a line are ignored,
unless you give `--spaces`.

| Option | |
|-|-|
| `-s N`, `--samples N` | Show N readings of each line, spread evenly over all of them (3 by default) |
| `-b N`, `--best N` | Show each line's N cheapest divisions in place of samples, from 1 to 1000. Not with `-s` |
| `-t N`, `--threads N` | Use up to N threads, from 1 to 256 (one for each core by default) |
| `--spaces` | Take each space in a line as a boundary between words |
| `--stats` | Also print how many entries the chart has, and how many pairs were combined. This is slower |

It exits with 0 if every line has a reading, 1 if some line has none, and 2 for a mistake in a file
or an option, or if it can't read or write. If its output is closed, as by `head`, it exits with 141.

## Your three files
They're UTF-8, with spaces between fields, and `#` begins a comment. In them and in the text, a line
ends at a line feed, a carriage return, or the two in that order, and a file may mix these.

**The word list** has a word and its categories on each line.

    vanam     Nom Acc
    gacchati  Verb

**The joining rules** say which ending may meet which beginning, and what's written for the two.
Words meet only where a rule allows it, even if no sound changes.

    a + i -> e                    # ca iti is written ceti
    m + a -> ma                   # these may meet unchanged
    _ + _ -> _                    # _ is no letters, so this lets any two words meet unchanged
    <voiced> = g d b              # a class of sounds, which may include earlier classes
    aḥ + <voiced> -> o<voiced>    # short for a rule for each sound

A class can begin the ending or end the beginning, and the result repeats it in the same place.
Letters that it repeats unchanged belong to the word on that class's side, so `a + <V> -> <V>` drops
the first word's `a`, even before another `a`. Any other kept letter that could be either word's is
the first's, so `a + a -> a` drops the second's.

**The grammar** is context-free, and a whole line has to be its first rule's category. A right side
can't be empty, and rules such as `A -> B` and `B -> A` can't go in a circle.

    Clause -> Nom Predicate
    Predicate -> Verb | Acc Verb

## Costs, and the likeliest divisions
A cost says how unlikely something is. It's one field, from `[0]` to `[1000000]`, that ends a line of
the word list, a joining rule or a right side of the grammar. Without one, a word costs 1, and a rule
or a right side costs 0, which favors the fewest words. These are the files in examples/costs:

    # words.txt           # joins.txt         # grammar.txt
    śvā      Nom          ā + i -> e [2]      S -> Nom Verb [1] | Nom Adverb Verb
    śvetaḥ   Nom [5]      aḥ + d -> od
    itaḥ     Adverb
    dhāvati  Verb

From the project's top:

    cd examples/costs
    echo śvetodhāvati | ../../tmp/chart -w words.txt -j joins.txt -g grammar.txt --best 3

```text
line 1: śvetodhāvati
  2 readings
  1. śvā (ā+i>e) itaḥ (aḥ+_>o) dhāvati
     cost 5, 1 reading
     [S [Nom śvā] [Adverb itaḥ] [Verb dhāvati]]
  2. śvetaḥ (aḥ+_>o) dhāvati
     cost 7, 1 reading
     [S [Nom śvetaḥ] [Verb dhāvati]]
```

A reading costs the sum of its words, its joins and each use of a right side. The first here has three
words at 1 and a join at 2. The second has words at 5 and 1, and a right side at 1.

A division is its words and the change at each join. Each that has a reading is shown once, with the
cost of its cheapest reading, the number of all its readings, and its cheapest tree. At equal cost
fewer words come first, and then the printed line of words that's first by Unicode code points.

- A word's cost is for each category on its line, and a rule's is for each sound of its classes.
- Whatever is given twice counts once, at the lower cost.
- A join costs the least of the rules that fit its two words and make its change, even if it changes
  nothing. So a rule for a special case can make a join cheaper, but not dearer.
- A cost that's malformed, too large, not last or without a category before it is a mistake. A word,
  a class's sound or a rule's result that's spelled `[3]` is no cost.
- Costs never change a count, and without `--best` they change nothing that's printed.

## Your edition's spaces
With `--spaces`, a space says that one word ends there and the next begins, so only the readings with
a join at every space are counted, sampled or ranked. Words may still meet where there's no space, as
in a compound. From the project's top:

    cd examples/sanskrit
    echo sītā gacchati | ../../tmp/chart -w words.txt -j joins.txt -g grammar.txt --spaces

```text
line 1: sītā gacchati
  1 reading
  1. sītā gacchati
     [Text [Clause [Subject [Nom sītā]] [Predicate [Verb gacchati]]]]
```

Without the option, that line can also be `sītā (_+ā>_) āgacchati`.

- Words that meet at a space still need a joining rule, and their sounds still change. A space is at a
  join if it stands just before, among or just after the letters that follow `>` in the printed change.
  So `rāmo 'tra` and `rāmo' tra` can both be `rāmaḥ (aḥ+a>o') atra`.
- A join that writes nothing stands between what's left of its two words, as in `rāma icchati` for
  `rāmaḥ (ḥ+_>_) icchati`. But if it takes letters from its second word, as `(_+ā>_)` does, it has
  fused the two, and accounts for no space.
- Any white space is a space, and costs nothing. A run of it counts as one, and at either end of a line
  it means nothing. The heading has one plain space for each run between letters.
- In "can't be divided into words from letter N on", spaces aren't numbered. N is the letter after the
  furthest join that can be reached with a join at every space before it, or 1 if there's none.

## Warnings
Some lines are unlikely to do what you meant, so each gets a warning on standard error that begins
`chart: warning: FILE:LINE: `. Warnings come before any answer, and change no answer or exit code.

**Stray punctuation.** In `<V> = a, i` the first sound is `a,`. You're warned, at the line where it's
written, if a class's sound or a rule's ending or beginning has an ASCII punctuation mark that no
listed word has. A result may have other marks, and a rule that merely fits no word gets no warning.

**A slip at the end of a word or a result.** In `ā + i -> e[2]` the result is `e[2]`, and in
`itaḥ, Adverb` the word is `itaḥ,`. You're warned if a listed word or a rule's result, as you wrote
it, has other characters and then ends in a comma, or in ASCII digits between square brackets. A
result gets no warning if its rule's beginning ends in the same, as in `a + , -> a,`.

**An invisible character.** A soft hyphen that was copied with `itaḥ` is a letter of that word. You're
warned if a listed word, a class's sound, or a rule's ending, beginning or result has U+00AD, U+200B,
U+200E, U+200F or U+2060, and the line's first is named. Comments and the text get no warning, nor do
the joiners U+200C and U+200D.

**A category that can never be finished.** With `X -> X A` and no other way to make an `X`, no run of
words is an `X`. Each such category is named at its first rule, whatever the joining rules are.

**A category that no rule uses.** It may be misspelled, or your word list may serve several grammars.
One warning names all such categories, and it has no file or line.

**A bare accent.** A letter and its accent are one letter wherever Unicode has one character for
them, so a word or a rule can't add just an accent to the word before. Write the whole letter:

    _ + a -> ◌̄    # with just U+0304 as its result, this doesn't find ca api in cāpi
    a + a -> ā    # this does

You're warned if a listed word, or a rule's result with its classes written out, begins with a
character from U+0300 to U+036F. Other marks, such as Devanagari vowel signs, get no warning.

## Limits
These can change a count without any warning.
- A rule sees letters, and not sounds, so a rule for `i` also fits half of `ai`. With `i + a -> ya`,
  `tasmayasti` is read as `tasmai asti`.
- No letter is changed by two joins, so a one-letter word can't be changed by both of its own. Nor can
  a word vanish. So `sītehi` is never `sītā ā ihi`, and `sītāgacchati` is never `sītā ā gacchati`.
- Two rules that make the same change count once, but two changes that give the same letters count
  twice. With `a + _ -> _` and `_ + a -> _`, `nasti` is `na asti` in two ways.
- An accent on a fused vowel needs a rule of its own: to find `ca ī́śe` in `céśe`, add `a + ī́ -> é` to
  `a + ī -> e`. So do two Tamil signs that make one letter, as when `கெ` and `ஆ` make `கொ`.
- A category that the first rule can't reach gets no warning if some rule uses it, even its own.

A byte that isn't UTF-8 in one of your three files is reported with the file's name, but with no line.
The limits on time and memory are under "Speed".

## How it works
1. The words and joins are compiled into one small automaton (src/dictionary.stet). Walking it undoes
   the joins (src/search.stet), and gives a graph in which each path is a division of the line
   (src/lattice.stet). With `--spaces`, no walk goes past a space that still needs a join.
   An entry is left out of the chart if it can't stand beside the words there (src/neighbors.stet).
   Where that may leave too many (src/repeats.stet), the line is first read from one edge or both, to
   see where each category can really start and end (src/sweep.stet).
2. The graph's boundaries are taken in blocks of 64. A tile of the chart has the entries that start
   in one block and end in another, or in the same one (src/tile.stet). One thread fills a tile from
   the narrower ones (src/filler.stet).
3. Threads take short lines several at a time, and each fills its own lines' charts. A line of more
   than 256 boundaries is shared: they take its tiles from one agenda (src/agenda.stet), narrowest
   first, so an entry's count is final before it's combined with anything.
4. A shared chart is kept in locked stripes (src/parser.stet). Filing a tile there and seeing its
   partners are one step (src/chart.stet), so of any two partners just the second puts their meeting
   on the agenda. No counts are multiplied under a lock. A short line's tiles are filed in the same
   way, without locks.
5. src/samples.stet finds a reading from its number, without listing the others, and
   src/schedule.stet puts the answers back in order.
6. For `--best`, the graph's words and joins are given their costs (src/priced.stet), and each entry
   its least cost (src/forest.stet). One thread then grows a line's divisions a word at a time
   (src/ranking.stet), knowing the least that each beginning can lead to (src/prefix.stet). Any
   thread can parse a division on its own, for its readings and its tree (src/best.stet).

## Speed
bench/corpus.py writes a corpus with 200,000 forms, 300 joining rules and 50 grammar rules.

    python3 bench/corpus.py tmp/corpus
    sh bench/time.sh tmp/chart tmp/corpus

| On a machine with 4 cores | 1 thread | 4 threads | Memory |
|-|-:|-:|-:|
| That corpus, whose answers come to 82 MB | 1.3 s | 0.35 s | 58 MB |
| Just its 20,000 verses | | 0.22 s | 19 MB |
| Just its 200 paragraphs | | 0.09 s | 21 MB |
| Just its chapter, of 200,000 letters | | 0.15 s | 53 MB |
| The chapter under `Doc -> Sentence Text Sentence` | | 0.2 s | 50 MB |
| Just reading its language | | 0.02 s | 17 MB |
| 300 words, where every bracketing is a reading | 0.1 s | 0.1 s | 6 MB |
| 1,000 such words | 17 s | 6 s | 58 MB |
| The 20,000 verses with `--best 3` | 4.7 s | 1.4 s | 55 MB |
| The chapter with `--best 3` | 1.3 s | 1 s | 280 MB |
| One verse, with 200,000 more rules for pairs of words | | 1.2 s | 190 MB |
| The 20,000 verses with those and `--best 3` | | 3.4 s | 200 MB |

With a space at most of its joins, the corpus takes about as long with `--spaces` as it does unspaced.

A word list whose forms share few endings is slower to read: 300,000 random ones take 0.6 s. A
joining rule that keeps thousands of letters adds seconds to that. Rules that replace all of their
first word, each with a result of its own, are tried at every boundary: with 200,000 of them the
verses take a minute. A long line's counts grow with it, so its memory grows faster than its length:
100,000 clauses with two readings each take 650 MB.

Thousands of categories are slow to read, even if no rule uses them. With 10,000 in the corpus's word
list, one verse takes about 8 s.

Each division that `--best` shows can take another pass over its line's chart. `--best 1000` on the
chapter prints over a gigabyte, in 18 s without costs and 150 s with random ones. The memory for
`--best` grows with the threads: 20 chapters take about 1 GB on 4 threads, and over 3 GB on 16.

### Which grammars are costly on a long line
A category that can be as long as the line is cheap if it can only start in a few places, as with
`Text -> Clause | Text Clause`, or only end in a few, as with `Text -> Clause | Clause Text`. You can
put a heading, an invocation or a closing phrase around it. Its counts are then kept once for each
place where the heading can end, or where the closing phrase can start. Finding those places can
about double a long line's time. So can a grammar whose phrases may hold whole clauses.

These still take time and memory that grow with at least the square of the line's length:
- Two long parts that could meet almost anywhere, as in `Doc -> Text Text`, or in
  `Doc -> Text Voc Text` if many words can be a `Voc`. A heading that can be any number of clauses
  is such a part. A rare word between the two makes it cheap.
- A long part inside a clause, as in `Clause -> Text Quote` or `Clause -> Verb Text`, unless rare
  words mark both its ends.
- Every bracketing, as in `Text -> Text Text`, whose time grows with at least the cube.

## What's proved, and what isn't
The proofs cover the parts below, for runs that don't panic. No proof joins them up to say that a
line's count is its number of readings. That's tested, against a slow model that lists every reading.
If something that's "checked on every run" fails, the program panics.

The proofs about boundaries and spaces are about a line's graph of divisions (see "How it works").
It's only tested that the readings that are counted or shown are the graph's, that the printed words
and joins are the ones in the graph, and that the graph misses no division and has none twice.

### Word boundaries
**Proved:** two words only meet where one of the rules that were read fits the end of the first and
the beginning of the second, and the line has the letters that its change writes
(`Lattice.obeys_rules`). Grouping those rules by their change makes up none. A rule's change takes no
letter of a class's sound that its result repeats, so long as no accent beside a class changes a sound.

**Checked on every run:** that the automata and their tables allow no more than the rules do. The
proof rests on that check, which is itself proved, and not on how they're built.

**Only tested**
- That the rules that were read are the ones in your file, with their classes written out, that each
  knows its classes' sounds, and that it's grouped under the change that leaves those alone.
- That a division's words are listed, have the right categories and spell the whole line.

### Spaces
**Proved:** every division has a join at each space that the graph was built with, and a join that
fuses its words doesn't count (`Lattice.has_joins_at`).

**Checked on every run:** that the graph begins at the line's start.

**Only tested,** against the slow model and on the corpus (test/spaces.py)
- That with `--spaces` the graph is built with just the spaces that your line has.
- The heading, and the letter from which a line can't be divided.
- That a line with no space between its letters gets the same answer with the option as without.

### Pairs of entries
Each two entries that fit together are to be combined exactly once. These steps of that are proved,
but not the whole.

**Proved**
- If an entry of one filled tile has a partner in another, the two tiles are marked as able to meet.
- Two such tiles that are filed at a block meet there exactly once, in whichever order they come.
- In the chart that gives a line's count, a filled tile that spans several blocks and has entries is
  filed once at each end, whether the line is short or shared.
- On a short line, a tile is given just the meetings so far that span it. On a shared line, each
  meeting that a job finds is in its outcome. Each that's handed in is kept for its tile, which goes
  on the agenda and is handed out with it. A job fills each of its tiles once.
- Combining a column of one tile with another tile adds the product of each pair's counts exactly
  once, and nothing else. So does combining an entry, or a run of them, with the tile that's being
  filled. Products that can't stand where they are get left out.

**Checked on every run:** that a column's labels are stored once each and in order, that no count is
left behind when a column ends, and that no tile is added to an agenda once its width has begun.

**Only tested**
- That filling a tile makes each of those combinations once, and only when its counts are final.
  This is the order of the work in src/filler.stet.
- That each of a short line's tiles is filled, once, and after the narrower ones.
- That no tile or meeting is lost or repeated in the further charts that `--best` fills, to rank the
  divisions and to count each one's readings (`Chart.filled_by_agenda`).
- Which entries can't stand where they are, whether by their neighbors or by a sweep of the line,
  which tiles have words, and the grammar's layout in a plan.
- That a thread's loop passes each job and its outcome on unchanged.
- That the stripes keep each block's tiles apart, and the number of pairs that `--stats` prints.

### Counts and samples
**Proved**
- Multiplying, adding, subtracting and dividing large numbers is exact, though subtracting is only
  proved to tell which number is larger if neither has leading zeros.
- Adding to an entry's count is exact and changes no other, whether the counts are small or large.
  So is moving them to a tile, and reading them from it.
- The formula that spreads a line's samples gives different numbers, all below its count.

**Only tested**
- That each sample is found from its own number, that a number leads to a real reading, and that
  different numbers lead to different ones.
- That the count that's printed is the chart's, in decimal.

### Costs and the cheapest divisions
The costs and the order that `--best` prints are only tested. Three small steps are proved.

**Proved**
- Looking up a join's cost gives the least of the rules that make its change and fit its two words.
- Giving a word's category a second cost keeps the lower, and changes no other category's.
- While divisions are ranked, each one's words are read back as they were stored, and two are only
  said to begin with the same words if they do (src/routes.stet).

**Checked on every run:** that the cost by which a division was ranked is that of the cheapest tree
that's found when it's parsed on its own. Both use the same costs for its words and joins, so this
wouldn't catch a wrong one.

**Only tested,** mostly against the slow model
- That costs are read from your files as written, and that a rule that's given twice keeps the lower.
- That a reading's cost is the sum of those of its own words, joins and right sides.
- That the divisions shown are the first N in order, none twice, and that the copies of the graph
  that they're read from have only the line's own boundaries.
- That each has its exact number of readings, and a real tree at the printed cost, with none cheaper.
- That costs change no count or sample, and that `--stats` and the threads change no division or tree.

### Threads
The text is answered a window at a time: about 4 MB of a file, or what has come from a pipe.

**Proved**
- Every line and sample of a window that's still to be printed is in exactly one place: a queue, a
  thread's job, a shared chart or an answer that waits its turn. Answers are handed out for printing
  in order, with no gap, and to one thread at a time.
- A thread is only told to wait while some job is held, however much work is held back.
- The threads are told that they're done just when no job is held and none is waiting, and by then
  the whole window has been handed out for printing.
- A shared line's agenda says that its chart is full just when no tile is held and none is waiting.
  It loses no tile, takes each one off as it hands it out, and hands out none while a narrower one
  is held or waiting.

**Checked on every run:** that the lines and samples that a thread hands back make up a job that was
held, that meetings are only handed in to a chart with tiles held, and that the answers that were
handed out for printing reach the end of the window.

**Only tested:** that an answer's text is that of its lines and is written as it was handed out, that
sleeping threads do wake, and that each job ends and there are only so many. So it's proved that the
threads aren't told to stop early, but not that a parse ends. These are tried in simulated orders and
on real threads, as is the rule that the number of threads changes nothing.

### Line endings and warnings
**Proved:** converting a text turns each of the three endings into one line feed and changes nothing
else, wherever the text is cut into chunks (src/endings.stet).

**Only tested**
- That every file is converted so, with each chunk told how the last one ended, that lines are
  numbered from that, and that a line from a pipe is answered at once.
- Which lines get a warning, and that a warning changes no answer or exit code. The categories that
  can never be finished are compared with the slow model's.

### The whole program
All of this is only tested.
- Divisions, counts and samples are compared with the slow model (src/model.tests).
- Which samples are shown, and the chart's size, are compared with a plain version of the program
  (src/plain.tests), and with what it printed for the corpus before it was tuned.
- The reading of your files and the reports of their mistakes have tests of their own. So do texts
  of several 4 MB windows (test/windows.py), and the speed on long lines, under headings
  (test/headings.py) and with many joining rules (test/pairs.py).
