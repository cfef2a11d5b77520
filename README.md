# chart

Counts every way in which an unspaced line can be divided into words and understood, and shows
sample analyses. You supply the word list, the rules by which words change where they join, and the
grammar. Counts are exact at any size, and the output is the same on any number of threads.

    stet build -o tmp/chart
    cd examples/sanskrit
    echo śvetodhāvati | ../../tmp/chart -w words.txt -j joins.txt -g grammar.txt

```text
line 1: śvetodhāvati
  2 readings
  1. śvā (ā+i>e) itaḥ (aḥ+_>o) dhāvati
     [Text [Clause [Subject [Nom śvā]] [Predicate [Adverb itaḥ] [Predicate [Verb dhāvati]]]]]
  2. śvetaḥ (aḥ+_>o) dhāvati
     [Text [Clause [Subject [Nom śvetaḥ]] [Predicate [Verb dhāvati]]]]
```

Between two words, `(ā+i>e)` says that the first lost `ā`, the second lost `i`, and `e` was written.

It reads standard input, or a file that you name, such as `text.txt`. Spaces in a line are ignored.

| Option | |
|-|-|
| `-s N`, `--samples N` | Show N readings of each line, spread evenly over all of them (3 by default) |
| `-t N`, `--threads N` | Use up to N threads, from 1 to 256 (one for each core by default) |
| `--stats` | Also print how many entries the chart has, and how many pairs were combined |

It exits with 0 if every line has a reading, 1 if some line has none, and 2 for a mistake in a file
or an option, or if it can't read or write.

## Your three files
They're UTF-8, with spaces between fields, and `#` begins a comment.

**The word list** has a word and its categories on each line.

    vanam     Nom Acc
    gacchati  Verb

**The joining rules** say which ending may meet which beginning, and what's written for the two.
Words meet only where a rule allows it, even if no sound changes.

    a + i -> e                    # ca iti is written ceti
    m + a -> ma                   # these may meet unchanged
    _ + _ -> _                    # _ is no letters, so this lets any two words meet unchanged
    <voiced> = g d b              # a class of sounds, which may include earlier classes
    aḥ + <voiced> -> o<voiced>    # short for a rule for each sound

A class can begin the ending or end the beginning, and the result repeats it in the same place.

**The grammar** is context-free, and a whole line has to be its first rule's category. A right side
can't be empty, and rules such as `A -> B` and `B -> A` can't go in a circle.

    Clause -> Nom Predicate
    Predicate -> Verb | Acc Verb

## How it works
1. src/lattice.stet undoes the joins, to get a graph in which each path is a division of the line.
2. Threads take stretches of that graph from a shared agenda (src/agenda.stet), narrowest first, so
   an entry's count is final before it's combined with anything.
3. The chart has a locked stripe for each word boundary (src/parser.stet). Filing an entry there and
   seeing its partners are one step (src/chart.stet), so of any two partners just the second
   combines them. It multiplies their counts after it has let go of the lock (src/counts.stet).
4. src/samples.stet finds a reading from its number, without listing the others.

| On a machine with 4 cores | Pairs | 1 thread | 4 threads | Memory |
|-|-:|-:|-:|-:|
| The example's language, 480,000 letters in one line | 130,000 | 0.8 s | 0.8 s | 270 MB |
| 300 words, where every bracketing is a reading | 4.5 million | 0.2 s | 0.1 s | 30 MB |
| 1,000 such words | 167 million | 17 s | 5.6 s | 340 MB |
| 1,700 such words | 819 million | | 50 s | 1.3 GB |

## What's proved, and what isn't
**Proved**
- The agenda says that parsing is over just when no work is held and none is waiting, and only tells
  a thread to wait while some work is held.
- The agenda loses no stretch, takes each one off as it hands it out, and hands out none while a
  narrower one is held or waiting.
- When an entry is filed at a boundary, it's told of all the partners that the boundary holds.
- The rules that are tried after a word are just those whose ending it has.

**Checked on every run:** that no stretch is added once its width has begun, that no two threads
hold the same unfinished counts, and that the agenda is finished before a count is reported.

**Only tested**
- That boundaries stand only where a rule allows, that the count is exact, and that the samples are
  real and distinct. These are compared with a slow model that lists every reading (src/model.tests).
- That each pair is combined exactly once, that threads wake and stop when they should, and that
  their number changes nothing. These are tried in simulated orders, and on real threads.
- The arithmetic on large counts, the reading of your files, and the speed on long lines.
