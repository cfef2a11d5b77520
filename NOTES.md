# Notes

## Open questions
- **When are two readings the same?** SPEC.md doesn't say. Here a reading is its words, the change
  of sound at each join, and its tree. Two rules that make the same change count once. Two different
  changes that happen to give the same letters (drop the `a` on the left, or the one on the right)
  count twice.
- **Can one letter be changed by two joins?** Here it can't. Every rule looks at the words as they
  are listed, and not at what another rule made of them.
- **Can a word vanish?** With `ā + ā -> ā`, any number of the word `ā` could hide behind one letter.
  So a word isn't proposed if it keeps none of its letters and neither of its joins writes a new one.
- **Is an accent a letter of its own?** Here it isn't, if Unicode has one character for it and its
  letter. So a word or a rule can't add just an accent to the word before: `cāpi` isn't found from
  `ca api` by `_ + a -> ◌̄`, though it is by `a + a -> ā`. The alternative is to keep all accents
  apart (NFD), and then a rule about `a` would also fit a word that begins with `ā`.
- **Should a rule that can never apply get a warning?** Here it gets none. Examples are `<V> = a, i`,
  whose first sound is `a,`, and `X -> X A` with no other way to make an `X`. A warning would catch
  such slips, but also rules that are kept for another word list.

## Rules that must always hold
1. The count is exact: every reading of my line is counted once, however many there are.
2. I get the same count and the same samples on any number of threads.
3. Each pair of compatible entries is combined exactly once, even if both are added at one instant.
4. A word boundary is proposed only where one of my rules allows it.
5. Parsing ends only when no thread holds or awaits work, and then it does end.
6. Each sample is a real reading of my line, and none is shown twice.
7. A line of my files that makes no sense is reported, and never quietly changes a count.
8. No answer or line number depends on which of the three endings my lines have.

## Other rules
- A line's first word keeps its start, and its last word keeps its end: rules only act between words.
- If a rule keeps a letter that could be either word's, as in `a + a -> a`, it's the first word's.
- A letter is a Unicode character after NFC, and case matters. A rule about `a` also fits a word that
  begins with `ai`.
- A byte order mark isn't a letter. It's ignored anywhere in any file, except that a carriage return
  and a line feed with one between them are two endings.
- A word, a category of a word or a rule that's given twice counts once.
- A category on a rule's right side that no word or rule makes is a mistake. One that no rule uses
  only gets a warning, since a word list may serve several grammars.
- A line that stops at a join, as `ce` does for `ca iti`, "can't be divided" from the letter after its
  last.
- A blank line of the text is skipped, but has a number. A line that isn't UTF-8 ends the run.
- Several lines are parsed at once, and answered in order. A line of up to 256 boundaries is parsed by
  one thread, and a short text uses fewer threads than `--threads` allows.
- A line from a pipe or a terminal is answered without waiting for the next, however it ends. A file
  is read ahead.
- With `--stats` the chart keeps an entry for every rule's right side, which it otherwise skips. The
  pairs include those that met, but would have made something that can't stand where it is.
