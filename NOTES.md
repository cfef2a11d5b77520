# Notes

## Open questions
None.

## Rules that must always hold
1. The count is exact: every reading of my line is counted once, however many there are, and whatever
   work is saved. The readings of all of a line's divisions add up to the line's.
2. I get the same count, samples and cheapest divisions on any number of threads.
3. Each pair of compatible entries is combined exactly once, even if both are added at one instant.
4. A word boundary is proposed only where one of my rules allows it, and a join never takes a letter
   that its rule repeats unchanged through a class.
5. Parsing ends only when no thread holds or awaits work, and then it does end.
6. Each sample is a real reading of my line, and none is shown twice.
7. A line of my files that makes no sense is reported, and never quietly changes a count.
8. No answer or line number depends on which of the three line breaks my files have.
9. Each stray mark, slip at the end of a word or a result, invisible character, category that can never
   be finished and bare accent gets a warning at its line, and files without one get no such warning.
   No warning changes an answer or the exit code.
10. `--best N` shows the first N divisions that have a reading, none twice: the cheapest first, then
    the one with fewer words, then the one whose printed words come first by code points.
11. The tree under a division is a real reading at the printed cost, and none of its readings is
    cheaper. It's the same tree with or without `--stats`.
12. Costs never change a count, and without `--best` they change nothing that's printed.
13. With `--spaces`, each reading that's counted or shown has a join at every space, and a line with no
    space between its letters gets the same answer as it does without the option.

## Other rules

### Letters and joins
- A letter is a Unicode character after NFC, and case matters.
- Every rule looks at the words as they are listed, and not at what another rule made of them.
- A word has vanished, and so isn't proposed, if it keeps none of its letters and neither of its joins
  writes a new one.
- A line's first word keeps its start, and its last word keeps its end: rules only act between words.
- If an accent beside a class changes part of its sound, the rest of that sound is still repeated
  unchanged, and belongs to the word on the class's side.
- A byte order mark isn't a letter. It's ignored anywhere in any file, except that a carriage return
  and a line feed with one between them are two line breaks.
- A line that stops at a join, as `ce` does for `ca iti`, "can't be divided" from the letter after its
  last.

### With `--spaces`
- An accent that follows a space is a letter of its own, and isn't put on the letter before the space.
- One join may account for several spaces, as in `rām o' tra`.
- For "from letter N on", a join that fuses two words is reached if it stands right at a space. So with
  only `ā + ā -> ā`, `sītā gacchati` stops at letter 5, not 1.
- Where a word keeps none of its letters, the joins on its two sides touch, and either may account for
  a space there, even if the other one fuses its words.

### Costs
- When something is given twice, a line without a cost takes part with its default, so `ca A` and
  `ca A [4]` cost 1.
- A cost's digits are ASCII, and may begin with zeros. A bad cost is a mistake without `--best` too.
- Among a division's equally cheap trees, each category takes its word, or else its earliest right
  side, whose last part starts as early as it can. So the tree doesn't depend on N.

### Mistakes and warnings
- A category on a rule's right side that no word or rule makes is a mistake.
- Each different stray mark gets one warning for each line that it's written on. A mark in a category
  or a comment of the word list isn't in a word.
- A category that can never be finished gets its warning even if it only needs another such category.
- A bare accent is looked for after NFC, and a line gets one warning however many rules it stands for.
- A result's slip is looked for with its classes as they're named, so `<V>,` has one, and `a<P>` never
  does. A bracketed number there needn't be a valid cost, and `[02]` isn't the same one as `[2]`.
- An invisible character in a class's sound is reported where the sound is spelled, and not where the
  class is used. One in the name of a class or a category gets no warning.
- A line with several kinds of slip gets a warning for each: stray marks, a bare accent, a slip at the
  end, and then an invisible character.
- Warnings come once: the word list's, the joining rules' and then the grammar's, each in the order of
  their lines, and last the one about unused categories. If one of those files has a mistake, only
  that is reported.

### The text and the threads
- A blank line of the text is skipped, but has a number. A line that isn't UTF-8 ends the run.
- A short text uses fewer threads than `--threads` allows.
- A line from a pipe or a terminal is answered without waiting for the next, however it ends. A file
  is read ahead.
- With `--stats` the chart keeps an entry for every rule's right side, which it otherwise skips. The
  pairs include those that met, but would have made something that can't stand where it is.
