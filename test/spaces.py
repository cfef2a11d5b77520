#!/usr/bin/env -S python3 -B
"""Runs --spaces on a whole corpus, and finds each division's joins from its printed words."""
import random
import re

from program import corpus, lines_of, run


def answers(lines, *arguments):
    """Yields each line as its heading has it, its count, and the lines of each division that's shown."""
    for answer in run(*arguments, text=lines).split("\nline "):
        top, *shown = re.split(r"\n  \d+\. ", answer)
        heading, count = top.splitlines()
        yield heading.split(": ")[1], int(count.split()[0]), [each.splitlines() for each in shown]


def places(words):
    """Yields, for each join that doesn't fuse its words, how many letters can precede a space at it."""
    end = taken = 0
    for word, lost_end, lost_start, written in re.findall(r"(\S+) (?:\((\S*)\+(\S*)>(\S*)\) )?", words.replace("_", "")):
        start = end + len(word) - taken - len(lost_end)
        end, taken = start + len(written), len(lost_start)
        if written or not taken:
            yield range(start, end + 1)


def agrees(words, spaces):
    return set(spaces) <= set().union(*places(words))


corpus.write(".")
text = lines_of("text")
assert run("--stats", "--spaces", text=text) == run("--stats", text=text)

# The edition has spaces at most of the joins of one of each line's readings.
rng = random.Random(1)
all_spaces, edition = [], []
for line, _, shown in answers(text, "-s", "2"):
    chosen = {rng.choice(each) for each in places(shown[-1][0]) if rng.random() < 0.7}
    spaces = sorted(chosen - {0, len(line)})
    all_spaces.append(spaces)
    edition.append(" ".join(line[start:end] for start, end in zip([0, *spaces], [*spaces, None])))
assert run(text=edition) == run(text=text)

for options in [["-s", "3"], ["-b", "1"]]:
    found = answers(edition, "--spaces", *options)
    for line, spaces, (heading, _, shown) in zip(edition, all_spaces, found, strict=True):
        assert heading == line and shown and all(agrees(words, spaces) for words, *_ in shown)

# Where all of a verse's divisions can be listed, it keeps just those that agree with its spaces.
complete = 0
before, after = answers(text[:60], "-b", "1000"), answers(edition[:60], "-b", "1000", "--spaces")
for spaces, (_, _, every), (_, count, kept) in zip(all_spaces, before, after):
    if len(every) < 1000:
        expected = [[part.strip() for part in each] for each in every if agrees(each[0], spaces)]
        assert [[part.strip() for part in each] for each in kept] == expected
        assert count == sum(int(numbers.split()[2]) for _, numbers, _ in expected)
        complete += 1
assert complete > 12

some = edition[:500] + edition[-10:]
assert run("--spaces", "-t", "16", text=some) == run("--spaces", "-t", "1", text=some)
