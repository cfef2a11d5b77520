#!/usr/bin/env python3
"""Runs --spaces on a whole corpus, and finds each division's joins from its printed words."""
import os
import random
import re
import subprocess
import sys
from pathlib import Path

sys.dont_write_bytecode = True
sys.set_int_max_str_digits(0)
sys.path.insert(0, str(Path(__file__).resolve().parent.parent / "bench"))
import corpus


def run(lines, *arguments):
    command = [os.environ["PROGRAM"], "-w", "words", "-j", "joins", "-g", "grammar", *arguments]
    done = subprocess.run(command, input="\n".join(lines).encode(), capture_output=True, timeout=60)
    assert done.returncode == 0 and not done.stderr, done.stderr
    return done.stdout.decode()


def answers(lines, *arguments):
    """Yields each line as its heading has it, its count, and the lines of each division that's shown."""
    for answer in run(lines, *arguments).split("\nline "):
        top, *shown = re.split(r"\n  \d+\. ", answer)
        heading, count = top.splitlines()
        yield heading.split(": ")[1], int(count.split()[0]), [each.splitlines() for each in shown]


def places(words):
    """Yields, for each join that doesn't fuse its words, how many letters can precede a space at it."""
    end = taken = 0
    for word, lost_end, lost_start, written in re.findall(r"(\S+) (?:\((\S*)\+(\S*)>(\S*)\) )?", words.replace("_", "")):
        start = end + len(word) - taken - len(lost_end)
        end, taken = start + len(written), len(lost_start)
        if written or not taken:
            yield range(start, end + 1)


def agrees(words, spaces):
    return set(spaces) <= set().union(*places(words))


corpus.write(".")
text = Path("text").read_text(encoding="utf-8").splitlines()
assert run(text, "--stats", "--spaces") == run(text, "--stats")

# The edition has spaces at most of the joins of one of each line's readings.
rng = random.Random(1)
all_spaces, edition = [], []
for line, _, shown in answers(text, "-s", "2"):
    chosen = {rng.choice(each) for each in places(shown[-1][0]) if rng.random() < 0.7}
    spaces = sorted(chosen - {0, len(line)})
    all_spaces.append(spaces)
    edition.append(" ".join(line[start:end] for start, end in zip([0, *spaces], [*spaces, None])))
assert run(edition) == run(text)

for options in [["-s", "3"], ["-b", "1"]]:
    found = answers(edition, "--spaces", *options)
    for line, spaces, (heading, _, shown) in zip(edition, all_spaces, found, strict=True):
        assert heading == line and shown and all(agrees(words, spaces) for words, *_ in shown)

# Where all of a verse's divisions can be listed, it keeps just those that agree with its spaces.
complete = 0
before, after = answers(text[:60], "-b", "1000"), answers(edition[:60], "-b", "1000", "--spaces")
for spaces, (_, _, every), (_, count, kept) in zip(all_spaces, before, after):
    if len(every) < 1000:
        expected = [[part.strip() for part in each] for each in every if agrees(each[0], spaces)]
        assert [[part.strip() for part in each] for each in kept] == expected
        assert count == sum(int(numbers.split()[2]) for _, numbers, _ in expected)
        complete += 1
assert complete > 12

some = edition[:500] + edition[-10:]
assert run(some, "--spaces", "-t", "16") == run(some, "--spaces", "-t", "1")
