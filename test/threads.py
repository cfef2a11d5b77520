#!/usr/bin/env -S python3 -B
"""Runs the built program on real threads, and checks it against counts that are worked out here."""
import math
import random
from functools import cache

from program import run, write


def parse(line, threads):
    return run("--stats", "-t", str(threads), text=line).splitlines()


def check(line, readings):
    """Returns the output, which has to be the same in every run, down to its samples and pairs."""
    alone = parse(line, 1)
    assert alone[1] == f"  {readings} readings", alone[1]
    for threads in [2, 3, 4, 8, 256] * 3:
        assert parse(line, threads) == alone, f"{threads} threads gave another answer"
    return alone


def write_language(words, rules):
    write(
        words="".join(f"{form} {category}\n" for form, category in words),
        joins="_ + _ -> _\n",
        grammar="".join(f"{name} -> {body}\n" for name, body in rules),
    )


# Every bracketing is a reading, so there's one pair for every three boundaries. Threads only share
# the chart of a line that has over 256 of them.
n = 400
write_language([("a", "S")], [("S", "S S")])
output = check("a" * n, math.comb(2 * n - 2, n - 1) // n)
assert output[-1].endswith(f" {math.comb(n + 1, 3)} pairs combined"), output[-1]

# Words overlap, so stretches of one width differ in their labels and in how long they take.
words = [("a", "N"), ("b", "V"), ("ab", "N"), ("ba", "V"), ("aa", "V"), ("bab", "N"), ("bb", "N")]
rules = [("S", "N V"), ("S", "S S"), ("S", "V"), ("V", "V N"), ("V", "V N S"), ("N", "N N")]
line = "".join(random.Random(1).choices("ab", k=120))


@cache
def count(names, start, end):
    first, _, rest = names.partition(" ")
    if rest:
        return sum(count(first, start, at) * count(rest, at, end) for at in range(start + 1, end))
    from_rules = sum(count(body, start, end) for name, body in rules if name == first)
    return from_rules + words.count((line[start:end], first))


write_language(words, rules)
check(line, count("S", 0, len(line)))

# This line is long enough to be shared, and too long to count here.
long_line = "".join(random.Random(2).choices("ab", k=330))
check(long_line, parse(long_line, 1)[1].split()[0])
