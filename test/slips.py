#!/usr/bin/env -S python3 -B
"""Checks the built program's warnings: on the examples, by the thousand, and with nowhere to go."""
import os
import subprocess

from program import PROJECT, run, write

for name in ["sanskrit", "verses"]:
    folder = PROJECT / "examples" / name
    run(folder / "text.txt", language=f"{folder}/{{}}.txt")

# The word list has many pieces, and each category but the last needs the next to be finished.
words, rules, categories = 100_000, 2_000, 2_000
files = {
    "words": ["ca A", "api A"] + [f"\u0301{n} A" for n in range(words)],
    "joins": ["a + a -> ā"] + [f"a{n}, + i -> e" for n in range(rules)],
    "grammar": ["S -> A A | X0"]
    + [f"X{n} -> A X{min(n + 1, categories - 1)}" for n in range(categories)],
    "text": ["cāpi"] * 3,
}
write(**{name: "\r".join(lines) for name, lines in files.items()})

places = (
    [f"words:{n + 3}" for n in range(words)]
    + [f"joins:{n + 2}" for n in range(rules)]
    + [f"grammar:{n + 2}" for n in range(categories)]
)
reading = "cāpi\n  1 reading\n  1. ca (a+a>ā) api\n     [S [A ca] [A api]]\n"
answers = "".join(f"line {n}: {reading}" for n in [1, 2, 3])

# Every warning comes before the first answer.
both = run("text", stderr=subprocess.STDOUT)
assert both.endswith(answers)
warnings = both.removesuffix(answers).splitlines()
assert [line.split(": ")[:3] for line in warnings] == [["chart", "warning", place] for place in places]

# Warnings that can't be written change nothing either.
reader, writer = os.pipe()
os.close(reader)
assert run("text", stderr=writer) == answers
