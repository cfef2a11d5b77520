#!/usr/bin/env python3
"""Checks the built program's warnings: on the examples, by the thousand, and with nowhere to go."""
import os
import subprocess
from pathlib import Path

COMMAND = [os.environ["PROGRAM"], "-w", "words.txt", "-j", "joins.txt", "-g", "grammar.txt", "text.txt"]


def run(stderr, folder="."):
    done = subprocess.run(COMMAND, cwd=folder, stdout=subprocess.PIPE, stderr=stderr, timeout=60)
    assert done.returncode == 0, done
    return done


for name in ["sanskrit", "verses"]:
    assert run(subprocess.PIPE, Path(__file__).resolve().parent.parent / "examples" / name).stderr == b""

# The word list has many pieces, and each category but the last needs the next to be finished.
words, rules, categories = 100_000, 2_000, 2_000
files = {
    "words.txt": ["ca A", "api A"] + [f"\u0301{n} A" for n in range(words)],
    "joins.txt": ["a + a -> ā"] + [f"a{n}, + i -> e" for n in range(rules)],
    "grammar.txt": ["S -> A A | X0"]
    + [f"X{n} -> A X{min(n + 1, categories - 1)}" for n in range(categories)],
    "text.txt": ["cāpi"] * 3,
}
for name, lines in files.items():
    Path(name).write_bytes("\r".join(lines).encode())

places = (
    [f"words.txt:{n + 3}" for n in range(words)]
    + [f"joins.txt:{n + 2}" for n in range(rules)]
    + [f"grammar.txt:{n + 2}" for n in range(categories)]
)
reading = "cāpi\n  1 reading\n  1. ca (a+a>ā) api\n     [S [A ca] [A api]]\n"
answers = "".join(f"line {n}: {reading}" for n in [1, 2, 3]).encode()

# Every warning comes before the first answer.
both = run(subprocess.STDOUT).stdout
assert both.endswith(answers)
warnings = both.removesuffix(answers).decode().splitlines()
assert [line.split(": ")[:3] for line in warnings] == [["chart", "warning", place] for place in places]

# Warnings that can't be written change nothing either.
reader, writer = os.pipe()
os.close(reader)
assert run(writer).stdout == answers
