#!/usr/bin/env -S python3 -B
"""Gives the built program files of several windows, and checks every line of what it prints."""
from pathlib import Path

from program import run, write

WINDOW = 4 << 20  # as in src/main.stet

# Each "āb" is one word or two, so a line of n has 2^n readings. Spaces only make a line larger.
write(words="ā W\nb W\nāb W\n", joins="_ + _ -> _\n", grammar="S -> W | S W\n")


def line(pairs, size):
    return "āb".encode() * pairs + b" " * size + b"\n"


def answers(lines):
    for number, text in enumerate(lines, 1):
        letters = "".join(text.decode().split())
        if "x" in letters:
            reason = "the line can't be divided into words from letter 1 on"
            yield f"line {number}: {letters}\n  0 readings: {reason}\n"
        elif letters:
            yield f"line {number}: {letters}\n  {2 ** letters.count('b')} readings\n"


def check(text, lines, code, message=""):
    Path("text").write_bytes(text)
    expected = "".join(answers(lines))
    for arguments, piped in [(["-t", "1", "text"], b""), (["-t", "4", "text"], b""), ([], text)]:
        output = run("-s", "0", *arguments, text=piped, code=code, message=message)
        assert output == expected, f"{arguments} gave another answer"


# Some lines are blank, and some are long enough to be shared, in every window.
many = [line(200 if n % 500 == 1 else n % 9, n % 701) for n in range(36_000)]
assert sum(map(len, many)) > 3 * WINDOW
check(b"".join(many), many, 0)

# A line with no reading sets the exit code, whichever window it's in.
for lines in [[b"x\n"] + many, many + [b"x"]]:
    check(b"".join(lines), lines, 1)

# A line that isn't UTF-8 has its own number, and all those before it are answered.
text = b"".join(many[:30_000] + [b"b\xff\n"] + many[30_000:])
check(text, many[:30_000], 2, "chart: line 30001 of the text isn't UTF-8\n")

# A line's end, and then each byte of a letter, falls on a window's edge.
for size in range(WINDOW - 7, WINDOW - 1):
    lines = [line(1, size), line(2, 0), line(3, 1 << 17), line(4, 0).strip()]
    check(b"".join(lines), lines, 0)

# The other line breaks give the same answers, even if a window's edge is between a pair's halves.
for line_break in [b"\r", b"\r\n"]:
    check(b"".join(many).replace(b"\n", line_break), many, 0)
    for size in [WINDOW - 100, WINDOW - 99]:
        lines = [line(1, size)] + [line(0, 0)] * 100_000 + [line(2, 0)]
        check(b"".join(lines).replace(b"\n", line_break), lines, 0)

# One line is larger than two windows, and has letters in each.
lines = [line(1, 0), line(1, WINDOW)[:-1] + line(1, WINDOW)[:-1] + line(1, 0), line(2, 0)]
check(b"\xef\xbb\xbf" + b"".join(lines), lines, 0)
