#!/usr/bin/env python3
"""Gives the corpus 200,000 more joining rules, which would take minutes if they were slow."""
import itertools
import os
import subprocess
import sys
from pathlib import Path

sys.dont_write_bytecode = True
sys.path.insert(0, str(Path(__file__).resolve().parent.parent / "bench"))
import corpus

corpus.write(".")
words = [line.split()[0] for line in Path("words").read_text(encoding="utf-8").splitlines()]
verses = Path("text").read_text(encoding="utf-8").splitlines()[:20_000]
general = "".join(f"{a} + {b} -> {c} [3]\n" for a, b, c in corpus.joining_rules())


def run(rules, lines, *arguments):
    Path("joins").write_text(general + "".join(f"{a} + {b} -> {c}\n" for a, b, c in rules), encoding="utf-8")
    command = [os.environ["PROGRAM"], "-w", "words", "-j", "joins", "-g", "grammar", *arguments]
    done = subprocess.run(command, input="\n".join(lines).encode(), capture_output=True, timeout=60)
    assert done.returncode == 0 and not done.stderr, done.stderr
    return done.stdout.decode().splitlines()


pairs = list(itertools.pairwise(words))
assert run([(a, b, a + b) for a, b in pairs], verses[:1])[1] == "  7602 readings"

# Rules of any shape, whose results have a mark that no verse has, change no count.
counts = run([], verses, "-s", "0")
shapes = {
    "pairs": [(a, b, f"{a}~{b}") for a, b in pairs],
    "a change for each pair": [(a, b, f"{a}~{n}{b}") for n, (a, b) in enumerate(pairs)],
    "many words on one side": [rule for a, b in pairs[::2] for rule in [(a, "_", f"{a}~"), ("_", b, f"~{b}")]],
    "one sound on the other": [rule for a, b in pairs[::2] for rule in [(a, "t", f"{a}~"), ("ḥ", f"t{b}", f"ḥ~{b}")]],
}
for name, rules in shapes.items():
    assert run(rules, verses, "-s", "0") == counts, name


def pairs_in(division):
    """Yields a free rule for each two words of a printed division, which makes their change."""
    first, *fields = division.split()[1:]
    change = "(_+_>_)"
    for field in fields:
        if field.startswith("("):
            change = field
            continue
        lost_end, lost_start, written = change[1:-1].replace("_", "").replace(">", "+").split("+")
        yield first, field, first.removesuffix(lost_end) + written + field.removeprefix(lost_start)
        first, change = field, "(_+_>_)"


# Favoring the pairs of each verse's first division makes its joins free, so it stays the first.
before = run([], verses, "--best", "1")
met = [rule for division in before[2::5] for rule in pairs_in(division)]
assert len(set(met)) > 200_000
after = run(met, verses, "--best", "1")
assert after[1::5] == before[1::5] and after[2::5] == before[2::5]
for division, cost in zip(after[2::5], after[3::5], strict=True):
    assert cost.split()[1] == f"{len(list(pairs_in(division))) + 1},"
