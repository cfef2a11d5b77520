#!/usr/bin/env python3
"""Gives the corpus 200,000 more joining rules, which would take minutes if they were slow."""
import itertools
import os
import subprocess
import sys
from pathlib import Path

sys.dont_write_bytecode = True
sys.path.insert(0, str(Path(__file__).resolve().parent.parent / "bench"))
import corpus

corpus.write(".")
words = [line.split()[0] for line in Path("words").read_text(encoding="utf-8").splitlines()]
verses = Path("text").read_text(encoding="utf-8").splitlines()[:20_000]
general = "".join(f"{a} + {b} -> {c} [3]\n" for a, b, c in corpus.joining_rules())


def run(rules, lines, *arguments):
    Path("joins").write_text(general + "".join(f"{a} + {b} -> {c}\n" for a, b, c in rules), encoding="utf-8")
    command = [os.environ["PROGRAM"], "-w", "words", "-j", "joins", "-g", "grammar", *arguments]
    done = subprocess.run(command, input="\n".join(lines).encode(), capture_output=True, timeout=60)
    assert done.returncode == 0 and not done.stderr, done.stderr
    return done.stdout.decode().splitlines()


pairs = list(itertools.pairwise(words))
assert run([(a, b, a + b) for a, b in pairs], verses[:1])[1] == "  7602 readings"
