#!/usr/bin/env python3
"""Runs the built program on a whole corpus, and checks that it prints what it did before tuning."""
import hashlib
import os
import subprocess
import sys
from pathlib import Path

sys.dont_write_bytecode = True
sys.path.insert(0, str(Path(__file__).resolve().parent.parent / "bench"))
import corpus

# The digests of the corpus's four files, and of what the untuned program printed for them.
CORPUS = "2448892495f6a469"
OUTPUT = "9e5a618512969ba7"
OUTPUT_WITH_STATS = "ca2bff3e248eba35"


def digest(data):
    return hashlib.sha256(data).hexdigest()[:16]


def run(*arguments, text=b""):
    command = [os.environ["PROGRAM"], "-w", "words", "-j", "joins", "-g", "grammar", *arguments]
    done = subprocess.run(command, input=text, capture_output=True, timeout=30)
    assert done.returncode == 0 and not done.stderr, done.stderr
    return done.stdout


corpus.write(".")
files = [Path(name).read_bytes() for name in ["words", "joins", "grammar", "text"]]
assert digest(b"".join(files)) == CORPUS, "the generator wrote another corpus, so the digests don't apply"

for threads in ["1", "3", "16"]:
    assert digest(run("-t", threads, "text")) == OUTPUT, f"{threads} threads gave another answer"
assert digest(run("--stats", "text")) == OUTPUT_WITH_STATS
assert digest(run(text=files[3])) == OUTPUT, "a pipe gave another answer"

# Twice the text is more than one window of a file.
Path("twice").write_bytes(2 * files[3])
lines = run("-s", "0", "twice").splitlines()
headings = [b"line %d: %s" % each for each in enumerate(2 * files[3].splitlines(), 1)]
assert lines[0::2] == headings and lines[1::2] == 2 * run("-s", "0", "text").splitlines()[1::2]
