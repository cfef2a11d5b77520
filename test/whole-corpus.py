#!/usr/bin/env -S python3 -B
"""Runs the built program on a whole corpus, and checks that it prints what it did before tuning."""
import hashlib
from pathlib import Path

from program import corpus, run

# The digests of the corpus's four files, and of what the untuned program printed for them.
CORPUS = "2448892495f6a469"
OUTPUT = "9e5a618512969ba7"
OUTPUT_WITH_STATS = "ca2bff3e248eba35"


def digest(data):
    return hashlib.sha256(data).hexdigest()[:16]


def output(*arguments, text=""):
    return run(*arguments, text=text, timeout=30).encode()


corpus.write(".")
files = [Path(name).read_bytes() for name in ["words", "joins", "grammar", "text"]]
assert digest(b"".join(files)) == CORPUS, "the generator wrote another corpus, so the digests don't apply"

for threads in ["1", "3", "16"]:
    assert digest(output("-t", threads, "text")) == OUTPUT, f"{threads} threads gave another answer"
assert digest(output("--stats", "text")) == OUTPUT_WITH_STATS
assert digest(output(text=files[3])) == OUTPUT, "a pipe gave another answer"

# Twice the text is more than one window of a file.
Path("twice").write_bytes(2 * files[3])
lines = output("-s", "0", "twice").splitlines()
headings = [b"line %d: %s" % each for each in enumerate(2 * files[3].splitlines(), 1)]
assert lines[0::2] == headings and lines[1::2] == 2 * output("-s", "0", "text").splitlines()[1::2]
