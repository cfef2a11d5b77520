#!/usr/bin/env python3
"""Gives the built program a large word list, and lines that would take minutes if it were slow."""
import itertools
import os
import subprocess
import sys
from pathlib import Path

sys.set_int_max_str_digits(0)

unused = ("".join(letters) for letters in itertools.product("bcdgijkmnpstuvy", repeat=5))
Path("words").write_text(
    "sītā N\ngacchati V\nāgacchati V\n"
    + "".join(f"{form} N\n" for form in itertools.islice(unused, 300_000))
)
Path("joins").write_text("ā + ā -> ā\nā + g -> āg\ni + s -> is\n")

# Each clause has two readings. The trees are as deep as there are clauses, on one side or the other.
clauses = 20_000
for rule in ["Text -> Text Clause | Clause", "Text -> Clause Text | Clause"]:
    Path("grammar").write_text(f"{rule}\nClause -> N V\n")
    done = subprocess.run(
        [os.environ["PROGRAM"], "-w", "words", "-j", "joins", "-g", "grammar"],
        input="sītāgacchati" * clauses,
        capture_output=True,
        text=True,
        timeout=30,
    )
    assert done.returncode == 0, done.stderr
    _, count, *samples = done.stdout.splitlines()
    assert count == f"  {2 ** clauses} readings"
    trees = samples[1::2]
    assert len(set(trees)) == 3 and all(tree.count("[Clause ") == clauses for tree in trees)
