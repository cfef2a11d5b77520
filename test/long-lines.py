#!/usr/bin/env -S python3 -B
"""Gives the built program a large word list, and lines that would take minutes if it were slow."""
import itertools

from program import run, write

unused = ("".join(letters) for letters in itertools.product("bcdgijkmnpstuvy", repeat=5))
write(
    words="sītā N\ngacchati V\nāgacchati V\n" + "".join(f"{form} N\n" for form in itertools.islice(unused, 300_000)),
    joins="ā + ā -> ā\nā + g -> āg\ni + s -> is\n",
)

# Each clause has two readings. The trees are as deep as there are clauses, on one side or the other.
clauses = 20_000
for rule in ["Text -> Text Clause | Clause", "Text -> Clause Text | Clause"]:
    write(grammar=f"{rule}\nClause -> N V\n")
    _, count, *samples = run(text="sītāgacchati" * clauses, timeout=30).splitlines()
    assert count == f"  {2 ** clauses} readings"
    trees = samples[1::2]
    assert len(set(trees)) == 3 and all(tree.count("[Clause ") == clauses for tree in trees)
