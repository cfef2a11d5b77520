#!/usr/bin/env -S python3 -B
"""Gives the corpus 200,000 more joining rules, which would take minutes if they were slow."""
import itertools

from program import corpus, lines_of, run, write

corpus.write(".")
words = [line.split()[0] for line in lines_of("words")]
verses = lines_of("text")[:20_000]
general = "".join(f"{a} + {b} -> {c} [3]\n" for a, b, c in corpus.joining_rules())


def answers(rules, lines, *arguments):
    write(joins=general + "".join(f"{a} + {b} -> {c}\n" for a, b, c in rules))
    return run(*arguments, text=lines).splitlines()


pairs = list(itertools.pairwise(words))
assert answers([(a, b, a + b) for a, b in pairs], verses[:1])[1] == "  7602 readings"

# Rules of any shape, whose results have a mark that no verse has, change no count.
counts = answers([], verses, "-s", "0")
shapes = {
    "pairs": [(a, b, f"{a}~{b}") for a, b in pairs],
    "a change for each pair": [(a, b, f"{a}~{n}{b}") for n, (a, b) in enumerate(pairs)],
    "many words on one side": [rule for a, b in pairs[::2] for rule in [(a, "_", f"{a}~"), ("_", b, f"~{b}")]],
    "one sound on the other": [rule for a, b in pairs[::2] for rule in [(a, "t", f"{a}~"), ("ḥ", f"t{b}", f"ḥ~{b}")]],
}
for name, rules in shapes.items():
    assert answers(rules, verses, "-s", "0") == counts, name


def pairs_in(division):
    """Yields a free rule for each two words of a printed division, which makes their change."""
    first, *fields = division.split()[1:]
    change = "(_+_>_)"
    for field in fields:
        if field.startswith("("):
            change = field
            continue
        lost_end, lost_start, written = change[1:-1].replace("_", "").replace(">", "+").split("+")
        yield first, field, first.removesuffix(lost_end) + written + field.removeprefix(lost_start)
        first, change = field, "(_+_>_)"


# Favoring the pairs of each verse's first division makes its joins free, so it stays the first.
before = answers([], verses, "--best", "1")
met = [rule for division in before[2::5] for rule in pairs_in(division)]
assert len(set(met)) > 200_000
after = answers(met, verses, "--best", "1")
assert after[1::5] == before[1::5] and after[2::5] == before[2::5]
for division, cost in zip(after[2::5], after[3::5], strict=True):
    assert cost.split()[1] == f"{len(list(pairs_in(division))) + 1},"
