#!/usr/bin/env -S python3 -B
"""Runs --best on a whole corpus, with costs and without, and on lines where everything ties."""
import itertools
import math
import random

from program import corpus, lines_of, run, write


def answers(output):
    """Yields each line's count and its divisions, each as (cost, words, readings, tree)."""
    for answer in output.split("\nline "):
        _, count, *rest = answer.splitlines()
        divisions = []
        for words, numbers, tree in zip(rest[0::3], rest[1::3], rest[2::3], strict=True):
            _, cost, readings, _ = numbers.split()
            divisions.append((int(cost[:-1]), words.split(". ", 1)[1], int(readings), tree))
        yield int(count.split()[0]), divisions


def check_order(divisions):
    keys = [(cost, len(words.split()) - words.count("("), words) for cost, words, _, _ in divisions]
    assert keys == sorted(set(keys))


def check_corpus():
    """Returns the first three divisions of each line."""
    found = [divisions for _, divisions in answers(run("-b", "3", "text"))]
    assert len(found) == len(text)
    for divisions in found:
        check_order(divisions)

    # Where a verse's divisions have all its readings, none is missing, so the first are the best.
    complete = 0
    for three, (count, divisions) in zip(found, answers(run("-b", "1000", text=text[:40]))):
        check_order(divisions)
        assert divisions[:3] == three
        if len(divisions) < 1000:
            assert sum(readings for _, _, readings, _ in divisions) == count
            complete += 1
    assert complete > 8

    some = text[:500] + text[-10:]
    alone = run("-b", "3", "-t", "1", text=some)
    assert run("-b", "3", "-t", "16", text=some) == alone
    with_stats = run("-b", "3", "--stats", text=some).splitlines()
    assert [line for line in with_stats if not line.startswith("  chart: ")] == alone.splitlines()
    return found


corpus.write(".")
text = lines_of("text")
samples = run("--stats", "text")
check_corpus()

rng = random.Random(1)
word_costs = {line.split()[0]: rng.randrange(20) for line in lines_of("words")}
join_costs = {(ending, beginning): rng.randrange(9) for ending, beginning, _ in corpus.joining_rules()}
rules = (line.split(" -> ") for line in lines_of("grammar"))
rule_costs = {f"{name} -> {side}": rng.randrange(4) for name, sides in rules for side in sides.split(" | ")}
write(
    words="".join(f"{line} [{word_costs[line.split()[0]]}]\n" for line in lines_of("words")),
    joins="".join(f"{a} + {b} -> {c} [{join_costs[a, b]}]\n" for a, b, c in corpus.joining_rules()),
    grammar="".join(f"{rule} [{cost}]\n" for rule, cost in rule_costs.items()),
)
assert run("--stats", "text") == samples


def cost_of(tree):
    """Adds up a reading. In this corpus just one joining rule fits any two words."""
    total, above, words = 0, [[]], []
    for field in tree.split():
        if field.startswith("["):
            above[-1].append(field[1:])
            above.append([field[1:]])
            continue
        words.append(field.rstrip("]"))
        for _ in range(field.count("]")):
            name, *parts = above.pop()
            total += rule_costs[f"{name} -> {' '.join(parts)}"] if parts else word_costs[words[-1]]
    for first, second in itertools.pairwise(words):
        [rule] = {(first[-size:], second[0]) for size in (1, 2)} & join_costs.keys()
        total += join_costs[rule]
    return total


found = check_corpus()
for divisions in found[:2000] + found[-10:]:
    assert all(cost == cost_of(tree) for cost, _, _, tree in divisions)


def cuts(letters, count):
    """Yields the ways to write so many letters as so many of `a` and `aa`, in order."""
    if letters == count == 0:
        yield []
    elif count <= letters <= 2 * count:
        for word in ["a", "aa"]:
            yield from ([word, *rest] for rest in cuts(letters - len(word), count - 1))


# Every bracketing of every division is a reading.
write(words="a S\naa S", joins="_ + _ -> _", grammar="S -> S S")
[(_, divisions)] = answers(run("-b", "1000", text="a" * 81))
expected = itertools.islice(itertools.chain(cuts(81, 41), cuts(81, 42)), 1000)
assert [each[:3] for each in divisions] == [
    (len(words), " ".join(words), math.comb(2 * len(words) - 2, len(words) - 1) // len(words)) for words in expected
]

# Divisions that tie share no boundary between their places for the one short word.
for rule in ["T -> S | T S", "T -> S | S T"]:
    write(grammar=rule)
    [(_, divisions)] = answers(run("-b", "3", text="a" * 40_001))
    assert [each[:3] for each in divisions] == [(20_001, "aa " * n + "a" + " aa" * (20_000 - n), 1) for n in range(3)]
