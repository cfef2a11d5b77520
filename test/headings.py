#!/usr/bin/env -S python3 -B
"""Puts phrases around the corpus's chapter, and compares with other rules for the same readings."""
from program import corpus, lines_of, run, write

corpus.write(".")
chapter = lines_of("text")[-1]


def answer(grammar, *arguments):
    write(grammar=grammar)
    return run(*arguments, text=chapter, timeout=30).splitlines()


def chart_size(grammar):
    _, _, _, entries, _, pairs, _, _ = answer(grammar, "--stats", "-s", "0")[-1].split()
    return int(entries) + int(pairs)


def best_without_trees(grammar):
    return [line for line in answer(grammar, "--best", "2") if "[" not in line]


left = corpus.GRAMMAR
right = left.replace("Text Sentence", "Sentence Text")
three_or_more = "Doc -> Sentence Sentence Sentence | Doc Sentence"
for text, top, same in [
    (left, "Doc -> Text | Voc Text", "Doc -> Text | Opened\nOpened -> Voc Sentence | Opened Sentence"),
    (right, "Doc -> Text | Text Voc", "Doc -> Text | Closed\nClosed -> Sentence Voc | Sentence Closed"),
    (left, "Doc -> Sentence Text Sentence", three_or_more),
    (right, "Doc -> Sentence Text Sentence", three_or_more),
]:
    framed = f"{top}\n{text}"
    assert chart_size(framed) <= 2 * chart_size(text), top
    assert best_without_trees(framed) == best_without_trees(f"{same}\n{text}"), top
    assert answer(framed, "--stats", "-t", "1") == answer(framed, "--stats", "-t", "16"), top
