#!/usr/bin/env python3
"""Puts phrases around the corpus's chapter, and compares with other rules for the same readings."""
import os
import subprocess
import sys
from pathlib import Path

sys.dont_write_bytecode = True
sys.path.insert(0, str(Path(__file__).resolve().parent.parent / "bench"))
import corpus

corpus.write(".")
chapter = Path("text").read_bytes().splitlines()[-1]


def run(grammar, *arguments):
    Path("grammar").write_text(grammar)
    command = [os.environ["PROGRAM"], "-w", "words", "-j", "joins", "-g", "grammar", *arguments]
    done = subprocess.run(command, input=chapter, capture_output=True, timeout=30)
    assert done.returncode == 0, done.stderr
    return done.stdout.decode().splitlines()


def chart_size(grammar):
    _, _, _, entries, _, pairs, _, _ = run(grammar, "--stats", "-s", "0")[-1].split()
    return int(entries) + int(pairs)


def best_without_trees(grammar):
    return [line for line in run(grammar, "--best", "2") if "[" not in line]


left = corpus.GRAMMAR
right = left.replace("Text Sentence", "Sentence Text")
three_or_more = "Doc -> Sentence Sentence Sentence | Doc Sentence"
for text, top, same in [
    (left, "Doc -> Text | Voc Text", "Doc -> Text | Opened\nOpened -> Voc Sentence | Opened Sentence"),
    (right, "Doc -> Text | Text Voc", "Doc -> Text | Closed\nClosed -> Sentence Voc | Sentence Closed"),
    (left, "Doc -> Sentence Text Sentence", three_or_more),
    (right, "Doc -> Sentence Text Sentence", three_or_more),
]:
    framed = f"{top}\n{text}"
    assert chart_size(framed) <= 2 * chart_size(text), top
    assert best_without_trees(framed) == best_without_trees(f"{same}\n{text}"), top
    assert run(framed, "--stats", "-t", "1") == run(framed, "--stats", "-t", "16"), top
