#!/usr/bin/env python3
"""Runs large inputs through the built program, and checks its counts and its order."""
import itertools
import os
import random
import subprocess
from collections import Counter

rng = random.Random(1)


def rows_of(arguments, text):
    command = [os.environ["PROGRAM"], *arguments, "--format", "tsv"]
    output = subprocess.run(command, input=text, stdout=subprocess.PIPE, text=True, check=True)
    return [line.split("\t") for line in output.stdout.splitlines()[1:]]


def check_text():
    """A million words on one line, with frequencies that fall off as a language's do."""
    words = [f"w{i}" for i in range(2000)]
    weights = list(itertools.accumulate(1 / (i + 1) for i in range(len(words))))
    sentences = [
        ["start", *rng.choices(words, cum_weights=weights, k=rng.randrange(17)), "stop"]
        for _ in range(100_000)
    ]
    pairings = [
        (first, second)
        for sentence in sentences
        for at, first in enumerate(sentence)
        for second in sentence[at + 1 : at + 4]
    ]
    both = Counter(pairings)
    as_first = Counter(first for first, _ in pairings)
    as_second = Counter(second for _, second in pairings)

    rows = rows_of(["text", "--window", "3"], ". ".join(map(" ".join, sentences)))
    assert len(rows) == len(both)
    for row in rows:
        first, second = row[1:3]
        a, b, c, d = map(int, row[6:])
        assert first != "stop" and second != "start", row
        assert (a, a + b, a + c) == (both[first, second], as_first[first], as_second[second]), row
        assert a + b + c + d == len(pairings), row

    scores = [float(row[3]) for row in rows]
    assert scores == sorted(scores, reverse=True)


def check_broken_word():
    """One word that runs over a million lines, and then a dividing line of a million marks."""
    pieces = ["ab"] * 1_000_000
    text = "so " + "-\n".join(pieces) + "\n" + "=" * 1_000_000 + "\nrain"
    assert [row[1:3] for row in rows_of(["text"], text)] == [["so", "".join(pieces)]]


def check_counts():
    """200,000 pairs from a collection of a trillion pairings."""
    total = 10**12
    lines, partners = [], set()
    for number in range(200_000):
        first, second = (int(10 ** rng.uniform(2, 10.5)) for _ in range(2))
        both = min(round(first * second / total * 10 ** rng.gauss(0, 1)), first, second)
        lines.append(f"{number} x {both} {first} {second} {total}\n")
        if both * total > first * second:
            partners.add(str(number))

    rows = rows_of(["counts", "--by", "fisher"], "".join(lines))
    assert len(rows) == len(lines)
    assert {row[1] for row in rows[: len(partners)]} == partners
    assert all(row[0] == "-" for row in rows[len(partners) :])


check_text()
check_broken_word()
check_counts()
