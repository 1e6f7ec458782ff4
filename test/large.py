#!/usr/bin/env python3
"""Runs large inputs through the built program, and checks its counts and its order."""
import itertools
import os
import random
import subprocess
from collections import Counter, defaultdict

rng = random.Random(1)


def rows_of(arguments, text):
    command = [os.environ["PROGRAM"], *arguments, "--format", "tsv"]
    output = subprocess.run(command, input=text, stdout=subprocess.PIPE, text=True, check=True)
    return [line.split("\t") for line in output.stdout.splitlines()[1:]]


def check_text():
    """A million words on one line, with frequencies that fall off as a language's do."""
    words = [f"w{i}" for i in range(2000)]
    weights = list(itertools.accumulate(1 / (i + 1) for i in range(len(words))))
    sentences = [
        ["start", *rng.choices(words, cum_weights=weights, k=rng.randrange(17)), "stop"]
        for _ in range(100_000)
    ]
    pairings = [
        (first, second)
        for sentence in sentences
        for at, first in enumerate(sentence)
        for second in sentence[at + 1 : at + 4]
    ]
    both = Counter(pairings)
    as_first = Counter(first for first, _ in pairings)
    as_second = Counter(second for _, second in pairings)

    rows = rows_of(["text", "--window", "3"], ". ".join(map(" ".join, sentences)))
    assert len(rows) == len(both)
    for row in rows:
        first, second = row[1:3]
        a, b, c, d = map(int, row[6:])
        assert first != "stop" and second != "start", row
        assert (a, a + b, a + c) == (both[first, second], as_first[first], as_second[second]), row
        assert a + b + c + d == len(pairings), row

    scores = [float(row[3]) for row in rows]
    assert scores == sorted(scores, reverse=True)


def check_lists():
    """250,000 words, with 100,000 lines of headwords and as many hidden words."""
    words = [f"w{i}" for i in range(150_000)]
    weights = list(itertools.accumulate(1 / (i + 1) for i in range(len(words))))
    sentences = [rng.choices(words, cum_weights=weights, k=10) for _ in range(25_000)]
    text = ". ".join(map(" ".join, sentences))

    # Some of these words are both headwords and forms, and many are forms of two headwords.
    heads = words[::10]
    lines = [[rng.choice(heads), *rng.sample(words, rng.randrange(4))] for _ in range(100_000)]
    hide = ["w1", *rng.choices(words[100_000:], k=99_999)]
    with open("headwords", "w") as file:
        file.writelines(" ".join(line) + "\n" for line in lines)
    with open("hide", "w") as file:
        file.writelines(word + "\n" for word in hide)

    headwords, above = {line[0] for line in lines}, defaultdict(set)
    for headword, *forms in lines:
        for form in forms:
            above[form].add(headword)
    counted_as = {
        word: min(above[word]) if len(above[word]) == 1 and word not in headwords else word
        for word in words
    }

    written = Counter(pairing for sentence in sentences for pairing in zip(sentence, sentence[1:]))
    forms, as_first, as_second = defaultdict(list), Counter(), Counter()
    for (first, second), count in written.items():
        forms[counted_as[first], counted_as[second]].append((-count, first, second))
        as_first[counted_as[first]] += count
        as_second[counted_as[second]] += count

    rows = rows_of(["text", "--headwords", "headwords"], text)
    assert sorted((row[1], row[2]) for row in rows) == sorted(forms)
    for row in rows:
        first, second = row[1:3]
        a, b, c, d = map(int, row[6:10])
        expected = sorted(forms[first, second])
        assert row[10] == ", ".join(f"{x} {y} {-count}" for count, x, y in expected), row
        assert a == -sum(count for count, _, _ in expected), row
        assert (a + b, a + c, a + b + c + d) == (as_first[first], as_second[second], 225_000), row

    # Hiding takes rows out, and changes nothing about the rest but their ranks.
    hidden = {counted_as[word] for word in hide}
    shown = rows_of(["text", "--headwords", "headwords", "--hide", "hide"], text)
    assert [row[1:] for row in shown] == [row[1:] for row in rows if hidden.isdisjoint(row[1:3])]
    assert all(row[0] in (str(at + 1), "-") for at, row in enumerate(shown))

    # Each list is dealt out among 500 files.
    arguments = ["text"]
    for option, entries in ("headwords", list(map(" ".join, lines))), ("hide", hide):
        for number in range(500):
            with open(f"{option}{number}", "w") as file:
                file.write("\n".join(entries[number::500]))
            arguments += [f"--{option}", f"{option}{number}"]
    assert rows_of(arguments, text) == shown


def check_broken_word():
    """One word that runs over a million lines, and then a dividing line of a million marks."""
    pieces = ["ab"] * 1_000_000
    text = "so " + "-\n".join(pieces) + "\n" + "=" * 1_000_000 + "\nrain"
    assert [row[1:3] for row in rows_of(["text"], text)] == [["so", "".join(pieces)]]


def check_asides():
    """Millions of brackets on one line, whether they're side by side, nested or never matched."""
    many = 1_000_000
    for between, words in [
        ("[sic]" * many, []),
        ("[a " * many + "]" * many, []),
        ("[" + "[1]" * many + "]", []),
        ("]" * many + "cold" + "[" * many, ["cold"]),
        ("[[1]" * many + "cold ", ["cold"]),
    ]:
        rows = rows_of(["text", "--skip-brackets"], f"heavy{between}rain")
        kept = ["heavy", *words, "rain"]
        assert sorted(tuple(row[1:3]) for row in rows) == sorted(zip(kept, kept[1:])), rows
        assert all(sum(map(int, row[6:])) == len(kept) - 1 for row in rows), rows

    rows = rows_of(["text", "--skip-brackets"], "heavy [3.14] rain [laughs.] " * many)
    assert [row[1:3] + row[6:] for row in rows] == [["heavy", "rain", str(many), "0", "0", "0"]]


def check_initials():
    """One word with a million hyphens, and then a million initials."""
    word = "l'" + "a-" * 1_000_000 + "b." * 1_000_000
    assert [row[1:3] for row in rows_of(["text"], f"so {word} rain")] == [["so", word[:-1]]]


def check_counts():
    """200,000 pairs from a collection of a trillion pairings."""
    total = 10**12
    lines, partners = [], set()
    for number in range(200_000):
        first, second = (int(10 ** rng.uniform(2, 10.5)) for _ in range(2))
        both = min(round(first * second / total * 10 ** rng.gauss(0, 1)), first, second)
        lines.append(f"{number} x {both} {first} {second} {total}\n")
        if both * total > first * second:
            partners.add(str(number))

    rows = rows_of(["counts", "--by", "fisher"], "".join(lines))
    assert len(rows) == len(lines)
    assert {row[1] for row in rows[: len(partners)]} == partners
    assert all(row[0] == "-" for row in rows[len(partners) :])


check_text()
check_broken_word()
check_asides()
check_initials()
check_counts()
check_lists()
