#!/usr/bin/env python3
"""Compares the built program's scores with ones worked out to 120 digits, on thousands of tables.

The reference uses the textbook formulas, and none of the program's ways of saving digits.
"""
import math
import os
import random
import subprocess
from decimal import MAX_EMAX, MIN_EMIN, Decimal, getcontext

getcontext().prec = 120
getcontext().Emin, getcontext().Emax = MIN_EMIN, MAX_EMAX
LN_10 = Decimal(10).ln()
LN_TAU = Decimal("6.283185307179586476925286766559005768394").ln()


def ln_factorial(n):
    if n < 300:
        return Decimal(math.factorial(n)).ln()
    n = Decimal(n)
    return n * n.ln() - n + (LN_TAU + n.ln()) / 2 + 1 / (12 * n) - 1 / (360 * n**3)


def log_likelihood(a, b, c, d):
    cells = [(a, a + b, a + c), (b, a + b, b + d), (c, c + d, a + c), (d, c + d, b + d)]
    total = a + b + c + d
    return 2 * sum(Decimal(n) * (Decimal(n * total) / (row * col)).ln() for n, row, col in cells if n)


def ln_probability(a, b, c, d):
    above = sum(map(ln_factorial, [a + b, c + d, a + c, b + d]))
    return above - sum(map(ln_factorial, [a + b + c + d, a, b, c, d]))


def ln_fisher(a, b, c, d):
    # Terms more than 15 standard deviations below the mean add nothing, so skip them.
    total = max(a + b + c + d, 1)
    mean = (a + b) * (a + c) // total
    least_expected = min(a + b, c + d) * min(a + c, b + d) // total
    skipped = max(mean - a - 15 * math.isqrt(least_expected) - 20, 0)
    a, b, c, d = a + skipped, b - skipped, c - skipped, d + skipped

    ln_first = ln_probability(a, b, c, d)
    term = tail = 1.0
    while term > 1e-18 * tail:
        term *= b * c / ((a + 1) * (d + 1))
        tail += term
        a, b, c, d = a + 1, b - 1, c - 1, d + 1
    return ln_first + Decimal(tail).ln()


def is_rounded_from(shown, ln_exact):
    """Tests that `shown` is within half a unit of its sixth digit, with a hair for halfway cases."""
    digits, _, exponent = shown.partition("e")
    if len(digits.replace(".", "").lstrip("0")) != 6:
        return False
    exact = (ln_exact - int(exponent or 0) * LN_10).exp()
    return abs(Decimal(digits) - exact) <= Decimal("0.501e-5").scaleb(exact.adjusted())


def tables():
    rng = random.Random(1)

    def count(max_digits):
        return 0 if rng.random() < 0.1 else int(10 ** rng.uniform(0, max_digits))

    for max_digits in [1, 2, 4, 10, 13, 18.3]:
        for _ in range(400):
            cells = [count(max_digits) for _ in range(4)]
            a, b, c, d = cells
            if a * d > b * c or min(a + b, c + d) * min(a + c, b + d) <= 10**7 * sum(cells):
                yield cells

    # These are near independence, where the tails are longest and the most digits cancel.
    for number in range(400):
        size = int(10 ** rng.uniform(8.5, 10) if number < 30 else 10 ** rng.uniform(0, 7))
        wider, taller = (int(10 ** rng.uniform(0, 4)) for _ in range(2))
        surplus = round(rng.choice([0.001, 1, 4]) * rng.gauss(0, 1) * math.sqrt(size))
        yield [max(size + surplus, 0), size * wider, size * taller, size * wider * taller]


cases = list(tables())
output = subprocess.run(
    [os.environ["PROGRAM"], "counts", "--cells", "--format", "tsv"],
    input="".join(f"{i} x {a} {b} {c} {d}\n" for i, (a, b, c, d) in enumerate(cases)),
    stdout=subprocess.PIPE,
    text=True,
    check=True,
).stdout
rows = [line.split("\t") for line in output.splitlines()[1:]]
assert len(rows) == len(cases)

for rank, number, _, likelihood, fisher, *_ in rows:
    a, b, c, d = case = cases[int(number)]
    assert (rank != "-") == (a * d > b * c), (case, rank)
    assert likelihood.startswith("-") == (a * d < b * c), (case, likelihood)
    if a * d == b * c:
        assert likelihood == "0", (case, likelihood)
    else:
        assert is_rounded_from(likelihood.lstrip("-"), log_likelihood(*case).ln()), (case, likelihood)
    assert is_rounded_from(fisher, ln_fisher(*case)), (case, fisher)

print(f"{len(rows)} tables agree")
