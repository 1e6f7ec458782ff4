#!/usr/bin/env python3
"""Compares the built program's scores with ones worked out to 120 digits, on thousands of tables.

The reference uses the textbook formulas, and none of the program's ways of saving digits.
"""
import itertools
import math
import os
import random
import subprocess
from decimal import MAX_EMAX, MIN_EMIN, Decimal, getcontext

getcontext().prec = 120
getcontext().Emin, getcontext().Emax = MIN_EMIN, MAX_EMAX
LN_10 = Decimal(10).ln()
LN_TAU = Decimal("6.283185307179586476925286766559005768394").ln()
MAX_TOTAL = 2**63 - 1

# Near independence, a tail has about ten times the square root of its smallest cell in terms.
MAX_SUMMED_CELL = 11 * 10**9


def ln_factorial(n):
    if n < 300:
        return Decimal(math.factorial(n)).ln()
    n = Decimal(n)
    return n * n.ln() - n + (LN_TAU + n.ln()) / 2 + 1 / (12 * n) - 1 / (360 * n**3)


def log_likelihood(a, b, c, d):
    cells = [(a, a + b, a + c), (b, a + b, b + d), (c, c + d, a + c), (d, c + d, b + d)]
    total = a + b + c + d
    return 2 * sum(Decimal(n) * (Decimal(n * total) / (row * col)).ln() for n, row, col in cells if n)


def ln_probability(a, b, c, d):
    above = sum(map(ln_factorial, [a + b, c + d, a + c, b + d]))
    return above - sum(map(ln_factorial, [a + b + c + d, a, b, c, d]))


def ln_fisher(a, b, c, d):
    if min(a, b, c, d) > MAX_SUMMED_CELL:
        return ln_saddlepoint_tail(a, b, c, d)
    return ln_summed_tail(a, b, c, d)


def ln_summed_tail(a, b, c, d):
    # Terms more than 15 standard deviations below the mean add nothing, so from there the tail is 1.
    total = max(a + b + c + d, 1)
    mean = (a + b) * (a + c) // total
    least_expected = min(a + b, c + d) * min(a + c, b + d) // total
    if a < mean - 15 * math.isqrt(least_expected) - 20:
        return Decimal(0)

    ln_first = ln_probability(a, b, c, d)
    term = tail = 1.0
    while term > 1e-18 * tail:
        term *= b * c / ((a + 1) * (d + 1))
        tail += term
        a, b, c, d = a + 1, b - 1, c - 1, d + 1
    return ln_first + Decimal(tail).ln()


def ln_saddlepoint_tail(a, b, c, d):
    """Skovgaard's formula, with a continuity correction, for a tail that's too long to add up.

    Its relative error is about 1 / (the smallest cell), however far out the tail starts. It visits
    no terms, so it shares no mistake with the program's sampling.
    """
    half = Decimal("0.500000000000001")  # Exactly a half could make w and u both 0.
    a, b, c, d = a - half, b + half, c + half, d - half
    odds = a * d / (b * c)
    w = log_likelihood(a, b, c, d).sqrt().copy_sign(odds - 1)
    spread = a * b * c * d * (a + b + c + d) / ((a + b) * (c + d) * (a + c) * (b + d))
    u = (odds.sqrt() - 1 / odds.sqrt()) * spread.sqrt()
    ln_density = -(w * w + LN_TAU) / 2

    if w < -30:
        return Decimal(0)
    if w < 30:
        normal_tail = Decimal(math.erfc(float(w) / math.sqrt(2)) / 2)
        return (normal_tail + ln_density.exp() * (1 / u - 1 / w)).ln()

    # Here a float can't hold the normal tail, so use its series, whose first term cancels the 1 / w.
    return ln_density + (1 / u - 1 / w**3 + 3 / w**5 - 15 / w**7 + 105 / w**9).ln()


def check_saddlepoint():
    """The two references have to agree on tables that both can score."""
    for wider, taller in [(1, 1), (3, 1000), (10**4, 10**5)]:
        for deviations in [-3, 0, 0.5, 5, 29, 31, 70, 10**4, 10**6]:
            size = 10**9
            a = size + round(deviations * math.sqrt(size))
            case = [a, size * wider, size * taller, size * wider * taller]
            assert abs(ln_saddlepoint_tail(*case) - ln_summed_tail(*case)) < 1e-9, case


def is_rounded_from(shown, ln_exact):
    """Tests that `shown` is within half a unit of its sixth digit, with a hair for halfway cases."""
    digits, _, exponent = shown.partition("e")
    if len(digits.replace(".", "").lstrip("0")) != 6:
        return False
    exact = (ln_exact - int(exponent or 0) * LN_10).exp()
    return abs(Decimal(digits) - exact) <= Decimal("0.501e-5").scaleb(exact.adjusted())


def tables():
    rng = random.Random(1)

    def count(max_digits):
        return 0 if rng.random() < 0.1 else int(10 ** rng.uniform(0, max_digits))

    for max_digits in [1, 2, 4, 10, 13, 18.3]:
        for _ in range(400):
            yield [count(max_digits) for _ in range(4)]

    # These are near independence, where the tails are longest and the most digits cancel.
    for number in range(400):
        size = int(10 ** rng.uniform(8.5, 10) if number < 30 else 10 ** rng.uniform(0, 7))
        wider, taller = (int(10 ** rng.uniform(0, 4)) for _ in range(2))
        surplus = round(rng.choice([0.001, 1, 4]) * rng.gauss(0, 1) * math.sqrt(size))
        yield [max(size + surplus, 0), size * wider, size * taller, size * wider * taller]

    # So are these, with a smallest cell from 10^10 up to a quarter of the largest total. They lie
    # from a hair to a million standard deviations away, on either side.
    for number in range(1200):
        total = MAX_TOTAL if number % 3 == 0 else int(10 ** rng.uniform(11, 18.96))
        row_digits = rng.uniform(0, math.log10(total / (4 * MAX_SUMMED_CELL)))
        column_digits = rng.uniform(0, math.log10(total / (4 * MAX_SUMMED_CELL)) - row_digits)
        scale = rng.choice([0.01, 1])
        row, column = (int(total / 2 / 10 ** (scale * n)) for n in [row_digits, column_digits])
        size = row * column // total
        deviations = rng.choice([0, 0.001, 1, 4, 10 ** rng.uniform(1, 6)]) * rng.gauss(0, 1)
        surplus = round(deviations * math.sqrt(size)) + rng.randint(-1, 1)
        a = size + max(-size // 2, min(surplus, size // 2))
        cells = [a, row - a, column - a, total - row - column + a]

        # Swapping rows or columns puts the smallest cell in each of the four places.
        swap = rng.randrange(4)
        yield [cells[place ^ swap] for place in range(4)]

    # These have the longest tails of all, and are as close to independence as a table can be.
    for steps in itertools.product([-1, 0], repeat=4):
        if any(steps):
            yield [2**61 + step for step in steps]


check_saddlepoint()
cases = list(tables())
output = subprocess.run(
    [os.environ["PROGRAM"], "counts", "--cells", "--format", "tsv"],
    input="".join(f"{i} x {a} {b} {c} {d}\n" for i, (a, b, c, d) in enumerate(cases)),
    stdout=subprocess.PIPE,
    text=True,
    check=True,
).stdout
rows = [line.split("\t") for line in output.splitlines()[1:]]
assert len(rows) == len(cases)

for rank, number, _, likelihood, fisher, *_ in rows:
    a, b, c, d = case = cases[int(number)]
    assert (rank != "-") == (a * d > b * c), (case, rank)
    assert likelihood.startswith("-") == (a * d < b * c), (case, likelihood)
    if a * d == b * c:
        assert likelihood == "0", (case, likelihood)
    else:
        assert is_rounded_from(likelihood.lstrip("-"), log_likelihood(*case).ln()), (case, likelihood)
    assert is_rounded_from(fisher, ln_fisher(*case)), (case, fisher)

print(f"{len(rows)} tables agree")
