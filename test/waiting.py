#!/usr/bin/env python3
"""Tests that the built program, $PROGRAM, doesn't spend minutes where seconds would do. It counts
processor time, and compares one run with another, so neither a slow machine nor a busy one fails."""
import math
import random
from timing import expect_no_slower, primes_from, prove

small_factors = math.lcm(*range(1, 20_000))
draws = random.Random(1)


def first_prime(start, stride):
    while math.gcd(start, small_factors) != 1 or prove(start, "--effort", 0)[0] == 1:
        start += stride
    return start


def draw_prime(digits):
    return first_prime(draws.randrange(10 ** (digits - 1), 10**digits) | 1, 2)


def prime_beside(factor, sign):
    return first_prime(2 * factor + sign, 2 * factor)


# The measure is giving up on a prime of 80 digits, which takes a quarter of a second on four cores.
code, _, measure = prove(2 * (10**39 + 3) * (3 * 10**40 + 14243) + 1, "--effort", 3, "--minus-only")
assert code == 3
a_few_seconds = 30 * measure

# An easy side doesn't wait for a hard one. One side of each prime only needs a short base split.
p, q = 10**23 + 117, 2 * 10**23 + 69
prime = 226 * (p * q) ** 21 - 1
assert prove(prime, "--effort", 4, "--short", seconds=a_few_seconds)[:2] == (0, f"""prime {prime}
step 999650122457140001 witness 3 rest 950617283 factors 2^5 5^4 52579
plus-step {q} witness 5 rest 200070 factors 999650122457140001
plus-step {prime} witness 3 rest {226 * p**21} factors {q}^21
""")
assert prove(1376 * (p * q) ** 21 + 1, "--effort", 4, seconds=a_few_seconds)[0] == 0

p, q = 10**19 + 51, 2 * 10**19 + 11
prime = 1754 * (p * q) ** 26 - 1
assert prove(prime, "--short", seconds=a_few_seconds)[:2] == (0, f"""prime {prime}
step 164354743277891 witness 2 rest 12489731 factors 2 5 11 17 31 227
step 5000000000000000003 witness 2 rest 30422 factors 164354743277891
plus-step {q} witness 5 rest 4 factors 5000000000000000003
plus-step {prime} witness 3 rest {1754 * p**26} factors {q}^26
""")

# The same goes for any long prime whose proof only has to split something short, whatever sides
# lead there, however much effort is allowed, and even if a curve has to uncover it first.
for signs in [[1], [-1], [1, 1], [1, -1], [-1, 1], [-1, -1]]:
    prime = (draw_prime(20) * draw_prime(20)) ** draws.randrange(4, 30)
    prime *= draws.choice([1, draw_prime(8)])
    for sign in signs:
        prime = prime_beside(prime, sign)
    assert prove(prime, "--effort", draws.randrange(4, 8), seconds=a_few_seconds)[0] == 0

# A true hint costs no time. slow/hints.py has these three at their full size.
base = 100003 * 100019
prime = 396754 * base**250 + 1
plain, hinted = expect_no_slower(prime, [base], "--short")
assert plain == hinted == [
    0, f"prime {prime}\nstep {prime} witness 2 rest 396754 factors 100003^250 100019^250\n"]

base = (10**39 + 3) * (2 * 10**39 + 11)
prime = 501958 * base**12 + 1
plain, hinted = expect_no_slower(prime, [base], "--effort", 3, "--minus-only")
assert plain == hinted == [3, f"unproven {prime}\neffort 3\nunfactored {base}\n"]

factors = primes_from(100_003, 300)
plain, hinted = expect_no_slower(1980 * math.prod(factors) + 1, factors)
assert plain[0] == hinted[0] == 0

# Nor do any others, however they repeat or overlap. With no hints, a curve finds the short factor and
# a root leaves just the bases, which resist. That's as quick as giving up can be.
for _ in range(4):
    bases = [draw_prime(35) * draw_prime(35) for _ in range(draws.randrange(1, 3))]
    short, exponent = draw_prime(7), draws.randrange(6, 12) // len(bases)
    prime = prime_beside(short * math.prod(bases) ** exponent, 1)
    hints = [math.prod(factor ** draws.randrange(exponent) for factor in [short, *bases])
             for _ in range(draws.randrange(1, 4))]
    plain, hinted = expect_no_slower(prime, hints, "--effort", 3, "--minus-only")
    assert plain[0] == hinted[0] == 3
