#!/usr/bin/env python3
"""Tests that true hints cost no time on primes of up to 5,000 digits. This takes about a minute, so
run it by hand: PROGRAM=tmp/main slow/hints.py"""
import math
import pathlib
import sys

sys.path.insert(0, str(pathlib.Path(__file__).parent.parent / "test"))
from timing import expect_no_slower, primes_from

base = 100003 * 100019
plain, hinted = expect_no_slower(568318 * base**500 + 1, [base])
assert plain == hinted and plain[0] == 0

base = (10**39 + 3) * (2 * 10**39 + 11)
plain, hinted = expect_no_slower(501958 * base**12 + 1, [base], "--effort", 4, "--minus-only")
assert plain == hinted and plain[0] == 3

factors = primes_from(100_003, 1_000)
plain, hinted = expect_no_slower(552 * math.prod(factors) + 1, factors, slack=1)
assert plain[0] == hinted[0] == 0
