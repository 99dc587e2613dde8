#!/usr/bin/env python3
"""Runs test/waiting.py's tests of true hints on primes of up to 5,000 digits. This takes over a
minute, so run it by hand: PROGRAM=tmp/main slow/hints.py"""
import pathlib
import sys
import unittest

sys.path.insert(0, str(pathlib.Path(__file__).parent.parent / "test"))
import waiting


class AtFullSize(waiting.TrueHintsCostNoTime):
    exponent, power_multiplier = 500, 568318
    effort_to_give_up = 4
    hint_count, product_multiplier, slack_for_many = 1_000, 552, 1


if __name__ == "__main__":
    unittest.main()
