#!/usr/bin/env python3
"""Tests that the built program, $PROGRAM, doesn't spend minutes where seconds would do. It counts
processor time, and compares one run with another, so neither a slow machine nor a busy one fails."""
import math
import os
import random
import unittest

from helpers import draw_prime, first_prime, prime_beside, run


def timed(action):
    """Returns the action's result, and the processor time of the programs that it ran."""
    before = os.times().children_user
    result = action()
    return result, os.times().children_user - before


class EasySideDoesNotWait(unittest.TestCase):
    """One side of each prime is hard, and the other only needs a short base split."""

    @classmethod
    def setUpClass(cls):
        # Giving up on this prime of 80 digits takes a quarter of a second on four cores.
        prime = 2 * (10**39 + 3) * (3 * 10**40 + 14243) + 1
        (code, _), spent = timed(lambda: run("prove", prime, "--effort", 3, "--minus-only"))
        assert code == 3
        cls.a_few_seconds = 30 * spent

    def prove_promptly(self, prime, *options):
        code, certificate = run("prove", prime, *options, cpu_seconds=self.a_few_seconds)
        self.assertEqual(code, 0)
        return certificate

    def test_either_side_that_needs_level_4(self):
        p, q = 10**23 + 117, 2 * 10**23 + 69
        self.prove_promptly(1376 * (p * q) ** 21 + 1, "--effort", 4)
        prime = 226 * (p * q) ** 21 - 1
        self.assertEqual(self.prove_promptly(prime, "--effort", 4, "--short"), f"""prime {prime}
step 999650122457140001 witness 3 rest 950617283 factors 2^5 5^4 52579
plus-step {q} witness 5 rest 200070 factors 999650122457140001
plus-step {prime} witness 3 rest {226 * p**21} factors {q}^21
""")

    def test_at_the_default_effort(self):
        p, q = 10**19 + 51, 2 * 10**19 + 11
        prime = 1754 * (p * q) ** 26 - 1
        self.assertEqual(self.prove_promptly(prime, "--short"), f"""prime {prime}
step 164354743277891 witness 2 rest 12489731 factors 2 5 11 17 31 227
step 5000000000000000003 witness 2 rest 30422 factors 164354743277891
plus-step {q} witness 5 rest 4 factors 5000000000000000003
plus-step {prime} witness 3 rest {1754 * p**26} factors {q}^26
""")

    def test_through_any_sides_at_any_effort(self):
        draws = random.Random(1)
        for signs in [[1], [-1], [1, 1], [1, -1], [-1, 1], [-1, -1]]:
            number = (draw_prime(draws, 20) * draw_prime(draws, 20)) ** draws.randrange(4, 30)

            # With another factor, a curve has to uncover the power first.
            number *= draws.choice([1, draw_prime(draws, 8)])
            for sign in signs:
                number = prime_beside(number, sign)
            with self.subTest(signs=signs):
                self.prove_promptly(number, "--effort", draws.randrange(4, 8))


def expect_no_slower(prime, hints, *options, slack=1.5):
    """Returns the exit code and the output, first without the hints and then with them."""
    plain, spent = timed(lambda: run("prove", prime, *options))
    flags = [word for hint in hints for word in ("--hint", hint)]
    return plain, run("prove", prime, *options, *flags, cpu_seconds=slack * spent)


class TrueHintsCostNoTime(unittest.TestCase):
    # slow/hints.py runs these tests with larger settings. Each multiplier makes its number prime.
    exponent, power_multiplier = 250, 396754
    effort_to_give_up = 3
    hint_count, product_multiplier, slack_for_many = 300, 1980, 1.5

    def test_a_repeated_hint_in_a_proof(self):
        base, exponent, multiplier = 100003 * 100019, self.exponent, self.power_multiplier
        prime = multiplier * base**exponent + 1
        plain, hinted = expect_no_slower(prime, [base])
        self.assertEqual(plain[0], 0)
        self.assertEqual(hinted, plain)
        self.assertEqual(run("prove", prime, "--hint", base, "--short"), (0, f"""prime {prime}
step {prime} witness 2 rest {multiplier} factors 100003^{exponent} 100019^{exponent}
"""))

    def test_a_repeated_hint_in_giving_up(self):
        base, effort = (10**39 + 3) * (2 * 10**39 + 11), self.effort_to_give_up
        prime = 501958 * base**12 + 1
        plain, hinted = expect_no_slower(prime, [base], "--effort", effort, "--minus-only")
        self.assertEqual(plain, (3, f"unproven {prime}\neffort {effort}\nunfactored {base}\n"))
        self.assertEqual(hinted, plain)

    def test_many_hints(self):
        factors = [100_003]
        while len(factors) < self.hint_count:
            factors.append(first_prime(factors[-1] + 2, 2))
        prime = self.product_multiplier * math.prod(factors) + 1
        plain, hinted = expect_no_slower(prime, factors, slack=self.slack_for_many)
        self.assertEqual((plain[0], hinted[0]), (0, 0))


class DrawnHintsCostNoTime(unittest.TestCase):
    def test_however_they_repeat_or_overlap(self):
        # With no hints, a curve finds the short factor and a root leaves just the bases, which
        # resist. That's as quick as giving up can be.
        draws = random.Random(1)
        for draw in range(4):
            bases = [draw_prime(draws, 35) * draw_prime(draws, 35)
                     for _ in range(draws.randrange(1, 3))]
            short, exponent = draw_prime(draws, 7), draws.randrange(6, 12) // len(bases)
            prime = prime_beside(short * math.prod(bases) ** exponent, 1)
            hints = [math.prod(factor ** draws.randrange(exponent) for factor in [short, *bases])
                     for _ in range(draws.randrange(1, 4))]
            with self.subTest(draw=draw):
                plain, hinted = expect_no_slower(prime, hints, "--effort", 3, "--minus-only")
                self.assertEqual((plain[0], hinted[0]), (3, 3))


if __name__ == "__main__":
    unittest.main()
