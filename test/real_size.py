#!/usr/bin/env python3
"""Runs the built program, $PROGRAM, on long numbers, and checks what it prints with a second
checker that shares none of its code or its arithmetic."""
import math
import random
import unittest

from helpers import draw_prime, prime_beside, run

# Two primes of 40 and 41 digits, which only a hint can part.
P, Q = 10**39 + 3, 3 * 10**40 + 14243


def lucas(a, k, n):
    """V(k) modulo n, as the trace of x^k = u + v x, where x^2 = a x - 1."""
    u, v = 1, 0
    for bit in bin(k)[2:]:
        u, v = (u * u - v * v) % n, v * (2 * u + a * v) % n
        if bit == "1":
            u, v = -v, u + a * v
    return (2 * u + a * v) % n


def proven_prime(certificate):
    heading, *steps = [line.split() for line in certificate.splitlines()]
    proven = {2}
    for words in steps:
        sign, power, unit = {"step": (-1, pow, 1), "plus-step": (1, lucas, 2)}[words[0]]
        assert words[2:7:2] == ["witness", "rest", "factors"]
        n, witness, rest = map(int, words[1:6:2])
        factored = 1
        for word in words[7:]:
            base, _, exponent = word.partition("^")
            q = int(base)
            assert q in proven
            assert math.gcd(power(witness, (n + sign) // q, n) - unit, n) == 1
            factored *= q ** int(exponent or 1)
        assert factored * rest == n + sign and (factored - sign) ** 2 > n
        assert power(witness, n + sign, n) == unit
        proven.add(n)
    assert heading[0] == "prime" and int(heading[1]) in proven
    return int(heading[1])


class Prove(unittest.TestCase):
    def expect_prime(self, n, *options):
        code, certificate = run("prove", *options, text=str(n))
        self.assertEqual(code, 0)
        self.assertEqual(proven_prime(certificate), n)
        self.assertEqual(run("check", text=certificate), (0, f"prime {n}\n"))
        return certificate

    def expect_composite(self, n):
        code, certificate = run("prove", text=str(n))
        verdict, number, kind, given = certificate.split()
        self.assertEqual((code, verdict, int(number)), (1, "composite", n))
        value = int(given)
        self.assertTrue(1 < value < n)
        if kind == "divisor":
            self.assertEqual(n % value, 0)
        else:
            self.assertEqual(kind, "fermat-witness")
            self.assertNotEqual(pow(value, n - 1, n), 1)
        self.assertEqual(run("check", text=certificate), (1, f"composite {n}\n"))

    def test_published_primes(self):
        # The first four need the elliptic curve method.
        for prime in [2**255 - 19, 2**256 - 2**32 - 977, 2**448 - 2**224 - 1, 2**521 - 1,
                      math.factorial(427) + 1, 3 * 2**3912 + 1]:
            with self.subTest(bits=prime.bit_length()):
                self.expect_prime(prime)
                self.assertNotIn("plus-step", self.expect_prime(prime, "--minus-only"))

    def test_no_effort_is_spent_below_a_prime_that_factors_above(self):
        for prime in [2**607 - 1, 2**1279 - 1, 2**2203 - 1, 3 * 2**1274 - 1,
                      math.factorial(469) - 1]:
            with self.subTest(bits=prime.bit_length()):
                certificate = self.expect_prime(prime)
                for effort in range(8):
                    self.assertEqual(run("prove", prime, "--effort", effort, timeout=10),
                                     (0, certificate))

    def test_a_short_prime_on_one_side_does_not_wait_for_the_other(self):
        # The short prime needs level 3, which takes the other side a minute.
        for multiplier, sign in [(1410, 1), (5900, -1)]:
            with self.subTest(sign=sign):
                prime = multiplier * (2**255 - 19) ** 12 + sign
                code, certificate = run("prove", prime, "--effort", 7, cores=1, timeout=15)
                self.assertEqual(code, 0)
                self.assertEqual(proven_prime(certificate), prime)

    def test_long_composites(self):
        for composite in [2**1277 - 1, 2**4096 + 1, (2**521 - 1) ** 2, 10**6000 + 2]:
            with self.subTest(bits=composite.bit_length()):
                self.expect_composite(composite)

    def test_a_hint_splits_what_the_curves_cannot(self):
        prime = 2 * P * Q + 1
        self.assertEqual(run("prove", prime, "--effort", 2, "--minus-only"),
                         (3, f"unproven {prime}\neffort 2\nunfactored {P * Q}\n"))
        self.expect_prime(prime, "--hint", P, "--minus-only")

    def test_the_length_decides_the_default_effort(self):
        # These primes have 266, 1,331, 3,709 and 10,047 bits.
        for multiplier, exponent, effort in [(2, 1, 4), (1038, 5, 3), (3600, 14, 2), (12072, 38, 1)]:
            with self.subTest(effort=effort):
                prime = multiplier * (P * Q) ** exponent + 1
                self.assertEqual(run("prove", "--minus-only", text=str(prime)),
                                 (3, f"unproven {prime}\neffort {effort}\nunfactored {P * Q}\n"))

    def test_a_composite_factor_that_passes_the_quick_screening(self):
        self.expect_prime(36 * 65707 * 131413 + 1)

    def test_a_level_finds_most_factors_of_its_number_of_digits(self):
        draws = random.Random(1)
        for level, digits in [(1, 10), (2, 15), (3, 20)]:
            # The prime 2^127 - 1 is too long to be found first.
            primes = [prime_beside(draw_prime(draws, digits) * (2**127 - 1), 1) for _ in range(20)]
            with self.subTest(level=level):
                codes = [run("prove", n, "--effort", level, "--minus-only")[0] for n in primes]
                self.assertLessEqual(set(codes), {0, 3})
                self.assertGreater(codes.count(0), 10)


class Generate(unittest.TestCase):
    def test_1000_digits(self):
        code, certificate = run("generate", "--digits", 1000, "--seed", 1)
        self.assertEqual(code, 0)
        self.assertEqual(len(str(proven_prime(certificate))), 1000)

    def test_2048_bits(self):
        code, certificate = run("generate", "--bits", 2048)
        self.assertEqual(code, 0)
        self.assertEqual(proven_prime(certificate).bit_length(), 2048)
        self.assertNotIn("plus-step", certificate)


class ProveAndGenerate(unittest.TestCase):
    def expect_short(self, *arguments):
        _, full = run(*arguments)
        heading, *steps = full.splitlines(keepends=True)
        self.assertTrue(steps and proven_prime(full))
        short = heading + "".join(step for step in steps if int(step.split()[1]) >= 1_000_000)
        self.assertEqual(run(*arguments, "--short"), (0, short))
        self.assertEqual(run("check", text=short), (0, heading))
        return short

    def test_short_leaves_out_just_the_small_steps(self):
        self.assertEqual(self.expect_short("prove", 2**255 - 19).count("step"), 4)
        self.expect_short("prove", math.factorial(427) + 1, "--minus-only")
        self.expect_short("prove", math.factorial(469) - 1)
        self.expect_short("generate", "--digits", 1000, "--seed", 1)

    def test_the_number_of_cores_changes_nothing(self):
        for arguments in [["generate", "--digits", 300, "--seed", 7], ["prove", 2**255 - 19],
                          ["prove", math.factorial(166) - 1]]:
            with self.subTest(arguments=arguments):
                self.assertEqual(run(*arguments, cores=1), run(*arguments))


class Check(unittest.TestCase):
    def test_a_long_certificate_and_a_fault_at_its_very_end(self):
        sound = "prime 3\n" + "step 3 witness 2 rest 1 factors 2\n" * 100_000
        self.assertEqual(run("check", text=sound), (0, "prime 3\n"))
        self.assertEqual(run("check", text=sound + "step 9 witness 2 rest 1 factors 2^3\n"),
                         (4, "faulty at line 100002: witness^(N-1) isn't 1 modulo N\n"))

    def test_many_of_the_slowest_factor_that_needs_no_step(self):
        text = "prime 11999797\n" + "step 11999797 witness 2 rest 12 factors 999983\n" * 100_000
        self.assertEqual(run("check", text=text, timeout=20), (0, "prime 11999797\n"))

    def test_files_of_20_megabytes(self):
        self.assertEqual(run("check", text="prime 7" + "\n" * 20_000_000), (0, "prime 7\n"))
        self.assertEqual(run("check", text="1000003\n" * 2_500_000),
                         (4, "faulty at line 1: expected `prime N` or `composite N`\n"))


if __name__ == "__main__":
    unittest.main()
