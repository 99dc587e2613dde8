#!/usr/bin/env python3
"""Runs the built program, $PROGRAM, on long numbers, and checks what it prints with a second
checker that shares none of its code or its arithmetic."""
import math
import os
import random
import subprocess
import sys

if hasattr(sys, "set_int_max_str_digits"):
    sys.set_int_max_str_digits(0)


def run(arguments, text="", cores=None, timeout=None):
    environment = dict(os.environ, **({"STET_CORES": str(cores)} if cores else {}))
    done = subprocess.run([os.environ["PROGRAM"], *map(str, arguments)], input=text, text=True,
                          capture_output=True, env=environment, timeout=timeout)
    assert done.stderr == "", done.stderr
    return done.returncode, done.stdout


def lucas(a, k, n):
    """V(k) modulo n, as the trace of x^k = u + v x, where x^2 = a x - 1."""
    u, v = 1, 0
    for bit in bin(k)[2:]:
        u, v = (u * u - v * v) % n, v * (2 * u + a * v) % n
        if bit == "1":
            u, v = -v, u + a * v
    return (2 * u + a * v) % n


def proven_prime(certificate):
    heading, *steps = [line.split() for line in certificate.splitlines()]
    proven = {2}
    for words in steps:
        sign, power, unit = {"step": (-1, pow, 1), "plus-step": (1, lucas, 2)}[words[0]]
        assert words[2:7:2] == ["witness", "rest", "factors"]
        n, witness, rest = map(int, words[1:6:2])
        factored = 1
        for word in words[7:]:
            base, _, exponent = word.partition("^")
            q = int(base)
            assert q in proven
            assert math.gcd(power(witness, (n + sign) // q, n) - unit, n) == 1
            factored *= q ** int(exponent or 1)
        assert factored * rest == n + sign and (factored - sign) ** 2 > n
        assert power(witness, n + sign, n) == unit
        proven.add(n)
    assert heading[0] == "prime" and int(heading[1]) in proven
    return int(heading[1])


def expect_prime(n, *options):
    code, certificate = run(["prove", *options], str(n))
    assert code == 0 and proven_prime(certificate) == n, n
    assert run(["check"], certificate) == (0, f"prime {n}\n")
    return certificate


def expect_short(*arguments):
    _, full = run(arguments)
    heading, *steps = full.splitlines(keepends=True)
    assert len(steps) > 0 and proven_prime(full)
    short = heading + "".join(step for step in steps if int(step.split()[1]) >= 1_000_000)
    assert run([*arguments, "--short"]) == (0, short)
    assert run(["check"], short) == (0, heading)
    return short


def expect_composite(n):
    code, certificate = run(["prove"], str(n))
    verdict, number, kind, given = certificate.split()
    assert (code, verdict, int(number)) == (1, "composite", n)
    value = int(given)
    assert 1 < value < n
    if kind == "divisor":
        assert n % value == 0
    else:
        assert kind == "fermat-witness" and pow(value, n - 1, n) != 1
    assert run(["check"], certificate) == (1, f"composite {n}\n")


def first_probable_prime(start, stride):
    while any(pow(base, start - 1, start) != 1 for base in (2, 3, 5, 7)):
        start += stride
    return start


# Published primes. The first four need the elliptic curve method.
for prime in [2**255 - 19, 2**256 - 2**32 - 977, 2**448 - 2**224 - 1, 2**521 - 1,
              math.factorial(427) + 1, 3 * 2**3912 + 1]:
    expect_prime(prime)
    assert "plus-step" not in expect_prime(prime, "--minus-only")

# Only the number above each of these factors, and no effort is spent on the one below.
for prime in [2**607 - 1, 2**1279 - 1, 2**2203 - 1, 3 * 2**1274 - 1, math.factorial(469) - 1]:
    certificate = expect_prime(prime)
    for effort in range(8):
        assert run(["prove", prime, "--effort", effort], timeout=10) == (0, certificate)

# One side of each rests on a short prime that needs level 3. That takes the other side a minute.
for prime in [1410 * (2**255 - 19) ** 12 + 1, 5900 * (2**255 - 19) ** 12 - 1]:
    code, certificate = run(["prove", prime, "--effort", 7], cores=1, timeout=15)
    assert code == 0 and proven_prime(certificate) == prime

for composite in [2**1277 - 1, 2**4096 + 1, (2**521 - 1) ** 2, 10**6000 + 2]:
    expect_composite(composite)

# Below this prime are 2 and two primes of 40 digits, which only a hint can part.
small, large = 10**39 + 3, 3 * 10**40 + 14243
hard = 2 * small * large + 1
assert run(["prove", hard, "--effort", 2, "--minus-only"]) == (
    3, f"unproven {hard}\neffort 2\nunfactored {small * large}\n")
expect_prime(hard, "--hint", small, "--minus-only")

# Without --effort, the length decides. These primes have 266, 1,331, 3,709 and 10,047 bits.
for multiplier, exponent, effort in [(2, 1, 4), (1038, 5, 3), (3600, 14, 2), (12072, 38, 1)]:
    prime = multiplier * (small * large) ** exponent + 1
    assert run(["prove", "--minus-only"], str(prime)) == (
        3, f"unproven {prime}\neffort {effort}\nunfactored {small * large}\n")

# The one large factor below this prime, 65707 * 131413, passes the quick screening.
expect_prime(310851143677)

# A level finds most factors of its number of digits. Each of these primes has one below it, times
# the prime 2^127 - 1, which is too long to be found first.
draws = random.Random(1)
for effort, digits in [(1, 10), (2, 15), (3, 20)]:
    proved = 0
    for _ in range(20):
        factor = first_probable_prime(draws.randrange(10 ** (digits - 1), 10**digits) | 1, 2)
        stride = 2 * factor * (2**127 - 1)
        prime = first_probable_prime(stride + 1, stride)
        code, _ = run(["prove", prime, "--effort", effort, "--minus-only"])
        assert code in (0, 3)
        proved += code == 0
    assert proved > 10, (effort, proved)

code, certificate = run(["generate", "--digits", 1000, "--seed", 1])
assert code == 0 and len(str(proven_prime(certificate))) == 1000
code, certificate = run(["generate", "--bits", 2048])
assert code == 0 and proven_prime(certificate).bit_length() == 2048
assert "plus-step" not in certificate

assert expect_short("prove", 2**255 - 19).count("step") == 4
expect_short("prove", math.factorial(427) + 1, "--minus-only")
expect_short("prove", math.factorial(469) - 1)
expect_short("generate", "--digits", 1000, "--seed", 1)

# The number of cores changes nothing.
for arguments in [["generate", "--digits", 300, "--seed", 7], ["prove", 2**255 - 19],
                  ["prove", math.factorial(166) - 1]]:
    assert run(arguments, cores=1) == run(arguments)

# A long certificate, and a fault at its very end.
steps = "prime 3\n" + "step 3 witness 2 rest 1 factors 2\n" * 100_000
assert run(["check"], steps) == (0, "prime 3\n")
assert run(["check"], steps + "step 9 witness 2 rest 1 factors 2^3\n") == (
    4, "faulty at line 100002: witness^(N-1) isn't 1 modulo N\n")

# Many factors that have no step, and take the longest to test.
steps = "prime 11999797\n" + "step 11999797 witness 2 rest 12 factors 999983\n" * 100_000
assert run(["check"], steps, timeout=20) == (0, "prime 11999797\n")

# Files of 20 MB.
assert run(["check"], "prime 7" + "\n" * 20_000_000) == (0, "prime 7\n")
assert run(["check"], "1000003\n" * 2_500_000) == (
    4, "faulty at line 1: expected `prime N` or `composite N`\n")
