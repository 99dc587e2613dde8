"""Runs the built program, $PROGRAM, and counts its processor time."""
import itertools
import math
import os
import resource
import subprocess
import sys

if hasattr(sys, "set_int_max_str_digits"):
    sys.set_int_max_str_digits(0)


def prove(number, *options, seconds=600):
    """Returns the exit code, the output, and the processor time, which has to be within `seconds`."""
    limit = math.ceil(seconds)
    before = os.times()
    done = subprocess.run([os.environ["PROGRAM"], "prove", *map(str, [number, *options])],
                          text=True, capture_output=True,
                          preexec_fn=lambda: resource.setrlimit(resource.RLIMIT_CPU, (limit, limit)))
    spent = os.times().children_user - before.children_user
    assert done.returncode >= 0, f"it was stopped after {spent:.0f} s, with {limit} s allowed"
    assert done.stderr == "", done.stderr
    return done.returncode, done.stdout, spent


def expect_no_slower(number, hints, *options, slack=1.5):
    """Returns the exit code and the output, first without the hints and then with them."""
    *plain, spent = prove(number, *options)
    flags = [word for hint in hints for word in ("--hint", hint)]
    *hinted, _ = prove(number, *options, *flags, seconds=slack * spent)
    return plain, hinted


def primes_from(start, count):
    primes = (n for n in itertools.count(start) if all(n % d for d in range(2, math.isqrt(n) + 1)))
    return list(itertools.islice(primes, count))
