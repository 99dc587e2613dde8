"""What the scripts share: running the built program, $PROGRAM, and finding primes to give it."""
import math
import os
import resource
import subprocess
import sys

if hasattr(sys, "set_int_max_str_digits"):
    sys.set_int_max_str_digits(0)

SIEVE = math.lcm(*range(1, 20_000))


def run(*arguments, text="", cores=None, timeout=None, cpu_seconds=600):
    """Returns the exit code and the output. `timeout` limits the time on the clock, and
    `cpu_seconds` the processor time, which a busy machine doesn't add to."""
    limit = math.ceil(cpu_seconds)
    environment = dict(os.environ, **({"STET_CORES": str(cores)} if cores else {}))
    done = subprocess.run(
        [os.environ["PROGRAM"], *map(str, arguments)], input=text, text=True, capture_output=True,
        env=environment, timeout=timeout,
        preexec_fn=lambda: resource.setrlimit(resource.RLIMIT_CPU, (limit, limit)))
    assert done.returncode >= 0, f"signal {-done.returncode} stopped it, with {limit} s allowed"
    assert done.stderr == "", done.stderr
    return done.returncode, done.stdout


def first_prime(start, stride):
    """Returns the first probable prime of start + k * stride, for a start above 20,000. It asks the
    program, since Python's powers are too slow at a thousand digits."""
    while math.gcd(start, SIEVE) != 1 or run("prove", start, "--effort", 0)[0] == 1:
        start += stride
    return start


def draw_prime(draws, digits):
    return first_prime(draws.randrange(10 ** (digits - 1), 10**digits) | 1, 2)


def prime_beside(factor, sign):
    """Returns the first prime that's an even multiple of the factor, plus `sign`."""
    return first_prime(2 * factor + sign, 2 * factor)
