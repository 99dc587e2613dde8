# Notes

## Rules that must always hold
1. A number is called prime only with a certificate that passes the checker.
2. A number is called composite only with evidence that I can check.
3. Running out of effort gives "unproven", and never a guess either way. A number is called unproven only when the effort has run out on both sides, or with `--minus-only` on N - 1.
4. The checker never accepts a false certificate, whatever its mix of steps, and takes nothing in one on trust.
5. The checker accepts a sound certificate, with or without the steps for primes below 1,000,000, and points to the first faulty step of any other.
6. A new prime has exactly the length that I asked for.
7. The second side never costs a proof: what `--minus-only` proves is also proved without it, at the same effort and with the same hints.
8. `--short` never changes the verdict or the exit code, or which prime a seed gives.
9. Without `--short`, a certificate has a step for every prime that it rests on, apart from 2.
10. A run prints the same on any machine, apart from `generate` with no seed. So effort and turns are counted in curves and lengths, and never in time.

## Other rules that a user would notice

### Input
- 0 and 1 are neither prime nor composite, so `prove` refuses them as bad input.
- A number may have leading zeros and spaces around it, but no sign, and there's no limit on its length.
- An exponent has to be from 1 to 2^63 - 1, and a requested length can be up to 2^32.
- A byte-order mark is skipped at the start of a certificate, but not before the number that `prove` reads.

### `check`
- A certificate's verdict has to be on its first line. After that, blank lines are skipped, but count in line numbers.
- A composite may have more than one piece of evidence, and each has to be true.
- Where 0, 1 or a composite below 1,000,000 stands in for a prime, it's reported like any other missing step.
- An unreadable line under `prime N` is told to look like a `plus-step` if that's exactly its first word, and otherwise like a `step`.
- A step's time grows with the cube of its number's length.

### `prove`
- Hints split a side before anything in it gets the strong test, into pieces that share no divisor. So a repeated factor gets the curves once, and is listed without its power.
- Before giving up, and before it goes on from sweep 2 or any later one, the search has given the number and the factors that it found 24 rounds of the strong test. A factor that fails is split or listed like any other composite.
- An unproven verdict lists each composite just once, and none that the proof found a way round. Splitting them may bring up others, further down.
- It first looks for a proof by trial division and hints that has no `plus-step`, and prints that even if N + 1 would give a shorter one.
- No composite runs ahead before trial division and the hints have been tried on both sides, at any depth.

### `generate`
- New primes aren't spread evenly over their length: above 32 bits, the number below each has a prime factor of half its length.
