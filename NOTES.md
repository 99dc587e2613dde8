# Notes

## Open questions about the spec
- Should `check` refuse a step that lists millions of factors? It holds them all, so one line of 20 MB can take 640 MB. A limit on their count would change some answers, so there's none.

## Rules that must always hold
1. A number is called prime only with a certificate that passes the checker.
2. The checker never accepts a false certificate, whatever its mix of steps, and takes nothing in one on trust.
3. A number is called composite only with evidence that I can check.
4. Running out of effort gives "unproven", and never a guess either way.
5. The checker accepts a sound certificate, and points to the first faulty step of any other.
6. A new prime has exactly the length that I asked for.
7. The second side never costs a proof: what `--minus-only` proves is also proved without it, at the same effort and with the same hints.
8. Without `--minus-only`, a number is called unproven only when the effort has run out on both sides.
9. `--short` never changes the verdict or the exit code, or which prime a seed gives.
10. Without `--short`, a certificate has a step for every prime that it rests on, apart from 2.
11. A sound certificate that has all of those steps is accepted, as it was before they could be left out.
12. Whatever `prove` has once proved, it still proves at the same effort, with the same hints and options.
13. A run prints the same on any machine, apart from `generate` with no seed.

## Other rules that a user would notice
- A certificate's verdict has to be on its first line. After that, blank lines are skipped, but count in line numbers.
- Every line has to be sound, even a step that the verdict doesn't need, or a second piece of evidence.
- If every line is sound but none settles the verdict, the fault is at line 1.
- Only a prime below 1,000,000 can go without a step, since rule 2 comes first. `check` divides to find out, and reports 0, 1 or a composite as it does any other missing step.
- A small prime's step is checked wherever it stands, but needn't come before the steps that use it.
- An unreadable line under `prime N` is told to look like a `plus-step` if that's exactly its first word, and otherwise like a `step`.
- A step's time in `check` grows with the cube of its number's length.
- 0 and 1 are neither prime nor composite, so `prove` refuses them as bad input.
- A number may have leading zeros and spaces around it, but no sign, and there's no limit on its length.
- An exponent has to be from 1 to 2^63 - 1, and a requested length can be up to 2^32.
- A byte-order mark is skipped at the start of a certificate, but not before the number that `prove` reads.
- Verdicts, including "unproven" and "faulty", go to standard output. Only errors go to standard error.
- Effort and turns are counted in curves and lengths, and never in time.
- `prove` first looks for a proof by trial division and hints that has no `plus-step`, and prints that even if N + 1 would give a shorter one.
- Hints split a side before anything in it is screened, into pieces that share no divisor. So a repeated factor gets the curves once, and is listed without its power.
- No composite runs ahead before trial division and the hints have been tried on both sides, at any depth.
- `generate` never prints a `plus-step`.
- A number is called unproven only after 24 rounds of the strong test have found no evidence against it.
- Before giving up, and before it goes on from sweep 2 or any later one, the search has given the number and the factors that it found those 24 rounds of the strong test. A factor that fails is split or listed like any other composite.
- An unproven verdict lists at least one composite, each just once, and none that the proof found a way round. Those reached through the number's own N - 1 come before those of its N + 1. Splitting them may bring up others, further down.
- New primes aren't spread evenly over their length: above 32 bits, the number below each has a prime factor of half its length.
