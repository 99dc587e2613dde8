# Notes

## Open questions about the spec
- **Should a certificate be allowed to factor less than half of the number below its prime?** Later
  refinements of Pocklington's theorem need only a third. The spec names Pocklington, so the
  checker takes the plain theorem alone.
- **What are 0 and 1?** They're neither prime nor composite, so they're refused as bad input.
- **Should `check` limit what a stranger's certificate can cost?** It has no limit, since one would
  refuse some sound certificates. A step's time grows with the cube of its number's length, and the
  whole text is held in memory, with about 110 bytes more for each line, even a blank one.
- **Should help exit with something other than 0?** It follows the usual custom, so `prove 15 -h`
  exits with the same code as a prime does.

## Rules that must always hold
1. A number is called prime only with a certificate that passes the checker.
2. The checker never accepts a false certificate, and takes nothing in one on trust.
3. A number is called composite only with evidence that I can check.
4. Running out of effort gives "unproven", and never a guess either way.
5. The checker accepts a sound certificate, and points to the first faulty step of any other.
6. A new prime has exactly the length that I asked for.

## Other rules that a user would notice
- A certificate's verdict has to be on its first line. After that, blank lines are skipped, but count in line numbers.
- Every line has to be sound, even a step that the verdict doesn't need, or a second piece of evidence.
- If every line is sound but none settles the verdict, the fault is at line 1.
- `prime 2` is a whole certificate.
- A number may have leading zeros and spaces around it, but no sign, and there's no limit on its length.
- An exponent has to be from 1 to 2^63 - 1, and a requested length can be up to 2^32.
- A byte-order mark is skipped at the start of a certificate, but not before the number that `prove` reads.
- Verdicts, including "unproven" and "faulty", go to standard output. Only errors go to standard error.
- Effort is counted in curves and not in time, so `prove`, and `generate` with a seed, print the same on any machine.
- A number is called unproven only after 24 rounds of the strong test have found no evidence against it.
- Before giving up, and before each level above 2, the search has given the number and the factors that it found those 24 rounds. A factor that fails is split or listed like any other composite.
- An unproven verdict lists at least one composite, each just once, and none that the proof found a way round. Splitting them may bring up others, further down.
- New primes aren't spread evenly over their length: above 32 bits, the number below each has a prime factor of half its length.
