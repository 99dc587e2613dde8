# Reviews

## 2027-01-08, a second look after `--short`
I found two bugs, which both cost time, and no wrong verdict, lost output or panic. Both are for primes
of the form k * b^n ± 1. Times are on four cores, and vary: a second run of the two slow commands
took 324 s and 194 s. The inputs use this:

    calc() { python3 -X int_max_str_digits=0 -c "print($1)"; }

### Bug: an easy side waits minutes for a hard one
**Input.** N is 226 * b^21 - 1, a prime of 975 digits, where b is the product of two 24-digit primes.

    b=$(calc '(10**23 + 117) * (2 * 10**23 + 69)')
    tmp/main prove $(calc "226 * $b**21 - 1") --effort 4                # 239 s
    tmp/main prove $(calc "1376 * $b**21 + 1") --effort 4 --minus-only  # 0.6 s

**The right answer** is a certificate in seconds. README.md says that an easy side doesn't wait for a
hard one, as the ticket for N + 1 asked. All that N + 1 needs is to split b, which has 47 digits. The
second command splits that same b, and proves a prime of about the same length, in 0.6 s.

**What it did.** It printed a certificate after 239 s, the same one that it prints in 0.1 s with a factor
of b as a hint. Either side can be the one that waits: without `--minus-only`, the second command took
17 s. It shows at the default effort too. With b = (10^19 + 51) * (2 * 10^19 + 11), 1754 * b^26 - 1
took 16 s, against 0.2 s for 1356 * b^26 + 1 with `--minus-only`. NOTES.md's rule that the sides take
each level in turn allows this wait, so here the two rules disagree.

### Bug: a single true hint turns seconds into minutes
**Input.** N is 568,318 * b^500 + 1, a prime of 5,006 digits, where b is 100,003 * 100,019. The hint
is b, the base that it was built from. Unlike the earlier review's bug, this takes just one hint.

    n=$(calc '568318 * 10002200057**500 + 1')
    tmp/main prove $n                     # 12 s
    tmp/main prove $n --hint 10002200057  # 187 s

**The right answer** is a certificate in about the time that it takes without the hint, or less.
`--help` asks for "a known factor of the number plus or minus 1", and b is one.

**What it did.** It printed the same certificate after 187 s. With `--hint 100003` it took 8 s.
Giving up is slowed too. With b = (10^39 + 3) * (2 * 10^39 + 11), 501,958 * b^12 + 1 is unproven after
4 s at `--effort 4 --minus-only`. With b as a hint, the same output took 40 s.

### For the owner to decide
- **`check` can need over 100 times a file's size in memory.** NOTES.md says only that the whole text is
  held. `prime 7` and 20 MB of blank lines took 2.3 GB. A 20 MB list of numbers, given by mistake, took
  253 MB to be faulted at line 1. Is that acceptable for those who check strangers' certificates?

### What I tried
A separate checker accepted the answers to all of the generated numbers.
- Efforts 5 to 7, with `--minus-only`, where N - 1 rests on two primes of equal length. Effort 5 proved
  5 of 8 with 30-digit factors, within 27 s each. Effort 6 proved 3 of 3 with 35-digit ones, within 131 s.
  Effort 7 proved the one that I tried, with 42-digit factors, in 32 minutes and 133 MB.
- 2^255 - 19 and four primes with an easy N + 1, at effort 7. Each took under a second.
- 12,000 composites p (2p - 1), which pass about one round in four of the strong test. I tried each alone,
  and as a factor of either side, with powers and hints. Also 2,000 Carmichael numbers.
- Curves on composites around each multiple of 64 bits from 128 to 2,176, and around 3,072 and 4,096.
- 292 new primes of 127 bits to 3,000 digits, and a chain of 300 primes that mixes both sides.
- Reading and printing 2,000 numbers of up to about 20,000 digits, with long runs of zeros and nines.
- Named, slow and non-blocking pipes, file names that look like options or aren't UTF-8, and a limit on
  the output's size. Running out of memory in `check` exits with 102, as README.md says.

I didn't try new primes of over 3,000 digits, or run the earlier review's bug again.

## 2027-01-07, after `--short`
I found one bug, which costs time, and no wrong verdict, lost output or panic. Times are on four cores.

### Bug: many true hints turn seconds into minutes
**Input.** Let N be 552 times the product of the 1,000 primes from 100,003 to 111,697, plus 1. It's a
prime of 5,028 digits. Someone who built it knows those factors, and gives each as a hint:

    primes=$(seq 100003 111697 | factor | awk 'NF == 2 { print $2 }')
    n=$(python3 -X int_max_str_digits=0 -c \
      'import math, sys; print(552 * math.prod(map(int, sys.argv[1:])) + 1)' $primes)
    tmp/main prove $n                                   # 16 s
    tmp/main prove $n $(printf -- '--hint %s ' $primes)  # 259 s

**The right answer** is a certificate in about the time that it takes without the hints, or less, since
they leave nothing to search for.

**What it did.** It printed a certificate after 259 s. With no hints it took 16 s, and `check` took 7 s.
With the first 800 of those primes and a multiplier of 882, it was 110 s against 8 s. With the first
440 primes above 10^9 and a multiplier of 8,282, it was 51 s against 11 s. It takes hundreds of hints
and thousands of digits, and with 210 factors of 15 digits the hints did help: 10 s against 38 s.

### For the owner to decide
- **A short file can keep `check` busy for as long as its author likes,** as NOTES.md says. `composite`
  10^20000 + 1 with `fermat-witness 3` is 20 KB and took 43 s, eight times as long as at half the
  length. Repeated lines each cost in full: 200 of that line under 10^3000 + 1 is 6 KB, and took 32 s.
  Should there be an optional limit, for those who check strangers' certificates?
- **A certificate that's cut off in its first line can pass for a small prime's.** The first 7 bytes of
  the one for 2^255 - 19 are `prime 5`, which `check` prints, and exits with 0. That's true, and follows
  from the ticket, but a script that reads only the exit code is misled. Every other cut that lost
  more than the last newline was faulty. Should `check` take the number that's expected?
- **Giving up can take longer than README.md suggests,** since every prime in a chain gets the whole
  effort on its other side. Start from 10^200 + 357, and ten times replace p with the first prime
  k p + 1. That has 749 bits, and took 180 s to be called unproven, or 10 s with `--minus-only`.
  README's longest time, for random primes, is 126 s at 1,200 bits. Is that acceptable?

### What I tried
- About 58,000 runs of `prove` on random primes, and on primes built from repeated and shared factors
  on both sides. They used efforts 0 to 2, with and without hints and `--minus-only`. A separate checker
  accepted every certificate, and every listed number was composite and listed once. The second side,
  more effort and hints never cost a proof, and `--short` dropped just the right lines.
- About 41,000 certificates, most of them damaged, full and short. `check` gave the same line and reason
  as the separate checker.
- About 4,500 primes at effort 0, giving a hint for a listed composite until each was proved.
- About 1,200 new primes of 2 to 90 bits or digits, each with and without `--short`.
- Numbers around 10^6, 2^16, 2^32, 65537^2, 2^64 and 2^128, and composites with repeated factors.
- Factorial, primorial, Mersenne and Proth primes of up to 6,300 digits, the primes of well-known curves,
  a repunit, a Fermat number and a composite of a million digits.
- Odd numbers and options, a byte-order mark, CR and CRLF, UTF-16, huge exponents, two certificates in
  one file, a link, a folder, closed input, full or closed output, and piping `check` into itself.

I didn't try efforts 5 to 7, or running out of memory.
