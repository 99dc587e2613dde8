# Reviews

## 2027-01-07, after `--short`
I found one bug, which costs time, and no wrong verdict, lost output or panic. Times are on four cores.

### Bug: many true hints turn seconds into minutes
**Input.** Let N be 552 times the product of the 1,000 primes from 100,003 to 111,697, plus 1. It's a
prime of 5,028 digits. Someone who built it knows those factors, and gives each as a hint:

    primes=$(seq 100003 111697 | factor | awk 'NF == 2 { print $2 }')
    n=$(python3 -X int_max_str_digits=0 -c \
      'import math, sys; print(552 * math.prod(map(int, sys.argv[1:])) + 1)' $primes)
    tmp/main prove $n                                   # 16 s
    tmp/main prove $n $(printf -- '--hint %s ' $primes)  # 259 s

**The right answer** is a certificate in about the time that it takes without the hints, or less, since
they leave nothing to search for.

**What it did.** It printed a certificate after 259 s. With no hints it took 16 s, and `check` took 7 s.
With the first 800 of those primes and a multiplier of 882, it was 110 s against 8 s. With the first
440 primes above 10^9 and a multiplier of 8,282, it was 51 s against 11 s. It takes hundreds of hints
and thousands of digits, and with 210 factors of 15 digits the hints did help: 10 s against 38 s.

### For the owner to decide
- **A short file can keep `check` busy for as long as its author likes,** as NOTES.md says. `composite`
  10^20000 + 1 with `fermat-witness 3` is 20 KB and took 43 s, eight times as long as at half the
  length. Repeated lines each cost in full: 200 of that line under 10^3000 + 1 is 6 KB, and took 32 s.
  Should there be an optional limit, for those who check strangers' certificates?
- **A certificate that's cut off in its first line can pass for a small prime's.** The first 7 bytes of
  the one for 2^255 - 19 are `prime 5`, which `check` prints, and exits with 0. That's true, and follows
  from the ticket, but a script that reads only the exit code is misled. Every other cut that lost
  more than the last newline was faulty. Should `check` take the number that's expected?
- **Giving up can take longer than README.md suggests,** since every prime in a chain gets the whole
  effort on its other side. Start from 10^200 + 357, and ten times replace p with the first prime
  k p + 1. That has 749 bits, and took 180 s to be called unproven, or 10 s with `--minus-only`.
  README's longest time, for random primes, is 126 s at 1,200 bits. Is that acceptable?

### What I tried
- About 58,000 runs of `prove` on random primes, and on primes built from repeated and shared factors
  on both sides. They used efforts 0 to 2, with and without hints and `--minus-only`. A separate checker
  accepted every certificate, and every listed number was composite and listed once. The second side,
  more effort and hints never cost a proof, and `--short` dropped just the right lines.
- About 41,000 certificates, most of them damaged, full and short. `check` gave the same line and reason
  as the separate checker.
- About 4,500 primes at effort 0, giving a hint for a listed composite until each was proved.
- About 1,200 new primes of 2 to 90 bits or digits, each with and without `--short`.
- Numbers around 10^6, 2^16, 2^32, 65537^2, 2^64 and 2^128, and composites with repeated factors.
- Factorial, primorial, Mersenne and Proth primes of up to 6,300 digits, the primes of well-known curves,
  a repunit, a Fermat number and a composite of a million digits.
- Odd numbers and options, a byte-order mark, CR and CRLF, UTF-16, huge exponents, two certificates in
  one file, a link, a folder, closed input, full or closed output, and piping `check` into itself.

I didn't try efforts 5 to 7, or running out of memory.
