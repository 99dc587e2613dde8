// Builds new primes. Each is 1 + 2 k q for a prime q of half its length, so q is enough to prove
// it.
import big { Nat, power }
import parallel
import random { Rng }
import ./arithmetic { is_less, difference, one, quotient, remainder, two }
import ./batches
import ./checker
import ./number_theory { is_prime }
import ./prover
import ./screening
import ./small_primes

// The upper bound only keeps sizes from overflowing. A prime that long is far out of reach.
pub type DigitCount = Int where 1 <= it <= 1 << 32
pub type BitCount = Int where 2 <= it <= 1 << 32
pub type Length = digits(DigitCount) | bits(BitCount)

pub data NewPrime { number: Nat, certificate: Text }

// The numbers from `low` up to, but not including, `high`.
data Span { low: Nat, high: Nat }

const tests_at_a_time = 8

fn span_of(length: Length) -> Span {
  match length {
    :digits(count) => Span {
      low: Nat.from_u64(10).pow(count - 1),
      high: Nat.from_u64(10).pow(count),
    }
    :bits(count) => Span { low: two.pow(count - 1), high: two.pow(count) }
  }
}

// The spare limb makes the remainder's bias too small to see.
fn Span.draw(self, edit rng: Rng) -> Nat {
  width = difference(@high, @low)
  @low.add(remainder(Nat.from_bytes(rng.bytes(8 * (width.limbs.size + 1))), width))
}

// Sieving further pays until one more prime costs as much as the tests that it saves, and a test's
// time grows with the cube of the length. At 20,000 bits the primes take 50 MB, so it stops there.
fn sieve_limit(bits: Int) -> small_primes.SieveLimit { 64 + min(bits, 20_000).pow(3) / 32_768 }

// Lists each i in `0..count` for which none of the primes divides start + i * stride. `start` is 1
// above a multiple of the stride, so a prime that divides the stride strikes nothing out.
fn survivors(start: Nat, stride: Nat, count: Size, primes: [u32]) -> List<Int> {
  first_multiples = parallel.map(primes, prime => {
    inverse =
      small_primes.inverse(u32(small_primes.remainder(stride, prime)), prime) else return none
    u32((prime - small_primes.remainder(start, prime)) * inverse % prime)
  })

  var is_struck = List.filled(count, false)
  for at, first_multiple in first_multiples {
    first = first_multiple else continue
    for i in Int(first)..count by Int(primes[at]) { is_struck[i] = true }
  }

  List.filled_by(count, i => i).filter(i => not is_struck[i])
}

// Returns a probable prime in the span that's 1 above a multiple of `stride`.
fn search(span: Span, stride: Nat, edit rng: Rng) -> Nat {
  bits = span.high.bit_length()
  primes = small_primes.below(sieve_limit(bits))
  window = 4 * bits  // About ten of this many candidates are prime.
  multipliers = Span { low: quotient(span.low, stride).add(one), high: quotient(span.high, stride) }

  loop {
    start = multipliers.draw(edit rng).mul(stride).add(one)
    offsets = survivors(start, stride, window, primes)
    found = batches.first_find(0, offsets.size, tests_at_a_time, at => {
      candidate = start.add(stride.mul(Nat.from_u64(u64(offsets[at]))))
      is_fit = is_less(candidate, span.high) and screening.strong_test(candidate, two) is none
      if is_fit { some(candidate) } else { none }
    })

    if found is some((_, prime)) { return prime }
  }
}

// Returns a probable prime in the span, and adds the primes that it's built on to `chain`.
fn build(span: Span, edit rng: Rng, edit chain: List<Nat>) -> Nat {
  largest = difference(span.high, one)
  if screening.is_settled_by_trial(largest) {
    loop {
      candidate = span.draw(edit rng)
      if is_less(one, candidate) and screening.find_evidence(candidate) is none { return candidate }
    }
  }

  // The factor is above the square root of everything in the span.
  factor = build(span_of(:bits(largest.bit_length().ceil_div(2) + 1)), edit rng, edit chain)
  chain.push(factor)
  search(span, factor.shl(1), edit rng)
}

pub spec fn has_length(number: Int, length: Length) -> Bool {
  match length {
    :digits(count) => power(10, count - 1) <= number < power(10, count)
    :bits(count) => power(2, count - 1) <= number < power(2, count)
  }
}

// The same seed gives the same prime on any machine.
pub fn generate(length: Length, seed: u64) -> NewPrime {
  claim has_length(result.number.value(), length)
  claim checker.check(result.certificate) == :prime(result.number)
    and is_prime(result.number.value())

  span = span_of(length)
  var rng = random.new(seed)
  loop {
    var chain = List<Nat>()
    number = build(span, edit rng, edit chain)
    if is_less(number, span.low) or not is_less(number, span.high) {
      panic("the new prime has the wrong length")
    }

    // This only goes round again if a composite passed for a prime.
    if prover.decide(number, 0, chain, :minus_only) is :prime(certificate) {
      return NewPrime { number, certificate }
    }
  }
}
