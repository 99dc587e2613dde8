// Looks for evidence that a number is composite. Finding none proves nothing.
import big { Nat }
import random
import ./arithmetic { is_one, minus, one, power_mod, remainder }
import ./batches
import ./certificate { Evidence }
import ./small_primes

// One round exposes nearly every composite, and the others cost no time if there are cores for
// them.
pub const quick_rounds = 4

// How many rounds a number and its factors pass, in all, before it's called unproven.
pub const thorough_rounds = 24

// Returns true if trial division alone settles the number.
pub fn is_small(number: Nat) -> Bool {
  claim result == (number.value() < 1 << 32)

  number.to_u64() is some(word) and word < u64(small_primes.trial_limit * small_primes.trial_limit)
}

fn small_divisor(number: Nat) -> Nat? {
  word = number.to_u64()
  for prime in small_primes.for_trial {
    if word is some(whole) and u64(prime) * u64(prime) > whole { break }
    if small_primes.remainder(number, prime) == 0 { return Nat.from_u64(prime) }
  }

  none
}

// Returns a base of up to 32 bits. The bases depend on the whole number, since composites can be
// built that pass for any fixed list of them, but they're the same in every run.
pub fn scattered_base(number: Nat, round: Int) -> Nat {
  var seed: u64 = 0
  for limb in number.limbs {
    var mixer = random.new(seed ^ limb)
    seed = mixer.next()
  }

  var rng = random.stream(seed, round)
  Nat.from_u64(u64(rng.between(2, (1 << 32) - 1)))
}

// The Miller-Rabin test, for a base that's below the number. It squares its way up to the power
// `number - 1`. If that isn't 1, the base is the evidence. If it reaches 1 from anything but -1,
// that square root of 1 gives a divisor.
pub fn strong_test(number: Nat, base: Nat) -> Evidence? {
  minus_one = minus(number, one)
  twos = minus_one.trailing_zeros() else panic("the number is above 1")
  var root = power_mod(base, minus_one.shr(twos), number)
  if is_one(root) { return none }
  for _ in 0..twos {
    if root == minus_one { return none }
    square = remainder(root.mul(root), number)
    if is_one(square) { return :divisor(minus(root, one).gcd(number)) }
    root = square
  }

  :fermat(base)
}

pub spec fn passes_rounds(number: Nat, from: Int, to: Int) -> Bool {
  every round in from..to { strong_test(number, scattered_base(number, round)) is none }
}

// Runs the strong test with the bases of the rounds `from..to`.
pub fn test_rounds(number: Nat, from: Int, to: Int) -> Evidence? {
  claim if result is none { is_small(number) or passes_rounds(number, from, to) }

  if is_small(number) { return none }
  found = try batches.first_find(from, to, quick_rounds, round => {
    strong_test(number, scattered_base(number, round))
  })

  found.1
}

pub fn find_evidence(number: Nat) -> Evidence? {
  if small_divisor(number) is some(divisor) { return :divisor(divisor) }
  test_rounds(number, 0, quick_rounds)
}

// Runs the rounds that `find_evidence` leaves out.
pub fn look_harder(number: Nat) -> Evidence? { test_rounds(number, quick_rounds, thorough_rounds) }
