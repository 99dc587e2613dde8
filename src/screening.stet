// Looks for evidence that a number is composite. Finding none proves nothing.
import big { Nat, power }
import random
import ./arithmetic { is_one, is_same, difference, one, power_mod, remainder }
import ./batches
import ./certificate { Evidence }
import ./number_theory { is_composite, is_prime }
import ./small_primes

// One round exposes nearly every composite, and the others cost no time if there are cores for
// them.
pub const quick_rounds = 4

// How many rounds a number and its factors pass, in all, before it's called unproven.
pub const thorough_rounds = 24

// Returns true if trial division alone tells whether the number is prime.
pub fn is_settled_by_trial(number: Nat) -> Bool {
  claim result == (number.value() < 1 << 32)

  number.to_u64() is some(word) and word < u64(small_primes.trial_limit * small_primes.trial_limit)
}

fn trial_divisor(number: Nat) -> Nat? {
  word = number.to_u64()
  for prime in small_primes.for_trial {
    if word is some(whole) and u64(prime) * u64(prime) > whole { break }
    if small_primes.remainder(number, prime) == 0 { return Nat.from_u64(prime) }
  }

  none
}

// Returns a base of up to 32 bits. The bases depend on the whole number, since composites can be
// built that pass for any fixed list of them, but they're the same in every run.
pub fn scattered_base(number: Nat, round: Int) -> Nat {
  var seed: u64 = 0
  for limb in number.limbs {
    var mixer = random.new(seed ^ limb)
    seed = mixer.next()
  }

  var rng = random.stream(seed, round)
  Nat.from_u64(u64(rng.between(2, (1 << 32) - 1)))
}

// Returns the odd part, and how many twos that leaves out. `Nat.trailing_zeros` isn't proved, and a
// shift for each two costs little beside the squaring that follows.
fn take_out_twos(number: Nat) -> (Nat, Int) {
  require not number.is_zero()
  claim result.1 >= 0 and result.0.value() * power(2, result.1) == number.value()

  var odd = number, twos = 0
  while not odd.is_odd() {
    odd = odd.shr(1)
    twos += 1
  }

  (odd, twos)
}

// The Miller-Rabin test, for a base that's below the number. It squares its way up to the power
// `number - 1`. If that isn't 1, the base is the evidence. If it reaches 1 from anything but -1,
// that square root of 1 gives a divisor.
pub fn strong_test(number: Nat, base: Nat) -> Evidence? {
  // A prime always passes.
  claim if is_prime(number.value()) and 0 < base.value() < number.value() { result is none }

  minus_one = difference(number, one)
  (odd, twos) = take_out_twos(minus_one)
  var root = power_mod(base, odd, number)
  if is_one(root) { return none }
  for done in 0..twos {
    invariant root.value() == power(base.value(), odd.value() * power(2, done)) % number.value()
    invariant root.value() != 1

    if is_same(root, minus_one) { return none }
    proof number_theory.power_of_reduced_power(
      base.value(),
      odd.value() * power(2, done),
      2,
      number.value(),
    )
    square = remainder(root.mul(root), number)

    // The root is neither 1 nor -1, so modulo a prime its square isn't 1.
    proof number_theory.square_roots_of_one(root.value(), number.value())
    prove square.value() == root.value() * root.value() % number.value()
    if is_one(square) { return :divisor(difference(root, one).gcd(number)) }
    root = square
  }

  prove if is_prime(number.value()) and 0 < base.value() < number.value() { root.value() == 1 } by {
    number_theory.fermat(base.value(), number.value())
  }

  :fermat(base)
}

pub spec fn passes_rounds(number: Nat, from: Int, to: Int) -> Bool {
  every round in from..to { strong_test(number, scattered_base(number, round)) is none }
}

// Runs the strong test with the bases of the rounds `from..to`.
pub fn test_rounds(number: Nat, from: Int, to: Int) -> Evidence? {
  claim if result is none {
    is_settled_by_trial(number) or passes_rounds(number, from, to)
  }

  claim if result is not none { is_composite(number.value()) }

  if is_settled_by_trial(number) { return none }
  found = try batches.first_find(from, to, quick_rounds, round => {
    strong_test(number, scattered_base(number, round))
  })

  found.1
}

pub fn find_evidence(number: Nat) -> Evidence? {
  if trial_divisor(number) is some(divisor) { return :divisor(divisor) }
  test_rounds(number, 0, quick_rounds)
}

// Runs the rounds that `find_evidence` leaves out.
pub fn look_harder(number: Nat) -> Evidence? { test_rounds(number, quick_rounds, thorough_rounds) }
