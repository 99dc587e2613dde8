// Checks one step of a certificate, given that its factors are prime.
//
// Let n - 1 be F * rest, where F is the product of the factors. Suppose that a^(n-1) is 1 modulo n,
// and that a^((n-1)/q) - 1 has no divisor in common with n, for each prime q of F. Then every prime
// that divides n is above F. So if (F + 1)^2 > n, then n is prime.
//
// A plus-step is the same with n + 1, and with the powers of an x for which x + 1/x is a. The Lucas
// term V(k) = x^k + x^-k stands in for x^k, so 2 stands in for 1. Every prime that divides n is
// then at least F - 1.
part proofs/pocklington

import big { Nat, power }
import ./arithmetic {
  common_divisor, is_less, is_one, is_same, difference, one, power_mod, remainder, two,
}
import ./certificate { Factor, Side, Step }
import ./lucas
import ./number_theory { gcd, is_prime }

pub type Flaw =
  | below_two
  | wrong_product
  | too_little_factored
  | power_is_not_one
  | shares_a_divisor(Nat)  // It holds the prime that the witness fails for.

pub spec fn product(factors: [Factor]) -> Int {
  claim result >= 0

  last = factors.last() else return 1
  proof big.power_is_nonnegative(last.prime.value(), last.exponent)
  product(factors[..factors.size - 1]) * power(last.prime.value(), last.exponent)
}

// The number that a step for n factors.
pub spec fn beside(side: Side, n: Int) -> Int {
  match side {
    :minus => n - 1
    :plus => n + 1
  }
}

// a^k or V(k), modulo n.
spec fn reduced_power(side: Side, a: Int, k: Int, n: Int) -> Int {
  require n > 0

  match side {
    :minus => power(a, k) % n
    :plus => lucas.reduced(a, k, n)
  }
}

// a^0 or V(0).
spec fn unit(side: Side) -> Int {
  match side {
    :minus => 1
    :plus => 2
  }
}

// A sound step shows that no prime below this divides its number.
spec fn least_divisor(side: Side, factored: Int) -> Int {
  match side {
    :minus => factored + 1
    :plus => factored - 1
  }
}

// Says that a^((n-1)/q) - 1, or V((n+1)/q) - 2, has no divisor in common with n.
pub spec fn settles(side: Side, a: Int, q: Int, n: Int) -> Bool {
  q > 0 and n > 0 and gcd(reduced_power(side, a, beside(side, n) / q, n) + n - unit(side), n) == 1
}

pub spec fn has_prime_factors(step: Step) -> Bool {
  every factor in step.factors { is_prime(factor.prime.value()) }
}

pub spec fn meets_conditions(step: Step) -> Bool {
  side = step.side
  n = step.number.value()
  a = step.witness.value()
  factored = product(step.factors)
  n > 1
    and beside(side, n) == factored * step.rest.value()
    and least_divisor(side, factored) * least_divisor(side, factored) > n
    and reduced_power(side, a, beside(side, n), n) == unit(side) % n
    and every factor in step.factors { settles(side, a, factor.prime.value(), n) }
}

// Says that the prime is the first of the factors that the witness doesn't settle.
spec fn is_first_unsettled(side: Side, a: Int, prime: Nat, factors: [Factor], n: Int) -> Bool {
  factors.find_where(factor => not settles(side, a, factor.prime.value(), n)) is some(at)
    and factors[at].prime == prime
}

// Says that the step really has this flaw, and meets the conditions that come before it.
pub spec fn is_first_flaw(step: Step, flaw: Flaw) -> Bool {
  side = step.side
  n = step.number.value()
  a = step.witness.value()
  factored = product(step.factors)
  least = least_divisor(side, factored)
  if n < 2 { return flaw is :below_two }
  if beside(side, n) != factored * step.rest.value() { return flaw is :wrong_product }
  if least * least <= n { return flaw is :too_little_factored }
  if reduced_power(side, a, beside(side, n), n) != unit(side) % n {
    return flaw is :power_is_not_one
  }

  flaw is :shares_a_divisor(prime) and is_first_unsettled(side, a, prime, step.factors, n)
}

pub fn neighbor(side: Side, number: Nat) -> Nat {
  claim result.value() == beside(side, number.value())

  match side {
    :minus => difference(number, one)
    :plus => number.add(one)
  }
}

fn raise(side: Side, base: Nat, exponent: Nat, number: Nat) -> Nat {
  proved require number.value() > 1
  claim result.value() == reduced_power(side, base.value(), exponent.value(), number.value())

  match side {
    :minus => power_mod(base, exponent, number)
    :plus => lucas.term_mod(base, exponent, number)
  }
}

fn zeroth_power(side: Side) -> Nat {
  claim result.value() == unit(side)

  match side {
    :minus => one
    :plus => two
  }
}

// Returns true if `factored`, as a part of the neighbor, is enough to prove `number` prime.
pub fn is_enough(side: Side, factored: Nat, number: Nat) -> Bool {
  least = match side {
    :minus => factored.add(one)
    :plus => difference(factored, one)
  }

  is_less(number, least.mul(least))
}

// Multiplies the primes, without their exponents.
fn prime_product(factors: [Factor]) -> Nat {
  claim result.value() == primes_of(factors)

  var total = one
  for factor in factors { total = total.mul(factor.prime) }

  total
}

// Returns the product of the primes, and the product of what their exponents add to that. It gives
// up as soon as either is sure to be above `limit`, since a hostile list of factors could otherwise
// take hours, or fill the memory.
fn primes_and_repeats(factors: [Factor], limit: Nat) -> (Nat, Nat)? {
  proved require are_above_one(factors)
  claim if result is some(totals) {
    totals.0.value() == primes_of(factors) and totals.1.value() == repeats_of(factors)
  } else {
    primes_of(factors) > limit.value() or repeats_of(factors) > limit.value()
  }

  var primes = one, repeats = one
  for at, factor in factors {
    invariant primes.value() == primes_of(factors[..at])
    invariant repeats.value() == repeats_of(factors[..at])

    proof products_only_grow(factors, at + 1)
    extra = factor.exponent - 1
    proof long_power_is_larger(factor.prime, extra, limit)
    if i128(extra) * (factor.prime.bit_length() - 1) > limit.bit_length() { return none }
    primes = primes.mul(factor.prime)
    repeats = repeats.mul(factor.prime.pow(extra))
    if is_less(limit, primes) or is_less(limit, repeats) { return none }
  }

  (primes, repeats)
}

// Returns the first prime that the witness doesn't settle. `raised` is the witness raised to the
// neighbor over all of these primes. Each half of them gets the power that leaves out only its own,
// so k primes cost log k long powers, and not k.
fn first_unsettled(
  side: Side,
  raised: Nat,
  factors: [Factor],
  number: Nat,
  origin: ProofOnly<Power>,
) -> Nat? {
  proved require are_above_one(factors), number.value() > 1, origin.base >= 0, origin.exponent >= 0
  proved require raised.value() == reduced_power(side, origin.base, origin.exponent, number.value())
  proved require origin.exponent * primes_of(factors) == beside(side, number.value())
  claim (result is none) == every factor in factors {
    settles(side, origin.base, factor.prime.value(), number.value())
  }

  claim if result is some(prime) {
    is_first_unsettled(side, origin.base, prime, factors, number.value())
  }

  if factors.is_empty() { return none }
  if factors.size == 1 {
    prove primes_of(factors) == factors[0].prime.value()

    // Adding `number` keeps it from going below 0.
    less_unit = raised.add(difference(number, zeroth_power(side)))
    return if is_one(common_divisor(less_unit, number)) { none } else { factors[0].prime }
  }

  left = factors[..factors.size / 2]
  right = factors[factors.size / 2..]
  proof halves_share_the_primes(side, factors, factors.size / 2, origin, number.value())
  for_left = raise(side, raised, prime_product(right), number)
  in_left = first_unsettled(side, for_left, left, number, proof_only(origin.raised_to(right)))
  if in_left is some(prime) { return prime }

  for_right = raise(side, raised, prime_product(left), number)
  first_unsettled(side, for_right, right, number, proof_only(origin.raised_to(left)))
}

pub fn find_flaw(step: Step) -> Flaw? {
  require step.factors.all(factor => is_less(one, factor.prime))

  // It accepts exactly the steps that meet the theorem's conditions, and never one for a composite.
  claim (result is none) == meets_conditions(step)
  claim if result is none and has_prime_factors(step) { is_prime(step.number.value()) }

  // It never blames a step for something that's right, or passes over an earlier flaw.
  claim if result is some(flaw) { is_first_flaw(step, flaw) }

  proof product_splits(step.factors)
  prove if meets_conditions(step) and has_prime_factors(step) { is_prime(step.number.value()) } by {
    pocklington_theorem(step)
  }

  if not is_less(one, step.number) { return :below_two }
  side = step.side
  whole = neighbor(side, step.number)
  (primes, repeats) = primes_and_repeats(step.factors, whole) else return :wrong_product
  factored = primes.mul(repeats)
  if not is_same(factored.mul(step.rest), whole) { return :wrong_product }
  if not is_enough(side, factored, step.number) { return :too_little_factored }

  exponent = repeats.mul(step.rest)
  raised = raise(side, step.witness, exponent, step.number)
  spec origin = Power { base: step.witness.value(), exponent: exponent.value() }
  prove origin.exponent * primes.value() == whole.value()
  proof powers_compose(side, origin.base, origin.exponent, primes.value(), step.number.value())
  full_power = raise(side, raised, primes, step.number)
  if not is_same(full_power, remainder(zeroth_power(side), step.number)) {
    return :power_is_not_one
  }

  :shares_a_divisor(
    try first_unsettled(side, raised, step.factors, step.number, proof_only(origin))
  )
}
