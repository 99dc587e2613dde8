// Checks one step of a certificate, given that its factors are prime.
//
// Let n - 1 be F * rest, where F is the product of the factors. Suppose that a^(n-1) is 1 modulo n,
// and that a^((n-1)/q) - 1 has no divisor in common with n, for each prime q of F. Then every prime
// that divides n is above F. So if (F + 1)^2 > n, then n is prime.
part proofs/pocklington

import big { Nat, power }
import ./arithmetic { common_divisor, is_less, is_one, is_same, minus, one, power_mod }
import ./certificate { Factor, Step }
import ./number_theory { gcd, is_prime }

pub type Flaw =
  | below_two
  | wrong_product
  | too_little_factored
  | power_is_not_one
  | shares_a_divisor(Nat)  // It holds the prime that the witness fails for.

pub spec fn product(factors: [Factor]) -> Int {
  claim result >= 0

  last = factors.last() else return 1
  proof big.power_is_nonnegative(last.prime.value(), last.exponent)
  product(factors[..factors.size - 1]) * power(last.prime.value(), last.exponent)
}

// Says that a^((n-1)/q) - 1 has no divisor in common with n.
pub spec fn settles(a: Int, q: Int, n: Int) -> Bool {
  q > 0 and n > 0 and gcd(power(a, (n - 1) / q) % n + n - 1, n) == 1
}

pub spec fn has_prime_factors(step: Step) -> Bool {
  every factor in step.factors { is_prime(factor.prime.value()) }
}

pub spec fn meets_conditions(step: Step) -> Bool {
  n = step.number.value()
  a = step.witness.value()
  factored = product(step.factors)
  n > 1
    and n - 1 == factored * step.rest.value()
    and (factored + 1) * (factored + 1) > n
    and power(a, n - 1) % n == 1
    and every factor in step.factors { settles(a, factor.prime.value(), n) }
}

// Says that the step really has this flaw.
spec fn has_flaw(step: Step, flaw: Flaw) -> Bool {
  n = step.number.value()
  a = step.witness.value()
  factored = product(step.factors)
  match flaw {
    :below_two => n < 2
    :wrong_product => n - 1 != factored * step.rest.value()
    :too_little_factored => (factored + 1) * (factored + 1) <= n
    :power_is_not_one => n > 1 and power(a, n - 1) % n != 1
    :shares_a_divisor(prime) => not settles(a, prime.value(), n)
      and any factor in step.factors { factor.prime == prime }
  }
}

// Returns true if `factored`, as a part of `number - 1`, is enough to prove `number` prime.
pub fn is_enough(factored: Nat, number: Nat) -> Bool {
  least_divisor = factored.add(one)
  is_less(number, least_divisor.mul(least_divisor))
}

// Multiplies the primes, without their exponents.
fn prime_product(factors: [Factor]) -> Nat {
  claim result.value() == primes_of(factors)

  var total = one
  for factor in factors { total = total.mul(factor.prime) }

  total
}

// Returns the product of the primes, and the product of what their exponents add to that. It gives
// up as soon as either is sure to be above `limit`, since a hostile list of factors could otherwise
// take hours, or fill the memory.
fn primes_and_repeats(factors: [Factor], limit: Nat) -> (Nat, Nat)? {
  proved require are_above_one(factors)
  claim if result is some(totals) {
    totals.0.value() == primes_of(factors) and totals.1.value() == repeats_of(factors)
  } else {
    primes_of(factors) > limit.value() or repeats_of(factors) > limit.value()
  }

  var primes = one, repeats = one
  for at, factor in factors {
    invariant primes.value() == primes_of(factors[..at])
    invariant repeats.value() == repeats_of(factors[..at])

    proof products_only_grow(factors, at + 1)
    extra = factor.exponent - 1
    proof long_power_is_larger(factor.prime, extra, limit)
    if i128(extra) * (factor.prime.bit_length() - 1) > limit.bit_length() { return none }
    primes = primes.mul(factor.prime)
    repeats = repeats.mul(factor.prime.pow(extra))
    if is_less(limit, primes) or is_less(limit, repeats) { return none }
  }

  (primes, repeats)
}

// Returns the first prime q for which witness^((number-1)/q) - 1 shares a divisor with the number.
// `raised` is the witness raised to `number - 1` over all of these primes. Each half of them gets
// the power that leaves out only its own, so k primes cost log k long powers, and not k.
fn first_unsettled(raised: Nat, factors: [Factor], number: Nat, origin: ProofOnly<Power>) -> Nat? {
  proved require are_above_one(factors), number.value() > 1, origin.base >= 0, origin.exponent >= 0
  proved require raised.value() == power(origin.base, origin.exponent) % number.value()
  proved require origin.exponent * primes_of(factors) == number.value() - 1
  claim (result is none)
    == every factor in factors { settles(origin.base, factor.prime.value(), number.value()) }
  claim if result is some(prime) {
    not settles(origin.base, prime.value(), number.value())
      and any factor in factors { factor.prime == prime }
  }

  if factors.is_empty() { return none }
  if factors.size == 1 {
    prove primes_of(factors) == factors[0].prime.value()
    proof number_theory.multiple_has_no_remainder(factors[0].prime.value(), origin.exponent)
    less_one = raised.add(minus(number, one))  // Adding `number` keeps it from going below 0.
    return if is_one(common_divisor(less_one, number)) { none } else { factors[0].prime }
  }

  left = factors[..factors.size / 2]
  right = factors[factors.size / 2..]
  proof halves_share_the_primes(factors, factors.size / 2, origin, number.value())
  for_left = power_mod(raised, prime_product(right), number)
  if first_unsettled(for_left, left, number, proof_only(origin.raised_to(right))) is some(prime) {
    return prime
  }

  for_right = power_mod(raised, prime_product(left), number)
  first_unsettled(for_right, right, number, proof_only(origin.raised_to(left)))
}

pub fn find_flaw(step: Step) -> Flaw? {
  require step.factors.all(factor => is_less(one, factor.prime))

  // It accepts exactly the steps that meet the theorem's conditions, and never one for a composite.
  claim (result is none) == meets_conditions(step)
  claim if result is none and has_prime_factors(step) { is_prime(step.number.value()) }

  // It never blames a step for something that's right.
  claim if result is some(flaw) { has_flaw(step, flaw) }

  proof product_splits(step.factors)
  prove if meets_conditions(step) and has_prime_factors(step) { is_prime(step.number.value()) } by {
    pocklington_theorem(step)
  }

  if not is_less(one, step.number) { return :below_two }
  (primes, repeats) = primes_and_repeats(step.factors, step.number) else return :wrong_product
  factored = primes.mul(repeats)
  if not is_same(factored.mul(step.rest).add(one), step.number) { return :wrong_product }
  if not is_enough(factored, step.number) { return :too_little_factored }

  exponent = repeats.mul(step.rest)
  raised = power_mod(step.witness, exponent, step.number)
  spec origin = Power { base: step.witness.value(), exponent: exponent.value() }
  prove origin.exponent * primes.value() == step.number.value() - 1
  proof number_theory.power_of_reduced_power(
    origin.base,
    origin.exponent,
    primes.value(),
    step.number.value(),
  )
  if not is_one(power_mod(raised, primes, step.number)) { return :power_is_not_one }
  :shares_a_divisor(try first_unsettled(raised, step.factors, step.number, proof_only(origin)))
}
