// Checks one step of a certificate, given that its factors are prime.
//
// Let n - 1 be F * rest, where F is the product of the factors. Suppose that a^(n-1) is 1 modulo n,
// and that a^((n-1)/q) - 1 has no divisor in common with n, for each prime q of F. Then every prime
// that divides n is above F. So if (F + 1)^2 > n, then n is prime.
import big { Nat }
import ./arithmetic { common_divisor, is_less, minus, one, power_mod }
import ./certificate { Factor, Step }

pub type Flaw =
  | wrong_product
  | too_little_factored
  | power_is_not_one
  | shares_a_divisor(Nat)  // It holds the prime that the witness fails for.

// Returns true if `factored`, as a part of `number - 1`, is enough to prove `number` prime.
pub fn is_enough(factored: Nat, number: Nat) -> Bool {
  least_divisor = factored.add(one)
  is_less(number, least_divisor.mul(least_divisor))
}

// Multiplies the primes, without their exponents.
fn prime_product(factors: [Factor]) -> Nat {
  var product = one
  for factor in factors { product = product.mul(factor.prime) }
  product
}

// Multiplies what `prime_product` leaves out. It gives up as soon as that's sure to be above
// `limit`, since a few bytes of a hostile exponent could otherwise fill the memory.
fn repeat_product(factors: [Factor], limit: Nat) -> Nat? {
  var product = one
  for factor in factors {
    repeats = factor.exponent - 1
    if i128(repeats) * (factor.prime.bit_length() - 1) > limit.bit_length() { return none }
    product = product.mul(factor.prime.pow(repeats))
    if is_less(limit, product) { return none }
  }

  product
}

// Returns the first prime q for which witness^((number-1)/q) - 1 shares a divisor with the number.
// `power` is the witness raised to `number - 1` over all of these primes. Each half of them gets
// the power that leaves out only its own, so k primes cost log k long powers, and not k.
fn first_unsettled(power: Nat, factors: [Factor], number: Nat) -> Nat? {
  if factors.is_empty() { return none }
  if factors.size == 1 {
    power_less_one = power.add(minus(number, one))  // Adding `number` keeps it from going below 0.
    return if common_divisor(power_less_one, number) == one { none } else { factors[0].prime }
  }

  left = factors[..factors.size / 2]
  right = factors[factors.size / 2..]
  first_unsettled(power_mod(power, prime_product(right), number), left, number)
    else first_unsettled(power_mod(power, prime_product(left), number), right, number)
}

pub fn find_flaw(step: Step) -> Flaw? {
  require step.factors.all(factor => is_less(one, factor.prime))

  repeats = repeat_product(step.factors, step.number) else return :wrong_product
  primes = prime_product(step.factors)
  factored = primes.mul(repeats)
  if factored.mul(step.rest).add(one) != step.number { return :wrong_product }
  if not is_enough(factored, step.number) { return :too_little_factored }

  // This also rules out the number 1, since every power is 0 modulo 1.
  power = power_mod(step.witness, repeats.mul(step.rest), step.number)
  if power_mod(power, primes, step.number) != one { return :power_is_not_one }
  :shares_a_divisor(try first_unsettled(power, step.factors, step.number))
}
