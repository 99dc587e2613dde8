// The proof of Pocklington's theorem, and what ties the checker's arithmetic to it.
part of pocklington

// The checker's arithmetic

spec data Power { base: Int, exponent: Int }

spec fn Power.raised_to(self, factors: [Factor]) -> Power {
  Power { base: @base, exponent: @exponent * primes_of(factors) }
}

spec fn are_above_one(factors: [Factor]) -> Bool {
  every factor in factors { factor.prime.value() > 1 }
}

spec fn primes_of(factors: [Factor]) -> Int {
  claim result >= 0

  last = factors.last() else return 1
  primes_of(factors[..factors.size - 1]) * last.prime.value()
}

spec fn repeats_of(factors: [Factor]) -> Int {
  last = factors.last() else return 1
  repeats_of(factors[..factors.size - 1]) * power(last.prime.value(), last.exponent - 1)
}

proof fn product_splits(factors: [Factor]) {
  require are_above_one(factors)
  claim product(factors) == primes_of(factors) * repeats_of(factors)
  claim primes_of(factors) >= 1 and repeats_of(factors) >= 1
  decreases factors.size

  if factors.last() is some(last) {
    others = factors[..factors.size - 1]
    product_splits(others)
  }
}

proof fn products_only_grow(factors: [Factor], count: Int) {
  require are_above_one(factors), 1 <= count <= factors.size
  claim primes_of(factors) >= primes_of(factors[..count])
  claim repeats_of(factors) >= repeats_of(factors[..count])
  claim repeats_of(factors[..count])
    >= power(factors[count - 1].prime.value(), factors[count - 1].exponent - 1)
  decreases factors.size

  if count < factors.size { products_only_grow(factors[..factors.size - 1], count) }
}

proof fn power_has_enough_bits(q: Int, bits: Int, repeats: Int) {
  require bits >= 0, repeats >= 0, power(2, bits) <= q
  claim power(2, repeats * bits) <= power(q, repeats)
  decreases repeats

  if repeats > 0 {
    power_has_enough_bits(q, bits, repeats - 1)
    big.exponents_add(2, bits, (repeats - 1) * bits)
  }
}

proof fn long_power_is_larger(q: Nat, repeats: Int, limit: Nat) {
  require q.value() > 1, repeats >= 0
  claim if repeats * (q.bit_length() - 1) > limit.bit_length() {
    power(q.value(), repeats) > limit.value()
  }

  if repeats * (q.bit_length() - 1) > limit.bit_length() {
    power_has_enough_bits(q.value(), q.bit_length() - 1, repeats)
    big.power_of_two_is_monotonic(limit.bit_length(), repeats * (q.bit_length() - 1))
  }
}

proof fn primes_split(factors: [Factor], at: Int) {
  require 0 <= at <= factors.size
  claim primes_of(factors) == primes_of(factors[..at]) * primes_of(factors[at..])
  decreases factors.size

  if at < factors.size {
    others = factors[..factors.size - 1]
    primes_split(others, at)
  }
}

proof fn powers_compose(side: Side, a: Int, j: Int, k: Int, n: Int) {
  require a >= 0, j >= 0, k >= 0, n > 0
  claim reduced_power(side, reduced_power(side, a, j, n), k, n) == reduced_power(side, a, j * k, n)

  number_theory.power_of_reduced_power(a, j, k, n)
}

proof fn halves_share_the_primes(side: Side, factors: [Factor], at: Int, origin: Power, n: Int) {
  require 0 <= at <= factors.size, origin.base >= 0, origin.exponent >= 0, n > 1
  require origin.exponent * primes_of(factors) == beside(side, n)

  spec raised = reduced_power(side, origin.base, origin.exponent, n)
  claim origin.raised_to(factors[at..]).exponent * primes_of(factors[..at]) == beside(side, n)
  claim origin.raised_to(factors[..at]).exponent * primes_of(factors[at..]) == beside(side, n)
  claim reduced_power(side, raised, primes_of(factors[..at]), n)
    == reduced_power(side, origin.base, origin.exponent * primes_of(factors[..at]), n)
  claim reduced_power(side, raised, primes_of(factors[at..]), n)
    == reduced_power(side, origin.base, origin.exponent * primes_of(factors[at..]), n)

  primes_split(factors, at)
  powers_compose(side, origin.base, origin.exponent, primes_of(factors[..at]), n)
  powers_compose(side, origin.base, origin.exponent, primes_of(factors[at..]), n)
}

// The theorem

// If q is a prime that doesn't divide k, then taking q's out of a multiple of k leaves one.
proof fn cancel_prime_power(q: Int, exponent: Int, rest: Int, k: Int) {
  require is_prime(q), exponent >= 0, rest >= 0, k > 0, k % q != 0
  require power(q, exponent) * rest % k == 0
  claim rest % k == 0
  decreases exponent

  if exponent > 0 {
    smaller = power(q, exponent - 1) * rest
    times = q * smaller / k
    number_theory.euclid(q, times, k)
    big.multiply_both_sides(k, times, q * (times / q))
    cancel_prime_power(q, exponent - 1, rest, k)
  }
}

proof fn cancel_factors(factors: [Factor], rest: Int, k: Int) {
  require rest >= 0, k > 0, product(factors) * rest % k == 0
  require every factor in factors {
    is_prime(factor.prime.value()) and k % factor.prime.value() != 0
  }

  claim rest % k == 0
  decreases factors.size

  if factors.last() is some(last) {
    others = factors[..factors.size - 1]
    part = power(last.prime.value(), last.exponent)
    cancel_factors(others, part * rest, k)
    cancel_prime_power(last.prime.value(), last.exponent, rest, k)
  }
}

// A witness that settles q can't reach 1, modulo a divisor p of n, in a period that fits into n - 1
// a multiple of q times.
proof fn period_keeps_prime(a: Int, q: Int, n: Int, p: Int, period: Int, times: Int) {
  require a >= 0, q > 1, n > 1, p > 1, n % p == 0, settles(:minus, a, q, n)
  require period > 0, times > 0, period * times == n - 1, power(a, period) % p == 1
  claim times % q != 0

  if times % q == 0 {
    exponent = period * (times / q)
    number_theory.multiple_has_no_remainder(q, exponent)
    number_theory.power_stays_one(a, period, times / q, p)
    number_theory.remainder_of_remainder(power(a, exponent), n, p)
    x = power(a, exponent) % n
    number_theory.remainder_of_sum(x - 1, n, p)
    number_theory.divides_gcd(p, x + n - 1, n)
  }
}

proof fn prime_divisor_is_large(step: Step, p: Int) {
  require has_prime_factors(step), meets_conditions(step), is_prime(p), step.number.value() % p == 0
  claim p > product(step.factors)

  n = step.number.value()
  a = step.witness.value()
  rest = step.rest.value()
  number_theory.remainder_of_remainder(power(a, n - 1), n, p)
  if a % p == 0 { number_theory.divides_multiple(p, a, power(a, n - 2)) }
  number_theory.fermat(a, p)

  // The witness returns to 1 in a period that divides both n - 1 and p - 1.
  period = gcd(n - 1, p - 1)
  number_theory.common_period(a, n - 1, p - 1, p)
  number_theory.divides_gcd(period, n - 1, p - 1)
  prove period <= p - 1  // It divides p - 1.
  times = (n - 1) / period
  prove period * times == n - 1

  // None of the factors divides `times`, so they're all in the period.
  prove every factor in step.factors { times % factor.prime.value() != 0 } by {
    period_keeps_prime(a, factor.prime.value(), n, p, period, times)
  }

  cancel_factors(step.factors, rest, times)
  prove times <= rest  // It divides the rest.

  // So the factors fit in the period, which is below p.
  prove period >= product(step.factors)
}

proof fn divisor_is_large(step: Step, d: Int) {
  require has_prime_factors(step), meets_conditions(step), d > 1, step.number.value() % d == 0
  claim d > product(step.factors)
  decreases d

  if is_prime(d) {
    prime_divisor_is_large(step, d)
  } else {
    prove every smaller in 2..d {
      if d % smaller == 0 { d > product(step.factors) }
    } by {
      divisor_is_large(step, smaller)
    }
  }
}

proof fn has_no_divisor(step: Step, d: Int) {
  require has_prime_factors(step), meets_conditions(step), 1 < d < step.number.value()
  claim step.number.value() % d != 0

  n = step.number.value()
  if n % d == 0 {
    divisor_is_large(step, d)
    divisor_is_large(step, n / d)

    // Two divisors that large would multiply to more than n.
    prove (product(step.factors) + 1) * (product(step.factors) + 1) <= n / d * d
  }
}

proof fn pocklington_theorem(step: Step) {
  require has_prime_factors(step), meets_conditions(step)
  claim is_prime(step.number.value())
  prove every d in 2..step.number.value() { step.number.value() % d != 0 } by {
    has_no_divisor(step, d)
  }
}
