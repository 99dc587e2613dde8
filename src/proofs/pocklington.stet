// The proof of Pocklington's theorem for either side, and what ties the checker's arithmetic to it.
part of pocklington

// The checker's arithmetic

spec data Power { base: Int, exponent: Int }

spec fn Power.raised_to(self, factors: [Factor]) -> Power {
  Power { base: @base, exponent: @exponent * primes_of(factors) }
}

spec fn are_above_one(factors: [Factor]) -> Bool {
  every factor in factors { factor.prime.value() > 1 }
}

spec fn primes_of(factors: [Factor]) -> Int {
  claim result >= 0

  last = factors.last() else return 1
  primes_of(factors[..factors.size - 1]) * last.prime.value()
}

spec fn repeats_of(factors: [Factor]) -> Int {
  last = factors.last() else return 1
  repeats_of(factors[..factors.size - 1]) * power(last.prime.value(), last.exponent - 1)
}

proof fn product_splits(factors: [Factor]) {
  require are_above_one(factors)
  claim product(factors) == primes_of(factors) * repeats_of(factors)
  claim primes_of(factors) >= 1 and repeats_of(factors) >= 1
  decreases factors.size

  if factors.last() is some(last) {
    others = factors[..factors.size - 1]
    product_splits(others)
  }
}

proof fn products_only_grow(factors: [Factor], count: Int) {
  require are_above_one(factors), 1 <= count <= factors.size
  claim primes_of(factors) >= primes_of(factors[..count])
  claim repeats_of(factors) >= repeats_of(factors[..count])
  claim repeats_of(factors[..count])
    >= power(factors[count - 1].prime.value(), factors[count - 1].exponent - 1)
  decreases factors.size

  if count < factors.size { products_only_grow(factors[..factors.size - 1], count) }
}

proof fn power_has_enough_bits(q: Int, bits: Int, repeats: Int) {
  require bits >= 0, repeats >= 0, power(2, bits) <= q
  claim power(2, repeats * bits) <= power(q, repeats)
  decreases repeats

  if repeats > 0 {
    power_has_enough_bits(q, bits, repeats - 1)
    big.exponents_add(2, bits, (repeats - 1) * bits)
  }
}

proof fn long_power_is_larger(q: Nat, repeats: Int, limit: Nat) {
  require q.value() > 1, repeats >= 0
  claim if repeats * (q.bit_length() - 1) > limit.bit_length() {
    power(q.value(), repeats) > limit.value()
  }

  if repeats * (q.bit_length() - 1) > limit.bit_length() {
    power_has_enough_bits(q.value(), q.bit_length() - 1, repeats)
    big.power_of_two_is_monotonic(limit.bit_length(), repeats * (q.bit_length() - 1))
  }
}

proof fn primes_split(factors: [Factor], at: Int) {
  require 0 <= at <= factors.size
  claim primes_of(factors) == primes_of(factors[..at]) * primes_of(factors[at..])
  decreases factors.size

  if at < factors.size {
    others = factors[..factors.size - 1]
    primes_split(others, at)
  }
}

proof fn powers_compose(side: Side, a: Int, j: Int, k: Int, n: Int) {
  require a >= 0, j >= 0, k >= 0, n > 0
  claim reduced_power(side, reduced_power(side, a, j, n), k, n) == reduced_power(side, a, j * k, n)

  match side {
    :minus => number_theory.power_of_reduced_power(a, j, k, n)
    :plus => lucas.terms_compose(a, j, k, n)
  }
}

proof fn halves_share_the_primes(side: Side, factors: [Factor], at: Int, origin: Power, n: Int) {
  require 0 <= at <= factors.size, origin.base >= 0, origin.exponent >= 0, n > 1
  require origin.exponent * primes_of(factors) == beside(side, n)

  spec raised = reduced_power(side, origin.base, origin.exponent, n)
  claim origin.raised_to(factors[at..]).exponent * primes_of(factors[..at]) == beside(side, n)
  claim origin.raised_to(factors[..at]).exponent * primes_of(factors[at..]) == beside(side, n)
  claim reduced_power(side, raised, primes_of(factors[..at]), n)
    == reduced_power(side, origin.base, origin.exponent * primes_of(factors[..at]), n)
  claim reduced_power(side, raised, primes_of(factors[at..]), n)
    == reduced_power(side, origin.base, origin.exponent * primes_of(factors[at..]), n)

  primes_split(factors, at)
  powers_compose(side, origin.base, origin.exponent, primes_of(factors[..at]), n)
}

// What the theorem needs of either kind of power

// Says that a^k is 1, or that V(k) is 2, modulo m.
spec fn is_period(side: Side, a: Int, k: Int, m: Int) -> Bool {
  match side {
    :minus => m > 1 and power(a, k) % m == 1
    :plus => big.is_congruent(lucas.term(a, k), 2, m)
  }
}

// A power that's reduced modulo n still shows whether it's a period modulo a divisor of n.
proof fn period_shows_when_reduced(side: Side, a: Int, k: Int, n: Int, p: Int) {
  require a >= 0, k >= 0, n > 1, p > 1, n % p == 0

  spec x = reduced_power(side, a, k, n)
  claim is_period(side, a, k, p) == ((x + n - unit(side)) % p == 0)

  exact = if side is :minus { power(a, k) } else { lucas.term(a, k) }

  big.difference_is_multiple(x + n, exact, n)
  big.congruent_by_multiple(x + n, exact, (x + n - exact) / n * (n / p), p)
  lucas.congruent_means_same_reduced(x + n, exact, p)
  lucas.congruent_means_same_reduced(x + n, unit(side), p)
}

proof fn multiple_of_period(side: Side, a: Int, period: Int, times: Int, p: Int) {
  require a >= 0, period >= 0, times >= 0, is_prime(p), is_period(side, a, period, p)
  claim is_period(side, a, period * times, p)

  match side {
    :minus => number_theory.power_stays_one(a, period, times, p)
    :plus => lucas.term_stays_two(a, period, times, p)
  }
}

// The period that Fermat's theorem gives, modulo a prime.
spec fn fermat_period(side: Side, a: Int, p: Int) -> Int {
  if is_period(side, a, p - 1, p) { p - 1 } else { p + 1 }
}

// Any period has a divisor that's a period too, and is no more than p - 1 or p + 1.
proof fn shorten_period(side: Side, a: Int, long: Int, p: Int) {
  require a >= 0, long > 0, is_prime(p), is_period(side, a, long, p)

  spec short = gcd(long, fermat_period(side, a, p))
  claim 0 < short <= beside(side, p) and long % short == 0 and is_period(side, a, short, p)

  if side is :minus {
    if a % p == 0 { number_theory.divides_multiple(p, a, power(a, long - 1)) }
    number_theory.fermat(a, p)
    number_theory.common_period(a, long, p - 1, p)
  } else {
    lucas.fermat(a, p)
    lucas.common_period(a, long, fermat_period(side, a, p), p)
  }

  number_theory.divides_gcd(short, long, fermat_period(side, a, p))
  prove short <= fermat_period(side, a, p)  // It divides that.
}

// The theorem

// If q is a prime that doesn't divide k, then taking q's out of a multiple of k leaves one.
proof fn cancel_prime_power(q: Int, exponent: Int, rest: Int, k: Int) {
  require is_prime(q), exponent >= 0, rest >= 0, k > 0, k % q != 0
  require power(q, exponent) * rest % k == 0
  claim rest % k == 0
  decreases exponent

  if exponent > 0 {
    smaller = power(q, exponent - 1) * rest
    times = q * smaller / k
    number_theory.euclid(q, times, k)
    big.multiply_both_sides(k, times, q * (times / q))
    cancel_prime_power(q, exponent - 1, rest, k)
  }
}

proof fn cancel_factors(factors: [Factor], rest: Int, k: Int) {
  require rest >= 0, k > 0, product(factors) * rest % k == 0
  require every factor in factors {
    is_prime(factor.prime.value()) and k % factor.prime.value() != 0
  }

  claim rest % k == 0
  decreases factors.size

  if factors.last() is some(last) {
    others = factors[..factors.size - 1]
    part = power(last.prime.value(), last.exponent)
    cancel_factors(others, part * rest, k)
    cancel_prime_power(last.prime.value(), last.exponent, rest, k)
  }
}

// A witness that settles q can't have a period, modulo a prime p of n, that fits into n's neighbor
// a multiple of q times.
proof fn period_keeps_prime(side: Side, a: Int, q: Int, n: Int, p: Int, period: Int, times: Int) {
  require a >= 0, q > 1, n > 1, is_prime(p), n % p == 0, settles(side, a, q, n)
  require period > 0, times > 0, period * times == beside(side, n), is_period(side, a, period, p)
  claim times % q != 0

  if times % q == 0 {
    exponent = period * (times / q)
    multiple_of_period(side, a, period, times / q, p)
    period_shows_when_reduced(side, a, exponent, n, p)
    number_theory.divides_gcd(p, reduced_power(side, a, exponent, n) + n - unit(side), n)
  }
}

proof fn prime_divisor_is_large(step: Step, p: Int) {
  require has_prime_factors(step), meets_conditions(step), is_prime(p), step.number.value() % p == 0
  claim p >= least_divisor(step.side, product(step.factors))

  side = step.side
  n = step.number.value()
  a = step.witness.value()
  rest = step.rest.value()
  whole = beside(side, n)
  period_shows_when_reduced(side, a, whole, n, p)

  // The witness has a period that divides both n's neighbor and one of p's.
  period = gcd(whole, fermat_period(side, a, p))
  shorten_period(side, a, whole, p)
  times = whole / period
  prove period * times == whole

  // None of the factors divides `times`, so they're all in the period.
  prove every factor in step.factors { times % factor.prime.value() != 0 } by {
    period_keeps_prime(side, a, factor.prime.value(), n, p, period, times)
  }

  cancel_factors(step.factors, rest, times)
  prove times <= rest  // It divides the rest.

  // So the factors fit in the period, which is no more than p's neighbor.
  prove period >= product(step.factors)
}

proof fn divisor_is_large(step: Step, d: Int) {
  require has_prime_factors(step), meets_conditions(step), d > 1, step.number.value() % d == 0
  claim d >= least_divisor(step.side, product(step.factors))
  decreases d

  if is_prime(d) {
    prime_divisor_is_large(step, d)
  } else {
    prove every smaller in 2..d {
      if d % smaller == 0 { d >= least_divisor(step.side, product(step.factors)) }
    } by {
      divisor_is_large(step, smaller)
    }
  }
}

proof fn has_no_divisor(step: Step, d: Int) {
  require has_prime_factors(step), meets_conditions(step), 1 < d < step.number.value()
  claim step.number.value() % d != 0

  n = step.number.value()
  if n % d == 0 {
    divisor_is_large(step, d)
    divisor_is_large(step, n / d)
    least = least_divisor(step.side, product(step.factors))

    // Two divisors that large would multiply to more than n.
    prove least * least <= n / d * d
  }
}

proof fn pocklington_theorem(step: Step) {
  require has_prime_factors(step), meets_conditions(step)
  claim is_prime(step.number.value())
  prove every d in 2..step.number.value() { step.number.value() % d != 0 } by {
    has_no_divisor(step, d)
  }
}
