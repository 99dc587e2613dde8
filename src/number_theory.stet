// What "prime" means, and the theorems that the checker relies on. None of this is ever run.
import big { power }

pub spec fn is_prime(n: Int) -> Bool {
  n >= 2 and every d in 2..n { n % d != 0 }
}

pub spec fn is_composite(n: Int) -> Bool { n >= 2 and not is_prime(n) }

// Euclid's algorithm.
pub spec fn gcd(a: Int, b: Int) -> Int {
  decreases b

  if b <= 0 { a } else { gcd(b, a % b) }
}

// Divisors

pub proof fn multiple_has_no_remainder(d: Int, k: Int) {
  require d > 0, k >= 0
  claim d * k % d == 0 and d * k / d == k
}

pub proof fn divides_multiple(d: Int, a: Int, k: Int) {
  require d > 0, a >= 0, k >= 0, a % d == 0
  claim a * k % d == 0
}

// Reducing modulo a multiple of `d` doesn't change the remainder modulo `d`.
pub proof fn remainder_of_remainder(a: Int, n: Int, d: Int) {
  require a >= 0, n > 0, d > 0, n % d == 0
  claim a % n % d == a % d
}

pub proof fn divides_gcd(d: Int, a: Int, b: Int) {
  require d > 0, a >= 0, b >= 0
  claim gcd(a, b) >= 0
  claim (gcd(a, b) % d == 0) == (a % d == 0 and b % d == 0)
  decreases b

  if b > 0 { divides_gcd(d, b, a % b) }
}

// Divisors come in pairs, and one of each pair is no more than the square root.
proof fn has_no_large_divisor(n: Int, end: Int, d: Int) {
  require 2 <= end <= d < n, end * end > n, every tried in 2..end { n % tried != 0 }
  claim n % d != 0

  if n % d == 0 {
    other = n / d
    prove 2 <= other < end  // So it was tried.
    prove n % other != 0
  }
}

pub proof fn trial_division_is_enough(n: Int, end: Int) {
  require n >= 2, end >= 2, end * end > n, every d in 2..end { n % d != 0 }
  claim is_prime(n)
  prove every d in end..n { n % d != 0 } by { has_no_large_divisor(n, end, d) }
}

// Euclid's lemma: a prime that divides a product divides one of the two factors.
pub proof fn euclid(p: Int, a: Int, b: Int) {
  require is_prime(p), a >= 0, b >= 0, a * b % p == 0, b % p != 0
  claim a % p == 0
  decreases b

  if b > p { euclid(p, a, b % p) } else if b > 1 { euclid(p, a, p % b) }
}

// Modulo a prime, only 1 and -1 have the square 1.
pub proof fn square_roots_of_one(x: Int, p: Int) {
  require 0 <= x < p
  claim if is_prime(p) and x * x % p == 1 { x == 1 or x == p - 1 }

  if is_prime(p) and x * x % p == 1 and 1 < x < p - 1 { euclid(p, x - 1, x + 1) }
}

// Fermat's little theorem, by the binomial theorem

pub spec fn choose(n: Int, k: Int) -> Int {
  claim result >= 0
  claim k <= n or k <= 0 or result == 0
  claim k != n or n < 0 or result == 1
  decreases n

  if k < 0 {
    0
  } else if k == 0 {
    1
  } else if n <= 0 {
    0
  } else {
    choose(n - 1, k - 1) + choose(n - 1, k)
  }
}

proof fn choose_absorbs(n: Int, k: Int) {
  require n >= 1, k >= 1
  claim k * choose(n, k) == n * choose(n - 1, k - 1)
  decreases n

  if n > 1 {
    choose_absorbs(n - 1, k)
    if k > 1 { choose_absorbs(n - 1, k - 1) }
  }
}

// The first terms of the expansion of (1 + a)^n.
spec fn expansion(a: Int, n: Int, terms: Int) -> Int {
  decreases terms

  if terms <= 0 {
    0
  } else {
    expansion(a, n, terms - 1) + choose(n, terms - 1) * power(a, terms - 1)
  }
}

proof fn expansion_step(a: Int, n: Int, terms: Int) {
  require n >= 1, terms >= 1
  claim expansion(a, n, terms) == expansion(a, n - 1, terms) + a * expansion(a, n - 1, terms - 1)
  decreases terms

  if terms > 1 {
    k = terms - 1
    expansion_step(a, n, k)
  }
}

proof fn binomial_theorem(a: Int, n: Int) {
  require n >= 0
  claim expansion(a, n, n + 1) == power(a + 1, n)
  decreases n

  if n > 0 {
    binomial_theorem(a, n - 1)
    expansion_step(a, n, n + 1)
  }
}

// A prime divides every coefficient but the first and the last.
pub proof fn prime_divides_choose(p: Int, k: Int) {
  require is_prime(p), 0 < k < p
  claim choose(p, k) % p == 0

  choose_absorbs(p, k)
  euclid(p, choose(p, k), k)
}

proof fn middle_terms_vanish(a: Int, p: Int, terms: Int) {
  require is_prime(p), a >= 0, 1 <= terms <= p
  claim expansion(a, p, terms) >= 0 and expansion(a, p, terms) % p == 1
  decreases terms

  if terms > 1 {
    k = terms - 1
    middle_terms_vanish(a, p, k)
    prime_divides_choose(p, k)
    divides_multiple(p, choose(p, k), power(a, k))
    remainder_of_sum(expansion(a, p, k), choose(p, k) * power(a, k), p)
  }
}

pub proof fn remainder_of_sum(a: Int, b: Int, m: Int) {
  require a >= 0, b >= 0, m > 0
  claim (a + b) % m == (a % m + b % m) % m
}

pub proof fn prime_power_keeps_remainder(a: Int, p: Int) {
  require is_prime(p), a >= 0
  claim power(a, p) % p == a % p
  decreases a

  if a > 0 {
    prime_power_keeps_remainder(a - 1, p)
    binomial_theorem(a - 1, p)
    middle_terms_vanish(a - 1, p, p)
  }
}

pub proof fn fermat(a: Int, p: Int) {
  require is_prime(p), a >= 0, a % p != 0
  claim power(a, p - 1) % p == 1

  prime_power_keeps_remainder(a, p)
  x = power(a, p - 1)
  euclid(p, x - 1, a)
}

// Powers

pub proof fn power_of_reduced_power(a: Int, j: Int, k: Int, m: Int) {
  require a >= 0, j >= 0, k >= 0, m > 0
  claim power(power(a, j) % m, k) % m == power(a, j * k) % m
  decreases k

  if k > 0 {
    power_of_reduced_power(a, j, k - 1, m)
    big.exponents_add(a, j, j * (k - 1))
  }
}

pub proof fn remainder_of_product(a: Int, b: Int, m: Int) {
  require a >= 0, b >= 0, m > 0
  claim a * b % m == (a % m) * (b % m) % m
}

pub proof fn power_stays_one(a: Int, j: Int, k: Int, m: Int) {
  require a >= 0, j >= 0, k >= 0, m > 1, power(a, j) % m == 1
  claim power(a, j * k) % m == 1

  power_of_reduced_power(a, j, k, m)
  prove power(1, k) == 1
}

// If two exponents both take `a` to 1, so does their greatest common divisor.
pub proof fn common_period(a: Int, j: Int, k: Int, m: Int) {
  require a >= 0, j > 0, k >= 0, m > 1, power(a, j) % m == 1, power(a, k) % m == 1
  claim gcd(j, k) > 0 and power(a, gcd(j, k)) % m == 1
  decreases k

  if k > 0 {
    power_stays_one(a, k, j / k, m)
    big.exponents_add(a, k * (j / k), j % k)
    remainder_of_product(power(a, k * (j / k)), power(a, j % k), m)
    common_period(a, k, j % k, m)
  }
}
