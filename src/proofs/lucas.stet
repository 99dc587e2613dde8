// What the Lucas sequence has in common with powers. It's all in whole numbers, with no x.
part of lucas

// Congruences

pub proof fn congruent_means_same_reduced(x: Int, y: Int, m: Int) {
  require m > 0
  claim is_congruent(x, y, m) == (x.floor_mod(m) == y.floor_mod(m))
}

// Working out a term

proof fn product_of_terms(a: Int, j: Int, k: Int) {
  require 0 <= k <= j
  claim term(a, j) * term(a, k) == term(a, j + k) + term(a, j - k)
  decreases k

  if k > 1 {
    product_of_terms(a, j, k - 1)
    product_of_terms(a, j, k - 2)
  }
}

proof fn reduced_sum(a: Int, j: Int, k: Int, m: Int) {
  require 0 <= k <= j, m > 0
  claim reduced(a, j + k, m)
    == (reduced(a, k, m) * reduced(a, j, m) - reduced(a, j - k, m)).floor_mod(m)

  product_of_terms(a, j, k)
}

proof fn one_more_bit(index: Int, bit: Int) {
  require index >= 0, bit >= 0
  claim index / power(2, bit) == 2 * (index / power(2, bit + 1)) + index / power(2, bit) % 2
}

// Term k of the sequence that begins 2, V(j) is V(jk), as (x^j)^k is x^(jk).
pub proof fn terms_compose(a: Int, j: Int, k: Int, m: Int) {
  require j >= 0, k >= 0, m > 0
  claim reduced(reduced(a, j, m), k, m) == reduced(a, j * k, m)
  decreases k

  if k > 1 {
    terms_compose(a, j, 1, m)
    terms_compose(a, j, k - 1, m)
    terms_compose(a, j, k - 2, m)
    reduced_sum(reduced(a, j, m), k - 1, 1, m)
    reduced_sum(a, j * (k - 1), j, m)
  }
}

// Periods modulo a prime

// An identity between V(j), V(k) and V(j+k). It's plain if j or k is 0, and Euclid's algorithm
// leads there.
proof fn three_terms(a: Int, j: Int, k: Int) {
  require j >= 0, k >= 0

  spec x = term(a, j)
  spec y = term(a, k)
  spec z = term(a, j + k)
  claim x * x + y * y + z * z == x * y * z + 4

  decreases j + k

  if 0 < k <= j {
    three_terms(a, j - k, k)
    product_of_terms(a, j, k)
  } else if 0 < j < k {
    three_terms(a, j, k - j)
    product_of_terms(a, k, j)
  }
}

// Euclid's lemma, for numbers of either sign.
proof fn divides_a_factor(p: Int, x: Int, y: Int, times: Int) {
  require is_prime(p), x * y == times * p
  claim x % p == 0 or y % p == 0

  if y.abs() % p != 0 { number_theory.euclid(p, x.abs(), y.abs()) }
}

// Modulo a prime, the sequence starts again once it's back at 2.
proof fn repeats_after(a: Int, period: Int, k: Int, p: Int) {
  require is_prime(p), period >= 0, k >= 0, is_congruent(term(a, period), 2, p)
  claim is_congruent(term(a, k + period), term(a, k), p)

  // With 2 as one of the three terms, their identity says that the prime divides the gap's square.
  three_terms(a, k, period)
  gap = term(a, k + period) - term(a, k)
  divides_a_factor(
    p,
    gap,
    gap,
    (term(a, period) - 2) / p * (term(a, k) * term(a, k + period) - term(a, period) - 2),
  )
}

pub proof fn term_stays_two(a: Int, j: Int, k: Int, p: Int) {
  require is_prime(p), j >= 0, k >= 0, is_congruent(term(a, j), 2, p)
  claim is_congruent(term(a, j * k), 2, p)
  decreases k

  if k > 0 {
    term_stays_two(a, j, k - 1, p)
    repeats_after(a, j, j * (k - 1), p)
  }
}

// If two terms are both 2, so is the one at their indexes' greatest common divisor.
pub proof fn common_period(a: Int, j: Int, k: Int, p: Int) {
  require is_prime(p), j > 0, k >= 0, is_congruent(term(a, j), 2, p), is_congruent(term(a, k), 2, p)
  claim gcd(j, k) > 0 and is_congruent(term(a, gcd(j, k)), 2, p)
  decreases k

  if k > 0 {
    term_stays_two(a, k, j / k, p)
    repeats_after(a, k * (j / k), j % k, p)
    common_period(a, k, j % k, p)
  }
}

// Fermat's little theorem for the sequence

// x^k + x^-k, for k of either sign.
spec fn mirrored(a: Int, k: Int) -> Int {
  if k < 0 { term(a, -k) } else { term(a, k) }
}

proof fn mirrored_recurrence(a: Int, k: Int) {
  claim a * mirrored(a, k) == mirrored(a, k + 1) + mirrored(a, k - 1)
}

// The first terms of the expansion of (x + 1/x)^n, each with its mirror image.
spec fn expansion(a: Int, n: Int, terms: Int) -> Int {
  decreases terms

  if terms <= 0 { return 0 }
  k = terms - 1
  expansion(a, n, k) + choose(n, k) * mirrored(a, n - 2 * k)
}

proof fn expansion_step(a: Int, n: Int, terms: Int) {
  require n >= 1, terms >= 0
  claim a * expansion(a, n - 1, terms)
    == expansion(a, n, terms) + choose(n - 1, terms - 1) * mirrored(a, n - 2 * terms)
  decreases terms

  if terms > 0 {
    k = terms - 1
    expansion_step(a, n, k)
    mirrored_recurrence(a, n - 1 - 2 * k)
  }
}

proof fn binomial_theorem(a: Int, n: Int) {
  require n >= 0
  claim expansion(a, n, n + 1) == 2 * power(a, n)
  decreases n

  if n > 0 {
    binomial_theorem(a, n - 1)
    expansion_step(a, n, n + 1)
  }
}

proof fn middle_terms_vanish(a: Int, p: Int, terms: Int) {
  require is_prime(p), 1 <= terms <= p
  claim is_congruent(expansion(a, p, terms), term(a, p), p)
  decreases terms

  if terms > 1 {
    k = terms - 1
    middle_terms_vanish(a, p, k)
    number_theory.prime_divides_choose(p, k)
  }
}

proof fn prime_term_keeps_remainder(a: Int, p: Int) {
  require is_prime(p), a >= 0
  claim is_congruent(term(a, p), a, p)

  number_theory.prime_power_keeps_remainder(a, p)
  prove is_congruent(power(a, p), a, p)
  if p > 2 {
    binomial_theorem(a, p)
    middle_terms_vanish(a, p, p)
    prove expansion(a, p, p + 1) == expansion(a, p, p) + term(a, p)
    divides_a_factor(p, 2, term(a, p) - power(a, p), -((expansion(a, p, p) - term(a, p)) / p))
  }

  big.congruence_is_transitive(term(a, p), power(a, p), a, p)
}

pub proof fn fermat(a: Int, p: Int) {
  require is_prime(p), a >= 0
  claim is_congruent(term(a, p - 1), 2, p) or is_congruent(term(a, p + 1), 2, p)

  prime_term_keeps_remainder(a, p)
  three_terms(a, p - 1, 1)
  gap = term(a, p) - a

  // The prime divides the right side, and so one of the factors on the left.
  prove (term(a, p - 1) - 2) * (term(a, p + 1) - 2) == gap * gap
  divides_a_factor(p, term(a, p - 1) - 2, term(a, p + 1) - 2, gap / p * gap)
}
