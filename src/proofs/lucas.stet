// What the Lucas sequence has in common with powers. It's all in whole numbers, with no x.
part of lucas

// Congruences

proof fn congruent_to_reduced(x: Int, m: Int) {
  require m > 0
  claim is_congruent(x.floor_mod(m), x, m)
}

pub proof fn congruent_means_same_reduced(x: Int, y: Int, m: Int) {
  require m > 0
  claim is_congruent(x, y, m) == (x.floor_mod(m) == y.floor_mod(m))

  congruent_to_reduced(x, m)
  congruent_to_reduced(y, m)
}

proof fn congruent_differences(x: Int, y: Int, u: Int, v: Int, m: Int) {
  require is_congruent(x, y, m), is_congruent(u, v, m)
  claim is_congruent(x - u, y - v, m)

  big.difference_is_multiple(x, y, m)
  big.difference_is_multiple(u, v, m)
  big.congruent_by_multiple(x - u, y - v, (x - y) / m - (u - v) / m, m)
}

proof fn reduce_operands(x: Int, y: Int, z: Int, m: Int) {
  require m > 0
  claim (x.floor_mod(m) * y.floor_mod(m) - z.floor_mod(m)).floor_mod(m) == (x * y - z).floor_mod(m)

  congruent_to_reduced(x, m)
  congruent_to_reduced(y, m)
  congruent_to_reduced(z, m)
  big.congruent_products(x.floor_mod(m), x, y.floor_mod(m), y, m)
  congruent_differences(x.floor_mod(m) * y.floor_mod(m), x * y, z.floor_mod(m), z, m)
  congruent_means_same_reduced(x.floor_mod(m) * y.floor_mod(m) - z.floor_mod(m), x * y - z, m)
}

// Working out a term

proof fn product_of_terms(a: Int, j: Int, k: Int) {
  require 0 <= k <= j
  claim term(a, j) * term(a, k) == term(a, j + k) + term(a, j - k)
  decreases k

  if k > 1 {
    product_of_terms(a, j, k - 1)
    product_of_terms(a, j, k - 2)
    prove term(a, j + k) == a * term(a, j + k - 1) - term(a, j + k - 2)
    prove term(a, j - k + 2) == a * term(a, j - k + 1) - term(a, j - k)
    big.multiply_both_sides(term(a, j), term(a, k), a * term(a, k - 1) - term(a, k - 2))
    big.multiply_both_sides(a, term(a, j) * term(a, k - 1), term(a, j + k - 1) + term(a, j - k + 1))
  }
}

proof fn reduced_sum(a: Int, j: Int, k: Int, m: Int) {
  require 0 <= k <= j, m > 0
  claim reduced(a, j + k, m)
    == (reduced(a, k, m) * reduced(a, j, m) - reduced(a, j - k, m)).floor_mod(m)

  product_of_terms(a, j, k)
  reduce_operands(term(a, k), term(a, j), term(a, j - k), m)
}

proof fn one_more_bit(index: Int, bit: Int) {
  require index >= 0, bit >= 0
  claim index / power(2, bit) == 2 * (index / power(2, bit + 1)) + index / power(2, bit) % 2
}

// Term k of the sequence that begins 2, V(j) is V(jk), as (x^j)^k is x^(jk).
pub proof fn terms_compose(a: Int, j: Int, k: Int, m: Int) {
  require j >= 0, k >= 0, m > 0
  claim reduced(reduced(a, j, m), k, m) == reduced(a, j * k, m)
  decreases k

  if k > 1 {
    terms_compose(a, j, 1, m)
    terms_compose(a, j, k - 1, m)
    terms_compose(a, j, k - 2, m)
    reduced_sum(reduced(a, j, m), k - 1, 1, m)
    reduced_sum(a, j * (k - 1), j, m)
  }
}
