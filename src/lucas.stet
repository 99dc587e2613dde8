// The Lucas sequence V, which a plus-step uses in place of powers. If x + 1/x is a, then its term k
// is x^k + x^-k.
part proofs/lucas

import big { Nat, is_congruent, power }
import ./arithmetic { difference, remainder, two }
import ./number_theory { choose, gcd, is_prime }

// V(k), for the sequence that begins 2, a.
pub spec fn term(a: Int, k: Int) -> Int {
  decreases k

  if k <= 0 { 2 } else if k == 1 { a } else { a * term(a, k - 1) - term(a, k - 2) }
}

// V(k) modulo m. A term can be negative, but this can't.
pub spec fn reduced(a: Int, k: Int, m: Int) -> Int {
  opaque

  require m > 0
  claim 0 <= result < m

  term(a, k).floor_mod(m)
}

// Returns a * b - c, modulo `modulus`.
fn product_less(a: Nat, b: Nat, c: Nat, modulus: Nat) -> Nat {
  proved require c.value() < modulus.value()
  claim result.value() == (a.value() * b.value() - c.value()).floor_mod(modulus.value())

  remainder(a.mul(b).add(difference(modulus, c)), modulus)
}

// Returns V(index) modulo `modulus`, with two multiplications for each bit of the index. It keeps
// V(k) and V(k+1), where k is the bits so far, as V(2k) = V(k)^2 - 2 and V(2k+1) = V(k) V(k+1) - a.
pub fn term_mod(a: Nat, index: Nat, modulus: Nat) -> Nat {
  proved require modulus.value() > 1
  claim result.value() == reduced(a.value(), index.value(), modulus.value())

  zeroth = remainder(two, modulus)
  first = remainder(a, modulus)
  prove zeroth.value() == reduced(a.value(), 0, modulus.value())
  prove first.value() == reduced(a.value(), 1, modulus.value())
  var low = zeroth, high = first
  spec var k = 0
  for bit in reverse 0..index.bit_length() {
    invariant k == index.value() / power(2, bit) and k >= 0
    invariant low.value() == reduced(a.value(), k, modulus.value())
    invariant high.value() == reduced(a.value(), k + 1, modulus.value())

    proof reduced_sum(a.value(), k, k, modulus.value())
    proof reduced_sum(a.value(), k + 1, k, modulus.value())
    proof reduced_sum(a.value(), k + 1, k + 1, modulus.value())
    proof one_more_bit(index.value(), bit)
    spec k = 2 * k + index.value() / power(2, bit) % 2

    middle = product_less(low, high, first, modulus)
    if index.has_bit(bit) {
      (low, high) = (middle, product_less(high, high, zeroth, modulus))
    } else {
      (low, high) = (product_less(low, low, zeroth, modulus), middle)
    }
  }

  low
}
