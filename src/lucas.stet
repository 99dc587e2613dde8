// The Lucas sequence V, which a plus-step uses in place of powers. If x + 1/x is a, then its term k
// is x^k + x^-k.
import big { Nat, power }
import ./arithmetic { minus, remainder, two }

// V(k), for the sequence that begins 2, a.
pub spec fn term(a: Int, k: Int) -> Int {
  decreases k

  if k <= 0 { 2 } else if k == 1 { a } else { a * term(a, k - 1) - term(a, k - 2) }
}

// Returns a * b - c, modulo `modulus`.
fn product_less(a: Nat, b: Nat, c: Nat, modulus: Nat) -> Nat {
  remainder(a.mul(b).add(minus(modulus, c)), modulus)
}

// Returns V(index) modulo `modulus`, with two multiplications for each bit of the index. It keeps
// V(k) and V(k+1), where k is the bits so far, as V(2k) = V(k)^2 - 2 and V(2k+1) = V(k) V(k+1) - a.
pub fn term_mod(a: Nat, index: Nat, modulus: Nat) -> Nat {
  proved require modulus.value() > 1
  claim result.value() == term(a.value(), index.value()).floor_mod(modulus.value())

  first = remainder(a, modulus)
  var low = remainder(two, modulus), high = first
  for bit in reverse 0..index.bit_length() {
    middle = product_less(low, high, first, modulus)
    if index.has_bit(bit) {
      (low, high) = (middle, product_less(high, high, two, modulus))
    } else {
      (low, high) = (product_less(low, low, two, modulus), middle)
    }
  }

  low
}
