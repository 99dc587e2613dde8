// Small helpers for big numbers, which the checker and the search share.
import big { Nat }
import ./number_theory

pub const one = Nat.from_u64(1)
pub const two = Nat.from_u64(2)

pub fn is_less(a: Nat, b: Nat) -> Bool { a.compare(b) < 0 }

pub fn is_same(a: Nat, b: Nat) -> Bool { a.compare(b) == 0 }

pub fn is_one(a: Nat) -> Bool { is_same(a, one) }

pub fn difference(a: Nat, b: Nat) -> Nat {
  a.checked_sub(b) else panic("the difference is negative")
}

pub fn quotient(a: Nat, b: Nat) -> Nat { a.div_rem(b)?.quotient else panic("division by zero") }

pub fn remainder(a: Nat, b: Nat) -> Nat { a.div_rem(b)?.remainder else panic("division by zero") }

pub fn power_mod(base: Nat, exponent: Nat, modulus: Nat) -> Nat {
  require not modulus.is_zero()

  big.pow_mod(base, exponent, modulus) else panic("the numbers take terabytes")
}

// Euclid's algorithm. `Nat.gcd` is faster, but its result isn't proved, so the checker uses this.
pub fn common_divisor(a: Nat, b: Nat) -> Nat {
  claim result.value() == number_theory.gcd(a.value(), b.value())

  var larger = a, smaller = b
  while not smaller.is_zero() {
    decreases smaller.value()

    (larger, smaller) = (smaller, remainder(larger, smaller))
  }

  larger
}

test "common_divisor agrees with the library" (a: Nat, b: Nat, shared: Nat) {
  expect common_divisor(a.mul(shared), b.mul(shared)) == a.gcd(b).mul(shared)
}
