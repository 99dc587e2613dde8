import big { Nat }
import ./certificate

pub fn nat(digits: Str) -> Nat { certificate.parse_number(digits) else panic("not a number") }

pub fn small(number: Int) -> Nat { Nat.from_u64(u64(number)) }

pub fn is_prime_by_division(number: Int) -> Bool {
  for divisor in 2..=number.isqrt() {
    if number % divisor == 0 { return false }
  }

  number >= 2
}

// V(index) modulo `modulus`, one term at a time.
pub fn plain_lucas(a: Int, index: Int, modulus: Int) -> Int {
  var current = 2 % modulus, next = a % modulus
  for _ in 0..index {
    (current, next) = (next, (a * next - current).floor_mod(modulus))
  }

  current
}
