import big { Nat }
import ./certificate

pub fn nat(digits: Str) -> Nat { certificate.parse_number(digits) else panic("not a number") }

pub fn small(number: Int) -> Nat { Nat.from_u64(u64(number)) }

pub fn is_prime_by_division(number: Int) -> Bool {
  for divisor in 2..=number.isqrt() {
    if number % divisor == 0 { return false }
  }

  number >= 2
}
