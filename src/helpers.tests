import big { Nat }
import ./arithmetic { difference, one }
import ./certificate

pub fn nat(digits: Str) -> Nat { certificate.parse_number(digits) else panic("not a number") }

pub fn small(number: Int) -> Nat { Nat.from_u64(u64(number)) }

pub fn is_prime_by_division(number: Int) -> Bool {
  for divisor in 2..=number.isqrt() {
    if number % divisor == 0 { return false }
  }

  number >= 2
}

// V(index) modulo `modulus`, one term at a time.
pub fn plain_lucas(a: Int, index: Int, modulus: Int) -> Int {
  var current = 2 % modulus, next = a % modulus
  for _ in 0..index {
    (current, next) = (next, (a * next - current).floor_mod(modulus))
  }

  current
}

pub fn mersenne(exponent: Int) -> Nat { difference(one.shl(exponent), one) }

// Composites p * (2 p - 1) that pass the quick rounds of the strong test.
pub table Impostor | p: Nat {
  // The search for a witness exposes these three, though `stubborn` passes ten rounds.
  ordinary         | small(65_707)
  another          | small(126_079)
  stubborn         | small(51_068_107)
  // These never get that far, as the number below is hard too. For `long`, it resists level 4.
  stuck            | small(2_099_827)
  long             | nat("100000000000000000000000000000000000000000011782959")
}

pub fn Impostor.q(self) -> Nat { difference(@p.shl(1), one) }

pub fn Impostor.number(self) -> Nat { @p.mul(@q()) }
