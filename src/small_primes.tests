import ./helpers { is_prime_by_division }

fn plain_primes(from: Int, to: Int) -> List<u32> {
  List.filled_by(to - from, i => u32(from + i)).filter(number => is_prime_by_division(number))
}

test "the sieve agrees with division" {
  for limit in 0..200 { expect below(limit) == plain_primes(0, limit) }
}

test "the sieve is right across the end of a segment" {
  edge = 2 * segment_size + 3
  limit = edge + each(-1, 0, 1, 100)
  expect below(limit).filter(prime => prime >= edge - 100) == plain_primes(edge - 100, limit)
}

expect for_trial.size == 6542
expect below(1_000_000).size == 78_498

test "remainder agrees with long division" (number: Nat, divisor: u64) {
  if divisor == 0 { return }
  expect number.div_rem(Nat.from_u64(divisor))?.remainder
    == Nat.from_u64(remainder(number, divisor))
}

test "a number has an inverse exactly when it shares no divisor" (number: u32, modulus: u32) {
  if modulus < 2 { return }
  expect inverse(number, modulus).map(x => u64(x) * u64(number) % u64(modulus))
    == if Int(number).gcd(modulus) == 1 { some(u64(1)) } else { none }
}
