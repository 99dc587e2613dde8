// No curve can split a power of a large prime, but taking a root can.
import big { Nat }
import ./arithmetic { is_less, one, quotient }
import ./small_primes

// Returns the root, rounded down. The top half of its bits come from the root of a shorter number,
// and Newton's method goes down from just above those.
fn root(number: Nat, degree: Int) -> Nat {
  require not number.is_zero(), degree >= 2

  half = number.bit_length().ceil_div(degree) / 2
  if half == 0 { return one }
  var guess = root(number.shr(degree * half), degree).add(one).shl(half)
  loop {
    sum = guess.mul(Nat.from_u64(u64(degree - 1))).add(quotient(number, guess.pow(degree - 1)))
    next = quotient(sum, Nat.from_u64(u64(degree)))
    if not is_less(next, guess) { return guess }
    guess = next
  }
}

// Returns a smaller number that this one is a power of, if there's one beyond trial division.
pub fn base_of_power(number: Nat) -> Nat? {
  most_degree = number.bit_length() / (small_primes.trial_limit.bit_width() - 1)
  for degree in small_primes.below(most_degree + 1) {
    base = root(number, degree)
    if base.pow(degree) == number { return base }
  }

  none
}

test "a root is rounded down" (number: Nat, extra_degree: u8) {
  if number.is_zero() { return }
  degree = Int(extra_degree) + 2
  found = root(number, degree)
  expect not is_less(number, found.pow(degree)) and is_less(number, found.add(one).pow(degree))
}

test "powers are found, and their neighbors aren't" {
  base = Nat.from_u64(each(65_537, (1 << 61) - 1))
  power = base.pow(each(2, 3, 31))
  expect base_of_power(power) == base
  expect base_of_power(power.add(one)) is none
}
