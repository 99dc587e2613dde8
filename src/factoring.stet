// A factorization that's partly done.
import big { Nat }
import ./arithmetic { is_less, is_one, one }
import ./certificate { Factor }
import ./screening
import ./small_primes

pub type Factoring {
  whole: Nat,
  // These only passed the screening, so the large ones still have to be proved prime.
  pub readonly factors: List<Factor> = [],
  pub readonly composites: List<Nat> = [],
}

// Divides by `divisor` as often as it goes, and returns how often that was.
fn divide_out(edit number: Nat, divisor: Nat) -> Int {
  require is_less(one, divisor), not number.is_zero()

  var count = 0
  while number.div_rem(divisor) is some(division) and division.remainder.is_zero() {
    number = division.quotient
    count += 1
  }

  count
}

// Starts with trial division.
pub fn Factoring.new(whole: Nat) -> Factoring {
  require not whole.is_zero()

  var factoring = Factoring { whole }, left = whole
  for word in small_primes.for_trial {
    if left.to_u64() is some(small) and u64(word) * u64(word) > small { break }
    if small_primes.remainder(left, word) == 0 {
      prime = Nat.from_u64(word)
      factoring.factors.push(Factor { prime, exponent: divide_out(edit left, prime) })
    }
  }

  factoring.add_part(left)
  factoring
}

// Files a divisor of the whole, which trial division can't split, as a prime or a composite.
fn Factoring.add_part(edit self, part: Nat) {
  if is_one(part) { return }
  if screening.test_rounds(part, 0, screening.quick_rounds) is not none {
    @composites.push(part)
    return
  }

  var left = copy @whole
  @factors.push(Factor { prime: part, exponent: divide_out(edit left, part) })
}
