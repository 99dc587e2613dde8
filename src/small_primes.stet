// Primes that fit in a word, and arithmetic modulo such a number.
import big { Nat }

// Trial division goes up to here, so it settles any number below the square of this.
pub const trial_limit = 1 << 16
pub const for_trial = below(trial_limit)

const segment_size = 1 << 16  // odd numbers, which is few enough to stay in the cache

pub type SieveLimit = Int where 0 <= it <= 1 << 32

// Lists the primes below `limit` in order, by a sieve of the odd numbers.
pub fn below(limit: SieveLimit) -> List<u32> {
  if limit <= 3 {
    return if limit == 3 { [2] } else { [] }
  }

  sievers = below(limit.isqrt() + 1)
  var primes: List<u32> = [2], is_struck = List.filled(min(segment_size, limit / 2), false)
  for start in 3..limit by 2 * segment_size {
    // Item i stands for start + 2 i.
    edit segment = is_struck[..min(segment_size, (limit - start + 1) / 2)]
    segment.fill(false)
    for siever in sievers {
      prime = Int(siever)
      if prime == 2 { continue }
      first = prime * max(prime, start.ceil_div(prime) | 1)
      for i in (first - start) / 2..segment.size by prime { segment[i] = true }
    }

    for i, struck in segment {
      if not struck { primes.push(u32(start + 2 * i)) }
    }
  }

  primes
}

pub fn remainder(number: Nat, divisor: u64) -> u64 {
  require divisor > 0

  var left: u64 = 0
  for limb in reverse number.limbs { left = left.div_wide(limb, divisor).1 }
  left
}

// Returns the x in `0..modulus` for which number * x is 1 modulo `modulus`, if there is one.
pub fn inverse(number: u32, modulus: u32) -> u32? {
  require modulus > 1

  // Each remainder is `number` times its multiplier, modulo `modulus`.
  var larger = modulus, smaller = number % modulus, larger_multiplier = 0, smaller_multiplier = 1
  while smaller != 0 {
    times = Int(larger / smaller)
    (larger, smaller) = (smaller, larger % smaller)
    (larger_multiplier, smaller_multiplier) =
      (smaller_multiplier, larger_multiplier - times * smaller_multiplier)
  }

  if larger == 1 { u32(larger_multiplier.floor_mod(modulus)) } else { none }
}
