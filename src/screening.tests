import ./checker
import ./helpers { Impostor, is_prime_by_division, nat, small }

fn is_exposed(number: Nat, evidence: Evidence?) -> Bool {
  text = certificate.for_composite(number, evidence else return false)
  checker.check(text) == :composite(number)
}

test "composites are exposed and primes aren't, on both sides of trial division's reach" {
  start = each(2, 65_521 * 65_521 - 20, (1 << 32) - 20, 65_537 * 65_537 - 20)
  for number in start..start + 60 {
    expect is_exposed(small(number), find_evidence(small(number))) != is_prime_by_division(number)
  }
}

test "composites that fool simpler tests are exposed" {
  number = nat(
    each(
      "3825123056546413051",  // It passes the strong test for each prime base up to 31,
      "3317044064679887385961981",  // and this does up to 41.
      "147573952589676412927",  // 2^67 - 1
      "340282366920938463463374607431768211457",  // 2^128 + 1
      "1296198694153288947529",  // a Carmichael number with three 7-digit factors
    )
  )
  expect is_exposed(number, find_evidence(number))
}

test "the strong test passes a prime for every base, and its evidence is always true" {
  for number in 3..130 {
    for base in 1..number {
      evidence = strong_test(small(number), small(base))
      expect evidence is none or is_exposed(small(number), evidence)
    }
  }
}

expect strong_test(small(561), small(2)) == :divisor(small(33))
expect strong_test(small(2047), small(2)) is none
expect strong_test(small(2047), small(3)) == :fermat(small(3))

test "a composite that passes ten rounds is exposed by the eleventh" {
  impostor = Impostor.stubborn.number()
  expect test_rounds(impostor, 0, 10) is none
  expect is_exposed(impostor, test_rounds(impostor, 10, 11))
  expect look_harder(impostor) == test_rounds(impostor, 10, 11)
}

// A round with a base that was already tried would count for nothing.
test "each round has its own base, which depends on every limb of the number" {
  var bases = Set<Nat>()
  for limbs in [[u64(1), 1, 1], [3, 1, 1], [1, 3, 1], [1, 1, 3]] {
    for round in 0..24 { bases.add(scattered_base(Nat.from_limbs(limbs), round)) }
  }

  expect bases.size == 4 * 24
}

// The claims about rounds call `strong_test` themselves, so they'd hold of a weaker test too.
test "the strong test passes just the bases that the textbook's does" {
  number = each(9, 25, 65, 91, 97, 561, 1_105, 1_729)
  for base in 1..number {
    var power = 1, passes = false
    for exponent in 1..number - 1 {
      power = power * base % number
      times = (number - 1) / exponent
      if times * exponent != number - 1 or (times & (times - 1)) != 0 { continue }
      if power == number - 1 or (power == 1 and exponent % 2 == 1) { passes = true }
    }

    expect (strong_test(small(number), small(base)) is none) == passes
  }
}
