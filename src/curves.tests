import ./helpers { mersenne, small }

fn power(base: Int, exponent: Int, prime: Int) -> Int {
  if exponent == 0 { return 1 }
  half = power(base * base % prime, exponent / 2, prime)
  if exponent % 2 == 0 { half } else { half * base % prime }
}

// Counts the points of Suyama's curve modulo a prime, one x at a time.
fn plain_order(index: Int, prime: Int) -> Int {
  sigma = index + 6
  u = sigma * sigma - 5
  v = 4 * sigma
  over = power((4 * u * u * u * v) % prime, prime - 2, prime)
  a = (((v - u).pow(3) * (3 * u + v)).floor_mod(prime) * over + prime - 2) % prime
  start = u.pow(3) % prime * power(v.pow(3) % prime, prime - 2, prime) % prime
  b = (start * start + a * start + 1) % prime * start % prime

  var roots = List.filled(prime, 0), order = 1
  for y in 0..prime { roots[b * y * y % prime] += 1 }
  for x in 0..prime { order += roots[(x * x + a * x + 1) % prime * x % prime] }
  order
}

// Returns what's left of an order after the first level's first stage.
fn after_first_stage(order: Int, plan: Plan) -> Int {
  Int(quotient(small(order), small(order).gcd(plan.multiplier)).to_u64() else panic("it's small"))
}

test "a curve finds a prime whenever its order there has small enough factors" {
  prime = 70_001
  plan = Plan.new(1)
  number = small(prime).mul(mersenne(61))
  var first_stage_finds = 0, second_stage_finds = 0
  for index in 0..12 {
    order = plain_order(index, prime)
    expect order % 12 == 0
    left = after_first_stage(order, plan)
    if left == 1 {
      first_stage_finds += 1
    } else if left > 200 and helpers.is_prime_by_division(left) {
      second_stage_finds += 1
    } else {
      continue
    }

    expect find_divisor(number, index, plan) == small(prime)
  }

  expect first_stage_finds == 1 and second_stage_finds == 10
}

test "every size of ring finds the same prime with the same curve" {
  // Of the first six curves, only number 3 has an order here that's smooth enough. That's
  // 2^2 * 3 * 5^2 * 13 * 17 * 15083.
  prime = small(1_000_000_007)
  plan = Plan.new(1)

  // The other factor is prime, and the product takes 1 to 9 limbs.
  for limbs, above in [11, 9, 299, 189, 35, 143, 323, 221, 989] {
    number = prime.mul(one.shl(64 * limbs + 31).add(small(above)))
    expect rings.limbs_for(number) == limbs + 1
    for index in 0..6 {
      // With one limb, the other factor is small enough to be found too.
      if limbs == 0 and index != 3 { continue }
      expect find_divisor(number, index, plan) == if index == 3 { some(prime) } else { none }
    }
  }
}

// Their parameters are worked out in 32 bits, and no other test gets this far.
test "the last curves of the highest effort still find a prime" {
  prime = small(70_001)
  plan = Plan.new(1)
  end = curve_plan.curves_up_to(7)
  for index in end - 4..end {
    expect find_divisor(prime.mul(mersenne(127)), index, plan) == prime
  }
}

test "each level's first curve reaches the far end of its second stage" {
  set_time_limit(120s)

  // The curve's order modulo the prime is 12 times `last`, a prime just below the second bound.
  (level, prime, last) = each(
    (1, 239_933, 19_973),
    (2, 2_399_461, 199_999),
    (3, 13_199_629, 1_099_741),
    (4, 59_999_981, 4_999_121),
    (5, 299_998_157, 24_997_639),
    (6, 1_199_997_793, 99_995_569),
    (7, 3_599_994_941, 299_993_627),
  )
  index = curve_plan.curves_up_to(level - 1)
  ring = rings.narrow<1>(small(prime))
  curve = suyama(ring, small(prime), index) else panic("the curve exists")
  expect ring.scaled(first_stage(ring, curve, small(12 * last)).z).gcd(small(prime)) == small(prime)

  number = small(prime).mul(mersenne(127))
  expect find_divisor(number, index, Plan.new(level)) == small(prime)
}
