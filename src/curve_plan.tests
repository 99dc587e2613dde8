import ./arithmetic { quotient }
import ./helpers { small }

test "the first stage multiplies by the least common multiple of 1 to the bound" {
  var multiple = one
  for number in 1..=levels[0].bound {
    multiple = quotient(multiple.mul(small(number)), multiple.gcd(small(number)))
  }

  expect Plan.new(levels[0]).multiplier == multiple
}

test "the second stage reaches every prime up to its bound" {
  level = levels[each(0, 1)]
  plan = Plan.new(level)
  var reached = Set<Int>()
  for index, positions in plan.pairs {
    for position in positions {
      reached.add((index + 1) * plan.stride - plan.offsets[position])
      reached.add((index + 1) * plan.stride + plan.offsets[position])
    }
  }

  expect small_primes.below(100 * level.bound + 1)
    .all(prime => prime <= level.bound or reached.has(prime))
}
