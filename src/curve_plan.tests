import ./arithmetic { quotient }
import ./helpers { small }

test "the first stage multiplies by the least common multiple of 1 to the bound" {
  var multiple = one
  for number in 1..=settings_for(1).bound {
    multiple = quotient(multiple.mul(small(number)), multiple.gcd(small(number)))
  }

  expect Plan.new(1).multiplier == multiple
}

test "the second stage reaches every prime up to its bound" {
  plan = Plan.new(each(1, 2, 3))
  bound = plan.settings.bound
  var reached = Set<Int>()
  for index, positions in plan.pairs {
    for position in positions {
      reached.add((index + 1) * plan.settings.stride - plan.offsets[position])
      reached.add((index + 1) * plan.settings.stride + plan.offsets[position])
    }
  }

  expect small_primes.below(100 * bound + 1).all(prime => prime <= bound or reached.has(prime))
}

test "each level is about ten times the work of the one before" {
  expect settings_from_level_1.map(settings => settings.digits) == [10, 15, 20, 25, 30, 35, 40]
  for level in 2..=top_level {
    work = settings_for(level).curves * settings_for(level).bound
    before = settings_for(level - 1).curves * settings_for(level - 1).bound
    expect 5 * before < work < 20 * before
    expect curves_up_to(level) == curves_up_to(level - 1) + settings_for(level).curves
  }
}
