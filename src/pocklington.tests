import tasks
import ./helpers { is_prime_by_division, plain_lucas, small }

fn step_of(line: Str) -> Step {
  [:step(step)] = certificate.parse(line) else panic("not a step")
  step
}

fn flaw_of(line: Str) -> Flaw? { find_flaw(step_of(line)) }

expect flaw_of("step 3 witness 2 rest 1 factors 2") is none
expect flaw_of("step 2311 witness 3 rest 1 factors 2 3 5 7 11") is none
expect flaw_of("step 65537 witness 3 rest 1 factors 2^16") is none
expect flaw_of("step 65537 witness 3 rest 2 factors 2^16") == :wrong_product
expect flaw_of("step 65537 witness 3 rest 512 factors 2^7") == :too_little_factored
expect flaw_of("step 65537 witness 0 rest 1 factors 2^16") == :power_is_not_one
expect flaw_of("step 65537 witness 2 rest 1 factors 2^16") == :shares_a_divisor(arithmetic.two)
expect flaw_of("step 1 witness 1 rest 0 factors 2") == :below_two
expect flaw_of("step 0 witness 1 rest 0 factors 2") == :below_two

test "a huge exponent is refused without being worked out" {
  expect flaw_of("step 5 witness 2 rest 1 factors 2^9223372036854775807") == :wrong_product
  expect flaw_of("step 5 witness 2 rest 0 factors 2^9223372036854775807") == :wrong_product
  expect flaw_of("plus-step 7 witness 3 rest 1 factors 2^9223372036854775807") == :wrong_product
  expect flaw_of("step 1 witness 2 rest 0 factors 2^9223372036854775807") == :below_two
}

test "many powers that are each short enough are refused without being multiplied" {
  number = one.shl(20_000).add(one)
  factors = List.filled(2_000, Factor { prime: arithmetic.two, exponent: 20_000 })
  limits = tasks.Limits { cpu: :total(1s), memory: 1 << 22 }
  step = Step { side: :minus, number, witness: one, rest: one, factors }
  expect tasks.isolated(limits: limits, () => find_flaw(step)) == :wrong_product
}

test "no witness proves the Carmichael number 561 prime" {
  for witness in 0..561 {
    expect flaw_of("step 561 witness {witness} rest 1 factors 2^4 5 7") is not none
    expect flaw_of("step 561 witness {witness} rest 16 factors 5 7") is not none
  }
}

fn plain_power(base: Int, exponent: Int, modulus: Int) -> Int {
  var power = 1 % modulus
  for _ in 0..exponent { power = power * base % modulus }
  power
}

// The theorem's conditions as a textbook gives them. A prime is listed once for each use.
fn plain_flaw(number: Int, witness: Int, primes: [Int]) -> Flaw? {
  var factored = 1
  for prime in primes { factored *= prime }
  if (factored + 1) * (factored + 1) <= number { return :too_little_factored }
  if plain_power(witness, number - 1, number) != 1 { return :power_is_not_one }
  unsettled = try primes.first_where(prime => {
    (plain_power(witness, (number - 1) / prime, number) - 1).gcd(number) != 1
  })

  :shares_a_divisor(Nat.from_u64(u64(unsettled)))
}

fn plain_factors(number: Int) -> List<Int> {
  var primes = List<Int>(), left = number
  for divisor in 2..=number {
    while left % divisor == 0 {
      primes.push(divisor)
      left /= divisor
    }
  }

  primes
}

test "every small step gets the textbook's answer" {
  for number in 3..120 {
    for rest in 1..number - 1 {
      if (number - 1) % rest != 0 { continue }
      primes = plain_factors((number - 1) / rest)
      factors = primes.chunks_by(prime => prime).map(run => "{run[0]}^{run.size}").join(" ")
      for witness in 0..8 {
        expect flaw_of("step {number} witness {witness} rest {rest} factors {factors}")
          == plain_flaw(number, witness, primes)
      }
    }
  }
}

// The conditions for a plus-step, in the order that README.md gives them.
fn plain_plus_flaw(number: Int, witness: Int, rest: Int, primes: [Int]) -> Flaw? {
  var factored = 1
  for prime in primes { factored *= prime }
  if number <= 1 { return :below_two }
  if number + 1 != rest * factored { return :wrong_product }
  if (factored - 1) * (factored - 1) <= number { return :too_little_factored }
  if (plain_lucas(witness, number + 1, number) - 2) % number != 0 { return :power_is_not_one }
  unsettled = try primes.first_where(prime => {
    (plain_lucas(witness, (number + 1) / prime, number) - 2).gcd(number) != 1
  })

  :shares_a_divisor(small(unsettled))
}

test "every small plus-step gets the plain answer, and none for a composite passes" {
  for number in 0..120 {
    for factored in 2..=number + 2 {
      rest = (number + 1) / factored
      primes = plain_factors(factored).reversed()
      factors = primes.map(prime => Factor { prime: small(prime) })
      for witness in 0..12 {
        flaw = find_flaw(Step {
          side: :plus,
          number: small(number),
          witness: small(witness),
          rest: small(rest),
          factors,
        })

        expect flaw == plain_plus_flaw(number, witness, rest, primes)
        expect flaw is not none or is_prime_by_division(number)
      }
    }
  }
}

test "no witness proves the product of twin primes, which the other side's bound would let through" {
  // 323 is 17 * 19, and 324 is 18^2.
  for witness in 0..323 {
    expect flaw_of("plus-step 323 witness {witness} rest 18 factors 2 3^2") == :too_little_factored
    expect flaw_of("plus-step 323 witness {witness} rest 1 factors 2^2 3^4") is not none
  }
}

test "a million factors of a small number are refused without being multiplied" {
  step = step_of("step 5 witness 2 rest 1 factors" + " 2".repeat(1_000_000))
  limits = tasks.Limits { cpu: :total(1s) }
  expect tasks.isolated(limits: limits, () => find_flaw(step)) == :wrong_product
}

test "however its factors overshoot, a step is refused in memory that follows its number" (
  side: Side,
  number_bits: u8,
  shapes: [(u8, certificate.Exponent?); 3],
  rest: u8,
) {
  kinds = shapes.map(((bits, exponent)) => Factor {
    prime: one.shl(bits).add(one),
    exponent: exponent else 1,
  })

  step = Step {
    side,
    number: one.shl(number_bits).add(one),
    witness: one,
    rest: Nat.from_u64(rest),
    factors: List.filled_by(20_000, at => kinds[at % kinds.size]),
  }

  limits = tasks.Limits { cpu: :total(1s), memory: 1 << 16 }
  expect tasks.isolated(limits: limits, () => find_flaw(step)) == :wrong_product
}
