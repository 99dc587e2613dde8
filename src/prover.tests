import tasks
import ./arithmetic { difference }
import ./helpers { Impostor, is_prime_by_division, mersenne, nat, small }

// Trial division can't split this, and level 1 can.
const hard_p = small(1_000_003)
const hard_q = small(10_000_691)
const hard_core = hard_p.mul(hard_q)

// With only its minus side, `hard` can't be proved until that's split, and `easy` takes no curves.
const hard = hard_core.shl(1).add(one)
const easy = small(100_000_000_032_277)

// Given `hard` as a hint, this prime's proof tries that factor first, and then does without it.
const detour = hard.mul(easy).shl(27).add(one)

// Trial division leaves one composite below this prime, and one above it.
const hemmed_in = small(5_952_800_463_308_374_667)
const hems = [small(2_976_400_231_654_187_333), small(496_066_705_275_697_889)]

// Returns the first prime whose neighbor on this side is an even multiple of the factor.
fn prime_with(side: Side, factor: Nat) -> Nat {
  stride = factor.shl(1)
  var number = if side is :minus { stride.add(one) } else { difference(stride, one) }
  while screening.find_evidence(number) is not none { number = number.add(stride) }
  number
}

fn Outcome.unfactored(self) -> List<Nat> {
  :unproven(attempt) = self else panic("it isn't unproven")
  attempt.in_the_way.map(part => part.number)
}

// The tests that use this choose what's below a prime, and leave what's above it to chance.
fn decide_minus(number: Nat, effort: Level, hints: [Nat] = []) -> Outcome {
  decide(number, effort, hints, :minus_only)
}

// Allows the highest effort, but only the time for its first few sweeps of each side.
fn decide_promptly(number: Nat, hints: [Nat] = [], sides: Sides = :both) -> Outcome {
  limits = tasks.Limits { cpu: :total(if sides is :both { 10s } else { 5s }) }
  tasks.isolated(limits: limits, () => decide(number, 7, hints, sides))
}

// Verdicts and their certificates

expect decide(two, 0) == :prime("prime 2\n")
expect decide(small(3), 0) == :prime("prime 3\nstep 3 witness 2 rest 1 factors 2\n")
expect decide(small(561), 0) == :composite("composite 561\ndivisor 3\n")

test "every small number gets the right verdict" {
  start = each(2, 65_500, (1 << 32) - 100)
  for number in start..start + 200 {
    match decide(small(number), 0) {
      :prime(_) => expect is_prime_by_division(number)
      :composite(_) => expect not is_prime_by_division(number)
      :unproven(_) => panic("{number} is unproven")
    }
  }
}

test "a prime that no small number is a witness for" {
  expect decide(nat("10888869450418352160768000001"), 0) is :prime(_)  // 27! + 1
}

test "a certificate leaves out the factors that it doesn't need" {
  // 1179649 - 1 is 2^17 * 3^2.
  expect decide(small(1_179_649), 0)
    == :prime("prime 1179649\nstep 1179649 witness 19 rest 9 factors 2^17\n")
}

// The checker wouldn't miss a small step, but a reader's checker may.
test "a certificate has a step for every factor but 2, however small" (side: Side, factor: u32) {
  number = prime_with(side, small(Int(factor) + 2))
  :prime(text) = decide(number, 1) else panic("it isn't proved")
  var proven = Set.of([two])
  for line in certificate.parse(text)[1..] {
    :step(step) = line else panic("it isn't a step")
    expect step.factors.all(used => proven.has(used.prime))
    proven.add(step.number)
  }

  expect proven.has(number)
}

test "a factor that can't be proved is passed over for one that can" {
  :prime(text) = decide_minus(detour, 0, [hard]) else panic("it's unproven")
  expect text.contains("step {easy} ") and not text.contains("step {hard} ")
}

// Effort and hints

test "the default effort is what README.md gives, on both sides of each boundary" {
  (bits, effort) = each(
    (2, 4),
    (1_200, 4),
    (1_201, 3),
    (3_500, 3),
    (3_501, 2),
    (10_000, 2),
    (10_001, 1),
    (1_000_000, 1),
  )
  expect default_effort(one.shl(bits - 1)) == effort
  expect default_effort(mersenne(bits)) == effort
}

test "a prime is unproven until the effort is enough" {
  expect decide_minus(hard, 0).unfactored() == [hard_core]
  expect decide_minus(hard, 1) is :prime(_)
}

test "a prime is proved when it takes two factors from the same curve" {
  // The one curve of level 1 that splits 18628699247 * 140500949437 finds 849097 first.
  expect decide_minus(nat("31113375640832494017269563163"), 1) is :prime(_)
}

test "effort and hints reach a composite through any mix of sides" {
  var number = prime_with(each(Side.all), small(1_000_003).mul(mersenne(521)))
  for _ in 0..each(0, 1, 2) { number = prime_with(each(Side.all), number) }
  expect decide(number, 0).unfactored().has(small(1_000_003).mul(mersenne(521)))
  expect decide(number, 0, [small(1_000_003)]) is :prime(_)
  expect decide(number, 1) is :prime(_)
}

// Whose turn it is

test "a proof that takes no curves and no plus-step is preferred" {
  expect decide(mersenne(19), each(0, 4)) == :prime("""
    prime 524287
    step 3 witness 2 rest 1 factors 2
    step 19 witness 2 rest 2 factors 3^2
    step 524287 witness 3 rest 511 factors 2 3^3 19

    """)

  // `hard` is tried first, and has a plus-step, but there's a way round it.
  expect decide(hard, 0) is :prime(_)
  expect decide(detour, each(0, 4), [hard]) == decide_minus(detour, 0, [hard])
}

test "an easy side doesn't wait for a hard one" {
  number = mersenne(607)
  expected = "prime {number}\nplus-step {number} witness 3 rest 1 factors 2^607\n"
  expect decide(number, 0) == :prime(expected)
  expect decide_promptly(number) == :prime(expected)
}

test "nor does the easy side of a factor that's only found at a high level" {
  // Level 2 finds the factor, and would be enough for its minus side too.
  factor = mersenne(521)
  expect decide_minus(factor, 2) is :prime(_)
  multiple = factor.mul(small(480_511_746_297_857))
  number = prime_with(each(Side.all), multiple)
  expect decide(number, 1) is :unproven(_)
  expect decide(number, 2) is :prime(text) and text.contains("plus-step {factor} ")
}

test "a short prime gets its levels sooner, but none above the effort" {
  // Both sides of `short` resist level 2.
  short = difference(one.shl(255), small(19))
  schedule = Schedule { bits: 9 * 255, effort: each(2, 3), allowed_sides: :both }
  var search = Search { hints: [] }
  expect search.try_proof(short, Sweep { schedule, level: 1, sides: :both })
    == (schedule.effort == 3)
}

// What an unproven verdict lists

test "what's unfactored further down the tree is reported" {
  expect decide_minus(hard.mul(small(50)).add(one), 0).unfactored() == [hard_core]
}

test "every composite that holds up a factor is listed" {
  other = small(65_537 * 65_539)
  number = prime_with(:minus, prime_with(:minus, other.mul(hard_core)))
  expect Set.of(decide_minus(number, 0, [other]).unfactored()) == Set.of([other, hard_core])
}

test "a composite that holds up two factors is listed once" {
  first = prime_with(:minus, hard_core)
  second = prime_with(:minus, hard_core.mul(small(3)))
  number = prime_with(:minus, first.mul(second).shl(20))
  expect decide_minus(number, 0, [first]).unfactored() == [hard_core]
}

test "a composite that the proof found a way round isn't listed" {
  below = small(1_000_003 * 1_000_033)
  blocked = prime_with(:minus, below)
  beside = nat("10000000000000000051").mul(nat("100000000000000000039"))
  number = prime_with(:minus, detour.mul(blocked).mul(beside))
  expect Set.of(decide_minus(number, 0, [hard, detour, blocked]).unfactored())
    == Set.of([beside, below])
}

test "what's in the way is listed for both sides, at any depth, with the minus side first" {
  expect decide(hemmed_in, 0).unfactored() == hems

  stuck_below = decide(prime_with(:minus, hemmed_in.pow(2)), 0).unfactored()
  expect stuck_below.size == 3 and stuck_below[..2] == hems
  stuck_above = decide(prime_with(:plus, hemmed_in.pow(2)), 0).unfactored()
  expect stuck_above.size == 3 and stuck_above[1..] == hems
}

// Composites that pass for primes

test "a composite that gets past the screening is exposed by the search for a witness" {
  carmichael = nat("1296198694153288947529")
  expect find_step(each(Side.all), carmichael, [
    Factor { prime: small(6_000_613_849_033) },
  ]) fails Evidence.divisor(_)
}

test "a composite that passes the screening is never called unproven" {
  impostor = each(Impostor.ordinary, :stubborn, :stuck)
  expect decide(impostor.number(), each(0, 1), sides: each(Sides.all)) is :composite(_)
}

test "a composite that passes the screening is exposed before the long levels" {
  expect screening.find_evidence(Impostor.long.number()) is none
  expect decide_promptly(Impostor.long.number(), sides: each(Sides.all)) is :composite(_)
}

test "a composite factor that passes the screening is listed, and split like any other" {
  impostor = each(Impostor.ordinary, :stubborn, :stuck)
  expect screening.find_evidence(impostor.number()) is none

  // What's unfactored below `stuck` isn't listed, since it's no help.
  number = prime_with(:minus, impostor.number())
  expect decide_minus(number, 0).unfactored() == [impostor.number()]
  expect decide_minus(number, 0, [impostor.p]) is :prime(_)
  expect decide_minus(number, 1) is :prime(_)
}

test "wherever a composite passes for a prime, it doesn't hold up an easy proof" {
  impostor = each(Impostor.ordinary, :stubborn, :stuck, :long)
  var divisor = impostor.number()
  for _ in 0..each(0, 1, 2) { divisor = prime_with(:minus, divisor) }

  // The twos make up for `beside`, which would soak up any effort, but not for the divisor too.
  beside = mersenne(107).mul(mersenne(127))
  number = prime_with(:minus, divisor.mul(beside).shl(beside.bit_length()))

  // A hint splits an impostor before it's screened. Without one, it has to be exposed first, and
  // then the curves can split the short ones.
  var hints: List<Nat> = [divisor]
  if impostor is :long or each(true, false) { hints.push(impostor.p) }
  expect decide_promptly(number, hints, each(Sides.all)) is :prime(_)
}

// The search against models, on generated primes

// The kinds of divisor that the number below a prime can have. All but the first are of no use
// until p * q is split, which is `depth` steps of the proof further down.
table Block         | p: Nat                           | q: Nat                | depth: Int {
  easy              | easy                             | one                   | 0
  semiprime         | small(65_537)                    | small(65_539)         | 0
  impostor          | Impostor.ordinary.p              | Impostor.ordinary.q() | 0
  stuck_impostor    | Impostor.stuck.p                 | Impostor.stuck.q()    | 0
  hard              | hard_p                           | hard_q                | 1
  deep              | small(1_000_033)                 | small(1_000_037)      | 2
  above_impostor    | Impostor.another.p               | Impostor.another.q()  | 1
  beyond_the_curves | small(1_000_000_000_000_000_003) | mersenne(61)          | 0
}

fn Block.core(self) -> Nat { @p.mul(@q) }

fn Block.divisor(self) -> Nat {
  var divisor = @core()
  for _ in 0..@depth { divisor = prime_with(:minus, divisor) }
  divisor
}

test "a prime is proved just when enough of it is in reach, and otherwise what's listed blocks it" (
  blocks: [Block; 4],
  hinted: [Block; 2],
  twos: u8,
  has_curves: Bool,
) {
  var multiple = one.shl(twos % 128), out_of_reach = one, blockers = List<Block>()
  for block in blocks {
    multiple = multiple.mul(block.divisor())
    if block is :easy or hinted.has(block) or (has_curves and block is not :beyond_the_curves) {
      continue
    }

    out_of_reach = out_of_reach.mul(block.divisor())
    blockers.push(block)
  }

  number = prime_with(:minus, multiple)
  least_divisor = quotient(difference(number, one), out_of_reach).add(one)
  hints = blocks.map(block => block.divisor()) + hinted.map(block => block.p)
  outcome = decide_minus(number, if has_curves { 1 } else { 0 }, hints)
  if is_less(number, least_divisor.mul(least_divisor)) {
    expect outcome is :prime(_)
    return
  }

  unfactored = outcome.unfactored()
  expect not unfactored.is_empty() and Set.of(unfactored).size == unfactored.size
  expect unfactored.all(listed => blockers.any(block => block.core() == listed))
  expect blockers.all(block => block.depth > 0 or unfactored.has(block.core()))
}

fn factor_fully(whole: Nat, effort: Level, hints: [Nat]) -> Factoring {
  var factoring = Factoring.new(whole, hints), plans = Plans.new()
  while factoring.split_one(edit plans, _ => effort) or factoring.expose_one() {}
  factoring
}

// A slow model of the search on both sides, which spends all the effort at once and remembers
// nothing.
fn is_in_reach(prime: Nat, effort: Level, hints: [Nat]) -> Bool {
  if screening.is_settled_by_trial(prime) { return true }
  from_below = proven_part(difference(prime, one), effort, hints).add(one)
  if is_less(prime, from_below.pow(2)) { return true }
  from_above = difference(proven_part(prime.add(one), effort, hints), one)
  is_less(prime, from_above.pow(2))
}

fn proven_part(whole: Nat, effort: Level, hints: [Nat]) -> Nat {
  var total = one
  for factor in factor_fully(whole, effort, hints).factors {
    if is_in_reach(factor.prime, effort, hints) {
      total = total.mul(factor.prime.pow(factor.exponent))
    }
  }

  total
}

test "the second side never costs a proof, and a prime is unproven only if neither is in reach" (
  blocks: [(Block, Side?); 3],
  hinted: Block,
  side: Side,
  twos: u8,
  has_curves: Bool,
) {
  var multiple = one.shl(twos % 128), hints: List<Nat> = [hinted.p]
  for (block, through) in blocks {
    divisor = through.map(inner => prime_with(inner, block.divisor())) else block.divisor()
    multiple = multiple.mul(divisor)
    hints.push(divisor)
  }

  number = prime_with(side, multiple)
  effort = if has_curves { 1 } else { 0 }
  outcome = decide(number, effort, hints)
  expect (outcome is :prime(_)) == is_in_reach(number, effort, hints)
  if outcome is :prime(_) { return }

  expect decide_minus(number, effort, hints) is :unproven(_)
  unfactored = outcome.unfactored()
  expect Set.of(unfactored).size == unfactored.size
  below = factor_fully(difference(number, one), effort, hints).composites
  above = factor_fully(number.add(one), effort, hints).composites
  expect below.all(part => unfactored[..below.size].has(part.number))
  expect above.all(part => unfactored.has(part.number))
}
