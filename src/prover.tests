import tasks
import ./arithmetic { difference }
import ./helpers { is_prime_by_division, nat, small }

fn Outcome.unfactored(self) -> List<Nat> {
  :unproven(attempt) = self else panic("it isn't unproven")
  attempt.in_the_way.map(part => part.number)
}

// The tests that use this choose what's below a prime, and leave what's above it to chance.
fn decide_minus(number: Nat, effort: Level, hints: [Nat] = []) -> Outcome {
  decide(number, effort, hints, :minus_only)
}

test "every small number gets the right verdict" {
  start = each(2, 65_500, (1 << 32) - 100)
  for number in start..start + 200 {
    match decide(small(number), 0) {
      :prime(_) => expect is_prime_by_division(number)
      :composite(_) => expect not is_prime_by_division(number)
      :unproven(_) => panic("{number} is unproven")
    }
  }
}

expect decide(two, 0) == :prime("prime 2\n")
expect decide(small(3), 0) == :prime("prime 3\nstep 3 witness 2 rest 1 factors 2\n")
expect decide(small(561), 0) == :composite("composite 561\ndivisor 3\n")

test "the default effort is what README.md gives, on both sides of each boundary" {
  (bits, effort) = each(
    (2, 4),
    (1_200, 4),
    (1_201, 3),
    (3_500, 3),
    (3_501, 2),
    (10_000, 2),
    (10_001, 1),
    (1_000_000, 1),
  )
  expect default_effort(one.shl(bits - 1)) == effort
  expect default_effort(difference(one.shl(bits), one)) == effort
}

test "a certificate leaves out the factors that it doesn't need" {
  // 1179649 - 1 is 2^17 * 3^2.
  expect decide(small(1_179_649), 0)
    == :prime("prime 1179649\nstep 1179649 witness 19 rest 9 factors 2^17\n")
}

// The checker wouldn't miss a small step, but a reader's checker may.
test "a certificate has a step for every factor but 2, however small" (side: Side, factor: u32) {
  number = prime_with(side, small(Int(factor) + 2))
  :prime(text) = decide(number, 1) else panic("it isn't proved")
  var proven = Set.of([two])
  for line in certificate.parse(text)[1..] {
    :step(step) = line else panic("it isn't a step")
    expect step.factors.all(used => proven.has(used.prime))
    proven.add(step.number)
  }

  expect proven.has(number)
}

test "a prime that no small number is a witness for" {
  expect decide(nat("10888869450418352160768000001"), 0) is :prime(_)  // 27! + 1
}

test "a composite that gets past the screening is exposed by the search for a witness" {
  carmichael = nat("1296198694153288947529")
  expect find_step(each(Side.all), carmichael, [
    Factor { prime: small(6_000_613_849_033) },
  ]) fails Evidence.divisor(_)
}

test "a prime is unproven until the effort is enough" {
  expect decide_minus(small(2 * 1_000_003 * 10_000_691 + 1), 0).unfactored()
    == [small(1_000_003 * 10_000_691)]
  expect decide_minus(small(2 * 1_000_003 * 10_000_691 + 1), 1) is :prime(_)
}

test "a prime is proved when it takes two factors from the same curve" {
  // The one curve of level 1 that splits 18628699247 * 140500949437 finds 849097 first.
  expect decide_minus(nat("31113375640832494017269563163"), 1) is :prime(_)
}

test "what's unfactored further down the tree is reported" {
  expect decide_minus(small(50 * 20_001_442_004_147 + 1), 0).unfactored()
    == [small(1_000_003 * 10_000_691)]
}

test "a factor that can't be proved is passed over for one that can" {
  hard = small(20_001_442_004_147)
  easy = small(100_000_000_032_277)
  :prime(text) =
    decide_minus(hard.mul(easy).shl(27).add(one), 0, [hard]) else panic("it's unproven")
  expect text.contains("step {easy} ") and not text.contains("step {hard} ")
}

// Each of these is p * (2 p - 1), and passes the quick rounds of the strong test. The search for a
// witness exposes the first two. The third never gets that far, as the number below it is hard too.
const impostors = [(65_707, 131_413), (51_068_107, 102_136_213), (2_099_827, 4_199_653)]

// Returns the first prime that's 1 above an even multiple of the factor.
fn prime_above(factor: Nat) -> Nat {
  var number = factor.shl(1).add(one)
  while screening.find_evidence(number) is not none { number = number.add(factor.shl(1)) }
  number
}

// The same, but 1 below it.
fn prime_below(factor: Nat) -> Nat {
  var number = difference(factor.shl(1), one)
  while screening.find_evidence(number) is not none { number = number.add(factor.shl(1)) }
  number
}

test "a composite factor that passes the screening is listed, and split like any other" {
  (p, q) = impostors[each(0..3)]
  impostor = small(p * q)
  expect screening.find_evidence(impostor) is none

  number = prime_above(impostor)
  expect decide_minus(number, 0).unfactored() == [impostor]
  expect decide_minus(number, 0, [small(p)]) is :prime(_)
  expect decide_minus(number, 1) is :prime(_)
}

test "a composite that passes the screening is never called unproven" {
  (p, q) = impostors[each(0..3)]
  expect decide(small(p * q), each(0, 1), sides: each(Sides.all)) is :composite(_)
}

// The p of another impostor. The number below that one resists the first four levels at least.
const long_p = nat("100000000000000000000000000000000000000000011782959")
const long_impostor = long_p.mul(difference(long_p.shl(1), one))

// Allows the highest effort, but only the time for its first few sweeps of each side.
fn decide_promptly(number: Nat, hints: [Nat] = [], sides: Sides = :both) -> Outcome {
  limits = tasks.Limits { cpu: :total(if sides is :both { 10s } else { 5s }) }
  tasks.isolated(limits: limits, () => decide(number, 7, hints, sides))
}

test "a composite that passes the screening is exposed before the long levels" {
  expect screening.find_evidence(long_impostor) is none
  expect decide_promptly(long_impostor, sides: each(Sides.all)) is :composite(_)
}

test "wherever a composite passes for a prime, it doesn't hold up an easy proof" {
  impostor_at = each(0..=impostors.size)
  p = impostors.get(impostor_at).map(primes => small(primes.0)) else long_p
  var divisor = p.mul(difference(p.shl(1), one))
  for _ in 0..each(0, 1, 2) { divisor = prime_above(divisor) }

  // The twos make up for `beside`, which would soak up any effort, but not for the divisor too.
  beside = difference(one.shl(107), one).mul(difference(one.shl(127), one))
  number = prime_above(divisor.mul(beside).shl(beside.bit_length()))

  // A hint splits an impostor before it's screened. Without one, it has to be exposed first, and
  // then the curves can split the short ones.
  hints: List<Nat> = if p == long_p or each(true, false) { [divisor, p] } else { [divisor] }
  expect decide_promptly(number, hints, each(Sides.all)) is :prime(_)
}

test "a composite that the proof found a way round isn't listed" {
  // The proof of `detour` tries `hard` first, and then does without it.
  hard = small(20_001_442_004_147)
  detour = hard.mul(small(100_000_000_032_277)).shl(27).add(one)
  below = small(1_000_003 * 1_000_033)
  blocked = prime_above(below)
  beside = nat("10000000000000000051").mul(nat("100000000000000000039"))
  number = prime_above(detour.mul(blocked).mul(beside))
  expect Set.of(decide_minus(number, 0, [hard, detour, blocked]).unfactored())
    == Set.of([beside, below])
}

test "what's unfactored below a composite factor isn't listed, since it's no help" {
  impostor = small(2_099_827 * 4_199_653)
  expect decide_minus(prime_above(impostor), 0).unfactored() == [impostor]
}

test "every composite that holds up a factor is listed" {
  first = small(65_537 * 65_539)
  second = small(1_000_003 * 10_000_691)
  number = prime_above(prime_above(first.mul(second)))
  expect Set.of(decide_minus(number, 0, [first]).unfactored()) == Set.of([first, second])
}

test "a composite that holds up two factors is listed once" {
  below = small(1_000_003 * 10_000_691)
  first = prime_above(below)
  second = prime_above(below.mul(small(3)))
  expect decide_minus(prime_above(first.mul(second).shl(20)), 0, [first]).unfactored() == [below]
}

// The kinds of divisor that the number below a prime can have. All but the first are of no use
// until p * q is split, which is `depth` steps of the proof further down.
table Block         | p: Int                    | q: Int                    | depth: Int {
  easy              | 100_000_000_032_277       | 1                         | 0
  semiprime         | 65_537                    | 65_539                    | 0
  impostor          | 65_707                    | 131_413                   | 0
  stuck_impostor    | 2_099_827                 | 4_199_653                 | 0
  hard              | 1_000_003                 | 10_000_691                | 1
  deep              | 1_000_033                 | 1_000_037                 | 2
  above_impostor    | 126_079                   | 252_157                   | 1
  beyond_the_curves | 1_000_000_000_000_000_003 | 2_305_843_009_213_693_951 | 0
}

fn Block.core(self) -> Nat { small(@p).mul(small(@q)) }

fn Block.divisor(self) -> Nat {
  var divisor = @core()
  for _ in 0..@depth { divisor = prime_above(divisor) }
  divisor
}

test "a prime is proved just when enough of it is in reach, and otherwise what's listed blocks it" (
  blocks: [Block; 4],
  hinted: [Block; 2],
  twos: u8,
  has_curves: Bool,
) {
  var multiple = one.shl(twos % 128), out_of_reach = one, blockers = List<Block>()
  for block in blocks {
    multiple = multiple.mul(block.divisor())
    if block is :easy or hinted.has(block) or (has_curves and block is not :beyond_the_curves) {
      continue
    }

    out_of_reach = out_of_reach.mul(block.divisor())
    blockers.push(block)
  }

  number = prime_above(multiple)
  least_divisor = quotient(difference(number, one), out_of_reach).add(one)
  hints = blocks.map(block => block.divisor()) + hinted.map(block => small(block.p))
  outcome = decide_minus(number, if has_curves { 1 } else { 0 }, hints)
  if is_less(number, least_divisor.mul(least_divisor)) {
    expect outcome is :prime(_)
    return
  }

  unfactored = outcome.unfactored()
  expect not unfactored.is_empty() and Set.of(unfactored).size == unfactored.size
  expect unfactored.all(listed => blockers.any(block => block.core() == listed))
  expect blockers.all(block => block.depth > 0 or unfactored.has(block.core()))
}

// Both sides

fn mersenne(exponent: Int) -> Nat { difference(one.shl(exponent), one) }

// Trial division leaves one composite below this prime, and one above it.
const hemmed_in = small(5_952_800_463_308_374_667)
const hems = [small(2_976_400_231_654_187_333), small(496_066_705_275_697_889)]

test "an easy side doesn't wait for a hard one" {
  number = mersenne(607)
  expected = "prime {number}\nplus-step {number} witness 3 rest 1 factors 2^607\n"
  expect decide(number, 0) == :prime(expected)
  expect decide_promptly(number) == :prime(expected)
}

test "nor does the easy side of a factor that's only found at a high level" {
  // Level 2 finds the factor, and would be enough for its minus side too.
  factor = mersenne(521)
  expect decide_minus(factor, 2) is :prime(_)
  multiple = factor.mul(small(480_511_746_297_857))
  number = each(prime_above(multiple), prime_below(multiple))
  expect decide(number, 1) is :unproven(_)
  expect decide(number, 2) is :prime(text) and text.contains("plus-step {factor} ")
}

test "a short prime gets its levels sooner, but none above the effort" {
  // Both sides of `short` resist level 2.
  short = difference(one.shl(255), small(19))
  schedule = Schedule { bits: 9 * 255, effort: each(2, 3), allowed_sides: :both }
  var search = Search { hints: [] }
  expect search.try_proof(short, Sweep { schedule, level: 1, sides: :both })
    == (schedule.effort == 3)
}

test "a proof that takes no curves and no plus-step is preferred" {
  expect decide(mersenne(19), each(0, 4)) == :prime("""
    prime 524287
    step 3 witness 2 rest 1 factors 2
    step 19 witness 2 rest 2 factors 3^2
    step 524287 witness 3 rest 511 factors 2 3^3 19

    """)

  // `hard` is tried first, and has a plus-step, but there's a way round it.
  hard = small(20_001_442_004_147)
  number = hard.mul(small(100_000_000_032_277)).shl(27).add(one)
  expect decide(hard, 0) is :prime(_)
  expect decide(number, each(0, 4), [hard]) == decide_minus(number, 0, [hard])
}

test "what's in the way is listed for both sides, at any depth, with the minus side first" {
  expect decide(hemmed_in, 0).unfactored() == hems

  stuck_below = decide(prime_above(hemmed_in.pow(2)), 0).unfactored()
  expect stuck_below.size == 3 and stuck_below[..2] == hems
  stuck_above = decide(prime_below(hemmed_in.pow(2)), 0).unfactored()
  expect stuck_above.size == 3 and stuck_above[1..] == hems
}

fn prime_with(side: Side, factor: Nat) -> Nat {
  if side is :minus { prime_above(factor) } else { prime_below(factor) }
}

test "effort and hints reach a composite through any mix of sides" {
  var number = prime_with(each(Side.all), small(1_000_003).mul(mersenne(521)))
  for _ in 0..each(0, 1, 2) { number = prime_with(each(Side.all), number) }
  expect decide(number, 0).unfactored().has(small(1_000_003).mul(mersenne(521)))
  expect decide(number, 0, [small(1_000_003)]) is :prime(_)
  expect decide(number, 1) is :prime(_)
}

fn factor_fully(whole: Nat, effort: Level, hints: [Nat]) -> Factoring {
  var factoring = Factoring.new(whole, hints), plans = Plans.new()
  while factoring.split_one(edit plans, _ => effort) or factoring.expose_one() {}
  factoring
}

// A slow model of the search on both sides, which spends all the effort at once and remembers
// nothing.
fn is_in_reach(prime: Nat, effort: Level, hints: [Nat]) -> Bool {
  if screening.is_settled_by_trial(prime) { return true }
  from_below = proven_part(difference(prime, one), effort, hints).add(one)
  if is_less(prime, from_below.pow(2)) { return true }
  from_above = difference(proven_part(prime.add(one), effort, hints), one)
  is_less(prime, from_above.pow(2))
}

fn proven_part(whole: Nat, effort: Level, hints: [Nat]) -> Nat {
  var total = one
  for factor in factor_fully(whole, effort, hints).factors {
    if is_in_reach(factor.prime, effort, hints) {
      total = total.mul(factor.prime.pow(factor.exponent))
    }
  }

  total
}

test "the second side never costs a proof, and a prime is unproven only if neither is in reach" (
  blocks: [(Block, Side?); 3],
  hinted: Block,
  side: Side,
  twos: u8,
  has_curves: Bool,
) {
  var multiple = one.shl(twos % 128), hints: List<Nat> = [small(hinted.p)]
  for (block, through) in blocks {
    divisor = through.map(inner => prime_with(inner, block.divisor())) else block.divisor()
    multiple = multiple.mul(divisor)
    hints.push(divisor)
  }

  number = prime_with(side, multiple)
  effort = if has_curves { 1 } else { 0 }
  outcome = decide(number, effort, hints)
  expect (outcome is :prime(_)) == is_in_reach(number, effort, hints)
  if outcome is :prime(_) { return }

  expect decide_minus(number, effort, hints) is :unproven(_)
  unfactored = outcome.unfactored()
  expect Set.of(unfactored).size == unfactored.size
  below = factor_fully(difference(number, one), effort, hints).composites
  above = factor_fully(number.add(one), effort, hints).composites
  expect below.all(part => unfactored[..below.size].has(part.number))
  expect above.all(part => unfactored.has(part.number))
}
