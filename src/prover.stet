// Searches for a certificate. Nothing here is trusted: each one goes through the checker.
import big { Nat }
import ./arithmetic { is_less, one, quotient, two }
import ./batches
import ./certificate { Evidence, Factor, Side, Step, Verdict }
import ./checker
import ./curve_plan { Level, Plans }
import ./factoring { Factoring, Part }
import ./number_theory { is_composite, is_prime }
import ./pocklington
import ./screening
import ./small_primes
import ./turns { Schedule, Sides, Sweep }

pub type Outcome = prime(certificate: Text) | composite(certificate: Text) | unproven(Attempt)

const witnesses_at_a_time = 4
const small_witnesses = 8

fn product(factors: [Factor]) -> Nat {
  var total = one
  for factor in factors { total = total.mul(factor.prime.pow(factor.exponent)) }
  total
}

// Returns factors that are enough for a step, or none if even all of them aren't. It leaves out the
// largest primes that it can, since those have the longest proofs.
fn choose_factors(side: Side, take factors: List<Factor>, number: Nat) -> List<Factor>? {
  var factored = product(factors)
  if factors.is_empty() or not pocklington.is_enough(side, factored, number) { return none }
  factors.sort_with((a, b) => is_less(a.prime, b.prime))
  for at in reverse 0..factors.size {
    without = quotient(factored, product(factors[at..at + 1]))
    if factors.size > 1 and pocklington.is_enough(side, without, number) {
      factored = without
      _ = factors.remove(at)
    }
  }

  factors
}

// Small witnesses keep a certificate short, so they come first. But for some primes, such as
// k! + 1, no small number is a witness.
fn candidate_witness(number: Nat, index: Int) -> Nat {
  if index < small_witnesses or screening.is_settled_by_trial(number) {
    Nat.from_u64(small_primes.for_trial[index])
  } else {
    screening.scattered_base(number, index)
  }
}

// A prime has plenty of witnesses. A composite has none, and then this fails with the evidence.
fn find_step(side: Side, number: Nat, factors: List<Factor>) -> Step fails Evidence {
  rest = quotient(pocklington.neighbor(side, number), product(factors))
  var from = 0
  loop {
    to = from + witnesses_at_a_time
    found = batches.first_find(from, to, witnesses_at_a_time, index => {
      step = Step { side, number, witness: candidate_witness(number, index), rest, factors }
      if pocklington.find_flaw(step) is none { some(step) } else { none }
    })

    if found is some((_, step)) { return step }

    // Once the small witnesses have failed, suspect the number too.
    if from >= small_witnesses and screening.test_rounds(number, from, to) is some(evidence) {
      fail evidence
    }

    from = to
  }
}

// The work so far on a number that has no step yet.
pub type Attempt {
  below: Factoring,
  above: Factoring?,                    // none if only the minus side was tried
  failed_at: Level,                     // that of the last sweep that tried it
  pub readonly in_the_way: List<Part>,  // its own composites, and those that hold up its factors
}
  claim every part in @in_the_way { part.has_resisted(@failed_at) }

spec fn lists(parts: [Part], wanted: [Part]) -> Bool {
  every part in wanted {
    any listed in parts { listed.number == part.number }
  }
}

// Says that each side that was tried is this number's, and that what's left of it has had the
// last sweep's level, and is listed.
spec fn Attempt.has_run_out_on(self, number: Nat) -> Bool {
  @below.whole.value() == number.value() - 1
    and @below.has_resisted(@failed_at)
    and lists(@in_the_way, @below.composites)
    and if @above is some(above) {
      above.whole.value() == number.value() + 1
        and above.has_resisted(@failed_at)
        and lists(@in_the_way, above.composites)
    }
}

type Search {
  hints: List<Nat>,
  steps: Map<Nat, Step> = Map(),
  stuck: Map<Nat, Attempt> = Map(),
  plans: Plans = Plans.new(),
}
  claim every number, attempt in @stuck { attempt.has_run_out_on(number) }

// Returns true if trying again in this sweep would do nothing new.
fn Attempt.covers(self, sweep: Sweep) -> Bool {
  @failed_at >= sweep.level and (sweep.sides is :minus_only or @above is not none)
}

// Tries to add steps for a number that passed the screening, and for the factors that it rests on.
fn Search.try_proof(edit self, number: Nat, sweep: Sweep) -> Bool fails Evidence {
  claim if succeeds and not result {
    @stuck.get(number) is some(attempt) and attempt.covers(sweep)
  }

  if number == two or @steps.has(number) { return true }
  if @stuck.get(number) is some(attempt) and attempt.covers(sweep) { return false }
  earlier = @stuck.swap_remove(number)

  var below = earlier?.below else @start_factoring(:minus, number)
  if @try_side(:minus, number, edit below, sweep) { return true }
  var in_the_way = @obstacles(below, sweep)
  if sweep.sides is :minus_only {
    @stuck[number] = Attempt { below, above: none, failed_at: sweep.level, in_the_way }
    return false
  }

  var above = earlier?.above else @start_factoring(:plus, number)
  if @try_side(:plus, number, edit above, sweep) { return true }
  add_new(edit in_the_way, @obstacles(above, sweep))
  @stuck[number] = Attempt { below, above, failed_at: sweep.level, in_the_way }
  false
}

fn Search.start_factoring(self, side: Side, number: Nat) -> Factoring {
  Factoring.new(pocklington.neighbor(side, number), @hints)
}

// Goes on factoring one neighbor of the number, until that gives a step or its turn is over.
fn Search.try_side(
  edit self,
  side: Side,
  number: Nat,
  edit factoring: Factoring,
  sweep: Sweep,
) -> Bool fails Evidence {
  claim factoring.whole == old factoring.whole
  claim if succeeds and not result { factoring.has_resisted(sweep.level) }

  var unproven = Set<Nat>()
  loop {
    usable = factoring.factors.filter(factor => not unproven.has(factor.prime))
    chosen = choose_factors(side, usable, number) else {
      if factoring.split_one(edit @plans, composite => sweep.level_for(composite)) { continue }
      if sweep.retests_factors_beside(number) and factoring.expose_one() { continue }

      // A composite that ran ahead has had the sweep's level too.
      prove every part in factoring.composites { part.has_resisted(sweep.level) } by {
        curve_plan.higher_level_has_more_curves(sweep.level, sweep.level_for(part.number))
      }

      return false
    }

    if @first_unproven(chosen, sweep) is some(prime) {
      unproven.add(prime)
    } else {
      @steps[number] = find_step(side, number, chosen)
      return true
    }
  }
}

fn Search.first_unproven(edit self, factors: [Factor], sweep: Sweep) -> Nat? {
  // The largest is the likeliest to fail. One that turns out to be composite is passed over too,
  // and is only split if there's no way round it.
  for factor in reverse factors {
    if not (@try_factor(factor.prime, sweep) catch _ { false }) { return factor.prime }
  }

  none
}

fn Search.try_factor(edit self, prime: Nat, sweep: Sweep) -> Bool fails Evidence {
  for turn in sweep.sweeps_for_factor() {
    if @try_proof(prime, turn) { return true }
  }

  false
}

// Lists each composite once, though several of the factors may be stuck on the same one.
fn Search.obstacles(self, factoring: Factoring, sweep: Sweep) -> List<Part> {
  proved require factoring.has_resisted(sweep.level)
  claim lists(result, factoring.composites)
  claim every part in result { part.has_resisted(sweep.level) }

  var parts = List<Part>()
  add_new(edit parts, factoring.composites)
  for factor in factoring.factors {
    if @stuck.get(factor.prime) is some(attempt) and attempt.covers(sweep) {
      proof curve_plan.higher_level_has_more_curves(sweep.level, attempt.failed_at)
      add_new(edit parts, attempt.in_the_way)
    }
  }

  parts
}

fn add_new(edit parts: List<Part>, more: [Part]) {
  claim (old parts).is_prefix_of(parts) and lists(parts, more)
  claim every part in parts { (old parts).has(part) or more.has(part) }

  for part in more {
    if not parts.any(known => known.number == part.number) { parts.push(part) }
  }
}

// Lists the steps that the number rests on, each just once. A factor is below its number, so in
// rising order each step comes after those that it needs.
fn Search.steps_for(self, number: Nat) -> List<Step> {
  var needed = List<Step>(), seen = Set<Nat>(), waiting: List<Nat> = [number]
  while waiting.pop() is some(prime) {
    if prime == two or not seen.add(prime) { continue }
    step = @steps.get(prime) else panic("a step is only added after those of its factors")
    for factor in step.factors { waiting.push(factor.prime) }
    needed.push(step)
  }

  needed.sort_with((a, b) => is_less(a.number, b.number))
  needed
}

fn Search.outcome_for_prime(self, number: Nat) -> Outcome {
  :prime(certificate.for_prime(number, @steps_for(number)))
}

// Fails with the evidence if the number is composite.
fn look_for_proof(number: Nat, effort: Level, hints: [Nat], sides: Sides) -> Outcome
    fails Evidence {
  claim if succeeds and result is :unproven(stuck) {
    stuck.has_run_out_on(number)
      and stuck.failed_at >= effort
      and if sides is :both { stuck.above is not none }
  }

  claim if succeeds and result is :unproven(_) {
    screening.is_settled_by_trial(number)
      or screening.passes_rounds(number, 0, screening.thorough_rounds)
  }

  if screening.find_evidence(number) is some(evidence) { fail evidence }

  schedule = Schedule { bits: number.bit_length(), effort, allowed_sides: sides }
  var search = Search { hints }
  for sweep in schedule.sweeps() {
    if search.try_proof(number, sweep) { return search.outcome_for_prime(number) }
    if sweep.retests_number() and screening.look_harder(number) is some(evidence) { fail evidence }
  }

  attempt = search.stuck.get(number) else panic("a number that has no step is stuck")
  :unproven(attempt)
}

fn confirm(text: Str, expected: Verdict) {
  claim checker.check(text) == expected

  verdict = checker.check(text) catch fault {
    panic("the search made a certificate that's {fault}")
  }

  if verdict != expected { panic("the search made a certificate for another number") }
}

// Leaves the small steps out of a prime's certificate. What remains goes through the checker too.
pub fn shorten(text: Str, number: Nat) -> Text {
  claim result == certificate.without_small_steps(text)
  claim checker.check(result) == :prime(number)

  short = certificate.without_small_steps(text)
  confirm(short, :prime(number))
  short
}

// Longer numbers get less, so that giving up takes a minute or two up to a few thousand digits.
pub fn default_effort(number: Nat) -> Level {
  // However long the number is, it gets more than trial division.
  claim result >= 1

  match number.bit_length() {
    0..=1_200 => 4
    1_201..=3_500 => 3
    3_501..=10_000 => 2
    else => 1
  }
}

pub fn decide(number: Nat, effort: Level, hints: [Nat] = [], sides: Sides = :both) -> Outcome {
  require is_less(one, number)

  // A verdict comes with a certificate for this very number, whose text the checker accepts.
  claim if result is :prime(text) {
    checker.check(text) == :prime(number) and is_prime(number.value())
  }

  claim if result is :composite(text) {
    checker.check(text) == :composite(number) and is_composite(number.value())
  }

  // What it gives up on is composite, and has had all of the effort.
  claim if result is :unproven(attempt) {
    every part in attempt.in_the_way { part.has_resisted(effort) }
  }

  // It only gives up once the effort has run out on every side that it may use.
  claim if result is :unproven(attempt) {
    attempt.has_run_out_on(number)
      and attempt.failed_at >= effort
      and if sides is :both { attempt.above is not none }
  }

  // The count is written out, so that the claim doesn't follow a change to the search's.
  claim if result is :unproven(_) {
    screening.is_settled_by_trial(number) or screening.passes_rounds(number, 0, 24)
  }

  outcome = look_for_proof(number, effort, hints, sides) catch evidence {
    :composite(certificate.for_composite(number, evidence))
  }

  match outcome {
    :prime(text) => confirm(text, :prime(number))
    :composite(text) => confirm(text, :composite(number))
    :unproven(attempt) => {
      proof curve_plan.higher_level_has_more_curves(effort, attempt.failed_at)
    }
  }

  outcome
}
