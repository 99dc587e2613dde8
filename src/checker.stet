// Checks a whole certificate. It uses nothing of the search that makes one.
import big { Nat }
import ./arithmetic { common_divisor, is_less, is_one, is_same, difference, one, power_mod }
import ./certificate { Evidence, Line, Reader, Side, Verdict }
import ./number_theory { is_composite, is_prime }
import ./pocklington

pub type Problem =
  | no_heading
  | not_a_step(Side)
  | unproven_factor(Nat)
  | flawed_step(Side, pocklington.Flaw)
  | no_step_for_heading
  | not_evidence
  | false_evidence(Evidence)
  | no_evidence

pub data Fault { line_number: Int, problem: Problem }

fn Problem.message(self) -> Text {
  match self {
    :no_heading => "expected `prime N` or `composite N`"
    :not_a_step(side) => "expected `{side.keyword} N witness A rest R factors Q Q^E ...`"
    :unproven_factor(factor) => "no earlier step proves the factor {factor} prime"
    :flawed_step(_, :below_two) => "N has to be above 1"
    :flawed_step(:minus, :wrong_product) => "the rest times the factors isn't N - 1"
    :flawed_step(:minus, :too_little_factored) =>
      "the factors are too few: (product + 1)^2 isn't above N"
    :flawed_step(:minus, :power_is_not_one) => "witness^(N-1) isn't 1 modulo N"
    :flawed_step(:minus, :shares_a_divisor(prime)) =>
      "witness^((N-1)/{prime}) - 1 has a divisor in common with N"
    :flawed_step(:plus, :wrong_product) => "the rest times the factors isn't N + 1"
    :flawed_step(:plus, :too_little_factored) =>
      "the factors are too few: (product - 1)^2 isn't above N"
    :flawed_step(:plus, :power_is_not_one) => "V(N+1) isn't 2 modulo N"
    :flawed_step(:plus, :shares_a_divisor(prime)) =>
      "V((N+1)/{prime}) - 2 has a divisor in common with N"
    :no_step_for_heading => "no step proves this number"
    :not_evidence => "expected `divisor D` or `fermat-witness A`"
    :false_evidence(:divisor(_)) => "this isn't a divisor of N that's above 1 and below N"
    :false_evidence(:fermat(_)) => "the witness has to be from 1 to N - 1, with witness^(N-1) not 1"
    :no_evidence => "no evidence follows"
  }
}

pub Fault is Shown {
  fn text(self) -> Text { "faulty at line {@line_number}: {@problem.message()}" }
}

spec fn has_step(number: Nat, lines: [Line]) -> Bool {
  any line in lines { line is :step(step) and step.number == number }
}

// The limit is written out, so that the claims don't follow a change to the code's.
spec fn needs_no_step(number: Nat) -> Bool {
  number.value() < 1_000_000 and is_prime(number.value())
}

spec fn is_covered(number: Nat, lines: [Line]) -> Bool {
  needs_no_step(number) or has_step(number, lines)
}

spec fn is_true_evidence(evidence: Evidence, n: Int) -> Bool {
  match evidence {
    :divisor(d) => 1 < d.value() < n and n % d.value() == 0
    :fermat(a) => 0 < a.value() < n and big.power(a.value(), n - 1) % n != 1
  }
}

spec fn is_sound(line: Line, above: [Line], verdict: Verdict) -> Bool {
  match line {
    :blank => true
    :step(step) => verdict is :prime(_)
      and pocklington.meets_conditions(step)
      and every factor in step.factors { is_covered(factor.prime, above) }
    :evidence(evidence) =>
      verdict is :composite(number) and is_true_evidence(evidence, number.value())
    :heading(_) | :mistyped_step(_) | :unreadable => false
  }
}

spec fn is_sound_up_to(lines: [Line], end: Int, verdict: Verdict) -> Bool {
  0 <= end <= lines.size
    and every index in 1..end { is_sound(lines[index], lines[..index], verdict) }
}

// Says that every line under the heading is sound, and that they settle its verdict.
spec fn proves(lines: [Line], verdict: Verdict) -> Bool {
  is_sound_up_to(lines, lines.size, verdict) and match verdict {
    :prime(number) => is_covered(number, lines)
    :composite(_) => any line in lines { line is :evidence(_) }
  }
}

// Says that this is the first line that isn't sound. If they all are, the heading is at fault.
spec fn is_first_fault(lines: [Line], line_number: Int, verdict: Verdict) -> Bool {
  if line_number == 1 { return is_sound_up_to(lines, lines.size, verdict) }
  1 < line_number <= lines.size
    and is_sound_up_to(lines, line_number - 1, verdict)
    and not is_sound_up_to(lines, line_number, verdict)
}

// A small number that has no step isn't taken on trust.
fn is_small_prime(number: Nat) -> Bool {
  claim result == needs_no_step(number)

  small = certificate.as_small(number) else return false
  if small < 2 { return false }
  var divisor: u32 = 2
  while divisor * divisor <= small {
    if small % divisor == 0 { return false }
    divisor += 1
  }

  proof number_theory.trial_division_is_enough(small, divisor)
  true
}

fn is_known_prime(number: Nat, proven: Set<Nat>) -> Bool {
  proven.has(number) or is_small_prime(number)
}

// Returns what's wrong with a line under a `prime` heading, given the primes proved above it.
fn step_problem(line: Line, proven: Set<Nat>) -> Problem? {
  proved require every prime in proven { is_prime(prime.value()) }
  claim if result is none and line is :step(step) { is_prime(step.number.value()) }
  claim if line is :step(step) {
    (result is none)
      == (pocklington.meets_conditions(step) and every factor in step.factors {
        proven.has(factor.prime) or needs_no_step(factor.prime)
      })
  } else {
    (result is none) == (line is :blank)
  }

  // A step is faulted for its first unproven factor if it has one, and otherwise for its first
  // flaw.
  claim if line is :step(step) and result is some(problem) {
    if step.factors.find_where(factor => not is_known_prime(factor.prime, proven)) is some(at) {
      problem is :unproven_factor(prime) and prime == step.factors[at].prime
    } else {
      problem is :flawed_step(side, flaw)
        and side == step.side
        and pocklington.is_first_flaw(step, flaw)
    }
  }

  match line {
    :blank => none
    :step(step) => {
      for factor in step.factors {
        if not is_known_prime(factor.prime, proven) { return :unproven_factor(factor.prime) }
      }

      :flawed_step(step.side, try pocklington.find_flaw(step))
    }
    :mistyped_step(side) => :not_a_step(side)
    // Nothing says which kind of step was meant, so the advice is for the usual one.
    :heading(_) | :evidence(_) | :unreadable => :not_a_step(:minus)
  }
}

fn check_prime(number: Nat, edit reader: Reader) {
  proved require reader.line_number == 1 and reader.lines()[0] is :heading(_)
  claim if succeeds { is_prime(number.value()) }
  claim succeeds == proves(old reader.lines(), :prime(number))
  claim if fails Fault(fault) {
    is_first_fault(old reader.lines(), fault.line_number, :prime(number))
  }

  var proven = Set<Nat>()
  while reader.next() is some(line) {
    decreases reader.lines().size - reader.line_number
    invariant reader.lines() == old reader.lines() and reader.line_number >= 1

    // Nothing gets into the set but a true prime, so a later step can rest on any of them.
    invariant every prime in proven { is_prime(prime.value()) }
    invariant every prime: Nat {
      proven.has(prime) == has_step(prime, reader.lines()[..reader.line_number])
    }

    invariant is_sound_up_to(reader.lines(), reader.line_number, :prime(number))

    if step_problem(line, proven) is some(problem) {
      fail Fault { line_number: reader.line_number, problem }
    }

    if line is :step(step) { proven.add(step.number) }
  }

  if not is_known_prime(number, proven) {
    fail Fault { line_number: 1, problem: :no_step_for_heading }
  }
}

fn shows_composite(evidence: Evidence, number: Nat) -> Bool {
  claim result == is_true_evidence(evidence, number.value())
  claim if result { is_composite(number.value()) }

  if evidence is :divisor(divisor) {
    prove if divisor.value() > 0 {
      (number_theory.gcd(number.value(), divisor.value()) == divisor.value())
        == (number.value() % divisor.value() == 0)
    } by {
      number_theory.divides_gcd(divisor.value(), number.value(), divisor.value())
    }
  }

  if evidence is :fermat(base) {
    prove if is_prime(number.value()) and 0 < base.value() < number.value() {
      big.power(base.value(), number.value() - 1) % number.value() == 1
    } by {
      number_theory.fermat(base.value(), number.value())
    }
  }

  match evidence {
    :divisor(divisor) => is_less(one, divisor)
      and is_less(divisor, number)
      and is_same(common_divisor(number, divisor), divisor)
    :fermat(base) => not base.is_zero()
      and is_less(base, number)
      and not is_one(power_mod(base, difference(number, one), number))
  }
}

fn check_composite(number: Nat, edit reader: Reader) {
  proved require reader.line_number == 1 and reader.lines()[0] is :heading(_)
  claim if succeeds { is_composite(number.value()) }
  claim succeeds == proves(old reader.lines(), :composite(number))
  claim if fails Fault(fault) {
    is_first_fault(old reader.lines(), fault.line_number, :composite(number))
  }

  var has_evidence = false
  while reader.next() is some(line) {
    decreases reader.lines().size - reader.line_number

    // Reading moves on through the same lines that the claims are about.
    invariant reader.lines() == old reader.lines() and reader.line_number >= 1
    invariant is_sound_up_to(reader.lines(), reader.line_number, :composite(number))
    invariant has_evidence
      == any above in reader.lines()[..reader.line_number] { above is :evidence(_) }

    if line is :blank { continue }
    line_number = reader.line_number
    :evidence(evidence) = line else fail Fault { line_number, problem: :not_evidence }
    if not shows_composite(evidence, number) {
      fail Fault { line_number, problem: :false_evidence(evidence) }
    }

    has_evidence = true
  }

  if not has_evidence { fail Fault { line_number: 1, problem: :no_evidence } }
}

// Returns the verdict on the certificate's first line if the other lines prove it, or else fails
// with the first fault.
pub fn check(text: Str) -> Verdict {
  // Whatever the text is, a verdict that comes back is true.
  claim if succeeds and result is :prime(number) { is_prime(number.value()) }
  claim if succeeds and result is :composite(number) { is_composite(number.value()) }

  // Every sound certificate gets its heading's verdict, and any other gets its first faulty line.
  claim if certificate.parse(text) returns parsed {
    if parsed.size > 0 and parsed[0] is :heading(heading) {
      succeeds == proves(parsed, heading)
        and (if succeeds { result == heading })
        and (if fails Fault(fault) { is_first_fault(parsed, fault.line_number, heading) })
    } else {
      fails Fault(fault) and fault.line_number == 1
    }
  }

  // No text can make it run for ever, or panic unless a number takes terabytes. The only recursion
  // of ours halves a list.
  claim terminates
  claim never panics except [arithmetic.power_mod, "deep recursion"]

  var reader = Reader.new(text)
  some(:heading(verdict)) = reader.next() else fail Fault { line_number: 1, problem: :no_heading }
  match verdict {
    :prime(number) => check_prime(number, edit reader)
    :composite(number) => check_composite(number, edit reader)
  }

  verdict
}
