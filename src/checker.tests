import tasks
import ./helpers { is_prime_by_division }

const million = """
  prime 1000003
  step 41 witness 3 rest 5 factors 2^3
  step 83 witness 2 rest 2 factors 41
  step 499 witness 2 rest 6 factors 83
  step 166667 witness 2 rest 334 factors 499
  step 1000003 witness 2 rest 6 factors 166667
  """

const mixed = """
  prime 1613
  step 17 witness 3 rest 1 factors 2^4
  plus-step 67 witness 3 rest 4 factors 17
  step 269 witness 2 rest 4 factors 67
  plus-step 1613 witness 3 rest 6 factors 269
  """

fn outcome(text: Str) -> Text {
  "{check(text)}" catch fault { "{fault}" }
}

// Sound certificates

expect outcome(million) == "prime 1000003"
expect outcome(million + "\n\n") == "prime 1000003"
expect outcome("prime 2") == "prime 2"
expect outcome("prime 5") == "prime 5"
expect outcome("composite 561\ndivisor 33") == "composite 561"
expect outcome("composite 341\nfermat-witness 3") == "composite 341"

test "either kind of step may rest on the other, or settle the first line" {
  expect outcome(mixed) == "prime 1613"
  expect outcome(mixed.replace("prime 1613", "prime 269")) == "prime 269"

  mersenne = "170141183460469231731687303715884105727"
  expect outcome("prime {mersenne}\nplus-step {mersenne} witness 3 rest 1 factors 2^127\n")
    == "prime {mersenne}"
}

// Which line is at fault

test "each fault is reported at its line" {
  expect outcome("") == "faulty at line 1: expected `prime N` or `composite N`"
  expect outcome(million.replace("prime 1000003", "prime 1000001"))
    == "faulty at line 1: no step proves this number"
  expect outcome(million.replace("rest 5", "rest 6"))
    == "faulty at line 2: the rest times the factors isn't N - 1"
  expect outcome(million.replace("rest 2 factors 41", "rest 41 factors 2"))
    == "faulty at line 3: the factors are too few: (product + 1)^2 isn't above N"
  expect outcome(million.replace("499 witness 2", "499 witness 499"))
    == "faulty at line 4: witness^(N-1) isn't 1 modulo N"
  expect outcome(million.replace("166667 witness 2", "166667 witness 1"))
    == "faulty at line 5: witness^((N-1)/499) - 1 has a divisor in common with N"
  expect outcome(million.replace("rest 6 factors 166667", "rest 2 factors 500001"))
    == "faulty at line 6: no earlier step proves the factor 500001 prime"
  expect outcome(million + "\nprime 4")
    == "faulty at line 7: expected `step N witness A rest R factors Q Q^E ...`"
}

test "the verdict has to be on the first line, and later blank lines count in line numbers" {
  expect check("\n" + million) fails Fault { line_number: 1, problem: :no_heading }
  expect check("prime 3\n\n \r\ndivisor 3") fails Fault {
    line_number: 4,
    problem: :not_a_step(:minus),
  }

  expect check("composite 9\n\n \r\nrubbish") fails Fault { line_number: 4, problem: :not_evidence }
}

test "of two faults, the first is reported, even if the second is unreadable" {
  expect check(million.replace("rest 2 ", "rest 3 ").replace("rest 334", "rubbish")) fails Fault {
    line_number: 3,
    problem: :flawed_step(:minus, :wrong_product),
  }
}

test "damage never makes the checker hang, or accept an unproven number" (at: u16, byte: u8?) {
  var damaged = copy million.bytes
  index = Int(at) % damaged.size
  if byte is some(new_byte) { damaged[index] = new_byte } else { damaged.truncate(index) }
  limits = tasks.Limits { cpu: :total(1s), memory: 1 << 28 }
  said = tasks.isolated(limits: limits, () => outcome(damaged.utf8_lossy()))

  // Losing the first digit leaves 000003, which needs no step.
  if index == "prime ".size and said == "prime 3" { return }
  expect said == "prime 1000003" or said.starts_with("faulty at line ")
}

// A step's conditions

test "a step for 1 is faulted for that, since its arithmetic is right" {
  expect outcome("prime 1\nstep 1 witness 1 rest 0 factors {each("2^2", "2")}")
    == "faulty at line 2: N has to be above 1"
}

test "a plus-step is faulted for the first condition that it breaks" {
  three = "step 3 witness 2 rest 1 factors 2"
  expect outcome("prime 1\nplus-step 1 witness 3 rest 1 factors 2 1000033 1000003")
    == "faulty at line 2: no earlier step proves the factor 1000033 prime"
  expect outcome("prime 1\nplus-step 1 witness 3 rest 1 factors 2")
    == "faulty at line 2: N has to be above 1"
  expect outcome(mixed.replace("step 269", "plus-step 269"))
    == "faulty at line 4: the rest times the factors isn't N + 1"
  expect outcome("prime 71\n{three}\nplus-step 71 witness 5 rest 8 factors 3^2\n")
    == "faulty at line 3: the factors are too few: (product - 1)^2 isn't above N"
  expect outcome("prime 47\nplus-step 47 witness 4 rest 3 factors 2^4\n")
    == "faulty at line 2: V(N+1) isn't 2 modulo N"
  expect outcome("prime 47\n{three}\n\nplus-step 47 witness 7 rest 1 factors 3 2^4\n")
    == "faulty at line 4: V((N+1)/3) - 2 has a divisor in common with N"
}

test "the other rules for steps apply to a plus-step" {
  seven = "plus-step 7 witness 3 rest 1 factors 2^3"
  expect check("prime 1000003\n{seven}") fails Fault {
    line_number: 1,
    problem: :no_step_for_heading,
  }

  expect check("composite 15\n{seven}") fails Fault { line_number: 2, problem: :not_evidence }
  expect check("prime 7\n{seven}^1") fails Fault { line_number: 2, problem: :not_a_step(:plus) }
  expect check("prime 7\n{seven}\n{seven} 2") fails Fault { line_number: 3, .. }
}

test "a small step that's given is still checked" {
  expect outcome("""
    prime 1000003
    step 166667 witness 2 rest 335 factors 499
    step 1000003 witness 2 rest 6 factors 166667
    """)
    == "faulty at line 2: the rest times the factors isn't N - 1"
  expect outcome("prime 7\nplus-step 7 witness 3 rest 2 factors 2^3")
    == "faulty at line 2: the rest times the factors isn't N + 1"
}

// Which numbers need a step

test "a number needs no step exactly when it's a prime below a million" {
  // 997^2 is the last square of a prime below the limit. 2^32 + 3 and 2^64 + 3 both end like 3.
  start = each(0, 997 * 997 - 100, 1_000_000 - 100, 1 << 32)
  for number in start..start + 200 {
    expect outcome("prime {number}\n")
      == if number < 1_000_000 and is_prime_by_division(number) {
        "prime {number}"
      } else {
        "faulty at line 1: no step proves this number"
      }
  }

  expect check("prime 18446744073709551619") fails Fault { problem: :no_step_for_heading, .. }
}

test "a small factor needs no step, in either kind of step" {
  expect outcome(
    "prime 20001442004147\n"
      + "plus-step 20001442004147 witness 3 rest 2650884 factors 11^2 127 491\n"
  ) == "prime 20001442004147"

  number = "57896044618658097711785492504343953926634992332820282019728792003956564819949"
  factor = "74058212732561358302231226437062788676166966415465897661863160754340907"
  rest = "226337107439344281818252539631594403"
  expect outcome("""
    prime {number}
    step 1923133 witness 2 rest 516 factors 3727
    step 31757755568855353 witness 19 rest 96057473 factors 2^3 3 31 107 4153
    step {factor} witness 2 rest {rest} factors 2 353 57467 132049 1923133 31757755568855353
    step {number} witness 2 rest 781764 factors {factor}

    """)
    == "prime {number}"
}

test "any of the small steps can be left out, and the others can come in any order" {
  lines = million.lines()
  var steps = List<Str>()
  for line in lines[1..5] {
    if each(true, false) { steps.push(line) }
  }

  steps.push(lines[5])
  if each(true, false) { steps.reverse() }
  expect outcome("{lines[0]}\n{steps.join("\n")}") == "prime 1000003"
}

test "a factor of a million or more still needs a step" {
  expect outcome("prime 36000109\nstep 36000109 witness 2 rest 36 factors 1000003\n")
    == "faulty at line 2: no earlier step proves the factor 1000003 prime"
}

const large_steps = """
  prime 3456010469
  step 1000003 witness 2 rest 6 factors 166667
  step 36000109 witness 2 rest 36 factors 1000003
  step 864002617 witness 2 rest 24 factors 36000109
  step 3456010469 witness 2 rest 4 factors 864002617
  """

test "a certificate of large steps is faulty without any one line, or with any two swapped" {
  expect outcome(large_steps) == "prime 3456010469"
  lines = large_steps.lines()
  for i in 0..lines.size {
    var shorter = copy lines
    _ = shorter.remove(i)
    expect check(shorter.join("\n")) fails Fault { .. }
    for j in 0..i {
      var swapped = copy lines
      swapped.swap(i, j)
      expect outcome(swapped.join("\n")).starts_with("faulty at line {j + 1}:")
    }
  }
}

test "a step can't rest on itself, on 1 or on 0" {
  factor = each("15", "1", "0")
  expect outcome("prime 15\nstep 15 witness 14 rest 14 factors {factor}")
    == "faulty at line 2: no earlier step proves the factor {factor} prime"
}

test "a small composite can't stand in for a prime factor" {
  // Each step meets every other condition, though 15 and 9 are composite.
  expect outcome("prime 15\nstep 15 witness 14 rest 1 factors 14")
    == "faulty at line 2: no earlier step proves the factor 14 prime"
  expect outcome("prime 9\nplus-step 9 witness 7 rest 1 factors 10")
    == "faulty at line 2: no earlier step proves the factor 10 prime"
}

// Evidence for a composite

test "evidence is accepted exactly when it's true" {
  for number in 0..40 {
    for given in 0..45 {
      accepted = "composite {number}"
      expect (outcome("{accepted}\ndivisor {given}") == accepted)
        == (1 < given < number and number % given == 0)

      var power = 1
      for _ in 1..number { power = power * given % number }
      expect (outcome("{accepted}\nfermat-witness {given}") == accepted)
        == (0 < given < number and power != 1)
    }
  }
}

test "a composite needs evidence, and nothing else" {
  expect outcome("composite 15\n\n") == "faulty at line 1: no evidence follows"
  expect outcome("composite 15\ndivisor 3\ndivisor 4")
    == "faulty at line 3: this isn't a divisor of N that's above 1 and below N"
  expect outcome("composite 15\nfermat-witness 4\ndivisor 4")
    == "faulty at line 2: the witness has to be from 1 to N - 1, with witness^(N-1) not 1"
  expect outcome("composite 15\nstep 3 witness 2 rest 1 factors 2")
    == "faulty at line 2: expected `divisor D` or `fermat-witness A`"
}

// Advice for a mistyped line

const step_advice = "expected `step N witness A rest R factors Q Q^E ...`"
const plus_step_advice = "expected `plus-step N witness A rest R factors Q Q^E ...`"

test "a mistyped plus-step is told to look like one, but only under `prime N`" {
  expect outcome("prime 47\n\n\n  plus-step 47 witness x rest 3 factors 2^4\n")
    == "faulty at line 4: {plus_step_advice}"
  expect outcome("prime 47\nplus-steps 47 witness 3 rest 3 factors 2^4\nplus-step 47\n")
    == "faulty at line 2: {step_advice}"
  expect outcome("composite 561\ndivisor 3\nplus-step 47\n")
    == "faulty at line 3: expected `divisor D` or `fermat-witness A`"
  expect outcome("plus-step 47") == "faulty at line 1: expected `prime N` or `composite N`"
}

test "however a sound step is mistyped after its first word, following the advice mends it" {
  lines = mixed.lines()
  at = each(1..lines.size)
  words = lines[at].words().list()
  var mistyped = copy words
  match each("replace", "drop", "cut") {
    "replace" => mistyped[each(1..words.size)] = "x"
    "drop" => _ = mistyped.remove(each(1..words.size))
    else => mistyped.truncate(each(1..words.size))
  }

  space = each(" ", "\t")
  said = outcome(mixed.replace(lines[at], "{space}{mistyped.join(space)}\r"))
  [reason, form, ""] = said.split('`').list() else panic("there's no advice")
  expect reason == "faulty at line {at + 1}: expected "
  mended = form
    .replace("N", words[1])
    .replace("A", words[3])
    .replace("R", words[5])
    .replace("Q Q^E ...", words[7])
  expect outcome(mixed.replace(lines[at], mended)) == "prime 1613"
}

// Memory

// Allows the checker as much memory again as the text takes.
fn frugal_outcome(text: Str) -> Text {
  tasks.isolated(limits: tasks.Limits { memory: text.size }, () => outcome(text))
}

test "blank lines take no memory" {
  expect frugal_outcome("prime 7" + "\n".repeat(200_000)) == "prime 7"
}

test "a list of numbers takes no memory to be faulted" {
  expect frugal_outcome("1000003\n".repeat(25_000))
    == "faulty at line 1: expected `prime N` or `composite N`"
}

table Piece | text: Str {
  prime     | "prime 7"
  composite | "composite 9"
  step      | "step 3 witness 2 rest 1 factors 2"
  plus_step | "plus-step 7 witness 3 rest 1 factors 2^3"
  divisor   | "divisor 3"
  number    | "1000003"
  nothing   | ""
}

test "whatever is repeated, as lines or as words, it takes no memory and changes no answer" {
  heading = each(Piece.prime, :composite, :number).text
  piece = each(Piece.all).text + each("\n", "\r\n", " ")
  expect frugal_outcome("{heading}\n{piece.repeat(100_000 / piece.size)}")
    == outcome("{heading}\n{piece.repeat(2)}")
}
