test "a prime's certificate reads back" (number: Nat, steps: List<Step>) {
  written = steps.filter(step => not step.factors.is_empty())
  var expected: List<Line> = [:heading(:prime(number))]
  for step in written { expected.push(:step(step)) }
  expect parse(for_prime(number, written)) == expected
}

test "a composite's certificate reads back" (number: Nat, evidence: Evidence) {
  expect parse(for_composite(number, evidence))
    == [:heading(:composite(number)), :evidence(evidence)]
}

test "spaces and line endings don't matter" {
  expect parse(" step  13\twitness 2 rest 3 factors 2^2 \r\n \r\n")
    == parse("step 13 witness 2 rest 3 factors 2^2\n\n")
}

test "a line that only starts like a step is a mistyped one of that kind" {
  line = each(
    "step",
    "step 13 witness 2 rest 3 factors",
    "plus-step 7 witness 3 rest 1 factors",
    "step 13 witness 2 factors 2^2",
    "step 13 witness 2 rest 3 factors 2^",
    "step 13 witness 2 rest 3 factors 2^0",
    "step 13 witness 2 rest 3 factors 2^-1",
    "step 13 witness 2 rest 3 factors 2^2^1",
    "step 13 witness 2 rest 3 factors 2^99999999999999999999",
  )
  expect parse(line) == [:mistyped_step(if line.starts_with("plus") { :plus } else { :minus })]
}

test "anything else is unreadable" {
  line = each(
    "prime",
    "prime -7",
    "prime 7 11",
    "prime 0x7",
    "Prime 7",
    "minus-step 13 witness 2 rest 3 factors 2^2",
  )
  expect parse(line) == [:unreadable]
}

test "an exponent can be up to 2^63 - 1" {
  expect parse_factor("2^9223372036854775807")?.exponent == Int.max_value()
  expect parse_factor("2^9223372036854775808") is none
}

test "a number may be longer than the library's usual limit" {
  digits = "7".repeat(5_001)
  expect parse_number(digits)?.decimal() == digits
}

test "just the steps below a million are left out, and the others keep their order" (
  heading: Nat,
  drawn: List<(Step, i8?)>,
) {
  limit = Nat.from_u64(1_000_000)
  steps = drawn.filter(((step, _)) => not step.factors.is_empty()).map(((step, offset)) => Step {
    ..step,
    number: offset.map(near => Nat.from_u64(u64(1_000_000 + Int(near)))) else step.number,
  })

  expect without_small_steps(for_prime(heading, steps))
    == for_prime(heading, steps.filter(step => step.number.compare(limit) >= 0))
}
