import ./helpers { small }

test "a new prime has exactly the digits that were asked for" {
  count = each(1, 2, 9, 10, 11, 19, 20, 39, 60)
  new = generate(:digits(count), u64(count))
  expect new.number.decimal().size == count and checker.check(new.certificate) == :prime(new.number)
}

test "a new prime has exactly the bits that were asked for" {
  count = each(2, 3, 31, 32, 33, 34, 62, 63, 64, 65, 128, 129)
  expect generate(:bits(count), u64(count)).number.bit_length() == count
}

// `generate` panics at a wrong length, so its claim can't show that a request is met.
test "every short length gives a prime, whatever the seed" (extra: u8, seed: u64) {
  digits = 1 + Int(extra) % 40
  bits = 2 + Int(extra) % 130
  expect generate(:digits(digits), seed).number.decimal().size == digits
  expect generate(:bits(bits), seed).number.bit_length() == bits
}

test "every prime of one digit can come up" {
  expect Set.of(List.filled_by(40, seed => generate(:digits(1), u64(seed)).number))
    == Set.of([small(2), small(3), small(5), small(7)])
}

test "the seed decides the prime" {
  expect generate(:digits(30), 1) == generate(:digits(30), 1)

  // on any machine
  expect generate(:digits(30), 1).number.decimal() == "217182010789136243737189723489"
  expect generate(:digits(30), 1).number != generate(:digits(30), 2).number
}

test "the search stays inside a span that its window overruns" {
  span = Span { low: small(1_000_000), high: small(1_000_200) }
  var rng = random.new(each(0..20))
  prime = search(span, small(6), edit rng)
  expect not is_less(prime, span.low) and is_less(prime, span.high)
}

test "the sieve agrees with division" (multiplier: u16, half_stride: u16) {
  stride = 2 * Int(half_stride) + 2
  start = 1 + stride * multiplier
  primes = small_primes.below(60)
  expect survivors(small(start), small(stride), 40, primes) == List
    .filled_by(40, i => i)
    .filter(i => primes.all(prime => (start + i * stride) % prime != 0))
}
