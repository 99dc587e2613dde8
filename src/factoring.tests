import ./helpers { nat, small }

fn Factoring.summary(self) -> Text {
  primes = @factors.map(factor => "{factor}").join(" ")
  "{primes} | {@composites.map(part => "{part.number}").join(" ")}"
}

expect Factoring.new(one).summary() == " | "
expect Factoring.new(small(2)).summary() == "2 | "
expect Factoring.new(small(720)).summary() == "2^4 3^2 5 | "
expect Factoring.new(small(65_521 * 65_521)).summary() == "65521^2 | "
expect Factoring.new(nat("13835058055282163706")).summary() == "2 3 2305843009213693951 | "
expect Factoring.new(small(2 * 65_537 * 65_539)).summary() == "2 | 4295229443"
expect Factoring.new(nat("2305843009213693951").pow(6)).summary() == "2305843009213693951^6 | "

fn factored(whole: Nat, effort: Effort) -> Factoring {
  var factoring = Factoring.new(whole), plans = Plans.new()
  while factoring.split_one(effort, edit plans) {}
  factoring.factors.sort_with((a, b) => is_less(a.prime, b.prime))
  factoring
}

test "curves part primes that are just beyond trial division, even if they repeat" {
  primes = [65_537, 65_539, 65_543, 65_551, 1_000_003]
  exponents = each([1, 1, 1, 1, 1], [3, 1, 0, 0, 1], [1, 2, 1, 2, 1])
  var whole = one, expected = List<Factor>()
  for at, exponent in exponents {
    whole = whole.mul(small(primes[at]).pow(exponent))
    if exponent > 0 { expected.push(Factor { prime: small(primes[at]), exponent }) }
  }

  expect factored(whole, 1).factors == expected
}

test "more effort finds larger factors" {
  whole = nat("10000000000364300000001929")
  expect factored(whole, 0).summary() == " | {whole}"
  expect factored(whole, 2).summary() == "100000000003 100000000000643 | "
}
