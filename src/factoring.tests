import ./helpers { Impostor, nat, small }
import ./turns { Schedule, Sweep }

fn Factoring.summary(self) -> Text {
  primes = @factors.map(factor => "{factor}").join(" ")
  "{primes} | {@composites.map(part => "{part.number}").join(" ")}"
}

expect Factoring.new(one).summary() == " | "
expect Factoring.new(small(2)).summary() == "2 | "
expect Factoring.new(small(720)).summary() == "2^4 3^2 5 | "
expect Factoring.new(small(65_521 * 65_521)).summary() == "65521^2 | "
expect Factoring.new(nat("13835058055282163706")).summary() == "2 3 2305843009213693951 | "
expect Factoring.new(small(2 * 65_537 * 65_539)).summary() == "2 | 4295229443"
expect Factoring.new(nat("2305843009213693951").pow(6)).summary() == "2305843009213693951^6 | "

fn factored(whole: Nat, effort: Level) -> Factoring {
  var factoring = Factoring.new(whole), plans = Plans.new()
  while factoring.split_one(edit plans, _ => effort) {}
  factoring.factors.sort_with((a, b) => is_less(a.prime, b.prime))
  factoring
}

test "curves part primes that are just beyond trial division, even if they repeat" {
  primes = [65_537, 65_539, 65_543, 65_551, 1_000_003]
  exponents = each([1, 1, 1, 1, 1], [3, 1, 0, 0, 1], [1, 2, 1, 2, 1])
  var whole = one, expected = List<Factor>()
  for at, exponent in exponents {
    whole = whole.mul(small(primes[at]).pow(exponent))
    if exponent > 0 { expected.push(Factor { prime: small(primes[at]), exponent }) }
  }

  expect factored(whole, 1).factors == expected
}

test "more effort finds larger factors" {
  whole = nat("10000000000364300000001929")
  expect factored(whole, 0).summary() == " | {whole}"
  expect factored(whole, 2).summary() == "100000000003 100000000000643 | "
}

// Few primes, so that the hints and the whole often share some.
table Prime | value: Int {
  a         | 65_537
  b         | 1_000_003
  c         | 1_000_000_007
  d         | 100_000_000_003
}

fn product_of(primes: [Prime]) -> Nat {
  var total = one
  for prime in primes { total = total.mul(small(prime.value)) }
  total
}

test "whatever the hints, a prime is found once and whole, or is still in a composite" (
  primes: [Prime; 6],
  hints: [[Prime; 2]; 3],
  count: u8,
) {
  factoring = Factoring.new(product_of(primes), hints[..count % 4].map(hint => product_of(hint)))
  for prime in Prime.all {
    times = primes.count(other => other == prime)
    found = factoring.factors.filter(factor => factor.prime == small(prime.value))
    is_left = factoring.composites.any(part => remainder(part.number, small(prime.value)).is_zero())
    expect found.map(factor => Int(factor.exponent))
      == if is_left or times == 0 { [] } else { [times] }
  }
}

// Otherwise the screening and the curves would do the same work more than once.
test "whatever the hints, no prime is left in two composites" (
  primes: [Prime; 8],
  hints: [[Prime; 3]; 3],
  count: u8,
) {
  factoring = Factoring.new(product_of(primes), hints[..count % 4].map(hint => product_of(hint)))
  for prime in Prime.all {
    expect factoring.composites.count(part => remainder(part.number, small(prime.value)).is_zero())
      <= 1
  }
}

test "hints part any two primes that they hold in another ratio than the whole does" (
  exponents: [u8; 4],
  hints: [[Prime; 5]; 2],
) {
  var primes = List<Prime>()
  for prime in Prime.all { primes.grow_by(Int(exponents[Int(prime)]) % 5, prime) }
  factoring = Factoring.new(product_of(primes), hints.map(hint => product_of(hint)))
  for p in primes {
    for q in primes {
      if p == q { continue }
      (ps, qs) = (primes.count(prime => prime == p), primes.count(prime => prime == q))
      is_together =
        factoring.composites.any(part => { remainder(part.number, product_of([p, q])).is_zero() })

      // What a hint has beyond the whole says nothing.
      expect is_together == hints.all(hint => {
        min(hint.count(prime => prime == p), ps) * qs
          == min(hint.count(prime => prime == q), qs) * ps
      })
    }
  }
}

test "useless hints change nothing" {
  whole = product_of([:a, :b])
  expect Factoring.new(whole, [small(0), one, small(77), whole]).summary() == " | {whole}"
}

test "a composite that passed for a prime is filed again, and its primes are counted whole" {
  impostor = Impostor.ordinary.number()
  var alone = Factoring.new(impostor.pow(2).shl(1))
  expect alone.summary() == "2 {impostor}^2 | "
  expect alone.expose_one() and alone.summary() == "2 | {impostor}"
  expect not alone.expose_one()

  // Here one of its primes is also found by itself, after it.
  var shared = Factoring.new(impostor.mul(Impostor.ordinary.p))
  shared.split(0, impostor)
  expect shared.summary() == "{impostor} 65707^2 | "
  expect shared.expose_one() and shared.summary() == "65707^2 131413 | "
}

test "a divisor starts the curves again, and what it leaves goes on from where it was" {
  divisor = product_of([:a, :b])
  rest = product_of([:c, :d])
  var factoring = Factoring.new(divisor.mul(rest))
  factoring.composites[0].curves_tried = 40
  factoring.split(0, divisor)
  expect factoring.composites == [Part { number: divisor }, Part { number: rest, curves_tried: 40 }]
}

test "an effort runs its first and last curves, and none of the next level's" {
  // The curve is the first to find the prime, and no other of its level does.
  (prime, curve, effort) = each(
    (98_410_416_161, 0, 1),
    (70_425_234_079, 31, 1),
    (480_511_746_297_857, 32, 2),
    (457_739_251_108_199, 63, 2),
  )
  whole = small(prime).mul(nat("170141183460469231731687303715884105727"))
  var factoring = Factoring.new(whole), plans = Plans.new()
  expect not factoring.split_one(edit plans, _ => effort - 1)
  expect factoring.composites == [Part { number: whole, curves_tried: curve / 32 * 32 }]
  expect factoring.split_one(edit plans, _ => effort) and factoring.composites.is_empty()
}

test "each composite gets the head start of its own length" {
  short = nat("1000000000000000003").mul(nat("2305843009213693951"))
  long = nat("170141183460469231731687303715884105727").mul(nat("618970019642690137449562111"))
  var factoring = Factoring.new(short.mul(long), [short]), plans = Plans.new()
  schedule = Schedule { bits: 3 * short.bit_length(), effort: 7, allowed_sides: :both }
  sweep = Sweep { schedule, level: 1, sides: :both }
  expect not factoring.split_one(edit plans, composite => sweep.level_for(composite))
  expect factoring.composites
    == [Part { number: short, curves_tried: 64 }, Part { number: long, curves_tried: 32 }]
}

test "no piece of a split counts a curve that would split it" (draws: [u32; 4]) {
  var whole = one
  for at, draw in draws {
    var prime = small((1 << (20 + 4 * at)) + Int(draw))
    while screening.find_evidence(prime) is not none { prime = prime.add(one) }
    whole = whole.mul(prime)
  }

  var factoring = Factoring.new(whole), plans = Plans.new()
  while factoring.split_one(edit plans, _ => 1) {
    for part in factoring.composites {
      for index in 0..part.curves_tried {
        expect curves.find_divisor(part.number, index, plans.for_level(1)) is none
      }
    }
  }
}
