// Lenstra's elliptic curve method, on Montgomery curves B y^2 = x^3 + A x^2 + x.
//
// Modulo a prime p of the number, a curve's points form a group of about p items. If its order has
// only small factors, a multiple of any point reaches infinity there, and p then divides its z.
import big { Nat }
import ./arithmetic { is_one, difference, one, quotient }
import ./curve_plan { Plan }
import ./rings { Ring }
import ./small_primes

// The point whose first coordinate is x / z. A point and its negative look the same.
data Point<V> { x: V, z: V }

// `a24` is (A + 2) / 4, and `start` is the first coordinate of a point on the curve.
data Curve<V> { a24: V, start: V }

// Returns 1 / word modulo the number, as (1 + k * number) / word for the k that makes that whole.
fn word_inverse(word: u32, number: Nat) -> Nat? {
  k = word - try small_primes.inverse(u32(small_primes.remainder(number, word)), word)
  quotient(number.mul(Nat.from_u64(k)).add(one), Nat.from_u64(word))
}

// Suyama's curves, whose orders are multiples of 12, and so likelier to have only small factors.
fn suyama<R: Ring>(ring: R, number: Nat, index: Int) -> Curve<R.Value>? {
  sigma = u32(index + 6)
  u = sigma * sigma - 5
  v = 4 * sigma
  over_u = try word_inverse(u, number)
  over_16v = try word_inverse(16 * v, number)

  // a24 = (v - u)^3 (3 u + v) / (16 u^3 v), and start = (u / v)^3.
  minus_a24 = Nat.from_u64(u - v).mul(over_u).pow(3).mul(Nat.from_u64(3 * u + v)).mul(over_16v)
  Curve {
    a24: ring.enter(minus_a24.mul(difference(number, one))),
    start: ring.enter(Nat.from_u64(16 * u).mul(over_16v).pow(3)),
  }
}

// The formulas only need a point's x + z and x - z, which a doubling and an addition can share.
data Folded<V> { sum: V, difference: V }

inline fn fold<R: Ring>(ring: R, point: Point<R.Value>) -> Folded<R.Value> {
  Folded { sum: ring.add(point.x, point.z), difference: ring.sub(point.x, point.z) }
}

inline fn double<R: Ring>(ring: R, point: Folded<R.Value>, a24: R.Value) -> Point<R.Value> {
  sum_squared = ring.square(point.sum)
  difference_squared = ring.square(point.difference)
  four_xz = ring.sub(sum_squared, difference_squared)
  Point {
    x: ring.mul(sum_squared, difference_squared),
    z: ring.mul(four_xz, ring.add(difference_squared, ring.mul(a24, four_xz))),
  }
}

// Returns p + q, once its x is multiplied by the z of p - q, and its z by the x of p - q.
inline fn unscaled_sum<R: Ring>(ring: R, p: Folded<R.Value>, q: Folded<R.Value>) -> Point<R.Value> {
  first = ring.mul(p.difference, q.sum)
  second = ring.mul(p.sum, q.difference)
  Point { x: ring.square(ring.add(first, second)), z: ring.square(ring.sub(first, second)) }
}

// Returns p + q, given `gap`, which is p - q.
fn add<R: Ring>(
  ring: R,
  p: Point<R.Value>,
  q: Folded<R.Value>,
  gap: Point<R.Value>,
) -> Point<R.Value> {
  sum = unscaled_sum(ring, fold(ring, p), q)
  Point { x: ring.mul(sum.x, gap.z), z: ring.mul(sum.z, gap.x) }
}

// Multiplies the starting point by Montgomery's ladder. `low` and `high` always differ by that
// point, whose z is 1.
fn first_stage<R: Ring>(ring: R, curve: Curve<R.Value>, multiplier: Nat) -> Point<R.Value> {
  var low = Point { x: curve.start, z: ring.enter(one) }
  var high = double(ring, fold(ring, low), curve.a24)
  for bit in reverse 0..multiplier.bit_length() - 1 {
    is_set = multiplier.has_bit(bit)
    if is_set { swap(edit low, edit high) }
    folded = fold(ring, low)
    high = unscaled_sum(ring, folded, fold(ring, high))
    high.z = ring.mul(high.z, curve.start)
    low = double(ring, folded, curve.a24)
    if is_set { swap(edit low, edit high) }
  }

  low
}

// Returns each point's x over one common z, the product of them all. That takes no inverse.
fn over_common_z<R: Ring>(ring: R, points: [Point<R.Value>]) -> List<R.Value> {
  var xs = List<R.Value>(), others = ring.enter(one)
  for point in points {
    xs.push(ring.mul(point.x, others))
    others = ring.mul(others, point.z)
  }

  others = ring.enter(one)
  for at in reverse 0..points.size {
    xs[at] = ring.mul(xs[at], others)
    others = ring.mul(others, points[at].z)
  }

  xs
}

// Lists the point times each of the plan's offsets, and then times each multiple of its stride.
fn baby_and_giant_steps<R: Ring>(
  ring: R,
  point: Point<R.Value>,
  a24: R.Value,
  plan: Plan,
) -> List<Point<R.Value>> {
  var steps = List<Point<R.Value>>()
  twice = fold(ring, double(ring, fold(ring, point), a24))
  var previous = point, current = point
  for odd in 1..plan.settings.stride / 2 by 2 {
    if plan.offsets.get(steps.size) == odd { steps.push(current) }
    (previous, current) = (current, add(ring, current, twice, previous))
  }

  previous = double(ring, fold(ring, current), a24)
  stride = fold(ring, previous)
  current = double(ring, stride, a24)
  for _ in plan.pairs {
    steps.push(previous)
    (previous, current) = (current, add(ring, current, stride, previous))
  }

  steps
}

// Returns a value that p divides if the point's order modulo p is one of the plan's primes. For a
// prime g + b or g - b, the point times g and the point times b then have the same x.
fn second_stage<R: Ring>(ring: R, point: Point<R.Value>, a24: R.Value, plan: Plan) -> R.Value {
  xs = over_common_z(ring, baby_and_giant_steps(ring, point, a24, plan))

  // With two products, a multiplication needn't wait for the one before it.
  var product = ring.enter(one), other_product = ring.enter(one)
  for index, positions in plan.pairs {
    giant = xs[plan.offsets.size + index]
    for position in positions {
      product = ring.mul(product, ring.sub(giant, xs[position]))
      swap(edit product, edit other_product)
    }
  }

  ring.mul(product, other_product)
}

fn run_curve<R: Ring>(ring: R, number: Nat, index: Int, plan: Plan) -> Nat? {
  curve = try suyama(ring, number, index)
  point = first_stage(ring, curve, plan.multiplier)
  var divisor = ring.scaled(point.z).gcd(number)
  if is_one(divisor) {
    divisor = ring.scaled(second_stage(ring, point, curve.a24, plan)).gcd(number)
  }

  if is_one(divisor) or divisor == number { none } else { divisor }
}

// Tries the curve with this index on an odd number. A divisor that it finds may be composite, but
// isn't 1 or the number itself.
pub fn find_divisor(number: Nat, index: Int, plan: Plan) -> Nat? {
  match rings.limbs_for(number) {
    1 => run_curve(rings.narrow<1>(number), number, index, plan)
    2 => run_curve(rings.narrow<2>(number), number, index, plan)
    3 => run_curve(rings.narrow<3>(number), number, index, plan)
    4 => run_curve(rings.narrow<4>(number), number, index, plan)
    5 => run_curve(rings.narrow<5>(number), number, index, plan)
    6 => run_curve(rings.narrow<6>(number), number, index, plan)
    7 => run_curve(rings.narrow<7>(number), number, index, plan)
    8 => run_curve(rings.narrow<8>(number), number, index, plan)
    else => run_curve(rings.wide(number), number, index, plan)
  }
}
