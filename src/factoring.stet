// A factorization that's partly done.
import big { Nat }
import ./arithmetic { is_less, is_one, one, quotient, remainder }
import ./batches
import ./certificate { Factor }
import ./curve_plan { CurveLevel, Level, Plan, Plans }
import ./curves
import ./number_theory { is_composite }
import ./roots
import ./screening
import ./small_primes

const curves_at_a_time = 16

pub data Part { number: Nat, curves_tried: Size = 0 }

// Says that the part is composite, and has had all the curves up to the end of this level.
pub spec fn Part.has_resisted(self, level: Level) -> Bool {
  is_composite(@number.value()) and @curves_tried >= curve_plan.curves_up_to(level)
}

// Runs the level's curves that the part hasn't had yet, until one finds a divisor.
fn Part.run_curves(edit self, level: CurveLevel, plan: Plan) -> Nat? {
  // Each level's curves are run with that level's bounds.
  proved require plan.settings == curve_plan.settings_for(level)
  claim @number == old @number

  // A curve is only counted once it has run to its end and found nothing.
  claim every index in old @curves_tried..@curves_tried {
    curves.find_divisor(@number, index, plan) is none
  }

  claim if result is none { @curves_tried == curve_plan.curves_up_to(level) }

  number = @number
  end = curve_plan.curves_up_to(level)
  found = batches.first_find(@curves_tried, end, curves_at_a_time, index => {
    curves.find_divisor(number, index, plan)
  })

  (index, divisor) = found else {
    @curves_tried = end
    return none
  }

  // A curve stops at its first find, so this one may still split what that leaves.
  @curves_tried = index
  divisor
}

pub type Factoring {
  pub readonly whole: Nat,
  rounds: Int = screening.quick_rounds,  // of the strong test, for a new factor
  // These only passed the screening, so the large ones still have to be proved prime.
  pub readonly factors: List<Factor> = [],
  pub readonly composites: List<Part> = [],
}
  claim every part in @composites { is_composite(part.number.value()) }

// Says that all that's left to factor has had this level.
pub spec fn Factoring.has_resisted(self, level: Level) -> Bool {
  every part in @composites { part.has_resisted(level) }
}

// Divides by `divisor` as often as it goes, and returns how often that was.
fn divide_out(edit number: Nat, divisor: Nat) -> Int {
  require is_less(one, divisor), not number.is_zero()

  var count = 0
  while number.div_rem(divisor) is some(division) and division.remainder.is_zero() {
    number = division.quotient
    count += 1
  }

  count
}

// Returns numbers above 1 that share no divisor, such that each of the given ones is a product of
// their powers.
fn coprime_pieces(numbers: [Nat]) -> List<Nat> {
  var pieces = List<Nat>()
  for number in numbers {
    var left = number
    while pieces.find_where(piece => not is_one(piece.gcd(left))) is some(at) {
      var piece = pieces.remove(at)
      common = piece.gcd(left)
      _ = divide_out(edit piece, common)
      _ = divide_out(edit left, common)
      pieces.append(coprime_pieces([common, piece]))
    }

    if not is_one(left) { pieces.push(left) }
  }

  pieces
}

// Starts with trial division and the hints, which are any numbers that may share a divisor with it.
pub fn Factoring.new(whole: Nat, hints: [Nat] = []) -> Factoring {
  require not whole.is_zero()
  claim result.whole == whole

  var factoring = Factoring { whole }, left = whole
  for word in small_primes.for_trial {
    if left.to_u64() is some(small) and u64(word) * u64(word) > small { break }
    if small_primes.remainder(left, word) == 0 {
      prime = Nat.from_u64(word)
      factoring.factors.push(Factor { prime, exponent: divide_out(edit left, prime) })
    }
  }

  // Screening is slow, so it waits until the hints have split all that they can.
  for piece in coprime_pieces([left] + hints.map(hint => hint.gcd(left))) {
    factoring.add_parts([Part { number: piece }])
  }

  factoring
}

// Files divisors of the whole, which trial division can't split, as primes or composites.
fn Factoring.add_parts(edit self, take waiting: List<Part>) {
  while waiting.pop() is some(part) {
    var number = part.number
    for factor in @factors { _ = divide_out(edit number, factor.prime) }
    if is_one(number) { continue }
    if screening.test_rounds(number, 0, @rounds) is not none {
      if roots.base_of_power(number) is some(base) {
        waiting.push(Part { ..part, number: base })
      } else {
        @composites.push(Part { ..part, number })
      }

      continue
    }

    var left = copy @whole
    @factors.push(Factor { prime: number, exponent: divide_out(edit left, number) })

    // The new prime may divide a composite that's already filed.
    for at in reverse 0..@composites.size {
      if remainder(@composites[at].number, number).is_zero() {
        waiting.push(@composites.remove(at))
      }
    }
  }
}

// Replaces a composite with a divisor of it, and what that leaves. The divisor starts the curves
// again, since a curve can find several small primes at once, and it takes weaker ones to part
// them.
fn Factoring.split(edit self, at: Int, divisor: Nat) {
  part = @composites.remove(at)
  @add_parts([Part { ..part, number: quotient(part.number, divisor) }, Part { number: divisor }])
}

// Screens the factors harder. If one turns out to be composite, it's filed as that, so that curves
// can split it, and this returns true.
pub fn Factoring.expose_one(edit self) -> Bool {
  claim result or identical(self, old self)

  at = @factors.find_where(factor => screening.look_harder(factor.prime) is not none)
    else return false
  @rounds = screening.thorough_rounds
  exposed = @factors.remove(at)
  @add_parts([Part { number: exposed.prime }])
  true
}

// Runs curves, cheapest first, until a composite splits. Returns false once each composite has had
// the level that `level_for` gives it.
pub fn Factoring.split_one(edit self, edit plans: Plans, level_for: pure fn(Nat) -> Level) -> Bool {
  claim if not result {
    every part in @composites { part.has_resisted(level_for(part.number)) }
  }

  for level in 1..=curve_plan.top_level {
    invariant every part in @composites {
      part.has_resisted(min(level - 1, level_for(part.number)))
    }

    end = curve_plan.curves_up_to(level)
    for at in 0..@composites.size {
      invariant every index, part in @composites {
        part.has_resisted(min(if index < at { level } else { level - 1 }, level_for(part.number)))
      }

      if @composites[at].curves_tried >= end { continue }
      if level > level_for(@composites[at].number) { continue }
      plans.make_up_to(level)
      if @composites[at].run_curves(level, plans.for_level(level)) is some(divisor) {
        @split(at, divisor)
        return true
      }
    }
  }

  false
}
