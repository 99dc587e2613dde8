// How hard to look for a factor, and the tables that all the curves of one level share.
import big { Nat }
import ./arithmetic { one }
import ./small_primes

pub const top_level = 7

// Level 0 is trial division, and each of the others adds curves.
pub type Level = Int where 0 <= it <= top_level
pub type CurveLevel = Int where 1 <= it <= top_level

// A curve finds the prime p if its order modulo p is made of prime powers up to `bound`, and at
// most one more prime, up to `second_stage_ratio` times that.
pub data Settings { digits: Int, bound: Int, curves: Int, stride: Int }
  where stride % 4 == 2, stride / 2 <= bound

const second_stage_ratio = 100

// A level's curves find most factors of its number of digits. The stride is the second stage's
// giant step. It has many small divisors, and is near the square root of the distance to cover.
const settings_from_level_1 = [
  Settings { digits: 10, bound: 200, curves: 32, stride: 210 },
  Settings { digits: 15, bound: 2_000, curves: 32, stride: 1_050 },
  Settings { digits: 20, bound: 11_000, curves: 96, stride: 2_310 },
  Settings { digits: 25, bound: 50_000, curves: 304, stride: 6_930 },
  Settings { digits: 30, bound: 250_000, curves: 704, stride: 11_550 },
  Settings { digits: 35, bound: 1_000_000, curves: 1_808, stride: 30_030 },
  Settings { digits: 40, bound: 3_000_000, curves: 5_104, stride: 30_030 },
]

pub fn settings_for(level: CurveLevel) -> Settings { settings_from_level_1[level - 1] }

// Curves are numbered through all the levels, so that none is tried twice.
pub fn curves_up_to(level: Level) -> Int {
  settings_from_level_1[..level].sum(settings => settings.curves)
}

pub proof fn higher_level_has_more_curves(lower: Level, higher: Level) {
  claim if lower <= higher { curves_up_to(lower) <= curves_up_to(higher) }
}

// Each prime of the second stage is a multiple of the stride, plus or minus one of the offsets.
pub data Plan {
  settings: Settings,
  multiplier: Nat,  // the product of the prime powers up to the bound
  offsets: List<Int>,
  // Item g lists the positions in `offsets` that give a prime with g + 1 strides.
  pairs: List<List<u16>>,
}

// Multiplies in halves, so that the long multiplications are few.
fn product(words: [u64]) -> Nat {
  match words {
    [] => one
    [word] => Nat.from_u64(word)
    else => product(words[..words.size / 2]).mul(product(words[words.size / 2..]))
  }
}

fn highest_power(prime: Int, bound: Int) -> u64 {
  var power = prime
  while power * prime <= bound { power *= prime }
  u64(power)
}

pub fn Plan.new(level: CurveLevel) -> Plan {
  claim result.settings == settings_for(level)

  settings = settings_for(level)
  stride = settings.stride
  second_bound = settings.bound * second_stage_ratio
  primes = small_primes.below(second_bound + 1)
  first_stage = primes.partition_point(prime => prime <= settings.bound)

  var offsets = List<Int>(), position = List.filled(stride / 2, u16(0))
  for offset in 1..stride / 2 {
    if offset.gcd(stride) == 1 {
      position[offset] = u16(offsets.size)
      offsets.push(offset)
    }
  }

  // One multiplication serves the primes on both sides of a multiple, so an offset is listed once.
  var pairs = List.filled((second_bound + stride / 2) / stride, List<u16>())
  var last_strides = List.filled(stride / 2, 0)
  for prime in primes[first_stage..] {
    strides = (Int(prime) + stride / 2) / stride
    offset = (Int(prime) - strides * stride).abs()
    if last_strides[offset] != strides { pairs[strides - 1].push(position[offset]) }
    last_strides[offset] = strides
  }

  powers = primes[..first_stage].map(prime => highest_power(prime, settings.bound))
  Plan { settings, multiplier: product(powers), offsets, pairs }
}

// The plans of the levels, each made when it's first needed.
pub type Plans { pub readonly made: List<Plan> = [] }
  claim every at, plan in @made { settings_from_level_1.get(at) == plan.settings }

pub fn Plans.new() -> Plans { Plans {} }

pub fn Plans.make_up_to(edit self, level: CurveLevel) {
  claim @made.size >= level

  while @made.size < level { @made.push(Plan.new(@made.size + 1)) }
}

pub fn Plans.for_level(self, level: CurveLevel) -> read Plan {
  require level <= @made.size
  claim result.settings == settings_for(level)

  @made[level - 1]
}
