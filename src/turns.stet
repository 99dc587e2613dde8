// Whose turn it is in the search for a proof.
//
// The effort is the highest level that the user allows. Spending all of it on the first composite
// could take hours, while another offers an easy way round. So the search makes a sweep for each
// level up to the effort. A sweep visits every prime that the proof might rest on, and tries its
// minus side and then its plus side.
import big { Nat }
import ./curve_plan { Level }

// Which neighbors of its primes a proof may use.
pub type Sides = minus_only | both

// A level takes about as long as the one before it does on a number this many times as long.
const length_per_level = 3

// Above this level, curves cost too much to spend on a number that only passed the quick rounds.
const last_quick_level = 2

// What the user asked for. The turns depend on nothing else, so they're the same on any machine.
pub data Schedule {
  bits: Int,  // the length of the user's number
  effort: Level,
  allowed_sides: Sides,
}

pub data Sweep {
  schedule: Schedule,
  level: Level,  // the least that every composite gets
  sides: Sides,
}

// Lists the sweeps in the order that they're made.
pub fn Schedule.sweeps(self) -> List<Sweep> {
  sides = @allowed_sides
  sweeps = List.filled_by(@effort + 1, level => Sweep { schedule: self, level, sides })
  if sides is :minus_only { return sweeps }

  // More readers can check a proof with no plus-step, so one that takes no curves is preferred.
  [Sweep { schedule: self, level: 0, sides: :minus_only }] + sweeps
}

// Returns the highest level that this number gets in this sweep. A short one runs ahead, to the
// level that takes it about as long as the sweep's takes the user's number. Otherwise a side that
// only has something short to split would wait for the other side's long curves.
pub fn Sweep.level_for(self, number: Nat) -> Level {
  claim @level <= result <= max(@level, @schedule.effort)

  // With one side, there's no other to wait for.
  if @sides is :minus_only { return @level }

  // Trial division and the hints are tried everywhere before any curve is.
  if @level == 0 { return 0 }

  var level = @level, times_shorter = @schedule.bits / number.bit_length()
  while level < @schedule.effort and times_shorter >= length_per_level {
    level += 1
    times_shorter /= length_per_level
  }

  level
}

// Lists the sweeps that a factor gets during this one. A factor that has just been found catches up
// from level 0, or else its minus side would get every level before its plus side got any.
pub fn Sweep.sweeps_for_factor(self) -> List<Sweep> {
  if @sides is :minus_only { return [self] }
  List.filled_by(@level + 1, level => Sweep { ..self, level })
}

// The thorough rounds of the strong test come after this level: before the costly curves, or else
// before giving up.
fn Schedule.retest_level(self) -> Level { min(@effort, last_quick_level) }

// Returns true if the user's number gets the thorough rounds once this sweep has failed.
pub fn Sweep.retests_number(self) -> Bool {
  @level == @schedule.retest_level() and @sides == @schedule.allowed_sides
}

// Returns true if the factors on a side of this prime get them once that side has failed.
pub fn Sweep.retests_factors_beside(self, prime: Nat) -> Bool {
  @level_for(prime) >= @schedule.retest_level()
}
