import ./arithmetic { one }

const hundred_bits = one.shl(99)

fn outline(sweeps: [Sweep]) -> List<(Level, Sides)> {
  sweeps.map(sweep => (sweep.level, sweep.sides))
}

test "there's a sweep for each level, after one for a proof with no curves and no plus-step" {
  expect outline(Schedule { bits: 100, effort: 2, allowed_sides: :both }.sweeps())
    == [(0, :minus_only), (0, :both), (1, :both), (2, :both)]
  expect outline(Schedule { bits: 100, effort: 1, allowed_sides: :minus_only }.sweeps())
    == [(0, :minus_only), (1, :minus_only)]
}

test "a number runs a level ahead for each third of the length, but not beyond the effort" {
  (bits, ahead) = each((99, 0), (299, 0), (300, 1), (899, 1), (900, 2), (2_700, 3), (1 << 40, 4))
  schedule = Schedule { bits, effort: 5, allowed_sides: :both }
  expect Sweep { schedule, level: 1, sides: :both }.level_for(hundred_bits) == 1 + ahead
  expect Sweep { schedule, level: 5, sides: :both }.level_for(hundred_bits) == 5

  // Trial division comes first everywhere.
  expect Sweep { schedule, level: 0, sides: :both }.level_for(hundred_bits) == 0
}

test "a factor catches up a level at a time" {
  schedule = Schedule { bits: 100, effort: 5, allowed_sides: :both }
  expect outline(Sweep { schedule, level: 2, sides: :both }.sweeps_for_factor())
    == [(0, :both), (1, :both), (2, :both)]
}

test "with one side, nothing runs ahead or catches up" {
  schedule = Schedule { bits: 2_700, effort: 5, allowed_sides: :minus_only }
  for sweep in schedule.sweeps() {
    expect sweep.level_for(hundred_bits) == sweep.level
    expect sweep.sweeps_for_factor() == [sweep]
  }
}

test "the number is retested once, after sweep 2 or else the last" {
  schedule = Schedule { bits: 100, effort: each(0..=7), allowed_sides: each(Sides.all) }
  expect outline(schedule.sweeps().filter(sweep => sweep.retests_number()))
    == [(min(schedule.effort, 2), schedule.allowed_sides)]
}

test "a prime that runs ahead has its factors retested sooner" {
  schedule = Schedule { bits: each(299, 300), effort: 5, allowed_sides: :both }
  expect Sweep { schedule, level: 1, sides: :both }.retests_factors_beside(hundred_bits)
    == (schedule.bits == 300)
}
