import parallel

// Returns the first index in `from..to` at which `attempt` finds something, with what it found.
// Each batch of attempts runs on all cores, and the answer doesn't depend on how many there are.
pub inline fn first_find<T: Owned>(
  from: Int,
  to: Int,
  batch_size: Int,
  attempt: pure fn(Int) -> T?,
) -> (Int, T)? {
  require batch_size > 0
  claim if result is none {
    every index in from..to { attempt(index) is none }
  }

  claim if result is some(first) {
    from <= first.0 < to and every index in from..first.0 { attempt(index) is none }
  }

  for start in from..to by batch_size {
    var finds = parallel.filled_by(min(batch_size, to - start), k => attempt(start + k))
    for k, find in take finds {
      if take find is some(found) { return (start + k, found) }
    }
  }

  none
}

test "it finds what a plain loop does" (wanted: List<Bool>, from: u8, batch_size: u8) {
  var expected: (Int, Int)? = none
  for i in reverse Int(from)..wanted.size {
    if wanted[i] { expected = (i, -i) }
  }

  expect first_find(from, wanted.size, Int(batch_size) + 1, i => if wanted[i] {
    some(-i)
  } else {
    none
  }) == expected
}
