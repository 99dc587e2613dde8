import ./arithmetic { one }
import ./helpers { plain_lucas, small }

test "every small term is what the recurrence gives" {
  for modulus in 2..12 {
    for a in 0..14 {
      for index in 0..34 {
        expect term_mod(small(a), small(index), small(modulus))
          == small(plain_lucas(a, index, modulus))
      }
    }
  }
}

test "terms compose as powers do" (a: Nat, j: Nat, k: Nat, above_two: Nat) {
  modulus = above_two.add(two)
  expect term_mod(term_mod(a, j, modulus), k, modulus) == term_mod(a, j.mul(k), modulus)
}

test "it gives the Lucas-Lehmer test's answers" {
  exponent = each(61, 67, 127, 257, 521)
  last = term_mod(small(4), one.shl(exponent - 2), difference(one.shl(exponent), one))
  expect last.is_zero() == [61, 127, 521].has(exponent)
}
