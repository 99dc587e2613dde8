import ./arithmetic { difference, one }

// Limbs that make carries run a long way.
type Limb = zero | low | high | full | other(u64)

fn number_of(pattern: [Limb]) -> Nat {
  Nat.from_limbs(pattern.map(limb => match limb {
    :zero => u64(0)
    :low => 1
    :high => u64.max_value() - 1
    :full => u64.max_value()
    :other(word) => word
  }))
}

type Operation = add | sub | mul | square

// Applies each operation to the last two results, in the ring and with plain big numbers.
fn compare<R: Ring>(ring: R, modulus: Nat, first: Nat, second: Nat, operations: [Operation]) {
  var a = remainder(first, modulus), b = remainder(second, modulus)
  var x = ring.enter(first), y = ring.enter(second)
  for operation in operations {
    (plain, fast) = match operation {
      :add => (a.add(b), ring.add(x, y))
      :sub => (difference(a.add(modulus), b), ring.sub(x, y))
      :mul => (a.mul(b), ring.mul(x, y))
      :square => (a.mul(a), ring.square(x))
    }

    expect remainder(ring.scaled(fast), modulus) == ring.scaled(ring.enter(plain))
    expect ring.scaled(fast).gcd(modulus) == plain.gcd(modulus)
    (a, b) = (remainder(plain, modulus), a)
    (x, y) = (fast, x)
  }
}

fn compare_at_size<n>(pattern: [Limb], first: Nat, second: Nat, operations: [Operation]) {
  // The first is the largest modulus that fits.
  for modulus in [
    difference(one.shl(64 * n - 2), one),
    number_of(pattern).low_bits(64 * n - 3).shl(1).add(one),
  ] {
    compare(narrow<n>(modulus), modulus, first, second, operations)
    compare(wide(modulus), modulus, first, second, operations)
  }
}

test "both rings agree with plain arithmetic" (
  modulus: [Limb; 9],
  a: [Limb; 9],
  b: [Limb; 9],
  operations: List<Operation>,
) {
  compare_at_size<1>(modulus, number_of(a), number_of(b), operations)
  compare_at_size<2>(modulus, number_of(a), number_of(b), operations)
  compare_at_size<3>(modulus, number_of(a), number_of(b), operations)
  compare_at_size<4>(modulus, number_of(a), number_of(b), operations)
  compare_at_size<5>(modulus, number_of(a), number_of(b), operations)
  compare_at_size<6>(modulus, number_of(a), number_of(b), operations)
  compare_at_size<7>(modulus, number_of(a), number_of(b), operations)
  compare_at_size<8>(modulus, number_of(a), number_of(b), operations)
  compare_at_size<9>(modulus, number_of(a), number_of(b), operations)
}
