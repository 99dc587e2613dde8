// Fast arithmetic modulo an odd number, for the factoring. Values are in Montgomery form: x is kept
// as x * R, where R is 2^64 for each limb, which lets a product be reduced with no division.
import big { Nat }
import big/limbs
import ./arithmetic { remainder }

pub trait Ring {
  type Value: Owned + Copy

  enter(self, number: Nat) -> Self.Value

  // Returns a number that has the same divisors in common with the modulus as the value does.
  scaled(self, value: Self.Value) -> Nat
  add(self, a: Self.Value, b: Self.Value) -> Self.Value
  sub(self, a: Self.Value, b: Self.Value) -> Self.Value
  mul(self, a: Self.Value, b: Self.Value) -> Self.Value
  square(self, a: Self.Value) -> Self.Value
}

// Returns the low and high words of a * b + c + d, which always fits in two.
inline fn multiply_add(a: u64, b: u64, c: u64, d: u64) -> (u64, u64) {
  first = a *% b +% c
  second = first +% d
  (second, a.mul_high(b) +% u64(first < c) +% u64(second < d))
}

// Adds `b & mask` to `a`, and returns the carry.
inline fn add_masked(edit a: [u64], b: [u64], mask: u64) -> u64 {
  require a.size == b.size

  var carry: u64 = 0
  for i in 0..a.size {
    first = a[i] +% (b[i] & mask)
    second = first +% carry
    carry = u64(first < a[i]) | u64(second < first)
    a[i] = second
  }

  carry
}

// Subtracts `b` from `a`, and adds `modulus` back if that went below 0. Which it is can't be
// predicted, so there's no branch.
inline fn subtract_modulo(edit a: [u64], b: [u64], modulus: [u64]) {
  require a.size == b.size, a.size == modulus.size

  var borrow: u64 = 0
  for i in 0..a.size {
    first = a[i] -% b[i]
    second = first -% borrow
    borrow = u64(a[i] < b[i]) | u64(first < borrow)
    a[i] = second
  }

  _ = add_masked(edit a, modulus, 0 -% borrow)
}

// Returns how many limbs a ring needs, with two bits to spare so that no sum carries out of them.
pub fn limbs_for(modulus: Nat) -> Int { (modulus.bit_length() + 2).ceil_div(64) }

fn montgomery_form(number: Nat, modulus: [u64]) -> List<u64> {
  remainder(number.shl(64 * modulus.size), Nat.from_limbs(modulus)).low_limbs(modulus.size)
}

fn to_array<n>(words: [u64]) -> [u64; n] {
  var array = [u64(0); n]
  array.copy_from(words)
  array
}

// A ring of a few limbs, whose loops unroll and whose values stay in registers. A value is only
// reduced below twice the modulus, which a product is without a final subtraction.
pub type Narrow<n> { modulus: [u64; n], twice: [u64; n], inverse: u64 }

pub fn narrow<n>(modulus: Nat) -> Narrow<n> {
  require modulus.is_odd(), limbs_for(modulus) <= n

  Narrow {
    modulus: to_array<n>(modulus.low_limbs(n)),
    twice: to_array<n>(modulus.shl(1).low_limbs(n)),
    inverse: limbs.montgomery_inverse(modulus.limbs[0]),
  }
}

pub Narrow<n> is Ring {
  Value = [u64; n]

  fn enter(self, number: Nat) -> [u64; n] { to_array<n>(montgomery_form(number, @modulus)) }

  fn scaled(self, value: [u64; n]) -> Nat { Nat.from_limbs(value) }

  inline fn add(self, a: [u64; n], b: [u64; n]) -> [u64; n] {
    var sum = a
    _ = add_masked(edit sum, b, u64.max_value())
    subtract_modulo(edit sum, @twice, @twice)
    sum
  }

  inline fn sub(self, a: [u64; n], b: [u64; n]) -> [u64; n] {
    var difference = a
    subtract_modulo(edit difference, b, @twice)
    difference
  }

  // Each pass adds a * b[i], and then the multiple of the modulus that clears the lowest limb.
  inline fn mul(self, a: [u64; n], b: [u64; n]) -> [u64; n] {
    var total = [u64(0); n]
    for i in 0..n {
      (lowest, first_carry) = multiply_add(a[0], b[i], total[0], 0)
      multiple = lowest *% @inverse
      var product_carry = first_carry
      var reduction_carry = multiply_add(multiple, @modulus[0], lowest, 0).1
      for j in 1..n {
        product = multiply_add(a[j], b[i], total[j], product_carry)
        reduced = multiply_add(multiple, @modulus[j], product.0, reduction_carry)
        total[j - 1] = reduced.0
        product_carry = product.1
        reduction_carry = reduced.1
      }

      total[n - 1] = product_carry +% reduction_carry
    }

    total
  }

  inline fn square(self, a: [u64; n]) -> [u64; n] { @mul(a, a) }
}

// A ring of any size, on the library's multiplication, which is the faster one for long numbers.
pub type Wide { modulus: List<u64>, inverse: u64 }

pub fn wide(modulus: Nat) -> Wide {
  require modulus.is_odd()

  Wide {
    modulus: modulus.low_limbs(limbs_for(modulus)),
    inverse: limbs.montgomery_inverse(modulus.limbs[0]),
  }
}

// Returns a list that starts with `a`, and has a product's scratch space after it.
fn with_scratch(a: [u64]) -> List<u64> {
  var space = List<u64>.filled(3 * a.size, 0)
  space[..a.size].copy_from(a)
  space
}

pub Wide is Ring {
  Value = List<u64>

  fn enter(self, number: Nat) -> List<u64> { montgomery_form(number, @modulus) }

  fn scaled(self, value: List<u64>) -> Nat { Nat.from_limbs(value) }

  fn add(self, a: List<u64>, b: List<u64>) -> List<u64> {
    var sum = copy a
    _ = add_masked(edit sum, b, u64.max_value())
    subtract_modulo(edit sum, @modulus, @modulus)
    sum
  }

  fn sub(self, a: List<u64>, b: List<u64>) -> List<u64> {
    var difference = copy a
    subtract_modulo(edit difference, b, @modulus)
    difference
  }

  fn mul(self, a: List<u64>, b: List<u64>) -> List<u64> {
    size = a.size
    var space = with_scratch(a)
    limbs.montgomery_mul(edit space[..size], b, @modulus, @inverse, edit space[size..])
    space.truncate(size)
    space
  }

  fn square(self, a: List<u64>) -> List<u64> {
    size = a.size
    var space = with_scratch(a)
    limbs.montgomery_square(edit space[..size], @modulus, @inverse, edit space[size..])
    space.truncate(size)
    space
  }
}
