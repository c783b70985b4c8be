// Whole numbers of any size, and what it costs to work with them.
part proofs/numbers

import big { Integer }
import ./work { Budget }

// For claims about every whole number, since `every n: Int` stops at 64 bits.
pub spec data Whole { value: Int }

pub spec fn divides_exactly(d: Int, n: Int) -> Bool {
  opaque

  d != 0 and n % d == 0
}

// What it means to be prime.
pub spec fn has_no_divisor(n: Int) -> Bool {
  n >= 2 and every d in 2..n { not divides_exactly(d, n) }
}

pub spec fn is_square(n: Int) -> Bool {
  any root: Whole { root.value * root.value == n }
}

pub fn whole(n: Int) -> Integer {
  claim result.value() == n

  Integer.from_int(n)
}

// The number's length in machine words.
pub fn words(n: Integer) -> Size { n.magnitude.limbs.size }

// The steps that it takes to multiply or divide numbers of these lengths, and to store the result.
pub fn product_steps(a_words: Size, b_words: Size) -> Size {
  20 + a_words + b_words + a_words * b_words / 8
}

pub fn is_one(n: Integer) -> Bool { n.to_int() == 1 }

// Returns none unless `divisor` goes into `n` exactly.
pub fn exact_quotient(n: Integer, divisor: Integer) -> Integer? {
  claim if result is some(quotient) { quotient.value() * divisor.value() == n.value() }

  division = try n.div_rem_truncated(divisor)
  if division.remainder.is_zero() { division.quotient } else { none }
}

// The greatest common divisor, which is 0 only if all the numbers are.
pub fn gcd(all: [Integer], edit budget: Budget) -> Integer {
  var common = big.Nat.zero()
  for n in all {
    budget.spend(20, product_steps(common.limbs.size, words(n)))
    common = common.gcd(n.magnitude)
    if common.to_u64() == 1 { break }
  }

  common.to_integer()
}

// Returns the number, 0 or more, whose `k`th power is `n`, if there is one.
pub fn exact_root(n: Integer, k: Size, edit budget: Budget) -> Integer? {
  require k >= 2

  if n.negative { return none }
  bits = n.magnitude.bit_length()
  if bits <= 1 { return n }
  if bits <= k { return none }

  // Newton's method, which comes down to the root from above.
  var root = whole(1).shl(bits.ceil_div(k))
  loop {
    budget.spend(8, product_steps(words(n), words(n)))
    division = n.div_rem_floor(root.pow(k - 1)) else panic("the root is positive")
    if division.quotient.compare(root) >= 0 {
      return if root.pow(k) == n { root } else { none }
    }

    next =
      root.mul_int(k - 1).add(division.quotient).div_rem_floor(whole(k)) else panic("k isn't 0")
    root = next.quotient
  }
}

pub fn discriminant(a: Integer, b: Integer, c: Integer) -> Integer {
  claim result.value() == b.value() * b.value() - 4 * a.value() * c.value()

  b.mul(b).sub(a.mul(c).mul_int(4))
}

test "a power has its root, and its neighbors have none" (base: u32, small: u8) {
  var budget = Budget()
  (root, k) = (whole(Int(base) + 2), Int(small) % 9 + 2)
  expect exact_root(root.pow(k), k, edit budget) == root
  expect exact_root(root.pow(k).add_int(each(-1, 1)), k, edit budget) is none
}

pub fn is_prime(n: Int) -> Bool {
  claim if result { has_no_divisor(n) }

  if n < 2 { return false }
  for d in 2..=n.isqrt() {
    if n % d == 0 { return false }
  }

  proof small_divisors_suffice(n, n.isqrt())
  true
}

// Returns `n` modulo `m`, from 0 to m - 1.
pub fn remainder(n: Integer, m: Integer) -> Integer {
  claim if m.value() > 0 {
    0 <= result.value() < m.value() and divides_exactly(m.value(), n.value() - result.value())
  }

  (n.div_rem_floor(m) else panic("a modulus isn't 0")).remainder
}

pub fn divides(d: Int, n: Integer) -> Bool {
  claim if d > 0 { result == divides_exactly(d, n.value()) }

  remainder(n, whole(d)).is_zero()
}

expect [0, 1, 2, 3, 4, 9, 25, 29, 91, 97].filter(n => is_prime(n)) == [2, 3, 29, 97]
