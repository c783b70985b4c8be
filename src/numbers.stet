// Whole numbers of any size, and what it costs to work with them.
import big { Integer }
import ./work { Budget }

pub fn whole(n: Int) -> Integer {
  claim result.value() == n

  Integer.from_int(n)
}

// The number's length in machine words.
pub fn words(n: Integer) -> Size { n.magnitude.limbs.size }

// The steps that it takes to multiply or divide numbers of these lengths, and to store the result.
pub fn product_steps(a_words: Size, b_words: Size) -> Size {
  20 + a_words + b_words + a_words * b_words / 2
}

pub fn is_one(n: Integer) -> Bool { n.to_int() == 1 }

// Returns none unless `divisor` goes into `n` exactly.
pub fn exact_quotient(n: Integer, divisor: Integer) -> Integer? {
  division = try n.div_rem_truncated(divisor)
  if division.remainder.is_zero() { division.quotient } else { none }
}

// The greatest common divisor, which is 0 only if all the numbers are.
pub fn gcd(all: [Integer], edit budget: Budget) -> Integer {
  var common = big.Nat.zero()
  for n in all {
    budget.spend(10, product_steps(common.limbs.size, words(n)))
    common = common.gcd(n.magnitude)
    if common.to_u64() == 1 { break }
  }

  common.to_integer()
}
