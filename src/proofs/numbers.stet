// The laws of divisibility, and of powers.
part of numbers

pub proof fn divides_multiple(d: Int, times: Int) {
  require d != 0
  claim divides_exactly(d, d * times)
}

pub proof fn divides_combination(d: Int, a: Int, times_a: Int, b: Int, times_b: Int) {
  require divides_exactly(d, a), divides_exactly(d, b)
  claim divides_exactly(d, a * times_a + b * times_b)
}

// Divisors come in pairs, and one of each pair is at most the square root.
pub proof fn has_small_partner(n: Int, d: Int, root: Int) {
  require 1 <= d <= n, root >= 0, n < (root + 1) * (root + 1), divides_exactly(d, n)
  claim d * (n / d) == n, n % d == 0, n % (n / d) == 0
  claim d <= root or 1 <= n / d <= root
}

proof fn small_divisors_suffice(n: Int, root: Int) {
  require n >= 2, root >= 0, n < (root + 1) * (root + 1), every d in 2..root + 1 { n % d != 0 }
  claim has_no_divisor(n)

  prove every d in 2..n { not divides_exactly(d, n) } by { has_small_partner(n, d, root) }
}

pub proof fn only_zero_is_small(d: Int, n: Int, left: Int) {
  require 0 <= left < d, divides_exactly(d, n - left)
  claim divides_exactly(d, n) == (left == 0)
}

pub proof fn no_square_between(root: Int, n: Int) {
  require n < 0 or (root >= 0 and root * root < n < (root + 1) * (root + 1))
  claim not is_square(n)
}

pub proof fn makes_a_square(root: Whole) { claim is_square(root.value * root.value) }

// The `big` library's claims have a power of their own.
pub proof fn powers_agree(base: Int, n: Int) {
  claim big.power(base, n) == base.power(n)

  if n > 0 { powers_agree(base, n - 1) }
}
