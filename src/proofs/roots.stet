// Why no candidate for a root is missed.
part of roots

proof fn coprime_means_gcd_is_one(top: Int, bottom: Int) {
  require 1 <= top <= Int.max_value(), 1 <= bottom <= Int.max_value()
  claim if are_coprime(top, bottom) { top.gcd(bottom) == 1 }

  common = top.gcd(bottom)
  prove divides_exactly(common, top) and divides_exactly(common, bottom) and common <= bottom
}

proof fn small_divisors_give_all(found: [Int], signed: Int, n: Int, root: Int) {
  require n == max(signed, -signed), 0 <= root, n < (root + 1) * (root + 1)
  require every small in 1..root + 1 {
    n % small != 0 or (found.has(small) and found.has(n / small))
  }

  claim has_divisors(found, signed)

  prove every d in 1..n + 1 {
    if divides_exactly(d, signed) { found.has(d) }
  } by {
    numbers.has_small_partner(n, d, root)
  }
}
