// Words for claims about polynomials in one letter, as lists in which item i goes with x^i. A list
// may end in zeros.
part proofs/coefficients

import ./numbers { Whole, divides_exactly }

pub spec fn item(f: [Int], i: Int) -> Int {
  if 0 <= i < f.size { f[i] } else { 0 }
}

// What the first `count` terms of `f` add to the coefficient of x^k in f times g.
pub spec fn partial_product(f: [Int], g: [Int], k: Int, count: Int) -> Int {
  if count <= 0 { return 0 }
  partial_product(f, g, k, count - 1) + item(f, count - 1) * item(g, k - count + 1)
}

pub spec fn times(f: [Int], g: [Int]) -> [Int] {
  opaque

  claim result.size == max(f.size + g.size - 1, 0)
  claim every k in 0..result.size { result[k] == partial_product(f, g, k, f.size) }

  range_list(0, max(f.size + g.size - 1, 0)).map(k => partial_product(f, g, k, f.size))
}

// `scale` times all the factors.
pub spec fn product_of(scale: Int, factors: [List<Int>]) -> [Int] {
  last = factors.last() else return [scale]
  times(product_of(scale, factors[..factors.size - 1]), last)
}

pub spec fn are_congruent(a: Int, b: Int, modulus: Int) -> Bool { divides_exactly(modulus, a - b) }

pub spec fn agree_modulo(f: [Int], g: [Int], modulus: Int) -> Bool {
  modulus > 0
    and every k in 0..max(f.size, g.size) { are_congruent(item(f, k), item(g, k), modulus) }
}

pub spec fn is_monic(f: [Int]) -> Bool { f.size >= 2 and f[f.size - 1] == 1 }

pub spec fn value(f: [Int], x: Int) -> Int {
  if f.size == 0 { 0 } else { f[0] + x * value(f[1..], x) }
}

// `f` plus `by` times `g`.
pub spec fn plus(f: [Int], by: Int, g: [Int]) -> [Int] {
  opaque

  claim result.size == max(f.size, g.size)
  claim every k in 0..result.size { result[k] == item(f, k) + by * item(g, k) }

  range_list(0, max(f.size, g.size)).map(k => item(f, k) + by * item(g, k))
}

pub spec fn raised(f: [Int], n: Int) -> [Int] {
  if n <= 0 { [1] } else { times(raised(f, n - 1), f) }
}
