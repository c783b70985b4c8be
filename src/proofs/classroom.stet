// Gauss's lemma, and the theorems behind the discriminant, the rational root test and Eisenstein's
// criterion, for lists of coefficients.
import ../coefficients { item, partial_product, plus, times, value }
import ../grounds { Parts }
import ../numbers { Whole, divides_exactly, has_no_divisor }
import ../roots { Fraction }

// Euclid's lemma. Dividing the prime by `a` leaves a smaller number with the same property.
proof fn prime_divides_a_factor(prime: Int, a: Int, b: Int) {
  require has_no_divisor(prime), divides_exactly(prime, a * b)
  claim divides_exactly(prime, a) or divides_exactly(prime, b)

  (quotient, left) = (a.floor_div(prime), a.floor_mod(prime))
  if left > 0 { small_factor_drops_out(prime, left, b) }
}

proof fn small_factor_drops_out(prime: Int, a: Int, b: Int) {
  require has_no_divisor(prime), 0 < a < prime, divides_exactly(prime, a * b)
  decreases a
  claim divides_exactly(prime, b)

  if a > 1 { small_factor_drops_out(prime, prime % a, b) }
}

// The least divisor of `n` from `from` on.
spec fn next_divisor(n: Int, from: Int) -> Int {
  require 2 <= from <= n
  decreases n - from
  claim from <= result <= n,
    divides_exactly(result, n),
    every d in from..result { not divides_exactly(d, n) }

  if from == n or divides_exactly(from, n) { from } else { next_divisor(n, from + 1) }
}

// The first coefficient that the prime doesn't divide, or the list's size if there's none.
spec fn first_left(f: [Int], prime: Int) -> Int {
  opaque

  claim 0 <= result <= f.size, every i in 0..result { divides_exactly(prime, f[i]) }
  claim result == f.size or not divides_exactly(prime, f[result])

  f.find_where(n => not divides_exactly(prime, n)) else f.size
}

proof fn other_terms_are_multiples(g: [Int], h: [Int], prime: Int, count: Int) {
  spec i = first_left(g, prime)
  spec j = first_left(h, prime)

  require prime >= 2

  claim divides_exactly(
    prime,
    partial_product(g, h, i + j, count) - if count > i { item(g, i) * item(h, j) } else { 0 },
  )

  (at, other) = (first_left(g, prime), first_left(h, prime))
  numbers.divides_multiple(prime, 0)
  if count > 0 {
    other_terms_are_multiples(g, h, prime, count - 1)
    before = partial_product(g, h, at + other, count - 1)
      - if count - 1 > at { item(g, at) * item(h, other) } else { 0 }
    (a, b) = (item(g, count - 1), item(h, at + other - count + 1))
    if count - 1 < at { numbers.divides_combination(prime, before, 1, a, b) }
  }
}

// The first coefficients that are left multiply to one that's left in the product.
proof fn first_left_in_product(g: [Int], h: [Int], prime: Int) {
  require has_no_divisor(prime), first_left(g, prime) < g.size, first_left(h, prime) < h.size
  claim not divides_exactly(prime, item(times(g, h), first_left(g, prime) + first_left(h, prime)))

  (i, j) = (first_left(g, prime), first_left(h, prime))
  total = item(times(g, h), i + j)
  other_terms_are_multiples(g, h, prime, g.size)
  if divides_exactly(prime, total) { prime_divides_a_factor(prime, g[i], h[j]) }
}

proof fn item_of_split(f: [Int], parts: Parts, scale: Int, k: Int) {
  require parts.split(f, scale)
  claim item(times(parts.g, parts.h), k) == scale * item(f, k)

  coefficients.values_decide_items(times(parts.g, parts.h), scale, f, k)
}

spec fn divided(g: [Int], by: Int) -> [Int] {
  opaque

  require by != 0
  claim result.size == g.size, every i, n in g { result[i] == n / by }

  g.map(n => n / by)
}

proof fn number_comes_out(f: [Int], parts: Parts, scale: Int, by: Int) {
  require parts.split(f, scale),
    divides_exactly(by, scale),
    every n in parts.g { divides_exactly(by, n) }
  claim by != 0, Parts { g: divided(parts.g, by), h: parts.h }.split(f, scale / by)

  less = divided(parts.g, by)
  prove scale == by * (scale / by)
  prove every x: Whole {
    value(less, x.value) * value(parts.h, x.value) == scale / by * value(f, x.value)
  } by {
    coefficients.value_of_items(parts.g, [], by, less, 0, x.value)
    prove by * (value(less, x.value) * value(parts.h, x.value))
      == by * (scale / by * value(f, x.value))
  }
}

// Gauss's lemma: a split of a multiple of `f` gives a split of `f`.
pub proof fn scale_comes_out(f: [Int], parts: Parts, scale: Int) {
  require parts.split(f, scale), scale != 0
  decreases if scale < 0 { 1 - scale } else { scale }
  claim grounds.list_can_split(f)

  if scale < 0 {
    prove divides_exactly(-1, scale) and every n in parts.g { divides_exactly(-1, n) }
    scale_comes_out(f, Parts { g: divided(parts.g, -1), h: parts.h }, -scale)
  } else if scale > 1 {
    prime = next_divisor(scale, 2)
    (i, j) = (first_left(parts.g, prime), first_left(parts.h, prime))
    item_of_split(f, parts, scale, i + j)
    numbers.divides_combination(prime, scale, item(f, i + j), scale, 0)
    if i < parts.g.size and j < parts.h.size { first_left_in_product(parts.g, parts.h, prime) }
    turned = if i == parts.g.size { parts } else { Parts { g: parts.h, h: parts.g } }
    number_comes_out(f, turned, scale, prime)
    scale_comes_out(f, Parts { g: divided(turned.g, prime), h: turned.h }, scale / prime)
  }
}

// If it's (ax + b)(cx + d), its discriminant is (ad - bc)^2.
pub proof fn discriminant_is_square(f: [Int], parts: Parts) {
  require parts.split(f, 1), f.size == 3
  claim numbers.is_square(f[1] * f[1] - 4 * f[2] * f[0])

  (g, h) = (parts.g, parts.h)
  item_of_split(f, parts, 1, 0)
  item_of_split(f, parts, 1, 1)
  item_of_split(f, parts, 1, 2)
  coefficients.ends_of_times(g, h)
  root = Whole { value: g[1] * h[0] - g[0] * h[1] }
  prove f[1] * f[1] - 4 * f[2] * f[0] == root.value * root.value
  numbers.makes_a_square(root)
}

// The prime would divide the constant term of each part.
pub proof fn eisenstein_fails(f: [Int], parts: Parts, prime: Int) {
  require parts.split(f, 1)
  claim not grounds.meets_eisenstein(f, prime)

  if grounds.meets_eisenstein(f, prime) {
    (g, h) = (parts.g, parts.h)
    (i, j) = (first_left(g, prime), first_left(h, prime))
    coefficients.ends_of_times(g, h)
    item_of_split(f, parts, 1, 0)
    item_of_split(f, parts, 1, f.size - 1)
    item_of_split(f, parts, 1, i + j)

    first_left_in_product(g, h, prime)
  }
}

pub proof fn cubic_has_root(f: [Int], parts: Parts, tried: [Fraction]) {
  require parts.split(f, 1)
  claim not grounds.is_cubic_without_root(f, tried)

  if grounds.is_cubic_without_root(f, tried) {
    turned = if parts.g.size == 2 { parts } else { Parts { g: parts.h, h: parts.g } }
    (g, h) = (turned.g, turned.h)
    prove every k in 0..4 { item(times(g, h), k) == f[k] } by { item_of_split(f, turned, 1, k) }
    prove every k in 0..4 { f[k] == g[0] * item(h, k) + g[1] * item(h, k - 1) } by {
      unfold partial_product(g, h, k, 2) 3
    }

    if g[1] > 0 {
      root_is_tried(f, tried, g[1], g[0], h[2], h[1], h[0])
    } else {
      root_is_tried(f, tried, -g[1], -g[0], -h[2], -h[1], -h[0])
    }
  }
}

// If `f` is (ax + b)(cx^2 + dx + e), then -b/a is a root, and in lowest terms it's a candidate.
proof fn root_is_tried(f: [Int], tried: [Fraction], a: Int, b: Int, c: Int, d: Int, e: Int) {
  require f.size == 4, a > 0, f[3] != 0
  require f[3] == a * c, f[2] == b * c + a * d, f[1] == b * d + a * e, f[0] == b * e
  decreases a
  claim not grounds.is_cubic_without_root(f, tried)

  top = max(b, -b)
  k = common_divisor(top, a, a)
  if k > 1 {
    prove a == k * (a / k) and b == k * (b / k)
    root_is_tried(f, tried, a / k, b / k, c * k, d * k, e * k)
  } else if f[0] != 0 {
    prove roots.are_coprime(top, a)
    prove 1 <= a <= max(f[3], -f[3]) and 1 <= top <= max(f[0], -f[0])
    value_of_cubic(f, -b, a)
  }
}

// The greatest one that's at most `limit`, or 1.
spec fn common_divisor(a: Int, b: Int, limit: Int) -> Int {
  claim result == 1 or (result > 1 and divides_exactly(result, a) and divides_exactly(result, b))
  claim every d in result + 1..limit + 1 { not divides_exactly(d, a) or not divides_exactly(d, b) }

  if limit <= 1 { return 1 }
  if divides_exactly(limit, a) and divides_exactly(limit, b) {
    limit
  } else {
    common_divisor(a, b, limit - 1)
  }
}

proof fn value_of_cubic(f: [Int], top: Int, bottom: Int) {
  require f.size == 4
  claim roots.cleared_value(f, top, bottom)
    == f[0] * bottom * bottom * bottom
      + top * (f[1] * bottom * bottom + top * (f[2] * bottom + top * f[3]))

  unfold roots.cleared_value(f, top, bottom) 5
}
