// The laws of ideals.
part of ideals

pub proof fn has_its_generators(ideal: Ideal) {
  claim ideal.has(ideal.f), ideal.has(ideal.g), ideal.has([ideal.prime])

  prove ideal.gives(Multipliers { of_f: [1] }, ideal.f)
  prove ideal.gives(Multipliers { of_g: [1] }, ideal.g)
  prove ideal.gives(Multipliers { of_prime: [1] }, [ideal.prime])
}

spec fn mixed(s: [Int], a: [Int], t: [Int], b: [Int]) -> [Int] { plus(times(s, a), 1, times(t, b)) }

// `total` is sa + tb.
pub proof fn has_combination(ideal: Ideal, total: [Int], s: [Int], a: [Int], t: [Int], b: [Int]) {
  require ideal.has(a), ideal.has(b)
  require every x: Whole {
    value(total, x.value)
      == value(s, x.value) * value(a, x.value) + value(t, x.value) * value(b, x.value)
  }

  claim ideal.has(total)

  prove every first: Multipliers {
    every second: Multipliers {
      if ideal.gives(first, a) and ideal.gives(second, b) { ideal.has(total) }
    }
  } by {
    both = Multipliers {
      of_prime: mixed(s, first.of_prime, t, second.of_prime),
      of_f: mixed(s, first.of_f, t, second.of_f),
      of_g: mixed(s, first.of_g, t, second.of_g),
    }

    prove ideal.gives(both, total)
  }
}

pub proof fn equates_what_agrees(ideal: Ideal, a: [Int], b: [Int]) {
  require agree_modulo(a, b, ideal.prime)
  claim ideal.equates(a, b)

  quotient = range_list(0, max(a.size, b.size)).map(k => (item(a, k) - item(b, k)) / ideal.prime)
  prove every x: Whole {
    value(a, x.value) == value(b, x.value) + ideal.prime * value(quotient, x.value)
  } by {
    coefficients.value_of_items(a, b, ideal.prime, quotient, 0, x.value)
  }

  prove ideal.gives(Multipliers { of_prime: quotient }, plus(a, -1, b))
}

pub proof fn equates_equals(ideal: Ideal, a: [Int], b: [Int]) {
  require every x: Whole { value(a, x.value) == value(b, x.value) }
  claim ideal.equates(a, b)
}

pub proof fn equates_in_turn(ideal: Ideal, a: [Int], b: [Int], c: [Int]) {
  require ideal.equates(a, b), ideal.equates(b, c)
  claim ideal.equates(a, c)

  has_combination(ideal, plus(a, -1, c), [1], plus(a, -1, b), [1], plus(b, -1, c))
}

pub proof fn equates_products(ideal: Ideal, a: [Int], b: [Int], c: [Int], d: [Int]) {
  require ideal.equates(a, b), ideal.equates(c, d)
  claim ideal.equates(times(a, c), times(b, d))

  has_combination(ideal, plus(times(a, c), -1, times(b, d)), c, plus(a, -1, b), b, plus(c, -1, d))
}

// `found` stands for a times b, which stand for powers of `f`.
pub proof fn powers_add(ideal: Ideal, found: [Int], a: [Int], b: [Int], f: [Int], m: Int, n: Int) {
  require m >= 0, n >= 0, ideal.equates(found, times(a, b))
  require ideal.equates(a, raised(f, m)), ideal.equates(b, raised(f, n))
  claim ideal.equates(found, raised(f, m + n))

  product = times(raised(f, m), raised(f, n))
  equates_products(ideal, a, raised(f, m), b, raised(f, n))
  equates_in_turn(ideal, found, times(a, b), product)
  prove every x: Whole { value(product, x.value) == value(raised(f, m + n), x.value) } by {
    power_of_sum(value(f, x.value), m, n)
  }

  equates_equals(ideal, product, raised(f, m + n))
}

pub proof fn powers_multiply(ideal: Ideal, a: [Int], f: [Int], m: Int, n: Int) {
  require m >= 0, n >= 0, ideal.equates(a, raised(f, m))
  decreases n
  claim ideal.equates(raised(a, n), raised(f, m * n))

  equates_equals(ideal, raised(a, n), raised(a, n))
  if n > 0 {
    powers_multiply(ideal, a, f, m, n - 1)
    powers_add(ideal, raised(a, n), raised(a, n - 1), a, f, m * (n - 1), m)
  }
}

// Division leaves a remainder that's equal to `f` wherever the divisor counts as 0.
pub proof fn equates_remainder(
  ideal: Ideal,
  f: [Int],
  quotient: [Int],
  divisor: [Int],
  remainder: [Int],
) {
  require agree_modulo(plus(remainder, 1, times(quotient, divisor)), f, ideal.prime),
    ideal.has(divisor)
  claim ideal.equates(remainder, f)

  total = plus(remainder, 1, times(quotient, divisor))
  equates_what_agrees(ideal, total, f)
  has_combination(
    ideal,
    plus(remainder, -1, f),
    [1],
    plus(total, -1, f),
    plus([], -1, quotient),
    divisor,
  )
}

// `a` stands for a multiple of `b`.
pub proof fn has_what_it_equates(ideal: Ideal, a: [Int], by: Int, b: [Int]) {
  require ideal.has(b), ideal.equates(a, plus([], by, b)) or (by == 1 and ideal.equates(a, b))
  claim ideal.has(a)

  if ideal.equates(a, plus([], by, b)) {
    has_combination(ideal, a, [1], plus(a, -1, plus([], by, b)), [by], b)
  }
}

// `difference` stands for a - b, and `a` for `exact`. So adding exact - b to the ideal brings it
// in.
pub proof fn has_the_difference(ideal: Ideal, difference: [Int], a: [Int], exact: [Int], b: [Int]) {
  require ideal.g.size == 0,
    ideal.equates(a, exact),
    agree_modulo(difference, plus(a, -1, b), ideal.prime)

  spec wider = Ideal { ..ideal, g: plus(exact, -1, b) }
  claim wider.has(ideal.f), wider.has(difference)

  has_its_generators(wider)
  prove every by: Multipliers {
    if ideal.gives(by, plus(a, -1, exact)) { wider.has(plus(a, -1, b)) }
  } by {
    prove wider.gives(Multipliers { ..by, of_g: [1] }, plus(a, -1, b))
  }

  equates_what_agrees(wider, difference, plus(a, -1, b))
  has_what_it_equates(wider, difference, 1, plus(a, -1, b))
}
