// Polynomials that are equal at every point have the same coefficients. So a claim about values is
// a claim about coefficients too.
import ../monomial { Power, exponent, powers_value }
import ../points { Point }
import ../poly { Poly, Term }
import ../product

// A term of a sum that hasn't been tidied: its letters may come in any order, and may repeat.
pub spec data Summand { number: Int, powers: List<Power> }

pub spec fn summands(terms: [Term], scale: Int) -> [Summand] {
  terms.map(term => Summand {
    number: scale * term.coefficient.value(),
    powers: term.letters.powers,
  })
}

pub spec fn value(sum: [Summand], point: Point) -> Int {
  sum.sum(each => each.number * powers_value(each.powers, point))
}

pub spec fn are_alike(a: [Power], b: [Power]) -> Bool {
  every letter: Char { exponent(a, letter) == exponent(b, letter) }
}

pub spec fn coefficient(sum: [Summand], powers: [Power]) -> Int {
  sum.sum(each => if are_alike(each.powers, powers) { each.number } else { 0 })
}

pub proof fn equal_values_mean_equal_terms(a: Poly, b: Poly) {
  require every point: Point { a.value(point) == b.value(point) }
  claim a == b

  prove every term in a.terms + b.terms {
    coefficient(summands(a.terms, 1), term.letters.powers)
      == coefficient(summands(b.terms, 1), term.letters.powers)
  } by {
    same_coefficient(a, summands(b.terms, 1), term.letters.powers)
  }

  coefficients_are_listed(a.terms)
  coefficients_are_listed(b.terms)
  prove every term in a.terms { b.terms.has(term) } by { is_listed(b.terms, term) }
  members_decide(a.terms, b.terms)
}

pub proof fn same_coefficient(tidy: Poly, sum: [Summand], powers: [Power]) {
  require every point: Point { value(sum, point) == tidy.value(point) }
  claim coefficient(sum, powers) == coefficient(summands(tidy.terms, 1), powers)

  difference = sum + summands(tidy.terms, -1)
  prove every point: Point { value(difference, point) == 0 } by {
    value_of_summands(tidy.terms, -1, point)
  }

  zero_has_no_coefficients(difference, powers)
  prove coefficient(summands(tidy.terms, -1), powers)
    == -coefficient(summands(tidy.terms, 1), powers)
}

pub proof fn value_of_summands(terms: [Term], scale: Int, point: Point) {
  claim value(summands(terms, scale), point) == scale * poly.terms_value(terms, point)

  if terms.size > 0 { value_of_summands(terms[1..], scale, point) }
}

pub proof fn coefficients_are_listed(terms: [Term]) {
  require poly.are_standard(terms)
  claim every term in terms {
    coefficient(summands(terms, 1), term.letters.powers) == term.coefficient.value()
  }

  if terms.size > 0 {
    prove every term in terms[1..] {
      not are_alike(terms[0].letters.powers, term.letters.powers)
    } by {
      if are_alike(terms[0].letters.powers, term.letters.powers) {
        monomial.exponents_decide(terms[0].letters.powers, term.letters.powers)
      }
    }

    coefficients_are_listed(terms[1..])
  }
}

proof fn is_listed(terms: [Term], term: Term) {
  require poly.are_standard(terms), term.coefficient.value() != 0
  require coefficient(summands(terms, 1), term.letters.powers) == term.coefficient.value()
  claim terms.has(term)

  coefficients_are_listed(terms)
  if terms.first_where(each => are_alike(each.letters.powers, term.letters.powers)) is some(found) {
    monomial.exponents_decide(found.letters.powers, term.letters.powers)
    found.coefficient.equals_by_value(term.coefficient)
  }
}

proof fn members_decide(a: [Term], b: [Term]) {
  require poly.are_standard(a), poly.are_standard(b)
  require every term in a { b.has(term) }, every term in b { a.has(term) }
  decreases a.size
  claim a == b

  if a.size > 0 {
    if a[0] != b[0] {
      monomial.order_is_transitive(a[0].letters, b[0].letters, a[0].letters)
    }

    members_decide(a[1..], b[1..])
  }
}

// Keeps the summands that match in one letter after another, until those that are left are alike.
proof fn zero_has_no_coefficients(sum: [Summand], powers: [Power]) {
  require every point: Point { value(sum, point) == 0 }
  decreases sum.size
  claim coefficient(sum, powers) == 0

  if sum.first_where(each => not are_alike(each.powers, powers)) is some(odd) {
    prove every letter: Char {
      exponent(odd.powers, letter) == exponent(powers, letter) or coefficient(sum, powers) == 0
    } by {
      kept = sum.filter(each => exponent(each.powers, letter) == exponent(powers, letter))
      prove every point: Point { value(kept, point) == 0 } by {
        each_power_is_zero(sum, letter, exponent(powers, letter), point)
      }

      zero_has_no_coefficients(kept, powers)
    }
  } else {
    ones = Point { others: 1 }
    prove every each in sum { powers_value(each.powers, ones) == 1 } by {
      value_at_ones(each.powers)
    }
  }
}

proof fn value_at_ones(powers: [Power]) {
  claim powers_value(powers, Point { others: 1 }) == 1

  if powers.size > 0 {
    value_at_ones(powers[1..])
    product.power_of_one(powers[0].exponent)
  }
}

// The value of the powers of every letter but this one.
pub spec fn rest(powers: [Power], letter: Char, point: Point) -> Int {
  opaque

  powers_value(powers.filter(power => power.letter != letter), point)
}

pub proof fn letter_comes_out(powers: [Power], letter: Char, point: Point, moved: Point) {
  require every other: Char {
    other == letter or moved.number(other) == point.number(other)
  }

  claim powers_value(powers, moved)
    == moved.number(letter).power(exponent(powers, letter)) * rest(powers, letter, point)

  if powers.size > 0 {
    letter_comes_out(powers[1..], letter, point, moved)
    power_of_sum(moved.number(letter), powers[0].exponent, exponent(powers[1..], letter))
  }
}

// What multiplies the `k`th power of the letter.
spec fn layer(sum: [Summand], letter: Char, k: Int, point: Point) -> Int {
  sum.sum(each => if exponent(each.powers, letter) == k {
    each.number * rest(each.powers, letter, point)
  } else {
    0
  })
}

// The layers from `k` up, divided by x^k, when the letter stands for x.
spec fn layers_from(sum: [Summand], letter: Char, k: Int, point: Point, x: Int) -> Int {
  sum.sum(each => if exponent(each.powers, letter) >= k {
    each.number * rest(each.powers, letter, point) * x.power(exponent(each.powers, letter) - k)
  } else {
    0
  })
}

proof fn next_layer(sum: [Summand], letter: Char, k: Int, point: Point, x: Int) {
  claim layers_from(sum, letter, k, point, x)
    == layer(sum, letter, k, point) + x * layers_from(sum, letter, k + 1, point, x)

  if sum.size > 0 { next_layer(sum[1..], letter, k, point, x) }
}

// Every positive x divides the lowest layer, so that's 0, and then the next is the lowest.
proof fn layers_are_zero(sum: [Summand], letter: Char, k: Int, point: Point, x: Int) {
  require k >= 0, x > 0, every moved: Point { value(sum, moved) == 0 }
  decreases k
  claim layers_from(sum, letter, k, point, x) == 0
  claim if k > 0 { layer(sum, letter, k - 1, point) == 0 }

  if k == 0 {
    moved = point.setting(letter, x)
    prove every each in sum {
      powers_value(each.powers, moved)
        == x.power(exponent(each.powers, letter)) * rest(each.powers, letter, point)
    } by {
      letter_comes_out(each.powers, letter, point, moved)
    }

    prove value(sum, moved) == layers_from(sum, letter, 0, point, x)
  } else {
    lowest = layer(sum, letter, k - 1, point)
    large = max(lowest, -lowest) + 1
    layers_are_zero(sum, letter, k - 1, point, large)
    next_layer(sum, letter, k - 1, point, large)
    prove lowest == 0
    layers_are_zero(sum, letter, k - 1, point, x)
    next_layer(sum, letter, k - 1, point, x)
  }
}

proof fn each_power_is_zero(sum: [Summand], letter: Char, k: Int, point: Point) {
  require k >= 0, every moved: Point { value(sum, moved) == 0 }
  claim value(sum.filter(each => exponent(each.powers, letter) == k), point) == 0

  layers_are_zero(sum, letter, k + 1, point, 1)
  value_of_layer(sum, letter, k, point)
}

proof fn value_of_layer(sum: [Summand], letter: Char, k: Int, point: Point) {
  claim value(sum.filter(each => exponent(each.powers, letter) == k), point)
    == point.number(letter).power(k) * layer(sum, letter, k, point)

  if sum.size > 0 {
    value_of_layer(sum[1..], letter, k, point)
    letter_comes_out(sum[0].powers, letter, point, point)
  }
}
