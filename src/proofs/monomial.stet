// The laws of monomials, and of the order in which they're written.
part of monomial

pub proof fn exponents_are_listed(powers: [Power]) {
  require are_standard(powers)
  claim every power in powers { exponent(powers, power.letter) == power.exponent }
  claim every letter: Char {
    exponent(powers, letter) == 0 or any power in powers { power.letter == letter }
  }

  if powers.size > 0 { exponents_are_listed(powers[1..]) }
}

proof fn only_the_empty_has_no_degree(powers: [Power]) {
  require are_standard(powers)
  claim (degree(powers) == 0) == (powers.size == 0)
}

proof fn first_difference(a: [Power], b: [Power], at: Int) {
  require are_standard(a), are_standard(b), 0 <= at < a.size, at < b.size, a[..at] == b[..at]
  claim if a[at].letter < b[at].letter
      or (a[at].letter == b[at].letter and a[at].exponent > b[at].exponent) {
    leads_at(a, b, a[at].letter)
  }

  exponents_are_listed(b)
}

pub proof fn product_laws(total: Monomial, a: Monomial, b: Monomial) {
  require total.is_product_of(a, b)
  claim degree(total.powers) == degree(a.powers) + degree(b.powers)
  claim every point: Point { total.value(point) == a.value(point) * b.value(point) }

  powers_multiply(total.powers, a.powers, b.powers)
}

proof fn powers_multiply(total: [Power], a: [Power], b: [Power]) {
  require are_standard(total), are_standard(a), are_standard(b)
  require every letter: Char {
    exponent(total, letter) == exponent(a, letter) + exponent(b, letter)
  }

  decreases total.size
  claim degree(total) == degree(a) + degree(b)
  claim every point: Point {
    powers_value(total, point) == powers_value(a, point) * powers_value(b, point)
  }

  exponents_are_listed(total)
  exponents_are_listed(a)
  exponents_are_listed(b)
  if total.size > 0 {
    letter = total[0].letter
    split_off(a, letter)
    split_off(b, letter)
    powers_multiply(total[1..], after(a, letter), after(b, letter))
    prove every point: Point {
      total[0].value(point)
        == point.number(letter).power(exponent(a, letter))
          * point.number(letter).power(exponent(b, letter))
    } by {
      power_of_sum(point.number(letter), exponent(a, letter), exponent(b, letter))
    }
  }
}

spec fn after(powers: [Power], letter: Char) -> [Power] {
  if powers.size > 0 and powers[0].letter == letter { powers[1..] } else { powers }
}

proof fn split_off(powers: [Power], letter: Char) {
  require are_standard(powers), powers.size == 0 or letter <= powers[0].letter
  claim are_standard(after(powers, letter))
  claim degree(powers) == exponent(powers, letter) + degree(after(powers, letter))
  claim every other: Char {
    exponent(after(powers, letter), other)
      == if other == letter { 0 } else { exponent(powers, other) }
  }

  claim every point: Point {
    powers_value(powers, point)
      == point.number(letter).power(exponent(powers, letter))
        * powers_value(after(powers, letter), point)
  }

  exponents_are_listed(powers)
}

pub proof fn order_is_transitive(a: Monomial, b: Monomial, c: Monomial) {
  require a.is_before(b), b.is_before(c)
  claim a.is_before(c)
}

pub proof fn order_is_strict(a: Monomial, b: Monomial) {
  require a.is_before(b)
  claim a != b, degree(a.powers) >= degree(b.powers)
}

// Multiplying or dividing both sides by a monomial keeps their order.
pub proof fn order_is_kept(
  a: Monomial,
  b: Monomial,
  by: Monomial,
  a_times: Monomial,
  b_times: Monomial,
) {
  require a_times.is_product_of(a, by), b_times.is_product_of(b, by)
  claim a.is_before(b) == a_times.is_before(b_times)

  product_laws(a_times, a, by)
  product_laws(b_times, b, by)
  prove every letter: Char {
    leads_at(a.powers, b.powers, letter) == leads_at(a_times.powers, b_times.powers, letter)
  }
}

pub proof fn products_agree(first: Monomial, second: Monomial, a: Monomial, b: Monomial) {
  require first.is_product_of(a, b) or first.is_product_of(b, a), second.is_product_of(a, b)
  claim first == second

  exponents_decide(first.powers, second.powers)
}

pub proof fn exponents_decide(a: [Power], b: [Power]) {
  require are_standard(a),
    are_standard(b),
    every letter: Char { exponent(a, letter) == exponent(b, letter) }
  decreases a.size
  claim a == b

  exponents_are_listed(a)
  exponents_are_listed(b)
  if a.size > 0 { prove exponent(b, a[0].letter) > 0 }
  if a.size > 0 { exponents_decide(a[1..], b[1..]) }
}

pub proof fn one_letter_goes_by_degree(a: Monomial, b: Monomial, letter: Char) {
  require a.is_before(b), every power in a.powers + b.powers { power.letter == letter }
  claim degree(a.powers) > degree(b.powers)
}
