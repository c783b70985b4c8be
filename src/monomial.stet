// The letters of a term, such as x^2y.
part proofs/monomial

import ./points { Point }

pub data Power { letter: Char, exponent: Size }

pub type Monomial { pub readonly powers: List<Power> }
  claim are_standard(@powers)

// The letters are in alphabetical order, and no exponent is 0.
pub spec fn are_standard(powers: [Power]) -> Bool {
  (every power in powers { power.exponent > 0 }) and every j in 0..powers.size {
    every i in 0..j { powers[i].letter < powers[j].letter }
  }
}

pub spec fn degree(powers: [Power]) -> Int {
  claim result >= 0

  powers.sum(power => Int(power.exponent))
}

pub spec fn exponent(powers: [Power], letter: Char) -> Int {
  claim 0 <= result <= degree(powers)

  powers.sum(power => if power.letter == letter { Int(power.exponent) } else { 0 })
}

pub spec fn Monomial.is_product_of(self, a: Monomial, b: Monomial) -> Bool {
  every letter: Char {
    exponent(@powers, letter) == exponent(a.powers, letter) + exponent(b.powers, letter)
  }
}

// Higher degrees are written first, and then the dictionary's order: x^2, xy, y^2, x, y, 1.
pub spec fn Monomial.is_before(self, other: Monomial) -> Bool {
  opaque

  degree(@powers) > degree(other.powers)
    or (degree(@powers) == degree(other.powers)
      and any letter: Char { leads_at(@powers, other.powers, letter) })
}

// This is the first letter whose exponents differ, and `a` has the higher one.
pub spec fn leads_at(a: [Power], b: [Power], letter: Char) -> Bool {
  exponent(a, letter) > exponent(b, letter) and every earlier: Char {
    earlier >= letter or exponent(a, earlier) == exponent(b, earlier)
  }
}

pub spec fn Power.value(self, point: Point) -> Int { point.number(@letter).power(@exponent) }

pub spec fn powers_value(powers: [Power], point: Point) -> Int {
  if powers.size == 0 { 1 } else { powers[0].value(point) * powers_value(powers[1..], point) }
}

pub spec fn Monomial.value(self, point: Point) -> Int { powers_value(@powers, point) }

pub fn Monomial.one() -> Monomial {
  claim every point: Point { result.value(point) == 1 }

  Monomial { powers: [] }
}

pub fn Monomial.of(letter: Char, exponent: Size = 1) -> Monomial {
  claim every point: Point { result.value(point) == point.number(letter).power(exponent) }

  Monomial { powers: if exponent == 0 { [] } else { [Power { letter, exponent }] } }
}

pub fn Monomial.is_one(self) -> Bool { @powers.is_empty() }

pub fn Monomial.degree(self) -> Size {
  claim result == degree(@powers)

  @powers.sum(power => Int(power.exponent))
}

pub fn Monomial.exponent_of(self, letter: Char) -> Size {
  claim result == exponent(@powers, letter)

  @powers.first_where(power => power.letter == letter)?.exponent else 0
}

pub fn Monomial.mul(self, other: Monomial) -> Monomial {
  claim every point: Point { result.value(point) == @value(point) * other.value(point) }
  claim result.is_product_of(self, other)

  Monomial { powers: merged(@powers, other.powers) }
}

fn merged(a: [Power], b: [Power]) -> List<Power> {
  proved require are_standard(a), are_standard(b)
  claim are_standard(result)
  claim every power in result {
    any source in a + b { source.letter == power.letter }
  }

  claim every letter: Char {
    exponent(result, letter) == exponent(a, letter) + exponent(b, letter)
  }

  claim every point: Point {
    powers_value(result, point) == powers_value(a, point) * powers_value(b, point)
  }

  [x, ..] = a else return copy b
  [y, ..] = b else return copy a
  if x.letter < y.letter { return prepended(x, merged(a[1..], b)) }
  if y.letter < x.letter { return prepended(y, merged(a, b[1..])) }

  both = Power { letter: x.letter, exponent: x.exponent + y.exponent }
  prove every point: Point { both.value(point) == x.value(point) * y.value(point) } by {
    power_of_sum(point.number(x.letter), x.exponent, y.exponent)
  }

  prepended(both, merged(a[1..], b[1..]))
}

fn prepended(first: Power, take rest: List<Power>) -> List<Power> {
  claim result == [first] + old rest
  claim every point: Point {
    powers_value(result, point) == first.value(point) * powers_value(old rest, point)
  }

  rest.insert(0, first)
  rest
}

// Returns none unless `divisor` goes into this one.
pub fn Monomial.div(self, divisor: Monomial) -> Monomial? {
  claim if result is some(quotient) { @is_product_of(quotient, divisor) }

  if divisor.powers.any(power => @exponent_of(power.letter) < power.exponent) { return none }
  quotient = @with_exponents(power => power.exponent - divisor.exponent_of(power.letter))
  proof {
    exponents_are_listed(@powers)
    exponents_are_listed(divisor.powers)
    exponents_are_listed(quotient.powers)
  }

  quotient
}

pub fn Monomial.gcd(self, other: Monomial) -> Monomial {
  claim every letter: Char {
    exponent(result.powers, letter)
      == min(exponent(@powers, letter), exponent(other.powers, letter))
  }

  common = @with_exponents(power => min(power.exponent, other.exponent_of(power.letter)))
  proof { exponents_are_listed(common.powers) }

  common
}

pub fn Monomial.without(self, letter: Char) -> Monomial {
  claim result.powers == @powers.filter(power => power.letter != letter)

  Monomial { powers: @powers.filter(power => power.letter != letter) }
}

// Returns the monomial whose `k`th power is this one, if there is one.
pub fn Monomial.root(self, k: Size) -> Monomial? {
  if @powers.any(power => power.exponent % k != 0) { return none }
  @with_exponents(power => power.exponent / k)
}

fn Monomial.with_exponents(self, change: fn(Power) -> Size) -> Monomial {
  powers = @powers.map(power => Power { ..power, exponent: change(power) })
  Monomial { powers: powers.filter(power => power.exponent > 0) }
}

// Returns -1 if this one is written before `other`, 1 if after, and 0 if they're the same.
pub fn Monomial.compare(self, other: Monomial) -> Int {
  claim if result < 0 {
    @is_before(other)
  } else if result > 0 {
    other.is_before(self)
  } else {
    self == other
  }

  if @degree() != other.degree() { return (other.degree() - @degree()).sign() }
  for at, mine in @powers {
    theirs = other.powers[at]
    proof { first_difference(other.powers, @powers, at) }

    if mine.letter != theirs.letter {
      return if mine.letter < theirs.letter { -1 } else { 1 }
    }

    if mine.exponent != theirs.exponent { return (theirs.exponent - mine.exponent).sign() }
  }

  // The degrees are equal, so the other has no letters left over.
  proof only_the_empty_has_no_degree(other.powers[@powers.size..])
  0
}

pub fn Monomial.text(self) -> Text {
  @powers.map(power => "{power.letter}{exponent_text(power.exponent)}").join("")
}

pub fn exponent_text(exponent: Size) -> Text {
  if exponent == 1 { "" } else { "^{exponent}" }
}

test "letters are merged in alphabetical order" {
  x = Monomial.of('x')
  expect Monomial.of('y', 3).mul(x).mul(Monomial.of('a')).mul(x).text() == "ax^2y^3"
}

test "monomials are ordered as a textbook writes them" {
  (x, y) = (Monomial.of('x'), Monomial.of('y'))
  in_order = [x.mul(x), x.mul(y), y.mul(y), x, y, Monomial.one()]
  (i, j) = (each(0..6), each(0..6))
  expect in_order[i].compare(in_order[j]) == (i - j).sign()
}
