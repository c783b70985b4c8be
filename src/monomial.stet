// The letters of a term, such as x^2y.

// A number for each letter. A letter that's left out stands for 0.
pub type Point = Map<Char, Int>

pub data Power { letter: Char, exponent: Size }

// The letters are in alphabetical order, and no exponent is 0.
pub type Monomial { pub readonly powers: List<Power> }

pub spec fn Power.value(self, point: Point) -> Int { (point.get(@letter) else 0).power(@exponent) }

pub spec fn powers_value(powers: [Power], point: Point) -> Int {
  if powers.size == 0 { 1 } else { powers[0].value(point) * powers_value(powers[1..], point) }
}

pub spec fn Monomial.value(self, point: Point) -> Int { powers_value(@powers, point) }

pub fn Monomial.one() -> Monomial {
  claim every point: Point { result.value(point) == 1 }

  Monomial { powers: [] }
}

pub fn Monomial.of(letter: Char, exponent: Size = 1) -> Monomial {
  claim every point: Point {
    result.value(point) == (point.get(letter) else 0).power(exponent)
  }

  Monomial { powers: if exponent == 0 { [] } else { [Power { letter, exponent }] } }
}

pub fn Monomial.is_one(self) -> Bool { @powers.is_empty() }

pub fn Monomial.degree(self) -> Size { @powers.sum(power => Int(power.exponent)) }

pub fn Monomial.exponent_of(self, letter: Char) -> Size {
  @powers.first_where(power => power.letter == letter)?.exponent else 0
}

pub fn Monomial.mul(self, other: Monomial) -> Monomial {
  claim every point: Point { result.value(point) == @value(point) * other.value(point) }

  Monomial { powers: merged(@powers, other.powers) }
}

fn merged(a: [Power], b: [Power]) -> List<Power> {
  claim every point: Point {
    powers_value(result, point) == powers_value(a, point) * powers_value(b, point)
  }

  [x, ..] = a else return copy b
  [y, ..] = b else return copy a
  if x.letter < y.letter { return prepended(x, merged(a[1..], b)) }
  if y.letter < x.letter { return prepended(y, merged(a, b[1..])) }

  both = Power { letter: x.letter, exponent: x.exponent + y.exponent }
  prove every point: Point { both.value(point) == x.value(point) * y.value(point) } by {
    power_of_sum(point.get(x.letter) else 0, x.exponent, y.exponent)
  }

  prepended(both, merged(a[1..], b[1..]))
}

fn prepended(first: Power, take rest: List<Power>) -> List<Power> {
  claim every point: Point {
    powers_value(result, point) == first.value(point) * powers_value(old rest, point)
  }

  rest.insert(0, first)
  rest
}

// Returns none unless `divisor` goes into this one.
pub fn Monomial.div(self, divisor: Monomial) -> Monomial? {
  if divisor.powers.any(power => @exponent_of(power.letter) < power.exponent) { return none }
  @with_exponents(power => power.exponent - divisor.exponent_of(power.letter))
}

pub fn Monomial.gcd(self, other: Monomial) -> Monomial {
  @with_exponents(power => min(power.exponent, other.exponent_of(power.letter)))
}

pub fn Monomial.without(self, letter: Char) -> Monomial {
  Monomial { powers: @powers.filter(power => power.letter != letter) }
}

// Returns the monomial whose `k`th power is this one, if there is one.
pub fn Monomial.root(self, k: Size) -> Monomial? {
  if @powers.any(power => power.exponent % k != 0) { return none }
  @with_exponents(power => power.exponent / k)
}

fn Monomial.with_exponents(self, exponent: fn(Power) -> Size) -> Monomial {
  powers = @powers.map(power => Power { ..power, exponent: exponent(power) })
  Monomial { powers: powers.filter(power => power.exponent > 0) }
}

// Returns -1 if this one is written before `other`, 1 if after, and 0 if they're the same. Higher
// degrees come first, and then the dictionary's order: x^2, xy, y^2, x, y, 1. Multiplying both
// sides by a monomial keeps this order, which multiplication and division rely on.
pub fn Monomial.compare(self, other: Monomial) -> Int {
  if @degree() != other.degree() { return (other.degree() - @degree()).sign() }
  for at, mine in @powers {
    theirs = other.powers[at]
    if mine.letter != theirs.letter {
      return if mine.letter < theirs.letter { -1 } else { 1 }
    }

    if mine.exponent != theirs.exponent { return (theirs.exponent - mine.exponent).sign() }
  }

  0
}

pub fn Monomial.text(self) -> Text {
  @powers.map(power => "{power.letter}{exponent_text(power.exponent)}").join("")
}

pub fn exponent_text(exponent: Size) -> Text {
  if exponent == 1 { "" } else { "^{exponent}" }
}

test "letters are merged in alphabetical order" {
  x = Monomial.of('x')
  expect Monomial.of('y', 3).mul(x).mul(Monomial.of('a')).mul(x).text() == "ax^2y^3"
}

test "monomials are ordered as a textbook writes them" {
  (x, y) = (Monomial.of('x'), Monomial.of('y'))
  in_order = [x.mul(x), x.mul(y), y.mul(y), x, y, Monomial.one()]
  (i, j) = (each(0..6), each(0..6))
  expect in_order[i].compare(in_order[j]) == (i - j).sign()
}
