// A product of polynomials that hasn't been multiplied out, such as 2x(x + 1)^2.
import ./monomial { Point, exponent_text }
import ./poly { Poly }
import ./work { Budget }

pub data Factor { base: Poly, power: Size = 1 }

pub spec fn Factor.value(self, point: Point) -> Int { @base.value(point).power(@power) }

pub spec fn value(factors: [Factor], point: Point) -> Int {
  last = factors.last() else return 1
  value(factors[..factors.size - 1], point) * last.value(point)
}

pub fn multiply_out(factors: [Factor], edit budget: Budget) -> Poly {
  claim if succeeds {
    every point: Point { result.value(point) == value(factors, point) }
  }

  var total = Poly.one()
  for at, factor in factors {
    invariant every point: Point { total.value(point) == value(factors[..at], point) }

    total = total.mul(factor.base.pow(factor.power, edit budget), edit budget)
  }

  total
}

pub fn Factor.is_before(self, other: Factor) -> Bool {
  order = @base.compare(other.base)
  order < 0 or (order == 0 and @power < other.power)
}

pub fn text(factors: [Factor]) -> Text {
  if factors.is_empty() { return "1" }
  if factors is [only] and only.power == 1 { return only.base.text() }

  var written = ""
  for at, factor in factors {
    base = factor.base.text()
    if at == 0 and factor.power == 1 and base == "-1" {
      written.add("-")
    } else if can_go_without_brackets(factor, is_first: at == 0) {
      written.add("{base}{exponent_text(factor.power)}")
    } else {
      written.add("({base}){exponent_text(factor.power)}")
    }
  }

  written
}

fn can_go_without_brackets(factor: Factor, is_first: Bool) -> Bool {
  [term] = factor.base.terms else return false
  is_letter = term.coefficient.to_int() == 1 and term.letters.degree() == 1
  is_letter or (is_first and factor.power == 1)
}
