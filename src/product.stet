// A product of polynomials that hasn't been multiplied out, such as 2x(x + 1)^2.
import ./monomial { exponent_text }
import ./points { Point }
import ./poly { Poly, Term }
import ./work { Budget }

pub data Factor { base: Poly, power: Size = 1 }

pub spec fn Factor.value(self, point: Point) -> Int { @base.value(point).power(@power) }

pub spec fn value(factors: [Factor], point: Point) -> Int {
  last = factors.last() else return 1
  value(factors[..factors.size - 1], point) * last.value(point)
}

// How many factors there are, counting repeats but not counting 1 and -1.
pub spec fn real_count(factors: [Factor]) -> Int {
  factors.sum(factor => if factor.base.is_unit() { 0 } else { Int(factor.power) })
}

pub fn multiply_out(factors: [Factor], edit budget: Budget) -> Poly {
  claim if succeeds {
    every point: Point { result.value(point) == value(factors, point) }
  }

  var total = Poly.one()
  for factor in factors {
    total = total.mul(factor.base.pow(factor.power, edit budget), edit budget)
  }

  total
}

// Multiplies a sorted list by one more factor. If its base is there already, the powers are added.
pub fn with_factor(take factors: List<Factor>, take new: Factor) -> List<Factor> {
  claim every point: Point {
    value(result, point) == value(old factors, point) * (old new).value(point)
  }

  last = factors.pop() else return [new]
  if last.base == new.base {
    prove every point: Point {
      last.base.value(point).power(last.power + new.power) == last.value(point) * new.value(point)
    } by {
      power_of_sum(last.base.value(point), last.power, new.power)
    }

    return factors + [Factor { base: new.base, power: last.power + new.power }]
  }

  if last.is_before(new) { factors + [last] + [new] } else { with_factor(factors, new) + [last] }
}

// Multiplies a sorted list by the product of `parts`, raised to `power`.
pub fn with_parts(take factors: List<Factor>, parts: [Factor], power: Size) -> List<Factor> {
  claim every point: Point {
    value(result, point) == value(old factors, point) * value(parts, point).power(power)
  }

  proof power_of_one(power)
  for at, part in parts {
    // The list has been multiplied by the parts so far, raised to the power.
    invariant every point: Point {
      value(factors, point) == value(old factors, point) * value(parts[..at], point).power(power)
    }

    raised = Factor { base: part.base, power: part.power * power }
    prove every point: Point {
      value(parts[..at + 1], point).power(power)
        == value(parts[..at], point).power(power) * raised.value(point)
    } by {
      power_of_product(value(parts[..at], point), part.value(point), power)
      power_of_power(part.base.value(point), part.power, power)
    }

    factors = with_factor(factors, raised)
  }

  factors
}

pub proof fn power_of_one(n: Int) {
  claim 1.power(n) == 1

  if n > 0 { power_of_one(n - 1) }
}

pub fn take_first(edit factors: List<Factor>) -> Factor {
  require not factors.is_empty()
  claim every point: Point {
    result.value(point) * value(factors, point) == value(old factors, point)
  }

  prove every point: Point {
    value(factors, point) == factors[0].value(point) * value(factors[1..], point)
  } by {
    value_from_the_front(factors, point)
  }

  factors.remove(0)
}

proof fn value_from_the_front(factors: [Factor], point: Point) {
  require factors.size > 0
  claim value(factors, point) == factors[0].value(point) * value(factors[1..], point)

  if factors.size > 1 { value_from_the_front(factors[..factors.size - 1], point) }
}

pub proof fn order_is_ignored(factors: [Factor], reordered: [Factor], point: Point) {
  require is_permutation(factors, reordered)
  claim value(factors, point) == value(reordered, point)

  if factors.last() is some(last) {
    at = reordered.find(last) else 0
    order_is_ignored(factors[..factors.size - 1], reordered.without(at), point)
    value_without(reordered, at, point)
  }
}

proof fn value_without(factors: [Factor], at: Int, point: Point) {
  require 0 <= at < factors.size
  claim value(factors, point) == value(factors.without(at), point) * factors[at].value(point)

  rest = factors[..factors.size - 1]
  if at < rest.size { value_without(rest, at, point) }
}

pub fn Factor.is_before(self, other: Factor) -> Bool {
  order = @base.compare(other.base)
  order < 0 or (order == 0 and @power < other.power)
}

pub fn text(factors: [Factor]) -> Text {
  if factors.is_empty() { return "1" }
  if factors is [only] and only.power == 1 { return only.base.text() }

  var written = ""
  for at, factor in factors {
    base = factor.base.text()
    if at == 0 and factor.power == 1 and base == "-1" {
      written.add("-")
    } else if can_go_without_brackets(factor, is_first: at == 0) {
      written.add("{base}{exponent_text(factor.power)}")
    } else {
      written.add("({base}){exponent_text(factor.power)}")
    }
  }

  written
}

// Writes a term in front of something in brackets, leaving out a 1.
pub fn multiple_text(term: Term, bracketed: Str) -> Text {
  written = term.text()
  if written == "1" or written == "-1" {
    written.trim_suffix("1") + bracketed
  } else {
    written + bracketed
  }
}

fn can_go_without_brackets(factor: Factor, is_first: Bool) -> Bool {
  [term] = factor.base.terms else return false
  is_letter = term.coefficient.to_int() == 1 and term.letters.degree() == 1
  is_letter or (is_first and factor.power == 1)
}
