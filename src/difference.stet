// Shows that two polynomials differ, by finding numbers for their letters at which they do.
import big { Integer }
import random
import ./monomial { Power }
import ./numbers { whole }
import ./points { Point }
import ./poly { Poly, terms_value }
import ./work { Budget }

pub data Difference { point: Map<Char, Int>, first: Integer, second: Integer }

// Two different polynomials agree at few points, so a short search finds one where they don't.
pub fn find(first: Poly, second: Poly, edit budget: Budget) -> Difference {
  claim if succeeds {
    result.first.value() == first.value(Point.of(result.point))
      and result.second.value() == second.value(Point.of(result.point))
      and result.first.value() != result.second.value()
  }

  letters = Set.of(first.letters() + second.letters()).keys().sorted()
  var rng = random.new(1), reach = 1
  loop {
    budget.spend(letters.size + 1, 50)
    var point = Map<Char, Int>()
    for letter in letters {
      point[letter] = if reach == 1 { 1 } else { 1 + rng.below(reach) }
    }

    a = evaluate(first, point, edit budget)
    b = evaluate(second, point, edit budget)
    if a.compare(b) != 0 { return Difference { point, first: a, second: b } }
    reach += 1
  }
}

fn evaluate(poly: Poly, point: Map<Char, Int>, edit budget: Budget) -> Integer {
  claim if succeeds { result.value() == poly.value(Point.of(point)) }

  var total = whole(0)
  for at, term in poly.terms {
    invariant total.value() == terms_value(poly.terms[..at], Point.of(point))

    letters = evaluate_powers(term.letters.powers, point, edit budget)
    budget.spend(2, numbers.product_steps(numbers.words(letters), numbers.words(term.coefficient)))
    total = total.add(term.coefficient.mul(letters))
  }

  total
}

fn evaluate_powers(powers: [Power], point: Map<Char, Int>, edit budget: Budget) -> Integer {
  claim if succeeds {
    result.value() == monomial.powers_value(powers, Point.of(point))
  }

  [power, ..] = powers else return whole(1)
  base = whole(point.get(power.letter) else 0)
  rest = evaluate_powers(powers[1..], point, edit budget)
  words = numbers.words(rest) + power.exponent / 32 * max(base.magnitude.bit_length() - 1, 0)
  budget.spend(words + 10, words / 8 + 10)
  proof numbers.powers_agree(base.value(), power.exponent)
  base.pow(power.exponent).mul(rest)
}
