// A polynomial in one letter as a plain list of coefficients, where item i goes with x^i. The last
// item is never 0.
import big { Integer }
import ./monomial { Monomial }
import ./numbers { whole }
import ./poly { Poly, Term }
import ./work { Budget }

pub fn of(poly: Poly, edit budget: Budget) -> List<Integer> {
  require not poly.is_zero()

  budget.spend(poly.degree() + 1, 200)
  var coefficients = List.filled(poly.degree() + 1, whole(0))
  for term in poly.terms { coefficients[term.letters.degree()] = term.coefficient }
  coefficients
}

pub fn to_poly(coefficients: [Integer], letter: Char) -> Poly {
  var terms = List<Term>()
  for degree, coefficient in coefficients {
    terms.push(Term { coefficient, letters: Monomial.of(letter, degree) })
  }

  Poly.sum_of(terms)
}

// The length of the largest coefficient, in machine words.
pub fn words(f: [Integer]) -> Size { f.map(n => numbers.words(n)).max() else 0 }
