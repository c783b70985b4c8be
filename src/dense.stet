// A polynomial in one letter as a plain list of coefficients, where item i goes with x^i. The last
// item is never 0.
import big { Integer }
import ./monomial { Monomial }
import ./numbers { whole }
import ./poly as polys { Poly, Term }
import ./work { Budget }

pub spec fn values(f: [Integer]) -> [Int] {
  opaque

  claim result.size == f.size, every at, n in f { result[at] == n.value() }

  f.map(n => n.value())
}

pub fn of(poly: Poly, edit budget: Budget) -> List<Integer> {
  require not poly.is_zero()
  claim if succeeds and poly.is_in_one_letter() { values(result) == poly.as_list() }

  proof if poly.is_in_one_letter() { polys.each_degree_has_one_term(poly) }
  budget.spend(poly.degree() + 1, 200)
  var coefficients = List.filled(poly.degree() + 1, whole(0))
  for at, term in poly.terms {
    invariant coefficients.size == poly.top_degree() + 1
    invariant if poly.is_in_one_letter() {
      every i, n in coefficients { n.value() == polys.coefficient_at(poly.terms[..at], i) }
    }

    coefficients[term.letters.degree()] = term.coefficient
  }

  coefficients
}

pub fn to_poly(coefficients: [Integer], letter: Char) -> Poly {
  var terms = List<Term>()
  for degree, coefficient in coefficients {
    terms.push(Term { coefficient, letters: Monomial.of(letter, degree) })
  }

  Poly.sum_of(terms)
}

// The length of the largest coefficient, in machine words.
pub fn words(f: [Integer]) -> Size { f.map(n => numbers.words(n)).max() else 0 }

pub spec fn values_of_each(factors: [List<Integer>]) -> [List<Int>] {
  opaque

  claim result.size == factors.size, every at, factor in factors { result[at] == values(factor) }

  factors.map(factor => values(factor))
}
