// Finds a repeated factor of a piece in one letter, which also divides its derivative.
import ./monomial { Monomial }
import ./moves { Move }
import ./numbers { whole }
import ./poly { Poly, Term }
import ./product { Factor }
import ./work { Budget }

// The piece has no common factor.
pub fn find(piece: Poly, letter: Char, edit budget: Budget) -> Move? {
  slope = derivative(piece, letter)
  shared = gcd(piece, slope, letter, edit budget)
  if shared.is_one() { return none }

  // A factor that appears n times in the piece appears n - 1 times in `shared`.
  once = piece.div(shared, edit budget) else panic("a gcd divides")
  var rest = copy shared
  power = 1 + rest.divide_out(once, edit budget)
  Move {
    title: "Repeated factor",
    working: [
      "A repeated factor also divides the derivative, {slope.text()}.",
      "By Euclid's algorithm, the two have {shared.text()} in common.",
    ],
    parts: [Factor { base: once, power }, Factor { base: rest }].filter(
      part => not part.base.is_one()
    ),
  }
}

fn derivative(piece: Poly, letter: Char) -> Poly {
  x = Term { coefficient: whole(1), letters: Monomial.of(letter) }
  Poly.sum_of(piece.terms.filter_map(term => term.scaled(whole(term.letters.degree())).div(x)))
}

// Euclid's algorithm without fractions. No number or letter divides `piece`, so those can be put
// into a remainder and taken out of it freely, which keeps the coefficients small.
fn gcd(piece: Poly, other: Poly, letter: Char, edit budget: Budget) -> Poly {
  var a = copy piece, b = copy other
  while not b.is_zero() {
    b = b.take_out_common_term(edit budget).1
    if b.is_one() { return b }

    while not a.is_zero() and a.degree() >= b.degree() {
      top = Term { ..a.terms[0], letters: Monomial.of(letter, a.degree() - b.degree()) }
      scaled = a.mul(Poly.constant(b.terms[0].coefficient), edit budget)
      a = scaled.sub(b.mul(top.poly(), edit budget))
    }

    swap(edit a, edit b)
  }

  a
}
