type Small = Int where -3 <= it <= 3
type Exponent = Int where 0 <= it <= 2

data Sample { coefficient: Small, x: Exponent, y: Exponent }

fn built(samples: [Sample]) -> Poly {
  var sum = Poly.zero()
  for sample in samples {
    letters = Monomial.of('x', sample.x).mul(Monomial.of('y', sample.y))
    sum = sum.add(Term { coefficient: whole(sample.coefficient), letters }.poly())
  }

  sum
}

fn is_in_standard_form(poly: Poly) -> Bool {
  for at, term in poly.terms {
    if term.coefficient.is_zero() { return false }
    if at > 0 and poly.terms[at - 1].letters.compare(term.letters) >= 0 { return false }
  }

  true
}

test "a polynomial has one form, however it was worked out" (a: List<Sample>, b: List<Sample>) {
  var budget = Budget()
  (p, q) = (built(a), built(b))
  product = p.add(q).mul(p.sub(q), edit budget)
  expect is_in_standard_form(product)
  expect product == p.pow(2, edit budget).sub(q.pow(2, edit budget))
  expect built(a.reversed()) == p
}

test "a polynomial is written as in a textbook" {
  var budget = Budget()
  difference = Poly.letter('y').sub(Poly.letter('x'))
  expect difference.pow(3, edit budget).sub(Poly.one()).text() == "-x^3 + 3x^2y - 3xy^2 + y^3 - 1"
  expect difference.sub(difference).text() == "0"
}

test "a power that's too large runs out of work, and doesn't overflow" {
  var budget = Budget(1_000_000)
  base = each(Poly.letter('x'), Poly.constant(whole(9)), Poly.letter('x').add(Poly.one()))
  expect base.pow(1 << 55, edit budget) fails work.OutOfWork {}
}
