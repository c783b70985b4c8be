// Why arithmetic keeps a polynomial's terms in order.
part of poly

proof fn precedes_in_turn(first: Monomial, second: Monomial, terms: [Term]) {
  claim if first.is_before(second) and precedes(second, terms) { precedes(first, terms) }

  if first.is_before(second) and precedes(second, terms) {
    prove every term in terms { first.is_before(term.letters) } by {
      monomial.order_is_transitive(first, second, term.letters)
    }
  }
}

proof fn precedes_the_rest(letters: Monomial, terms: [Term]) {
  require are_standard(terms), terms.size > 0
  claim if letters.is_before(terms[0].letters) { precedes(letters, terms) }

  precedes_in_turn(letters, terms[0].letters, terms[1..])
}

proof fn multiples_are_standard(multiples: [Term], terms: [Term], factor: Term) {
  require are_multiples(multiples, terms, factor)
  claim if are_standard(multiples) { are_standard(terms) }
  claim if are_standard(terms) and factor.coefficient.value() != 0 { are_standard(multiples) }

  prove every j in 0..terms.size {
    every i in 0..j {
      terms[i].letters.is_before(terms[j].letters)
        == multiples[i].letters.is_before(multiples[j].letters)
    }
  } by {
    monomial.order_is_kept(
      terms[i].letters,
      terms[j].letters,
      factor.letters,
      multiples[i].letters,
      multiples[j].letters,
    )
  }
}

pub proof fn each_degree_has_one_term(poly: Poly) {
  require poly.is_in_one_letter()
  claim degrees_fall(poly.terms)
  claim every term in poly.terms {
    coefficient_at(poly.terms, monomial.degree(term.letters.powers)) == term.coefficient.value()
  }

  claim every degree in 0..poly.top_degree() + 1 {
    coefficient_at(poly.terms, degree) == 0
      or any term in poly.terms { monomial.degree(term.letters.powers) == degree }
  }
}

pub spec fn degrees_fall(terms: [Term]) -> Bool {
  every j in 0..terms.size {
    every i in 0..j {
      monomial.degree(terms[i].letters.powers) > monomial.degree(terms[j].letters.powers)
    }
  }
}

proof fn value_of_multiples(multiples: [Term], terms: [Term], factor: Term, point: Point) {
  require are_multiples(multiples, terms, factor)
  claim terms_value(multiples, point) == factor.value(point) * terms_value(terms, point)

  if terms.size > 0 {
    monomial.product_laws(multiples[0].letters, terms[0].letters, factor.letters)
    value_of_multiples(multiples[1..], terms[1..], factor, point)
  }
}
