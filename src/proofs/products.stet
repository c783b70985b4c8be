// What the terms of two factors say about the terms of their product.
import ../grounds { is_product }
import ../monomial { Monomial, Power, degree, exponent, powers_value }
import ../numbers { Whole }
import ../points { Point }
import ../poly { Poly, Term, terms_value }
import ./identity { Summand, are_alike, coefficient }

spec fn row(s: Term, h: [Term]) -> [Summand] {
  if h.size == 0 { return [] }
  number = s.coefficient.value() * h[0].coefficient.value()
  [Summand { number, powers: s.letters.powers + h[0].letters.powers }] + row(s, h[1..])
}

// Each term of `g` times each term of `h`.
spec fn pairs(g: [Term], h: [Term]) -> [Summand] {
  if g.size == 0 { [] } else { row(g[0], h) + pairs(g[1..], h) }
}

spec fn makes(s: Term, t: Term, powers: [Power]) -> Bool {
  are_alike(s.letters.powers + t.letters.powers, powers)
}

proof fn value_of_joined(a: [Power], b: [Power], point: Point) {
  claim powers_value(a + b, point) == powers_value(a, point) * powers_value(b, point)

  if a.size > 0 { value_of_joined(a[1..], b, point) }
}

proof fn value_of_row(s: Term, h: [Term], point: Point) {
  claim identity.value(row(s, h), point) == s.value(point) * terms_value(h, point)

  if h.size > 0 {
    value_of_joined(s.letters.powers, h[0].letters.powers, point)
    value_of_row(s, h[1..], point)
  }
}

proof fn value_of_pairs(g: [Term], h: [Term], point: Point) {
  claim identity.value(pairs(g, h), point) == terms_value(g, point) * terms_value(h, point)

  if g.size > 0 {
    value_of_row(g[0], h, point)
    value_of_pairs(g[1..], h, point)
  }
}

// At most the term at `j` makes these powers. A `j` that's out of range says that none does.
proof fn coefficient_of_row(s: Term, h: [Term], j: Int, powers: [Power]) {
  require every at, t in h { makes(s, t, powers) == (at == j) }
  claim coefficient(row(s, h), powers)
    == if 0 <= j < h.size { s.coefficient.value() * h[j].coefficient.value() } else { 0 }

  if h.size > 0 { coefficient_of_row(s, h[1..], j - 1, powers) }
}

proof fn coefficient_of_pairs(g: [Term], h: [Term], i: Int, j: Int, powers: [Power]) {
  require every a, s in g {
    every b, t in h { makes(s, t, powers) == (a == i and b == j) }
  }

  claim coefficient(pairs(g, h), powers)
    == if 0 <= i < g.size and 0 <= j < h.size {
      g[i].coefficient.value() * h[j].coefficient.value()
    } else {
      0
    }

  if g.size > 0 {
    coefficient_of_row(g[0], h, if i == 0 { j } else { -1 }, powers)
    coefficient_of_pairs(g[1..], h, i - 1, j, powers)
  }
}

proof fn coefficient_of_product(piece: Poly, g: Poly, h: Poly, powers: [Power]) {
  require is_product(piece, g, h)
  claim coefficient(identity.summands(piece.terms, 1), powers)
    == coefficient(pairs(g.terms, h.terms), powers)

  prove every point: Point {
    identity.value(pairs(g.terms, h.terms), point) == piece.value(point)
  } by {
    value_of_pairs(g.terms, h.terms, point)
  }

  identity.same_coefficient(piece, pairs(g.terms, h.terms), powers)
}

proof fn each_term_is_made(piece: Poly, g: Poly, h: Poly) {
  require is_product(piece, g, h)
  claim every term in piece.terms {
    any s in g.terms {
      any t in h.terms { makes(s, t, term.letters.powers) }
    }
  }

  identity.coefficients_are_listed(piece.terms)
  prove every term in piece.terms {
    any s in g.terms {
      any t in h.terms { makes(s, t, term.letters.powers) }
    }
  } by {
    coefficient_of_product(piece, g, h, term.letters.powers)
    coefficient_of_pairs(g.terms, h.terms, -1, -1, term.letters.powers)
  }
}

proof fn alike_in_degree(a: [Power], b: [Power]) {
  require are_alike(a, b)
  decreases a.size + b.size
  claim degree(a) == degree(b)

  if (a + b).first() is some(first) {
    letter = first.letter
    without_letter(a, letter)
    alike_in_degree(
      a.filter(power => power.letter != letter),
      b.filter(power => power.letter != letter),
    )
  }
}

proof fn without_letter(powers: [Power], letter: Char) {
  spec others = powers.filter(power => power.letter != letter)
  claim degree(powers) == exponent(powers, letter) + degree(others)
  claim every other: Char {
    exponent(others, other) == if other == letter { 0 } else { exponent(powers, other) }
  }

  if powers.size > 0 { without_letter(powers[1..], letter) }
}

// Earlier letters times earlier letters come earlier, and so differ.
proof fn earlier_pairs_differ(a: Monomial, b: Monomial, c: Monomial, d: Monomial) {
  require a == c or a.is_before(c),
    b == d or b.is_before(d),
    are_alike(a.powers + b.powers, c.powers + d.powers)
  claim not a.is_before(c), not b.is_before(d)

  alike_in_degree(a.powers + b.powers, c.powers + d.powers)
  prove every letter: Char {
    exponent(a.powers, letter) + exponent(b.powers, letter)
      == exponent(c.powers, letter) + exponent(d.powers, letter)
  }
}

// Nothing can cancel a pair's product if all its rivals are earlier in both factors, or later.
proof fn pair_survives(piece: Poly, g: Poly, h: Poly, i: Int, j: Int) {
  require is_product(piece, g, h), 0 <= i < g.terms.size, 0 <= j < h.terms.size

  spec powers = g.terms[i].letters.powers + h.terms[j].letters.powers

  require every a, s in g.terms {
    every b, t in h.terms {
      not makes(s, t, powers) or (a >= i and b >= j) or (a <= i and b <= j)
    }
  }

  claim coefficient(identity.summands(piece.terms, 1), powers)
    == g.terms[i].coefficient.value() * h.terms[j].coefficient.value()
  claim any term in piece.terms { are_alike(term.letters.powers, powers) }

  prove every a, s in g.terms {
    every b, t in h.terms { not makes(s, t, powers) or (a == i and b == j) }
  } by {
    if a >= i and b >= j {
      earlier_pairs_differ(g.terms[i].letters, h.terms[j].letters, s.letters, t.letters)
    } else {
      earlier_pairs_differ(s.letters, t.letters, g.terms[i].letters, h.terms[j].letters)
    }
  }

  coefficient_of_pairs(g.terms, h.terms, i, j, powers)
  coefficient_of_product(piece, g, h, powers)
}

// A single term that divides the piece divides each of its terms.
proof fn single_term_is_common(piece: Poly, g: Poly, h: Poly) {
  require is_product(piece, g, h), g.terms.size == 1, grounds.has_no_common_number(piece)
  claim g.terms[0].coefficient.value() is 1 | -1

  c = g.terms[0].coefficient.value()
  d = Whole { value: max(c, -c) }
  each_term_is_made(piece, g, h)
  identity.coefficients_are_listed(piece.terms)
  prove every term in piece.terms {
    numbers.divides_exactly(d.value, term.coefficient.value())
  } by {
    j = h.terms.find_where(t => makes(g.terms[0], t, term.letters.powers)) else 0
    pair_survives(piece, g, h, 0, j)
    powers = g.terms[0].letters.powers + h.terms[j].letters.powers
    prove coefficient(identity.summands(piece.terms, 1), powers)
      == coefficient(identity.summands(piece.terms, 1), term.letters.powers)
    numbers.divides_multiple(
      d.value,
      if c > 0 { h.terms[j].coefficient.value() } else { -h.terms[j].coefficient.value() },
    )
  }
}

proof fn number_is_unit(piece: Poly, g: Poly, h: Poly) {
  require is_product(piece, g, h),
    grounds.has_no_common_number(piece),
    g.terms.size > 0,
    g.top_degree() == 0
  claim g.is_unit()

  single_term_is_common(piece, g, h)
}

// With no common number, both parts of a split have letters, and their degrees add up.
pub proof fn parts_have_degrees(piece: Poly, g: Poly, h: Poly) {
  require grounds.is_split(piece, g, h),
    grounds.has_no_common_number(piece),
    piece.top_degree() >= 1
  claim g.top_degree() >= 1,
    h.top_degree() >= 1,
    g.top_degree() + h.top_degree() <= piece.top_degree()

  each_term_is_made(piece, g, h)
  if g.top_degree() == 0 { number_is_unit(piece, g, h) }
  if h.top_degree() == 0 { number_is_unit(piece, h, g) }
  pair_survives(piece, g, h, 0, 0)
  powers = g.terms[0].letters.powers + h.terms[0].letters.powers
  if piece.terms.first_where(term => are_alike(term.letters.powers, powers)) is some(term) {
    alike_in_degree(term.letters.powers, powers)
  }
}

spec fn power_in(term: Term, letter: Char) -> Int { exponent(term.letters.powers, letter) }

// Where the highest power of the letter first appears.
spec fn first_highest(terms: [Term], letter: Char) -> Int {
  require terms.size > 0
  claim 0 <= result < terms.size
  claim every at, term in terms {
    power_in(term, letter) < power_in(terms[result], letter)
      or (at >= result and power_in(term, letter) == power_in(terms[result], letter))
  }

  if terms.size == 1 { return 0 }
  earlier = first_highest(terms[..terms.size - 1], letter)
  if power_in(terms[terms.size - 1], letter) > power_in(terms[earlier], letter) {
    terms.size - 1
  } else {
    earlier
  }
}

pub proof fn simply_linear_has_no_split(piece: Poly, g: Poly, h: Poly, letter: Char) {
  require is_product(piece, g, h),
    grounds.has_no_common_number(piece),
    grounds.is_simply_linear(piece, letter)
  claim g.is_unit() or h.is_unit()

  each_term_is_made(piece, g, h)
  (i, j) = (first_highest(g.terms, letter), first_highest(h.terms, letter))
  survives_by_letter(piece, g, h, i, j, letter)
  if power_in(g.terms[i], letter) == 0 {} else { part_without_letter_is_unit(piece, h, g, letter) }
}

proof fn survives_by_letter(piece: Poly, g: Poly, h: Poly, i: Int, j: Int, letter: Char) {
  require is_product(piece, g, h), 0 <= i < g.terms.size, 0 <= j < h.terms.size

  spec total = power_in(g.terms[i], letter) + power_in(h.terms[j], letter)

  require every a, s in g.terms {
    every b, t in h.terms {
      power_in(s, letter) + power_in(t, letter) != total
        or (a >= i and b >= j)
        or (a <= i and b <= j)
    }
  }

  claim any term in piece.terms {
    power_in(term, letter) == total and makes(g.terms[i], h.terms[j], term.letters.powers)
  }

  pair_survives(piece, g, h, i, j)
}

// The lone term is both the first and the last of a product, so `g` has just one term.
proof fn part_without_letter_is_unit(piece: Poly, g: Poly, h: Poly, letter: Char) {
  require is_product(piece, g, h),
    grounds.has_no_common_number(piece),
    grounds.is_simply_linear(piece, letter)
  require every s in g.terms { power_in(s, letter) == 0 }
  claim g.is_unit()

  each_term_is_made(piece, g, h)
  prove every s in g.terms {
    every t in h.terms {
      every other: Char {
        exponent(s.letters.powers + t.letters.powers, other)
          == power_in(s, other) + power_in(t, other)
      }
    }
  }

  lone = piece.terms[lone_term(piece.terms, letter)]
  first = h.terms.find_where(t => power_in(t, letter) == power_in(lone, letter)) else 0
  last = h.terms.find_last_where(t => power_in(t, letter) == power_in(lone, letter)) else 0
  prove any t in h.terms { power_in(t, letter) == power_in(lone, letter) }
  survives_by_letter(piece, g, h, 0, first, letter)
  survives_by_letter(piece, g, h, g.terms.size - 1, last, letter)
  earlier_pairs_differ(
    g.terms[0].letters,
    h.terms[first].letters,
    g.terms[g.terms.size - 1].letters,
    h.terms[last].letters,
  )
  single_term_is_common(piece, g, h)
  monomial.exponents_are_listed(g.terms[0].letters.powers)
  if g.terms[0].letters.powers.first() is some(power) {
    prove every term in piece.terms { power_in(term, power.letter) > 0 }
  }
}

// The term that's alone in having the letter, or in lacking it.
spec fn lone_term(terms: [Term], letter: Char) -> Int {
  spec with_letter = terms.count(term => exponent(term.letters.powers, letter) > 0)

  require with_letter == 1 or with_letter == terms.size - 1

  claim 0 <= result < terms.size
  claim every at, term in terms {
    at == result or (power_in(term, letter) > 0) != (power_in(terms[result], letter) > 0)
  }

  has_letter = terms.count(term => exponent(term.letters.powers, letter) > 0) == 1
  terms.find_where(term => (exponent(term.letters.powers, letter) > 0) == has_letter) else 0
}
