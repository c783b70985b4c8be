// Along a line, a polynomial in any letters is one in a single letter, of no higher degree. So a
// split of a piece splits the list of coefficients of its image, up to a number.
import ../coefficients { item, plus, raised, times, value }
import ../grounds { Parts }
import ../monomial { Power, degree, powers_value }
import ../numbers { Whole }
import ../points { Point }
import ../poly { Poly, Term, coefficient_at, terms_value }
import ../substitution { Replacement, replaced }
import ./classroom
import ./products

// It goes through `start` when x is 0, and through `next` when x is 1.
spec data Line { start: Point, next: Point }

spec fn Line.slope(self, letter: Char) -> Int { @next.number(letter) - @start.number(letter) }

spec fn Line.reaches(self, x: Int, point: Point) -> Bool {
  every letter: Char {
    point.number(letter) == @start.number(letter) + x * @slope(letter)
  }
}

spec fn Line.of_powers(self, powers: [Power]) -> [Int] {
  first = powers.first() else return [1]
  times(
    raised([@start.number(first.letter), @slope(first.letter)], first.exponent),
    @of_powers(powers[1..]),
  )
}

spec fn Line.of_terms(self, terms: [Term]) -> [Int] {
  first = terms.first() else return []
  plus(@of_terms(terms[1..]), first.coefficient.value(), @of_powers(first.letters.powers))
}

proof fn powers_along(line: Line, powers: [Power], x: Int, point: Point) {
  require line.reaches(x, point)
  claim value(line.of_powers(powers), x) == powers_value(powers, point)
  claim line.of_powers(powers).size == degree(powers) + 1

  if powers.first() is some(first) {
    linear = [line.start.number(first.letter), line.slope(first.letter)]
    powers_along(line, powers[1..], x, point)
    prove value(linear, x) == point.number(first.letter)
    prove every n in 0..first.exponent + 1 { raised(linear, n).size == n + 1 }
  }
}

proof fn terms_along(line: Line, terms: [Term], top: Int, x: Int, point: Point) {
  require line.reaches(x, point),
    top >= 0,
    every term in terms { degree(term.letters.powers) <= top }
  claim value(line.of_terms(terms), x) == terms_value(terms, point)
  claim line.of_terms(terms).size <= top + 1

  if terms.first() is some(first) {
    powers_along(line, first.letters.powers, x, point)
    terms_along(line, terms[1..], top, x, point)
  }
}

spec fn Line.after(self, replacements: [Replacement]) -> Line {
  Line { start: replaced(replacements, @start), next: replaced(replacements, @next) }
}

proof fn replacing_keeps_a_line(line: Line, replacements: [Replacement], x: Int, point: Point) {
  require line.reaches(x, point), every each in replacements { each.by.top_degree() <= 1 }
  decreases replacements.size
  claim line.after(replacements).reaches(x, replaced(replacements, point))

  if replacements.last() is some(last) {
    terms_along(line, last.by.terms, 1, 0, line.start)
    terms_along(line, last.by.terms, 1, 1, line.next)
    terms_along(line, last.by.terms, 1, x, point)
    is_straight(line.of_terms(last.by.terms), x)
    moved = line.after([last])
    replacing_keeps_a_line(
      moved,
      replacements[..replacements.size - 1],
      x,
      point.setting(last.letter, last.by.value(point)),
    )
  }
}

proof fn is_straight(f: [Int], x: Int) {
  require f.size <= 2
  claim value(f, x) == value(f, 0) + x * (value(f, 1) - value(f, 0))
}

spec fn listed(terms: [Term], size: Int) -> [Int] {
  opaque

  require size >= 0
  claim result.size == size, every i in 0..size { result[i] == coefficient_at(terms, i) }

  range_list(0, size).map(i => coefficient_at(terms, i))
}

// A list of coefficients has the value that the terms have when every letter is x.
proof fn value_of_list(f: [Int], terms: [Term], x: Int) {
  require every term in terms { degree(term.letters.powers) < f.size }
  require every i in 0..f.size { f[i] == coefficient_at(terms, i) }
  decreases terms.size
  claim value(f, x) == terms_value(terms, Point { others: x })

  if terms.first() is some(first) {
    rest = listed(terms[1..], f.size)
    value_of_list(rest, terms[1..], x)
    coefficients.value_of_items(
      f,
      rest,
      first.coefficient.value(),
      [1],
      degree(first.letters.powers),
      x,
    )
    value_when_all_are(first.letters.powers, x)
  } else {
    coefficients.zeros_have_no_value(f, x)
  }
}

proof fn value_when_all_are(powers: [Power], x: Int) {
  claim powers_value(powers, Point { others: x }) == x.power(degree(powers))

  if powers.size > 0 {
    value_when_all_are(powers[1..], x)
    power_of_sum(x, powers[0].exponent, degree(powers[1..]))
  }
}

spec fn parts_along(g: Poly, h: Poly, replacements: [Replacement]) -> Parts {
  line = Line { start: Point { others: 0 }, next: Point { others: 1 } }.after(replacements)
  Parts { g: line.of_terms(g.terms), h: line.of_terms(h.terms) }
}

proof fn parts_multiply(
  piece: Poly,
  g: Poly,
  h: Poly,
  replacements: [Replacement],
  image: Poly,
  scale: Int,
  x: Int,
) {
  require grounds.is_product(piece, g, h),
    substitution.leaves_multiple(piece, replacements, image, scale)
  require every each in replacements { each.by.top_degree() <= 1 }

  spec parts = parts_along(g, h, replacements)
  claim value(parts.g, x) * value(parts.h, x) == scale * value(image.as_list(), x)
  claim parts.g.size <= g.top_degree() + 1, parts.h.size <= h.top_degree() + 1

  line = Line { start: Point { others: 0 }, next: Point { others: 1 } }
  point = Point { others: x }
  replacing_keeps_a_line(line, replacements, x, point)
  terms_along(line.after(replacements), g.terms, g.top_degree(), x, replaced(replacements, point))
  terms_along(line.after(replacements), h.terms, h.top_degree(), x, replaced(replacements, point))
  value_of_list(image.as_list(), image.terms, x)
}

// The image has the piece's whole degree, so neither part can have lost any.
pub proof fn split_shows_in_image(
  piece: Poly,
  g: Poly,
  h: Poly,
  replacements: [Replacement],
  image: Poly,
  scale: Int,
) {
  require grounds.is_split(piece, g, h),
    grounds.has_no_common_number(piece),
    piece.top_degree() >= 1
  require substitution.leaves_multiple(piece, replacements, image, scale),
    every each in replacements { each.by.top_degree() <= 1 }
  require image.is_in_one_letter(), image.top_degree() == piece.top_degree()
  claim grounds.list_can_split(image.as_list())

  (f, parts) = (image.as_list(), parts_along(g, h, replacements))
  products.parts_have_degrees(piece, g, h)
  parts_multiply(piece, g, h, replacements, image, scale, 0)
  prove every x: Whole {
    value(times(parts.g, parts.h), x.value) == scale * value(f, x.value)
  } by {
    parts_multiply(piece, g, h, replacements, image, scale, x.value)
  }

  poly.each_degree_has_one_term(image)
  prove f[f.size - 1] != 0
  coefficients.values_decide_items(times(parts.g, parts.h), scale, f, f.size - 1)
  classroom.scale_comes_out(f, parts, scale)
}
