// Puts numbers or other polynomials in place of letters.
import ./numbers { Whole }
import ./points { Point }
import ./poly { Poly, Term, terms_value }
import ./proofs/identity
import ./work { Budget }

pub data Replacement { letter: Char, by: Poly }

// What the letters come to at `point`, once the replacements have been made in turn.
pub spec fn replaced(replacements: [Replacement], point: Point) -> Point {
  last = replacements.last() else return point
  replaced(replacements[..replacements.size - 1], point.setting(last.letter, last.by.value(point)))
}

pub spec fn leaves_multiple(
  piece: Poly,
  replacements: [Replacement],
  image: Poly,
  scale: Int,
) -> Bool {
  scale != 0 and every point: Point {
    piece.value(replaced(replacements, point)) == scale * image.value(point)
  }
}

spec fn groups_value(groups: [(Size, Poly)], point: Point, x: Int) -> Int {
  groups.sum(group => x.power(group.0) * group.1.value(point))
}

// Returns each power of the letter that's there, highest first, with what it's multiplied by.
pub fn collect(poly: Poly, letter: Char, edit budget: Budget) -> List<(Size, Poly)> {
  claim if succeeds {
    every point: Point {
      every x: Whole {
        groups_value(result, point, x.value) == poly.value(point.setting(letter, x.value))
      }
    }
  }

  // Sorting the terms again takes several passes.
  budget.spend(poly.terms.size, 500 + 10 * poly.words())
  var groups = Map<Size, List<Term>>()
  for at, term in poly.terms {
    invariant every point: Point {
      every x: Whole {
        filed_value(groups, point, x.value)
          == terms_value(poly.terms[..at], point.setting(letter, x.value))
      }
    }

    exponent = term.letters.exponent_of(letter)
    rest = Term { ..term, letters: term.letters.without(letter) }
    prove every point: Point {
      every x: Whole {
        term.value(point.setting(letter, x.value)) == x.value.power(exponent) * rest.value(point)
      }
    } by {
      identity.letter_comes_out(term.letters.powers, letter, point, point.setting(letter, x.value))
    }

    file_under(edit groups, exponent, rest)
  }

  sums = groups.map((exponent, terms) => (exponent, Poly.sum_of(terms)))
  prove every point: Point {
    every x: Whole {
      groups_value(sums, point, x.value) == filed_value(groups, point, x.value)
    }
  } by {
    sums_keep_the_value(groups.entry_list(), sums, point, x.value)
  }

  sums.sorted_by(group => -group.0)
}

spec fn filed_value(groups: Map<Size, List<Term>>, point: Point, x: Int) -> Int {
  groups.entry_list().sum(entry => x.power(entry.key) * terms_value(entry.value, point))
}

fn file_under(edit groups: Map<Size, List<Term>>, exponent: Size, take term: Term) {
  claim every point: Point {
    every x: Whole {
      filed_value(groups, point, x.value)
        == filed_value(old groups, point, x.value)
          + x.value.power(exponent) * (old term).value(point)
    }
  }

  groups.get_or_insert(exponent, []).push(term)
}

proof fn sums_keep_the_value(
  entries: [MapEntry<Size, List<Term>>],
  sums: [(Size, Poly)],
  point: Point,
  x: Int,
) {
  require entries.size == sums.size
  require every at, entry in entries {
    sums[at].0 == entry.key and sums[at].1.value(point) == terms_value(entry.value, point)
  }

  claim groups_value(sums, point, x)
    == entries.sum(entry => x.power(entry.key) * terms_value(entry.value, point))

  if sums.size > 0 { sums_keep_the_value(entries[1..], sums[1..], point, x) }
}

// Horner's rule.
pub fn substitute(poly: Poly, replacement: Replacement, edit budget: Budget) -> Poly {
  claim if succeeds {
    every point: Point {
      result.value(point)
        == poly.value(point.setting(replacement.letter, replacement.by.value(point)))
    }
  }

  var total = Poly.zero(), last = poly.degree_in(replacement.letter)
  groups = collect(poly, replacement.letter, edit budget)
  for at, (exponent, multiple) in groups {
    invariant every point: Point {
      total.value(point) * replacement.by.value(point).power(last)
        == groups_value(groups[..at], point, replacement.by.value(point))
    }

    prove every point: Point {
      x = replacement.by.value(point)
      last < exponent or x.power(last) == x.power(last - exponent) * x.power(exponent)
    } by {
      power_of_sum(replacement.by.value(point), last - exponent, exponent)
    }

    total = total.mul(replacement.by.pow(last - exponent, edit budget), edit budget).add(multiple)
    last = exponent
  }

  total.mul(replacement.by.pow(last, edit budget), edit budget)
}

// Makes the replacements in turn, and takes out any common number. Returns none if that lowers the
// degree or leaves a common letter, or if a replacement's own degree is above 1. Otherwise no part
// of a split of `piece` can have lost or gained degree, so what's returned would split too.
pub fn image_of_same_degree(
  piece: Poly,
  replacements: [Replacement],
  edit budget: Budget,
) -> Poly? {
  claim if succeeds and result is some(image) {
    image.top_degree() == piece.top_degree()
      and (every each in replacements { each.by.top_degree() <= 1 })
      and any scale: Whole { leaves_multiple(piece, replacements, image, scale.value) }
  }

  var image = copy piece
  for at, replacement in replacements {
    invariant every point: Point {
      image.value(point) == piece.value(replaced(replacements[..at], point))
    }

    if replacement.by.degree() > 1 { return none }
    image = substitute(image, replacement, edit budget)
  }

  if image.is_zero() { return none }
  (common, rest) = image.take_out_common_term(edit budget)
  if not common.letters.is_one() or rest.degree() != piece.degree() { return none }

  prove leaves_multiple(
    piece,
    replacements,
    rest,
    Whole { value: common.coefficient.value() }.value,
  )
  rest
}

pub fn text(replacements: [Replacement]) -> Text {
  replacements.map(each => "{each.letter} = {each.by.text()}").join(", ")
}
