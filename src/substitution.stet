// Puts numbers or other polynomials in place of letters.
import ./poly { Poly, Term }
import ./work { Budget }

pub data Replacement { letter: Char, by: Poly }

// Returns each power of the letter that's there, highest first, with what it's multiplied by.
pub fn collect(poly: Poly, letter: Char, edit budget: Budget) -> List<(Size, Poly)> {
  // Sorting the terms again takes several passes.
  budget.spend(poly.terms.size, 500 + 10 * poly.words())
  var groups = Map<Size, List<Term>>()
  for term in poly.terms {
    exponent = term.letters.exponent_of(letter)
    groups.get_or_insert(exponent, []).push(Term { ..term, letters: term.letters.without(letter) })
  }

  groups.map((exponent, terms) => (exponent, Poly.sum_of(terms))).sorted_by(group => -group.0)
}

// Horner's rule.
pub fn substitute(poly: Poly, replacement: Replacement, edit budget: Budget) -> Poly {
  var total = Poly.zero(), last = poly.degree_in(replacement.letter)
  for (exponent, multiple) in collect(poly, replacement.letter, edit budget) {
    total = total.mul(replacement.by.pow(last - exponent, edit budget), edit budget).add(multiple)
    last = exponent
  }

  total.mul(replacement.by.pow(last, edit budget), edit budget)
}

// Makes the replacements in turn, and takes out any common factor. Returns none if that lowers the
// degree, or if a replacement's own degree is above 1. Otherwise no part of a split of `piece` can
// have lost or gained degree, so what's returned would split too.
pub fn image_of_same_degree(
  piece: Poly,
  replacements: [Replacement],
  edit budget: Budget,
) -> Poly? {
  var image = copy piece
  for replacement in replacements {
    if replacement.by.degree() > 1 { return none }
    image = substitute(image, replacement, edit budget)
  }

  if image.is_zero() { return none }
  (_, rest) = image.take_out_common_term(edit budget)
  if rest.degree() == piece.degree() { rest } else { none }
}

pub fn text(replacements: [Replacement]) -> Text {
  replacements.map(each => "{each.letter} = {each.by.text()}").join(", ")
}
