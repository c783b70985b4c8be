// Splits a piece in several letters by putting a large number for every letter but one, factoring
// what's left, and reading the letters back from the digits. With y = 101, x + 203 reads as
// x + 2y + 1. Numbers that are too small only lose a split, and the next round's are larger.
import big { Integer }
import ./factoring
import ./lifting { Ring }
import ./monomial { Monomial }
import ./moves { Move }
import ./numbers { whole }
import ./poly { Poly, Term }
import ./product { Factor }
import ./substitution { Replacement }
import ./work { Budget }

// The piece has no common factor.
pub fn split(piece: Poly, round: Size, edit budget: Budget) -> Move? {
  kept = piece.letters().min_by(letter => piece.degree_in(letter)) else panic("it has letters")
  leading = substitution.collect(piece, kept, edit budget)[0].1
  leading_factors = factoring.factor(leading, edit budget).pieces()

  // A factor without the kept letter would turn into a number, so it has to be found first.
  for factor in leading_factors {
    quotient = piece.div(factor, edit budget) else continue
    return Move {
      title: "Collect the powers of {kept}",
      working: [
        "The highest is multiplied by {leading.text()}. Its factor {factor.text()} divides the others' multipliers too.",
      ],
      parts: moves.parts([factor, quotient]),
    }
  }

  (replacements, image) = in_one_letter(piece, kept, round, edit budget)
  found = factoring.factor(image, edit budget)
  var rest = copy piece, parts = List<Factor>(), lines = List<Text>()
  for factor in found.pieces() {
    // A true factor may have lost a number here. Scaling it to start as the image does puts that
    // back, along with some of `leading_factors`.
    scale = numbers.exact_quotient(image.terms[0].coefficient, factor.terms[0].coefficient)
    scaled = factor.mul(Poly.constant(scale else panic("it's a factor")), edit budget)
    reading = read_back(scaled, replacements, edit budget)
    var base = reading.take_out_common_term(edit budget).1
    for extra in leading_factors { _ = base.divide_out(extra, edit budget) }
    if base.is_one() or base == piece { continue }

    power = rest.divide_out(base, edit budget)
    if power == 0 { continue }

    multiple = if reading == base { "" } else { ", a multiple of {base.text()}" }
    lines.push(
      "{scaled.text()} reads back as {reading.text()}{multiple}, which divides it exactly."
    )
    parts.push(Factor { base, power })
  }

  if parts.is_empty() { return none }
  if not rest.is_one() { parts.push(Factor { base: rest }) }
  opening: List<Text> = [
    "Put {substitution.text(replacements)}. That leaves {image.text()}.",
    "The methods for one letter factor that as {product.text(found.factors)}.",
  ]
  Move {
    title: "Put large numbers for letters, and read them back",
    working: opening + lines,
    parts,
  }
}

// Each number is over twice any coefficient so far, so that the coefficients are its digits.
fn in_one_letter(
  piece: Poly,
  kept: Char,
  round: Size,
  edit budget: Budget,
) -> (List<Replacement>, Poly) {
  var image = copy piece, replacements = List<Replacement>()
  for letter in piece.letters().filter(letter => letter != kept) {
    bits = image.terms.map(term => term.coefficient.magnitude.bit_length()).max() else 0

    // A decimal digit holds over 3 bits. A plain power of ten would often be a square or a cube,
    // which makes the image split where the piece doesn't.
    digits = bits / 3 + (1 << round)
    power = Poly.constant(whole(10)).pow(digits, edit budget)
    replacement = Replacement { letter, by: power.add(Poly.constant(whole(2 * round + 1))) }
    image = substitution.substitute(image, replacement, edit budget)
    replacements.push(replacement)
  }

  (replacements, image)
}

fn read_back(image: Poly, replacements: [Replacement], edit budget: Budget) -> Poly {
  var terms = copy image.terms
  for replacement in reverse replacements {
    base = replacement.by.coefficient(0)
    var finer = List<Term>()
    for term in terms {
      for place, coefficient in digits_of(term.coefficient, base, edit budget) {
        finer.push(Term {
          coefficient,
          letters: term.letters.mul(Monomial.of(replacement.letter, place)),
        })
      }
    }

    terms = finer
  }

  Poly.sum_of(terms)
}

// The digits come lowest first, and may be negative.
fn digits_of(number: Integer, base: Integer, edit budget: Budget) -> List<Integer> {
  ring = Ring { modulus: base }
  var digits = List<Integer>(), rest = copy number
  while not rest.is_zero() {
    budget.spend(2, 200 + numbers.product_steps(numbers.words(rest), numbers.words(base)))
    digit = ring.reduce(rest)
    rest = numbers.exact_quotient(rest.sub(digit), base) else panic("the remainder is gone")
    digits.push(digit)
  }

  digits
}
