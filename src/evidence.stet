// The reasons why a piece can't be split, and the check that each has to pass. Other modules search
// for reasons, but only this one can call a piece unsplittable.
import big { Integer }
import ./coprime
import ./dense
import ./grounds
import ./lifting { Lift }
import ./modular { ModularFactorization }
import ./numbers
import ./poly { Poly }
import ./roots { Fraction }
import ./substitution { Replacement }
import ./trial
import ./work { Budget }

pub type Reason =
  | degree_one
  | discriminant(Integer)                    // A quadratic's discriminant isn't a square.
  | no_rational_root(tried: List<Fraction>)  // A cubic that splits has a factor of degree 1.
  | eisenstein(prime: Int)
  | degrees(List<ModularFactorization>)  // No degree of a factor is allowed by all of these primes.
  | no_recombination(start: ModularFactorization, lifts: List<Lift>, bound: Integer)
  | linear_in(Char)
  | after_substituting(List<Replacement>, image: Poly, Reason)  // The reason is about the image.

pub type Unsplittable { pub readonly piece: Poly, pub readonly reason: Reason }
  // All that the reason says about the piece is true.
  claim grounds.hold(@piece, @reason)

  // Unless the reason works modulo a prime, the step from there to "it has no split" is proved too.
  claim if grounds.is_elementary(@reason) { not grounds.can_split(@piece) }

// Returns none unless the reason holds for this piece.
pub fn check(piece: Poly, take reason: Reason, edit budget: Budget) -> Unsplittable? {
  claim if succeeds and result is some(proved) { proved.piece == piece }

  if not holds(piece, reason, edit budget) { return none }

  proof if grounds.is_elementary(reason) { grounds.rule_out_a_split(piece, reason) }
  Unsplittable { piece, reason }
}

fn holds(piece: Poly, reason: Reason, edit budget: Budget) -> Bool {
  claim if succeeds and result { grounds.hold(piece, reason) }

  // With no number to take out, any split has two parts of degree 1 or more.
  if piece.degree() == 0 or not coprime.holds(piece.coefficients(), edit budget) { return false }

  match reason {
    :degree_one => piece.degree() == 1
    :discriminant(value) =>
      quadratic_discriminant(piece) == value and is_no_square(value, edit budget)
    :no_rational_root(tried) => is_cubic_without_root(piece, tried, edit budget)
    :eisenstein(prime) => meets_eisenstein(piece, prime, edit budget)
    :degrees(all) => has_no_allowed_degree(piece, all, edit budget)
    :no_recombination(start, lifts, bound) =>
      has_no_recombination(piece, start, lifts, bound, edit budget)
    :linear_in(letter) => is_simply_linear(piece, letter, edit budget)
    :after_substituting(_, _, :linear_in(_) | :after_substituting(_, _, _)) => false
    :after_substituting(replacements, image, inner) => image.letters().size == 1
      and substitution.image_of_same_degree(piece, replacements, edit budget) == image
      and holds(image, inner, edit budget)
  }
}

// Whether the piece is Ax + B with no common letter, where A or B is a single term. One part of a
// split would have no x, so it would divide both, and so be a common factor.
pub fn is_simply_linear(piece: Poly, letter: Char, edit budget: Budget) -> Bool {
  claim if succeeds and result { grounds.is_simply_linear(piece, letter) }

  piece.pay_to_copy(edit budget)
  with_letter = piece.terms.count(term => term.letters.exponent_of(letter) > 0)
  piece.degree_in(letter) == 1
    and (with_letter == 1 or with_letter == piece.terms.size - 1)
    and piece.take_out_common_term(edit budget).0.letters.is_one()
}

fn is_cubic_without_root(piece: Poly, tried: [Fraction], edit budget: Budget) -> Bool {
  claim if succeeds and result {
    piece.is_in_one_letter() and grounds.is_cubic_without_root(piece.as_list(), tried)
  }

  piece.degree() == 3
    and piece.letters().size == 1
    and roots.candidates(piece, edit budget) is some(all)
    and all == tried
    and roots.first_root(piece, all, edit budget) is none
}

pub fn meets_eisenstein(piece: Poly, prime: Int, edit budget: Budget) -> Bool {
  claim if succeeds and result and piece.top_degree() >= 1 {
    piece.is_in_one_letter() and grounds.meets_eisenstein(piece.as_list(), prime)
  }

  proof if piece.is_in_one_letter() { poly.each_degree_has_one_term(piece) }
  piece.pay_to_copy(edit budget)
  piece.letters().size == 1
    and numbers.is_prime(prime)
    and not numbers.divides(prime, piece.terms[0].coefficient)
    and piece.terms[1..].all(term => numbers.divides(prime, term.coefficient))
    and not numbers.divides(prime * prime, piece.coefficient(0))
}

fn has_no_allowed_degree(piece: Poly, all: [ModularFactorization], edit budget: Budget) -> Bool {
  claim if succeeds and result {
    piece.is_in_one_letter() and grounds.has_no_allowed_degree(piece.as_list(), all)
  }

  if piece.letters().size != 1 or all.is_empty() { return false }

  f = dense.of(piece, edit budget)
  all.all(found => found.is_true_of(f, edit budget)) and modular.degrees_allowed_by(all).is_empty()
}

fn has_no_recombination(
  piece: Poly,
  start: ModularFactorization,
  lifts: [Lift],
  bound: Integer,
  edit budget: Budget,
) -> Bool {
  claim if succeeds and result {
    piece.is_in_one_letter()
      and grounds.lifts_show_no_factor(piece.as_list(), start, lifts, bound.value())
  }

  if piece.letters().size != 1 { return false }

  last = lifts.last() else return false
  f = dense.of(piece, edit budget)
  start.is_true_of(f, edit budget)
    and lifts.all(lift => lift.is_true_of(f, start, edit budget))
    and trial.finds_no_factor(f, last, bound, edit budget)
}

// Returns none unless the piece is a quadratic in one letter.
pub fn quadratic_discriminant(piece: Poly) -> Integer? {
  claim if result is some(found) {
    f = piece.as_list()
    piece.is_in_one_letter() and f.size == 3 and found.value() == f[1] * f[1] - 4 * f[2] * f[0]
  }

  if piece.degree() != 2 or piece.letters().size != 1 { return none }
  numbers.discriminant(piece.coefficient(2), piece.coefficient(1), piece.coefficient(0))
}

// The library's square root is only tested, so both of the squares around `n` are worked out.
fn is_no_square(n: Integer, edit budget: Budget) -> Bool {
  claim if succeeds and result { not numbers.is_square(n.value()) }

  budget.spend(8, numbers.product_steps(numbers.words(n), numbers.words(n)))
  if n.sign() < 0 { return true }

  root = n.magnitude.sqrt().to_integer()
  below = root.mul(root)
  above = below.add(root.mul_int(2)).add_int(1)
  is_between = below.compare(n) < 0 and n.compare(above) < 0
  proof if is_between { numbers.no_square_between(root.value(), n.value()) }
  is_between
}
