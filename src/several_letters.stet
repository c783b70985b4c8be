// The methods for a piece in several letters, once identities and grouping have failed. It's
// brought down to one letter, by turns to prove it unsplittable and to split it.
import random { Rng }
import ./dense
import ./evidence { Reason }
import ./factoring
import ./large_numbers
import ./moves { Finding }
import ./numbers { whole }
import ./poly { Poly }
import ./substitution { Replacement }
import ./work { Budget }

const lines_in_a_round = 6

pub fn examine(piece: Poly, edit budget: Budget) -> Finding {
  for letter in piece.letters() {
    if evidence.is_simply_linear(piece, letter, edit budget) { return :reason(:linear_in(letter)) }
  }

  // The seed is fixed so that every run prints the same evidence.
  var rng = random.new(1), reach = 2, round: Size = 0
  loop {
    for _ in 0..lines_in_a_round {
      if try_a_line(piece, reach, edit rng, edit budget) is some(reason) { return :reason(reason) }
      reach += 2
    }

    if large_numbers.split(piece, round, edit budget) is some(move) { return :move(move) }
    round += 1
  }
}

// Puts ax + b for every letter but one. By Hilbert's irreducibility theorem, an unsplittable piece
// stays so for nearly every choice of the numbers.
fn try_a_line(piece: Poly, reach: Int, edit rng: Rng, edit budget: Budget) -> Reason? {
  letters = piece.letters()
  kept = letters.min_by(letter => -piece.degree_in(letter)) else panic("it has letters")

  // Plain numbers are easier to check by hand, and will do if they can't lower the degree.
  needs_slope = piece.degree_in(kept) < piece.degree()
  var replacements = List<Replacement>()
  for letter in letters.filter(letter => letter != kept) {
    slope = if needs_slope { 1 + rng.below(reach) } else { 0 }
    by = dense.to_poly([whole(1 + rng.below(reach)), whole(slope)], kept)
    replacements.push(Replacement { letter, by })
  }

  image = try substitution.image_of_same_degree(piece, replacements, edit budget)
  :reason(reason) = factoring.examine(image, edit budget) else return none
  :after_substituting(replacements, image, reason)
}
