// The reasons why a piece can't be split, and the check that each has to pass. Other modules search
// for reasons, but only this one can call a piece unsplittable.
import ./numbers
import ./poly { Poly }
import ./work { Budget }

pub type Reason = degree_one

pub type Unsplittable { pub readonly piece: Poly, pub readonly reason: Reason }

// Returns none unless the reason holds for this piece.
pub fn check(piece: Poly, take reason: Reason, edit budget: Budget) -> Unsplittable? {
  claim if succeeds and result is some(proved) { proved.piece == piece }

  if holds(piece, reason, edit budget) { Unsplittable { piece, reason } } else { none }
}

fn holds(piece: Poly, reason: Reason, edit budget: Budget) -> Bool {
  // With no number to take out, any split has two parts of degree 1 or more.
  if piece.degree() == 0 or not numbers.is_one(numbers.gcd(piece.coefficients(), edit budget)) {
    return false
  }

  match reason {
    :degree_one => piece.degree() == 1
  }
}
