// The methods for a piece in one letter, once identities and grouping have failed.
import ./evidence
import ./moves { Finding }
import ./numbers
import ./poly { Poly }
import ./roots
import ./work { Budget, OutOfWork }

// Eisenstein's criterion is only a shortcut, so larger primes aren't looked for.
const largest_eisenstein_prime = 1000

pub fn examine(piece: Poly, letter: Char, edit budget: Budget) -> Finding {
  // Had it been a square, the identities would have split the piece.
  if evidence.quadratic_discriminant(piece) is some(value) { return :reason(:discriminant(value)) }

  if roots.candidates(piece, edit budget) is some(candidates) {
    if roots.first_root(piece, candidates, edit budget) is some(root) {
      return :move(roots.divide_out(piece, letter, root, edit budget))
    }

    if piece.degree() == 3 { return :reason(:no_rational_root(candidates)) }
  }

  if eisenstein_prime(piece, edit budget) is some(prime) { return :reason(:eisenstein(prime)) }
  fail OutOfWork {}
}

fn eisenstein_prime(piece: Poly, edit budget: Budget) -> Int? {
  common = numbers.gcd(piece.coefficients()[1..], edit budget)
  if numbers.is_one(common) { return none }

  budget.spend(largest_eisenstein_prime, numbers.product_steps(numbers.words(common), 1))
  for prime in 2..=largest_eisenstein_prime {
    if numbers.divides(prime, common) and evidence.meets_eisenstein(piece, prime, edit budget) {
      return prime
    }
  }

  none
}
