// The methods for a piece in one letter, once identities and grouping have failed.
import ./dense
import ./evidence
import ./lifting
import ./modular { ModularFactorization }
import ./moves { Finding }
import ./numbers
import ./poly { Poly }
import ./recombination
import ./repeated
import ./roots
import ./work { Budget }

// Eisenstein's criterion is only a shortcut, so larger primes aren't looked for.
const largest_eisenstein_prime = 1000

const primes_to_compare = 5

pub fn examine(piece: Poly, letter: Char, edit budget: Budget) -> Finding {
  // Had it been a square, the identities would have split the piece.
  if evidence.quadratic_discriminant(piece) is some(value) { return :reason(:discriminant(value)) }

  if roots.candidates(piece, edit budget) is some(candidates) {
    if roots.first_root(piece, candidates, edit budget) is some(root) {
      return :move(roots.divide_out(piece, letter, root, edit budget))
    }

    if piece.degree() == 3 { return :reason(:no_rational_root(candidates)) }
  }

  if eisenstein_prime(piece, edit budget) is some(prime) { return :reason(:eisenstein(prime)) }
  examine_modulo_primes(piece, letter, edit budget)
}

fn examine_modulo_primes(piece: Poly, letter: Char, edit budget: Budget) -> Finding {
  f = dense.of(piece, edit budget)
  var all = List<ModularFactorization>(), prime = 1, useless = 0
  while all.size < primes_to_compare {
    prime = next_prime(prime, edit budget)
    if modular.find(f, prime, edit budget) is some(found) {
      all.push(found)
      if modular.degrees_allowed_by(all).is_empty() { return :reason(:degrees(those_needed(all))) }

      continue
    }

    // Every prime is useless if there's a repeated factor, and only a few are if there isn't.
    useless += 1
    if useless == primes_to_compare
        and all.is_empty()
        and repeated.find(piece, letter, edit budget) is some(move) {
      return :move(move)
    }
  }

  // The fewer the factors, the fewer the ways to recombine them.
  start = all.min_by(found => found.factors.size) else panic("several primes were tried")
  bound = recombination.coefficient_bound(f, edit budget)
  lifts = lifting.lift(f, start, bound.mul_int(2), edit budget)
  if recombination.split(piece, letter, start, lifts, edit budget) is some(move) {
    return :move(move)
  }

  :reason(:no_recombination(start, lifts, bound))
}

fn next_prime(after: Int, edit budget: Budget) -> Int {
  var n = after
  loop {
    n += 1
    budget.spend(n.isqrt())
    if numbers.is_prime(n) { return n }
  }
}

// Leaves out the primes that the proof can do without.
fn those_needed(take all: List<ModularFactorization>) -> List<ModularFactorization> {
  for at in reverse 0..all.size - 1 {
    others = all[..at] + all[at + 1..]
    if modular.degrees_allowed_by(others).is_empty() { all = others }
  }

  all
}

fn eisenstein_prime(piece: Poly, edit budget: Budget) -> Int? {
  common = numbers.gcd(piece.coefficients()[1..], edit budget)
  if numbers.is_one(common) { return none }

  budget.spend(largest_eisenstein_prime, numbers.product_steps(numbers.words(common), 1))
  for prime in 2..=largest_eisenstein_prime {
    if numbers.divides(prime, common) and evidence.meets_eisenstein(piece, prime, edit budget) {
      return prime
    }
  }

  none
}
