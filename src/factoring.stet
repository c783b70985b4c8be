// Splits a polynomial a move at a time, until each piece is proved unsplittable or is undecided.
import ./evidence { Unsplittable }
import ./grouping
import ./identities
import ./moves { Finding, Move, Split }
import ./one_letter
import ./points { Point }
import ./poly { Poly }
import ./product { Factor }
import ./proofs/identity
import ./several_letters
import ./work { Budget, OutOfWork }

pub type Step = split(Split) | unsplittable(Unsplittable) | undecided(Poly)

pub type Factorization {
  pub readonly original: Poly,
  pub readonly factors: List<Factor>,
  pub readonly steps: List<Step>,
}
  // The factors multiply back to the original, whatever numbers its letters stand for.
  claim every point: Point { product.value(@factors, point) == @original.value(point) }

// Multiplying the factors out gives exactly the original's terms, with the same coefficients.
pub proof fn coefficients_come_back(found: Factorization, multiplied: Poly) {
  require every point: Point {
    multiplied.value(point) == product.value(found.factors, point)
  }

  claim multiplied == found.original

  identity.equal_values_mean_equal_terms(multiplied, found.original)
}

// Pieces that are `known` already are divided out first, and aren't proved again.
pub fn factor(original: Poly, edit budget: Budget, known: [Unsplittable] = []) -> Factorization {
  claim result.original == original

  var waiting: List<Factor> = [Factor { base: original }], factors = List<Factor>()
  var steps = List<Step>()
  while not waiting.is_empty() {
    invariant every point: Point {
      product.value(waiting, point) * product.value(factors, point) == original.value(point)
    }

    // The lowest degree goes first, so that a stubborn piece doesn't use up an easy one's work.
    next = product.take_first(edit waiting)
    if is_number_or_letter(next.base) or proof_among(steps, next.base) is not none {
      factors = product.with_factor(factors, next)
      continue
    }

    step = settle(next.base, known, edit budget) catch OutOfWork {} { Step.undecided(next.base) }
    if step is :split(split) {
      waiting = product.with_parts(waiting, split.move.parts, next.power)
    } else {
      factors = product.with_factor(factors, next)
    }

    steps.push(step)
  }

  Factorization { original, factors, steps }
}

// A number, or a letter on its own, needs no proof.
pub spec fn is_plain(piece: Poly) -> Bool {
  piece.top_degree() == 0
    or (piece.terms is [term] and piece.top_degree() == 1 and term.coefficient.value() == 1)
}

pub spec fn has_proof(steps: [Step], piece: Poly) -> Bool {
  any step in steps { step is :unsplittable(proved) and proved.piece == piece }
}

fn is_number_or_letter(piece: Poly) -> Bool {
  claim result == is_plain(piece)

  if piece.degree() == 0 { return true }
  piece.terms is [term] and piece.degree() == 1 and term.coefficient.to_int() == 1
}

fn proof_among(steps: [Step], piece: Poly) -> Unsplittable? {
  claim if result is some(proved) { proved.piece == piece }
  claim (result is not none) == has_proof(steps, piece)

  for step in steps {
    if step is :unsplittable(proved) and proved.piece == piece { return proved }
  }

  none
}

// The factors that aren't numbers, without their powers.
pub fn Factorization.pieces(self) -> List<Poly> {
  @factors.map(factor => factor.base).filter(base => base.degree() > 0)
}

pub fn Factorization.proofs(self) -> List<Unsplittable> {
  @steps.filter_map(step => if step is :unsplittable(proved) { proved } else { none })
}

// Whether there are two or more factors, counting repeats but not counting 1 and -1.
pub fn Factorization.is_proper(self) -> Bool {
  claim result == (product.real_count(@factors) >= 2)

  real = @factors.filter(factor => factor.power > 0 and not factor.base.is_one_or_minus_one())
  real.size > 1 or real.any(factor => factor.power > 1)
}

// The factors that are neither numbers, nor letters, nor proved unsplittable.
pub fn Factorization.undecided(self) -> List<Poly> {
  claim every factor in @factors {
    result.has(factor.base) == not (is_plain(factor.base) or has_proof(@steps, factor.base))
  }

  pieces = @factors.map(factor => factor.base)
  pieces.filter(piece => not is_number_or_letter(piece) and proof_among(@steps, piece) is none)
}

fn settle(piece: Poly, known: [Unsplittable], edit budget: Budget) -> Step {
  claim if succeeds and result is :split(split) { split.piece == piece }

  if known.first_where(proved => proved.piece == piece) is some(proved) {
    return :unsplittable(proved)
  }

  match divide_by_known(piece, known, edit budget) else examine(piece, edit budget) {
    :move(move) => :split(moves.check(piece, move, edit budget) else panic("a move was false"))
    :reason(reason) =>
      :unsplittable(evidence.check(piece, reason, edit budget) else panic("a reason was false"))
  }
}

fn divide_by_known(piece: Poly, known: [Unsplittable], edit budget: Budget) -> Finding? {
  for proved in known {
    quotient = piece.div(proved.piece, edit budget) else continue
    return :move(Move {
      title: "Divide by a known factor",
      parts: moves.parts([proved.piece, quotient]),
    })
  }

  none
}

// Tries the methods, from the most familiar to the least.
pub fn examine(piece: Poly, edit budget: Budget) -> Finding {
  if moves.common_factor(piece, edit budget) is some(move) { return :move(move) }
  if piece.degree() == 1 { return :reason(:degree_one) }
  if identities.find(piece, edit budget) is some(move) { return :move(move) }
  if grouping.find(piece, edit budget) is some(move) { return :move(move) }
  if piece.letters() is [letter] { return one_letter.examine(piece, letter, edit budget) }
  several_letters.examine(piece, edit budget)
}
