// The rational root test, for a piece in one letter whose constant term isn't 0.
import big { Integer }
import ./dense
import ./moves { Move }
import ./numbers { whole }
import ./poly { Poly }
import ./work { Budget }

// Past these, the test would be slower than working modulo a prime, so it's skipped.
const largest_end_coefficient = 1_000_000_000
const most_candidates_times_degree = 20_000

// In lowest terms, with a positive bottom.
pub data Fraction { top: Int, bottom: Int }

pub fn Fraction.text(self) -> Text {
  if @bottom == 1 { "{@top}" } else { "{@top}/{@bottom}" }
}

// Every positive fraction whose top divides the constant term, and whose bottom divides the leading
// coefficient. Any rational root is one of them, or minus one of them. Returns none if there are
// too many to try.
pub fn candidates(piece: Poly, edit budget: Budget) -> List<Fraction>? {
  tops = try divisors(piece.coefficient(0), edit budget)
  bottoms = try divisors(piece.coefficient(piece.degree()), edit budget)
  if tops.size * bottoms.size > most_candidates_times_degree / piece.degree() { return none }

  var fractions = List<Fraction>()
  for bottom in bottoms {
    for top in tops {
      if top.gcd(bottom) == 1 { fractions.push(Fraction { top, bottom }) }
    }
  }

  fractions
}

fn divisors(number: Integer, edit budget: Budget) -> List<Int>? {
  n = try number.abs().to_int()
  if not 1 <= n <= largest_end_coefficient { return none }

  budget.spend(n.isqrt())
  var found = List<Int>()
  for d in 1..=n.isqrt() {
    if n % d != 0 { continue }
    found.push(d)
    if d * d != n { found.push(n / d) }
  }

  found.sorted()
}

// Tries each candidate with both signs.
pub fn first_root(piece: Poly, candidates: [Fraction], edit budget: Budget) -> Fraction? {
  f = dense.of(piece, edit budget)
  for candidate in candidates {
    for root in [candidate, Fraction { ..candidate, top: -candidate.top }] {
      if is_root(f, root, edit budget) { return root }
    }
  }

  none
}

// Horner's rule, with the fractions cleared.
fn is_root(f: [Integer], x: Fraction, edit budget: Budget) -> Bool {
  var total = whole(0), scale = whole(1)
  for coefficient in reverse f {
    budget.spend(
      3,
      numbers.product_steps(
        numbers.words(coefficient) + 1,
        numbers.words(scale) + numbers.words(total),
      ),
    )
    total = total.mul_int(x.top).add(coefficient.mul(scale))
    scale = scale.mul_int(x.bottom)
  }

  total.is_zero()
}

pub fn divide_out(piece: Poly, letter: Char, root: Fraction, edit budget: Budget) -> Move {
  linear = dense.to_poly([whole(-root.top), whole(root.bottom)], letter)
  quotient = piece.div(linear, edit budget) else panic("a root gives a factor")
  Move {
    title: "Rational root {letter} = {root.text()}",
    working: [rule_text(piece), "{root.text()} is a root, so divide by {linear.text()}."],
    parts: moves.parts([linear, quotient]),
  }
}

pub fn rule_text(piece: Poly) -> Text {
  (constant, leading) = (piece.coefficient(0).abs(), piece.coefficient(piece.degree()))
  "A rational root's top has to divide {constant}, and its bottom has to divide {leading}."
}
