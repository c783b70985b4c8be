// The rational root test, for a piece in one letter whose constant term isn't 0.
part proofs/roots

import big { Integer }
import ./dense
import ./moves { Move }
import ./numbers { divides_exactly, whole }
import ./poly { Poly }
import ./work { Budget }

// Past these, the test would be slower than working modulo a prime, so it's skipped.
const largest_end_coefficient = 1_000_000_000
const most_candidates_times_degree = 20_000

// In lowest terms, with a positive bottom.
pub data Fraction { top: Int, bottom: Int }

// The value at top/bottom, times the power of `bottom` that clears the fractions.
pub spec fn cleared_value(f: [Int], top: Int, bottom: Int) -> Int {
  if f.size == 0 {
    0
  } else {
    f[0] * bottom.power(f.size - 1) + top * cleared_value(f[1..], top, bottom)
  }
}

pub spec fn is_no_root(f: [Int], x: Fraction) -> Bool {
  cleared_value(f, x.top, x.bottom) != 0 and cleared_value(f, -x.top, x.bottom) != 0
}

pub spec fn are_coprime(top: Int, bottom: Int) -> Bool {
  every d in 2..bottom + 1 {
    not divides_exactly(d, top) or not divides_exactly(d, bottom)
  }
}

// The list has every positive fraction in lowest terms that the rational root test allows.
pub spec fn has_all_candidates(fractions: [Fraction], constant: Int, leading: Int) -> Bool {
  every top in 1..max(constant, -constant) + 1 {
    every bottom in 1..max(leading, -leading) + 1 {
      if divides_exactly(top, constant)
          and divides_exactly(bottom, leading)
          and are_coprime(top, bottom) {
        any listed in fractions { listed.top == top and listed.bottom == bottom }
      }
    }
  }
}

pub fn Fraction.text(self) -> Text {
  if @bottom == 1 { "{@top}" } else { "{@top}/{@bottom}" }
}

// Every positive fraction whose top divides the constant term, and whose bottom divides the leading
// coefficient. Any rational root is one of them, or minus one of them. Returns none if there are
// too many to try.
pub fn candidates(piece: Poly, edit budget: Budget) -> List<Fraction>? {
  claim if succeeds and piece.is_in_one_letter() and result is some(all) {
    f = piece.as_list()
    f[0] != 0 and has_all_candidates(all, f[0], f[f.size - 1])
  }

  tops = try divisors(piece.coefficient(0), edit budget)
  bottoms = try divisors(piece.coefficient(piece.degree()), edit budget)
  if tops.size * bottoms.size > most_candidates_times_degree / piece.degree() { return none }

  var fractions = List<Fraction>()
  for done, bottom in bottoms {
    invariant every earlier in bottoms[..done] { has_each_over(fractions, tops, earlier) }

    for top in tops {
      invariant every earlier in bottoms[..done] { has_each_over(fractions, tops, earlier) }

      proof coprime_means_gcd_is_one(top, bottom)
      if top.gcd(bottom) == 1 { fractions.push(Fraction { top, bottom }) }
    }
  }

  fractions
}

spec fn has_each_over(fractions: [Fraction], tops: [Int], bottom: Int) -> Bool {
  every top in tops {
    not are_coprime(top, bottom)
      or any listed in fractions { listed.top == top and listed.bottom == bottom }
  }
}

spec fn has_divisors(all: [Int], n: Int) -> Bool {
  every d in 1..max(n, -n) + 1 {
    not divides_exactly(d, n) or any each in all { each == d }
  }
}

fn divisors(number: Integer, edit budget: Budget) -> List<Int>? {
  claim if succeeds and result is some(all) {
    number.value() != 0 and (every d in all { d >= 1 }) and has_divisors(all, number.value())
  }

  n = try number.abs().to_int()
  if not 1 <= n <= largest_end_coefficient { return none }

  budget.spend(n.isqrt())
  var found = List<Int>()
  for d in 1..n.isqrt() + 1 {
    if n % d != 0 { continue }
    found.push(d)
    if d * d != n { found.push(n / d) }
  }

  proof small_divisors_give_all(found, number.value(), n, n.isqrt())
  found.sorted()
}

// Tries each candidate with both signs.
pub fn first_root(piece: Poly, candidates: [Fraction], edit budget: Budget) -> Fraction? {
  claim if succeeds and piece.is_in_one_letter() and result is none {
    every candidate in candidates { is_no_root(piece.as_list(), candidate) }
  }

  f = dense.of(piece, edit budget)
  for candidate in candidates {
    for root in [candidate, Fraction { ..candidate, top: -candidate.top }] {
      if is_root(f, root, edit budget) { return root }
    }
  }

  none
}

// Horner's rule, with the fractions cleared.
fn is_root(f: [Integer], x: Fraction, edit budget: Budget) -> Bool {
  claim if succeeds {
    result == (cleared_value(dense.values(f), x.top, x.bottom) == 0)
  }

  var total = whole(0), scale = whole(1)
  for at, coefficient in reverse f {
    invariant total.value() == cleared_value(dense.values(f)[at..], x.top, x.bottom)
    invariant scale.value() == x.bottom.power(f.size - at)

    budget.spend(
      3,
      numbers.product_steps(
        numbers.words(coefficient) + 1,
        numbers.words(scale) + numbers.words(total),
      ),
    )
    total = total.mul_int(x.top).add(coefficient.mul(scale))
    scale = scale.mul_int(x.bottom)
  }

  total.is_zero()
}

pub fn divide_out(piece: Poly, letter: Char, root: Fraction, edit budget: Budget) -> Move {
  linear = dense.to_poly([whole(-root.top), whole(root.bottom)], letter)
  quotient = piece.div(linear, edit budget) else panic("a root gives a factor")
  Move {
    title: "Rational root {letter} = {root.text()}",
    working: [rule_text(piece), "{root.text()} is a root, so divide by {linear.text()}."],
    parts: moves.parts([linear, quotient]),
  }
}

pub fn rule_text(piece: Poly) -> Text {
  (constant, leading) = (piece.coefficient(0).abs(), piece.coefficient(piece.degree()))
  "A rational root's top has to divide {constant}, and its bottom has to divide {leading}."
}
