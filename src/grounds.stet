// What each reason says about a piece, in the terms of the theorem that it cites. `evidence.check`
// is proved to pass a reason only if this is true. Nothing here calls the code that it describes.
//
// `rule_out_a_split` proves those theorems too, except for the two reasons that work modulo a
// prime.
part proofs/grounds

import ./coefficients { agree_modulo, is_monic, plus, product_of, times }
import ./dense
import ./evidence { Reason }
import ./ideals
import ./lifting { Lift }
import ./modular { ModularFactorization }
import ./monomial
import ./numbers { Whole, divides_exactly }
import ./points { Point }
import ./poly { Poly }
import ./proofs/classroom
import ./proofs/lines
import ./proofs/products
import ./roots { Fraction }
import ./substitution { Replacement }

pub spec fn hold(piece: Poly, reason: Reason) -> Bool {
  degree = piece.top_degree()
  degree >= 1 and has_no_common_number(piece) and match reason {
    :degree_one => degree == 1
    :discriminant(stated) =>
      piece.is_in_one_letter() and lacks_square_discriminant(piece.as_list(), stated.value())
    :no_rational_root(tried) =>
      piece.is_in_one_letter() and is_cubic_without_root(piece.as_list(), tried)
    :eisenstein(prime) => piece.is_in_one_letter() and meets_eisenstein(piece.as_list(), prime)
    :degrees(all) => piece.is_in_one_letter() and has_no_allowed_degree(piece.as_list(), all)
    :no_recombination(start, lifts, bound) => piece.is_in_one_letter()
      and lifts_show_no_factor(piece.as_list(), start, lifts, bound.value())
    :linear_in(letter) => is_simply_linear(piece, letter)
    :after_substituting(replacements, image, inner) => is_image(piece, replacements, image)
      and inner is not :linear_in(_) | :after_substituting(_, _, _)
      and hold(image, inner)
  }
}

pub spec fn is_product(piece: Poly, g: Poly, h: Poly) -> Bool {
  every point: Point { g.value(point) * h.value(point) == piece.value(point) }
}

pub spec fn is_split(piece: Poly, g: Poly, h: Poly) -> Bool {
  is_product(piece, g, h) and not g.is_unit() and not h.is_unit()
}

// It's a product of two polynomials, in any letters, of which neither is 1 or -1.
pub spec fn can_split(piece: Poly) -> Bool {
  any g: Poly {
    any h: Poly { is_split(piece, g, h) }
  }
}

// The reasons that a classroom would give. The others work modulo a prime.
pub spec fn is_elementary(reason: Reason) -> Bool {
  match reason {
    :degree_one | :discriminant(_) | :no_rational_root(_) | :eisenstein(_) | :linear_in(_) => true
    :degrees(_) | :no_recombination(_, _, _) => false
    :after_substituting(_, _, inner) => is_elementary(inner)
  }
}

pub spec fn has_no_common_number(piece: Poly) -> Bool {
  every d: Whole {
    d.value < 2
      or any term in piece.terms { not divides_exactly(d.value, term.coefficient.value()) }
  }
}

// It's Ax + B, where A or B is a single term, and no letter is in every term.
pub spec fn is_simply_linear(piece: Poly, letter: Char) -> Bool {
  with_letter = piece.terms.count(term => monomial.exponent(term.letters.powers, letter) > 0)
  (every term in piece.terms { monomial.exponent(term.letters.powers, letter) <= 1 })
    and with_letter >= 1
    and (with_letter == 1 or with_letter == piece.terms.size - 1)
    and every other: Char {
      any term in piece.terms { monomial.exponent(term.letters.powers, other) == 0 }
    }
}

// The replacements have degree 1 at most, and leave a multiple of `image`, which is in one letter
// and has the piece's degree.
pub spec fn is_image(piece: Poly, replacements: [Replacement], image: Poly) -> Bool {
  image.is_in_one_letter()
    and image.top_degree() == piece.top_degree()
    and (every each in replacements { each.by.top_degree() <= 1 })
    and any scale: Whole {
      substitution.leaves_multiple(piece, replacements, image, scale.value)
    }
}

// In each list of coefficients, item i goes with x^i.
pub spec fn lacks_square_discriminant(f: [Int], stated: Int) -> Bool {
  f.size == 3 and stated == f[1] * f[1] - 4 * f[2] * f[0] and not numbers.is_square(stated)
}

pub spec fn is_cubic_without_root(f: [Int], tried: [Fraction]) -> Bool {
  f.size == 4
    and f[0] != 0
    and roots.has_all_candidates(tried, f[0], f[3])
    and every x in tried { roots.is_no_root(f, x) }
}

pub spec fn meets_eisenstein(f: [Int], prime: Int) -> Bool {
  f.size >= 2
    and numbers.has_no_divisor(prime)
    and not divides_exactly(prime, f[f.size - 1])
    and (every i in 0..f.size - 1 { divides_exactly(prime, f[i]) })
    and not divides_exactly(prime * prime, f[0])
}

// The rest is for the two reasons that work modulo a prime, whose theorems are taken on trust:
// - By Ben-Or's criterion the factors are unsplittable modulo the prime. Factoring there is unique,
//   so a part of any split is a product of some of them, and its degree is one that `allows`
//   allows.
// - By Hensel's lemma and Mignotte's bound, any split gives a `Recombination`.

// The prime keeps the degree, and modulo it `f` is a number times these factors.
pub spec fn factors_modulo_prime(f: [Int], found: ModularFactorization) -> Bool {
  leading = f.last() else return false
  numbers.has_no_divisor(found.prime)
    and not divides_exactly(found.prime, leading)
    and are_distinct_and_unsplittable(found.factors, found.prime)
    and agree_modulo(f, product_of(leading, found.factors), found.prime)
}

pub spec fn are_distinct_and_unsplittable(factors: [List<Int>], prime: Int) -> Bool {
  (every factor in factors {
    is_monic(factor) and ideals.meets_ben_or(factor, prime) and every n in factor { 0 <= n < prime }
  })
    and every j in 0..factors.size {
      every i in 0..j { factors[i] != factors[j] }
    }
}

pub spec fn has_no_allowed_degree(f: [Int], all: [ModularFactorization]) -> Bool {
  (every found in all { factors_modulo_prime(f, found) }) and every degree: Int {
    any found in all { not allows(found, degree) }
  }
}

// Some of the factors, but not none or all of them, have degrees that add up to this one.
pub spec fn allows(found: ModularFactorization, degree: Int) -> Bool {
  0 < degree < total_degree(found.factors) and add_up_to(found.factors, degree)
}

pub spec fn total_degree(factors: [List<Int>]) -> Int { factors.sum(factor => factor.size - 1) }

pub spec fn add_up_to(factors: [List<Int>], degree: Int) -> Bool {
  last = factors.last() else return degree == 0
  others = factors[..factors.size - 1]
  add_up_to(others, degree) or add_up_to(others, degree - (last.size - 1))
}

// The modulus is a power of the prime. Modulo it `f` is a number times the lifted factors, and
// modulo the prime those are the factors of `start`.
pub spec fn is_lift(f: [Int], start: ModularFactorization, lift: Lift) -> Bool {
  leading = f.last() else return false
  factors = dense.values_of_each(lift.factors)
  (any k: Whole {
    k.value >= 1 and lift.modulus.value() == start.prime.power(k.value)
  })
    and are_lifted(factors, start)
    and agree_modulo(f, product_of(leading, factors), lift.modulus.value())
}

pub spec fn are_lifted(factors: [List<Int>], start: ModularFactorization) -> Bool {
  factors.size == start.factors.size and every at, factor in factors {
    is_monic(factor) and agree_modulo(factor, start.factors[at], start.prime)
  }
}

pub spec fn lifts_show_no_factor(
  f: [Int],
  start: ModularFactorization,
  lifts: [Lift],
  bound: Int,
) -> Bool {
  last = lifts.last() else return false
  factors_modulo_prime(f, start)
    and (every lift in lifts { is_lift(f, start, lift) })
    and has_no_recombination(f, last, bound)
}

pub spec fn has_no_recombination(f: [Int], lift: Lift, bound: Int) -> Bool {
  modulus = lift.modulus.value()
  bounds_every_factor(bound, f) and modulus > 2 * bound and every found: Recombination {
    not is_recombination(f, dense.values_of_each(lift.factors), modulus, found)
  }
}

// `chosen` has the positions of some lifted factors, and `g` and `h` are the parts of a split.
pub spec data Recombination { chosen: List<Int>, g: List<Int>, h: List<Int> }

// What any split of `f` would give, by Hensel's lemma and Mignotte's bound, once both its parts are
// scaled to start as `f` does: one of them is congruent to a product of up to half the factors.
pub spec fn is_recombination(
  f: [Int],
  factors: [List<Int>],
  modulus: Int,
  found: Recombination,
) -> Bool {
  leading = f.last() else return false
  chosen = found.chosen
  product = product_of(leading, picked(factors, chosen))
  1 <= chosen.size <= factors.size / 2
    and (every at in chosen { 0 <= at < factors.size })
    and (every i in 1..chosen.size { chosen[i - 1] < chosen[i] })
    and found.g.size == product.size
    and agree_modulo(found.g, product, modulus)
    and meets_mignotte(found.g, f)
    and found.h.size >= 1
    and times(found.g, found.h) == plus([], leading, f)
}

pub spec fn picked(factors: [List<Int>], chosen: [Int]) -> [List<Int>] {
  opaque

  claim result.size == chosen.size
  claim every i, at in chosen {
    if 0 <= at < factors.size { result[i] == factors[at] }
  }

  chosen.map(at => factors.get(at) else [])
}

// In a scaled factor of degree d, the coefficient of x^i is at most C(d, i) times the norm of `f`.
pub spec fn meets_mignotte(g: [Int], f: [Int]) -> Bool {
  g.size <= f.size and every i, n in g {
    n * n <= binomial(g.size - 1, i) * binomial(g.size - 1, i) * norm_squared(f)
  }
}

pub spec fn bounds_every_factor(bound: Int, f: [Int]) -> Bool {
  every found: Recombination {
    if meets_mignotte(found.g, f) {
      every n in found.g { -bound <= n <= bound }
    }
  }
}

pub spec fn norm_squared(f: [Int]) -> Int { f.sum(n => n * n) }

pub spec fn binomial(n: Int, k: Int) -> Int {
  if n > 0 { binomial(n - 1, k - 1) + binomial(n - 1, k) } else if k == 0 { 1 } else { 0 }
}
