import ./helpers { poly_of }
import ./solver
import ./write_up

fn factorization_of(text: Str, limit: work.Limit = work.default_limit) -> Factorization {
  var budget = Budget(limit)
  factor(poly_of(text), edit budget)
}

// Also expects that no piece is undecided.
fn factored(text: Str) -> Text {
  found = factorization_of(text)
  expect found.undecided().is_empty()
  product.text(found.factors)
}

test "numbers, letters and a minus sign are taken out" {
  expect factored("6x^2y + 9xy") == "3xy(2x + 3)"
  expect factored("1 - x") == "-(x - 1)"
  expect factored("-4x^3 - 2x^2") == "-2x^2(2x + 1)"
}

test "a single term is left as it is" {
  text = each("0", "1", "-1", "12", "x", "-x", "12x^2y")
  expect factored(text) == text
}

test "with no work allowed, the polynomial is kept whole and is undecided" {
  found = factorization_of("2x + 2", limit: 0)
  expect found.undecided() == [poly_of("2x + 2")]
  expect product.text(found.factors) == "2x + 2"
}

test "pieces are split again, and equal ones are gathered" {
  expect factored("2x^5 - 2x") == "2x(x - 1)(x + 1)(x^2 + 1)"
  expect factored("x^6 - 1") == "(x - 1)(x + 1)(x^2 - x + 1)(x^2 + x + 1)"
  expect factored("x^3 + x^2 - x - 1") == "(x - 1)(x + 1)^2"
  expect factored("x^4 - 8x^2 + 16") == "(x - 2)^2(x + 2)^2"
}

type Coefficient = Int where -12 <= it <= 12

test "a quadratic splits exactly when it has a rational root" (
  a: Coefficient,
  b: Coefficient,
  c: Coefficient,
) {
  if a == 0 { return }
  var has_root = false
  for q in 1..=12 {
    for p in -12..=12 {
      has_root = has_root or a * p * p + b * p * q + c * q * q == 0
    }
  }

  found = factorization_of("{a}x^2 + {b}x + {c}")
  expect found.undecided().is_empty()
  expect found.factors.all(factor => factor.base.degree() <= 1) == has_root
}

test "rational roots are divided out" {
  expect factored("x^3 - 6x^2 + 11x - 6") == "(x - 3)(x - 2)(x - 1)"
  expect factored("(3t + 2)(t - 5)(t^3 + t + 1)") == "(t - 5)(3t + 2)(t^3 + t + 1)"
}

test "Eisenstein's criterion needs no list of coefficients" {
  expect factored("x^1000003 + 15x + 45") == "x^1000003 + 15x + 45"
}

test "remainders prove a piece unsplittable" {
  text = each("x^5 - x - 1", "3x^6 + x^2 + 7", "x^3 + x + 10000000000000000000001")
  expect factored(text) == text
}

test "repeated factors are found" {
  expect factored("(x^3 + x + 1)^4") == "(x^3 + x + 1)^4"
  expect factored("(x^3 + x + 1)^2(2x^4 + x + 5)^3") == "(x^3 + x + 1)^2(2x^4 + x + 5)^3"
}

test "stubborn pieces are lifted and recombined" {
  expect factored("x^5 + x + 1") == "(x^2 + x + 1)(x^3 - x^2 + 1)"
  text = each(
    "(6x^2 + 35x - 1001)(10x^3 - 21x + 999)",
    "(x - 10000000000)(3x + 10000000001)(x^2 + 10000000002)",
    "(x^4 + 1)(x^4 - 10x^2 + 1)",
  )
  expect factored(text) == text
}

test "a piece that splits modulo every prime is still proved unsplittable" {
  text = each("x^4 + 1", "x^8 - 40x^6 + 352x^4 - 960x^2 + 576")
  expect factored(text) == text
}

test "x^n - 1 has a factor for each divisor of n" {
  n = each(1..=48)
  found = factorization_of("x^{n} - 1")
  expect found.undecided().is_empty()
  expect found.factors.size == List.filled_by(n, at => at + 1).count(d => n % d == 0)
}

// Eisenstein's criterion makes this unsplittable, and the shift hides that from the program.
data Planted { prime: Prime, middle: List<Coefficient>, shift: Coefficient, is_squared: Bool }

table Prime | number: Int {
  two       | 2
  three     | 3
  seven     | 7
}

fn Planted.text(self) -> Text {
  var text: Text = "{@prime.number + 1}"
  for n in @middle.first_items(3) + [1] { text = "({text})(x + {@shift}) + {n * @prime.number}" }
  "({text})"
}

test "planted factors are found again, and none is split" (planted: List<Planted>) {
  var budget = Budget(), problem = "1", expected = List<Factor>()
  for each in planted.first_items(4) {
    power: Size = if each.is_squared { 2 } else { 1 }
    problem.add("{each.text()}^{power}")
    piece = poly_of(each.text())
    base = if piece.terms.size == 1 {
      poly_of("x")
    } else {
      piece.take_out_common_term(edit budget).1
    }

    expected = product.with_factor(expected, Factor { base, power })
  }

  found = factorization_of(problem)
  expect found.undecided().is_empty()
  expect found.factors.filter(factor => factor.base.degree() > 0) == expected
}

test "whatever the limit, the factors multiply back and no proof is false" {
  problem = "2(x - 3)(x^2 + x + 1)(x^4 + 1)(x^3 - x^2 + 1)"
  found = factorization_of(problem, limit: 1 << each(0..22))
  var budget = Budget()
  expect product.multiply_out(found.factors, edit budget) == poly_of(problem)
  true_factors = helpers.factors_of(problem).map(factor => factor.base)
  for factor in found.factors {
    expect true_factors.has(factor.base) or found.undecided().has(factor.base)
  }
}

test "pieces in several letters are proved unsplittable" {
  text = each("x^2 + y^2", "xy + 1", "y^3 - x^2", "x^2y^2 + x^2 + y^2 + z^2", "ab + ac + bd - cd")
  expect factored(text) == text
  expect factored("x^6 - y^6") == "(x - y)(x + y)(x^2 - xy + y^2)(x^2 + xy + y^2)"
}

test "stubborn pieces in several letters are split" {
  expect factored("a^3 + b^3 + c^3 - 3abc") == "(a + b + c)(a^2 - ab - ac + b^2 - bc + c^2)"
  expect factored("a^2(b - c) + b^2(c - a) + c^2(a - b)") == "(a - b)(a - c)(b - c)"
  text = each(
    "(x - 3y)(x - 2y)(x - y)",
    "(a + b + c)(x + y + z)",
    "(xy + 2x + 3)(2xy - y^2 + 5)",
    "(x + y + 1)^3(x^2 - y)^2",
    "(x^2 + x + 2y)(x^2 + 3x + 2y + 2)",
  )
  expect factored(text) == text
}

// ax^i y^j z - bxy^k + 1 is unsplittable, as one term has z and nothing divides the others too. So
// it's still unsplittable when z is shifted by a multiple of x.
data PlantedInThree {
  a: Positive,
  b: Positive,
  i: Exponent,
  j: Exponent,
  k: Exponent,
  shift: Coefficient,
}

type Positive = Int where 1 <= it <= 5
type Exponent = Int where 0 <= it <= 2

test "planted factors in three letters are found again" (planted: List<PlantedInThree>) {
  var problem = "1", expected = List<Factor>()
  for each in planted.first_items(3) {
    text = "({each.a}x^{each.i}y^{each.j + 1}(z + {each.shift}x) - {each.b}xy^{each.k} + 1)"
    piece = poly_of(text)
    base = if piece.starts_negative() { piece.neg() } else { piece }
    problem.add(text)
    expected = product.with_factor(expected, Factor { base })
  }

  found = factorization_of(problem)
  expect found.undecided().is_empty()
  expect found.factors.filter(factor => factor.base.degree() > 0) == expected
}

data Sample { coefficient: Coefficient, x: Exponent, y: Exponent }

test "what's printed reads back as the problem, and is judged right" (sums: List<List<Sample>>) {
  var problem = "1"
  for sum in sums.first_items(3) {
    terms = sum.first_items(4).map(term => " + {term.coefficient}x^{term.x}y^{term.y}")
    problem.add("(0{terms.join("")})")
  }

  printed = factored(problem)
  expect poly_of(printed) == poly_of(problem)
  expect solver.solve("{problem} = {printed}").outcome() == :right
}

test "each equation in the working is true as it's printed" (sums: List<List<Sample>>) {
  start = each("1", "x^3 + 2x^2 - 3x - 6", "6x^2 + 7x - 3", "x^2 - y^2 + x - y")
  var problem: Text = "({start})"
  for sum in sums.first_items(2) {
    terms = sum.first_items(3).map(term => " + {term.coefficient}x^{term.x}y^{term.y}")
    problem.add("(1{terms.join("")})")
  }

  for line in write_up.lines_of(solver.solve(problem), :full) {
    (left, some(right)) = line.cut_text(" = ") else continue

    // The other lines with an = in them are sentences, or identities in A and B.
    if line.bytes.any(byte => byte.is_letter() and byte is not 'x' | 'y') { continue }
    expect poly_of(left) == poly_of(right)
  }
}
