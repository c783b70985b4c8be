import ./helpers { coefficients_of, poly_of }
import ./recombination

fn is_believed(text: Str, reason: Reason) -> Bool {
  var budget = Budget()
  check(poly_of(text), reason, edit budget) is not none
}

test "degree one" {
  expect is_believed("2x + 3y", :degree_one)
  expect not is_believed(each("2x + 4", "xy", "x^2 - 1", "1", "0"), :degree_one)
}

test "a discriminant" {
  expect is_believed("x^2 + x + 1", :discriminant(numbers.whole(-3)))
  expect is_believed("x^2 - 2", :discriminant(numbers.whole(8)))
  expect not is_believed("x^2 - 1", :discriminant(numbers.whole(each(4, 8))))
  expect not is_believed("x^2 + 2x + 1", :discriminant(numbers.whole(0)))
  expect not is_believed(
    each("x^2 + xy", "x^3 + x^2"),
    :discriminant(numbers.whole(each(-4, 0, 1))),
  )
}

test "a cubic with no rational root" {
  (one, half) = (Fraction { top: 1, bottom: 1 }, Fraction { top: 1, bottom: 2 })
  expect is_believed("2x^3 + x + 1", :no_rational_root([one, half]))
  expect not is_believed("(2x + 1)(x^2 + 1)", :no_rational_root([one, half]))
  expect not is_believed("(2x + 1)(x^2 + 1)", :no_rational_root([one]))
  expect not is_believed("(x^2 + 1)^2", :no_rational_root([one]))
  expect not is_believed("x^3 + x", :no_rational_root([]))
}

test "Eisenstein's criterion" {
  expect is_believed("x^4 + 10x + 5", :eisenstein(5))
  expect not is_believed("x^4 + 4", :eisenstein(each(-2, 0, 1, 2, 4)))
  expect not is_believed(each("x^2 + 3x + 2", "x^2 + 2x", "x^2 + 2y + 2"), :eisenstein(2))
}

fn by_degrees(all: [(Int, List<List<Int>>)]) -> Reason {
  :degrees(all.map(((prime, factors)) => ModularFactorization { prime, factors }))
}

test "the degrees of the factors modulo primes" {
  expect is_believed("x^4 + x + 1", by_degrees([(2, [[1, 1, 0, 0, 1]])]))

  // These are another piece's factors, and x^4 + 1 splits modulo 3.
  expect not is_believed("x^4 - 1", by_degrees([(2, [[1, 1, 0, 0, 1]])]))
  expect not is_believed("x^4 + 1", by_degrees([(3, [[1, 0, 0, 0, 1]])]))

  // It has no root modulo 2, but is the square of x^2 + x + 1 there.
  expect not is_believed("x^4 + x^2 + 1", by_degrees([(2, [[1, 0, 1, 0, 1]])]))

  // The prime hides a factor, the modulus isn't prime, and there's no prime at all.
  expect not is_believed("(2x + 1)(x^2 + x + 1)", by_degrees([(2, [[1, 1, 1]])]))
  expect not is_believed("x^2 + x + 1", by_degrees([(4, [[1, 1, 1]])]))
  expect not is_believed("x^2 - 1", by_degrees([]))
}

test "factors modulo a prime have to be well formed, and multiply to the piece" {
  expect is_believed("2x^2 + 2x + 1", by_degrees([(3, [[2, 1, 1]])]))
  factors: List<List<Int>> =
    each([[1, 2, 2]], [[5, 1, 1]], [[-1, 1, 1]], [[1], [2, 1, 1]], [[1, 0, 1]], [])
  expect not is_believed("2x^2 + 2x + 1", by_degrees([(3, factors)]))
}

test "two primes may rule out what neither does alone" {
  one_and_three: (Int, List<List<Int>>) = (3, [[1, 1], [1, 2, 1, 1]])
  two_and_two: (Int, List<List<Int>>) = (5, [[2, 0, 1], [3, 0, 1]])
  piece = "x^4 + 5x^3 + 1"
  expect is_believed(piece, by_degrees([one_and_three, two_and_two]))
  expect not is_believed(piece, by_degrees([each(one_and_three, two_and_two)]))
}

// The reason that the search would give, if it had stopped lifting at `target` and missed every
// split.
fn by_recombination(text: Str, prime: Int, target: Int, stated_bound: Int? = none) -> Reason {
  var budget = Budget()
  f = coefficients_of(text)
  start = modular.find(f, prime, edit budget) else panic("choose another prime")
  lifts = lifting.lift(f, start, numbers.whole(target), edit budget)
  bound = if stated_bound is some(n) {
    numbers.whole(n)
  } else {
    recombination.coefficient_bound(f, edit budget)
  }

  :no_recombination(start, lifts, bound)
}

test "no product of the lifted factors divides it" {
  expect is_believed("x^4 + 1", by_recombination("x^4 + 1", 3, 64))
  expect not is_believed("x^4 + 4", by_recombination("x^4 + 1", 3, 1000))
  expect not is_believed("x^4 + 4", by_recombination("x^4 + 4", each(3, 5), 1000))
  expect not is_believed("x^3 + x", by_recombination("x^3 + x", 3, 1000))

  // The modulus is too small to show the factors.
  hidden = "(x^2 + 100)(x^2 + 101)"
  expect not is_believed(hidden, by_recombination(hidden, 3, 3))
  expect not is_believed(hidden, by_recombination(hidden, 3, 3, stated_bound: 1))
}

test "degree one in a letter" {
  expect is_believed(each("xy + z^2 + 1", "xy + xz + 2"), :linear_in('x'))
  expect not is_believed(
    each("xy + y", "xy", "(x + 1)(y + 1)", "x^2 - y^2", "y^2 - 1"),
    :linear_in('x'),
  )
}

fn by_putting(y: Str, image: Str, inner: Reason) -> Reason {
  :after_substituting([Replacement { letter: 'y', by: poly_of(y) }], poly_of(image), inner)
}

test "a substitution that keeps the degree" {
  negative: Reason = :discriminant(numbers.whole(-4))
  expect is_believed("x^2 + y^2", by_putting("1", "x^2 + 1", negative))
  expect not is_believed("x^2 - y^2", by_putting("1", each("x^2 + 1", "x^2 - 1"), negative))

  // The substitution turns one factor into a number, or into a letter that's taken out.
  expect not is_believed("(x^2 + 1)(y + 1)", by_putting(each("0", "x - 1"), "x^2 + 1", negative))

  // The image's own reason is false, or the replacement leaves nothing.
  expect not is_believed("x^2 - y^2", by_putting("1", "x^2 - 1", :discriminant(numbers.whole(4))))
  expect not is_believed("x^2 - y^2", by_putting("x", "0", :degree_one))

  // One factor loses the degree that the other gains.
  expect not is_believed("(y - x^2 + 1)(y^2 + 2)", by_putting("x^2", "x^4 + 2", :eisenstein(2)))
}

fn lift_of(modulus: Int, factors: [List<Int>]) -> Lift {
  Lift {
    modulus: numbers.whole(modulus),
    factors: factors.map(factor => factor.map(n => numbers.whole(n))),
  }
}

// Both factors are x + 2 modulo 3, so they lift in many ways, and this way hides the split.
test "a repeated factor modulo the prime proves nothing" {
  start = ModularFactorization { prime: 3, factors: [[2, 1], [2, 1]] }
  lift = lift_of(6561, [[-1 - 2187, 1], [-4 + 2187, 1]])
  var budget = Budget()
  expect lift.is_true_of(coefficients_of("(x - 1)(x - 4)"), start, edit budget)
  expect not is_believed("(x - 1)(x - 4)", :no_recombination(start, [lift], numbers.whole(28)))
}

// x^4 + 1 has a norm below 2, so its bound is 2^4 times that.
test "the bound has to be Mignotte's, and the modulus over twice it" {
  expect is_believed("x^4 + 1", by_recombination("x^4 + 1", 3, 80, stated_bound: each(32, 40)))
  expect not is_believed(
    "x^4 + 1",
    by_recombination("x^4 + 1", 3, 80, stated_bound: each(-40, 2, 22, 41, 80)),
  )
}

fn planted(coefficients: [i8], leading: Int) -> Text {
  var text: Text = "{leading}"
  for n in coefficients.first_items(3) + [1] { text = "({text})x + {n}" }
  "({text})"
}

// The theorems behind these two reasons aren't proved, so this tries them on true factors and
// true lifts of a piece that's known to split.
test "no prime vouches for a product" (first: List<i8>, second: List<i8>) {
  text = planted(first, each(1, 6)) + planted(second, 1)
  var budget = Budget(), all = List<ModularFactorization>()
  f = coefficients_of(text)
  for prime in [2, 3, 5, 7, 13] {
    all.push(modular.find(f, prime, edit budget) else continue)
    expect not is_believed(text, :degrees(all))
    for target in [1, 1000, 1 << 60] {
      expect not is_believed(text, by_recombination(text, prime, target))
    }
  }
}

test "lifts have to be there, and to be those of the factors modulo the prime" {
  start = ModularFactorization { prime: 3, factors: [[2, 1, 1], [2, 2, 1]] }
  bound = numbers.whole(32)
  true_lift = lift_of(81, [[-1, 22, 1], [-1, -22, 1]])
  expect is_believed("x^4 + 1", :no_recombination(start, [true_lift], bound))
  expect not is_believed("x^4 + y^4", :no_recombination(start, [true_lift], bound))
  expect not is_believed("x^4 + 1", :no_recombination(start, [], bound))
  false_lift = each(
    lift_of(81, [[-1, -22, 1], [-1, 22, 1]]),
    lift_of(81, [[-1, 22, 82], [-1, -22, 1]]),
    lift_of(81, [[-1, 22, 1], [-1, -19, 1]]),
    lift_of(81, [[1, 0, 0, 0, 1]]),
  )
  expect not is_believed("x^4 + 1", :no_recombination(start, [false_lift], bound))
}
