import ./helpers { coefficients_of }

// The factors stand in for lifted ones. The trial doesn't ask where they came from.
fn finds_nothing(text: Str, factors: [Str]) -> Bool {
  var budget = Budget()
  lift = Lift { modulus: whole(3).pow(64), factors: factors.map(factor => coefficients_of(factor)) }
  finds_no_factor(coefficients_of(text), lift, whole(2).pow(90), edit budget)
}

test "a factor is found wherever its parts stand in the list" {
  (first, second) = (each(0..5), each(0..5))
  if first == second { return }

  var factors: List<Str> = ["x + 11", "x + 12", "x + 13", "x + 14", "x + 15"]
  factors[first] = "x + 3^32"
  expect finds_nothing("x^2(x^3 + 2)", factors)

  // Modulo 3^64, these two multiply to x^2.
  factors[second] = "x - 3^32"
  expect not finds_nothing("x^2(x^3 + 2)", factors)
}

test "a choice that passes the quick tests isn't taken for a factor" {
  expect finds_nothing("x^4 + 1", ["x^2 + 1", "x^2 + x + 1"])

  // x^2 - 2x + 1 is 1 at x = 2, so only a larger number tells.
  expect finds_nothing("x^4 + 1", ["x^2 - 2x + 1", "x^2 + 2"])
}

test "a factor that's 0 at the numbers tried is still found" {
  expect not finds_nothing("x^3 + x", ["x", "x^2 + 1"])
  expect not finds_nothing("(x - 2)(x^2 + 1)", ["x - 2", "x^2 + 1"])
}
