import ./helpers { poly_of }

fn factorization_of(text: Str, limit: work.Limit = work.default_limit) -> Factorization {
  var budget = Budget(limit)
  factor(poly_of(text), edit budget)
}

// Also expects that no piece is undecided.
fn factored(text: Str) -> Text {
  found = factorization_of(text)
  expect found.undecided().is_empty()
  product.text(found.factors)
}

test "numbers, letters and a minus sign are taken out" {
  expect factored("6x^2y + 9xy") == "3xy(2x + 3)"
  expect factored("1 - x") == "-(x - 1)"
  expect factored("-4x^3 - 2x^2") == "-2x^2(2x + 1)"
}

test "a single term is left as it is" {
  text = each("0", "1", "-1", "12", "x", "-x", "12x^2y")
  expect factored(text) == text
}

test "with no work allowed, the polynomial is kept whole and is undecided" {
  found = factorization_of("2x + 2", limit: 0)
  expect found.undecided() == [poly_of("2x + 2")]
  expect product.text(found.factors) == "2x + 2"
}
