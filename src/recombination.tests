import ./helpers { coefficients_of, poly_of }

test "every choice comes up once" {
  var chosen: List<Size> = [0, 1], seen: List<List<Size>> = [copy chosen]
  while advance(edit chosen, 4) { seen.push(copy chosen) }
  expect seen == [[0, 1], [0, 2], [0, 3], [1, 2], [1, 3], [2, 3]]
}

test "the bound doubles with each degree" {
  var budget = Budget()
  expect coefficient_bound(coefficients_of("x^4 + 1"), edit budget) == whole(2 * 16)
}

// The norm of x^30 - 1 is below 2, yet its divisors have second coefficients of up to 4.
test "every true divisor gets through the screen" {
  var budget = Budget()
  cyclotomic = [
    "x - 1",
    "x + 1",
    "x^2 + x + 1",
    "x^2 - x + 1",
    "x^4 + x^3 + x^2 + x + 1",
    "x^4 - x^3 + x^2 - x + 1",
    "x^8 - x^7 + x^5 - x^4 + x^3 - x + 1",
    "x^8 + x^7 - x^5 - x^4 - x^3 + x + 1",
  ]
  expect poly_of("({cyclotomic.join(")(")})") == poly_of("x^30 - 1")

  factors = cyclotomic.map(text => coefficients_of(text))
  f = coefficients_of("x^30 - 1")
  screen = Screen.new(f, Lift { modulus: whole(7).pow(16), factors }, edit budget)
  for bits in 1..256 {
    chosen = List.filled_by(8, at => Size(at)).filter(at => (bits >> at) & 1 == 1)
    expect screen.lets_through(chosen, edit budget)
  }
}
