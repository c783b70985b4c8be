import ./helpers { factors_of, poly_of }

test "a move is believed only if it multiplies back" {
  var budget = Budget()
  piece = poly_of("x^2 - 1")
  expect check(piece, Move { title: "", parts: factors_of("(x + 1)(x - 1)") }, edit budget)
    is not none
  false_parts = factors_of(each("(x + 1)(1 - x)", "(x - 1)^2", "x + 1", "(y + 1)(y - 1)"))
  expect check(piece, Move { title: "", parts: false_parts }, edit budget) is none
}
