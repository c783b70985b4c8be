import ./helpers { move_lines }

test "sums and differences of powers" {
  expect move_lines(find, "9y^4 - 4x^2") == [
    "Difference of squares",
    "A^2 - B^2 = (A - B)(A + B), with A = 3y^2 and B = 2x",
    "(3y^2 - 2x)(3y^2 + 2x)",
  ]
  expect move_lines(find, "8x^3 + 27") == [
    "Sum of cubes",
    "A^3 + B^3 = (A + B)(A^2 - AB + B^2), with A = 2x and B = 3",
    "(2x + 3)(4x^2 - 6x + 9)",
  ]
  expect move_lines(find, "x^5 - 32") == [
    "Difference of like powers",
    "A^5 - B^5 = (A - B)(A^4 + A^3B + ... + B^4), with A = x and B = 2",
    "(x - 2)(x^4 + 2x^3 + 4x^2 + 8x + 16)",
  ]
}

test "perfect powers" {
  expect move_lines(find, "4x^2 - 12xy + 9y^2")
    == ["Perfect square", "A^2 - 2AB + B^2 = (A - B)^2, with A = 2x and B = 3y", "(2x - 3y)^2"]
  expect move_lines(find, "(x - 2)^3")[0] == "Perfect cube"
  expect move_lines(find, "(x + 2)^7")[0] == "Binomial theorem"
  expect move_lines(find, "(a - 2b - c)^2")[2] == "(a - 2b - c)^2"
}

test "a trinomial's middle term is split" {
  expect move_lines(find, "6x^2 + 7x - 3") == [
    "Split the middle term",
    "9 and -2 multiply to -18 and add up to 7.",
    "6x^2 + 9x - 2x - 3 = 3x(2x + 3) - (2x + 3)",
    "(2x + 3)(3x - 1)",
  ]
  expect move_lines(find, "x^6 - 7x^3y - 8y^2")[3] == "(x^3 - 8y)(x^3 + y)"
}

test "a square is completed" {
  expect move_lines(find, "x^4 + 4y^4") == [
    "Complete the square, by adding and subtracting 4x^2y^2",
    "That gives (x^2 + 2y^2)^2 - (2xy)^2, a difference of squares.",
    "(x^2 - 2xy + 2y^2)(x^2 + 2xy + 2y^2)",
  ]
  expect move_lines(find, "x^4 - 3x^2 + 1")[2] == "(x^2 - x - 1)(x^2 + x - 1)"
}

test "near misses are left alone" {
  expect move_lines(
    find,
    each("x^2 + 4", "x^2 - 2", "x^3 + 4", "x^2 + 2x - 1", "x^4 + 1", "x^2 - y^3"),
  ).is_empty()
}
