import ./helpers { move_lines }

test "groups with a common factor" {
  expect move_lines(find, "x^3 + 2x^2 - 3x - 6")
    == ["Group the terms", "(x^3 + 2x^2) - (3x + 6) = x^2(x + 2) - 3(x + 2)", "(x + 2)(x^2 - 3)"]
  expect move_lines(find, "by + ax + bx + ay")[2] == "(a + b)(x + y)"
  expect move_lines(find, "ax + ay + az - x - y - z")[2] == "(a - 1)(x + y + z)"
}

test "a group that needs an identity" {
  expect move_lines(find, "x^2 - y^2 + x - y")
    == ["Group the terms", "(x^2 - y^2) + (x - y) = (x + y)(x - y) + (x - y)", "(x - y)(x + y + 1)"]
}

test "groups that are squares" {
  expect move_lines(find, "x^2 + 6x + 9 - 4y^2") == [
    "Group the terms as (x^2 + 6x + 9) - (4y^2)",
    "That gives (x + 3)^2 - (2y)^2, a difference of squares.",
    "(x - 2y + 3)(x + 2y + 3)",
  ]
  expect move_lines(find, "a^2 - b^2 + 2bc - c^2")[2] == "(a - b + c)(a + b - c)"
}

test "terms that don't group are left alone" {
  expect move_lines(find, each("ax + ay + bx - by", "x^3 + x^2 + x + 2", "x^2 + 2x + 1 + y^2"))
    .is_empty()
}
