import ./helpers { checked_lines, poly_of }

fn shown(text: Str) -> List<Text> {
  var budget = Budget()
  checked_lines(poly_of(text), find(poly_of(text), edit budget))
}

test "groups with a common factor" {
  expect shown("x^3 + 2x^2 - 3x - 6")
    == ["Group the terms", "(x^3 + 2x^2) - (3x + 6) = x^2(x + 2) - 3(x + 2)", "(x + 2)(x^2 - 3)"]
  expect shown("by + ax + bx + ay")[2] == "(a + b)(x + y)"
  expect shown("ax + ay + az - x - y - z")[2] == "(a - 1)(x + y + z)"
}

test "a group that needs an identity" {
  expect shown("x^2 - y^2 + x - y")
    == ["Group the terms", "(x^2 - y^2) + (x - y) = (x + y)(x - y) + (x - y)", "(x - y)(x + y + 1)"]
}

test "groups that are squares" {
  expect shown("x^2 + 6x + 9 - 4y^2") == [
    "Group the terms as (x^2 + 6x + 9) - (4y^2)",
    "That gives (x + 3)^2 - (2y)^2, a difference of squares.",
    "(x - 2y + 3)(x + 2y + 3)",
  ]
  expect shown("a^2 - b^2 + 2bc - c^2")[2] == "(a - b + c)(a + b - c)"
}

test "terms that don't group are left alone" {
  expect shown(each("ax + ay + bx - by", "x^3 + x^2 + x + 2", "x^2 + 2x + 1 + y^2")).is_empty()
}
