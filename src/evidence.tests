import ./helpers { poly_of }

fn is_believed(text: Str, reason: Reason) -> Bool {
  var budget = Budget()
  check(poly_of(text), reason, edit budget) is not none
}

test "degree one" {
  expect is_believed("2x + 3y", :degree_one)
  expect not is_believed(each("2x + 4", "xy", "x^2 - 1", "1", "0"), :degree_one)
}

test "a discriminant" {
  expect is_believed("x^2 + x + 1", :discriminant(numbers.whole(-3)))
  expect is_believed("x^2 - 2", :discriminant(numbers.whole(8)))
  expect not is_believed("x^2 - 1", :discriminant(numbers.whole(each(4, 8))))
  expect not is_believed("x^2 + 2x + 1", :discriminant(numbers.whole(0)))
  expect not is_believed(
    each("x^2 + xy", "x^3 + x^2"),
    :discriminant(numbers.whole(each(-4, 0, 1))),
  )
}
