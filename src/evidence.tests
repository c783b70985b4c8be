import ./helpers { poly_of }

fn is_believed(text: Str, reason: Reason) -> Bool {
  var budget = Budget()
  check(poly_of(text), reason, edit budget) is not none
}

test "degree one" {
  expect is_believed("2x + 3y", :degree_one)
  expect not is_believed(each("2x + 4", "xy", "x^2 - 1", "1", "0"), :degree_one)
}
