import ./helpers { coefficients_of }

fn lifted(text: Str, prime: Int, target: Int) -> (List<Integer>, ModularFactorization, List<Lift>) {
  var budget = Budget()
  f = coefficients_of(text)
  start = modular.find(f, prime, edit budget) else panic("choose another prime")
  lifts = lift(f, start, whole(target), edit budget)
  (f, start, lifts)
}

test "the square root of 2 modulo 7 gains digits" {
  (_, _, lifts) = lifted("x^2 - 2", 7, 49)
  expect lifts[1..].map(each => each.text(whole(1), 'x')) == [
    "Lifted to modulo 49, it is (x + 10)(x - 10)",
    "Lifted to modulo 2401, it is (x - 235)(x + 235)",
  ]
}

test "every stage multiplies back" (coefficients: List<i16>) {
  var budget = Budget()
  f = coefficients.first_items(10).map(n => whole(n)) + [whole(5), whole(-77)]
  start = modular.find(f, each(2, 3, 13), edit budget) else return
  for stage in lift(f, start, whole(10).pow(40), edit budget) {
    expect stage.is_true_of(f, start, edit budget)
  }
}

test "a false lift is noticed" {
  var budget = Budget()
  (f, start, lifts) = lifted("x^2 - 2", 7, 49)
  false_lift = each(
    Lift { ..lifts[1], modulus: whole(2401) },
    Lift { ..lifts[1], modulus: whole(98) },
    Lift { ..lifts[1], factors: [f] },
  )
  expect not false_lift.is_true_of(f, start, edit budget)
}
