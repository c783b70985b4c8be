fn number_of(words: [u64]) -> Integer { big.Nat.from_limbs(words.first_items(6)).to_integer() }

test "it agrees with the library's gcd" (a: List<u64>, b: List<u64>, shared: List<u64>) {
  var budget = Budget()
  scale = each(whole(1), whole(-1), number_of(shared))
  (x, y) = (number_of(a).pow(3).add_int(1).mul(scale), number_of(b).pow(3).mul(scale))
  expected = numbers.gcd([copy x, copy y], edit budget)
  expect gcd(Pair { a: x.abs(), b: y.abs() }) == expected
  expect holds([x, y], edit budget) == numbers.is_one(expected)
}

test "numbers may share factors in pairs, and none in all" {
  var budget = Budget()
  expect holds([6, -10, 15].map(n => whole(n)), edit budget)
  expect not holds([6, -10, 0].map(n => whole(n)), edit budget)
}
