// The polynomial with a leading 1 whose other coefficients are the digits of `number`.
fn numbered(prime: Int, degree: Int, number: Int) -> Residues {
  List.filled_by(degree, at => number / prime.pow(at) % prime) + [1]
}

fn has_divisor(field: Field, f: [Int]) -> Bool {
  var budget = Budget()
  for degree in 1..=(f.size - 1) / 2 {
    for number in 0..field.prime.pow(degree) {
      divisor = numbered(field.prime, degree, number)
      if field.div_rem(f, divisor, edit budget).1.is_empty() { return true }
    }
  }

  false
}

test "every small polynomial is factored, and tested, as trial division says" {
  (prime, degree) = each((2, 1), (2, 9), (3, 6), (5, 4), (7, 3))
  field = Field { prime }
  var budget = Budget()
  for number in 0..prime.pow(degree) {
    f = numbered(prime, degree, number)
    expect field.is_unsplittable(f, edit budget) == not has_divisor(field, f)
    if field.has_repeated_factor(f, edit budget) { continue }

    var product: Residues = [1]
    for piece in factor(field, f, edit budget) {
      expect piece.size >= 2 and not has_divisor(field, piece)
      product = field.mul(product, piece, edit budget)
    }

    expect product == f
  }
}

test "x^4 + 1 splits modulo 3, and is a fourth power modulo 2" {
  var budget = Budget()
  expect factor(Field { prime: 3 }, [1, 0, 0, 0, 1], edit budget) == [[2, 1, 1], [2, 2, 1]]
  expect Field { prime: 2 }.has_repeated_factor([1, 0, 0, 0, 1], edit budget)
}
