// The laws of divisibility.
part of numbers

pub proof fn divides_multiple(d: Int, times: Int) {
  require d != 0
  claim divides_exactly(d, d * times)
}

pub proof fn divides_combination(d: Int, a: Int, times_a: Int, b: Int, times_b: Int) {
  require divides_exactly(d, a), divides_exactly(d, b)
  claim divides_exactly(d, a * times_a + b * times_b)

  prove a == d * (a / d) and b == d * (b / d)

  divides_multiple(d, a / d * times_a + b / d * times_b)
}
