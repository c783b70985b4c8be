// The laws of congruences, and of products of lists.
part of coefficients

pub proof fn congruent_to_itself(a: Int, modulus: Int) {
  require modulus > 0
  claim are_congruent(a, a, modulus), are_congruent(a % modulus, a, modulus)
}

pub proof fn congruent_in_turn(a: Int, b: Int, c: Int, modulus: Int) {
  require are_congruent(a, b, modulus), are_congruent(b, c, modulus) or are_congruent(c, b, modulus)
  claim are_congruent(a, c, modulus), are_congruent(c, a, modulus)
}

pub proof fn agree_at(f: [Int], g: [Int], modulus: Int, k: Int) {
  require agree_modulo(f, g, modulus)
  claim are_congruent(item(f, k), item(g, k), modulus)
}

pub proof fn agree_with_itself(f: [Int], modulus: Int) {
  require modulus > 0
  claim agree_modulo(f, f, modulus)
}

pub proof fn agree_in_turn(f: [Int], g: [Int], h: [Int], modulus: Int) {
  require agree_modulo(f, g, modulus), agree_modulo(g, h, modulus) or agree_modulo(h, g, modulus)
  claim agree_modulo(f, h, modulus), agree_modulo(h, f, modulus)
}

pub proof fn item_of_times(f: [Int], g: [Int], k: Int, count: Int) {
  require count >= f.size
  claim item(times(f, g), k) == partial_product(f, g, k, count)

  if count > f.size {
    item_of_times(f, g, k, count - 1)
  } else if not 0 <= k < f.size + g.size - 1 {}
}

pub proof fn nothing_outside(f: [Int], g: [Int], k: Int, count: Int) {
  require k < 0 or k >= count + g.size - 1
  claim partial_product(f, g, k, count) == 0

  if count > 0 { nothing_outside(f, g, k, count - 1) }
}

proof fn partial_products_agree(
  f: [Int],
  other: [Int],
  g: [Int],
  modulus: Int,
  k: Int,
  count: Int,
) {
  require agree_modulo(f, other, modulus)
  claim are_congruent(partial_product(f, g, k, count), partial_product(other, g, k, count), modulus)

  if count > 0 {
    partial_products_agree(f, other, g, modulus, k, count - 1)
    agree_at(f, other, modulus, count - 1)
  }
}

// If `f` stands for `exact`, then what stands for f times g stands for `exact` times g.
pub proof fn products_agree(found: [Int], f: [Int], exact: [Int], g: [Int], modulus: Int) {
  require agree_modulo(f, exact, modulus), agree_modulo(found, times(f, g), modulus)
  claim agree_modulo(found, times(exact, g), modulus)

  count = max(f.size, exact.size)
  prove every k in 0..count + g.size {
    are_congruent(item(times(f, g), k), item(times(exact, g), k), modulus)
  } by {
    item_of_times(f, g, k, count)
    partial_products_agree(f, exact, g, modulus, k, count)
  }
}

spec fn tail(f: [Int]) -> [Int] {
  if f.size == 0 { f } else { f[1..] }
}

// Adding or shifting the items does the same to the value.
pub proof fn value_of_items(total: [Int], f: [Int], by: Int, g: [Int], shift: Int, x: Int) {
  require shift >= 0
  require every k in 0..max(max(total.size, f.size), g.size + shift) {
    item(total, k) == item(f, k) + by * item(g, k - shift)
  }

  decreases total.size + f.size + g.size + shift
  claim value(total, x) == value(f, x) + by * x.power(shift) * value(g, x)

  if total.size + f.size + g.size + shift > 0 {
    rest = if shift > 0 { g } else { tail(g) }
    less = max(shift - 1, 0)

    value_of_items(tail(total), tail(f), by, rest, less, x)
    prove item(total, 0) == item(f, 0) + by * item(g, -shift)
  }
}

pub proof fn value_of_plus(f: [Int], by: Int, g: [Int], x: Int) {
  about value(plus(f, by, g), x)
  claim value(plus(f, by, g), x) == value(f, x) + by * value(g, x)

  value_of_items(plus(f, by, g), f, by, g, 0, x)
}

pub proof fn value_of_times(f: [Int], g: [Int], x: Int) {
  about value(times(f, g), x)

  decreases f.size

  claim value(times(f, g), x) == value(f, x) * value(g, x)

  if f.size == 0 {
    zeros_have_no_value(times(f, g), x)
  } else {
    last = f.size - 1
    prove every k in 0..f.size + g.size {
      item(times(f, g), k) == item(times(f[..last], g), k) + f[last] * item(g, k - last)
    } by {
      item_of_times(f, g, k, f.size)
    }

    value_of_items(times(f, g), times(f[..last], g), f[last], g, last, x)
    value_of_items(f, f[..last], f[last], [1], last, x)
    value_of_times(f[..last], g, x)
  }
}

pub proof fn zeros_have_no_value(f: [Int], x: Int) {
  require every n in f { n == 0 }
  claim value(f, x) == 0

  if f.size > 0 { zeros_have_no_value(f[1..], x) }
}

pub proof fn value_of_raised(f: [Int], n: Int, x: Int) {
  about value(raised(f, n), x)
  claim value(raised(f, n), x) == value(f, x).power(n)

  if n > 0 { value_of_raised(f, n - 1, x) }
}

pub proof fn zeros_add_nothing(f: [Int], g: [Int], k: Int, count: Int) {
  require every n in f { n == 0 }
  claim partial_product(f, g, k, count) == 0

  if count > 0 { zeros_add_nothing(f, g, k, count - 1) }
}

pub proof fn one_item_changes(f: [Int], changed: [Int], at: Int, g: [Int], k: Int, count: Int) {
  require 0 <= at < f.size,
    changed.size == f.size,
    every i in 0..f.size { i == at or changed[i] == f[i] }
  claim partial_product(changed, g, k, count)
    == partial_product(f, g, k, count)
      + if at < count { (changed[at] - f[at]) * item(g, k - at) } else { 0 }

  if count > 0 { one_item_changes(f, changed, at, g, k, count - 1) }
}

// Adding modulus - by times a number takes away `by` times it.
pub proof fn taking_away(after: Int, before: Int, n: Int, by: Int, modulus: Int) {
  require modulus > 0, are_congruent(after, before + n * ((modulus - by) % modulus), modulus)
  claim are_congruent(after + by * n, before, modulus)
}

pub proof fn ends_of_times(f: [Int], g: [Int]) {
  require f.size >= 1, g.size >= 1

  spec total = times(f, g)
  claim total[0] == f[0] * g[0], total[total.size - 1] == f[f.size - 1] * g[g.size - 1]
  claim item(total, total.size - 2)
    == f[f.size - 1] * item(g, g.size - 2) + item(f, f.size - 2) * g[g.size - 1]

  prove every count in 1..f.size + 1 { partial_product(f, g, 0, count) == f[0] * g[0] }
  nothing_outside(f, g, total.size - 2, f.size - 2)
  item_of_times(f, g, total.size - 2, f.size)
}

pub proof fn values_decide_items(f: [Int], scale: Int, g: [Int], k: Int) {
  require every x: Whole { value(f, x.value) == scale * value(g, x.value) }
  claim item(f, k) == scale * item(g, k)

  no_value_means_zeros(plus(f, -scale, g))
}

// Every positive x divides the first item, so that's 0, and then the same goes for the rest.
proof fn no_value_means_zeros(f: [Int]) {
  require every x: Whole { x.value <= 0 or value(f, x.value) == 0 }
  decreases f.size
  claim every n in f { n == 0 }

  if f.size > 0 {
    large = Whole { value: max(f[0], -f[0]) + 1 }
    prove value(f, large.value) == 0

    no_value_means_zeros(f[1..])
  }
}
