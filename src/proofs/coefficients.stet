// The laws of congruences, and of products of lists.
part of coefficients

pub proof fn congruent_to_itself(a: Int, modulus: Int) {
  require modulus > 0
  claim are_congruent(a, a, modulus), are_congruent(a % modulus, a, modulus)

  numbers.divides_multiple(modulus, 0)
  numbers.divides_multiple(modulus, -(a / modulus))
}

pub proof fn congruent_in_turn(a: Int, b: Int, c: Int, modulus: Int) {
  require are_congruent(a, b, modulus), are_congruent(b, c, modulus) or are_congruent(c, b, modulus)
  claim are_congruent(a, c, modulus), are_congruent(c, a, modulus)

  if are_congruent(c, b, modulus) { numbers.divides_combination(modulus, c - b, -1, c - b, 0) }
  numbers.divides_combination(modulus, a - b, 1, b - c, 1)
  numbers.divides_combination(modulus, a - b, -1, b - c, -1)
}

pub proof fn agree_at(f: [Int], g: [Int], modulus: Int, k: Int) {
  require agree_modulo(f, g, modulus)
  claim are_congruent(item(f, k), item(g, k), modulus)

  congruent_to_itself(0, modulus)
}

pub proof fn agree_with_itself(f: [Int], modulus: Int) {
  require modulus > 0
  claim agree_modulo(f, f, modulus)

  congruent_to_itself(0, modulus)
}

pub proof fn agree_in_turn(f: [Int], g: [Int], h: [Int], modulus: Int) {
  require agree_modulo(f, g, modulus), agree_modulo(g, h, modulus) or agree_modulo(h, g, modulus)
  claim agree_modulo(f, h, modulus), agree_modulo(h, f, modulus)

  prove every k in 0..max(f.size, h.size) {
    are_congruent(item(f, k), item(h, k), modulus)
      and are_congruent(item(h, k), item(f, k), modulus)
  } by {
    agree_at(f, g, modulus, k)
    if agree_modulo(g, h, modulus) {
      agree_at(g, h, modulus, k)
    } else {
      agree_at(h, g, modulus, k)
    }

    congruent_in_turn(item(f, k), item(g, k), item(h, k), modulus)
  }
}

pub proof fn item_of_times(f: [Int], g: [Int], k: Int, count: Int) {
  require count >= f.size
  claim item(times(f, g), k) == partial_product(f, g, k, count)

  if count > f.size {
    item_of_times(f, g, k, count - 1)
  } else if not 0 <= k < f.size + g.size - 1 {
    nothing_outside(f, g, k, count)
  }
}

pub proof fn nothing_outside(f: [Int], g: [Int], k: Int, count: Int) {
  require k < 0 or k >= count + g.size - 1
  claim partial_product(f, g, k, count) == 0

  if count > 0 { nothing_outside(f, g, k, count - 1) }
}

proof fn partial_products_agree(
  f: [Int],
  other: [Int],
  g: [Int],
  modulus: Int,
  k: Int,
  count: Int,
) {
  require agree_modulo(f, other, modulus)
  claim are_congruent(partial_product(f, g, k, count), partial_product(other, g, k, count), modulus)

  congruent_to_itself(0, modulus)
  if count > 0 {
    partial_products_agree(f, other, g, modulus, k, count - 1)
    agree_at(f, other, modulus, count - 1)
    before = partial_product(f, g, k, count - 1) - partial_product(other, g, k, count - 1)
    numbers.divides_combination(
      modulus,
      before,
      1,
      item(f, count - 1) - item(other, count - 1),
      item(g, k - count + 1),
    )
  }
}

// If `f` stands for `exact`, then what stands for f times g stands for `exact` times g.
pub proof fn products_agree(found: [Int], f: [Int], exact: [Int], g: [Int], modulus: Int) {
  require agree_modulo(f, exact, modulus), agree_modulo(found, times(f, g), modulus)
  claim agree_modulo(found, times(exact, g), modulus)

  count = max(f.size, exact.size)
  prove every k in 0..count + g.size {
    are_congruent(item(times(f, g), k), item(times(exact, g), k), modulus)
  } by {
    item_of_times(f, g, k, count)
    item_of_times(exact, g, k, count)
    partial_products_agree(f, exact, g, modulus, k, count)
  }

  agree_in_turn(found, times(f, g), times(exact, g), modulus)
}
