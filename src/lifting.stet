// Hensel lifting: turns factors modulo a prime p into factors modulo p^2, then p^4, and so on.
import big { Integer }
import ./coefficients { agree_modulo, are_congruent, item, partial_product, product_of, times }
import ./dense { values, values_of_each }
import ./field { Field }
import ./grounds
import ./modular { ModularFactorization }
import ./numbers { Whole, whole }
import ./work { Budget }

// Each factor has a leading coefficient of 1.
pub data Lift { modulus: Integer, factors: List<List<Integer>> }

// Polynomials in one letter modulo a number. Coefficients are kept as near to 0 as they can be, so
// a small negative number is recognized as itself.
pub data Ring { modulus: Integer } where modulus.sign() > 0

pub spec fn Ring.is_reduced(self, n: Int) -> Bool { -@modulus.value() < 2 * n <= @modulus.value() }

pub fn Ring.reduce(self, n: Integer) -> Integer {
  claim are_congruent(result.value(), n.value(), @modulus.value()) and @is_reduced(result.value())

  remainder = numbers.remainder(n, @modulus)
  if remainder.shl(1).compare(@modulus) > 0 { remainder.sub(@modulus) } else { remainder }
}

// The steps that it takes to multiply two remainders, and to add the result to a third.
pub fn Ring.steps(self) -> Size {
  numbers.product_steps(numbers.words(@modulus), numbers.words(@modulus)) + 10
}

pub fn Ring.reduce_all(self, f: [Integer], edit budget: Budget) -> List<Integer> {
  claim if succeeds { agree_modulo(values(result), values(f), @modulus.value()) }
  claim if succeeds {
    every n in result { @is_reduced(n.value()) }
  }

  budget.spend(3 * f.size, @steps())
  var reduced = f.map(n => @reduce(n))
  while reduced.last() is some(n) and n.is_zero() {
    invariant every k in 0..f.size {
      are_congruent(item(values(reduced), k), f[k].value(), @modulus.value())
    }

    _ = reduced.pop()
  }

  reduced
}

// Returns `start` plus `f` times `g`.
fn Ring.add_product(
  self,
  start: [Integer],
  f: [Integer],
  g: [Integer],
  edit budget: Budget,
) -> List<Integer> {
  claim if succeeds and start.is_empty() {
    agree_modulo(values(result), times(values(f), values(g)), @modulus.value())
  }

  claim if succeeds {
    every n in result { @is_reduced(n.value()) }
  }

  budget.spend(f.size * g.size, @steps())
  var total = copy start
  total.grow_to(f.size + g.size, whole(0))
  for i, a in f {
    invariant if start.is_empty() {
      total.size == f.size + g.size
        and every k, n in total { n.value() == partial_product(values(f), values(g), k, i) }
    }

    for j, b in g {
      invariant if start.is_empty() {
        total.size == f.size + g.size and every k, n in total {
          n.value() == partial_product(values(f), values(g), k, if k < i + j { i + 1 } else { i })
        }
      }

      total[i + j] = total[i + j].add(a.mul(b))
    }
  }

  prove every k in 0..total.size {
    item(times(values(f), values(g)), k) == partial_product(values(f), values(g), k, f.size)
  }

  @reduce_all(total, edit budget)
}

// Returns `scale` times all the factors.
pub fn Ring.product(
  self,
  scale: Integer,
  factors: [List<Integer>],
  edit budget: Budget,
) -> List<Integer> {
  claim if succeeds {
    agree_modulo(
      values(result),
      product_of(scale.value(), values_of_each(factors)),
      @modulus.value(),
    )
  }

  claim if succeeds {
    every n in result { @is_reduced(n.value()) }
  }

  var total = @reduce_all([scale], edit budget)
  for at, factor in factors {
    spec exact = product_of(scale.value(), values_of_each(factors)[..at])

    // `total` stands for the product so far.
    invariant agree_modulo(values(total), exact, @modulus.value())

    spec before = values(total)
    total = @add_product([], total, factor, edit budget)
    proof coefficients.products_agree(
      values(total),
      before,
      exact,
      values(factor),
      @modulus.value(),
    )
  }

  total
}

// Returns the quotient and the remainder. The divisor's leading coefficient is 1.
fn Ring.div_rem(
  self,
  f: [Integer],
  divisor: [Integer],
  edit budget: Budget,
) -> (List<Integer>, List<Integer>) {
  degree = divisor.size - 1
  var rest = copy f, quotient = List.filled(max(f.size - degree, 0), whole(0))
  budget.spend(quotient.size * (degree + 3), @steps())
  for at in reverse 0..quotient.size {
    quotient[at] = @reduce(rest[at + degree])
    for j in 0..degree {
      rest[at + j] = rest[at + j].sub(quotient[at].mul(divisor[j]))
    }
  }

  (quotient, @reduce_all(rest.first_items(degree), edit budget))
}

// Returns `start` plus `f` times `g`, modulo `divisor`.
fn Ring.add_product_mod(
  self,
  start: [Integer],
  f: [Integer],
  g: [Integer],
  divisor: [Integer],
  edit budget: Budget,
) -> List<Integer> {
  @div_rem(@add_product(start, f, g, edit budget), divisor, edit budget).1
}

// A factor g, and 1 / (f / g) modulo g, which is one lift behind.
data Approximation { factor: List<Integer>, inverse: List<Integer> }

// Lifts the factors until the modulus is above `target`, and returns each stage, from the prime on.
pub fn lift(
  f: [Integer],
  start: ModularFactorization,
  target: Integer,
  edit budget: Budget,
) -> List<Lift> {
  field = Field { prime: start.prime }
  reduced = field.reduce(f, edit budget)
  var ring = Ring { modulus: whole(start.prime) }, lifts = List<Lift>()
  var all = start.factors.map(factor => {
    inverse = field.inverse_mod(field.div_rem(reduced, factor, edit budget).0, factor, edit budget)
    Approximation { factor: factor.map(n => whole(n)), inverse: inverse.map(n => whole(n)) }
  })

  loop {
    lifts.push(Lift { modulus: ring.modulus, factors: all.map(each => each.factor) })
    if ring.modulus.compare(target) > 0 { return lifts }

    budget.spend(ring.steps())
    ring = Ring { modulus: ring.modulus.pow(2) }
    for edit each in all { each = improved(ring, f, each, edit budget) }
  }
}

// Newton's method. If f = qg + r, then g + r/q is a factor to twice as many digits.
fn improved(ring: Ring, f: [Integer], last: Approximation, edit budget: Budget) -> Approximation {
  g = last.factor
  (q, r) = ring.div_rem(f, g, edit budget)
  error = ring.add_product_mod([whole(2)], last.inverse.map(n => n.neg()), q, g, edit budget)
  inverse = ring.add_product_mod([], last.inverse, error, g, edit budget)
  correction = ring.add_product_mod([], r, inverse, g, edit budget)
  Approximation { factor: ring.add_product(g, correction, [whole(1)], edit budget), inverse }
}

// Tests that the modulus is a power of the prime, that the factors are those of `start` when
// they're taken modulo the prime, and that they multiply to `f`.
pub fn Lift.is_true_of(
  self,
  f: [Integer],
  start: ModularFactorization,
  edit budget: Budget,
) -> Bool {
  claim if succeeds and result { grounds.is_lift(values(f), start, self) }

  var power = whole(start.prime)
  spec var exponent = 1
  while power.compare(@modulus) < 0 {
    invariant exponent >= 1, power.value() == start.prime.power(exponent)

    proof power_of_sum(start.prime, exponent, exponent)
    power = power.mul(power)
    spec exponent += exponent
  }

  if power != @modulus { return false }
  if not are_lifted(@factors, start, edit budget) { return false }

  ring = Ring { modulus: @modulus }
  reduced = ring.reduce_all(f, edit budget)
  if ring.product(f[f.size - 1], @factors, edit budget) != reduced { return false }

  proof {
    coefficients.agree_in_turn(values(f), values(f), values(reduced), @modulus.value())
  }

  true
}

fn are_lifted(factors: [List<Integer>], start: ModularFactorization, edit budget: Budget) -> Bool {
  claim if succeeds and result { grounds.are_lifted(values_of_each(factors), start) }

  if factors.size != start.factors.size { return false }

  field = Field { prime: start.prime }
  for at, factor in factors {
    if factor.size < 2 or not numbers.is_one(factor[factor.size - 1]) { return false }
    if field.reduce(factor, edit budget) != start.factors[at] { return false }
  }

  true
}

pub fn Lift.text(self, leading: Integer, letter: Char) -> Text {
  scale = Ring { modulus: @modulus }.reduce(leading)
  "Lifted to modulo {@modulus}, it is {modular.scaled_product_text(scale, @factors, letter)}"
}
