// Polynomials in one letter whose coefficients are remainders modulo a prime.
import big { Integer }
import ./coefficients { agree_modulo, are_congruent, item, partial_product, plus, raised, times }
import ./dense
import ./ideals { Ideal }
import ./numbers { whole }
import ./work { Budget }

// Item i goes with x^i, and is from 0 to prime - 1. The last isn't 0, so zero has no items.
pub type Residues = List<Int>

pub data Field { prime: Int } where prime >= 2

pub fn Field.reduce(self, f: [Integer], edit budget: Budget) -> Residues {
  claim if succeeds { agree_modulo(dense.values(f), result, @prime) }
  claim if succeeds {
    result.size <= f.size and every n in result { 0 <= n < @prime }
  }

  claim if succeeds { result.last() != 0 }

  trimmed(f.map(n => {
    budget.spend(2, numbers.product_steps(numbers.words(n), 1))
    numbers.remainder(n, whole(@prime)).to_int() else panic("it's below the prime")
  }))
}

pub fn trimmed(take f: List<Int>) -> Residues {
  claim result.is_prefix_of(old f) and result.last() != 0
  claim every k in 0..(old f).size { item(result, k) == (old f)[k] }

  while f.last() == 0 { _ = f.pop() }
  f
}

// By Fermat's little theorem, this is n^(prime - 2).
pub fn Field.reciprocal(self, n: Int) -> Int {
  var total = 1, square = n, exponent = @prime - 2
  while exponent > 0 {
    if exponent % 2 == 1 { total = total * square % @prime }
    square = square * square % @prime
    exponent /= 2
  }

  total
}

pub fn Field.scale(self, f: [Int], by: Int) -> Residues {
  claim agree_modulo(result, plus([], by, f), @prime)

  trimmed(f.map(n => n * by % @prime))
}

// Scales `f` so that its leading coefficient is 1.
pub fn Field.monic(self, f: [Int]) -> Residues {
  claim every ideal: Ideal {
    if ideal.prime == @prime and ideal.has(f) { ideal.has(result) }
  }

  by = @reciprocal(f.last() else return [])
  scaled = @scale(f, by)
  prove every ideal: Ideal {
    if ideal.prime == @prime and ideal.has(f) { ideal.has(scaled) }
  } by {
    ideals.equates_what_agrees(ideal, scaled, plus([], by, f))
    ideals.has_what_it_equates(ideal, scaled, by, f)
  }

  scaled
}

// Adds `by` times `f` to the start of `total`.
pub fn Field.add_multiple(self, edit total: [Int], f: [Int], by: Int) {
  claim total.size == old total.size
  claim every k in 0..total.size {
    are_congruent(total[k], (old total)[k] + item(f, k) * by, @prime)
  }

  if by == 0 { return }
  for at, n in f { total[at] = (total[at] + n * by) % @prime }
}

pub fn Field.sub(self, f: [Int], g: [Int]) -> Residues {
  claim agree_modulo(result, plus(f, -1, g), @prime)

  var difference = copy f
  difference.grow_to(g.size, 0)
  @add_multiple(edit difference, g, @prime - 1)
  trimmed(difference)
}

pub fn Field.mul(self, f: [Int], g: [Int], edit budget: Budget) -> Residues {
  claim if succeeds { agree_modulo(result, times(f, g), @prime) }

  budget.spend(f.count(n => n != 0) + 2, g.size + 10)
  var product = List.filled(f.size + g.size, 0)
  for at, n in f {
    invariant every k in 0..product.size {
      are_congruent(product[k], partial_product(f, g, k, at), @prime)
    }

    spec before = product
    @add_multiple(edit product[at..], g, n)
    prove every k in 0..product.size {
      are_congruent(product[k], partial_product(f, g, k, at + 1), @prime)
    } by {
      coefficients.congruent_in_turn(
        product[k],
        before[k] + n * item(g, k - at),
        partial_product(f, g, k, at + 1),
        @prime,
      )
    }
  }

  prove every k in 0..product.size { item(times(f, g), k) == partial_product(f, g, k, f.size) }

  trimmed(product)
}

// Returns the quotient and the remainder.
pub fn Field.div_rem(self, f: [Int], divisor: [Int], edit budget: Budget) -> (Residues, Residues) {
  require not divisor.is_empty()
  claim if succeeds {
    agree_modulo(plus(result.1, 1, times(result.0, divisor)), f, @prime)
  }

  var remainder = copy f, quotient = List.filled(max(f.size - divisor.size + 1, 0), 0)
  budget.spend(quotient.size + 2, divisor.size + 10)
  reciprocal = @reciprocal(divisor[divisor.size - 1])
  prove every k in 0..f.size { partial_product(quotient, divisor, k, quotient.size) == 0 }

  for at in reverse 0..quotient.size {
    invariant every k in 0..f.size {
      are_congruent(
        remainder[k] + partial_product(quotient, divisor, k, quotient.size),
        f[k],
        @prime,
      )
    }

    spec last_quotient = quotient
    spec last_remainder = remainder
    quotient[at] = remainder[at + divisor.size - 1] * reciprocal % @prime
    @add_multiple(edit remainder[at..], divisor, (@prime - quotient[at]) % @prime)
    prove every k in 0..f.size {
      are_congruent(
        remainder[k] + partial_product(quotient, divisor, k, quotient.size),
        f[k],
        @prime,
      )
    } by {
      coefficients.one_item_changes(last_quotient, quotient, at, divisor, k, quotient.size)
      coefficients.taking_away(
        remainder[k],
        last_remainder[k],
        item(divisor, k - at),
        quotient[at],
        @prime,
      )
      coefficients.congruent_in_turn(
        remainder[k] + partial_product(quotient, divisor, k, quotient.size),
        last_remainder[k] + partial_product(last_quotient, divisor, k, quotient.size),
        f[k],
        @prime,
      )
    }
  }

  (quotient, trimmed(remainder))
}

pub fn Field.mul_mod(self, f: [Int], g: [Int], modulus: [Int], edit budget: Budget) -> Residues {
  claim if succeeds {
    Ideal { prime: @prime, f: modulus }.equates(result, times(f, g))
  }

  product = @mul(f, g, edit budget)
  (_quotient, remainder) = @div_rem(product, modulus, edit budget)
  proof {
    ideal = Ideal { prime: @prime, f: modulus }
    ideals.has_its_generators(ideal)
    ideals.equates_remainder(ideal, product, _quotient, modulus, remainder)
    ideals.equates_what_agrees(ideal, product, times(f, g))
    ideals.equates_in_turn(ideal, remainder, product, times(f, g))
  }

  remainder
}

// Raises `f` to the power of the prime, modulo a polynomial.
pub fn Field.frobenius(self, f: [Int], modulus: [Int], edit budget: Budget) -> Residues {
  spec ideal = Ideal { prime: @prime, f: modulus }
  claim if succeeds { ideal.equates(result, raised(f, @prime)) }

  var total: Residues = [1], square = copy f, exponent = @prime
  spec var done = 0
  spec var step = 1
  proof {
    ideals.equates_equals(ideal, total, raised(f, 0))
    ideals.equates_equals(ideal, square, raised(f, 1))
  }

  loop {
    invariant done >= 0, step >= 1, exponent >= 1, done + step * exponent == @prime

    // `total` stands for f^done, and `square` for f^step.
    invariant ideal.equates(total, raised(f, done)), ideal.equates(square, raised(f, step))

    spec last_total = total
    spec last_square = square
    if exponent % 2 == 1 {
      total = @mul_mod(total, square, modulus, edit budget)
      proof ideals.powers_add(ideal, total, last_total, square, f, done, step)
      spec done += step
    }

    exponent /= 2
    if exponent == 0 { return total }
    square = @mul_mod(square, square, modulus, edit budget)
    proof ideals.powers_add(ideal, square, last_square, last_square, f, step, step)
    spec step += step
  }
}

// The greatest common divisor, with a leading coefficient of 1.
pub fn Field.gcd(self, f: [Int], g: [Int], edit budget: Budget) -> Residues {
  claim if succeeds {
    every ideal: Ideal {
      if ideal.prime == @prime and ideal.has(f) and ideal.has(g) { ideal.has(result) }
    }
  }

  var a = copy f, b = copy g
  while not b.is_empty() {
    invariant every ideal: Ideal {
      if ideal.prime == @prime and ideal.has(f) and ideal.has(g) { ideal.has(a) and ideal.has(b) }
    }

    (_quotient, remainder) = @div_rem(a, b, edit budget)
    prove every ideal: Ideal {
      if ideal.prime == @prime and ideal.has(a) and ideal.has(b) { ideal.has(remainder) }
    } by {
      ideals.equates_remainder(ideal, a, _quotient, b, remainder)
      ideals.has_what_it_equates(ideal, remainder, 1, a)
    }

    a = replace(edit b, remainder)
  }

  @monic(a)
}

// Returns 1 / f modulo a polynomial with which it shares no factor, by Euclid's algorithm.
pub fn Field.inverse_mod(self, f: [Int], modulus: [Int], edit budget: Budget) -> Residues {
  // a is s times f, and b is t times f.
  var a = copy modulus, b = copy f, s: Residues = [], t: Residues = [1]
  while not b.is_empty() {
    (quotient, remainder) = @div_rem(a, b, edit budget)
    a = replace(edit b, remainder)
    s = replace(edit t, @sub(s, @mul(quotient, t, edit budget)))
  }

  [unit] = a else panic("they share no factor")
  @scale(s, @reciprocal(unit))
}

pub fn Field.has_repeated_factor(self, f: [Int], edit budget: Budget) -> Bool {
  derivative = trimmed(List.filled_by(f.size - 1, at => f[at + 1] * (at + 1) % @prime))
  @gcd(f, derivative, edit budget).size > 1
}

// Ben-Or's test: x^(prime^d) - x is the product of all the unsplittable polynomials whose degree
// divides d. It's a different method from the one that finds factors, so that it can check them.
pub fn Field.is_unsplittable(self, f: [Int], edit budget: Budget) -> Bool {
  claim if succeeds and result { f.size >= 2 and ideals.meets_ben_or(f, @prime) }

  var power: Residues = [0, 1]
  spec ideal = Ideal { prime: @prime, f }
  proof ideals.equates_equals(ideal, power, raised([0, 1], 1))
  for _done in 0..(f.size - 1) / 2 {
    // Modulo `f`, `power` is x^(prime^_done).
    invariant ideal.equates(power, raised([0, 1], @prime.power(_done)))

    spec last = power
    power = @frobenius(power, f, edit budget)
    difference = @sub(power, [0, 1])
    if @gcd(f, difference, edit budget) != [1] { return false }

    proof {
      ideals.powers_multiply(ideal, last, [0, 1], @prime.power(_done), @prime)
      exact = raised([0, 1], @prime.power(_done + 1))
      ideals.equates_in_turn(ideal, power, raised(last, @prime), exact)
      ideals.has_the_difference(ideal, difference, power, exact, [0, 1])
    }
  }

  f.size >= 2
}
