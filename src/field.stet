// Polynomials in one letter whose coefficients are remainders modulo a prime.
import big { Integer }
import ./coefficients { agree_modulo, are_congruent, item, partial_product, times }
import ./dense
import ./numbers { whole }
import ./work { Budget }

// Item i goes with x^i, and is from 0 to prime - 1. The last isn't 0, so zero has no items.
pub type Residues = List<Int>

pub data Field { prime: Int } where prime >= 2

pub fn Field.reduce(self, f: [Integer], edit budget: Budget) -> Residues {
  claim if succeeds { agree_modulo(dense.values(f), result, @prime) }
  claim if succeeds {
    result.size <= f.size and every n in result { 0 <= n < @prime }
  }

  claim if succeeds { result.last() != 0 }

  trimmed(f.map(n => {
    budget.spend(2, numbers.product_steps(numbers.words(n), 1))
    numbers.remainder(n, whole(@prime)).to_int() else panic("it's below the prime")
  }))
}

pub fn trimmed(take f: List<Int>) -> Residues {
  claim result.is_prefix_of(old f) and result.last() != 0
  claim every k in 0..(old f).size { item(result, k) == (old f)[k] }

  while f.last() == 0 { _ = f.pop() }
  f
}

// By Fermat's little theorem, this is n^(prime - 2).
pub fn Field.reciprocal(self, n: Int) -> Int {
  var total = 1, square = n, exponent = @prime - 2
  while exponent > 0 {
    if exponent % 2 == 1 { total = total * square % @prime }
    square = square * square % @prime
    exponent /= 2
  }

  total
}

pub fn Field.scale(self, f: [Int], by: Int) -> Residues { trimmed(f.map(n => n * by % @prime)) }

// Scales `f` so that its leading coefficient is 1.
pub fn Field.monic(self, f: [Int]) -> Residues { @scale(f, @reciprocal(f.last() else return [])) }

// Adds `by` times `f` to the start of `total`.
pub fn Field.add_multiple(self, edit total: [Int], f: [Int], by: Int) {
  claim total.size == old total.size
  claim every k in 0..total.size {
    are_congruent(total[k], (old total)[k] + item(f, k) * by, @prime)
  }

  proof coefficients.congruent_to_itself(0, @prime)
  if by == 0 { return }
  for at, n in f {
    invariant every k in 0..total.size {
      if k < at {
        are_congruent(total[k], (old total)[k] + f[k] * by, @prime)
      } else {
        total[k] == (old total)[k]
      }
    }

    proof coefficients.congruent_to_itself(item(total, at) + n * by, @prime)
    total[at] = (total[at] + n * by) % @prime
  }
}

pub fn Field.sub(self, f: [Int], g: [Int]) -> Residues {
  var difference = copy f
  difference.grow_to(g.size, 0)
  @add_multiple(edit difference, g, @prime - 1)
  trimmed(difference)
}

pub fn Field.mul(self, f: [Int], g: [Int], edit budget: Budget) -> Residues {
  claim if succeeds { agree_modulo(result, times(f, g), @prime) }

  budget.spend(f.count(n => n != 0) + 2, g.size + 10)
  var product = List.filled(f.size + g.size, 0)
  proof coefficients.congruent_to_itself(0, @prime)
  for at, n in f {
    invariant product.size == f.size + g.size
    invariant every k in 0..product.size {
      are_congruent(product[k], partial_product(f, g, k, at), @prime)
    }

    spec before = product
    @add_multiple(edit product[at..], g, n)
    prove every k in 0..product.size {
      are_congruent(product[k], partial_product(f, g, k, at + 1), @prime)
    } by {
      coefficients.congruent_in_turn(
        product[k],
        before[k] + n * item(g, k - at),
        partial_product(f, g, k, at + 1),
        @prime,
      )
    }
  }

  prove every k in 0..product.size { item(times(f, g), k) == partial_product(f, g, k, f.size) } by {
    coefficients.item_of_times(f, g, k, f.size)
  }

  trimmed(product)
}

// Returns the quotient and the remainder.
pub fn Field.div_rem(self, f: [Int], divisor: [Int], edit budget: Budget) -> (Residues, Residues) {
  require not divisor.is_empty()

  var remainder = copy f, quotient = List.filled(max(f.size - divisor.size + 1, 0), 0)
  budget.spend(quotient.size + 2, divisor.size + 10)
  reciprocal = @reciprocal(divisor[divisor.size - 1])
  for at in reverse 0..quotient.size {
    quotient[at] = remainder[at + divisor.size - 1] * reciprocal % @prime
    @add_multiple(edit remainder[at..], divisor, (@prime - quotient[at]) % @prime)
  }

  (quotient, trimmed(remainder))
}

pub fn Field.mul_mod(self, f: [Int], g: [Int], modulus: [Int], edit budget: Budget) -> Residues {
  @div_rem(@mul(f, g, edit budget), modulus, edit budget).1
}

// Raises `f` to the power of the prime, modulo a polynomial.
pub fn Field.frobenius(self, f: [Int], modulus: [Int], edit budget: Budget) -> Residues {
  var total: Residues = [1], square = copy f, exponent = @prime
  loop {
    if exponent % 2 == 1 { total = @mul_mod(total, square, modulus, edit budget) }
    exponent /= 2
    if exponent == 0 { return total }
    square = @mul_mod(square, square, modulus, edit budget)
  }
}

// The greatest common divisor, with a leading coefficient of 1.
pub fn Field.gcd(self, f: [Int], g: [Int], edit budget: Budget) -> Residues {
  var a = copy f, b = copy g
  while not b.is_empty() { a = replace(edit b, @div_rem(a, b, edit budget).1) }
  @monic(a)
}

// Returns 1 / f modulo a polynomial with which it shares no factor, by Euclid's algorithm.
pub fn Field.inverse_mod(self, f: [Int], modulus: [Int], edit budget: Budget) -> Residues {
  // a is s times f, and b is t times f.
  var a = copy modulus, b = copy f, s: Residues = [], t: Residues = [1]
  while not b.is_empty() {
    (quotient, remainder) = @div_rem(a, b, edit budget)
    a = replace(edit b, remainder)
    s = replace(edit t, @sub(s, @mul(quotient, t, edit budget)))
  }

  [unit] = a else panic("they share no factor")
  @scale(s, @reciprocal(unit))
}

pub fn Field.has_repeated_factor(self, f: [Int], edit budget: Budget) -> Bool {
  derivative = trimmed(List.filled_by(f.size - 1, at => f[at + 1] * (at + 1) % @prime))
  @gcd(f, derivative, edit budget).size > 1
}

// Ben-Or's test: x^(prime^d) - x is the product of all the unsplittable polynomials whose degree
// divides d. It's a different method from the one that finds factors, so that it can check them.
pub fn Field.is_unsplittable(self, f: [Int], edit budget: Budget) -> Bool {
  var power: Residues = [0, 1]
  for _ in 0..(f.size - 1) / 2 {
    power = @frobenius(power, f, edit budget)
    if @gcd(f, @sub(power, [0, 1]), edit budget).size > 1 { return false }
  }

  f.size >= 2
}
