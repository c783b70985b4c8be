// How a piece in one letter factors modulo a prime. Any split of the piece shows up there, with the
// same degrees, so degrees that don't show up rule it out.
import big { Integer }
import ./berlekamp
import ./coefficients { agree_modulo, product_of }
import ./dense
import ./field { Field, Residues }
import ./grounds
import ./numbers { Whole, whole }
import ./product { Factor }
import ./work { Budget }

// Each factor has a leading coefficient of 1.
pub data ModularFactorization { prime: Int, factors: List<Residues> }

// Returns none if the prime is no use, because it lowers the degree or gives a repeated factor.
pub fn find(f: [Integer], prime: Int, edit budget: Budget) -> ModularFactorization? {
  field = Field { prime }
  reduced = field.monic(field.reduce(f, edit budget))
  if reduced.size != f.size or field.has_repeated_factor(reduced, edit budget) { return none }
  ModularFactorization { prime, factors: berlekamp.factor(field, reduced, edit budget) }
}

// Tests that the factors are unsplittable, that they all differ, and that they multiply to `f`.
pub fn ModularFactorization.is_true_of(self, f: [Integer], edit budget: Budget) -> Bool {
  claim if succeeds and result { grounds.factors_modulo_prime(dense.values(f), self) }

  if not numbers.is_prime(@prime) { return false }

  field = Field { prime: @prime }
  reduced = field.reduce(f, edit budget)
  if f.is_empty() or reduced.size != f.size { return false }

  spec leading = f[f.size - 1].value()
  var total: Residues = [reduced[f.size - 1]]
  proof {
    coefficients.agree_at(dense.values(f), reduced, @prime, f.size - 1)
    numbers.divides_combination(@prime, leading - total[0], -1, leading - total[0], 0)
  }

  for at, factor in @factors {
    // `total` stands for the product so far.
    invariant agree_modulo(total, product_of(leading, @factors[..at]), @prime)
    invariant grounds.are_distinct_and_unsplittable(@factors[..at], @prime)

    is_well_formed = factor.last() == 1 and factor.all(n => 0 <= n < @prime)
    if not is_well_formed or @factors[..at].has(factor) { return false }
    if not field.is_unsplittable(factor, edit budget) { return false }
    spec before = total
    total = field.mul(total, factor, edit budget)
    proof coefficients.products_agree(
      total,
      before,
      product_of(leading, @factors[..at]),
      factor,
      @prime,
    )
  }

  if total != reduced { return false }
  proof coefficients.agree_in_turn(dense.values(f), total, product_of(leading, @factors), @prime)
  true
}

// The degrees that a product of some of the factors can have, apart from none or all of them.
pub fn ModularFactorization.degrees(self) -> List<Int> {
  claim every degree: Int {
    if 0 < degree < grounds.total_degree(@factors) and grounds.add_up_to(@factors, degree) {
      result.has(degree)
    }
  }

  var sums = Set.of([0])
  for at, factor in @factors {
    invariant sums.has(grounds.total_degree(@factors[..at])) and sums.has(0)
    invariant every degree: Whole {
      if grounds.add_up_to(@factors[..at], degree.value) { sums.has(degree.value) }
    }

    prove every degree: Whole {
      less = Whole { value: degree.value - factor.size + 1 }
      if grounds.add_up_to(@factors[..at], less.value) { sums.has(less.value) }
    }

    sums.extend(sums.map(sum => sum + factor.size - 1))
  }

  prove every degree: Int {
    if grounds.add_up_to(@factors, Whole { value: degree }.value) { sums.has(degree) }
  }

  sorted = sums.keys().sorted()
  copy sorted[1..sorted.size - 1]
}

// The degrees that every one of the primes allows a factor to have.
pub fn degrees_allowed_by(all: [ModularFactorization]) -> List<Int> {
  require not all.is_empty()
  claim every degree: Int {
    if every found in all { grounds.allows(found, degree) } { result.has(degree) }
  }

  var allowed = all[0].degrees()
  for other in all[1..] {
    degrees = Set.of(other.degrees())
    allowed.retain(degree => degrees.has(degree))
  }

  allowed
}

pub fn ModularFactorization.text(self, leading: Integer, letter: Char) -> Text {
  lists = @factors.map(factor => factor.map(n => whole(n)))
  "Modulo {@prime} it is {scaled_product_text(numbers.remainder(leading, whole(@prime)), lists, letter)}"
}

pub fn scaled_product_text(scale: Integer, factors: [List<Integer>], letter: Char) -> Text {
  var all = factors.map(factor => Factor { base: dense.to_poly(factor, letter) })
  if not numbers.is_one(scale) {
    all.insert(0, Factor { base: dense.to_poly([scale], letter) })
  }

  product.text(all)
}
