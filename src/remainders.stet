// How a piece in one letter factors modulo a prime. Any split of the piece shows up there, with the
// same degrees, so degrees that don't show up rule it out.
import big { Integer }
import ./berlekamp
import ./dense
import ./field { Field, Residues }
import ./numbers { whole }
import ./product { Factor }
import ./work { Budget }

// Each factor has a leading coefficient of 1.
pub data Remainders { prime: Int, factors: List<Residues> }

// Returns none if the prime is no use, because it lowers the degree or gives a repeated factor.
pub fn find(f: [Integer], prime: Int, edit budget: Budget) -> Remainders? {
  field = Field { prime }
  reduced = field.monic(field.reduce(f, edit budget))
  if reduced.size != f.size or field.has_repeated_factor(reduced, edit budget) { return none }
  Remainders { prime, factors: berlekamp.factor(field, reduced, edit budget) }
}

// Tests that the factors are unsplittable, that they all differ, and that they multiply to `f`.
pub fn Remainders.is_true_of(self, f: [Integer], edit budget: Budget) -> Bool {
  if not numbers.is_prime(@prime) { return false }

  field = Field { prime: @prime }
  var total: Residues = [1]
  for at, factor in @factors {
    is_well_formed = factor.last() == 1 and factor.all(n => 0 <= n < @prime)
    if not is_well_formed or @factors[..at].has(factor) { return false }
    if not field.is_unsplittable(factor, edit budget) { return false }
    total = field.mul(total, factor, edit budget)
  }

  total.size == f.size and total == field.monic(field.reduce(f, edit budget))
}

// The degrees that a product of some of the factors can have, apart from none or all of them.
pub fn Remainders.degrees(self) -> List<Int> {
  var sums = Set.of([0])
  for factor in @factors { sums.extend(sums.map(sum => sum + factor.size - 1)) }
  sorted = sums.keys().sorted()
  copy sorted[1..sorted.size - 1]
}

// The degrees that every one of the primes allows a factor to have.
pub fn degrees_allowed_by(all: [Remainders]) -> List<Int> {
  require not all.is_empty()

  var allowed = all[0].degrees()
  for other in all[1..] {
    degrees = Set.of(other.degrees())
    allowed.retain(degree => degrees.has(degree))
  }

  allowed
}

pub fn Remainders.text(self, leading: Integer, letter: Char) -> Text {
  lists = @factors.map(factor => factor.map(n => whole(n)))
  "Modulo {@prime} it is {scaled_product_text(numbers.remainder(leading, whole(@prime)), lists, letter)}"
}

pub fn scaled_product_text(scale: Integer, factors: [List<Integer>], letter: Char) -> Text {
  var all = factors.map(factor => Factor { base: dense.to_poly(factor, letter) })
  if not numbers.is_one(scale) {
    all.insert(0, Factor { base: dense.to_poly([scale], letter) })
  }

  product.text(all)
}
