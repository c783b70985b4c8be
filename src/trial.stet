// The evidence's own trial of recombinations. It takes neither its bounds nor its choices from the
// search in recombination.stet, so that a slip there is caught here.
part proofs/trial

import big { Integer }
import ./coefficients { product_of }
import ./dense { values, values_of_each }
import ./grounds { Recombination }
import ./lifting { Lift, Ring }
import ./numbers { whole }
import ./work { Budget }

// Whether the bound is large enough, the modulus is over twice it, and no choice gives a factor.
pub fn finds_no_factor(f: [Integer], lift: Lift, bound: Integer, edit budget: Budget) -> Bool {
  require f.size >= 2
  proved require every factor in values_of_each(lift.factors) { coefficients.is_monic(factor) }
  claim if succeeds and result { grounds.has_no_recombination(values(f), lift, bound.value()) }

  degree = f.size - 1
  norm = norm_or_more(f, edit budget)
  if bound.compare(norm.shl(degree)) < 0 { return false }
  if lift.modulus.compare(bound.mul_int(2)) <= 0 { return false }

  budget.spend(f.size, numbers.product_steps(dense.words(f), dense.words(f)))
  trial = Trial {
    f,
    factors: lift.factors,
    ring: Ring { modulus: lift.modulus },
    second_limit: norm.mul_int(degree),
    ends: f[degree].mul(f[0]),
  }

  proof {
    numbers.powers_agree(2, degree)
    bound_is_enough(
      values(f),
      norm.value(),
      bound.value(),
      lift.modulus.value(),
      trial.second_limit.value(),
    )
  }

  trial.rules_out_all([], whole(0), edit budget)
}

// The library's square root is only tested, so its answer is squared again.
fn norm_or_more(f: [Integer], edit budget: Budget) -> Integer {
  claim if succeeds {
    result.value() >= 0 and result.value() * result.value() >= grounds.norm_squared(values(f))
  }

  budget.spend(f.size + 8, numbers.product_steps(dense.words(f), dense.words(f)))
  var sum = whole(0)
  for n in f { sum = sum.add(n.mul(n)) }

  root = sum.magnitude.sqrt().to_integer().add_int(1)
  if root.mul(root).compare(sum) < 0 { panic("a square root was too low") }
  root
}

data Trial {
  f: [Integer],
  factors: [List<Integer>],
  ring: Ring,
  second_limit: Integer,  // no factor's second coefficient is beyond this
  ends: Integer,          // the first coefficient of `f` times its last
}

fn Trial.leading(self) -> read Integer { @f[@f.size - 1] }

// Tries every choice that starts with `chosen` and has more in it. `second` is the sum of the
// chosen factors' second coefficients.
fn Trial.rules_out_all(self, chosen: [Size], second: Integer, edit budget: Budget) -> Bool {
  proved require @is_ready(), @is_choice(chosen), second.value() == sum_of_seconds(@picked(chosen))
  claim if succeeds and result {
    every found: Recombination {
      if goes_on_from(found.chosen, chosen) { not @gives(found) }
    }
  }

  if chosen.size >= @factors.size / 2 { return true }

  from = if chosen.last() is some(last) { last + 1 } else { 0 }
  for next in from..@factors.size {
    invariant every found: Recombination {
      if goes_on_from(found.chosen, chosen) and found.chosen[chosen.size] < next {
        not @gives(found)
      }
    }

    budget.spend(chosen.size + 5, 10 + numbers.words(@ring.modulus))
    factor = @factors[next]
    more: List<Size> = chosen + [Size(next)]
    sum = second.add(factor[factor.size - 2])
    prove @picked(more) == @picked(chosen) + [values(factor)]
    if not @rules_out(more, sum, edit budget) { return false }
    if not @rules_out_all(more, sum, edit budget) { return false }
  }

  true
}

// The tests go from the quickest, which most choices fail, to the one that only a factor passes.
fn Trial.rules_out(self, chosen: [Size], second: Integer, edit budget: Budget) -> Bool {
  proved require @is_ready(), @is_choice(chosen), second.value() == sum_of_seconds(@picked(chosen))
  claim if succeeds and result { @gives_nothing(chosen) }

  scaled = @ring.reduce(second.mul(@leading()))
  if scaled.abs().compare(@second_limit) > 0 {
    proof second_rules_out(self, chosen, scaled.value())
    return true
  }

  last = @last_coefficient(chosen, edit budget)
  if not goes_into(last, @ends) {
    proof last_rules_out(self, chosen, last.value())
    return true
  }

  picked = chosen.map(at => @factors[at])
  g = @ring.product(@leading(), picked, edit budget)
  x = @number_against(g, edit budget) else return false
  prove values_of_each(picked) == @picked(chosen)
  proof value_rules_out(self, chosen, values(g), x.value())
  true
}

fn Trial.last_coefficient(self, chosen: [Size], edit budget: Budget) -> Integer {
  proved require @is_ready(), @is_choice(chosen)
  claim if succeeds {
    @ring.is_reduced(result.value())
      and coefficients.are_congruent(
        result.value(),
        coefficients.item(product_of(@leading().value(), @picked(chosen)), 0),
        @ring.modulus.value(),
      )
  }

  budget.spend(2 * chosen.size + 1, @ring.steps())
  var last = @ring.reduce(@leading())
  for done, at in chosen {
    spec exact = product_of(@leading().value(), @picked(chosen)[..done])

    invariant @ring.is_reduced(last.value()),
      coefficients.are_congruent(last.value(), coefficients.item(exact, 0), @ring.modulus.value())

    spec before = last.value()
    last = @ring.reduce(last.mul(@factors[at][0]))
    proof lasts_multiply(last.value(), before, exact, values(@factors[at]), @ring.modulus.value())
  }

  last
}

// Looks for a number at which `g` doesn't go into the leading coefficient times `f`. The first
// nearly always does. The last is so large that it does unless `g` divides `f`.
fn Trial.number_against(self, g: [Integer], edit budget: Budget) -> Integer? {
  claim if succeeds and result is some(x) { @speaks_against(values(g), x.value()) }

  enough_bits = (@f.size + 3) * @ring.modulus.magnitude.bit_length()
  var x = whole(2)
  loop {
    (part, total) = (value_at(g, x, edit budget), value_at(@f, x, edit budget))
    budget.spend(2, numbers.product_steps(numbers.words(total), numbers.words(total)))
    if not goes_into(part, total.mul(@leading())) { return x }
    if x.magnitude.bit_length() > enough_bits { return none }
    x = x.mul(x)
  }
}

fn value_at(f: [Integer], x: Integer, edit budget: Budget) -> Integer {
  claim if succeeds { result.value() == coefficients.value(values(f), x.value()) }

  var total = whole(0)
  for n in reverse f {
    budget.spend(numbers.product_steps(numbers.words(total) + numbers.words(n), numbers.words(x)))
    total = total.mul(x).add(n)
  }

  total
}

fn goes_into(divisor: Integer, n: Integer) -> Bool {
  claim if not result { not is_multiple(n.value(), divisor.value()) }

  division = n.div_rem_floor(divisor) else return n.is_zero()
  division.remainder.is_zero()
}
