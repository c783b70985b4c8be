// Why no test of the trial can rule out a true factor.
part of trial

spec fn Trial.is_ready(self) -> Bool {
  @f.size >= 2
    and (every factor in values_of_each(@factors) { coefficients.is_monic(factor) })
    and @ends.value() == @f[@f.size - 1].value() * @f[0].value()
    and has_room(values(@f), @ring.modulus.value(), @second_limit.value())
}

// Any factor that meets Mignotte's bound is its own remainder, and is within the limit.
spec fn has_room(f: [Int], modulus: Int, second_limit: Int) -> Bool {
  every found: Recombination {
    g = found.g
    if grounds.meets_mignotte(g, f) {
      (every n in g { -modulus < 2 * n < modulus })
        and (g.size < 2 or -second_limit <= g[g.size - 2] <= second_limit)
    }
  }
}

spec fn Trial.is_choice(self, chosen: [Int]) -> Bool {
  every at in chosen { 0 <= at < @factors.size }
}

spec fn Trial.picked(self, chosen: [Int]) -> [List<Int>] {
  grounds.picked(values_of_each(@factors), chosen)
}

spec fn Trial.gives(self, found: Recombination) -> Bool {
  grounds.is_recombination(values(@f), values_of_each(@factors), @ring.modulus.value(), found)
}

spec fn goes_on_from(longer: [Int], start: [Int]) -> Bool {
  longer.size > start.size and start.is_prefix_of(longer)
}

spec fn sum_of_seconds(factors: [List<Int>]) -> Int {
  factors.sum(factor => coefficients.item(factor, factor.size - 2))
}

spec fn is_multiple(n: Int, divisor: Int) -> Bool { n == 0 or numbers.divides_exactly(divisor, n) }

spec fn Trial.gives_nothing(self, chosen: [Int]) -> Bool {
  every found: Recombination {
    if found.chosen == chosen { not @gives(found) }
  }
}

spec fn Trial.exact_product(self, chosen: [Int]) -> [Int] {
  product_of(coefficients.item(values(@f), @f.size - 1), @picked(chosen))
}

spec fn Trial.speaks_against(self, g: [Int], x: Int) -> Bool {
  leading = coefficients.item(values(@f), @f.size - 1)
  not is_multiple(leading * coefficients.value(values(@f), x), coefficients.value(g, x))
}

proof fn second_rules_out(trial: Trial, chosen: [Int], second: Int) {
  spec leading = coefficients.item(values(trial.f), trial.f.size - 1)
  spec exact = sum_of_seconds(trial.picked(chosen)) * leading
  spec modulus = trial.ring.modulus.value()

  require trial.is_ready(),
    trial.ring.is_reduced(second),
    coefficients.are_congruent(second, exact, modulus)
  require max(second, -second) > trial.second_limit.value()

  claim trial.gives_nothing(chosen)

  prove every found: Recombination {
    if found.chosen == chosen { not trial.gives(found) }
  } by {
    top_of_product(leading, trial.picked(chosen))
    same_remainder(second, found.g[found.g.size - 2], exact, modulus)
  }
}

proof fn last_rules_out(trial: Trial, chosen: [Int], last: Int) {
  spec exact = coefficients.item(trial.exact_product(chosen), 0)
  spec modulus = trial.ring.modulus.value()

  require trial.is_ready(),
    trial.ring.is_reduced(last),
    coefficients.are_congruent(last, exact, modulus)
  require not is_multiple(trial.ends.value(), last)

  claim trial.gives_nothing(chosen)

  prove every found: Recombination {
    if found.chosen == chosen { not trial.gives(found) }
  } by {
    top_of_product(trial.f[trial.f.size - 1].value(), trial.picked(chosen))
    coefficients.agree_at(found.g, trial.exact_product(chosen), modulus, 0)
    same_remainder(last, found.g[0], exact, modulus)
    coefficients.ends_of_times(found.g, found.h)
    makes_a_multiple(last, found.h[0])
  }
}

proof fn value_rules_out(trial: Trial, chosen: [Int], g: [Int], x: Int) {
  spec modulus = trial.ring.modulus.value()

  require trial.is_ready(), trial.speaks_against(g, x), every n in g { trial.ring.is_reduced(n) }
  require coefficients.agree_modulo(g, trial.exact_product(chosen), modulus)

  claim trial.gives_nothing(chosen)

  prove every found: Recombination {
    if found.chosen == chosen { not trial.gives(found) }
  } by {
    same_remainders(g, found.g, trial.exact_product(chosen), modulus, x)
    coefficients.value_of_times(found.g, found.h, x)
    makes_a_multiple(coefficients.value(g, x), coefficients.value(found.h, x))
  }
}

proof fn makes_a_multiple(divisor: Int, times: Int) { claim is_multiple(divisor * times, divisor) }

proof fn top_of_product(scale: Int, factors: [List<Int>]) {
  require every factor in factors { coefficients.is_monic(factor) }
  decreases factors.size

  spec total = product_of(scale, factors)
  claim total.size > factors.size, total[total.size - 1] == scale
  claim coefficients.item(total, total.size - 2) == sum_of_seconds(factors) * scale

  if factors.last() is some(last) {
    top_of_product(scale, factors[..factors.size - 1])
    coefficients.ends_of_times(product_of(scale, factors[..factors.size - 1]), last)
  }
}

proof fn lasts_multiply(after: Int, before: Int, exact: [Int], g: [Int], modulus: Int) {
  require g.size >= 1, coefficients.are_congruent(before, coefficients.item(exact, 0), modulus)
  require coefficients.are_congruent(after, before * g[0], modulus)
  claim coefficients.are_congruent(
    after,
    coefficients.item(coefficients.times(exact, g), 0),
    modulus,
  )

  if exact.size >= 1 { coefficients.ends_of_times(exact, g) }
}

proof fn same_remainder(a: Int, b: Int, exact: Int, modulus: Int) {
  require coefficients.are_congruent(a, exact, modulus),
    coefficients.are_congruent(b, exact, modulus)
  require -modulus < 2 * a <= modulus, -modulus < 2 * b <= modulus
  claim a == b
}

proof fn same_remainders(a: [Int], b: [Int], exact: [Int], modulus: Int, x: Int) {
  require coefficients.agree_modulo(a, exact, modulus), coefficients.agree_modulo(b, exact, modulus)
  require every n in a + b { -modulus < 2 * n <= modulus }
  claim coefficients.value(a, x) == coefficients.value(b, x)

  coefficients.value_of_items(a, b, 0, [], 0, x)
}

proof fn binomial_is_small(n: Int, k: Int) {
  require n >= 0
  claim 0 <= grounds.binomial(n, k) <= 2.power(n)
  claim if k > n { grounds.binomial(n, k) == 0 }
  claim if k == n { grounds.binomial(n, k) == 1 }
  claim if k == n - 1 { grounds.binomial(n, k) == n }

  if n > 0 {
    binomial_is_small(n - 1, k - 1)
    binomial_is_small(n - 1, k)
  }
}

proof fn is_within(n: Int, binomial: Int, squares: Int, most: Int, norm: Int) {
  require n * n <= binomial * binomial * squares,
    0 <= binomial <= most,
    norm >= 0,
    squares <= norm * norm
  claim -(most * norm) <= n <= most * norm

  prove n * n <= (binomial * norm) * (binomial * norm)
  prove -(binomial * norm) <= n <= binomial * norm
}

proof fn bound_is_enough(f: [Int], norm: Int, bound: Int, modulus: Int, second_limit: Int) {
  require f.size >= 2, norm >= 0, norm * norm >= grounds.norm_squared(f)
  require bound >= norm * 2.power(f.size - 1),
    modulus > 2 * bound,
    second_limit == norm * (f.size - 1)
  claim has_room(f, modulus, second_limit), grounds.bounds_every_factor(bound, f)

  prove every found: Recombination {
    g = found.g
    if grounds.meets_mignotte(g, f) {
      (every n in g { -bound <= n <= bound })
        and (g.size < 2 or -second_limit <= g[g.size - 2] <= second_limit)
    }
  } by {
    factor_is_within(found.g, f, norm)
  }
}

proof fn factor_is_within(g: [Int], f: [Int], norm: Int) {
  require grounds.meets_mignotte(g, f), norm >= 0, norm * norm >= grounds.norm_squared(f)
  claim every n in g {
    -(2.power(f.size - 1) * norm) <= n <= 2.power(f.size - 1) * norm
  }

  claim g.size < 2 or -((f.size - 1) * norm) <= g[g.size - 2] <= (f.size - 1) * norm

  prove every i in 0..g.size {
    -(2.power(f.size - 1) * norm) <= g[i] <= 2.power(f.size - 1) * norm
  } by {
    binomial_is_small(g.size - 1, i)
    power_grows_with_exponent(2, g.size - 1, f.size - 1)
    is_within(
      g[i],
      grounds.binomial(g.size - 1, i),
      grounds.norm_squared(f),
      2.power(f.size - 1),
      norm,
    )
  }

  if g.size >= 2 {
    binomial_is_small(g.size - 1, g.size - 2)
    is_within(
      g[g.size - 2],
      grounds.binomial(g.size - 1, g.size - 2),
      grounds.norm_squared(f),
      f.size - 1,
      norm,
    )
  }
}
