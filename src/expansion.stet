// Turns an expression as it was written into a polynomial, or into a list of factors.
import ./notation { Expression }
import ./points { Point }
import ./poly { Poly }
import ./product { Factor }
import ./work { Budget, OutOfWork }

pub spec fn is_expansion(poly: Poly, expression: Expression) -> Bool {
  every point: Point { poly.value(point) == expression.value(point) }
}

// They have the expression's value, and they're the written factors, so that none is lost, merged
// or split before it's judged.
pub spec fn are_factors_of(found: [Factor], expression: Expression) -> Bool {
  written = expression.factors()
  (every point: Point { product.value(found, point) == expression.value(point) })
    and (every factor in found {
      any each in written { is_expansion(factor.base, each) }
    })
    and (every each in written {
      any factor in found { is_expansion(factor.base, each) }
    })
}

pub fn expand(expression: Expression, edit budget: Budget) -> Poly {
  claim if succeeds { is_expansion(result, expression) }

  match expression {
    :number(n) => Poly.constant(n)
    :letter(letter) => Poly.letter(letter)
    :sum(terms) => add_up(terms, edit budget)
    :product(_) | :power(_, _) =>
      product.multiply_out(factors(expression, edit budget), edit budget)
  }
}

// Splits the terms in half, so that a long sum doesn't take quadratic time.
fn add_up(terms: [Expression], edit budget: Budget) -> Poly {
  claim if succeeds {
    every point: Point { result.value(point) == terms.sum(term => term.value(point)) }
  }

  if terms.is_empty() { return Poly.zero() }
  if terms is [term] { return expand(term, edit budget) }

  half = terms.size / 2
  sum = add_up(terms[..half], edit budget).add(add_up(terms[half..], edit budget))
  sum.pay_to_copy(edit budget)
  sum
}

// The numbers, letters and sums that the expression multiplies together, however they're bracketed.
// They're sorted, so that nothing that follows can depend on the order in which they were written,
// not even the work that it takes to multiply them.
pub fn factors(expression: Expression, edit budget: Budget) -> List<Factor> {
  claim if succeeds { are_factors_of(result, expression) }

  var found = List<Factor>()
  collect(expression, 1, edit found, edit budget)
  spec as_written = found
  found.sort_with((a, b) => a.is_before(b))
  prove every point: Point {
    product.value(found, point) == product.value(as_written, point)
  } by {
    product.order_is_ignored(found, as_written, point)
  }

  found
}

spec fn are_added(before: [Factor], after: [Factor], written: [Expression]) -> Bool {
  after.size == before.size + written.size
    and before.is_prefix_of(after)
    and every at, each in written { is_expansion(after[before.size + at].base, each) }
}

fn collect(expression: Expression, power: Size, edit found: List<Factor>, edit budget: Budget) {
  claim if succeeds {
    every point: Point {
      product.value(found, point)
        == product.value(old found, point) * expression.value(point).power(power)
    }
  }

  claim if power == 0 { found == old found }
  claim if succeeds and power > 0 { are_added(old found, found, expression.factors()) }

  if power == 0 { return }
  match expression {
    :product(parts) => {
      proof product.power_of_one(power)
      for at, part in parts {
        invariant are_added(old found, found, parts[..at].flat_map(each => each.factors()))
        invariant every point: Point {
          product.value(found, point)
            == product.value(old found, point)
              * notation.product_value(parts, at, point).power(power)
        }

        prove every point: Point {
          notation.product_value(parts, at + 1, point).power(power)
            == notation.product_value(parts, at, point).power(power)
              * part.value(point).power(power)
        } by {
          power_of_product(notation.product_value(parts, at, point), part.value(point), power)
        }

        collect(part, power, edit found, edit budget)
      }
    }
    :power(base, exponent) => {
      total = power.checked_mul(exponent) else fail OutOfWork {}
      prove every point: Point {
        expression.value(point).power(power) == base.value(point).power(total)
      } by {
        power_of_power(base.value(point), exponent, power)
      }

      collect(base, Size.of(total) else fail OutOfWork {}, edit found, edit budget)
    }
    :number(_) | :letter(_) | :sum(_) =>
      found.push(Factor { base: expand(expression, edit budget), power })
  }
}
