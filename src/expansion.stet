// Turns an expression as it was written into a polynomial, or into a list of factors.
import ./notation { Expression }
import ./poly { Poly }
import ./product { Factor }
import ./work { Budget, OutOfWork }

pub fn expand(expression: Expression, edit budget: Budget) -> Poly {
  match expression {
    :number(n) => Poly.constant(n)
    :letter(letter) => Poly.letter(letter)
    :sum(terms) => add_up(terms, edit budget)
    :product(_) | :power(_, _) =>
      product.multiply_out(factors(expression, edit budget), edit budget)
  }
}

// Splits the terms in half, so that a long sum doesn't take quadratic time.
fn add_up(terms: [Expression], edit budget: Budget) -> Poly {
  if terms.is_empty() { return Poly.zero() }
  if terms is [term] { return expand(term, edit budget) }

  half = terms.size / 2
  sum = add_up(terms[..half], edit budget).add(add_up(terms[half..], edit budget))
  sum.pay_to_copy(edit budget)
  sum
}

// The numbers, letters and sums that the expression multiplies together, however they're bracketed.
// They're sorted, so that nothing that follows can depend on the order in which they were written,
// not even the work that it takes to multiply them.
pub fn factors(expression: Expression, edit budget: Budget) -> List<Factor> {
  var found = List<Factor>()
  collect(expression, 1, edit found, edit budget)
  found.sort_with((a, b) => a.is_before(b))
  found
}

fn collect(expression: Expression, power: Size, edit found: List<Factor>, edit budget: Budget) {
  if power == 0 { return }
  match expression {
    :product(parts) => for part in parts { collect(part, power, edit found, edit budget) }
    :power(base, exponent) => {
      total = power.checked_mul(exponent) else fail OutOfWork {}
      collect(base, Size.of(total) else fail OutOfWork {}, edit found, edit budget)
    }
    :number(_) | :letter(_) | :sum(_) =>
      found.push(Factor { base: expand(expression, edit budget), power })
  }
}
