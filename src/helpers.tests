// Lets tests write polynomials as text.
import scan
import ./expansion
import ./notation { Expression }
import ./poly { Poly }
import ./product { Factor }
import ./work { Budget }

pub fn expression_of(text: Str) -> Expression {
  var input = scan.new(text)
  expression = notation.read_expression(edit input)
  notation.expect_end(edit input)
  expression
}

pub fn poly_of(text: Str) -> Poly {
  var budget = Budget()
  expansion.expand(expression_of(text), edit budget)
}

pub fn factors_of(text: Str) -> List<Factor> {
  var budget = Budget()
  expansion.factors(expression_of(text), edit budget)
}
