// Lets tests write polynomials as text.
import scan
import ./expansion
import ./moves
import ./notation { Expression }
import ./poly { Poly }
import ./product { Factor }
import ./work { Budget }

pub fn expression_of(text: Str) -> Expression {
  var input = scan.new(text)
  expression = notation.read_expression(edit input)
  notation.expect_end(edit input)
  expression
}

pub fn poly_of(text: Str) -> Poly {
  var budget = Budget()
  expansion.expand(expression_of(text), edit budget)
}

pub fn factors_of(text: Str) -> List<Factor> {
  var budget = Budget()
  expansion.factors(expression_of(text), edit budget)
}

// A move's title, its working and its parts, once it has been checked.
pub fn checked_lines(piece: Poly, move: moves.Move?) -> List<Text> {
  var budget = Budget()
  split = moves.check(piece, move else return [], edit budget) else panic("the move is false")
  [split.move.title] + split.move.working + [product.text(split.move.parts)]
}
