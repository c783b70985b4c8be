// Lets tests write polynomials and books as text.
import big { Integer }
import scan
import ./dense
import ./entries { Item, Sections }
import ./expansion
import ./matching { Block }
import ./moves { Move }
import ./notation { Expression }
import ./poly { Poly }
import ./product { Factor }
import ./work { Budget, OutOfWork }

pub fn expression_of(text: Str) -> Expression {
  var input = scan.new(text)
  expression = notation.read_expression(edit input)
  notation.expect_end(edit input)
  expression
}

pub fn poly_of(text: Str) -> Poly {
  var budget = Budget()
  expansion.expand(expression_of(text), edit budget)
}

pub fn factors_of(text: Str) -> List<Factor> {
  var budget = Budget()
  expansion.factors(expression_of(text), edit budget)
}

// Item i goes with x^i.
pub fn coefficients_of(text: Str) -> List<Integer> {
  var budget = Budget()
  dense.of(poly_of(text), edit budget)
}

// The title, the working and the parts of the move that a method finds, once it has been checked.
pub fn move_lines(method: fn(Poly, edit Budget) -> Move? fails OutOfWork, text: Str) -> List<Text> {
  var budget = Budget()
  piece = poly_of(text)
  move = method(piece, edit budget) else return []
  split = moves.check(piece, move, edit budget) else panic("the move is false")
  [split.move.title] + split.move.working + [product.text(split.move.parts)]
}

fn read_file(file: Str, text: Str, edit sections: Sections) -> List<Item> {
  entries.read_items(file, text.lines().map(line => "{line}"), edit sections)
}

pub fn items_of(text: Str) -> List<Item> {
  var sections = Sections()
  read_file("file", text, edit sections)
}

// The files are called ex and ans.
pub fn blocks_in(exercises: Str, answers: Str) -> List<Block> {
  var sections = Sections()
  asked = read_file("ex", exercises, edit sections)
  answered = read_file("ans", answers, edit sections)
  matching.blocks_of(asked, answered)
}
