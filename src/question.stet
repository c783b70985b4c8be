// Reads what the program is asked: "PROBLEM", or "PROBLEM = ANSWER".
import scan
import ./notation { Expression }

// What a book says of a problem: that it equals an expression, or that it can't be split.
pub type Statement = equals(Expression) | prime(column: Int)

// The book's answer is kept as it was written too, to be shown back.
pub data Answer { statement: Statement, text: Text }

pub data Question { problem: Expression, answer: Answer? }

pub fn read(text: Str) -> Question {
  var input = scan.new(text), answer: Answer? = none
  problem = notation.read_expression(edit input)
  if notation.eat(edit input, ["="]) {
    start = input.offset()
    statement: Statement = if notation.eat_prime(edit input) is some(column) {
      :prime(column)
    } else {
      :equals(notation.read_expression(edit input))
    }

    written = notation.with_plain_spaces(input.text_since(start))
    answer = Answer { statement, text: written.trim() }
  }

  notation.expect_end(edit input)
  Question { problem, answer }
}
