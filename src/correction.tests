import ./solver
import ./work

const undecided = "undecided, since the work limit ran out before the problem was fully factored"

// No problem here has the letter w.
fn corrected(problem: Str, limit: work.Limit = work.default_limit) -> Text {
  text_for(solver.solve("{problem} = w", limit)) else "nothing"
}

test "a problem that splits should read as it's factored" {
  expect corrected("16 - x^4") == "the answer to -x^4 + 16 should read -(x - 2)(x + 2)(x^2 + 4)"
  expect corrected("x^2 + 2x + 1") == "the answer to x^2 + 2x + 1 should read (x + 1)^2"
  expect corrected("2x^2 + 2") == "the answer to 2x^2 + 2 should read 2(x^2 + 1)"
  expect corrected("6x^2") == "the answer to 6x^2 should read 6x^2"
}

test "a problem that doesn't split, its sign aside, should read prime" {
  (problem, shown) = each(
    ("x^2 + 9", "x^2 + 9"),
    ("-x^2 - 1", "-x^2 - 1"),
    ("1 - x", "-x + 1"),
    ("(x + 1)^2 - 2x", "x^2 + 1"),
  )
  expect corrected(problem) == "the answer to {shown} should read prime"

  letter = each("x", "-x")
  expect corrected(letter, limit: each(0, work.default_limit))
    == "the answer to {letter} should read prime"
}

test "a problem that multiplies out to a number should read that number" {
  number = each(0, 1, -1, 7, -12)
  expect corrected("x + ({number}) - x", limit: each(0, work.default_limit))
    == "the answer to {number} should read {number}"
}

test "nothing is guessed when the work runs out, even after a split" {
  expect corrected(each("x^4 + 1", "-x^4 - 1", "2x^4 + 2"), limit: 3000) == undecided
  expect corrected("x^2 - 1", limit: 0) == undecided
  expect text_for(:unanswered(none)) == undecided
}

table Piece | text: Str {
  minus     | "(-1)"
  zero      | "(0)"
  number    | "(6)"
  letter    | "(x)"
  linear    | "(1 - 2x)"
  squares   | "(x^2 - y^2)"
  quadratic | "(x^2 + 9)"
  stubborn  | "(x^4 + 1)"
}

test "an answer that's set as corrected is right, and less work never changes it" (
  pieces: List<Piece>,
  work_bits: u8,
) {
  problem = "1{pieces.first_items(4).map(piece => piece.text).join("")}"
  text = corrected(problem)
  (shown, some(answer)) =
    text.trim_prefix("the answer to ").cut_text(" should read ") else panic("it has no correction")
  expect solver.solve("{problem} = {answer}").outcome() == :right
  expect solver.solve("{shown} = {answer}").outcome() == :right

  hurried = corrected(problem, limit: 1 << (Int(work_bits) % 20))
  expect hurried == text or hurried == undecided
}
