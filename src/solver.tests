import random
import ./write_up

table Phrase     | text: Str {
  prime          | "prime"
  irreducible    | "irreducible"
  not_factorable | "not factorable"
  cannot         | "cannot be factored"
  does_not       | "does not factor"
}

// With any capitals and spaces, and perhaps a full stop.
fn Phrase.as_typeset(self, seed: u8) -> Text {
  var rng = random.new(seed), typeset = ""
  for c in @text.chars {
    if c == ' ' {
      typeset.add([" ", "   ", "\t", "\u{a0} "][rng.below(4)])
    } else {
      typeset.push_char(if rng.below(3) == 0 { c.upper_ascii() } else { c })
    }
  }

  typeset + ".".repeat(rng.below(2))
}

// None of these has a split.
table Piece   | text: Str {
  number      | "(3)"
  letter      | "(x)"
  linear      | "(1 - 2x)"
  quadratic   | "(x^2 + 9)"
  two_letters | "(x^2 + y^2)"
  stubborn    | "(x^4 + 1)"
}

test "however prime is said, it's right of one piece and wrong of more" (
  drawn: List<Piece>,
  is_negative: Bool,
  phrase: Phrase,
  seed: u8,
  work_bits: u8,
) {
  pieces = drawn.first_items(3)
  problem = "{if is_negative { -1 } else { 1 }}{pieces.map(piece => piece.text).join("")}"
  text = "{problem} = {phrase.as_typeset(seed)}"
  due: Outcome = if pieces.all(piece => piece is :number) {
    :unreadable
  } else if pieces.size == 1 {
    :right
  } else {
    :wrong
  }

  expect solve(text).outcome() == due

  // Too little work may leave it undecided, but never turns the verdict around.
  hurried = solve(text, limit: 1 << (Int(work_bits) % 20)).outcome()
  expect hurried == due or (hurried is :undecided and due is not :unreadable)
}

fn brief_lines(text: Str, limit: work.Limit = work.default_limit) -> List<Text> {
  write_up.lines_of(solve(text, limit), :brief)
}

test "prime is judged by the problem multiplied out" {
  expect solve("(x + 1)^2 - 2x = prime").outcome() == :right
  expect solve("x(x + 1) + x + 1 = prime").outcome() == :wrong
  expect solve("{each("0", "x - x", "x + 7 - x", "x^0")} = prime").outcome() == :unreadable
}

test "a letter is prime with either sign, and with no work" {
  expect solve("{each("x", "-x", "-θ")} = prime", limit: 0).outcome() == :right
}

test "prime is wrong once there's a split, even with a part left undecided" {
  expect brief_lines("2x^4 + 2 = prime", limit: 3000)[1..] == [
    "Factored: 2(x^4 + 1)",
    "  Undecided, and may split further: x^4 + 1",
    "Book:     prime",
    "Verdict:  wrong",
    "  It splits, into 2(x^4 + 1).",
  ]
}

test "prime stays undecided if only a minus sign was taken out" {
  expect brief_lines("-x^4 - 1 = Does  not factor.", limit: 3000)[1..] == [
    "Factored: -(x^4 + 1)",
    "  Undecided, and may split further: x^4 + 1",
    "Book:     Does  not factor.",
    "Verdict:  undecided",
    "  The work limit ran out on x^4 + 1.",
  ]
}

test "any other word is letters, and so is prime in a problem or in part of an answer" {
  word = each("primes", "not prime", "(prime)", "2 prime", "prime + 1", "p rime", "notfactorable")
  expect solve("{word} = {word}").outcome() == :right
  expect solve("x^2 + 1 = {word}").outcome() == :wrong
  expect brief_lines("prime") == ["Problem:  eimpr", "Factored: eimpr"]
  expect solve("x = {each("prime..", ".prime", "prime = x")}").outcome() == :unreadable
}
