import ./helpers { expression_of, factors_of, poly_of }
import ./product
import ./work

fn expanded(text: Str) -> Text { poly_of(text).text() }

fn complaint(text: Str) -> Text {
  _ = expression_of(text) catch e { return "{e.column}: {e.message}" }
  "none"
}

test "the usual ways of writing a polynomial are read" {
  expect expanded("3x^2-2(x+1)") == "3x^2 - 2x - 2"
  expect expanded("3·x²\u{a0}− 2[x + 1]") == "3x^2 - 2x - 2"
  expect expanded("3*x**2 + -2 × \{x + 1}") == "3x^2 - 2x - 2"
  expect expanded("x^\{10} - x¹⁰ + θ^(2)") == "θ^2"
  expect expanded("-x^2y^0 - -2^3") == "-x^2 + 8"
  expect expanded("(x + 1)2") == "2x + 2"
  expect expanded("(100000000000x)^2") == "10000000000000000000000x^2"
}

test "what can't be read is refused, with its column" {
  expect complaint("") == "1: expected a number, a letter or a bracket"
  expect complaint("x² + 1/2") == "7: didn't expect '/', since only whole numbers are allowed"
  expect complaint("x2") == "2: expected ^ or * between a letter and a number"
  expect complaint("1 000") == "3: expected an operator between two numbers"
  expect complaint("x^-1") == "3: expected an exponent that's a whole number, 0 or more"
  expect complaint("x^2^3") == "4: didn't expect '^'"
  expect complaint("x^99999999999999999999") == "23: the exponent is too large"
  expect complaint("(x + 1]") == "7: expected ')' and not ']'"
  expect complaint("--brif") == "2: didn't expect '-'"
  expect complaint("x\u{1b}") == "2: didn't expect the character U+001b"
  expect complaint("(".repeat(5000)).ends_with("the brackets are nested too deeply")
}

test "any text is either read or refused" (text: Text) { _ = complaint(text) }

test "factors are found inside brackets and powers, and put in order" {
  expect product.text(factors_of("((x^2 + 1)(x - 1))^2(y + 1)^0 x * 3")) == "3x(x - 1)^2(x^2 + 1)^2"
  expect product.text(factors_of("-(x + 1)")) == "-(x + 1)"
  expect product.text(factors_of("x(x + 1) + 1")) == "x^2 + x + 1"
  expect factors_of("(x^9999999999)^9999999999") fails work.OutOfWork {}
}
