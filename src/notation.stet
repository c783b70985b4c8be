// Reads a polynomial as a textbook prints it, such as 3x^2 - 2(x + 1) or 3x² − 2[x + 1].
import big { Integer }
import scan { Scanner }
import system
import unicode
import ./numbers { whole }
import ./points { Point }

pub type Expression =
  | number(Integer)
  | letter(Char)
  | sum(List<Expression>)
  | product(List<Expression>)
  | power(Expression, Size)

// What the expression comes to, just as it's written, when its letters have the numbers in `point`.
pub spec fn Expression.value(self, point: Point) -> Int {
  match self {
    :number(n) => n.value()
    :letter(letter) => point.number(letter)
    :sum(terms) => terms.sum(term => term.value(point))
    :product(parts) => product_value(parts, parts.size, point)
    :power(base, exponent) => base.value(point).power(exponent)
  }
}

// The product of the first `count` parts.
pub spec fn product_value(parts: [Expression], count: Int, point: Point) -> Int {
  if not 0 < count <= parts.size { return 1 }
  product_value(parts, count - 1, point) * parts[count - 1].value(point)
}

// The numbers, letters and sums that it multiplies together, as they're written. A power of 0 hides
// what's under it.
pub spec fn Expression.factors(self) -> [Expression] {
  match self {
    :product(parts) => parts.flat_map(part => part.factors())
    :power(base, exponent) => if exponent == 0 { [] } else { base.factors() }
    :number(_) | :letter(_) | :sum(_) => [self]
  }
}

// They have the same value and the same written factors, in any order and any brackets.
pub spec fn Expression.is_rearrangement_of(self, other: Expression) -> Bool {
  is_permutation(@factors(), other.factors())
    and every point: Point { @value(point) == other.value(point) }
}

// Swapping two neighbors is a rearrangement, and any order can be reached by such swaps.
pub proof fn swapping_rearranges(parts: List<Expression>, swapped: List<Expression>, at: Int) {
  require 0 < at < parts.size
  require identical(swapped[..], parts[..at - 1] + [parts[at], parts[at - 1]] + parts[at + 1..])
  claim Expression.product(parts).is_rearrangement_of(:product(swapped))

  prove every point: Point {
    product_value(parts, parts.size, point) == product_value(swapped, parts.size, point)
  } by {
    prove every count in 0..at {
      product_value(parts, count, point) == product_value(swapped, count, point)
    }

    prove every count in at + 1..parts.size + 1 {
      product_value(parts, count, point) == product_value(swapped, count, point)
    }
  }

  prove identical(parts[..], parts[..at - 1] + [parts[at - 1], parts[at]] + parts[at + 1..])
}

// `column` counts characters from 1.
pub data Unreadable { column: Int, message: Text }

const digits = ascii_set("0123456789")
const raised_digits: List<Char> = "⁰¹²³⁴⁵⁶⁷⁸⁹".char_list()

// Each sign is spelled only here, so that a book's lines are cut by the same signs that are read.
const plus_signs: [Str] = ["+"]
const minus_signs: [Str] = ["-", "−", "–"]
const times_signs: [Str] = ["*", "·", "⋅", "×"]
const power_signs: [Str] = ["^", "**"]
const brackets: List<(Text, Text)> = [("(", ")"), ("[", "]"), ("\{", "}")]

const operators: List<Char> =
  (plus_signs + minus_signs + times_signs + power_signs).join("").char_list()

const openers: List<Char> = brackets.flat_map(((opener, _)) => opener.char_list())
const closers: List<Char> = brackets.flat_map(((_, closer)) => closer.char_list())

// Reads one expression, and stops at the first thing that can't continue it.
pub fn read_expression(edit input: Scanner) -> Expression {
  read_sum(edit input) catch TooDeep {} {
    fail mistake_at(input, "the brackets are nested too deeply")
  }
}

// The first thing that keeps the whole text from being one expression.
pub fn first_mistake(text: Str) -> Unreadable? {
  var input = scan.new(text)
  _ = read_expression(edit input) catch mistake { return mistake }
  expect_end(edit input) catch mistake { return mistake }
  none
}

const prime_phrases: List<Text> = [
  "prime", "irreducible", "not factorable", "cannot be factored", "does not factor",
]

// If all that's left is a way of saying "prime", reads it, and returns the column where it starts.
pub fn eat_prime(edit input: Scanner) -> Int? {
  words = unicode.words(unicode.trim(input.rest).trim_suffix("."))
  if not prime_phrases.has(words.join(" ").lower_ascii()) { return none }

  skip_spaces(edit input)
  start = column(input)
  _ = input.eat_chars_while(_ => true)
  start
}

pub fn expect_end(edit input: Scanner) {
  skip_spaces(edit input)
  next = input.peek() else return
  fail mistake_at(input, "didn't expect {described(next)}")
}

fn column(input: Scanner) -> Int { input.text_since(0).char_count() + 1 }

fn mistake_at(input: Scanner, message: Str) -> Unreadable {
  Unreadable { column: column(input), message }
}

fn described(c: Char) -> Text {
  if c is '/' | '.' { return "'{c}', since only whole numbers are allowed" }
  if c == ':' { return "':', since an answer comes after '='" }
  if c.is_unsafe_to_print() { "the character U+{Int(c).hex(4)}" } else { "'{c}'" }
}

// Typeset text has no-break and thin spaces too.
fn skip_spaces(edit input: Scanner) { _ = input.eat_chars_while(c => c.is_space()) }

pub fn with_plain_spaces(text: Str) -> Text {
  var plain = ""
  for c in text.chars {
    plain.push_char(if c.is_space() { ' ' } else { c })
  }

  plain
}

pub fn eat(edit input: Scanner, spellings: [Str]) -> Bool {
  skip_spaces(edit input)
  for spelling in spellings {
    if input.eat(spelling) { return true }
  }

  false
}

fn negated(take expression: Expression) -> Expression { :product([:number(whole(-1)), expression]) }

fn read_sum(edit input: Scanner) -> Expression {
  max_depth 500

  var terms: List<Expression> = [read_product(edit input)]
  loop {
    if eat(edit input, plus_signs) {
      terms.push(read_product(edit input))
    } else if eat(edit input, minus_signs) {
      terms.push(negated(read_product(edit input)))
    } else {
      return if terms.size == 1 { terms.remove(0) } else { :sum(terms) }
    }
  }
}

fn read_product(edit input: Scanner) -> Expression {
  var factors: List<Expression> = [read_signed(edit input)]
  loop {
    if eat(edit input, times_signs) {
      factors.push(read_signed(edit input))
    } else if input.peek() is some(next)
        and (is_letter(next) or next is '0'..='9' or is_opener(next)) {
      factors.push(read_power(edit input))
    } else {
      return :product(factors)
    }
  }
}

fn read_signed(edit input: Scanner) -> Expression {
  if eat(edit input, minus_signs) { return negated(read_power(edit input)) }
  _ = eat(edit input, plus_signs)
  read_power(edit input)
}

fn read_power(edit input: Scanner) -> Expression {
  base = read_atom(edit input)
  if eat(edit input, power_signs) { return :power(base, read_exponent(edit input)) }

  raised = input.eat_chars_while(c => raised_digits.has(c))
  if raised.is_empty() { return base }

  lowered = raised.char_list().filter_map(c => raised_digits.find(c)).map(digit => "{digit}")
  :power(base, to_exponent(lowered.join(""), input))
}

fn read_exponent(edit input: Scanner) -> Size {
  closer = eat_opener(edit input)
  written = input.eat_word(digits)
  if written.is_empty() {
    fail mistake_at(input, "expected an exponent that's a whole number, 0 or more")
  }

  exponent = to_exponent(written, input)
  if closer is some(bracket) { expect_closer(edit input, bracket) }
  exponent
}

fn to_exponent(written: Str, input: Scanner) -> Size {
  if written.to_int() is some(n) and Size.of(n) is some(exponent) { return exponent }
  fail mistake_at(input, "the exponent is too large")
}

fn is_letter(c: Char) -> Bool { c is 'a'..='z' | 'A'..='Z' | 'α'..='ω' }

pub fn is_operator(c: Char) -> Bool { operators.has(c) }

pub fn is_raised_digit(c: Char) -> Bool { raised_digits.has(c) }

pub fn is_opener(c: Char) -> Bool { openers.has(c) }

pub fn is_bracket(c: Char) -> Bool { is_opener(c) or closers.has(c) }

fn is_at_digit(input: Scanner) -> Bool { input.peek() is some('0'..='9') }

fn read_atom(edit input: Scanner) -> Expression {
  if eat_opener(edit input) is some(closer) {
    inside = read_sum(edit input)
    expect_closer(edit input, closer)
    return inside
  }

  if Integer.parse_decimal(input.eat_while(digits), system.no_limit) is some(number) {
    // "1 000" could be a thousand or a product, so it isn't guessed at.
    skip_spaces(edit input)
    if is_at_digit(input) {
      fail mistake_at(input, "expected an operator between two numbers")
    }

    return :number(number)
  }

  next = input.peek() else fail mistake_at(input, "expected a number, a letter or a bracket")
  if not is_letter(next) { fail mistake_at(input, "didn't expect {described(next)}") }

  // "x2" is more likely to be a lost exponent or a subscript than a product.
  _ = input.next()
  if is_at_digit(input) {
    fail mistake_at(input, "expected ^ or * between a letter and a number")
  }

  :letter(next)
}

// Returns the bracket that has to close it.
fn eat_opener(edit input: Scanner) -> Text? {
  for (opener, closer) in brackets {
    if eat(edit input, [opener]) { return closer }
  }

  none
}

fn expect_closer(edit input: Scanner, closer: Str) {
  if eat(edit input, [closer]) { return }

  next = input.peek() else fail mistake_at(input, "expected '{closer}'")
  fail mistake_at(input, "expected '{closer}' and not {described(next)}")
}
