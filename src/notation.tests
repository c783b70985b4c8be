import ./helpers { expression_of, factors_of, poly_of }
import ./product
import ./work

fn expanded(text: Str) -> Text { poly_of(text).text() }

fn complaint(text: Str) -> Text {
  _ = expression_of(text) catch e { return "{e.column}: {e.message}" }
  "none"
}

test "the usual ways of writing a polynomial are read" {
  expect expanded("3x^2-2(x+1)") == "3x^2 - 2x - 2"
  expect expanded("3·x²\u{a0}− 2[x + 1]") == "3x^2 - 2x - 2"
  expect expanded("3*x**2 + -2 × \{x + 1}") == "3x^2 - 2x - 2"
  expect expanded("x^\{10} - x¹⁰ + θ^(2)") == "θ^2"
  expect expanded("-x^2y^0 - -2^3") == "-x^2 + 8"
  expect expanded("(x + 1)2") == "2x + 2"
  expect expanded("(100000000000x)^2") == "10000000000000000000000x^2"
}

test "what can't be read is refused, with its column" {
  expect complaint("") == "1: expected a number, a letter or a bracket"
  expect complaint("x² + 1/2") == "7: didn't expect '/', since only whole numbers are allowed"
  expect complaint("x2") == "2: expected ^ or * between a letter and a number"
  expect complaint("1 000") == "3: expected an operator between two numbers"
  expect complaint("x^-1") == "3: expected an exponent that's a whole number, 0 or more"
  expect complaint("x^2^3") == "4: didn't expect '^'"
  expect complaint("x^99999999999999999999") == "23: the exponent is too large"
  expect complaint("(x + 1]") == "7: expected ')' and not ']'"
  expect complaint("--brif") == "2: didn't expect '-'"
  expect complaint("x\u{1b}") == "2: didn't expect the character U+001b"
  expect complaint("(".repeat(5000)).ends_with("the brackets are nested too deeply")
}

test "the operators and the brackets are just those that are read" {
  chars = List.filled_by(0x3000, code => code).filter_map(code => Char.of(u32(code)))
  expect chars.filter(c => is_operator(c)) == "*+-^·×–−⋅".char_list()
  expect chars.filter(c => is_opener(c)) == "([\{".char_list()
  expect chars.filter(c => is_bracket(c)) == "()[]\{}".char_list()
  expect complaint("x{each(operators)}2") == "none"
}

test "any text is either read or refused" (text: Text) { _ = complaint(text) }

test "factors are found inside brackets and powers, and put in order" {
  expect product.text(factors_of("((x^2 + 1)(x - 1))^2(y + 1)^0 x * 3")) == "3x(x - 1)^2(x^2 + 1)^2"
  expect product.text(factors_of("-(x + 1)")) == "-(x + 1)"
  expect product.text(factors_of("x(x + 1) + 1")) == "x^2 + x + 1"
  expect factors_of("(x^9999999999)^9999999999") fails work.OutOfWork {}
}

// A step of a calculator that works on a stack, and writes down what it does as a book would.
type Key = number(u8) | x | y | add | subtract | multiply | negate | raise(Small)
type Small = Int where 0 <= it <= 2
type Spelling = plain | spaced | typeset

// How tightly it's bound: 0 for a sum or a minus sign, 1 for a product, 2 for a power, 3 for an
// atom.
data Entry { text: Text, binding: Int, value: Integer }

fn Entry.at_least(self, binding: Int, spelling: Spelling) -> Text {
  if @binding >= binding { return @text }
  match spelling {
    :plain => "({@text})"
    :spaced => "[ {@text} ]"
    :typeset => "\{{@text}}"
  }
}

fn joined(a: Entry, key: Key, b: Entry, spelling: Spelling) -> Entry {
  right = b.at_least(1, spelling)
  if key is :add {
    return Entry { text: "{a.text} + {right}", binding: 0, value: a.value.add(b.value) }
  }

  if key is :subtract {
    sign = if spelling is :typeset { "−" } else { "-" }
    return Entry { text: "{a.text}{sign}{right}", binding: 0, value: a.value.sub(b.value) }
  }

  sign = if spelling is :typeset {
    "·"
  } else if right[0].is_digit() {
    "*"
  } else if spelling is :spaced {
    " "
  } else {
    ""
  }

  Entry { text: "{a.at_least(1, spelling)}{sign}{right}", binding: 1, value: a.value.mul(b.value) }
}

fn raised(base: Entry, n: Small, spelling: Spelling) -> Entry {
  exponent: Text = match spelling {
    :plain => "^{n}"
    :spaced => " ** ({n})"
    :typeset => "{["⁰", "¹", "²"][n]}"
  }

  Entry { text: base.at_least(3, spelling) + exponent, binding: 2, value: base.value.pow(n) }
}

test "what's read has the value that a calculator gives" (
  keys: List<(Key, Spelling)>,
  x: i8,
  y: i8,
) {
  atom_x = Entry { text: "x", binding: 3, value: whole(x) }
  var stack = List<Entry>()
  for (key, spelling) in keys.first_items(8) {
    entry = match key {
      :number(n) => Entry { text: "{n}", binding: 3, value: whole(n) }
      :x => atom_x
      :y => Entry { text: "y", binding: 3, value: whole(y) }
      :raise(n) => raised(stack.pop() else atom_x, n, spelling)
      :negate => {
        top = stack.pop() else atom_x
        Entry { text: "-{top.at_least(1, spelling)}", binding: 0, value: top.value.neg() }
      }
      :add | :subtract | :multiply => {
        top = stack.pop() else atom_x
        joined(stack.pop() else atom_x, key, top, spelling)
      }
    }

    var total = whole(0)
    for term in poly_of(entry.text).terms {
      letters =
        whole(x).pow(term.letters.exponent_of('x')).mul(whole(y).pow(term.letters.exponent_of('y')))
      total = total.add(term.coefficient.mul(letters))
    }

    expect total == entry.value
    stack.push(entry)
  }
}
