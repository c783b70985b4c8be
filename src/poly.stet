// Polynomials in any letters, with whole-number coefficients of any size.
part proofs/poly

import big { Integer }
import ./monomial { Monomial }
import ./numbers { whole }
import ./points { Point }
import ./work { Budget }

pub data Term { coefficient: Integer, letters: Monomial }

// There's one way to write each polynomial, so `==` compares them.
pub type Poly { pub readonly terms: List<Term> }
  claim are_standard(@terms)

// The terms are in order, with like terms combined and none that's 0.
pub spec fn are_standard(terms: [Term]) -> Bool {
  (every term in terms { term.coefficient.value() != 0 }) and every j in 0..terms.size {
    every i in 0..j { terms[i].letters.is_before(terms[j].letters) }
  }
}

pub spec fn Term.value(self, point: Point) -> Int { @coefficient.value() * @letters.value(point) }

pub spec fn terms_value(terms: [Term], point: Point) -> Int { terms.sum(term => term.value(point)) }

// What the polynomial comes to when its letters have the numbers in `point`.
pub spec fn Poly.value(self, point: Point) -> Int { terms_value(@terms, point) }

pub spec fn Term.is_product_of(self, a: Term, b: Term) -> Bool {
  @coefficient.value() == a.coefficient.value() * b.coefficient.value()
    and @letters.is_product_of(a.letters, b.letters)
}

// The highest degree of a term.
pub spec fn Poly.top_degree(self) -> Int {
  claim result >= 0, every term in @terms { monomial.degree(term.letters.powers) <= result }

  if @terms.size == 0 { 0 } else { monomial.degree(@terms[0].letters.powers) }
}

pub spec fn has_only(terms: [Term], letter: Char) -> Bool {
  every term in terms {
    every power in term.letters.powers { power.letter == letter }
  }
}

pub spec fn Poly.is_in_one_letter(self) -> Bool {
  any letter: Char { has_only(@terms, letter) }
}

pub spec fn coefficient_at(terms: [Term], degree: Int) -> Int {
  terms.sum(term => if monomial.degree(term.letters.powers) == degree {
    term.coefficient.value()
  } else {
    0
  })
}

// For a polynomial in one letter, its coefficients, where item i goes with x^i.
pub spec fn Poly.as_list(self) -> [Int] {
  opaque

  claim result.size == @top_degree() + 1
  claim every i in 0..result.size { result[i] == coefficient_at(@terms, i) }

  range_list(0, @top_degree() + 1).map(degree => coefficient_at(@terms, degree))
}

// 1 and -1 go into everything, so they don't count as parts of a split.
pub spec fn Poly.is_unit(self) -> Bool {
  @terms is [term] and term.letters.powers.size == 0 and term.coefficient.value() is 1 | -1
}

pub fn Term.mul(self, other: Term) -> Term {
  claim every point: Point { result.value(point) == @value(point) * other.value(point) }
  claim result.is_product_of(self, other)

  Term { coefficient: @coefficient.mul(other.coefficient), letters: @letters.mul(other.letters) }
}

// Returns none unless `divisor` goes into this term.
pub fn Term.div(self, divisor: Term) -> Term? {
  claim if result is some(quotient) { @is_product_of(quotient, divisor) }

  letters = try @letters.div(divisor.letters)
  Term { coefficient: try numbers.exact_quotient(@coefficient, divisor.coefficient), letters }
}

pub fn Term.scaled(self, by: Integer) -> Term { Term { ..self, coefficient: @coefficient.mul(by) } }

pub fn Term.abs(self) -> Term { Term { ..self, coefficient: @coefficient.abs() } }

// Returns the positive term whose `k`th power is this one, if there is one.
pub fn Term.root(self, k: Size, edit budget: Budget) -> Term? {
  letters = try @letters.root(k)
  Term { coefficient: try numbers.exact_root(@coefficient, k, edit budget), letters }
}

pub fn Term.poly(take self) -> Poly {
  claim every point: Point { result.value(point) == (old self).value(point) }

  Poly { terms: if @coefficient.is_zero() { [] } else { [self] } }
}

pub fn Poly.zero() -> Poly { Poly { terms: [] } }

pub fn Poly.constant(take n: Integer) -> Poly {
  claim every point: Point { result.value(point) == (old n).value() }

  Term { coefficient: n, letters: Monomial.one() }.poly()
}

pub fn Poly.one() -> Poly {
  claim every point: Point { result.value(point) == 1 }

  Poly.constant(whole(1))
}

pub fn Poly.letter(letter: Char) -> Poly {
  claim every point: Point { result.value(point) == point.number(letter) }

  Term { coefficient: whole(1), letters: Monomial.of(letter) }.poly()
}

// The terms may be in any order, and may be alike.
pub fn Poly.sum_of(terms: [Term]) -> Poly {
  claim every point: Point { result.value(point) == terms_value(terms, point) }

  if terms.is_empty() { return Poly.zero() }
  if terms is [term] { return (copy term).poly() }
  Poly.sum_of(terms[..terms.size / 2]).add(Poly.sum_of(terms[terms.size / 2..]))
}

pub fn Poly.is_zero(self) -> Bool { @terms.is_empty() }

pub fn Poly.is_one(self) -> Bool { self == Poly.one() }

pub fn Poly.is_one_or_minus_one(self) -> Bool {
  claim result == @is_unit()

  @terms is [term] and term.letters.is_one() and numbers.is_one(term.coefficient.abs())
}

pub fn Poly.starts_negative(self) -> Bool { @terms.first()?.coefficient.negative else false }

pub fn Poly.coefficients(self) -> List<Integer> { @terms.map(term => term.coefficient) }

// The letters that it uses, in alphabetical order.
pub fn Poly.letters(self) -> List<Char> {
  claim if result is [letter] { has_only(@terms, letter) }

  var letters = List<Char>()
  for at, term in @terms {
    invariant every done in @terms[..at] {
      every power in done.letters.powers { letters.has(power.letter) }
    }

    for power in term.letters.powers { letters.push_unique(power.letter) }
  }

  letters.sorted()
}

// For a polynomial in one letter, the coefficient of that power of it.
pub fn Poly.coefficient(self, degree: Size) -> Integer {
  claim if @is_in_one_letter() { result.value() == coefficient_at(@terms, degree) }

  proof if @is_in_one_letter() { each_degree_has_one_term(self) }
  @terms.first_where(term => term.letters.degree() == degree)?.coefficient else whole(0)
}

// The highest degree of a term. It's 0 for any number, even 0.
pub fn Poly.degree(self) -> Size {
  claim result == @top_degree()

  @terms.first()?.letters.degree() else 0
}

pub fn Poly.degree_in(self, letter: Char) -> Size {
  claim every term in @terms { monomial.exponent(term.letters.powers, letter) <= result }
  claim result == 0
    or any term in @terms { monomial.exponent(term.letters.powers, letter) == result }

  @terms.map(term => term.letters.exponent_of(letter)).max() else 0
}

// The length of the largest coefficient, in machine words.
pub fn Poly.words(self) -> Size {
  @terms.map(term => numbers.words(term.coefficient)).max() else 0
}

// The order in which factors are written: numbers, then letters, then sums by rising degree.
// Returns -1 if this one comes first, 1 if `other` does, and 0 if they're equal.
pub fn Poly.compare(self, other: Poly) -> Int {
  mine = (@terms.size > 1, @degree(), @terms.size)
  theirs = (other.terms.size > 1, other.degree(), other.terms.size)
  if mine != theirs {
    return if mine < theirs { -1 } else { 1 }
  }

  for at, a in @terms {
    b = other.terms[at]
    if a.letters != b.letters { return a.letters.compare(b.letters) }
    if a.coefficient != b.coefficient { return a.coefficient.compare(b.coefficient) }
  }

  0
}

pub fn Poly.neg(self) -> Poly {
  claim every point: Point { result.value(point) == -@value(point) }

  var terms = List<Term>()
  for at, term in @terms {
    invariant every point: Point {
      terms_value(terms, point) == -terms_value(@terms[..at], point)
    }

    invariant terms.size == at and every i in 0..at {
      terms[i].letters == @terms[i].letters and terms[i].coefficient.value() != 0
    }

    terms.push(Term { ..term, coefficient: term.coefficient.neg() })
  }

  Poly { terms }
}

pub spec fn has_letters(terms: [Term], letters: Monomial) -> Bool {
  any term in terms { term.letters == letters }
}

pub spec fn precedes(letters: Monomial, terms: [Term]) -> Bool {
  every term in terms { letters.is_before(term.letters) }
}

pub fn Poly.add(self, other: Poly) -> Poly {
  claim every point: Point { result.value(point) == @value(point) + other.value(point) }
  claim every term in result.terms {
    has_letters(@terms, term.letters) or has_letters(other.terms, term.letters)
  }

  claim if @terms is [a, ..]
      and other.terms is [b, ..]
      and a.letters == b.letters
      and a.coefficient.value() == -b.coefficient.value() {
    precedes(a.letters, result.terms)
  }

  var terms = List<Term>(), i: Size = 0, j: Size = 0
  while i < @terms.size and j < other.terms.size {
    invariant every point: Point {
      terms_value(terms, point)
        == terms_value(@terms[..i], point) + terms_value(other.terms[..j], point)
    }

    invariant every term in terms {
      precedes(term.letters, @terms[i..]) and precedes(term.letters, other.terms[j..])
    }

    invariant if @terms is [x, ..]
        and other.terms is [y, ..]
        and x.letters == y.letters
        and x.coefficient.value() == -y.coefficient.value() {
      (i == 0) == (j == 0) and precedes(x.letters, terms)
    }

    a = @terms[i]
    b = other.terms[j]
    proof { precedes_the_rest(a.letters, other.terms[j..]) }

    if a.letters == b.letters {
      coefficient = a.coefficient.add(b.coefficient)
      if not coefficient.is_zero() { terms.push(Term { coefficient, letters: a.letters }) }
      i += 1
      j += 1
    } else if a.letters.compare(b.letters) < 0 {
      terms.push(a)
      i += 1
    } else {
      terms.push(b)
      j += 1
    }
  }

  terms.extend(@terms[i..])
  terms.extend(other.terms[j..])
  Poly { terms }
}

pub fn Poly.sub(self, other: Poly) -> Poly {
  claim every point: Point { result.value(point) == @value(point) - other.value(point) }

  @add(other.neg())
}

pub fn Poly.mul(self, other: Poly, edit budget: Budget) -> Poly {
  claim if succeeds {
    every point: Point { result.value(point) == @value(point) * other.value(point) }
  }

  // Paying for the degree keeps every exponent within the work limit, so none can overflow.
  budget.spend(@degree() + other.degree())
  if @terms.size <= other.terms.size { return other.times_terms(@terms, edit budget) }
  @times_terms(other.terms, edit budget)
}

// Splits `terms` in half, so that the lists that are added up are of like lengths.
fn Poly.times_terms(self, terms: [Term], edit budget: Budget) -> Poly {
  proved require every term in terms { term.coefficient.value() != 0 }
  claim if succeeds {
    every point: Point {
      result.value(point) == @value(point) * terms_value(terms, point)
    }
  }

  if terms.is_empty() { return Poly.zero() }
  if terms is [term] { return @times_term(term, edit budget) }

  half = terms.size / 2
  first = @times_terms(terms[..half], edit budget)
  second = @times_terms(terms[half..], edit budget)
  first.pay_to_copy(edit budget)
  second.pay_to_copy(edit budget)
  first.add(second)
}

fn Poly.times_term(self, factor: Term, edit budget: Budget) -> Poly {
  proved require factor.coefficient.value() != 0
  claim if succeeds { are_multiples(result.terms, @terms, factor) }
  claim if succeeds {
    every point: Point { result.value(point) == @value(point) * factor.value(point) }
  }

  steps = numbers.product_steps(@words(), numbers.words(factor.coefficient))
  budget.spend(@terms.size, @term_steps() + letter_steps * factor.letters.powers.size + steps)
  var terms = List<Term>()
  for at, term in @terms {
    invariant every point: Point {
      terms_value(terms, point) == terms_value(@terms[..at], point) * factor.value(point)
    }

    terms.push(term.mul(factor))
  }

  proof multiples_are_standard(terms, @terms, factor)
  Poly { terms }
}

// Each of the `multiples` is `factor` times the term in the same place.
pub spec fn are_multiples(multiples: [Term], terms: [Term], factor: Term) -> Bool {
  multiples.size == terms.size
    and every at, term in terms { multiples[at].is_product_of(term, factor) }
}

const letter_steps = 8

// The most steps that it takes to copy or compare one of the terms.
fn Poly.term_steps(self) -> Size {
  letters = @terms.map(term => term.letters.powers.size).max() else 0
  30 + letter_steps * letters + @words()
}

pub fn Poly.pay_to_copy(self, edit budget: Budget) { budget.spend(@terms.size, @term_steps()) }

pub fn Poly.pow(self, n: Size, edit budget: Budget) -> Poly {
  claim if succeeds {
    every point: Point { result.value(point) == @value(point).power(n) }
  }

  if n == 0 { return Poly.one() }
  if n == 1 { return copy self }

  root = @pow(n / 2, edit budget)
  square = root.mul(root, edit budget)
  prove every point: Point { square.value(point) == @value(point).power(n / 2 + n / 2) } by {
    power_of_sum(@value(point), n / 2, n / 2)
  }

  if n % 2 == 0 { square } else { square.mul(self, edit budget) }
}

// Long division. Returns none unless the quotient has whole coefficients, with nothing left over.
pub fn Poly.div(self, divisor: Poly, edit budget: Budget) -> Poly? {
  require not @is_zero(), not divisor.is_zero()

  // The last terms rule out most divisors, which could otherwise take many rounds to fail.
  @pay_to_copy(edit budget)
  _ = try @terms[@terms.size - 1].div(divisor.terms[divisor.terms.size - 1])

  var remainder = copy self, terms = List<Term>()
  spec var tops: [Term] = []  // the first terms of the remainders so far
  while remainder.terms.first() is some(first) {
    // Each is the divisor's first term times a term of the quotient, which so keeps their order.
    invariant are_multiples(tops, terms, divisor.terms[0])
    invariant are_standard(tops)
    invariant every top in tops { precedes(top.letters, remainder.terms) }

    term = try first.div(divisor.terms[0])
    spec tops = tops + [first]
    spec gone = first.letters
    taken = divisor.times_term(term.scaled(whole(-1)), edit budget)
    proof monomial.products_agree(
      taken.terms[0].letters,
      first.letters,
      term.letters,
      divisor.terms[0].letters,
    )
    remainder = remainder.add(taken)
    prove precedes(gone, remainder.terms)
    prove every top in tops { precedes(top.letters, remainder.terms) } by {
      precedes_in_turn(top.letters, gone, remainder.terms)
    }

    remainder.pay_to_copy(edit budget)
    terms.push(term)
  }

  proof multiples_are_standard(tops, terms, divisor.terms[0])
  Poly { terms }
}

// Divides as often as it can, and returns how often that was.
pub fn Poly.divide_out(edit self, divisor: Poly, edit budget: Budget) -> Size {
  require divisor.degree() > 0

  var times: Size = 0
  while @div(divisor, edit budget) is some(quotient) {
    self = quotient
    times += 1
  }

  times
}

pub spec fn is_lowest_exponent(common: Monomial, letter: Char, terms: [Term]) -> Bool {
  any term in terms {
    monomial.exponent(term.letters.powers, letter) == monomial.exponent(common.powers, letter)
  }
}

// Returns the largest term that goes into all the terms, with the sign of the first, and what's
// left when it's taken out.
pub fn Poly.take_out_common_term(self, edit budget: Budget) -> (Term, Poly) {
  require not @is_zero()
  claim if succeeds {
    result.0.coefficient.value() != 0 and every point: Point {
      result.0.value(point) * result.1.value(point) == @value(point)
    }
  }

  claim if succeeds {
    every letter: Char { is_lowest_exponent(result.0.letters, letter, @terms) }
  }

  @pay_to_copy(edit budget)
  number = numbers.gcd(@coefficients(), edit budget)
  var letters = @terms[0].letters
  for term in @terms {
    invariant every letter: Char { is_lowest_exponent(letters, letter, @terms) }

    letters = letters.gcd(term.letters)
  }

  common = Term { coefficient: if @starts_negative() { number.neg() } else { number }, letters }
  budget.spend(@terms.size, numbers.product_steps(@words(), numbers.words(number)))
  terms = @terms.map(term => term.div(common) else panic("a gcd divides"))
  proof multiples_are_standard(@terms, terms, common)
  prove every point: Point {
    common.value(point) * terms_value(terms, point) == @value(point)
  } by {
    value_of_multiples(@terms, terms, common, point)
  }

  (common, Poly { terms })
}

pub fn Term.text(self) -> Text {
  if @letters.is_one() { return "{@coefficient}" }
  match @coefficient.to_int() {
    some(1) => @letters.text()
    some(-1) => "-{@letters.text()}"
    else => "{@coefficient}{@letters.text()}"
  }
}

pub fn Poly.text(self) -> Text { sum_text(@terms.map(term => term.text())) }

// Joins the parts of a sum, writing "a - b" for "a" and "-b".
pub fn sum_text(parts: [Text]) -> Text {
  var text: Text = parts.first() else return "0"
  for part in parts[1..] {
    text.add(if part.strip_prefix("-") is some(rest) { " - {rest}" } else { " + {part}" })
  }

  text
}
