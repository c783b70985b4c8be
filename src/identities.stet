// The familiar identities, and trinomials. Each function takes a piece with no common factor.
import ./moves { Move }
import ./numbers { whole }
import ./poly { Poly, Term }
import ./product { Factor }
import ./work { Budget }

pub fn find(piece: Poly, edit budget: Budget) -> Move? {
  two_powers(piece, edit budget)
    else power_of_binomial(piece, edit budget)
    else square_of_trinomial(piece, edit budget)
    else split_middle_term(piece, edit budget)
    else complete_the_square(piece, edit budget)
}

// A^n - B^n for any n, and A^n + B^n for an odd n.
fn two_powers(piece: Poly, edit budget: Budget) -> Move? {
  [first, last] = piece.terms else return none
  for n in 2..=first.letters.powers[0].exponent {
    budget.spend(10)
    is_sum = not last.coefficient.negative
    if is_sum and n % 2 == 0 { continue }

    a = first.root(n, edit budget) else continue
    b = last.abs().root(n, edit budget) else continue
    (kind, sign) = if is_sum { ("Sum", "+") } else { ("Difference", "-") }
    (title, expanded) = match n {
      2 => ("squares", "A + B")
      3 => ("cubes", if is_sum { "A^2 - AB + B^2" } else { "A^2 + AB + B^2" })
      else =>
        ("like powers", "A^{n - 1} {if is_sum { "-" } else { "+" }} A^{n - 2}B + ... + B^{n - 1}")
    }

    identity = "A^{n} {sign} B^{n} = (A {sign} B)({expanded})"
    short = if is_sum { a.poly().add(b.poly()) } else { a.poly().sub(b.poly()) }
    long = piece.div(short, edit budget) else panic("the identity holds")
    return Move {
      title: "{kind} of {title}",
      working: ["{identity}, with A = {a.text()} and B = {b.text()}"],
      parts: moves.parts([short, long]),
    }
  }

  none
}

// (A + B)^n or (A - B)^n, which has n + 1 terms.
fn power_of_binomial(piece: Poly, edit budget: Budget) -> Move? {
  if piece.terms.size < 3 { return none }
  n = piece.terms.size - 1
  a = try piece.terms[0].root(n, edit budget)
  b = try piece.terms[n].abs().root(n, edit budget)
  is_sum = not piece.terms[1].coefficient.negative
  base = if is_sum { a.poly().add(b.poly()) } else { a.poly().sub(b.poly()) }
  if base.pow(n, edit budget) != piece { return none }

  sign = if is_sum { "+" } else { "-" }
  (title, expanded) = match n {
    2 => ("Perfect square", "A^2 {sign} 2AB + B^2")
    3 => ("Perfect cube", "A^3 {sign} 3A^2B + 3AB^2 {sign} B^3")
    else => ("Binomial theorem", "A^{n} {sign} {n}A^{n - 1}B + ...")
  }

  Move {
    title,
    working: ["{expanded} = (A {sign} B)^{n}, with A = {a.text()} and B = {b.text()}"],
    parts: [Factor { base, power: n }],
  }
}

// (A + B + C)^2, which starts with A^2 + 2AB and ends with C^2.
fn square_of_trinomial(piece: Poly, edit budget: Budget) -> Move? {
  if not 4 <= piece.terms.size <= 6 { return none }
  a = try piece.terms[0].root(2, edit budget)
  b = try piece.terms[1].div(a.scaled(whole(2)))
  last = try piece.terms[piece.terms.size - 1].root(2, edit budget)
  for c in [last, last.scaled(whole(-1))] {
    base = Poly.sum_of([copy a, copy b, c])
    if base.pow(2, edit budget) != piece { continue }

    identity = "A^2 + B^2 + C^2 + 2AB + 2AC + 2BC = (A + B + C)^2"
    return Move {
      title: "Perfect square",
      working: ["{identity}, with A = {a.text()}, B = {b.text()} and C = {c.text()}"],
      parts: [Factor { base, power: 2 }],
    }
  }

  none
}

// aU^2 + bUV + cV^2, by finding two numbers that multiply to ac and add up to b.
fn split_middle_term(piece: Poly, edit budget: Budget) -> Move? {
  [first, middle, last] = piece.terms else return none
  if first.letters.mul(last.letters) != middle.letters.mul(middle.letters) { return none }

  budget.spend(2, numbers.product_steps(piece.words(), piece.words()))
  (a, b, c) = (first.coefficient, middle.coefficient, last.coefficient)
  gap = try numbers.exact_root(numbers.discriminant(a, b, c), 2, edit budget)
  m = Term { ..middle, coefficient: b.add(gap).shr(1) }
  n = Term { ..middle, coefficient: b.sub(gap).shr(1) }
  (left, shared) = Poly.sum_of([first, m]).take_out_common_term(edit budget)
  (right, _) = Poly.sum_of([n, last]).take_out_common_term(edit budget)
  grouped = [left, right].map(common => product.multiple_text(common, "({shared.text()})"))
  Move {
    title: "Split the middle term",
    working: [
      "{m.coefficient} and {n.coefficient} multiply to {a.mul(c)} and add up to {b}.",
      "{poly.sum_text([first, m, n, last].map(term => term.text()))} = {poly.sum_text(grouped)}",
    ],
    parts: moves.parts([shared, Poly.sum_of([left, right])]),
  }
}

// Adds a square and takes it away again, as in x^4 + 4 = (x^2 + 2)^2 - (2x)^2.
fn complete_the_square(piece: Poly, edit budget: Budget) -> Move? {
  if not 2 <= piece.terms.size <= 3 { return none }
  first = try piece.terms[0].root(2, edit budget)
  last = try piece.terms[piece.terms.size - 1].root(2, edit budget)
  for a in [first.poly().add(last.poly()), first.poly().sub(last.poly())] {
    [missing] = a.pow(2, edit budget).sub(piece).terms else continue
    b = missing.root(2, edit budget) else continue
    return difference_of_squares(
      "Complete the square, by adding and subtracting {missing.text()}",
      a,
      b.poly(),
    )
  }

  none
}

pub fn difference_of_squares(title: Str, a: Poly, b: Poly) -> Move {
  Move {
    title,
    working: ["That gives ({a.text()})^2 - ({b.text()})^2, a difference of squares."],
    parts: moves.parts([a.sub(b), a.add(b)]),
  }
}
