// Zassenhaus's method: finds a piece's true factors among the products of its lifted ones.
//
// Say that f = gh, and call g times h's leading coefficient the *scaled* g. It starts as f does,
// and it's congruent to f's leading coefficient times some of the lifted factors. Once the modulus
// is over twice `coefficient_bound`, that product is the scaled g itself.
import big { Integer }
import ./dense
import ./lifting { Lift, Ring }
import ./modular { ModularFactorization }
import ./moves { Move }
import ./numbers { whole }
import ./poly { Poly }
import ./work { Budget }

// The square root of the sum of the squared coefficients, rounded up.
fn norm(f: [Integer], edit budget: Budget) -> Integer {
  budget.spend(f.size + 8, numbers.product_steps(dense.words(f), dense.words(f)))
  var sum = whole(0)
  for n in f { sum = sum.add(n.mul(n)) }
  sum.magnitude.sqrt().to_integer().add_int(1)
}

// Mignotte's bound: in a scaled factor of degree d, the coefficient of x^i is at most the binomial
// coefficient C(d, i) times the norm, and so at most 2^d times the norm.
pub fn coefficient_bound(f: [Integer], edit budget: Budget) -> Integer {
  norm(f, edit budget).shl(f.size - 1)
}

// `chosen` has the positions of the lifted factors that give `scaled`.
pub data Divisor { chosen: List<Size>, scaled: Poly, factor: Poly, quotient: Poly }

// Tries every choice of from `fewest` to half of the lifted factors. One of the two parts of any
// split takes no more than half. The piece has no common factor.
pub fn first_divisor(
  piece: Poly,
  letter: Char,
  lift: Lift,
  fewest: Size,
  edit budget: Budget,
) -> Divisor? {
  f = dense.of(piece, edit budget)
  ring = Ring { modulus: lift.modulus }
  screen = Screen.new(f, lift, edit budget)
  for count in fewest..=lift.factors.size / 2 {
    var chosen = List.filled_by(count, at => Size(at))
    loop {
      if screen.lets_through(chosen, edit budget) {
        picked = chosen.map(at => lift.factors[at])
        scaled = dense.to_poly(ring.product(screen.leading, picked, edit budget), letter)
        factor = scaled.take_out_common_term(edit budget).1
        if piece.div(factor, edit budget) is some(quotient) {
          return Divisor { chosen, scaled, factor, quotient }
        }
      }

      if not advance(edit chosen, lift.factors.size) { break }
    }
  }

  none
}

// Moves to the next rising list of positions below `size`, or returns false after the last.
fn advance(edit chosen: [Size], size: Size) -> Bool {
  for at in reverse 0..chosen.size {
    if chosen[at] + chosen.size - at == size { continue }

    next = chosen[at] + 1
    for later in at..chosen.size { chosen[later] = next + later - at }
    return true
  }

  false
}

// Two quick tests that every true factor passes, and that spare multiplying most choices out. Its
// second coefficient is at most the degree times the norm, and its last one divides `ends`.
type Screen {
  ring: Ring,
  leading: Integer,
  seconds: List<Integer>,  // each lifted factor's second coefficient, times `leading`
  lasts: List<Integer>,
  second_bound: Integer,
  ends: Integer,  // the piece's first coefficient times its last
}

fn Screen.new(f: [Integer], lift: Lift, edit budget: Budget) -> Screen {
  ring = Ring { modulus: lift.modulus }
  leading = f[f.size - 1]
  budget.spend(3 * lift.factors.size, ring.steps())
  Screen {
    ring,
    leading,
    seconds: lift.factors.map(g => ring.reduce(g[g.size - 2].mul(leading))),
    lasts: lift.factors.map(g => g[0]),
    second_bound: norm(f, edit budget).mul_int(f.size - 1),
    ends: leading.mul(f[0]),
  }
}

fn Screen.lets_through(self, chosen: [Size], edit budget: Budget) -> Bool {
  budget.spend(chosen.size + 4, 10 + numbers.words(@ring.modulus))
  var second = whole(0)
  for at in chosen { second = second.add(@seconds[at]) }
  if @ring.reduce(second).abs().compare(@second_bound) > 0 { return false }

  budget.spend(2 * chosen.size + 1, @ring.steps())
  var last = @leading
  for at in chosen { last = @ring.reduce(last.mul(@lasts[at])) }
  numbers.exact_quotient(@ends, last) is not none
}

// Takes out one divisor after another. Returns none if there isn't any.
pub fn split(
  piece: Poly,
  letter: Char,
  start: ModularFactorization,
  lifts: [Lift],
  edit budget: Budget,
) -> Move? {
  var lift = lifts[lifts.size - 1], rest = copy piece, fewest: Size = 1
  var found = List<Poly>(), lines = List<Text>()
  while first_divisor(rest, letter, lift, fewest, edit budget) is some(divisor) {
    lines.push(divisor.text(rest.terms[0].coefficient, lift, letter))
    for at in reverse divisor.chosen { _ = lift.factors.remove(at) }
    fewest = divisor.chosen.size
    found.push(divisor.factor)
    rest = divisor.quotient
  }

  if found.is_empty() { return none }
  Move {
    title: "Factor modulo {start.prime}, lift and recombine",
    working: lifting_lines(piece, start, lifts) + lines,
    parts: moves.parts(found + [rest]),
  }
}

fn Divisor.text(self, leading: Integer, lift: Lift, letter: Char) -> Text {
  picked = modular.scaled_product_text(leading, @chosen.map(at => lift.factors[at]), letter)
  if picked == @factor.text() { return "{picked} divides it exactly." }
  if @scaled == @factor {
    return "{picked} leaves {@factor.text()}, which divides it exactly."
  }

  "{picked} leaves {@scaled.text()}, a multiple of {@factor.text()}, which divides it exactly."
}

pub fn lifting_lines(piece: Poly, start: ModularFactorization, lifts: [Lift]) -> List<Text> {
  (leading, letter) = (piece.terms[0].coefficient, piece.letters()[0])
  ["{start.text(leading, letter)}."] + lifts[1..].map(lift => "{lift.text(leading, letter)}.")
}
