// The numbers in the evidence are there to be checked by hand, so each is pinned here.
import ./factoring
import ./helpers { poly_of }
import ./work { Budget }

fn explained(text: Str) -> List<Text> {
  var budget = Budget()
  [proved] = factoring.factor(poly_of(text), edit budget).proofs() else panic("it has one piece")
  explain(proved.piece, proved.reason)
}

test "a discriminant, the rational roots and Eisenstein's criterion" {
  expect explained("2x^2 + 3x - 1")
    == ["Its discriminant b^2 - 4ac is 17, which is not a perfect square."]
  expect explained("3x^3 - x + 5") == [
    "A cubic that splits has a rational root.",
    "A rational root's top has to divide 5, and its bottom has to divide 3.",
    "None of these is a root: ±1, ±5, ±1/3, ±5/3.",
  ]
  expect explained("x^4 + 10x + 5") == [
    "Eisenstein's criterion: the prime 5 divides every coefficient but the first, "
      + "and 25 doesn't divide the constant term.",
  ]
}

test "degrees modulo primes" {
  expect explained("3x^4 + x + 1")
    == ["Modulo 2 it is x^4 + x + 1, which has no factors there, by Ben-Or's test."]
  expect explained("x^4 + 8x + 12") == [
    "Modulo 5 it is (x + 1)(x^3 + 4x^2 + x + 2), so a factor would have degree 1 or 3.",
    "Modulo 17 it is (x^2 + 4x + 7)(x^2 + 13x + 9), so a factor would have degree 2.",
    "No degree fits all of these primes.",
  ]
}

test "lifting and recombining" {
  expect explained("x^4 + 1") == [
    "Modulo 3 it is (x^2 + x + 2)(x^2 + 2x + 2).",
    "Lifted to modulo 9, it is (x^2 + 4x - 1)(x^2 - 4x - 1).",
    "Lifted to modulo 81, it is (x^2 + 22x - 1)(x^2 - 22x - 1).",
    "By Mignotte's bound, a factor that's scaled to the same leading coefficient has no "
      + "coefficient beyond ±32, which is under half the modulus.",
    "So any split would show among the products of up to 1 of these 2 factors. All were tried, "
      + "and none divides it.",
  ]
}

test "several letters" {
  expect explained("x^2y + 1")[0]
    .starts_with("It has degree 1 in y, so one part of a split would have no y,")
  expect explained("a^2 - ab - ac + b^2 - bc + c^2") == [
    "Put b = 3, c = 2, and take out any common number. That leaves a^2 - 5a + 7.",
    "The degree is still 2, so a split would split this too. But this is unsplittable:",
    "  Its discriminant b^2 - 4ac is -3, which is negative.",
  ]
}
