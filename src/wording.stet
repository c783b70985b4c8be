// Puts the reasons why a piece can't be split into words, with enough numbers to check them by
// hand.
import ./evidence { Reason }
import ./modular { ModularFactorization }
import ./poly { Poly }
import ./recombination
import ./roots
import ./substitution

pub fn explain(piece: Poly, reason: Reason) -> List<Text> {
  match reason {
    :degree_one => ["It has degree 1, and no common factor."]
    :discriminant(value) => {
      verdict = if value.negative { "negative" } else { "not a perfect square" }
      ["Its discriminant b^2 - 4ac is {value}, which is {verdict}."]
    }
    :no_rational_root(tried) => [
      "A cubic that splits has a rational root.",
      roots.rule_text(piece),
      "None of these is a root: {tried.map(fraction => "±{fraction.text()}").join(", ")}.",
    ]
    :eisenstein(prime) => [
      "Eisenstein's criterion: the prime {prime} divides every coefficient but the first, "
        + "and {prime * prime} doesn't divide the constant term.",
    ]
    :degrees(all) => explain_degrees(piece, all)
    :no_recombination(start, lifts, bound) => recombination.lifting_lines(piece, start, lifts) + [
      "By Mignotte's bound, a factor that's scaled to the same leading coefficient has no "
        + "coefficient beyond ±{bound}, which is under half the modulus.",
      "So any split would show among the products of up to {start.factors.size / 2} of these "
        + "{start.factors.size} factors. All were tried, and none divides it.",
    ]
    :linear_in(letter) => [
      "It has degree 1 in {letter}, so one part of a split would have no {letter}, and would divide "
        + "both the terms with {letter} and those without.",
      "One of those groups is a single term, and the terms have no common factor.",
    ]
    :after_substituting(replacements, image, inner) => [
      "Put {substitution.text(replacements)}, and take out any common number. That leaves {image.text()}.",
      "The degree is still {image.degree()}, so a split would split this too. But this is unsplittable:",
    ] + explain(image, inner).map(line => "  {line}")
  }
}

fn explain_degrees(piece: Poly, all: [ModularFactorization]) -> List<Text> {
  (leading, letter) = (piece.terms[0].coefficient, piece.letters()[0])
  if all is [only] {
    return ["{only.text(leading, letter)}, which has no factors there, by Ben-Or's test."]
  }

  lines = all.map(found => {
    degrees = found.degrees().map(degree => "{degree}").join(" or ")
    "{found.text(leading, letter)}, so a factor would have degree {degrees}."
  })

  lines + ["No degree fits all of these primes."]
}
