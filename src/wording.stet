// Puts the reasons why a piece can't be split into words, with enough numbers to check them by
// hand.
import ./evidence { Reason }
import ./poly { Poly }
import ./roots

pub fn explain(piece: Poly, reason: Reason) -> List<Text> {
  match reason {
    :degree_one => ["It has degree 1, and no common factor."]
    :discriminant(value) => {
      verdict = if value.negative { "negative" } else { "not a perfect square" }
      ["Its discriminant b^2 - 4ac is {value}, which is {verdict}."]
    }
    :no_rational_root(tried) => [
      "A cubic that splits has a rational root.",
      roots.rule_text(piece),
      "None of these is a root: {tried.map(fraction => "±{fraction.text()}").join(", ")}.",
    ]
    :eisenstein(prime) => [
      "Eisenstein's criterion: the prime {prime} divides every coefficient but the first, "
        + "and {prime * prime} doesn't divide the constant term.",
    ]
  }
}
