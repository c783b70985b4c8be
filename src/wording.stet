// Puts the reasons why a piece can't be split into words, with enough numbers to check them by
// hand.
import ./evidence { Reason }

pub fn explain(reason: Reason) -> List<Text> {
  match reason {
    :degree_one => ["It has degree 1, and no common factor."]
    :discriminant(value) => {
      verdict = if value.negative { "negative" } else { "not a perfect square" }
      ["Its discriminant b^2 - 4ac is {value}, which is {verdict}."]
    }
  }
}
