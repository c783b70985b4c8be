// Puts a report into words.
import printf
import ./difference { Difference }
import ./evidence { Unsplittable }
import ./factoring { Factorization, Step }
import ./poly { Poly }
import ./product
import ./report { Judgment, Refusal, Report }
import ./wording

// A brief report leaves out the moves and the evidence.
pub type Detail = full | brief

const too_large_line = "Undecided: it's too large to multiply out within the work limit."

pub fn lines_of(solved: Report, detail: Detail) -> List<Text> {
  match solved {
    :judged(found, answer, judgment) => factorization_lines(found, detail)
      + [book_line(answer), verdict_line(solved)]
      + judgment_lines(found, judgment, detail).map(line => "  {line}")
    :factored(found) | :partly_factored(found) => factorization_lines(found, detail)
    :too_large => [too_large_line]
    :unreadable(refusal) => [refusal_line(refusal)]
    :repeated => [verdict_line(solved)]
    :unmatched(answer) => [book_line(printf.replace_control_chars(answer)), verdict_line(solved)]
    :unanswered(some(found)) => factorization_lines(found, detail) + [verdict_line(solved)]
    :unanswered(none) => [too_large_line, verdict_line(solved)]
  }
}

fn refusal_line(refusal: Refusal) -> Text {
  (position, reason): (Text, Text) = match refusal {
    :at_column(mistake) => (" at column {mistake.column}", mistake.message)
    :in_file(place, mistake) => (" at {place.text()}, column {mistake.column}", mistake.message)
    :whole_line(why) => ("", why)
  }

  "Unreadable{position}: {reason}"
}

fn book_line(answer: Str) -> Text { "Book:     {answer}" }

fn verdict_line(solved: Report) -> Text { "Verdict:  {solved.outcome().name}" }

fn judgment_lines(found: Factorization, judgment: Judgment, detail: Detail) -> List<Text> {
  match judgment {
    :on_expression(:right(proofs)) => if detail is :full {
      further_evidence(found, proofs)
    } else {
      []
    }
    :on_expression(:unfinished(splits)) => splits.map(
      split => "{split.original.text()} still splits, into {product.text(split.factors)}."
    )
    :on_expression(:wrong(multiplied, shown)) => difference_lines(found.original, multiplied, shown)
    :on_expression(:undecided(pieces)) =>
      pieces.map(piece => "It multiplies back, but the work limit ran out on {piece.text()}.")
    :on_prime(:right) => []
    :on_prime(:wrong) => ["It splits, into {product.text(found.factors)}."]
    :on_prime(:undecided) =>
      found.undecided().map(piece => "The work limit ran out on {piece.text()}.")
    :too_large => ["It's too large to compare within the work limit."]
  }
}

// A book may have split a piece that was left undecided here. Its parts' proofs are new, then.
fn further_evidence(found: Factorization, proofs: [Unsplittable]) -> List<Text> {
  var shown = found.proofs().map(proved => proved.piece), steps = List<Step>()
  for proved in proofs {
    if shown.has(proved.piece) { continue }
    shown.push(proved.piece)
    steps.push(:unsplittable(proved))
  }

  working_lines(steps)
}

fn difference_lines(problem: Poly, multiplied: Poly, values: Difference?) -> List<Text> {
  excess = multiplied.sub(problem)
  var lines: List<Text> = [
    "It multiplies out to {multiplied.text()}, which is off by {excess.text()}.",
  ]
  if values is some(shown) and not shown.point.is_empty() {
    point = shown.point.map((letter, n) => "{letter} = {n}").join(", ")
    lines.push("At {point} it is {shown.first}, but the problem is {shown.second}.")
  }

  lines
}

fn factorization_lines(found: Factorization, detail: Detail) -> List<Text> {
  var lines: List<Text> = ["Problem:  {found.original.text()}"]
  if detail is :full { lines.append(working_lines(found.steps)) }
  lines.push("Factored: {product.text(found.factors)}")
  for piece in found.undecided() {
    lines.push("  Undecided, and may split further: {piece.text()}")
  }

  lines
}

fn working_lines(steps: [Step]) -> List<Text> {
  var lines = List<Text>()
  for at, step in steps {
    (title, details) = described(step)
    lines.push("{"{at + 1}.".pad_start(4)} {title}")
    for line in details { lines.push("       {line}") }
  }

  lines
}

fn described(step: Step) -> (Text, List<Text>) {
  match step {
    :split(split) => {
      equation = "{split.piece.text()} = {product.text(split.move.parts)}"
      (split.move.title, split.move.working + [equation])
    }
    :unsplittable(proved) =>
      ("{proved.piece.text()} is unsplittable", wording.explain(proved.piece, proved.reason))
    :undecided(piece) => (
      "{piece.text()} is undecided",
      ["The work limit ran out before a split or a proof was found."],
    )
  }
}
