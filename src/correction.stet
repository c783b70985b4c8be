// Says what a faulty answer should read. That depends on the problem alone.
import ./factoring { Factorization }
import ./points { Point }
import ./poly { Poly }
import ./product { Factor }
import ./report { Report }
import ./verdict

type Correction = number(Poly) | prime | factors(List<Factor>) | undecided

const undecided_text =
  "undecided, since the work limit ran out before the problem was fully factored"

// Returns none unless the answer was wrong, unfinished or missing.
pub fn text_for(solved: Report) -> Text? {
  claim (result is not none) == (solved.outcome() is :wrong | :unfinished | :unanswered)

  if solved.outcome() is not :wrong | :unfinished | :unanswered { return none }

  // An unanswered exercise may have been too large to multiply out.
  found = solved.found() else return undecided_text
  answer: Text = match correction_of(found) {
    :number(number) => number.text()
    :prime => "prime"
    :factors(factors) => product.text(factors)
    :undecided => return undecided_text
  }

  // The problem may have been misread, and only the editor can tell.
  "the answer to {found.original.text()} should read {answer}"
}

spec fn is_complete(found: Factorization) -> Bool {
  every factor in found.factors {
    factoring.is_plain(factor.base) or factoring.has_proof(found.steps, factor.base)
  }
}

fn correction_of(found: Factorization) -> Correction {
  spec is_number = found.original.top_degree() == 0
  spec splits = product.real_count(found.factors) >= 2
  claim (result is :number(_)) == is_number
  claim (result is :factors(_)) == (not is_number and splits and is_complete(found))

  // The typesetter is never sent a guess, or something that differs from the problem.
  claim match result {
    :number(number) => number == found.original
    :prime => not splits and verdict.is_shown_prime(found)
    :factors(factors) => factors == found.factors
      and every point: Point { product.value(factors, point) == found.original.value(point) }
    :undecided => true
  }

  as_prime = verdict.judge_prime(found) else return :number(found.original)
  match as_prime {
    :right => :prime
    :wrong if found.undecided().is_empty() => :factors(found.factors)
    :wrong | :undecided => :undecided
  }
}
