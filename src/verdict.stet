// Judges a book's answer. Each of its factors is judged alone, so their order can't matter.
import ./difference { Difference }
import ./evidence { Unsplittable }
import ./expansion
import ./factoring { Factorization }
import ./notation { Expression }
import ./points { Point }
import ./poly { Poly }
import ./product { Factor }
import ./proofs/identity
import ./work { Budget, Limit, OutOfWork }

pub type Verdict =
  | right(List<Unsplittable>)
  | unfinished(List<Factorization>)  // how the factors that can be split do split
  | wrong(multiplied: Poly, Difference?)  // none if its values are too large to work out
  | undecided(List<Poly>)  // the factors that were neither split nor proved unsplittable

// A factor's sign doesn't matter, and a single term such as 6x^2 counts as factored.
pub spec fn is_finished(base: Poly, proofs: [Unsplittable]) -> Bool {
  base.terms.size <= 1 or any proved in proofs { is_same_but_for_sign(proved.piece, base) }
}

spec fn is_same_but_for_sign(a: Poly, b: Poly) -> Bool {
  (every point: Point { a.value(point) == b.value(point) })
    or (every point: Point { a.value(point) == -b.value(point) })
}

fn is_plus_or_minus(piece: Poly, base: Poly) -> Bool {
  claim if result { is_same_but_for_sign(piece, base) }

  piece == base or piece == base.neg()
}

// Which of the four verdicts an answer is due.
pub spec fn is_due(
  verdict: Verdict,
  problem: Factorization,
  answer: [Factor],
  limit: Limit,
) -> Bool {
  is_equal = every point: Point {
    product.value(answer, point) == problem.original.value(point)
  }

  has_split = any factor in answer { standing(factor.base, problem.proofs(), limit) is :splits(_) }
  has_doubt = any factor in answer { standing(factor.base, problem.proofs(), limit) is :undecided }
  match verdict {
    :wrong(_, _) => not is_equal
    :unfinished(_) => is_equal and has_split
    :undecided(_) => is_equal and not has_split and has_doubt
    :right(_) => is_equal and not has_split and not has_doubt
  }
}

pub spec fn are_alike(verdict: Verdict, other: Verdict) -> Bool {
  match verdict {
    :right(_) => other is :right(_)
    :unfinished(_) => other is :unfinished(_)
    :wrong(_, _) => other is :wrong(_, _)
    :undecided(_) => other is :undecided(_)
  }
}

// The same factors get the same verdict in any order, whatever the work limit.
pub proof fn order_is_ignored(
  problem: Factorization,
  limit: Limit,
  answer: [Factor],
  verdict: Verdict,
  reordered: [Factor],
  other: Verdict,
) {
  require is_permutation(answer, reordered)
  require is_due(verdict, problem, answer, limit), is_due(other, problem, reordered, limit)
  claim are_alike(verdict, other)

  prove every point: Point {
    product.value(answer, point) == product.value(reordered, point)
  } by {
    product.order_is_ignored(answer, reordered, point)
  }
}

pub spec fn is_due_as_written(
  verdict: Verdict,
  problem: Factorization,
  answer: Expression,
  limit: Limit,
) -> Bool {
  any factors: List<Factor> {
    expansion.are_factors_of(factors, answer) and is_due(verdict, problem, factors, limit)
  }
}

// It's the same from the book's own text on, however its factors are ordered or bracketed.
pub proof fn written_order_is_ignored(
  problem: Factorization,
  limit: Limit,
  answer: Expression,
  verdict: Verdict,
  reordered: Expression,
  other: Verdict,
) {
  require answer.is_rearrangement_of(reordered)
  require is_due_as_written(verdict, problem, answer, limit),
    is_due_as_written(other, problem, reordered, limit)
  claim are_alike(verdict, other)

  prove every first: List<Factor> {
    every second: List<Factor> {
      if expansion.are_factors_of(first, answer) and expansion.are_factors_of(second, reordered) {
        has_bases_of(first, second) and has_bases_of(second, first)
      }
    }
  } by {
    // Each list has the other's polynomials, since equal values mean equal terms.
    bases_are_shared(first, answer, second, reordered)
    bases_are_shared(second, reordered, first, answer)
  }
}

spec fn has_bases_of(factors: [Factor], others: [Factor]) -> Bool {
  every other in others {
    any factor in factors { factor.base == other.base }
  }
}

proof fn bases_are_shared(
  factors: [Factor],
  answer: Expression,
  others: [Factor],
  reordered: Expression,
) {
  require expansion.are_factors_of(factors, answer), expansion.are_factors_of(others, reordered)
  require every written in reordered.factors() {
    any each in answer.factors() { identical(each, written) }
  }

  claim has_bases_of(factors, others)

  prove every factor in factors {
    every other in others {
      if every point: Point { factor.base.value(point) == other.base.value(point) } {
        factor.base == other.base
      }
    }
  } by {
    identity.equal_values_mean_equal_terms(factor.base, other.base)
  }
}

pub fn judge_as_written(
  problem: Factorization,
  answer: Expression,
  limit: Limit,
  edit budget: Budget,
) -> Verdict {
  claim if succeeds { is_due_as_written(result, problem, answer, limit) }

  judge(problem, expansion.factors(answer, edit budget), limit, edit budget)
}

// `budget` pays for multiplying the answer out. Each factor gets a `limit` of its own, so that one
// can't use up another's.
pub fn judge(
  problem: Factorization,
  answer: [Factor],
  limit: Limit,
  edit budget: Budget,
) -> Verdict {
  // Once the answer has been multiplied out, it gets its verdict.
  claim if product.multiply_out returned _ { succeeds }

  // An answer is wrong only if some numbers for its letters show it.
  claim if succeeds and result is :wrong(_, _) {
    any point: Point {
      product.value(answer, point) != problem.original.value(point)
    }
  }

  // What's printed with it is true: the answer multiplied out, and the two values that differ.
  claim if succeeds and result is :wrong(multiplied, _) {
    every point: Point { multiplied.value(point) == product.value(answer, point) }
  }

  claim if succeeds and result is :wrong(_, some(shown)) {
    shown.first.value() == product.value(answer, Point.of(shown.point))
      and shown.second.value() == problem.original.value(Point.of(shown.point))
      and shown.first.value() != shown.second.value()
  }

  // Any other verdict means that it equals the problem.
  claim if succeeds and result is not :wrong(_, _) {
    every point: Point {
      product.value(answer, point) == problem.original.value(point)
    }
  }

  // It's right only with a proof for each of its factors.
  claim if succeeds and result is :right(proofs) {
    every factor in answer { is_finished(factor.base, proofs) }
  }

  // It's unfinished only if one of its factors is a product of two or more, other than 1 and -1.
  claim if succeeds and result is :unfinished(splits) {
    splits.size > 0 and every split in splits {
      product.real_count(split.factors) >= 2
        and any factor in answer { is_same_but_for_sign(split.original, factor.base) }
    }
  }

  // Nothing else decides the verdict, and `order_is_ignored` rests on that.
  claim if succeeds { is_due(result, problem, answer, limit) }

  multiplied = product.multiply_out(answer, edit budget)
  if multiplied != problem.original {
    proof if every point: Point { multiplied.value(point) == problem.original.value(point) } {
      identity.equal_values_mean_equal_terms(multiplied, problem.original)
    }

    shown: Difference? = difference.find(
      multiplied,
      problem.original,
      edit budget,
    ) catch OutOfWork {} {
      none
    }

    return :wrong(multiplied, shown)
  }

  known = problem.proofs()
  var proofs = List<Unsplittable>(), splits = List<Factorization>(), undecided = List<Poly>()
  for at, factor in answer {
    invariant if splits.is_empty() and undecided.is_empty() {
      every done in answer[..at] { is_finished(done.base, proofs) }
    }

    invariant splits.is_empty()
      == every done in answer[..at] { standing(done.base, known, limit) is not :splits(_) }
    invariant undecided.is_empty()
      == every done in answer[..at] { standing(done.base, known, limit) is not :undecided }

    match standing(factor.base, known, limit) {
      :single_term => {}
      :unsplittable(proved) => proofs.push(proved)
      :splits(found) => splits.push(found)
      :undecided => undecided.push(factor.base)
    }
  }

  if not splits.is_empty() { return :unfinished(splits) }
  if undecided.is_empty() { :right(proofs) } else { :undecided(undecided) }
}

type Standing = single_term | unsplittable(Unsplittable) | splits(Factorization) | undecided

fn standing(base: Poly, known: [Unsplittable], limit: Limit) -> Standing {
  claim (result is :single_term) == (base.terms.size <= 1)
  claim if result is :unsplittable(proved) { is_same_but_for_sign(proved.piece, base) }
  claim if result is :splits(found) {
    product.real_count(found.factors) >= 2 and is_same_but_for_sign(found.original, base)
  }

  if base.terms.size <= 1 { return :single_term }

  // The sign goes first, so that it can neither cost work nor hide a piece that's known.
  positive = if base.starts_negative() { base.neg() } else { copy base }
  var budget = Budget(limit)
  found = factoring.factor(positive, edit budget, known)
  if found.is_proper() { return :splits(found) }
  for proved in found.proofs() {
    if is_plus_or_minus(proved.piece, base) { return :unsplittable(proved) }
  }

  :undecided
}

// The verdict on an answer such as "prime", which says that the problem can't be split.
pub type PrimeVerdict = right | wrong | undecided

// Up to its sign, the problem is a single letter or one piece that has a proof.
pub spec fn is_shown_prime(problem: Factorization) -> Bool {
  (any letter: Char { is_same_but_for_sign(Poly.letter(letter), problem.original) })
    or any proved in problem.proofs() { is_same_but_for_sign(proved.piece, problem.original) }
}

// Returns none if the problem is only a number.
pub fn judge_prime(problem: Factorization) -> PrimeVerdict? {
  claim (result is none) == (problem.original.top_degree() == 0)

  // It's right only with a proof.
  claim if result is some(:right) { is_shown_prime(problem) }

  // It's wrong exactly when two or more factors were found, other than 1 and -1.
  claim if result is some(judged) {
    (judged is :wrong) == (product.real_count(problem.factors) >= 2)
  }

  whole = problem.original
  if whole.degree() == 0 { return none }
  if problem.is_proper() { return :wrong }

  is_letter = whole.letters() is [letter] and is_plus_or_minus(Poly.letter(letter), whole)
  is_proved = problem.proofs().any(proved => is_plus_or_minus(proved.piece, whole))
  if is_letter or is_proved { :right } else { :undecided }
}
