// Factors one problem, and judges its answer if it has one.
import ./expansion
import ./factoring { Factorization }
import ./notation { Expression, Unreadable }
import ./outcome { Outcome }
import ./points { Point }
import ./product
import ./question { Answer }
import ./report { Judgment, Report }
import ./verdict { Verdict }
import ./work { Budget, Limit, OutOfWork }

pub fn solve(text: Str, limit: Limit = work.default_limit) -> Report {
  claim every work_out returned worked { result == worked }
  claim result.outcome() is not :repeated | :unanswered | :unmatched
  claim (result is :unreadable(:at_column(_))) == (result.outcome() is :unreadable)

  work_through(text, limit) catch e {
    match e {
      Unreadable(mistake) => :unreadable(:at_column(mistake))
      OutOfWork(_) => :too_large
    }
  }
}

// A low limit cuts the search short, but shouldn't stop what was written from being multiplied out.
fn reading_budget(limit: Limit) -> Budget { Budget(max(limit, work.default_limit)) }

fn work_through(text: Str, limit: Limit) -> Report {
  asked = question.read(text)
  work_out(asked.problem, asked.answer, limit)
}

spec fn are_equal(a: Expression, b: Expression) -> Bool {
  every point: Point { a.value(point) == b.value(point) }
}

// "Prime" is right only with a proof, and wrong only if the problem is a product of two or more
// polynomials other than 1 and -1. It's never unfinished, and a number gets no verdict.
spec fn is_fair_to_prime(outcome: Outcome, found: Factorization) -> Bool {
  splits = product.real_count(found.factors) >= 2
  found.original.top_degree() > 0 and match outcome {
    :right => not splits and verdict.is_shown_prime(found)
    :wrong => splits
    :undecided => not splits
    :unfinished | :factored | :unreadable | :repeated | :unanswered | :unmatched => false
  }
}

fn work_out(problem: Expression, given: Answer?, limit: Limit) -> Report {
  // The verdict is about the two sides as they were read, and an answer always gets one.
  claim if succeeds and given?.statement is some(:equals(answer)) {
    match result.outcome() {
      :wrong => not are_equal(problem, answer)
      :right | :unfinished => are_equal(problem, answer)
      :undecided => true
      :factored | :unreadable | :repeated | :unanswered | :unmatched => false
    }
  }

  // "Prime" is judged by the problem as it was read, multiplied out.
  claim if succeeds and given?.statement is some(:prime(_)) {
    any found: Factorization {
      expansion.is_expansion(found.original, problem) and is_fair_to_prime(result.outcome(), found)
    }
  }

  // The outcome is the verdict that this answer was given against this problem, unchanged.
  claim if succeeds {
    every judge_answer(found, answer, used) returned judged {
      result.outcome() == judged.outcome()
        and expansion.is_expansion(found.original, problem)
        and given?.statement is some(:equals(written))
        and written == answer
        and used == limit
    }
  }

  claim if succeeds
      and given?.statement is some(:equals(_))
      and result.outcome() is not :undecided {
    judge_answer returned _
  }

  claim if succeeds {
    every judge_prime(found, _) returned judged {
      result.outcome() == judged.outcome() and expansion.is_expansion(found.original, problem)
    }
  }

  claim if succeeds and given?.statement is some(:prime(_)) { judge_prime returned _ }

  // A problem with no answer counts as factored only with a proof for every piece.
  claim if succeeds and result.outcome() is :factored {
    any found: Factorization {
      expansion.is_expansion(found.original, problem) and every factor in found.factors {
        factoring.is_plain(factor.base) or factoring.has_proof(found.steps, factor.base)
      }
    }
  }

  // The factorization that's passed on is that of the problem, and never that of its answer.
  claim if succeeds {
    result.found() is some(found) and expansion.is_expansion(found.original, problem)
  }

  var reading = reading_budget(limit), search = Budget(limit)
  found = factoring.factor(expansion.expand(problem, edit reading), edit search)
  answer = given else {
    return if found.undecided().is_empty() { :factored(found) } else { :partly_factored(found) }
  }

  judgment: Judgment = match answer.statement {
    :equals(expression) => judge_answer(found, expression, limit) catch OutOfWork {} { :too_large }
    :prime(column) => judge_prime(found, column)
  }

  :judged(found, answer.text, judgment)
}

spec fn outcome_of(judged: Verdict) -> Outcome {
  match judged {
    :right(_) => :right
    :unfinished(_) => :unfinished
    :wrong(_, _) => :wrong
    :undecided(_) => :undecided
  }
}

fn judge_answer(found: Factorization, answer: Expression, limit: Limit) -> Judgment {
  // An answer is called wrong exactly when, as it's written, it differs from the problem.
  claim if succeeds {
    (result.outcome() is :wrong) == not expansion.is_expansion(found.original, answer)
  }

  claim if succeeds {
    any judged: Verdict {
      verdict.is_due_as_written(judged, found, answer, limit)
        and result.outcome() == outcome_of(judged)
    }
  }

  var reading = reading_budget(limit)
  :on_expression(verdict.judge_as_written(found, answer, limit, edit reading))
}

fn judge_prime(found: Factorization, column: Int) -> Judgment {
  claim fails == (found.original.top_degree() == 0)
  claim if succeeds { is_fair_to_prime(result.outcome(), found) }

  judged = verdict.judge_prime(found)
    else fail Unreadable { column, message: "numbers aren't tested for being prime" }
  :on_prime(judged)
}
