// Works one problem, and writes out what was found.
import ./expansion
import ./factoring { Factorization }
import ./file_lines { Place }
import ./notation { Expression, Unreadable }
import ./outcome { Outcome }
import ./points { Point }
import ./product
import ./question { Answer }
import ./verdict { PrimeVerdict, Verdict }
import ./work { Budget, OutOfWork }
import ./write_up

// Run-wide choices. With `is_brief`, the moves and the evidence are left out.
pub data Settings { limit: work.Limit = work.default_limit, is_brief: Bool = false }

// `mistake` is why a problem's text was unreadable. `found` is there if the problem was factored,
// even in part.
pub data Report {
  outcome: Outcome,
  lines: List<Text>,
  mistake: Unreadable? = none,
  found: Factorization? = none,
}

// What was made of a book's answer. It's `too_large` if it couldn't be multiplied out.
pub type Judgment = on_expression(Verdict) | on_prime(PrimeVerdict) | too_large

pub fn Judgment.outcome(self) -> Outcome {
  match self {
    :on_expression(:right(_)) | :on_prime(:right) => :right
    :on_expression(:unfinished(_)) => :unfinished
    :on_expression(:wrong(_, _)) | :on_prime(:wrong) => :wrong
    :on_expression(:undecided(_)) | :on_prime(:undecided) | :too_large => :undecided
  }
}

pub fn solve(text: Str, settings: Settings) -> Report {
  claim every work_out returned worked { result == worked }
  claim result.outcome is not :repeated | :unanswered | :unmatched
  claim (result.mistake is not none) == (result.outcome is :unreadable)

  work_through(text, settings) catch e {
    match e {
      Unreadable(mistake) => refused(:at_column(mistake))
      OutOfWork(_) => Report {
        outcome: :undecided,
        lines: ["Undecided: it's too large to multiply out within the work limit."],
      }
    }
  }
}

// Why something is unreadable, and where.
pub type Refusal =
  | at_column(Unreadable)       // in the text that was given as the problem and its answer
  | in_file(Place, Unreadable)  // in one of a book's files
  | whole_line(reason: Text)

pub fn refused(refusal: Refusal) -> Report {
  Report {
    outcome: :unreadable,
    lines: [write_up.refusal_line(refusal)],
    mistake: if refusal is :at_column(mistake) { mistake } else { none },
  }
}

// A low limit cuts the search short, but shouldn't stop what was written from being multiplied out.
fn Settings.reading_budget(self) -> Budget { Budget(max(@limit, work.default_limit)) }

fn work_through(text: Str, settings: Settings) -> Report {
  asked = question.read(text)
  work_out(asked.problem, asked.answer, settings)
}

spec fn are_equal(a: Expression, b: Expression) -> Bool {
  every point: Point { a.value(point) == b.value(point) }
}

// "Prime" is right only with a proof, and wrong only if the problem is a product of two or more
// polynomials other than 1 and -1. It's never unfinished, and a number gets no verdict.
spec fn is_fair_to_prime(outcome: Outcome, found: Factorization) -> Bool {
  splits = product.real_count(found.factors) >= 2
  found.original.top_degree() > 0 and match outcome {
    :right => not splits and verdict.is_shown_prime(found)
    :wrong => splits
    :undecided => not splits
    :unfinished | :factored | :unreadable | :repeated | :unanswered | :unmatched => false
  }
}

fn work_out(problem: Expression, given: Answer?, settings: Settings) -> Report {
  // The verdict is about the two sides as they were read, and an answer always gets one.
  claim if succeeds and given?.statement is some(:equals(answer)) {
    match result.outcome {
      :wrong => not are_equal(problem, answer)
      :right | :unfinished => are_equal(problem, answer)
      :undecided => true
      :factored | :unreadable | :repeated | :unanswered | :unmatched => false
    }
  }

  // "Prime" is judged by the problem as it was read, multiplied out.
  claim if succeeds and given?.statement is some(:prime(_)) {
    any found: Factorization {
      expansion.is_expansion(found.original, problem) and is_fair_to_prime(result.outcome, found)
    }
  }

  // The outcome is the verdict that this answer was given against this problem, unchanged.
  claim if succeeds {
    every judge_answer(found, answer, used) returned judged {
      result.outcome == judged.outcome()
        and expansion.is_expansion(found.original, problem)
        and given?.statement is some(:equals(written))
        and written == answer
        and used == settings
    }
  }

  claim if succeeds and given?.statement is some(:equals(_)) and result.outcome is not :undecided {
    judge_answer returned _
  }

  claim if succeeds {
    every judge_prime(found, _) returned judged {
      result.outcome == judged.outcome() and expansion.is_expansion(found.original, problem)
    }
  }

  claim if succeeds and given?.statement is some(:prime(_)) { judge_prime returned _ }

  // A problem with no answer counts as factored only with a proof for every piece.
  claim if succeeds and result.outcome is :factored {
    any found: Factorization {
      expansion.is_expansion(found.original, problem) and every factor in found.factors {
        factoring.is_plain(factor.base) or factoring.has_proof(found.steps, factor.base)
      }
    }
  }

  // The factorization that's passed on is that of the problem, and never that of its answer.
  claim if succeeds {
    result.found is some(found) and expansion.is_expansion(found.original, problem)
  }

  var reading = settings.reading_budget(), search = Budget(settings.limit)
  found = factoring.factor(expansion.expand(problem, edit reading), edit search)
  lines = write_up.factorization_lines(found, settings)
  answer = given else return Report {
    outcome: if found.undecided().is_empty() { :factored } else { :undecided },
    lines,
    found,
  }

  judgment: Judgment = match answer.statement {
    :equals(expression) => judge_answer(found, expression, settings) catch OutOfWork {} {
      :too_large
    }
    :prime(column) => judge_prime(found, column)
  }

  heading: List<Text> = [write_up.book_line(answer.text), write_up.verdict_line(judgment.outcome())]
  reasons = write_up.judgment_lines(found, judgment, settings)
  Report {
    outcome: judgment.outcome(),
    lines: lines + heading + reasons.map(line => "  {line}"),
    found,
  }
}

spec fn outcome_of(judged: Verdict) -> Outcome {
  match judged {
    :right(_) => :right
    :unfinished(_) => :unfinished
    :wrong(_, _) => :wrong
    :undecided(_) => :undecided
  }
}

fn judge_answer(found: Factorization, answer: Expression, settings: Settings) -> Judgment {
  // An answer is called wrong exactly when, as it's written, it differs from the problem.
  claim if succeeds {
    (result.outcome() is :wrong) == not expansion.is_expansion(found.original, answer)
  }

  claim if succeeds {
    any judged: Verdict {
      verdict.is_due_as_written(judged, found, answer, settings.limit)
        and result.outcome() == outcome_of(judged)
    }
  }

  var reading = settings.reading_budget()
  :on_expression(verdict.judge_as_written(found, answer, settings.limit, edit reading))
}

fn judge_prime(found: Factorization, column: Int) -> Judgment {
  claim fails == (found.original.top_degree() == 0)
  claim if succeeds { is_fair_to_prime(result.outcome(), found) }

  judged = verdict.judge_prime(found)
    else fail Unreadable { column, message: "numbers aren't tested for being prime" }
  :on_prime(judged)
}
