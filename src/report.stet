// What was found about a problem. solver.stet works it out, and write_up.stet puts it into words.
import ./factoring { Factorization }
import ./file_lines { Place }
import ./notation { Unreadable }
import ./outcome { Outcome }
import ./verdict { PrimeVerdict, Verdict }

// A Factorization is always the problem's, and an `answer` is as the book wrote it. The last three
// cases are for names that don't pair up in a book.
pub type Report =
  | judged(Factorization, answer: Text, Judgment)
  | factored(Factorization)         // It came without an answer.
  | partly_factored(Factorization)  // It came without an answer, and the work ran out on a piece.
  | too_large                       // It couldn't be multiplied out.
  | unreadable(Refusal)
  | repeated
  | unmatched(answer: Text)
  | unanswered(Factorization?)  // none if it couldn't be multiplied out

pub fn Report.outcome(self) -> Outcome {
  match self {
    :judged(_, _, judgment) => judgment.outcome()
    :factored(_) => :factored
    :partly_factored(_) | :too_large => :undecided
    :unreadable(_) => :unreadable
    :repeated => :repeated
    :unmatched(_) => :unmatched
    :unanswered(_) => :unanswered
  }
}

// The problem's factorization, if it has one, even in part.
pub fn Report.found(self) -> read Factorization? {
  match self {
    :judged(found, _, _) | :factored(found) | :partly_factored(found) => found
    :unanswered(some(found)) => found
    :too_large | :unreadable(_) | :repeated | :unmatched(_) | :unanswered(none) => none
  }
}

// What was made of a book's answer. It's `too_large` if it couldn't be multiplied out.
pub type Judgment = on_expression(Verdict) | on_prime(PrimeVerdict) | too_large

pub fn Judgment.outcome(self) -> Outcome {
  match self {
    :on_expression(:right(_)) | :on_prime(:right) => :right
    :on_expression(:unfinished(_)) => :unfinished
    :on_expression(:wrong(_, _)) | :on_prime(:wrong) => :wrong
    :on_expression(:undecided(_)) | :on_prime(:undecided) | :too_large => :undecided
  }
}

// Why something is unreadable, and where.
pub type Refusal =
  | at_column(Unreadable)       // in the text that was given as the problem and its answer
  | in_file(Place, Unreadable)  // in one of a book's files
  | whole_line(reason: Text)
