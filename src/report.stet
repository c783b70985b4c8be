// Works one problem, and writes out what was found.
import scan
import ./expansion
import ./factoring { Factorization, Step }
import ./notation { Unreadable }
import ./product
import ./wording
import ./work { Budget, OutOfWork }

// Run-wide choices. With `is_brief`, the moves and the evidence are left out.
pub data Settings { limit: work.Limit = work.default_limit, is_brief: Bool = false }

pub table Outcome | exit_code: u8 {
  unreadable      | 2
  undecided       | 3
  factored        | 0
}

pub data Report { outcome: Outcome, lines: List<Text> }

pub fn solve(text: Str, settings: Settings) -> Report {
  work_through(text, settings) catch e {
    match e {
      Unreadable(problem) => Report {
        outcome: :unreadable,
        lines: ["Unreadable at column {problem.column}: {problem.message}"],
      }
      OutOfWork(_) => Report {
        outcome: :undecided,
        lines: ["Undecided: it's too large to multiply out within the work limit."],
      }
    }
  }
}

fn work_through(text: Str, settings: Settings) -> Report {
  var input = scan.new(text)
  problem = notation.read_expression(edit input)
  notation.expect_end(edit input)

  // A low limit cuts the search short, but shouldn't stop a problem from being read.
  var reading = Budget(max(settings.limit, work.default_limit)), search = Budget(settings.limit)
  found = factoring.factor(expansion.expand(problem, edit reading), edit search)
  outcome: Outcome = if found.undecided().is_empty() { :factored } else { :undecided }
  Report { outcome, lines: factorization_lines(found, settings) }
}

fn factorization_lines(found: Factorization, settings: Settings) -> List<Text> {
  var lines: List<Text> = ["Problem:  {found.original.text()}"]
  if not settings.is_brief { lines.append(working_lines(found.steps)) }
  lines.push("Factored: {product.text(found.factors)}")
  for piece in found.undecided() {
    lines.push("  Undecided, and may split further: {piece.text()}")
  }

  lines
}

fn working_lines(steps: [Step]) -> List<Text> {
  var lines = List<Text>()
  for at, step in steps {
    (title, details) = described(step)
    lines.push("{"{at + 1}.".pad_start(4)} {title}")
    for detail in details { lines.push("       {detail}") }
  }

  lines
}

fn described(step: Step) -> (Text, List<Text>) {
  match step {
    :split(split) => {
      equation = "{split.piece.text()} = {product.text(split.move.parts)}"
      (split.move.title, split.move.working + [equation])
    }
    :unsplittable(proved) =>
      ("{proved.piece.text()} is unsplittable", wording.explain(proved.piece, proved.reason))
    :undecided(piece) => (
      "{piece.text()} is undecided",
      ["The work limit ran out before a split or a proof was found."],
    )
  }
}
