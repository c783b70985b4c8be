import cli
import io
import system
import ./answer_key { Tally }
import ./report { Outcome, Settings }
import ./work

// Factors polynomials with whole-number coefficients, shows why, and checks a book's answers.
data Options {
  problem: cli.AnyText?,  // "x^2 - 1", or with an answer to check, "x^2 - 1 = (x - 1)(x + 1)"
  key: cli.FileOrDash?,  // check a file that has a problem on each line
  brief: Bool,  // leave out the moves and the evidence
  work: work.Limit = work.default_limit,  // give up on a problem after this many steps
} where (problem is none) != (key is none), "give either a PROBLEM or --key FILE"

Options is cli.Cli {
  problem as "PROBLEM", key as "--key FILE", work as "--work STEPS"
}

fn solve_one(problem: Str, settings: Settings) -> u8 {
  solved = report.solve(problem, settings)
  text = solved.lines.join("\n")
  if solved.outcome is :unreadable { return complain(text) }
  Console.print(text)
  solved.outcome.exit_code
}

fn check_key(path: Path?, settings: Settings) -> u8 {
  var tally = Tally(), number = 0
  io.reader_or_stdin(path).each_line(line => {
    number += 1
    if tally.check_line(number, line, settings) is some(text) { Console.print(text) }
  }) catch e {
    return complain("{e}")
  }

  worst = tally.worst() else return complain("the key has no problems in it")
  Console.print(tally.summary())
  worst.exit_code
}

fn complain(message: Str) -> u8 {
  io.report(Outcome.unreadable.exit_code, "factorit: {system.unquoted_line(message)}")
}

fn main() -> u8 {
  options = cli.read<Options>("factorit") catch e { return cli.report(e) }
  settings = Settings { limit: options.work, is_brief: options.brief }
  if options.problem is some(problem) { return solve_one(problem.text(), settings) }
  check_key(options.key?.path(), settings)
}
