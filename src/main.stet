import cli
import io
import system
import ./report { Outcome, Settings }
import ./work

// Factors a polynomial with whole-number coefficients, and shows why.
data Options {
  problem: cli.AnyText,  // in quotes: "x^2 - 1", or "x^2 - 1 = (x - 1)(x + 1)" to check an answer
  brief: Bool,  // leave out the moves and the evidence
  work: work.Limit = work.default_limit,  // give up on a problem after this many steps
}

Options is cli.Cli { problem as "PROBLEM", work as "--work STEPS" }

fn solve_one(problem: Str, settings: Settings) -> u8 {
  solved = report.solve(problem, settings)
  text = solved.lines.join("\n")
  if solved.outcome is :unreadable { return complain(text) }
  Console.print(text)
  solved.outcome.exit_code
}

fn complain(message: Str) -> u8 {
  io.report(Outcome.unreadable.exit_code, "factorit: {system.unquoted_line(message)}")
}

fn main() -> u8 {
  options = cli.read<Options>("factorit") catch e { return cli.report(e) }
  solve_one(options.problem.text(), Settings { limit: options.work, is_brief: options.brief })
}
