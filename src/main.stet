import cli
import io
import system
import ./answer_key
import ./book { Coverage }
import ./entries { Item, Sections }
import ./matching
import ./outcome { Outcome }
import ./printer { Form, Printer }
import ./solver
import ./tally { Tally }
import ./work { Limit }
import ./write_up { Detail }

// Factors polynomials with whole-number coefficients, shows why, and checks a book's answers.
data Options {
  problem: cli.AnyText?,  // "x^2 - 1", or with an answer to check, "x^2 - 1 = (x - 1)(x + 1)"
  key: cli.FileOrDash?,  // check a file that has a problem on each line
  exercises: cli.File?,  // check a book's numbered exercises against its --answers
  answers: cli.File?,  // the answers at the back of that book
  odd: Bool,  // that book's even-numbered exercises need no answers
  corrections: Bool,  // list what each faulty answer in a key or a book should read
  brief: Bool,  // leave out the moves and the evidence
  work: Limit = work.default_limit,  // give up on a problem after this many steps
}
  where not corrections or problem is none, "--corrections is for a key or a book, not a PROBLEM",
    (exercises is none) == (answers is none), "--exercises and --answers are both needed",
    not odd or exercises is not none, "--odd needs --exercises and --answers",
    [problem is not none, key is not none, exercises is not none].count(is_given => is_given) == 1,
    "give either a PROBLEM or --key FILE, or else --exercises FILE --answers FILE"

Options is cli.Cli {
  problem as "PROBLEM",
  key as "--key FILE",
  exercises as "--exercises FILE",
  answers as "--answers FILE",
  work as "--work STEPS"
}

fn solve_one(problem: Str, limit: Limit, detail: Detail) -> u8 {
  solved = solver.solve(problem, limit)
  text = write_up.lines_of(solved, detail).join("\n")
  if solved.outcome() is :unreadable { return complain(text) }
  Console.print(text)
  solved.outcome().exit_code
}

fn check_key(path: Path?, limit: Limit, form: Form) -> u8 {
  var tally = Tally<Int>(), output = Printer(form), number = 0
  io.reader_or_stdin(path).each_line(line => {
    number += 1
    if answer_key.check_line(edit tally, number, line, limit) is some(checked) {
      output.print(checked)
    }
  }) catch e {
    return complain("{e}")
  }

  worst = tally.worst() else return complain("the key has no problems in it")
  output.print_summary(answer_key.summary(tally))
  worst.exit_code
}

type NoEntries { file: Text }

NoEntries is Shown {
  fn text(self) -> LogLine { "{@file} has no numbered entries in it" }
}

fn read_items(file: cli.File, edit sections: Sections) -> List<Item> {
  var lines = List<Text>()
  io.reader(file.path()).each_line(line => lines.push(line.utf8_lossy()))
  items = entries.read_items(file.text(), lines, edit sections)
  if not items.any(item => item is :entry(_)) { fail NoEntries { file: file.text() } }
  items
}

fn check_book(
  exercises: cli.File,
  answers: cli.File,
  coverage: Coverage,
  limit: Limit,
  form: Form,
) -> u8 {
  var sections = Sections(), tally = Tally<Text>(), output = Printer(form)
  asked = read_items(exercises, edit sections) catch e { return complain("{e}") }
  answered = read_items(answers, edit sections) catch e { return complain("{e}") }
  for block in matching.blocks_of(asked, answered) {
    output.print(book.check_block(edit tally, block, coverage, limit))
  }

  worst = tally.worst() else panic("each file has an entry")
  output.print_summary(book.summary(tally))
  worst.exit_code
}

fn complain(message: Str) -> u8 {
  io.report(Outcome.unreadable.exit_code, "factorit: {system.unquoted_line(message)}")
}

fn run() -> u8 {
  options = cli.read<Options>("factorit", reject_repeats: true) catch e { return cli.report(e) }
  detail: Detail = if options.brief { :brief } else { :full }
  if options.problem is some(problem) { return solve_one(problem.text(), options.work, detail) }

  form: Form = if options.corrections { :corrections } else { :blocks(detail) }
  if options.exercises is some(exercises) and options.answers is some(answers) {
    coverage: Coverage = if options.odd { :odd_numbers } else { :every_number }
    return check_book(exercises, answers, coverage, options.work, form)
  }

  check_key(options.key?.path(), options.work, form)
}

// The runtime uses the same codes, but it only looks for lost output if main returns 0.
const lost_output_code: u8 = 101
const closed_pipe_code: u8 = 141

fn main() -> u8 {
  // An exit code that tells of the verdicts means that all of the output was written.
  claim after Console.print(_) returned _ { result is not 0 | 1 | 3 or Stdout.flush returned :done }

  // Nothing but the help is written in a way that the claim above wouldn't see.
  claim never uses Console.print except [Console.print, cli.read, cli.report]

  exit_code = run()
  match Stdout.flush() {
    :done => exit_code
    :failed(:closed) => closed_pipe_code
    :failed(_) => io.report(lost_output_code, "The program couldn't write its standard output.")
  }
}
