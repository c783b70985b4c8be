import ./helpers { blocks_in }
import ./outcome { Outcome }
import ./solver
import ./write_up { lines_of }

// The report on the first name.
fn checked(
  exercises: Str,
  answers: Str,
  coverage: Coverage = :every_number,
  limit: Limit = work.default_limit,
) -> Report {
  blocks = blocks_in(exercises, answers)
  [:group(group), ..] = blocks else panic("it doesn't start with an entry")
  check_group(group, coverage, limit)
}

fn brief_lines(exercises: Str, answers: Str) -> List<Text> {
  lines_of(checked(exercises, answers), :brief)
}

test "a repeated name isn't read, whatever else is wrong with it" {
  (exercises, answers) = each(("1. x 1. x", "1. x"), ("1. ? 01.", ""), ("", "1. x 1. ?"))
  expect brief_lines(exercises, answers) == ["Verdict:  repeated"]
}

test "an unmatched answer is shown safely, and isn't read" {
  expect brief_lines("", "1. x/2 =\t\u{1b}[2J.")
    == ["Book:     x/2 = \u{fffd}[2J", "Verdict:  unmatched"]
}

fn complaint(exercises: Str, answers: Str) -> Text {
  brief_lines(exercises, answers).join("\n").trim_prefix("Unreadable at ")
}

test complaint {
  "1.  2. x", "1. ?"                          => "ex:1, column 3: expected a number, a letter or a bracket"
  "1. x", "\n 1."                             => "ans:2, column 4: expected a number, a letter or a bracket"
  "1. x", "1. ;"                              => "ans:1, column 4: expected a number, a letter or a bracket"
  "1. x +", "1. x"                            => "ex:1, column 7: expected a number, a letter or a bracket"
  "1. x = x", ""                              => "ex:1, column 6: didn't expect '='"
  "1. x = x", "1. x"                          => "ex:1, column 6: didn't expect '='"
  "1. ? = x", "1. x"                          => "ex:1, column 4: didn't expect '?'"
  "1. θ² −\n1", "1. (θ − 1)\n\t(θ + 1   2. x" => "ans:2, column 8: expected ')'"
  "1. 7", "1.\n  Prime."                      => "ans:2, column 3: numbers aren't tested for being prime"
}

test "with only odd answers, an even number and its parts need none" {
  number = each(0..12)
  exercise = "{each("", "0", "7".repeat(30))}{number}. {each("", "(a)")} x"
  due: Outcome = if number % 2 == 0 { :factored } else { :unanswered }
  expect checked(exercise, "", :odd_numbers).outcome() == due
  expect checked(exercise, "", :every_number).outcome() == :unanswered
}

test "an exercise is unanswered even if the work runs out" {
  expect checked("1. x^4 + 1", "", limit: 0).outcome() == :unanswered
  expect brief_lines("1. x^99999999999", "")
    == ["Undecided: it's too large to multiply out within the work limit.", "Verdict:  unanswered"]
}

// A line may break at each |.
table Written | text: Str {
  squares     | "4x² −|4"
  factors     | "4(x |+ 1) |(x -|1)"
  unfinished  | "|(2x + 2) |[2x - 2]"
  stubborn    | "|x^4 +|1"
  prime       | "|Does not factor"
  number      | "(7)"
  fraction    | "x |+ 1/2"
  huge        | "x^99999999999"
}

fn Written.on_one_line(self) -> Text { @text.replace(" |", "|").replace("|", " ").trim() }

test "a pair is reported as on the command line, however it's laid out" {
  (exercise, answer) = (each(Written.all), each(Written.all))
  limit: Limit = each(0, 1_000_000)
  (gap, end) = each((" ", ""), ("\n  ", ".  4. x"))
  typeset =
    [exercise, answer].map(side => "2. {side.text.replace(" |", "|").replace("|", gap)}{end}")
  found = checked(typeset[0], "1. y;  {typeset[1]}", each(Coverage.all), limit)
  alone = solver.solve("{exercise.on_one_line()} = {answer.on_one_line()}", limit)
  expect found.outcome() == alone.outcome()
  expect lines_of(found, :full) == lines_of(alone, :full) or alone.outcome() is :unreadable
}
