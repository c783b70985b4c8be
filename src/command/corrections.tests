// The list of corrections: which answers are on it, and what each of its lines says.
import server/scenarios { CommandResult, run_command }
import /src/main { run_book, run_key, with_tool }

test "a key's faulty answers are listed with what they should read" with scenarios {
  key = """
    1. x^2 - 9 = (x - 3)^2
    2. x^2 + 5x + 6 = (x + 3)(x + 2)
    3. x^4 - 16 = (x^2 + 4)(x^2 - 4)
    4. x^3 - 8
    -3x^2 + 12 = prime

    """
  stdout = """
    Line 1, exercise 1: the answer to x^2 - 9 should read (x - 3)(x + 3)
    Line 3, exercise 3: the answer to x^4 - 16 should read (x - 2)(x + 2)(x^2 + 4)
    Line 5: the answer to -3x^2 + 12 should read -3(x - 2)(x + 2)

    Summary of 5 problems
      2 wrong: lines 1, 5
      1 unfinished: line 3
      1 right
      1 factored, with no answer to check: line 4

    """
  with_tool(() => {
    expect run_key("--corrections", key) == CommandResult { exit_code: 1, stdout }
  })
}

test "a book's corrections include its missing answers" with scenarios {
  exercises = """
    Section 6.1
    1. 6x^2 + 9x   2. x^2 - 25   3. (a) x^4 - 81   (b) x^2 + 4
    Section 6.2
    1. 8a^3 - 27b^3   3. x^3 - x

    """
  answers = """
    Section 6.2
    1. (2a - 3b)(4a^2 - 6ab + 9b^2)
    Section 6.1
    1. 3x(2x + 3)   3. (a) (x^2 + 9)(x^2 - 9)

    """
  stdout = """
    Section 6.1 #3(a): the answer to x^4 - 81 should read (x - 3)(x + 3)(x^2 + 9)
    Section 6.1 #3(b): the answer to x^2 + 4 should read prime
    Section 6.2 #1: the answer to 8a^3 - 27b^3 should read (2a - 3b)(4a^2 + 6ab + 9b^2)
    Section 6.2 #3: the answer to x^3 - x should read x(x - 1)(x + 1)

    Summary of 6 problems
      1 wrong: Section 6.2 #1
      1 unfinished: Section 6.1 #3(a)
      2 unanswered: Section 6.1 #3(b), Section 6.2 #3
      1 right
      1 factored, with no answer to check

    """
  with_tool(() => {
    expect run_book("--corrections --odd", exercises, answers)
      == CommandResult { exit_code: 1, stdout }
  })
}

test "what's unreadable, repeated or unmatched gets no correction" with scenarios {
  exercises = """
    Factor completely.
    1. x^2 - 1   2. x^2 - 4   3. x^2 - 9   4. x^2 - 16

    """
  answers = """
    1. (x - 1)^2   1. (x - 1)(x + 1)   2. (x - 2)(x + 2   3. (x + 3)^2   5. (x - 4)(x + 4)

    """
  stdout = """
    #3: the answer to x^2 - 9 should read (x - 3)(x + 3)
    #4: the answer to x^2 - 16 should read (x - 4)(x + 4)

    Summary of 6 problems
      2 unreadable: ex.txt:1, #2
      1 wrong: #3
      1 repeated: #1
      1 unanswered: #4
      1 unmatched: #5

    """
  with_tool(() => {
    expect run_book("--corrections", exercises, answers) == CommandResult { exit_code: 2, stdout }
  })
}

test "with nothing to correct, only the summary is printed" with scenarios {
  key = """
    1. x^2 - 1 = (x + 1)(x - 1)
    2. x^2 + 1 = prime

    """
  stdout = """
    Summary of 2 problems
      2 right

    """
  with_tool(() => {
    expect run_key("--corrections", key) == CommandResult { stdout }
  })
}

// An empty answer is left out. `due` is what the answer should read.
table Pair   | problem: Str | answer: Str       | due: Str {
  right      | "x^2 - 1"    | "(x + 1)(x - 1)"  | "(x - 1)(x + 1)"
  wrong      | "4 - x^2"    | "(x - 2)(x + 2)"  | "-(x - 2)(x + 2)"
  unfinished | "2x^2 - 2"   | "(2x + 2)(x - 1)" | "2(x - 1)(x + 1)"
  not_prime  | "x^2 + x"    | "prime"           | "x(x + 1)"
  prime      | "x^2 + 4"    | "(x + 2)^2"       | "prime"
  number     | "x - x"      | "x"               | "0"
  no_answer  | "x^3 - x"    | ""                | "x(x - 1)(x + 1)"
  unreadable | "x/2"        | ""                | ""
  undecided  | "x"          | "x^99999999999"   | ""
}

// Takes a run that printed a block for each pair, and returns what it would be with --corrections.
fn as_listed(run: CommandResult, pairs: [Pair]) -> CommandResult {
  blocks = run.stdout.split_text("\n\n").list()
  var listed = ""
  for at, pair in pairs {
    lines = blocks[at].lines()
    if ["wrong", "unfinished", "unanswered"].any(word => lines.has("Verdict:  {word}")) {
      problem = lines.filter_map(line => line.strip_prefix("Problem:  "))[0]
      listed.add("{lines[0]}: the answer to {problem} should read {pair.due}\n")
    }
  }

  if not listed.is_empty() { listed.add("\n") }
  CommandResult { ..run, stdout: listed + blocks[pairs.size] }
}

test "a key's list has just its faulty blocks, with the same summary and exit code" (
  first: Pair,
  others: List<Pair>,
) with scenarios {
  pairs = [first] + others
  key = pairs
    .map(pair => "1. {pair.problem}{if pair.answer == "" { "" } else { " = " }}{pair.answer}")
    .join("\n")
  with_tool(() => {
    expect run_key("--corrections", key) == as_listed(run_key("", key), pairs)
  })
}

test "a book's list has just its faulty blocks, with the same summary and exit code" (
  drawn: List<Pair>,
  is_odd: Bool,
) with scenarios {
  pairs = [Pair.right] + drawn
  var exercises = "Lesson 1", answers = "Lesson 1"
  for at, pair in pairs {
    exercises.add("  {at}. {pair.problem}")
    if pair.answer != "" { answers.add("  {at}. {pair.answer}") }
  }

  options = if is_odd { "--odd" } else { "" }
  with_tool(() => {
    expect run_book("--corrections {options}", exercises, answers)
      == as_listed(run_book(options, exercises, answers), pairs)
  })
}

test "a correction may be prime, or a number" with scenarios {
  key = """
    1. x^2 + 9 = (x + 3)^2
    2. -x^2 - 1 = (1 - x)(1 + x)
    3. (x + 1)^2 - x^2 - 2x + 5 = 5
    4. x^2 + 2x + 1 = prime
    5. 2x^2 + 2 = prime

    """
  stdout = """
    Line 1, exercise 1: the answer to x^2 + 9 should read prime
    Line 2, exercise 2: the answer to -x^2 - 1 should read prime
    Line 3, exercise 3: the answer to 6 should read 6
    Line 4, exercise 4: the answer to x^2 + 2x + 1 should read (x + 1)^2
    Line 5, exercise 5: the answer to 2x^2 + 2 should read 2(x^2 + 1)

    Summary of 5 problems
      5 wrong: lines 1, 2, 3, 4, 5

    """
  with_tool(() => {
    expect run_key("--brief --corrections", key) == CommandResult { exit_code: 1, stdout }
  })
}

test "an answer stays on the list when its correction is undecided" with scenarios {
  stdout = """
    #1: undecided, since the work limit ran out before the problem was fully factored
    #2: undecided, since the work limit ran out before the problem was fully factored
    #3: undecided, since the work limit ran out before the problem was fully factored

    Summary of 4 problems
      2 wrong: #1, #2
      1 unanswered: #3
      1 undecided: #4

    """
  exercises = "1. x^4 + 1  2. 2x^4 + 2  3. x^99999999999  4. x^4 + 1"
  with_tool(() => {
    expect run_book("--corrections --work 3000", exercises, "1. x  2. prime  4. prime")
      == CommandResult { exit_code: 1, stdout }
  })
}

test "only a line that gives an answer shows its problem" with scenarios {
  key = """
    1. x^4 + 1 = (x^2 + 1)^2
    2. x = 2x

    """
  stdout = """
    Line 1, exercise 1: undecided, since the work limit ran out before the problem was fully factored
    Line 2, exercise 2: the answer to x should read prime

    Summary of 2 problems
      2 wrong: lines 1, 2

    """
  with_tool(() => {
    expect run_key("--corrections --work 0", key) == CommandResult { exit_code: 1, stdout }
  })
}

test "a correction shows its problem, so that a misread one can be seen" with scenarios {
  exercises = """
    1. x^3 + 2x^2    2. x^2 - 9
       - 3x - 6
    3. 3x(x - 2) + 5(x - 2)
    4. x^2 - 9
    (continued)

    """
  answers = """
    1. (x + 2)(x^2 - 3)  2. (x - 3)(x + 3)  4. (x - 3)(x + 3)

    """
  stdout = """
    #1: the answer to x^3 + 2x^2 should read x^2(x + 2)
    #2: the answer to x^2 - 3x - 15 should read prime
    #3: the answer to 3x^2 - x - 10 should read (x - 2)(3x + 5)
    #4: the answer to -9cdein^2otu + x^2 should read prime

    Summary of 4 problems
      3 wrong: #1, #2, #4
      1 unanswered: #3

    """
  with_tool(() => {
    expect run_book("--corrections", exercises, answers) == CommandResult { exit_code: 1, stdout }
  })
}

// What may get read into a problem, whether or not the book meant it to.
table Addition | text: Str {
  remark       | "(continued)"
  part         | "(B)"
  carried      | "- 3x - 6"
  square       | "+ y²"
  factor       | "[2θ - 4]"
  minus        | "* -1"
  zero         | "* 0"
  canceling    | "- x^2"
}

// No problem here has the letter w.
fn run_with_wrong_answer(options: Str, lines: [Text], is_book: Bool) -> CommandResult {
  if is_book { return run_book(options, lines.join("\n"), "1. w") }
  run_key(options, "{lines.join(" ")} = w")
}

test "each correction can be checked from its own line, however the problem was read" (
  additions: List<Addition>,
  is_book: Bool,
) with scenarios {
  lines = ["1. x^2 - 9"] + additions.first_items(5).map(addition => "{addition.text}")
  with_tool(() => {
    block = run_with_wrong_answer("", lines, is_book).stdout.lines().map(line => "{line}")
    shown = block.filter_map(line => line.strip_prefix("Problem:  "))[0]

    listed = run_with_wrong_answer("--corrections", lines, is_book).stdout
    (start, some(answer)) =
      listed.lines()[0].cut_text(" should read ") else panic("it isn't listed")
    expect start == "{block[0]}: the answer to {shown}"
    expect run_command("'{shown} = {answer}'").stdout.contains("Verdict:  right\n")
  })
}
