// Runs the real main on a simulated machine, for the tests in command/.
import server/scenarios { CommandResult, run_command, write_file }

pub fn with_tool(scene: fn()) { scenarios.run(main, autostart: false, scene) }

pub fn run_key(options: Str, key: [u8]) -> CommandResult {
  write_file("key.txt", key)
  run_command("{options} --key key.txt")
}

pub fn run_book(options: Str, exercises: [u8], answers: [u8]) -> CommandResult {
  write_file("ex.txt", exercises)
  write_file("ans.txt", answers)
  run_command("{options} --exercises ex.txt --answers ans.txt")
}

test "a book's file that can't be read, or has no entries, is named with no report" with scenarios {
  empty = each("", "Section 1\n# to come\n", "x^2 - 1\n(a) x")
  with_tool(() => {
    expect run_book("--brief", "1. x^2 - 1\n", empty) == CommandResult {
      exit_code: 2,
      stderr: "factorit: \"ans.txt\" has no numbered entries in it\n",
    }

    expect run_command("--exercises ex.txt --answers lost.txt")
      == CommandResult { exit_code: 2, stderr: "factorit: \"lost.txt\": no such file or folder\n" }
    expect run_book("", empty, "1. x") == CommandResult {
      exit_code: 2,
      stderr: "factorit: \"ex.txt\" has no numbered entries in it\n",
    }
  })
}

test "a book's lines end as a key's do, and its headings are shown safely" with scenarios {
  exercises = "\u{feff}Review \u{1b}\r\n1. x +\r\n1.\r\n# aside\r2. y\r\n"
  stdout = """
    Review \u{fffd} #1
    From:     ex.txt:2, ans.txt:2
    Problem:  x + 1
    Factored: x + 1
    Book:     prime
    Verdict:  right

    ex.txt:4
    Unreadable at ex.txt:4, column 8: a line has to end with LF or CR LF

    Summary of 2 problems
      1 unreadable: ex.txt:4
      1 right

    """
  with_tool(() => {
    expect run_book("--brief", exercises, "review \u{1b}\n1. prime")
      == CommandResult { exit_code: 2, stdout }
  })
}

test "a book's summary and exit code put first what most needs attention" with scenarios {
  summary = """
    Summary of 9 problems
      1 unreadable: #9
      1 wrong: #8
      1 unfinished: #7
      1 repeated: #6
      1 unanswered: #5
      1 unmatched: #4
      1 undecided: #2
      1 right
      1 factored, with no answer to check

    """
  huge = "2. x^99999999999"
  with_tool(() => {
    all = run_book(
      "--odd",
      "0. x 1. x {huge} 5. x 6. x 7. 2x + 2 8. x 9. ?",
      "1. x 4. x 6. x 6. x 7. 2x + 2 8. y",
    )
    expect all.exit_code == 2 and all.stdout.ends_with(summary)
    for answers in ["2. x", "1. x 1. x", "1. x 4. x"] {
      expect run_book("--odd", "1. x {huge}", answers).exit_code == 1
    }
  })
}

test "a book's answers are matched by number, in any order" with scenarios {
  exercises = "1. x^2 - 9   2. x^2 + 1.\n"
  answers = "02. Prime.\n1. (x + 3)(x - 3).\n"
  stdout = """
    #1
    From:     ex.txt:1, ans.txt:2
    Problem:  x^2 - 9
      1. Difference of squares
           A^2 - B^2 = (A - B)(A + B), with A = x and B = 3
           x^2 - 9 = (x - 3)(x + 3)
      2. x - 3 is unsplittable
           It has degree 1, and no common factor.
      3. x + 3 is unsplittable
           It has degree 1, and no common factor.
    Factored: (x - 3)(x + 3)
    Book:     (x + 3)(x - 3)
    Verdict:  right

    #2
    From:     ex.txt:1, ans.txt:1
    Problem:  x^2 + 1
      1. x^2 + 1 is unsplittable
           Its discriminant b^2 - 4ac is -4, which is negative.
    Factored: x^2 + 1
    Book:     Prime
    Verdict:  right

    Summary of 2 problems
      2 right

    """
  with_tool(() => {
    expect run_book("", exercises, answers) == CommandResult { stdout }
  })
}

test "a book's numbers restart in each section, and may have parts" with scenarios {
  exercises = """
    Section 6.1
    # Factor completely.
    1. x^2 + 5x + 6\t2. 2x^2 - 2

    Chapter  6 Review
    1. (a) 4x^2 - 9   (b) x^3 - 8
       (c) x^4 + 4

    """
  answers = """
    CHAPTER 6 REVIEW
    1. (a) (2x + 3)(2x - 3); (b) (x - 2)(x^2 - 2x + 4); (c) prime
    section 6.1
    1. (x + 3)(x + 2), 2. (2x + 2)(x - 1)

    """
  stdout = """
    Section 6.1 #1
    From:     ex.txt:3, ans.txt:4
    Problem:  x^2 + 5x + 6
    Factored: (x + 2)(x + 3)
    Book:     (x + 3)(x + 2)
    Verdict:  right

    Section 6.1 #2
    From:     ex.txt:3, ans.txt:4
    Problem:  2x^2 - 2
    Factored: 2(x - 1)(x + 1)
    Book:     (2x + 2)(x - 1)
    Verdict:  unfinished
      2x + 2 still splits, into 2(x + 1).

    Chapter 6 Review #1(a)
    From:     ex.txt:6, ans.txt:2
    Problem:  4x^2 - 9
    Factored: (2x - 3)(2x + 3)
    Book:     (2x + 3)(2x - 3)
    Verdict:  right

    Chapter 6 Review #1(b)
    From:     ex.txt:6, ans.txt:2
    Problem:  x^3 - 8
    Factored: (x - 2)(x^2 + 2x + 4)
    Book:     (x - 2)(x^2 - 2x + 4)
    Verdict:  wrong
      It multiplies out to x^3 - 4x^2 + 8x - 8, which is off by -4x^2 + 8x.
      At x = 1 it is -3, but the problem is -7.

    Chapter 6 Review #1(c)
    From:     ex.txt:7, ans.txt:2
    Problem:  x^4 + 4
    Factored: (x^2 - 2x + 2)(x^2 + 2x + 2)
    Book:     prime
    Verdict:  wrong
      It splits, into (x^2 - 2x + 2)(x^2 + 2x + 2).

    Summary of 5 problems
      2 wrong: Chapter 6 Review #1(b), Chapter 6 Review #1(c)
      1 unfinished: Section 6.1 #2
      2 right

    """
  with_tool(() => {
    expect run_book("--brief", exercises, answers) == CommandResult { exit_code: 1, stdout }
  })
}

test "a book's entries may carry on over lines" with scenarios {
  exercises = """
    1. x^3 + 2x^2
       - 3x - 6   2. x^3 -
    27.   3. x^4 - 1   4. 3x^2 + 6x

    """
  answers = """
    1. (x + 2)(x^2 - 3)  2. (x - 3)(x^2 +
    3x + 9)  3. (x^2 + 1)
    (x + 1)(x - 1)  4.
    3x(x + 2)

    """
  stdout = """
    #1
    From:     ex.txt:1, ans.txt:1
    Problem:  x^3 + 2x^2 - 3x - 6
    Factored: (x + 2)(x^2 - 3)
    Book:     (x + 2)(x^2 - 3)
    Verdict:  right

    #2
    From:     ex.txt:2, ans.txt:1
    Problem:  x^3 - 27
    Factored: (x - 3)(x^2 + 3x + 9)
    Book:     (x - 3)(x^2 + 3x + 9)
    Verdict:  right

    #3
    From:     ex.txt:3, ans.txt:2
    Problem:  x^4 - 1
    Factored: (x - 1)(x + 1)(x^2 + 1)
    Book:     (x^2 + 1) (x + 1)(x - 1)
    Verdict:  right

    #4
    From:     ex.txt:3, ans.txt:3
    Problem:  3x^2 + 6x
    Factored: 3x(x + 2)
    Book:     3x(x + 2)
    Verdict:  right

    Summary of 4 problems
      4 right

    """
  with_tool(() => {
    expect run_book("--brief", exercises, answers) == CommandResult { stdout }
  })
}

test "a book's repeated, absent and misnumbered answers are reported" with scenarios {
  exercises = """
    Lesson 4-2
    1. x^2 - 1  2. x^2 - 4  3. x^2 - 16
    4. (a) x^2 + x
    5. x^2 - 25
    5. x^2 - 36

    """
  answers = """
    Lesson 4-2
    1. (x - 1)(x + 1)  3. (x - 4)(x + 4)  4. x(x + 1)
    Lesson 4-3
    2. (x - 2)(x + 2)
    Lesson 4-2
    3. (x - 4)(x + 4)

    """
  stdout = """
    Lesson 4-2 #1
    From:     ex.txt:2, ans.txt:2
    Problem:  x^2 - 1
    Factored: (x - 1)(x + 1)
    Book:     (x - 1)(x + 1)
    Verdict:  right

    Lesson 4-2 #2
    From:     ex.txt:2
    Problem:  x^2 - 4
    Factored: (x - 2)(x + 2)
    Verdict:  unanswered

    Lesson 4-2 #3
    From:     ex.txt:2, ans.txt:2, ans.txt:6
    Verdict:  repeated

    Lesson 4-2 #4(a)
    From:     ex.txt:3
    Problem:  x^2 + x
    Factored: x(x + 1)
    Verdict:  unanswered

    Lesson 4-2 #5
    From:     ex.txt:4, ex.txt:5
    Verdict:  repeated

    Lesson 4-2 #4
    From:     ans.txt:2
    Book:     x(x + 1)
    Verdict:  unmatched

    Lesson 4-3 #2
    From:     ans.txt:4
    Book:     (x - 2)(x + 2)
    Verdict:  unmatched

    Summary of 7 problems
      2 repeated: Lesson 4-2 #3, Lesson 4-2 #5
      2 unanswered: Lesson 4-2 #2, Lesson 4-2 #4(a)
      2 unmatched: Lesson 4-2 #4, Lesson 4-3 #2
      1 right

    """
  with_tool(() => {
    expect run_book("--brief", exercises, answers) == CommandResult { exit_code: 1, stdout }
  })
}

test "with --odd an even exercise needs no answer, but one that it has is judged" with scenarios {
  exercises = "1. x^2 - 1  2. x^2 - 4  3. x^2 - 9  4. x^2 - 16\n"
  answers = "1. (x + 1)(x - 1)  4. (x - 4)^2\n"
  stdout = """
    #1
    From:     ex.txt:1, ans.txt:1
    Problem:  x^2 - 1
    Factored: (x - 1)(x + 1)
    Book:     (x + 1)(x - 1)
    Verdict:  right

    #2
    From:     ex.txt:1
    Problem:  x^2 - 4
    Factored: (x - 2)(x + 2)

    #3
    From:     ex.txt:1
    Problem:  x^2 - 9
    Factored: (x - 3)(x + 3)
    Verdict:  unanswered

    #4
    From:     ex.txt:1, ans.txt:1
    Problem:  x^2 - 16
    Factored: (x - 4)(x + 4)
    Book:     (x - 4)^2
    Verdict:  wrong
      It multiplies out to x^2 - 8x + 16, which is off by -8x + 32.
      At x = 1 it is 9, but the problem is -15.

    Summary of 4 problems
      1 wrong: #4
      1 unanswered: #3
      1 right
      1 factored, with no answer to check

    """
  with_tool(() => {
    expect run_book("--brief --odd", exercises, answers) == CommandResult { exit_code: 1, stdout }
  })
}

test "a book's stray lines and mistakes are placed in their files" with scenarios {
  exercises = """
    Section 2
    Factor as in Example 3.
    1. 2x + 1  2. x^2 - 1  3. x^2 - 4
    # 4. (a) x^2 - 9
    (b) x^2 - 16

    """
  answers = """
    Section 2
    1. 2(x +
      1/2)  2. x^2 - 1 = (x - 1)(x + 1)
    3. (x - 2)(x + 2)

    """
  stdout = """
    ex.txt:2
    Unreadable: it isn't a heading, and has no exercise number

    Section 2 #1
    From:     ex.txt:3, ans.txt:2
    Unreadable at ans.txt:3, column 4: expected ')' and not '/', since only whole numbers are allowed

    Section 2 #2
    From:     ex.txt:3, ans.txt:3
    Unreadable at ans.txt:3, column 20: didn't expect '='

    Section 2 #3
    From:     ex.txt:3, ans.txt:4
    Problem:  x^2 - 4
    Factored: (x - 2)(x + 2)
    Book:     (x - 2)(x + 2)
    Verdict:  right

    ex.txt:5
    Unreadable: it isn't a heading, and has no exercise number

    Summary of 5 problems
      4 unreadable: ex.txt:2, Section 2 #1, Section 2 #2, ex.txt:5
      1 right

    """
  with_tool(() => {
    expect run_book("--brief", exercises, answers) == CommandResult { exit_code: 2, stdout }
  })
}

test "the work limit applies to a book" with scenarios {
  exercises = "1. x^4 + 1\n2. x^4 + 2\n"
  answers = "1. prime\n"
  stdout = """
    #1
    From:     ex.txt:1, ans.txt:1
    Problem:  x^4 + 1
    Factored: x^4 + 1
      Undecided, and may split further: x^4 + 1
    Book:     prime
    Verdict:  undecided
      The work limit ran out on x^4 + 1.

    #2
    From:     ex.txt:2
    Problem:  x^4 + 2
    Factored: x^4 + 2
      Undecided, and may split further: x^4 + 2

    Summary of 2 problems
      2 undecided: #1, #2

    """
  with_tool(() => {
    expect run_book("--brief --work 0 --odd", exercises, answers)
      == CommandResult { exit_code: 3, stdout }
  })
}

test "a heading's line may hold entries" with scenarios {
  exercises = """
    Section 6.1
    1. x^2 - 1
    2. (a) x^2 + 1
    Chapter 6. Factoring
    1. x^2 - 4
    Lesson 4 - 2.
    1. 2x + 2

    """
  answers = """
    Section 6.1  1. (x - 1)^2   2.
    (a) prime
    Chapter 6. Factoring  1. (x - 2)
    (x + 2)
    Lesson 4 - 2.  1. 2(x + ?)

    """
  stdout = """
    Section 6.1 #1
    From:     ex.txt:2, ans.txt:1
    Problem:  x^2 - 1
    Factored: (x - 1)(x + 1)
    Book:     (x - 1)^2
    Verdict:  wrong
      It multiplies out to x^2 - 2x + 1, which is off by -2x + 2.
      At x = 2 it is 1, but the problem is 3.

    Section 6.1 #2(a)
    From:     ex.txt:3, ans.txt:2
    Problem:  x^2 + 1
    Factored: x^2 + 1
    Book:     prime
    Verdict:  right

    Chapter 6. Factoring #1
    From:     ex.txt:5, ans.txt:3
    Problem:  x^2 - 4
    Factored: (x - 2)(x + 2)
    Book:     (x - 2) (x + 2)
    Verdict:  right

    Lesson 4 - 2. #1
    From:     ex.txt:7, ans.txt:5
    Unreadable at ans.txt:5, column 25: didn't expect '?'

    Summary of 4 problems
      1 unreadable: Lesson 4 - 2. #1
      1 wrong: Section 6.1 #1
      2 right

    """
  with_tool(() => {
    expect run_book("--brief", exercises, answers) == CommandResult { exit_code: 2, stdout }
  })
}

test "a key's faulty answers are listed with what they should read" with scenarios {
  key = """
    1. x^2 - 9 = (x - 3)^2
    2. x^2 + 5x + 6 = (x + 3)(x + 2)
    3. x^4 - 16 = (x^2 + 4)(x^2 - 4)
    4. x^3 - 8
    -3x^2 + 12 = prime

    """
  stdout = """
    Line 1, exercise 1: the answer to x^2 - 9 should read (x - 3)(x + 3)
    Line 3, exercise 3: the answer to x^4 - 16 should read (x - 2)(x + 2)(x^2 + 4)
    Line 5: the answer to -3x^2 + 12 should read -3(x - 2)(x + 2)

    Summary of 5 problems
      2 wrong: lines 1, 5
      1 unfinished: line 3
      1 right
      1 factored, with no answer to check: line 4

    """
  with_tool(() => {
    expect run_key("--corrections", key) == CommandResult { exit_code: 1, stdout }
  })
}

test "a correction may be prime, or a number" with scenarios {
  key = """
    1. x^2 + 9 = (x + 3)^2
    2. -x^2 - 1 = (1 - x)(1 + x)
    3. (x + 1)^2 - x^2 - 2x + 5 = 5
    4. x^2 + 2x + 1 = prime
    5. 2x^2 + 2 = prime

    """
  stdout = """
    Line 1, exercise 1: the answer to x^2 + 9 should read prime
    Line 2, exercise 2: the answer to -x^2 - 1 should read prime
    Line 3, exercise 3: the answer to 6 should read 6
    Line 4, exercise 4: the answer to x^2 + 2x + 1 should read (x + 1)^2
    Line 5, exercise 5: the answer to 2x^2 + 2 should read 2(x^2 + 1)

    Summary of 5 problems
      5 wrong: lines 1, 2, 3, 4, 5

    """
  with_tool(() => {
    expect run_key("--brief --corrections", key) == CommandResult { exit_code: 1, stdout }
  })
}

test "with nothing to correct, only the summary is printed" with scenarios {
  key = """
    1. x^2 - 1 = (x + 1)(x - 1)
    2. x^2 + 1 = prime

    """
  stdout = """
    Summary of 2 problems
      2 right

    """
  with_tool(() => {
    expect run_key("--corrections", key) == CommandResult { stdout }
  })
}

test "a book's corrections include its missing answers" with scenarios {
  exercises = """
    Section 6.1
    1. 6x^2 + 9x   2. x^2 - 25   3. (a) x^4 - 81   (b) x^2 + 4
    Section 6.2
    1. 8a^3 - 27b^3   3. x^3 - x

    """
  answers = """
    Section 6.2
    1. (2a - 3b)(4a^2 - 6ab + 9b^2)
    Section 6.1
    1. 3x(2x + 3)   3. (a) (x^2 + 9)(x^2 - 9)

    """
  stdout = """
    Section 6.1 #3(a): the answer to x^4 - 81 should read (x - 3)(x + 3)(x^2 + 9)
    Section 6.1 #3(b): the answer to x^2 + 4 should read prime
    Section 6.2 #1: the answer to 8a^3 - 27b^3 should read (2a - 3b)(4a^2 + 6ab + 9b^2)
    Section 6.2 #3: the answer to x^3 - x should read x(x - 1)(x + 1)

    Summary of 6 problems
      1 wrong: Section 6.2 #1
      1 unfinished: Section 6.1 #3(a)
      2 unanswered: Section 6.1 #3(b), Section 6.2 #3
      1 right
      1 factored, with no answer to check

    """
  with_tool(() => {
    expect run_book("--corrections --odd", exercises, answers)
      == CommandResult { exit_code: 1, stdout }
  })
}

test "what's unreadable, repeated or unmatched gets no correction" with scenarios {
  exercises = """
    Factor completely.
    1. x^2 - 1   2. x^2 - 4   3. x^2 - 9   4. x^2 - 16

    """
  answers = """
    1. (x - 1)^2   1. (x - 1)(x + 1)   2. (x - 2)(x + 2   3. (x + 3)^2   5. (x - 4)(x + 4)

    """
  stdout = """
    #3: the answer to x^2 - 9 should read (x - 3)(x + 3)
    #4: the answer to x^2 - 16 should read (x - 4)(x + 4)

    Summary of 6 problems
      2 unreadable: ex.txt:1, #2
      1 wrong: #3
      1 repeated: #1
      1 unanswered: #4
      1 unmatched: #5

    """
  with_tool(() => {
    expect run_book("--corrections", exercises, answers) == CommandResult { exit_code: 2, stdout }
  })
}

test "an answer stays on the list when its correction is undecided" with scenarios {
  stdout = """
    #1: undecided, since the work limit ran out before the problem was fully factored
    #2: undecided, since the work limit ran out before the problem was fully factored
    #3: undecided, since the work limit ran out before the problem was fully factored

    Summary of 4 problems
      2 wrong: #1, #2
      1 unanswered: #3
      1 undecided: #4

    """
  exercises = "1. x^4 + 1  2. 2x^4 + 2  3. x^99999999999  4. x^4 + 1"
  with_tool(() => {
    expect run_book("--corrections --work 3000", exercises, "1. x  2. prime  4. prime")
      == CommandResult { exit_code: 1, stdout }
  })
}

// An empty answer is left out. `due` is what the answer should read.
table Pair   | problem: Str | answer: Str       | due: Str {
  right      | "x^2 - 1"    | "(x + 1)(x - 1)"  | "(x - 1)(x + 1)"
  wrong      | "4 - x^2"    | "(x - 2)(x + 2)"  | "-(x - 2)(x + 2)"
  unfinished | "2x^2 - 2"   | "(2x + 2)(x - 1)" | "2(x - 1)(x + 1)"
  not_prime  | "x^2 + x"    | "prime"           | "x(x + 1)"
  prime      | "x^2 + 4"    | "(x + 2)^2"       | "prime"
  number     | "x - x"      | "x"               | "0"
  no_answer  | "x^3 - x"    | ""                | "x(x - 1)(x + 1)"
  unreadable | "x/2"        | ""                | ""
  undecided  | "x"          | "x^99999999999"   | ""
}

// Takes a run that printed a block for each pair, and returns what it would be with --corrections.
fn as_listed(run: CommandResult, pairs: [Pair]) -> CommandResult {
  blocks = run.stdout.split_text("\n\n").list()
  var listed = ""
  for at, pair in pairs {
    lines = blocks[at].lines()
    if ["wrong", "unfinished", "unanswered"].any(word => lines.has("Verdict:  {word}")) {
      problem = lines.filter_map(line => line.strip_prefix("Problem:  "))[0]
      listed.add("{lines[0]}: the answer to {problem} should read {pair.due}\n")
    }
  }

  if not listed.is_empty() { listed.add("\n") }
  CommandResult { ..run, stdout: listed + blocks[pairs.size] }
}

test "a key's list has just its faulty blocks, with the same summary and exit code" (
  first: Pair,
  others: List<Pair>,
) with scenarios {
  pairs = [first] + others
  key = pairs
    .map(pair => "1. {pair.problem}{if pair.answer == "" { "" } else { " = " }}{pair.answer}")
    .join("\n")
  with_tool(() => {
    expect run_key("--corrections", key) == as_listed(run_key("", key), pairs)
  })
}

test "a book's list has just its faulty blocks, with the same summary and exit code" (
  drawn: List<Pair>,
  is_odd: Bool,
) with scenarios {
  pairs = [Pair.right] + drawn
  var exercises = "Lesson 1", answers = "Lesson 1"
  for at, pair in pairs {
    exercises.add("  {at}. {pair.problem}")
    if pair.answer != "" { answers.add("  {at}. {pair.answer}") }
  }

  options = if is_odd { "--odd" } else { "" }
  with_tool(() => {
    expect run_book("--corrections {options}", exercises, answers)
      == as_listed(run_book(options, exercises, answers), pairs)
  })
}

test "a heading that seems to hold an entry is stray" with scenarios {
  exercises = """
    Section 6.1
    1. x^2 - 1
    Review  1. x^2 - 1
    Section 6.2 - 1. x^2 - 4

    """
  answers = """
    Section 6.1
    1. (x - 1)(x + 1)
    Review  1. (x - 1)^2
    Section 6.2 - 1. (x - 2)^2

    """
  stdout = """
    Section 6.1 #1
    From:     ex.txt:2, ans.txt:2
    Problem:  x^2 - 1
    Factored: (x - 1)(x + 1)
    Book:     (x - 1)(x + 1)
    Verdict:  right

    ex.txt:3
    Unreadable: this heading seems to hold an entry

    ex.txt:4
    Unreadable: this heading seems to hold an entry

    ans.txt:3
    Unreadable: this heading seems to hold an entry

    ans.txt:4
    Unreadable: this heading seems to hold an entry

    Summary of 5 problems
      4 unreadable: ex.txt:3, ex.txt:4, ans.txt:3, ans.txt:4
      1 right

    """
  with_tool(() => {
    expect run_book("--brief", exercises, answers) == CommandResult { exit_code: 2, stdout }
  })
}

test "a stray heading starts no section and holds no entries, but a title may have a formula"
    with scenarios {
  exercises = """
    Section 6.4 Factoring x^2 + bx + c
    1. x^2 + 5x + 6
    Chapter 7. Sums of cubes  1. x^3 + 8
    Review  1. ab + ac  2. x^2 - 4
    3. x^2 + 1

    """
  answers = """
    Section 6.4 Factoring x^2 + bx + c  1. (x + 2)(x + 3)
    Chapter 7. Sums of cubes
    1. (x + 2)(x^2 - 2x + 4)  3. prime

    """
  stdout = """
    Section 6.4 Factoring x^2 + bx + c #1
    From:     ex.txt:2, ans.txt:1
    Problem:  x^2 + 5x + 6
    Factored: (x + 2)(x + 3)
    Book:     (x + 2)(x + 3)
    Verdict:  right

    Chapter 7. Sums of cubes #1
    From:     ex.txt:3, ans.txt:3
    Problem:  x^3 + 8
    Factored: (x + 2)(x^2 - 2x + 4)
    Book:     (x + 2)(x^2 - 2x + 4)
    Verdict:  right

    ex.txt:4
    Unreadable: this heading seems to hold an entry

    Chapter 7. Sums of cubes #3
    From:     ex.txt:5, ans.txt:3
    Problem:  x^2 + 1
    Factored: x^2 + 1
    Book:     prime
    Verdict:  right

    Summary of 4 problems
      1 unreadable: ex.txt:4
      3 right

    """
  with_tool(() => {
    expect run_book("--brief", exercises, answers) == CommandResult { exit_code: 2, stdout }
  })
}

test "a correction shows its problem, so that a misread one can be seen" with scenarios {
  exercises = """
    1. x^3 + 2x^2    2. x^2 - 9
       - 3x - 6
    3. 3x(x - 2) + 5(x - 2)
    4. x^2 - 9
    (continued)

    """
  answers = """
    1. (x + 2)(x^2 - 3)  2. (x - 3)(x + 3)  4. (x - 3)(x + 3)

    """
  stdout = """
    #1: the answer to x^3 + 2x^2 should read x^2(x + 2)
    #2: the answer to x^2 - 3x - 15 should read prime
    #3: the answer to 3x^2 - x - 10 should read (x - 2)(3x + 5)
    #4: the answer to -9cdein^2otu + x^2 should read prime

    Summary of 4 problems
      3 wrong: #1, #2, #4
      1 unanswered: #3

    """
  with_tool(() => {
    expect run_book("--corrections", exercises, answers) == CommandResult { exit_code: 1, stdout }
  })
}

// What may get read into a problem, whether or not the book meant it to.
table Addition | text: Str {
  remark       | "(continued)"
  part         | "(B)"
  carried      | "- 3x - 6"
  square       | "+ y²"
  factor       | "[2θ - 4]"
  minus        | "* -1"
  zero         | "* 0"
  canceling    | "- x^2"
}

// No problem here has the letter w.
fn run_with_wrong_answer(options: Str, lines: [Text], is_book: Bool) -> CommandResult {
  if is_book { return run_book(options, lines.join("\n"), "1. w") }
  run_key(options, "{lines.join(" ")} = w")
}

test "each correction can be checked from its own line, however the problem was read" (
  additions: List<Addition>,
  is_book: Bool,
) with scenarios {
  lines = ["1. x^2 - 9"] + additions.first_items(5).map(addition => "{addition.text}")
  with_tool(() => {
    block = run_with_wrong_answer("", lines, is_book).stdout.lines().map(line => "{line}")
    shown = block.filter_map(line => line.strip_prefix("Problem:  "))[0]

    listed = run_with_wrong_answer("--corrections", lines, is_book).stdout
    (start, some(answer)) =
      listed.lines()[0].cut_text(" should read ") else panic("it isn't listed")
    expect start == "{block[0]}: the answer to {shown}"
    expect run_command("'{shown} = {answer}'").stdout.contains("Verdict:  right\n")
  })
}

test "only a line that gives an answer shows its problem" with scenarios {
  key = """
    1. x^4 + 1 = (x^2 + 1)^2
    2. x = 2x

    """
  stdout = """
    Line 1, exercise 1: undecided, since the work limit ran out before the problem was fully factored
    Line 2, exercise 2: the answer to x should read prime

    Summary of 2 problems
      2 wrong: lines 1, 2

    """
  with_tool(() => {
    expect run_key("--corrections --work 0", key) == CommandResult { exit_code: 1, stdout }
  })
}
