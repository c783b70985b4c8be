// What's taken for a label in a key, and how it's shown.
import server/scenarios { CommandResult, run_command }
import /src/main { run_key, with_tool }

test "a label in brackets, or a number with a tab, isn't part of the problem" with scenarios {
  key = """
    (a) x^2 - 1 = (x - 1)(x + 1)
    (2) x^2 - 4 = (x - 2)(x + 2)
    3(a) x^2 + 4 = prime
    3. (b) x^2 - 9 = (x + 3)(x - 3)
    Review 4: (c) (ii) 2x^2 - 2 = (2x + 2)(x - 1)
    12\tx^2 - 25 = (x - 5)(x + 5)
    """
  stdout = """
    Line 1, exercise (a)
    Problem:  x^2 - 1
    Factored: (x - 1)(x + 1)
    Book:     (x - 1)(x + 1)
    Verdict:  right

    Line 2, exercise (2)
    Problem:  x^2 - 4
    Factored: (x - 2)(x + 2)
    Book:     (x - 2)(x + 2)
    Verdict:  right

    Line 3, exercise 3(a)
    Problem:  x^2 + 4
    Factored: x^2 + 4
    Book:     prime
    Verdict:  right

    Line 4, exercise 3 (b)
    Problem:  x^2 - 9
    Factored: (x - 3)(x + 3)
    Book:     (x + 3)(x - 3)
    Verdict:  right

    Line 5, exercise Review 4 (c) (ii)
    Problem:  2x^2 - 2
    Factored: 2(x - 1)(x + 1)
    Book:     (2x + 2)(x - 1)
    Verdict:  unfinished
      2x + 2 still splits, into 2(x + 1).

    Line 6, exercise 12
    Problem:  x^2 - 25
    Factored: (x - 5)(x + 5)
    Book:     (x - 5)(x + 5)
    Verdict:  right

    Summary of 6 problems
      1 unfinished: line 5
      5 right

    """
  with_tool(() => {
    expect run_key("--brief", key) == CommandResult { exit_code: 1, stdout }
  })
}

test "a label keeps its closing bracket, unless that closes nothing" with scenarios {
  key = """
    3(a): x^2 - 1 = (x - 1)^2
    Review 4 (b): x^2 - 4 = prime
    (c): 2x^2 - 2 = (2x + 2)(x - 1)
    3a) x^2 + 1 = (x + 1)^2
    3a): x^2 - 9 = (x - 3)^2
    3 (a) x^2 - 1 = (x - 1)(x + 1)

    """
  stdout = """
    Line 1, exercise 3(a): the answer to x^2 - 1 should read (x - 1)(x + 1)
    Line 2, exercise Review 4 (b): the answer to x^2 - 4 should read (x - 2)(x + 2)
    Line 3, exercise (c): the answer to 2x^2 - 2 should read 2(x - 1)(x + 1)
    Line 4, exercise 3a: the answer to x^2 + 1 should read prime
    Line 5, exercise 3a: the answer to x^2 - 9 should read (x - 3)(x + 3)
    Line 6: the answer to 3ax^2 - 1 should read prime

    Summary of 6 problems
      5 wrong: lines 1, 2, 4, 5, 6
      1 unfinished: line 3

    """
  with_tool(() => {
    expect run_key("--corrections", key) == CommandResult { exit_code: 1, stdout }
  })
}

test "a product isn't taken for a label, and nor is anything in an answer" with scenarios {
  key = """
    (2)(x + 1) = 2(x + 1)
    12 x^2 + 12 = 12(x^2 + 1)
    3. 2x + 2 = (2) (x + 1)
    """
  stdout = """
    Line 1
    Problem:  2x + 2
    Factored: 2(x + 1)
    Book:     2(x + 1)
    Verdict:  right

    Line 2
    Problem:  12x^2 + 12
    Factored: 12(x^2 + 1)
    Book:     12(x^2 + 1)
    Verdict:  right

    Line 3, exercise 3
    Problem:  2x + 2
    Factored: 2(x + 1)
    Book:     (2) (x + 1)
    Verdict:  right

    Summary of 3 problems
      3 right

    """
  with_tool(() => { expect run_key("--brief", key) == CommandResult { stdout } })
}

test "a problem before a colon isn't taken for a label" with scenarios {
  with_tool(() => {
    run = run_command("--brief --key -", input: "1. x^2 - 1: (x - 1)(x + 2)")
    expect run.exit_code == 2
    expect run.stdout.starts_with("Line 1, exercise 1\nUnreadable at column 11: didn't expect ':'")
  })
}

test "a problem on the command line has no label" with scenarios {
  stdout = """
    Problem:  2x + 2
    Factored: 2(x + 1)
    Book:     2(x + 1)
    Verdict:  right

    """
  with_tool(() => {
    expect run_command("--brief '(2) (x + 1) = 2(x + 1)'") == CommandResult { stdout }
  })
}
