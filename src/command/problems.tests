// A problem on the command line, and the verdict on its answer.
import server/scenarios { CommandResult, run_command }
import /src/main { with_tool }

test "each move is written out" with scenarios {
  stdout = """
    Problem:  -4x^2 + 6x
      1. Take out the common factor -2x
           -4x^2 + 6x = -2x(2x - 3)
      2. 2x - 3 is unsplittable
           It has degree 1, and no common factor.
    Factored: -2x(2x - 3)

    """
  with_tool(() => {
    expect run_command("'-4x^2 + 6x'") == CommandResult { stdout }
  })
}

test "a problem that can't be read is refused" with scenarios {
  stderr = "factorit: Unreadable at column 5: expected ')'\n"
  with_tool(() => {
    expect run_command("'(x+1'") == CommandResult { exit_code: 2, stderr }
    expect run_command("'x = '").exit_code == 2
    expect run_command("'x = x = x'").exit_code == 2
    expect run_command("").exit_code == 2
    expect run_command("--work -1 x").exit_code == 2
  })
}

test "a right answer" with scenarios {
  stdout = """
    Problem:  x^2 - 4
    Factored: (x - 2)(x + 2)
    Book:     -(2 + x)(2 - x)
    Verdict:  right

    """
  with_tool(() => {
    expect run_command("--brief 'x^2 - 4 = -(2 + x)(2 - x)'") == CommandResult { stdout }
  })
}

test "an unfinished answer" with scenarios {
  stdout = """
    Problem:  2x^4 - 2
    Factored: 2(x - 1)(x + 1)(x^2 + 1)
    Book:     (2x² + 2)(x² − 1)
    Verdict:  unfinished
      x^2 - 1 still splits, into (x - 1)(x + 1).
      2x^2 + 2 still splits, into 2(x^2 + 1).

    """
  with_tool(() => {
    expect run_command("--brief '2x⁴ − 2 = (2x² + 2)(x² − 1)'")
      == CommandResult { exit_code: 1, stdout }
  })
}

test "a wrong answer" with scenarios {
  stdout = """
    Problem:  x^2 - x - 6
    Factored: (x - 3)(x + 2)
    Book:     (x - 2)(x + 3)
    Verdict:  wrong
      It multiplies out to x^2 + x - 6, which is off by 2x.
      At x = 1 it is -4, but the problem is -6.

    """
  with_tool(() => {
    expect run_command("--brief 'x^2 - x - 6 = (x - 2)(x + 3)'")
      == CommandResult { exit_code: 1, stdout }
  })
}

test "a wrong answer that agrees at 1 is shown at other numbers" with scenarios {
  stdout = """
    Problem:  x^2 - y^2
    Factored: (x - y)(x + y)
    Book:     (x - y)^2
    Verdict:  wrong
      It multiplies out to x^2 - 2xy + y^2, which is off by -2xy + 2y^2.
      At x = 3, y = 1 it is 4, but the problem is 8.

    """
  with_tool(() => {
    expect run_command("--brief 'x^2 - y^2 = (x - y)^2'") == CommandResult { exit_code: 1, stdout }
  })
}

test "a wrong answer is wrong even if its values are too large to work out" with scenarios {
  with_tool(() => {
    run = run_command("--brief --work 0 'x^10000000 - x = x^10000000 - 1'")
    expect run.exit_code == 1
    expect run.stdout.ends_with(
      "Verdict:  wrong\n  It multiplies out to x^10000000 - 1, which is off by x - 1.\n"
    )
  })
}

test "a piece is marked undecided when the work runs out" with scenarios {
  stdout = """
    Problem:  x^2 - 1
      1. x^2 - 1 is undecided
           The work limit ran out before a split or a proof was found.
    Factored: x^2 - 1
      Undecided, and may split further: x^2 - 1

    """
  with_tool(() => {
    expect run_command("--work 0 x^2-1") == CommandResult { exit_code: 3, stdout }
  })
}

test "a problem that's too large to multiply out is undecided" with scenarios {
  stdout = "Undecided: it's too large to multiply out within the work limit.\n"
  with_tool(() => {
    expect run_command("x^99999999999") == CommandResult { exit_code: 3, stdout }
  })
}

test "a book's answer is proved right even where the search for it ran out" with scenarios {
  stdout = """
    Problem:  x^4 + x^3 + 3x^2 + x + 2
      1. x^4 + x^3 + 3x^2 + x + 2 is undecided
           The work limit ran out before a split or a proof was found.
    Factored: x^4 + x^3 + 3x^2 + x + 2
      Undecided, and may split further: x^4 + x^3 + 3x^2 + x + 2
    Book:     (x^2 + 1)(x^2 + x + 2)
    Verdict:  right
        1. x^2 + 1 is unsplittable
             Its discriminant b^2 - 4ac is -4, which is negative.
        2. x^2 + x + 2 is unsplittable
             Its discriminant b^2 - 4ac is -7, which is negative.

    """
  with_tool(() => {
    arguments = "--work 5000 'x^4 + x^3 + 3x^2 + x + 2 = (x^2 + 1)(x^2 + x + 2)'"
    expect run_command(arguments) == CommandResult { stdout }
  })
}

test "an answer that can't be judged within the limit is undecided" with scenarios {
  with_tool(() => {
    stubborn = run_command("--work 1000 'x^4 + 1 = x^4 + 1'")
    expect stubborn.exit_code == 3
    expect stubborn.stdout.ends_with(
      "undecided\n  It multiplies back, but the work limit ran out on x^4 + 1.\n"
    )

    huge = run_command("'x = x^99999999999'")
    expect huge.exit_code == 3
    expect huge.stdout.ends_with("undecided\n  It's too large to compare within the work limit.\n")
  })
}
