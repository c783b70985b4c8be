// Answers that say "prime".
import server/scenarios { CommandResult, run_command }
import /src/main { run_key, with_tool }

test "prime is right for a problem that's proved unsplittable" with scenarios {
  stdout = """
    Problem:  x^2 + 1
      1. x^2 + 1 is unsplittable
           Its discriminant b^2 - 4ac is -4, which is negative.
    Factored: x^2 + 1
    Book:     prime
    Verdict:  right

    """
  with_tool(() => {
    expect run_command("'x^2 + 1 = prime'") == CommandResult { stdout }
  })
}

test "prime is wrong for a problem that splits" with scenarios {
  stdout = """
    Problem:  x^4 + 4
    Factored: (x^2 - 2x + 2)(x^2 + 2x + 2)
    Book:     Not factorable.
    Verdict:  wrong
      It splits, into (x^2 - 2x + 2)(x^2 + 2x + 2).

    """
  with_tool(() => {
    expect run_command("--brief 'x^4 + 4 = Not factorable.'")
      == CommandResult { exit_code: 1, stdout }
  })
}

test "a common number or a repeat isn't prime, but a minus sign is no split" with scenarios {
  key = """
    1. 2x + 2 = PRIME
    2. x^2 + 2x + 1 = irreducible
    3. -x^2 - 9 = cannot be factored
    4. 6x^2 = prime
    5. x = does not factor
    """
  stdout = """
    Line 1, exercise 1
    Problem:  2x + 2
    Factored: 2(x + 1)
    Book:     PRIME
    Verdict:  wrong
      It splits, into 2(x + 1).

    Line 2, exercise 2
    Problem:  x^2 + 2x + 1
    Factored: (x + 1)^2
    Book:     irreducible
    Verdict:  wrong
      It splits, into (x + 1)^2.

    Line 3, exercise 3
    Problem:  -x^2 - 9
    Factored: -(x^2 + 9)
    Book:     cannot be factored
    Verdict:  right

    Line 4, exercise 4
    Problem:  6x^2
    Factored: 6x^2
    Book:     prime
    Verdict:  wrong
      It splits, into 6x^2.

    Line 5, exercise 5
    Problem:  x
    Factored: x
    Book:     does not factor
    Verdict:  right

    Summary of 5 problems
      3 wrong: lines 1, 2, 4
      2 right

    """
  with_tool(() => {
    expect run_key("--brief", key) == CommandResult { exit_code: 1, stdout }
  })
}

test "prime is undecided when the work runs out" with scenarios {
  stdout = """
    Problem:  x^4 + 1
    Factored: x^4 + 1
      Undecided, and may split further: x^4 + 1
    Book:     prime
    Verdict:  undecided
      The work limit ran out on x^4 + 1.

    """
  with_tool(() => {
    expect run_command("--brief --work 10 'x^4 + 1 = prime'")
      == CommandResult { exit_code: 3, stdout }
  })
}

test "a number isn't tested for being prime" with scenarios {
  stderr = "factorit: Unreadable at column 5: numbers aren't tested for being prime\n"
  with_tool(() => {
    expect run_command("'7 = prime'") == CommandResult { exit_code: 2, stderr }
  })
}
