// These tests run the real main on a simulated machine.
import server/scenarios { CommandResult, run_command }

fn with_tool(scene: fn()) { scenarios.run(main, autostart: false, scene) }

test "each move is written out" with scenarios {
  stdout = """
    Problem:  -4x^2 + 6x
      1. Take out the common factor -2x
           -4x^2 + 6x = -2x(2x - 3)
      2. 2x - 3 is unsplittable
           It has degree 1, and no common factor.
    Factored: -2x(2x - 3)

    """
  with_tool(() => {
    expect run_command("'-4x^2 + 6x'") == CommandResult { stdout }
  })
}

test "a piece is marked undecided when the work runs out" with scenarios {
  stdout = """
    Problem:  x^2 - 1
      1. x^2 - 1 is undecided
           The work limit ran out before a split or a proof was found.
    Factored: x^2 - 1
      Undecided, and may split further: x^2 - 1

    """
  with_tool(() => {
    expect run_command("--work 0 x^2-1") == CommandResult { exit_code: 3, stdout }
  })
}

test "a problem that's too large to multiply out is undecided" with scenarios {
  stdout = "Undecided: it's too large to multiply out within the work limit.\n"
  with_tool(() => {
    expect run_command("x^99999999999") == CommandResult { exit_code: 3, stdout }
  })
}

test "a problem that can't be read is refused" with scenarios {
  stderr = "factorit: Unreadable at column 5: expected ')'\n"
  with_tool(() => {
    expect run_command("'(x+1'") == CommandResult { exit_code: 2, stderr }
    expect run_command("").exit_code == 2
    expect run_command("--work -1 x").exit_code == 2
  })
}
