// A key's lines, its summary and its exit code.
import server/scenarios { CommandResult, run_command }
import /src/main { run_key, with_tool }

test "every line of a key is accounted for" with scenarios {
  key = """
    # Chapter 4
    1. 2x + 2 = 2(x + 1)

    2a) x^2 - 1 = x^2 - 1
    Review: x/2
    x^2 + x
    """
  stdout = """
    Line 2, exercise 1
    Problem:  2x + 2
    Factored: 2(x + 1)
    Book:     2(x + 1)
    Verdict:  right

    Line 4, exercise 2a
    Problem:  x^2 - 1
    Factored: (x - 1)(x + 1)
    Book:     x^2 - 1
    Verdict:  unfinished
      x^2 - 1 still splits, into (x - 1)(x + 1).

    Line 5, exercise Review
    Unreadable at column 10: didn't expect '/', since only whole numbers are allowed

    Line 6
    Problem:  x^2 + x
    Factored: x(x + 1)

    Summary of 4 problems
      1 unreadable: line 5
      1 unfinished: line 4
      1 right
      1 factored, with no answer to check: line 6

    """
  with_tool(() => {
    expect run_key("--brief", key) == CommandResult { exit_code: 2, stdout }
    expect run_command("--brief --key -", input: key.replace("\n", "\r\n"))
      == CommandResult { exit_code: 2, stdout }
  })
}

table KeyLine | text: Str           | outcome: Str {
  right       | "2x + 2 = 2(x + 1)" | "right"
  labeled     | "#12: x = x"        | "right"
  wrong       | "3a) x = y"         | "wrong"
  unfinished  | "x^2 - 1 = x^2 - 1" | "unfinished"
  undecided   | "x = x^99999999999" | "undecided"
  no_answer   | "x + 1"             | "factored"
  only_label  | "Review 4:"         | "unreadable"
  hash        | "#12 x = x"         | "unreadable"
  blank       | " \t"               | ""
  comment     | "# 5. x = y"        | ""
}

test "a key of any lines is reported as a plain list of them says" (lines: List<KeyLine>)
    with scenarios {
  var headings = List<Int>(), rows = List<Text>(), exit_code: u8 = 0
  for at, line in lines {
    if line.outcome != "" { headings.push(at + 1) }
  }

  if headings.is_empty() { return }
  codes: List<(Str, u8)> = [
    ("unreadable", 2),
    ("wrong", 1),
    ("unfinished", 1),
    ("undecided", 3),
    ("right", 0),
    ("factored", 0),
  ]
  for (outcome, code) in codes {
    numbers =
      headings.filter(number => lines[number - 1].outcome == outcome).map(number => "{number}")
    if numbers.is_empty() { continue }
    if rows.is_empty() { exit_code = code }

    listed = "{if numbers.size == 1 { "line" } else { "lines" }} {numbers.join(", ")}"
    rows.push(match outcome {
      "right" => "  {numbers.size} right"
      "factored" => "  {numbers.size} factored, with no answer to check: {listed}"
      else => "  {numbers.size} {outcome}: {listed}"
    })
  }

  with_tool(() => {
    run = run_command("--brief --key -", input: lines.map(line => line.text).join("\n"))
    printed = run.stdout.lines().filter_map(line => line.strip_prefix("Line ")?.cut(',').0.to_int())
    expect printed == headings
    expect run.stdout.ends_with(
      "Summary of {headings.size.with_noun("problem", "problems")}\n{rows.join("\n")}\n"
    )
    expect run.exit_code == exit_code
  })
}

test "a key's exit code is that of its worst line" with scenarios {
  with_tool(() => {
    expect run_command("--key -", input: "x = x\nx + 1").exit_code == 0
    expect run_command("--work 0 --key -", input: "x = x\nx^2 + 1").exit_code == 3
    expect run_command("--work 0 --key -", input: "x = y\nx^2 + 1").exit_code == 1
    expect run_command("--key -", input: ['x', 0xff, '\n', 'x']).exit_code == 2
  })
}

test "a key's unreadable and undecided lines don't stop the others" with scenarios {
  lines = [
    "# Chapter 2",
    "1. 4x² − 9 = −[3 − 2x]·\{2x + 3}",
    "",
    "2a) 2x + 1 = 2(x + 1/2)",
    "3. x^99999999999 = x",
    "4. x = x^99999999999",
    "# aside\r5. x = y",
  ]
  stdout = """
    Line 2, exercise 1
    Problem:  4x^2 - 9
    Factored: (2x - 3)(2x + 3)
    Book:     −[3 − 2x]·\{2x + 3}
    Verdict:  right

    Line 4, exercise 2a
    Unreadable at column 21: expected ')' and not '/', since only whole numbers are allowed

    Line 5, exercise 3
    Undecided: it's too large to multiply out within the work limit.

    Line 6, exercise 4
    Problem:  x
    Factored: x
    Book:     x^99999999999
    Verdict:  undecided
      It's too large to compare within the work limit.

    Line 7
    Unreadable at column 8: a line has to end with LF or CR LF

    Summary of 5 problems
      2 unreadable: lines 4, 7
      2 undecided: lines 5, 6
      1 right

    """
  with_tool(() => {
    expect run_command("--brief --key -", input: lines.join("\r\n") + "\r\n")
      == CommandResult { exit_code: 2, stdout }
  })
}

test "a comment that ends in a bare CR doesn't hide the next line" with scenarios {
  with_tool(() => {
    run = run_command("--brief --key -", input: "1. x = x\n# Chapter 2\r2. x = y\r")
    expect run.exit_code == 2
    expect run.stdout.contains("Line 2\nUnreadable at column 12: ")
  })
}

test "a key that's pasted from a page may have no-break spaces" with scenarios {
  with_tool(() => {
    run = run_command("--brief --key -", input: "1.\u{a0}x = x\n\u{a0}\n")
    expect run.stdout.ends_with("Summary of 1 problem\n  1 right\n")
    expect run.exit_code == 0
  })
}

test "a key's limits are as README.md gives them" with scenarios {
  key = """
    1. x^2 - 1 = (x - 1)(x + 1)
    (x + 2)
    2. x^2 - 9: x^2 - 4 = (x - 2)(x + 2)
    3. x^2 + x + 1 = x(x + 1) + 1

    """
  stdout = """
    Line 1, exercise 1
    Problem:  x^2 - 1
    Factored: (x - 1)(x + 1)
    Book:     (x - 1)(x + 1)
    Verdict:  right

    Line 2
    Problem:  x + 2
    Factored: x + 2

    Line 3, exercise 2. x^2 - 9
    Problem:  x^2 - 4
    Factored: (x - 2)(x + 2)
    Book:     (x - 2)(x + 2)
    Verdict:  right

    Line 4, exercise 3
    Problem:  x^2 + x + 1
    Factored: x^2 + x + 1
    Book:     x(x + 1) + 1
    Verdict:  right

    Summary of 4 problems
      3 right
      1 factored, with no answer to check: line 2

    """
  with_tool(() => { expect run_key("--brief", key) == CommandResult { stdout } })
}

test "an answer after a tab, with no =, is read as more of the problem" with scenarios {
  with_tool(() => {
    run = run_key("--brief", "12\tx^2 - 1\t(x - 1)(x + 2)\n")
    expect run.exit_code == 0
    expect run.stdout.ends_with("  1 factored, with no answer to check: line 1\n")
  })
}

test "a key that's missing or empty is refused" with scenarios {
  with_tool(() => {
    expect run_command("--key nothing")
      == CommandResult { exit_code: 2, stderr: "factorit: \"nothing\": no such file or folder\n" }
    expect run_command("--key -", input: "# to do\n")
      == CommandResult { exit_code: 2, stderr: "factorit: the key has no problems in it\n" }
    expect run_command("--key - x").exit_code == 2
  })
}
