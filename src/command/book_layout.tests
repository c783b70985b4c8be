// How a book's files are read: their lines, their headings and their mistakes.
import server/scenarios { CommandResult, run_command }
import /src/main { run_book, with_tool }

test "a book's entries may carry on over lines" with scenarios {
  exercises = """
    1. x^3 + 2x^2
       - 3x - 6   2. x^3 -
    27.   3. x^4 - 1   4. 3x^2 + 6x

    """
  answers = """
    1. (x + 2)(x^2 - 3)  2. (x - 3)(x^2 +
    3x + 9)  3. (x^2 + 1)
    (x + 1)(x - 1)  4.
    3x(x + 2)

    """
  stdout = """
    #1
    From:     ex.txt:1, ans.txt:1
    Problem:  x^3 + 2x^2 - 3x - 6
    Factored: (x + 2)(x^2 - 3)
    Book:     (x + 2)(x^2 - 3)
    Verdict:  right

    #2
    From:     ex.txt:2, ans.txt:1
    Problem:  x^3 - 27
    Factored: (x - 3)(x^2 + 3x + 9)
    Book:     (x - 3)(x^2 + 3x + 9)
    Verdict:  right

    #3
    From:     ex.txt:3, ans.txt:2
    Problem:  x^4 - 1
    Factored: (x - 1)(x + 1)(x^2 + 1)
    Book:     (x^2 + 1) (x + 1)(x - 1)
    Verdict:  right

    #4
    From:     ex.txt:3, ans.txt:3
    Problem:  3x^2 + 6x
    Factored: 3x(x + 2)
    Book:     3x(x + 2)
    Verdict:  right

    Summary of 4 problems
      4 right

    """
  with_tool(() => {
    expect run_book("--brief", exercises, answers) == CommandResult { stdout }
  })
}

test "a book's lines end as a key's do, and its headings are shown safely" with scenarios {
  exercises = "\u{feff}Review \u{1b}\r\n1. x +\r\n1.\r\n# aside\r2. y\r\n"
  stdout = """
    Review \u{fffd} #1
    From:     ex.txt:2, ans.txt:2
    Problem:  x + 1
    Factored: x + 1
    Book:     prime
    Verdict:  right

    ex.txt:4
    Unreadable at ex.txt:4, column 8: a line has to end with LF or CR LF

    Summary of 2 problems
      1 unreadable: ex.txt:4
      1 right

    """
  with_tool(() => {
    expect run_book("--brief", exercises, "review \u{1b}\n1. prime")
      == CommandResult { exit_code: 2, stdout }
  })
}

test "a book's stray lines and mistakes are placed in their files" with scenarios {
  exercises = """
    Section 2
    Factor as in Example 3.
    1. 2x + 1  2. x^2 - 1  3. x^2 - 4
    # 4. (a) x^2 - 9
    (b) x^2 - 16

    """
  answers = """
    Section 2
    1. 2(x +
      1/2)  2. x^2 - 1 = (x - 1)(x + 1)
    3. (x - 2)(x + 2)

    """
  stdout = """
    ex.txt:2
    Unreadable: it isn't a heading, and has no exercise number

    Section 2 #1
    From:     ex.txt:3, ans.txt:2
    Unreadable at ans.txt:3, column 4: expected ')' and not '/', since only whole numbers are allowed

    Section 2 #2
    From:     ex.txt:3, ans.txt:3
    Unreadable at ans.txt:3, column 20: didn't expect '='

    Section 2 #3
    From:     ex.txt:3, ans.txt:4
    Problem:  x^2 - 4
    Factored: (x - 2)(x + 2)
    Book:     (x - 2)(x + 2)
    Verdict:  right

    ex.txt:5
    Unreadable: it isn't a heading, and has no exercise number

    Summary of 5 problems
      4 unreadable: ex.txt:2, Section 2 #1, Section 2 #2, ex.txt:5
      1 right

    """
  with_tool(() => {
    expect run_book("--brief", exercises, answers) == CommandResult { exit_code: 2, stdout }
  })
}

test "each kind of unreadable block says where it is" with scenarios {
  exercises = "Review  1. x²\nLesson 3\n1. θ² −\n1   2. x^2 = 4   3.\n# aside\r4. x\n"
  answers = "lesson 3\n1. (θ − 1)\n\t(θ + 1   2. x^2   3. x\n"
  stdout = """
    ex.txt:1
    Unreadable: this heading seems to hold an entry

    Lesson 3 #1
    From:     ex.txt:3, ans.txt:2
    Unreadable at ans.txt:3, column 8: expected ')'

    Lesson 3 #2
    From:     ex.txt:4, ans.txt:3
    Unreadable at ex.txt:4, column 12: didn't expect '='

    Lesson 3 #3
    From:     ex.txt:4, ans.txt:3
    Unreadable at ex.txt:4, column 20: expected a number, a letter or a bracket

    ex.txt:5
    Unreadable at ex.txt:5, column 8: a line has to end with LF or CR LF

    Summary of 5 problems
      5 unreadable: ex.txt:1, Lesson 3 #1, Lesson 3 #2, Lesson 3 #3, ex.txt:5

    """
  with_tool(() => {
    expect run_book("--brief", exercises, answers) == CommandResult { exit_code: 2, stdout }
  })
}

test "a book's file that can't be read, or has no entries, is named with no report" with scenarios {
  empty = each("", "Section 1\n# to come\n", "x^2 - 1\n(a) x")
  with_tool(() => {
    expect run_book("--brief", "1. x^2 - 1\n", empty) == CommandResult {
      exit_code: 2,
      stderr: "factorit: \"ans.txt\" has no numbered entries in it\n",
    }

    expect run_command("--exercises ex.txt --answers lost.txt")
      == CommandResult { exit_code: 2, stderr: "factorit: \"lost.txt\": no such file or folder\n" }
    expect run_book("", empty, "1. x") == CommandResult {
      exit_code: 2,
      stderr: "factorit: \"ex.txt\" has no numbered entries in it\n",
    }
  })
}

test "a heading's line may hold entries" with scenarios {
  exercises = """
    Section 6.1
    1. x^2 - 1
    2. (a) x^2 + 1
    Chapter 6. Factoring
    1. x^2 - 4
    Lesson 4 - 2.
    1. 2x + 2

    """
  answers = """
    Section 6.1  1. (x - 1)^2   2.
    (a) prime
    Chapter 6. Factoring  1. (x - 2)
    (x + 2)
    Lesson 4 - 2.  1. 2(x + ?)

    """
  stdout = """
    Section 6.1 #1
    From:     ex.txt:2, ans.txt:1
    Problem:  x^2 - 1
    Factored: (x - 1)(x + 1)
    Book:     (x - 1)^2
    Verdict:  wrong
      It multiplies out to x^2 - 2x + 1, which is off by -2x + 2.
      At x = 2 it is 1, but the problem is 3.

    Section 6.1 #2(a)
    From:     ex.txt:3, ans.txt:2
    Problem:  x^2 + 1
    Factored: x^2 + 1
    Book:     prime
    Verdict:  right

    Chapter 6. Factoring #1
    From:     ex.txt:5, ans.txt:3
    Problem:  x^2 - 4
    Factored: (x - 2)(x + 2)
    Book:     (x - 2) (x + 2)
    Verdict:  right

    Lesson 4 - 2. #1
    From:     ex.txt:7, ans.txt:5
    Unreadable at ans.txt:5, column 25: didn't expect '?'

    Summary of 4 problems
      1 unreadable: Lesson 4 - 2. #1
      1 wrong: Section 6.1 #1
      2 right

    """
  with_tool(() => {
    expect run_book("--brief", exercises, answers) == CommandResult { exit_code: 2, stdout }
  })
}

test "a heading that seems to hold an entry is stray" with scenarios {
  exercises = """
    Section 6.1
    1. x^2 - 1
    Review  1. x^2 - 1
    Section 6.2 - 1. x^2 - 4

    """
  answers = """
    Section 6.1
    1. (x - 1)(x + 1)
    Review  1. (x - 1)^2
    Section 6.2 - 1. (x - 2)^2

    """
  stdout = """
    Section 6.1 #1
    From:     ex.txt:2, ans.txt:2
    Problem:  x^2 - 1
    Factored: (x - 1)(x + 1)
    Book:     (x - 1)(x + 1)
    Verdict:  right

    ex.txt:3
    Unreadable: this heading seems to hold an entry

    ex.txt:4
    Unreadable: this heading seems to hold an entry

    ans.txt:3
    Unreadable: this heading seems to hold an entry

    ans.txt:4
    Unreadable: this heading seems to hold an entry

    Summary of 5 problems
      4 unreadable: ex.txt:3, ex.txt:4, ans.txt:3, ans.txt:4
      1 right

    """
  with_tool(() => {
    expect run_book("--brief", exercises, answers) == CommandResult { exit_code: 2, stdout }
  })
}

test "a stray heading starts no section and holds no entries, but a title may have a formula"
    with scenarios {
  exercises = """
    Section 6.4 Factoring x^2 + bx + c
    1. x^2 + 5x + 6
    Chapter 7. Sums of cubes  1. x^3 + 8
    Review  1. ab + ac  2. x^2 - 4
    3. x^2 + 1

    """
  answers = """
    Section 6.4 Factoring x^2 + bx + c  1. (x + 2)(x + 3)
    Chapter 7. Sums of cubes
    1. (x + 2)(x^2 - 2x + 4)  3. prime

    """
  stdout = """
    Section 6.4 Factoring x^2 + bx + c #1
    From:     ex.txt:2, ans.txt:1
    Problem:  x^2 + 5x + 6
    Factored: (x + 2)(x + 3)
    Book:     (x + 2)(x + 3)
    Verdict:  right

    Chapter 7. Sums of cubes #1
    From:     ex.txt:3, ans.txt:3
    Problem:  x^3 + 8
    Factored: (x + 2)(x^2 - 2x + 4)
    Book:     (x + 2)(x^2 - 2x + 4)
    Verdict:  right

    ex.txt:4
    Unreadable: this heading seems to hold an entry

    Chapter 7. Sums of cubes #3
    From:     ex.txt:5, ans.txt:3
    Problem:  x^2 + 1
    Factored: x^2 + 1
    Book:     prime
    Verdict:  right

    Summary of 4 problems
      1 unreadable: ex.txt:4
      3 right

    """
  with_tool(() => {
    expect run_book("--brief", exercises, answers) == CommandResult { exit_code: 2, stdout }
  })
}
