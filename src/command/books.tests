// How a book's exercises are matched with its answers, and its summary and exit code.
import server/scenarios { CommandResult }
import /src/main { run_book, with_tool }

test "a book's answers are matched by number, in any order" with scenarios {
  exercises = "1. x^2 - 9   2. x^2 + 1.\n"
  answers = "02. Prime.\n1. (x + 3)(x - 3).\n"
  stdout = """
    #1
    From:     ex.txt:1, ans.txt:2
    Problem:  x^2 - 9
      1. Difference of squares
           A^2 - B^2 = (A - B)(A + B), with A = x and B = 3
           x^2 - 9 = (x - 3)(x + 3)
      2. x - 3 is unsplittable
           It has degree 1, and no common factor.
      3. x + 3 is unsplittable
           It has degree 1, and no common factor.
    Factored: (x - 3)(x + 3)
    Book:     (x + 3)(x - 3)
    Verdict:  right

    #2
    From:     ex.txt:1, ans.txt:1
    Problem:  x^2 + 1
      1. x^2 + 1 is unsplittable
           Its discriminant b^2 - 4ac is -4, which is negative.
    Factored: x^2 + 1
    Book:     Prime
    Verdict:  right

    Summary of 2 problems
      2 right

    """
  with_tool(() => {
    expect run_book("", exercises, answers) == CommandResult { stdout }
  })
}

test "a book's numbers restart in each section, and may have parts" with scenarios {
  exercises = """
    Section 6.1
    # Factor completely.
    1. x^2 + 5x + 6\t2. 2x^2 - 2

    Chapter  6 Review
    1. (a) 4x^2 - 9   (b) x^3 - 8
       (c) x^4 + 4

    """
  answers = """
    CHAPTER 6 REVIEW
    1. (a) (2x + 3)(2x - 3); (b) (x - 2)(x^2 - 2x + 4); (c) prime
    section 6.1
    1. (x + 3)(x + 2), 2. (2x + 2)(x - 1)

    """
  stdout = """
    Section 6.1 #1
    From:     ex.txt:3, ans.txt:4
    Problem:  x^2 + 5x + 6
    Factored: (x + 2)(x + 3)
    Book:     (x + 3)(x + 2)
    Verdict:  right

    Section 6.1 #2
    From:     ex.txt:3, ans.txt:4
    Problem:  2x^2 - 2
    Factored: 2(x - 1)(x + 1)
    Book:     (2x + 2)(x - 1)
    Verdict:  unfinished
      2x + 2 still splits, into 2(x + 1).

    Chapter 6 Review #1(a)
    From:     ex.txt:6, ans.txt:2
    Problem:  4x^2 - 9
    Factored: (2x - 3)(2x + 3)
    Book:     (2x + 3)(2x - 3)
    Verdict:  right

    Chapter 6 Review #1(b)
    From:     ex.txt:6, ans.txt:2
    Problem:  x^3 - 8
    Factored: (x - 2)(x^2 + 2x + 4)
    Book:     (x - 2)(x^2 - 2x + 4)
    Verdict:  wrong
      It multiplies out to x^3 - 4x^2 + 8x - 8, which is off by -4x^2 + 8x.
      At x = 1 it is -3, but the problem is -7.

    Chapter 6 Review #1(c)
    From:     ex.txt:7, ans.txt:2
    Problem:  x^4 + 4
    Factored: (x^2 - 2x + 2)(x^2 + 2x + 2)
    Book:     prime
    Verdict:  wrong
      It splits, into (x^2 - 2x + 2)(x^2 + 2x + 2).

    Summary of 5 problems
      2 wrong: Chapter 6 Review #1(b), Chapter 6 Review #1(c)
      1 unfinished: Section 6.1 #2
      2 right

    """
  with_tool(() => {
    expect run_book("--brief", exercises, answers) == CommandResult { exit_code: 1, stdout }
  })
}

test "a book's repeated, absent and misnumbered answers are reported" with scenarios {
  exercises = """
    Lesson 4-2
    1. x^2 - 1  2. x^2 - 4  3. x^2 - 16
    4. (a) x^2 + x
    5. x^2 - 25
    5. x^2 - 36

    """
  answers = """
    Lesson 4-2
    1. (x - 1)(x + 1)  3. (x - 4)(x + 4)  4. x(x + 1)
    Lesson 4-3
    2. (x - 2)(x + 2)
    Lesson 4-2
    3. (x - 4)(x + 4)

    """
  stdout = """
    Lesson 4-2 #1
    From:     ex.txt:2, ans.txt:2
    Problem:  x^2 - 1
    Factored: (x - 1)(x + 1)
    Book:     (x - 1)(x + 1)
    Verdict:  right

    Lesson 4-2 #2
    From:     ex.txt:2
    Problem:  x^2 - 4
    Factored: (x - 2)(x + 2)
    Verdict:  unanswered

    Lesson 4-2 #3
    From:     ex.txt:2, ans.txt:2, ans.txt:6
    Verdict:  repeated

    Lesson 4-2 #4(a)
    From:     ex.txt:3
    Problem:  x^2 + x
    Factored: x(x + 1)
    Verdict:  unanswered

    Lesson 4-2 #5
    From:     ex.txt:4, ex.txt:5
    Verdict:  repeated

    Lesson 4-2 #4
    From:     ans.txt:2
    Book:     x(x + 1)
    Verdict:  unmatched

    Lesson 4-3 #2
    From:     ans.txt:4
    Book:     (x - 2)(x + 2)
    Verdict:  unmatched

    Summary of 7 problems
      2 repeated: Lesson 4-2 #3, Lesson 4-2 #5
      2 unanswered: Lesson 4-2 #2, Lesson 4-2 #4(a)
      2 unmatched: Lesson 4-2 #4, Lesson 4-3 #2
      1 right

    """
  with_tool(() => {
    expect run_book("--brief", exercises, answers) == CommandResult { exit_code: 1, stdout }
  })
}

test "with --odd an even exercise needs no answer, but one that it has is judged" with scenarios {
  exercises = "1. x^2 - 1  2. x^2 - 4  3. x^2 - 9  4. x^2 - 16\n"
  answers = "1. (x + 1)(x - 1)  4. (x - 4)^2\n"
  stdout = """
    #1
    From:     ex.txt:1, ans.txt:1
    Problem:  x^2 - 1
    Factored: (x - 1)(x + 1)
    Book:     (x + 1)(x - 1)
    Verdict:  right

    #2
    From:     ex.txt:1
    Problem:  x^2 - 4
    Factored: (x - 2)(x + 2)

    #3
    From:     ex.txt:1
    Problem:  x^2 - 9
    Factored: (x - 3)(x + 3)
    Verdict:  unanswered

    #4
    From:     ex.txt:1, ans.txt:1
    Problem:  x^2 - 16
    Factored: (x - 4)(x + 4)
    Book:     (x - 4)^2
    Verdict:  wrong
      It multiplies out to x^2 - 8x + 16, which is off by -8x + 32.
      At x = 1 it is 9, but the problem is -15.

    Summary of 4 problems
      1 wrong: #4
      1 unanswered: #3
      1 right
      1 factored, with no answer to check

    """
  with_tool(() => {
    expect run_book("--brief --odd", exercises, answers) == CommandResult { exit_code: 1, stdout }
  })
}

test "the work limit applies to a book" with scenarios {
  exercises = "1. x^4 + 1\n2. x^4 + 2\n"
  answers = "1. prime\n"
  stdout = """
    #1
    From:     ex.txt:1, ans.txt:1
    Problem:  x^4 + 1
    Factored: x^4 + 1
      Undecided, and may split further: x^4 + 1
    Book:     prime
    Verdict:  undecided
      The work limit ran out on x^4 + 1.

    #2
    From:     ex.txt:2
    Problem:  x^4 + 2
    Factored: x^4 + 2
      Undecided, and may split further: x^4 + 2

    Summary of 2 problems
      2 undecided: #1, #2

    """
  with_tool(() => {
    expect run_book("--brief --work 0 --odd", exercises, answers)
      == CommandResult { exit_code: 3, stdout }
  })
}

test "a book's summary and exit code put first what most needs attention" with scenarios {
  summary = """
    Summary of 9 problems
      1 unreadable: #9
      1 wrong: #8
      1 unfinished: #7
      1 repeated: #6
      1 unanswered: #5
      1 unmatched: #4
      1 undecided: #2
      1 right
      1 factored, with no answer to check

    """
  huge = "2. x^99999999999"
  with_tool(() => {
    all = run_book(
      "--odd",
      "0. x 1. x {huge} 5. x 6. x 7. 2x + 2 8. x 9. ?",
      "1. x 4. x 6. x 6. x 7. 2x + 2 8. y",
    )
    expect all.exit_code == 2 and all.stdout.ends_with(summary)
    for answers in ["2. x", "1. x 1. x", "1. x 4. x"] {
      expect run_book("--odd", "1. x {huge}", answers).exit_code == 1
    }
  })
}
