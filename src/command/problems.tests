// A problem on the command line, and the verdict on its answer.
import server/scenarios { CommandResult, run_command }
import /src/main { with_tool }

test "each move is written out" with scenarios {
  stdout = """
    Problem:  -4x^2 + 6x
      1. Take out the common factor -2x
           -4x^2 + 6x = -2x(2x - 3)
      2. 2x - 3 is unsplittable
           It has degree 1, and no common factor.
    Factored: -2x(2x - 3)

    """
  with_tool(() => {
    expect run_command("'-4x^2 + 6x'") == CommandResult { stdout }
  })
}

test "lifting and recombining are written out" with scenarios {
  stdout = """
    Problem:  3x^7 - x^5 + 29x^4 + 36x^3 - 8x^2 + 28x + 60
      1. Factor modulo 11, lift and recombine
           Modulo 11 it is 3(x + 9)(x^3 + 7x + 9)(x^3 + 2x^2 + 4x + 5).
           Lifted to modulo 121, it is 3(x - 13)(x^3 + 40x + 42)(x^3 + 13x^2 + 48x + 27).
           Lifted to modulo 14641, it is 3(x + 7126)(x^3 + 4880x + 4882)(x^3 - 7126x^2 + 4888x - 941).
           Lifted to modulo 214358881, it is 3(x + 105729787)(x^3 + 71452960x + 71452962)(x^3 - 105729787x^2 + 81569899x - 93278752).
           3(x^3 + 71452960x + 71452962) leaves 3x^3 - x + 5, which divides it exactly.
           3x^7 - x^5 + 29x^4 + 36x^3 - 8x^2 + 28x + 60 = (3x^3 - x + 5)(x^4 + 8x + 12)
      2. 3x^3 - x + 5 is unsplittable
           A cubic that splits has a rational root.
           A rational root's top has to divide 5, and its bottom has to divide 3.
           None of these is a root: ±1, ±5, ±1/3, ±5/3.
      3. x^4 + 8x + 12 is unsplittable
           Modulo 5 it is (x + 1)(x^3 + 4x^2 + x + 2), so a factor would have degree 1 or 3.
           Modulo 17 it is (x^2 + 4x + 7)(x^2 + 13x + 9), so a factor would have degree 2.
           No degree fits all of these primes.
    Factored: (3x^3 - x + 5)(x^4 + 8x + 12)

    """
  with_tool(() => {
    expect run_command("'3x^7 - x^5 + 29x^4 + 36x^3 - 8x^2 + 28x + 60'") == CommandResult { stdout }
  })
}

test "putting numbers for letters is written out" with scenarios {
  stdout = """
    Problem:  a^3 - 3abc + b^3 + c^3
      1. Put large numbers for letters, and read them back
           Put b = 11, c = 10001. That leaves a^3 - 330033a + 1000300031332.
           The methods for one letter factor that as (a + 10012)(a^2 - 10012a + 99910111).
           a + 10012 reads back as a + b + c, which divides it exactly.
           a^2 - 10012a + 99910111 reads back as a^2 - ab - ac + b^2 - bc + c^2, which divides it exactly.
           a^3 - 3abc + b^3 + c^3 = (a + b + c)(a^2 - ab - ac + b^2 - bc + c^2)
      2. a + b + c is unsplittable
           It has degree 1, and no common factor.
      3. a^2 - ab - ac + b^2 - bc + c^2 is unsplittable
           Put b = 3, c = 2, and take out any common number. That leaves a^2 - 5a + 7.
           The degree is still 2, so a split would split this too. But this is unsplittable:
             Its discriminant b^2 - 4ac is -3, which is negative.
    Factored: (a + b + c)(a^2 - ab - ac + b^2 - bc + c^2)

    """
  with_tool(() => {
    expect run_command("'a^3 + b^3 + c^3 - 3abc'") == CommandResult { stdout }
  })
}

test "a problem that can't be read is refused" with scenarios {
  stderr = "factorit: Unreadable at column 5: expected ')'\n"
  with_tool(() => {
    expect run_command("'(x+1'") == CommandResult { exit_code: 2, stderr }
    expect run_command("'x = '").exit_code == 2
    expect run_command("'x = x = x'").exit_code == 2
    expect run_command("").exit_code == 2
    expect run_command("--work -1 x").exit_code == 2
  })
}

test "a right answer" with scenarios {
  stdout = """
    Problem:  x^2 - 4
    Factored: (x - 2)(x + 2)
    Book:     -(2 + x)(2 - x)
    Verdict:  right

    """
  with_tool(() => {
    expect run_command("--brief 'x^2 - 4 = -(2 + x)(2 - x)'") == CommandResult { stdout }
  })
}

test "a right answer comes with the evidence for each piece" with scenarios {
  stdout = """
    Problem:  2x^5 - 3x^4 + 2x - 3
      1. Group the terms
           (2x^5 - 3x^4) + (2x - 3) = x^4(2x - 3) + (2x - 3)
           2x^5 - 3x^4 + 2x - 3 = (2x - 3)(x^4 + 1)
      2. 2x - 3 is unsplittable
           It has degree 1, and no common factor.
      3. x^4 + 1 is unsplittable
           Modulo 3 it is (x^2 + x + 2)(x^2 + 2x + 2).
           Lifted to modulo 9, it is (x^2 + 4x - 1)(x^2 - 4x - 1).
           Lifted to modulo 81, it is (x^2 + 22x - 1)(x^2 - 22x - 1).
           By Mignotte's bound, a factor that's scaled to the same leading coefficient has no coefficient beyond ±32, which is under half the modulus.
           So any split would show among the products of up to 1 of these 2 factors. All were tried, and none divides it.
    Factored: (2x - 3)(x^4 + 1)
    Book:     (x^4 + 1)(2x - 3)
    Verdict:  right

    """
  with_tool(() => {
    expect run_command("'2x^5 - 3x^4 + 2x - 3 = (x^4 + 1)(2x - 3)'") == CommandResult { stdout }
  })
}

test "an unfinished answer" with scenarios {
  stdout = """
    Problem:  2x^4 - 2
    Factored: 2(x - 1)(x + 1)(x^2 + 1)
    Book:     (2x² + 2)(x² − 1)
    Verdict:  unfinished
      x^2 - 1 still splits, into (x - 1)(x + 1).
      2x^2 + 2 still splits, into 2(x^2 + 1).

    """
  with_tool(() => {
    expect run_command("--brief '2x⁴ − 2 = (2x² + 2)(x² − 1)'")
      == CommandResult { exit_code: 1, stdout }
  })
}

test "a wrong answer" with scenarios {
  stdout = """
    Problem:  x^2 - x - 6
    Factored: (x - 3)(x + 2)
    Book:     (x - 2)(x + 3)
    Verdict:  wrong
      It multiplies out to x^2 + x - 6, which is off by 2x.
      At x = 1 it is -4, but the problem is -6.

    """
  with_tool(() => {
    expect run_command("--brief 'x^2 - x - 6 = (x - 2)(x + 3)'")
      == CommandResult { exit_code: 1, stdout }
  })
}

test "a wrong answer in two letters comes with the problem's working" with scenarios {
  stdout = """
    Problem:  6x^4 + 7x^2y - 3y^2
      1. Split the middle term
           9 and -2 multiply to -18 and add up to 7.
           6x^4 + 9x^2y - 2x^2y - 3y^2 = 3x^2(2x^2 + 3y) - y(2x^2 + 3y)
           6x^4 + 7x^2y - 3y^2 = (2x^2 + 3y)(3x^2 - y)
      2. 2x^2 + 3y is unsplittable
           It has degree 1 in y, so one part of a split would have no y, and would divide both the terms with y and those without.
           One of those groups is a single term, and the terms have no common factor.
      3. 3x^2 - y is unsplittable
           It has degree 1 in y, so one part of a split would have no y, and would divide both the terms with y and those without.
           One of those groups is a single term, and the terms have no common factor.
    Factored: (2x^2 + 3y)(3x^2 - y)
    Book:     (3x^2 + y)(2x^2 - 3y)
    Verdict:  wrong
      It multiplies out to 6x^4 - 7x^2y - 3y^2, which is off by -14x^2y.
      At x = 1, y = 1 it is -4, but the problem is 10.

    """
  with_tool(() => {
    expect run_command("'6x^4 + 7x^2y - 3y^2 = (3x^2 + y)(2x^2 - 3y)'")
      == CommandResult { exit_code: 1, stdout }
  })
}

test "a wrong answer that agrees at 1 is shown at other numbers" with scenarios {
  stdout = """
    Problem:  x^2 - y^2
    Factored: (x - y)(x + y)
    Book:     (x - y)^2
    Verdict:  wrong
      It multiplies out to x^2 - 2xy + y^2, which is off by -2xy + 2y^2.
      At x = 3, y = 1 it is 4, but the problem is 8.

    """
  with_tool(() => {
    expect run_command("--brief 'x^2 - y^2 = (x - y)^2'") == CommandResult { exit_code: 1, stdout }
  })
}

test "a wrong answer is wrong even if its values are too large to work out" with scenarios {
  with_tool(() => {
    run = run_command("--brief --work 0 'x^10000000 - x = x^10000000 - 1'")
    expect run.exit_code == 1
    expect run.stdout.ends_with(
      "Verdict:  wrong\n  It multiplies out to x^10000000 - 1, which is off by x - 1.\n"
    )
  })
}

test "a piece is marked undecided when the work runs out" with scenarios {
  stdout = """
    Problem:  x^2 - 1
      1. x^2 - 1 is undecided
           The work limit ran out before a split or a proof was found.
    Factored: x^2 - 1
      Undecided, and may split further: x^2 - 1

    """
  with_tool(() => {
    expect run_command("--work 0 x^2-1") == CommandResult { exit_code: 3, stdout }
  })
}

test "a problem that's too large to multiply out is undecided" with scenarios {
  stdout = "Undecided: it's too large to multiply out within the work limit.\n"
  with_tool(() => {
    expect run_command("x^99999999999") == CommandResult { exit_code: 3, stdout }
  })
}

test "a book's answer is proved right even where the search for it ran out" with scenarios {
  stdout = """
    Problem:  x^4 + x^3 + 3x^2 + x + 2
      1. x^4 + x^3 + 3x^2 + x + 2 is undecided
           The work limit ran out before a split or a proof was found.
    Factored: x^4 + x^3 + 3x^2 + x + 2
      Undecided, and may split further: x^4 + x^3 + 3x^2 + x + 2
    Book:     (x^2 + 1)(x^2 + x + 2)
    Verdict:  right
        1. x^2 + 1 is unsplittable
             Its discriminant b^2 - 4ac is -4, which is negative.
        2. x^2 + x + 2 is unsplittable
             Its discriminant b^2 - 4ac is -7, which is negative.

    """
  with_tool(() => {
    arguments = "--work 5000 'x^4 + x^3 + 3x^2 + x + 2 = (x^2 + 1)(x^2 + x + 2)'"
    expect run_command(arguments) == CommandResult { stdout }
  })
}

test "an answer that can't be judged within the limit is undecided" with scenarios {
  with_tool(() => {
    stubborn = run_command("--work 1000 'x^4 + 1 = x^4 + 1'")
    expect stubborn.exit_code == 3
    expect stubborn.stdout.ends_with(
      "undecided\n  It multiplies back, but the work limit ran out on x^4 + 1.\n"
    )

    huge = run_command("'x = x^99999999999'")
    expect huge.exit_code == 3
    expect huge.stdout.ends_with("undecided\n  It's too large to compare within the work limit.\n")
  })
}
