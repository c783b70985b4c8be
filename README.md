# factorit

Factors polynomials with whole-number coefficients, writes out each move, gives a proof for each
piece that can't be split, and says whether a book's answer is right, unfinished or wrong.

    stet build && cp tmp/main factorit

```
$ ./factorit 'x^3 + 2x^2 - 3x - 6 = (x + 2)(x^2 + 3)'
Problem:  x^3 + 2x^2 - 3x - 6
  1. Group the terms
       (x^3 + 2x^2) - (3x + 6) = x^2(x + 2) - 3(x + 2)
       x^3 + 2x^2 - 3x - 6 = (x + 2)(x^2 - 3)
  2. x + 2 is unsplittable
       It has degree 1, and no common factor.
  3. x^2 - 3 is unsplittable
       Its discriminant b^2 - 4ac is 12, which is not a perfect square.
Factored: (x + 2)(x^2 - 3)
Book:     (x + 2)(x^2 + 3)
Verdict:  wrong
  It multiplies out to x^3 + 2x^2 + 3x + 6, which is off by 6x + 12.
  At x = 1 it is 12, but the problem is -6.
```

    ./factorit 'x^5 + x + 1'                  # with no answer to check
    ./factorit --brief --key examples/key.txt # a whole key, without the moves and the evidence
    ./factorit --work 1000 'x^4 + 1'          # with a lower work limit

- **Writing a polynomial.** Each letter is a variable. `3x^2`, `3*x**2` and `3x²` are all read, and
  so are `−`, `·`, `×`, `[ ]` and `{ }`.
- **A key** has a `PROBLEM = ANSWER` on each line, after any label such as `12.`, `3a)` or
  `Review 4:`. Blank lines, and lines that start with `# `, are skipped. It ends with a summary.
- **The work limit** is a billion steps, or a few seconds, for each problem and for each factor of a
  book's answer. A piece that it cuts short is marked undecided.
- **Exit codes.** 2 if anything is unreadable, or else 1 if an answer is wrong or unfinished, or
  else 3 if something is undecided, or else 0.

## How it factors
It tries common factors, identities, trinomials, grouping and rational roots. A stubborn piece in
one letter is factored modulo a prime, lifted and recombined. One in several letters is brought down
to one letter by substitution. src/factoring.stet has the main loop, and src/evidence.stet has every
reason for which a piece may be called unsplittable.

## How sure it is
**Proved,** for any polynomial once it has been read:
- Adding, negating, multiplying and raising to a power are exact.
- The factors multiply back to the problem, even when the work runs out. That rests on each move
  being multiplied back, which is checked on every call.
- An answer is called wrong only if it differs from the problem at the numbers that are shown, and
  then it differs there in every order of its factors. With any other verdict it equals the problem,
  unless it was too large to compare.
- An answer is called right only if each factor is a single term, or has evidence that passed the
  check below. It's called unfinished only if one of its factors was split.

**Checked on every call:** a piece is called unsplittable only after its evidence has been checked.
That check, and the theorems behind it, aren't proved here. It's tested on forged evidence. It
shares arithmetic with the search, and repeats the search's own trial of roots and recombinations.

**Only tested:** reading and printing, the lines of working between a piece and its factors, that
the methods find a split or a proof when there's work enough, that reordering an answer never moves
it between right, unfinished and undecided, the work limit, and a key's labels and summary.
