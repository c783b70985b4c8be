# factorit

Factors polynomials with whole-number coefficients, writes out each move, gives a proof for each
piece that can't be split, and says whether a book's answer is right, unfinished or wrong.

    stet build && cp tmp/main factorit

```
$ ./factorit 'x^3 + 2x^2 - 3x - 6 = (x + 2)(x^2 + 3)'
Problem:  x^3 + 2x^2 - 3x - 6
  1. Group the terms
       (x^3 + 2x^2) - (3x + 6) = x^2(x + 2) - 3(x + 2)
       x^3 + 2x^2 - 3x - 6 = (x + 2)(x^2 - 3)
  2. x + 2 is unsplittable
       It has degree 1, and no common factor.
  3. x^2 - 3 is unsplittable
       Its discriminant b^2 - 4ac is 12, which is not a perfect square.
Factored: (x + 2)(x^2 - 3)
Book:     (x + 2)(x^2 + 3)
Verdict:  wrong
  It multiplies out to x^3 + 2x^2 + 3x + 6, which is off by 6x + 12.
  At x = 1 it is 12, but the problem is -6.
```

    ./factorit 'x^5 + x + 1'                  # with no answer to check
    ./factorit --brief --key examples/key.txt # a whole key, without the moves and the evidence
    ./factorit --work 1000 'x^4 + 1'          # with a lower work limit

- **Writing a polynomial.** Each letter is a variable. `3x^2`, `3*x**2` and `3x²` are all read, and
  so are `−`, `·`, `×`, `[ ]` and `{ }`.
- **An answer in words.** `prime`, `irreducible`, `not factorable`, `cannot be factored` or
  `does not factor`, as the whole answer, says that the problem can't be split. Capitals, extra
  spaces and one closing full stop make no difference. Any other word is read as letters. Such an
  answer is right if the problem is, up to its sign, a letter or one piece that's proved
  unsplittable. It's wrong if the problem splits at all, as `2x + 2` and `x^2 + 2x + 1` do, and
  undecided if the work runs out first. Numbers aren't tested, so `7 = prime` is unreadable.
- **A key** has a `PROBLEM = ANSWER` on each line, after any label such as `12.`, `3a)` or
  `Review 4:`. Blank lines, and lines that start with `# `, are skipped. It ends with a summary.
- **Labels in brackets.** At the start of a key's line, or straight after a label, a word such as
  `(a)`, `(2)` or `3(b)` is a label: round brackets around only letters and digits, with nothing or
  only digits in front. So is a line's first word if it's all digits and a tab follows it. A line
  with labels and no problem is unreadable.
  - The rule's limit is that a factor which looks like a label is taken for one. `(2) (x + 1)` is
    exercise (2), with the problem `x + 1`, and `2(x) + 2` is exercise 2(x). Write them as
    `(2)(x + 1)` and `2x + 2`. With a space and not a tab, `12 x^2` is a product.
  - Nothing in an answer, or in a problem on the command line, is a label.
- **The work limit** is a billion steps, or a few seconds, for each problem and for each factor of a
  book's answer. A piece that it cuts short is marked undecided. A problem with huge numbers, such
  as `x^99991 - 2^99991`, can take about 2 GB of memory before it's stopped.
- **Exit codes.** 2 if anything is unreadable, or else 1 if an answer is wrong or unfinished, or
  else 3 if a verdict is undecided, or a piece of a problem that has no answer, or else 0.

## How it factors
It tries common factors, identities, trinomials, grouping and rational roots. A stubborn piece in
one letter is factored modulo a prime, lifted and recombined. One in several letters is brought down
to one letter by substitution. src/factoring.stet has the main loop, and src/evidence.stet checks
every reason for which a piece may be called unsplittable. src/grounds.stet says what each reason
means, and src/proofs/ has the lemmas.

## How sure it is
The proofs start from the expression that was read, and stop before the text that's printed. They
cover runs that end without a crash, and assume the claims of the `big` library.

**Checked on every call.** The methods only propose a move or a reason. Each move is multiplied
back, and each reason goes through a check. If either fails, the program crashes and doesn't use it.

**Proved,** given those checks:
- The polynomial that's factored has the value of the problem as it's written. The factors that are
  judged are the ones that the book wrote.
- The factors multiply back to exactly the original coefficients, even when the work runs out.
- Each factor is a number or a letter, or has a reason that passed the check, or is on the list of
  undecided pieces.
- A piece that passes for a classroom reason has no split at all. Those reasons are degree one, the
  discriminant, a cubic with no rational root, Eisenstein's criterion, being linear in a letter, and
  a substitution that leads to one of the first four.
- A piece that passes for a reason modulo a prime meets the conditions of the theorems that it
  cites: the factors multiply to it there, all differ and meet Ben-Or's criterion, and either no
  degree fits, or the lifts are true, the modulus is over twice Mignotte's bound and no
  recombination is a factor. The check has its own bound and its own trial of recombinations.
- Of an answer that's an expression, unless it or the problem is too large to multiply out, which
  leaves the answer undecided:
  - It's called wrong exactly when it differs from the problem. The product that comes with that
    verdict is true, and so are the two values, which are left out if they're too large.
  - It's called unfinished only if one of its factors is a product of two or more polynomials other
    than 1 and -1.
  - It's called right only if each factor is a single term or, up to its sign, passed the check.
  - It gets the same verdict in every order of its factors, whatever the work limit.
- "Prime" is called right only if the problem is, up to its sign, a letter or a piece that passed
  the check. It's called wrong exactly when the factoring found two or more factors other than 1 and
  -1. It's never unfinished, and a problem that multiplies out to a number gets no verdict.
- Once a key's line has been read, it's counted exactly once, under the outcome that it had, unless
  it's blank or a comment. A comment can't hide a second line behind a bare CR or a like break.

**Taken on trust:** the textbook theorems behind the two reasons modulo a prime, which are Ben-Or's
criterion, unique factoring modulo a prime, Hensel's lemma and Mignotte's bound. They're tested on
pieces that are known to split, and Ben-Or's against trial division.

**Only tested:**
- Reading, against a calculator, and printing, including the lines of working, the wording of the
  evidence and the list of undecided pieces.
- That the methods find a split or a reason when there's work enough, and that the checks accept it.
  So a program that called every piece undecided would pass the proofs, but not the tests.
- The work limit, and that the order of an answer's factors doesn't decide whether it's too large to
  multiply out.
- That where an answer's signs sit doesn't change its verdict.
- Which answers say "prime", and that one is called right whenever its proof has been found.
- Reading a key's lines and its labels, and that a label never changes a problem's factors or its
  verdict.
- A key's summary and the exit codes.
