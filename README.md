# factorit

Factors polynomials with whole-number coefficients, writes out each move, gives a proof for each
piece that can't be split, and says whether a book's answer is right, unfinished or wrong.

    stet build && cp tmp/main factorit

```
$ ./factorit 'x^3 + 2x^2 - 3x - 6 = (x + 2)(x^2 + 3)'
Problem:  x^3 + 2x^2 - 3x - 6
  1. Group the terms
       (x^3 + 2x^2) - (3x + 6) = x^2(x + 2) - 3(x + 2)
       x^3 + 2x^2 - 3x - 6 = (x + 2)(x^2 - 3)
  2. x + 2 is unsplittable
       It has degree 1, and no common factor.
  3. x^2 - 3 is unsplittable
       Its discriminant b^2 - 4ac is 12, which is not a perfect square.
Factored: (x + 2)(x^2 - 3)
Book:     (x + 2)(x^2 + 3)
Verdict:  wrong
  It multiplies out to x^3 + 2x^2 + 3x + 6, which is off by 6x + 12.
  At x = 1 it is 12, but the problem is -6.
```

    ./factorit 'x^5 + x + 1'                  # with no answer to check
    ./factorit --brief --key examples/key.txt # a whole key, without the moves and the evidence
    ./factorit --work 1000 'x^4 + 1'          # with a lower work limit
    ./factorit --exercises ex.txt --answers ans.txt  # a book, with its answers at the back

- **An option that takes a value** can only be given once, so check each key in a run of its own.
  Giving one twice is a usage error, with exit code 2 and no report.
- **Writing a polynomial.** Each letter is a variable. `3x^2`, `3*x**2` and `3x²` are all read, and
  so are `−`, `·`, `×`, `[ ]` and `{ }`.
- **An answer in words.** `prime`, `irreducible`, `not factorable`, `cannot be factored` or
  `does not factor`, as the whole answer, says that the problem can't be split. Capitals, extra
  spaces and one closing full stop make no difference. Any other word is read as letters. Such an
  answer is right if the problem is, up to its sign, a letter or one piece that's proved
  unsplittable. It's wrong if the problem splits at all, as `2x + 2` and `x^2 + 2x + 1` do, and
  undecided if the work runs out first. Numbers aren't tested, so `7 = prime` is unreadable.
- **A key** has a `PROBLEM = ANSWER` on each line, after any label such as `12.`, `3a)` or
  `Review 4:`. Blank lines, and lines that start with `# `, are skipped. It ends with a summary.
- **Labels in brackets.** At the start of a key's line, or straight after a label, a word such as
  `(a)`, `(2)` or `3(b)` is a label: round brackets around only letters and digits, with nothing or
  only digits in front. So is a line's first word if it's all digits and a tab follows it. A line
  with labels and no problem is unreadable.
  - The rule's limit is that a factor which looks like a label is taken for one. `(2) (x + 1)` is
    exercise (2), with the problem `x + 1`, and `2(x) + 2` is exercise 2(x). Write them as
    `(2)(x + 1)` and `2x + 2`. With a space and not a tab, `12 x^2` is a product.
  - Nothing in an answer, or in a problem on the command line, is a label.
- **The work limit** is a billion steps, or a few seconds, for each problem and for each factor of a
  book's answer. A piece that it cuts short is marked undecided. A problem with huge numbers, such
  as `x^99991 - 2^99991`, can take about 2 GB of memory before it's stopped.
- **Exit codes.** 2 if anything is unreadable, or else 1 if an answer is wrong or unfinished, or a
  name in a book is repeated, unanswered or unmatched, or else 3 if a verdict is undecided, or a
  piece of a problem that has no answer, or else 0.
  - If any of the output can't be written, as on a full disk, it says so and exits with 101, whatever
    the verdicts. A reader that stops early, such as `head`, ends the run quietly with 141.

## Checking a book
`--exercises FILE --answers FILE` pairs each exercise with the answer that has its name, such as
`Section 6.1 #3(b)`, or `#3` before any heading. With `--odd`, even-numbered exercises need no
answer, though one that's given is still judged. Both files are written the same way, with blank
lines, comments, spaces and line endings as in a key:

    Section 6.1
    # Factor completely.
    1. x^2 - 9   2. x^3 + 2x^2
       - 3x - 6.   3. (a) x^2 + 1;  (b) x^3 - 8

- **A heading** is a line whose first word is `Section`, `Chapter`, `Lesson` or `Review`. Headings
  with the same words, in any capitals, are one section.
  - `Section 6.1` and `Section 6.1 Answers` differ, and `Review:` isn't a heading. Headings don't
    nest, so a `Lesson 1` under each of two chapters is one section.
- **A heading's line may hold entries.** From its third word on, the first number label ends the
  heading, and the rest is read as if it were on the line below. So `Section 6.1  1. x^2 - 1` holds
  exercise 1, while `Chapter 6. Factoring` and `Lesson 4 - 2.` are all heading.
  - A number that's the second word, or follows a dash or another operator, doesn't end the heading.
    Nor does a part with no number before it.
  - A title that has a label in it is cut short there, so `Chapter 6 Part 2.` starts an exercise 2.
    Leave out that full stop.
  - A heading still has to start its line. Further along, it's read as part of an entry.
- **A heading that seems to hold an entry is stray.** That's when one of its own words is a number
  with a full stop, and a digit (even a raised one), a bracket of any kind or an operator comes later
  in the heading, as in `Review  1. x^2 - 1` and `Section 6.2 - 1. x^2 - 4`. Start the entries on the
  line below. The whole line is refused, so it holds no entries and starts no section: until it's
  mended, the entries below it are in the section before.
  - A real title can be refused, such as `Chapter 6. Factoring x^2 + c` or
    `Chapter 6. Two-step problems`. Leave out the number's full stop, in both files.
  - An entry is still taken for more of the heading, and isn't checked, if it has no digit, bracket
    or operator, as in `Review  1. prime`, or no such number before it, as in `Review  (a) x + 1` and
    `Review  1.x + 1`. That can't happen to an entry that starts on the line below.
- **A label** is a word that doesn't follow `+`, `-`, `*` or `^`, in any spelling. It's a number such
  as `12.`, whose leading zeros are dropped, or a part from `(a)` to `(z)`. A part belongs to the
  last number, and needs one since the last heading, comment or stray line.
  - `3)`, `3a.`, `3(b)`, `(B)`, `(ii)` and `3.x` aren't labels.
  - Whatever looks like a label is taken for one. `1. (x) (x + 1)` is part (x), and both `1. 7.` and
    `1. (x + 1) 7.` start an exercise 7. Write `x(x + 1)`, and leave out those full stops.
- **An entry** runs from a label to the next, or to the line's end, less one closing full stop, comma
  or semicolon. A number that's followed straight by a part has no entry of its own.
  - Words in it are read as letters, so `1. Factor x^2 - 9` is a different problem.
- **A line carries on** from an entry on the line just above if it starts with no label, and either
  it starts with an opening bracket or an operator, or that line ends in an operator or a label.
  - A mistyped part such as `(B) x + 1` starts with a bracket, so it's multiplied into that entry.
  - An entry that ends in an operator by mistake takes in the next label.
- **Any other line is stray,** even if it has labels further on, and counts as unreadable. Put `# `
  before a book's instructions.

Each name or stray line gets a block, in order of first appearance, exercises first. A name has the
first outcome that fits:
1. **Repeated,** if either file has it more than once. Nothing is factored or judged.
2. **Unmatched,** if it has no exercise. The answer is shown, but not read.
3. **Unreadable,** as a problem is, or if an entry is empty or has `=`. The first mistake is placed by
   its file, line and column.
4. **Unanswered,** if it needs an answer and has none. The exercise is still factored.
5. Whatever `PROBLEM = ANSWER`, or the problem alone, gets on the command line.

A file that can't be read, or has no entries, gives exit code 2 and no report. Both files are held in
memory, which takes about 3 KB for each short exercise with its answer.

## Listing the corrections
With a key or a book, `--corrections` prints a list for the typesetter in place of the blocks. Each
block that's wrong, unfinished or unanswered gets one line. The summary and the exit code stay as
they are.

```
$ ./factorit --corrections --key examples/key.txt
Line 4, exercise 3: the answer to 2x^4 - 32 should read 2(x - 2)(x + 2)(x^2 + 4)
Line 5, exercise 4: the answer to x^2 - x - 6 should read (x - 3)(x + 2)
Line 7, exercise 6: the answer to x^5 + x + 1 should read (x^2 + x + 1)(x^3 - x^2 + 1)

Summary of 7 problems
  1 wrong: line 5
  2 unfinished: lines 4, 7
  4 right
```

- **Compare each line's problem with the page before you send the list on.** It's the problem as it
  was read, multiplied out, just as after `Problem:` in its block. If a word, a label or a line from
  another column was read into it, the line is for a problem that the book doesn't have, and the
  book's answer may be right. So `x^2 - 9` with `(continued)` below it shows as
  `-9cdein^2otu + x^2`. Mend the file, and run it again.
- An answer should read as the problem's complete factorization. It should read `prime` if the
  problem doesn't split, its sign aside, and a number if the problem multiplies out to one.
- If the work limit runs out before the problem is fully factored, the line says `undecided`, and
  shows no problem or answer. Raise `--work`, or settle it by hand, before you send the list on.
- A block that's unreadable, repeated, unmatched or undecided gets no line, so read the summary too.

## How it factors
It tries common factors, identities, trinomials, grouping and rational roots. A stubborn piece in
one letter is factored modulo a prime, lifted and recombined. One in several letters is brought down
to one letter by substitution. src/factoring.stet has the main loop, and src/evidence.stet checks
every reason for which a piece may be called unsplittable. src/grounds.stet says what each reason
means, and src/proofs/ has the lemmas.

## How sure it is
The proofs start from the expression that was read, and stop before the text that's printed. So if a
word or a label is read as part of a problem, the verdict and the correction are for a problem that
you didn't mean. A block's `Problem:` line shows what was read, and so does each correction.

The proofs cover runs that end without a crash, and assume the claims of the `big` library. A
problem or an answer that's too large to multiply out is reported as undecided, and the rules below
about factors, verdicts and corrections don't cover it.

**Checked on every call.** The methods only propose a move or a reason. Each move is multiplied
back, and each reason goes through a check. If either fails, the program crashes and doesn't use it.

**Proved,** given those checks:
- The polynomial that's factored has the value of the problem as it's written. The factors that are
  judged are the ones that the book wrote.
- The factors multiply back to exactly the original coefficients, even when the work runs out.
- Each factor is a number or a letter, or has a reason that passed the check, or is on the list of
  undecided pieces.
- A piece that's called unsplittable for a classroom reason has no split at all. Those reasons are
  degree one, the discriminant, a cubic with no rational root, Eisenstein's criterion, and being
  linear in a letter.
- A piece that's called unsplittable for a reason modulo a prime meets every condition of the
  theorems that the reason uses. The theorems themselves are taken on trust, as listed below.
- A reason may first bring a piece down to one letter by substitution. If what's left has no split,
  then the piece has none either.
- Of an answer that's an expression:
  - It's called wrong exactly when it differs from the problem. What it's then said to multiply out
    to is true, and so are any values that are given to show the difference.
  - It's called unfinished only if one of its factors is a product of two or more polynomials other
    than 1 and -1.
  - It's called right only if each factor is a single term or, up to its sign, passed the check.
  - It gets the same verdict in every order of its factors, whatever the work limit.
- "Prime" is called right only if the problem is, up to its sign, a letter or a piece that passed
  the check. It's called wrong exactly when the factoring found two or more factors other than 1 and
  -1. It's never unfinished, and a problem that multiplies out to a number gets no verdict.
- Once a key's line has been read, it's counted exactly once, under the outcome that it had, unless
  it's blank or a comment. A comment can't hide a second line behind a bare CR or a like break.
- Once a book's files have been read into entries and stray lines:
  - Each name and each stray line has exactly one block. A name's block has all the exercises and
    answers with that name, and no others.
  - A name is repeated or unmatched exactly when the rules above say so, and nothing is factored or
    judged for it. It's unanswered exactly when its one exercise needs an answer, has none and
    isn't called unreadable.
  - Unless it's called unreadable, a pair gets the very report that the command line's solver gives
    for the text `EXERCISE = ANSWER`, with the same options.
  - A block that's checked is counted once, under the outcome that it had.
- Once a block reaches the list of corrections, it gets exactly one line, with the block's title, if
  it's wrong, unfinished or unanswered. Any other block gets none.
- The correction that's worked out for a problem:
  - is the problem's value, if the problem multiplies out to a number.
  - is otherwise a product exactly when the problem was split with no piece left undecided. That
    product multiplies back to the problem.
  - is "prime" only if the problem is, up to its sign, a letter or a piece that passed the check.
- A run that checks a problem, a key or a book only exits with 0, 1 or 3 if, after its last line, the
  runtime has confirmed that all of the output was written.

**Taken on trust:** the textbook theorems behind the two reasons modulo a prime, which are Ben-Or's
criterion, unique factoring modulo a prime, Hensel's lemma and Mignotte's bound. They're tested on
pieces that are known to split, and Ben-Or's against trial division.

**Only tested:**
- Reading, against a calculator, and printing, including the lines of working, the wording of the
  evidence and the list of undecided pieces.
- That the methods find a split or a reason when there's work enough, and that the checks accept it.
  So a program that called every piece undecided would pass the proofs, but not the tests.
- The work limit, and that the order of an answer's factors doesn't decide whether it's too large to
  multiply out.
- That where an answer's signs sit doesn't change its verdict.
- Which answers say "prime", and that one is called right whenever its proof has been found.
- Reading a key's lines and its labels, and that a label never changes a problem's factors or its
  verdict.
- Reading a book's headings, labels and entries, which numbers are even, which entries are
  unreadable, and where their mistakes are placed. That includes entries on a heading's line, and
  which headings are refused.
- That each of a book's blocks is checked and printed, in order.
- That each block reaches the list of corrections, that its line gives the correction that was
  worked out and the problem that it's for, and that the correction is "prime" whenever the proof
  has been found.
- The summaries and the rest of the exit codes, and that `--corrections` changes neither.
- The message for lost output, and that an option's value can't be given twice.
