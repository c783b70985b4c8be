# factorit

factorit helps a textbook's editor check the answers to factoring exercises. It factors a polynomial
with whole-number coefficients, writes out each move, and gives a proof for each piece that can't be
split. Then it says whether the book's answer is right, unfinished or wrong.

Build it in this folder with `stet build && cp tmp/main factorit`. The examples below run as shown.

## Checking a problem
Give it a problem, and after an `=` any answer that you want checked.

```
$ ./factorit 'x^3 + 2x^2 - 3x - 6 = (x + 2)(x^2 + 3)'
Problem:  x^3 + 2x^2 - 3x - 6
  1. Group the terms
       (x^3 + 2x^2) - (3x + 6) = x^2(x + 2) - 3(x + 2)
       x^3 + 2x^2 - 3x - 6 = (x + 2)(x^2 - 3)
  2. x + 2 is unsplittable
       It has degree 1, and no common factor.
  3. x^2 - 3 is unsplittable
       Its discriminant b^2 - 4ac is 12, which is not a perfect square.
Factored: (x + 2)(x^2 - 3)
Book:     (x + 2)(x^2 + 3)
Verdict:  wrong
  It multiplies out to x^3 + 2x^2 + 3x + 6, which is off by 6x + 12.
  At x = 1 it is 12, but the problem is -6.
```

An answer is **wrong** if it differs from the problem. One that equals the problem is **unfinished**
if a factor still splits, and **right** if none does. If the work limit runs out before any of those
is shown, it's **undecided**.

Each letter is a variable, and you can write `3x^2`, `3*x**2` or `3x²`. An answer of `prime` says
that the problem can't be split. Add `--brief` to leave out the moves and the evidence.

## Checking a key
A key is a file with one `PROBLEM = ANSWER` on each line, after any label such as `12.`, `3a)` or
`Review 4:`. Blank lines, and comments that start with `# `, are skipped. Each problem gets a block,
and a summary follows. This shows the end of the report on [a sample key](examples/key.txt).

```
$ ./factorit --brief --key examples/key.txt | tail -n 10
Line 8, exercise 7
Problem:  a^3 - 3abc + b^3 + c^3
Factored: (a + b + c)(a^2 - ab - ac + b^2 - bc + c^2)
Book:     (a + b + c)(a^2 + b^2 + c^2 - ab - bc - ca)
Verdict:  right

Summary of 7 problems
  1 wrong: line 5
  2 unfinished: lines 4, 7
  4 right
```

## Checking a book
A book has its exercises in one file and its answers in another. Each exercise is paired with the
answer that has the same section, number and part. Put `# ` before any instructions. If the book
only answers the odd numbers, add `--odd`.

```
$ cat examples/exercises.txt
Section 6.1
# Factor completely.
1. x^2 - 9   2. (a) x^2 + 1   (b) x^3 - 8
$ cat examples/answers.txt
Section 6.1
1. (x + 3)(x - 3)   2. (a) prime
$ ./factorit --brief --exercises examples/exercises.txt --answers examples/answers.txt | tail -n 9
Section 6.1 #2(b)
From:     examples/exercises.txt:3
Problem:  x^3 - 8
Factored: (x - 2)(x^2 + 2x + 4)
Verdict:  unanswered

Summary of 3 problems
  1 unanswered: Section 6.1 #2(b)
  2 right
```

## Listing the corrections
With a key or a book, `--corrections` prints a list for the typesetter in place of the blocks. It
has one line for each answer that's wrong, unfinished or missing. Nothing else gets a line, so read
the summary too.

```
$ ./factorit --corrections --key examples/key.txt
Line 4, exercise 3: the answer to 2x^4 - 32 should read 2(x - 2)(x + 2)(x^2 + 4)
Line 5, exercise 4: the answer to x^2 - x - 6 should read (x - 3)(x + 2)
Line 7, exercise 6: the answer to x^5 + x + 1 should read (x^2 + x + 1)(x^3 - x^2 + 1)

Summary of 7 problems
  1 wrong: line 5
  2 unfinished: lines 4, 7
  4 right
```

**Compare each line's problem with the page before you send the list on.** It's the problem as it
was read, multiplied out. If a word, a label or a line from another column was read into it, the
book's answer may be right after all. Mend the file, and run it again.

## How sure it is
The proofs start from the expression that was read, and stop before the text that's printed, so they
can't tell you that a problem was misread. They cover runs that end without a crash. A problem or an
answer that's too large to multiply out is reported as undecided, and what's said here of factors,
verdicts and corrections doesn't cover it.

**Moves and reasons are checked on every call.** Each move is multiplied back, and each reason why a
piece can't be split goes through a check. If either fails, the program crashes and doesn't use it.

**These things are proved,** given those checks.
- The polynomial that's factored has the value of the problem as it's written. Its factors multiply
  back to exactly the original coefficients, even when the work runs out.
- Each factor is a number or a letter, or has a reason that passed the check, or is listed as
  undecided.
- A piece that's called unsplittable for a classroom reason has no split at all. Those reasons are
  degree one, the discriminant, a cubic with no rational root, Eisenstein's criterion, and being
  linear in a letter. A reason modulo a prime meets every condition of the theorems that it uses. If
  a reason substitutes for letters, and what's left has no split, then the piece has none either.
- An expression is called wrong exactly when it differs from the problem, and the product and the
  values that show the difference are true. It's unfinished only if a factor that the book wrote
  really splits. It's right only if each factor is a single term or, up to its sign, passed the
  check. The order of its factors never changes the verdict, whatever the work limit.
- "Prime" is called right only if the problem is, up to its sign, a letter or a piece that passed
  the check. It's wrong exactly when two or more factors were found other than 1 and -1. It's never
  unfinished, and a number gets no verdict.
- Once a key's line has been read, it's counted exactly once, under its outcome, unless it's blank
  or a comment. A comment can't hide a second line behind a bare CR or a like break.
- Once a book has been read, each name and each stray line has exactly one block, with just its own
  entries, and a block that's checked is counted once. A name is repeated, unmatched or unanswered
  exactly when the rules below say so. Unless it's called unreadable, a pair gets the same factors
  and verdict as the text `EXERCISE = ANSWER` does on the command line.
- Once a block reaches the list of corrections, it gets exactly one line, under its own title, if
  it's wrong, unfinished or unanswered, and otherwise none.
- The correction that's worked out for a number is that number. Any other is a product exactly when
  the problem was split with no piece left undecided, and that product multiplies back. It's "prime"
  only if the problem is, up to its sign, a letter or a piece that passed the check.
- A run that checks something only exits with 0, 1 or 3 once the runtime has confirmed that all of
  its output was written.

**These things are taken on trust.** The reasons modulo a prime rest on Ben-Or's criterion, unique
factoring modulo a prime, Hensel's lemma and Mignotte's bound. Those are tested on pieces that are
known to split, and Ben-Or's against trial division. The proofs also assume the claims of the `big`
library, which does the arithmetic.

**These things are only tested.**
- All reading is only tested. That includes polynomials, the ways to say "prime", a key's lines and
  labels, a book's headings and entries, which numbers are even, and where mistakes are placed. So
  is the rule that a label never changes a verdict.
- All printing is only tested. That includes the working, the evidence, the undecided pieces, the
  corrections and the summaries, and that each block is checked and printed in order.
- Only tests show that the methods find a split or a reason when there's work enough, and that a
  verdict or a correction accepts "prime" whenever its proof has been found. A program that called
  every piece undecided would pass the proofs.
- Only tests show that an answer's signs don't change its verdict, and that its order doesn't decide
  whether it's too large to multiply out.
- The work limit, the options, the rest of the exit codes and the message for lost output are only
  tested. So is the rule that `--corrections` changes neither the summary nor the exit code.

## Finer rules and limits
### Problems and answers
- The signs `−`, `·` and `×` and the brackets `[ ]` and `{ }` are read too.
- `irreducible`, `not factorable`, `cannot be factored` and `does not factor` all mean `prime`, as
  the whole answer. Capitals, extra spaces and one closing full stop make no difference. Any other
  word is read as letters.
- `2x + 2` and `x^2 + 2x + 1` aren't prime, but a minus sign alone is no split. Numbers aren't
  tested, so `7 = prime` is unreadable.
- Each sum in an answer is simplified before it's judged. So an unsimplified answer that doesn't
  split is right, as in `x^2 + x + 1 = x(x + 1) + 1`. To catch one, compare a block's `Book:` line
  with its `Factored:` line.
- A correction is the problem's complete factorization, or `prime`, or the number that it multiplies
  out to. If the work runs out first, its line only says `undecided`. Raise `--work`, or settle it
  by hand, before you send the list on.

### Time and memory
- The work limit is a billion steps for each problem and for each factor of an answer, and
  `--work STEPS` changes it. A piece that it cuts short is marked undecided.
- Those steps usually take a few seconds, but they don't hold a huge problem to any time or memory.
  `--brief 'x^70001 - 2^70001'` takes about 40 s and 3.7 GB, and without `--brief` it takes about
  90 s and 6.5 GB. With `--work 100000000`, it's undecided in under a second.
- A book's files are held in memory, at about 3 KB for each short exercise with its answer.

### Exit codes and options
- The exit code is 2 if anything is unreadable. Otherwise it's 1 if anything is wrong, unfinished,
  repeated, unanswered or unmatched, 3 if a verdict or a problem with no answer is undecided, and 0
  if none of those happened.
- If output can't be written, as on a full disk, the program says so and exits with 101, whatever
  the verdicts. A reader that stops early, such as `head`, ends the run quietly with 141.
- An option can only be given a value once, so check each key in a run of its own. Giving one twice
  exits with 2 and no report, and so does a book's file that can't be read or has no entries.

### A key's lines and labels
- A key has no wrapped lines or columns. An answer on the next line, or after a tab with no `=`,
  goes unchecked, and the exit code can be 0. Keep each problem on one line with its `=` and its
  whole answer, and look at any line that the summary calls "factored, with no answer to check".
- A colon before the `=` makes a label of all that's before it, so `x^2 - 9` is never checked in
  `2. x^2 - 9: x^2 - 4 = (x - 2)(x + 2)`. Use a colon only to end a label.
- A word such as `(a)`, `(2)` or `3(b)` is a label at a line's start, or straight after a label. It
  has round brackets around only letters and digits, and nothing but digits in front.
- A factor that looks like such a label is taken for one, as in `(2) (x + 1)` and `2(x) + 2`. Write
  `(2)(x + 1)` and `2x + 2`.
- A line's first word is a label if it's all digits and a tab follows it. With a space, `12 x^2` is
  a product.
- A line with only labels is unreadable. Nothing in an answer, or on the command line, is a label.

### A book's headings
- A heading is a line whose first word is `Section`, `Chapter`, `Lesson` or `Review`, so `Review:`
  isn't one. Further along a line, such a word is read as part of an entry.
- Entries under a stray line such as `Exercises 6.2` belong to the heading before. Write
  `Section 6.2` in both files.
- Headings with the same words, in any capitals, are one section, so `Section 6.1` and
  `Section 6.1 Answers` differ. They don't nest, so a `Lesson 1` under each of two chapters is one
  section. Give each section its own heading, and the same one in both files.
- From its third word on, a heading ends at its first number label, and the rest is read as if it
  were on the line below. So `Section 6.1  1. x^2 - 1` holds exercise 1, while
  `Chapter 6. Factoring` and `Lesson 4 - 2.` are all heading. The title `Chapter 6 Part 2.` starts
  an exercise 2, so leave out that full stop.
- A heading that seems to hold an entry is stray, so it has no entries and starts no section. That's
  when it has a number with a full stop, and later a digit (even a raised one), any bracket or an
  operator, as `Review  1. x^2 - 1` does. Start the entries on the line below.
- That can refuse a real title, such as `Chapter 6. Two-step problems`. Leave out the number's full
  stop, in both files.
- That rule misses `Review  1. prime`, `Review  (a) x + 1` and `Review  1.x + 1`, which are all
  heading, so their entries go unchecked. Start those on the line below too.

### A book's labels and entries
- Blank lines, comments, spaces and line endings are as in a key.
- A label is a number such as `12.`, whose leading zeros are dropped, or a part from `(a)` to `(z)`.
  It can't follow an operator, which is `+`, `-`, `*` or `^` in any spelling. `3)`, `3a.`, `3(b)`,
  `(B)`, `(ii)` and `3.x` aren't labels.
- A part belongs to the last number, and needs one since the last heading, comment or stray line. A
  number that's followed straight by a part has no entry of its own.
- Whatever looks like a label is taken for one. `1. (x) (x + 1)` is part (x), and both `1. 7.` and
  `1. (x + 1) 7.` start an exercise 7. Write `x(x + 1)`, and leave out those full stops.
- An entry runs to the next label or the line's end, less one closing full stop, comma or semicolon.
  Words in it are read as letters, so `1. Factor x^2 - 9` is a different problem.
- A line that starts with no label carries on the entry just above it if it starts with an opening
  bracket or an operator, or if the line above ends in an operator or a label. So a line such as
  `(B) x + 1` or `(continued)` is multiplied in, and an entry that ends in an operator by mistake
  takes in the next label.
- In a book set in two columns, a carried line joins the right-hand exercise. Keep each exercise on
  one line, or set the file in one column.
- A blank line or a comment cuts an exercise short. Move it to between two exercises.
- Any other line is stray, even if it has labels further on, and counts as unreadable.

### A book's outcomes
A name looks like `Section 6.1 #3(b)`, or `#3` before any heading. Each name or stray line gets a
block, in order of first appearance, exercises first. A name has the first outcome that fits.
1. It's **repeated** if either file has it more than once. Nothing is factored or judged.
2. It's **unmatched** if it has no exercise. The answer is shown, but not read.
3. It's **unreadable** if an entry can't be read, is empty or has `=`. The first mistake is placed
   by its file, line and column.
4. It's **unanswered** if it needs an answer and has none. The exercise is still factored.
5. Otherwise it gets what it would on the command line. With `--odd`, an even number needs no
   answer, but one that's given is still judged.

## How it works
It tries common factors, identities, trinomials, grouping and rational roots. A stubborn piece in
one letter is factored modulo a prime, lifted and recombined. One in several letters is brought down
to one letter by substitution.

In src/, answer_key.stet and book.stet pass each problem to solver.stet, tally.stet counts the
reports, and write_up.stet words them. factoring.stet has the main loop, evidence.stet checks every
reason, grounds.stet says what each one means, and proofs/ has the lemmas. The tests of the whole
command are in command/. NOTES.md has the rules that must always hold, and those not given here.
