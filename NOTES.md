# Notes

## Rules that must always hold
1. The factors multiply back to exactly the polynomial that I gave, and so does each move on the way.
2. A piece is called unsplittable only with a proof. When the work limit runs out, I'm told
   "undecided", and never given a guess.
3. An answer is called right only if it equals the problem and none of its factors can be split.
   One that says "prime" is called right only with a proof that the problem can't be split.
4. An answer is called wrong only if it differs from the problem, and unfinished only if one of its
   factors really splits, so it's never rejected for the order of its factors. One that says "prime"
   is called wrong only if the problem really splits, and is never unfinished.
5. Nothing that I give is passed over in silence. Every file that I name, every line of a key, and
   every exercise and answer of a book is accounted for exactly once.
6. A book's answer is judged only against the one exercise that has its name.
7. A problem and its answer get the same factors and verdict as `PROBLEM = ANSWER` on the command
   line, whatever label is before them and wherever they stand in a book's files. Entries on a
   heading's line also get the same names as they would on the line below it.
8. Every wrong, unfinished or missing answer is on the list of corrections exactly once, and every
   "should read" line is true of the problem that it shows.
9. Asking for that list never changes the summary or the exit code.
10. An exit code of 0, 1 or 3 means that all of the output was written.

## Other rules
- Signs may sit anywhere in an answer, and a repeated factor may be written out: `-(1 - x)(x - 1)`
  is as right as `(x - 1)^2`. A factor that still splits is named with its first term positive.
- An answer that's a sum, such as `x(x + 1) + 2(x + 1)`, is one factor.
- A factor with a number left in it still splits, so `(2x + 2)(x - 1)` is unfinished. A number on
  its own is never split, so `6(x + 1)` is right.
- A fraction, as in `2(x + 1/2)`, is unreadable, and gets no verdict.
- An answer of `prime` is always the word, and never five factors, so `eimpr = prime` is wrong. In a
  problem or in part of an answer, as in `(prime)`, it's letters.
- A letter is prime with either sign, whatever the work limit. A problem that multiplies out to a
  number, such as `x - x`, counts as a number.
- `x2` and `1 000` are refused as unclear. `x*2`, `x 2` and `(x + 1)2` are products. A space ends
  an exponent, so `x^2 3` is `3x^2`, and `x^1 000` is 0.
- Anything to the power 0 is 1, and capital letters differ from small ones.
- On a line of a key that has no `=`, what comes before a colon isn't a label if it has a sum, a
  product sign or a power in it. So `x^2 - 1: (x - 1)(x + 1)` and `Warm-up: x + 1` are unreadable,
  but `Lesson 4-2: x + 1` is read.
- Only labels in brackets may follow another label, so `(a) 3. x` is unreadable. The letters in
  brackets may be of any alphabet.
- A key's label is shown without its closing colon or full stop, and without a last `)` that closes
  nothing. So `3(a):` is `3(a)`, while `3a)` and `3a):` are `3a`.
- A key's lines end with LF or CR LF. A line with any other kind of break in the middle of it, such
  as a bare CR, is unreadable, even if it starts as a comment.
- An unreadable line of a key doesn't stop the others. A key with no problems in it is an error.
- `--work` can raise the limit on multiplying out a problem or an answer, but can't lower it.
- Brackets may be nested about 500 deep.
- A correction is worked out from the problem alone. So it's undecided if the work ran out on the
  problem, even if the book's own factors could have been finished.
- A single term is corrected as it's factored, so `6x^2` should read `6x^2`, and `-x` should read
  `prime`.

### In a book's two files
- `/`, `=` and a raised digit aren't operators, so `x² 2.` has a label.
- An operator at a line's end keeps the next line's first word from being a label only if it ends an
  entry, and not a heading, a comment or a stray line.
- A blank line doesn't cut a part off from its number. A number that's followed straight by a part
  has no entry even if the part is on a later line.
- The closing mark is dropped once an entry's lines are joined, so one in the middle is a mistake.
- What's missing at an entry's end is placed just after its text, or after its label if it has none.
- A line with a break in the middle, such as a bare CR, is stray, and its block gives that reason.
- A section is shown as first written in either file, exercises first, even by a heading that has no
  entries under it. Each file starts outside any section.
- A file that has only stray lines has no entries. Neither file can be `-`, for standard input.
- Control characters, and bytes that aren't UTF-8, are shown as U+FFFD. In a heading, all such bytes
  count as the same letter.
