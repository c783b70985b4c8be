# Notes

## Open questions about the spec
- **Is a factor with a number left in it finished?** Taken as no, as in a classroom:
  `(2x + 2)(x - 1)` is unfinished. A number on its own is never split, so `6(x + 1)` is right.
- **What is the verdict when the work limit runs out?** The spec names three verdicts. A fourth,
  undecided, is given when none of the three can be shown.
- **What about fractions in a book's answer,** as in `2(x + 1/2)`? The line is reported as
  unreadable, and gets no verdict.

## Rules that must always hold
1. The factors multiply back to exactly the polynomial that I gave, and so does each move on the way.
2. A piece is called unsplittable only with a proof.
3. When the work limit runs out, I'm told "undecided", and never given a guess.
4. A book's answer is never rejected for the order of its factors.
5. An answer is called right only if it equals the problem and none of its factors can be split.
6. An answer is called wrong only if it differs from the problem, and unfinished only if one of its
   factors really splits.
7. No line of my answer key is passed over in silence.
