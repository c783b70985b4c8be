# Reviews

## 2027-01-07, at abba457
One small bug, in a title. No wrong factorization or verdict on a problem that was read as meant,
no panic, and nothing that took over 4 s.

**Tried,** on the built program:
- 6,400 generated problems in up to six letters, with right, unfinished, wrong and "prime" answers.
  Verdicts, factors and 12,000 lines of working agreed with SymPy. One problem was left partly
  undecided, and said so.
- 1,200 of those under 12 work limits, from 0 up. A verdict or a correction only ever changed to
  "undecided", and `--corrections` changed neither the summary nor the exit code.
- 6,000 jumbled books, each with its first entries on the heading's line and on the line below.
- 123 large or hard problems, such as `x^1048576 - 1`, determinants and a million digits, and books
  of 100,000 exercises. `x^99991 - 2^99991` takes 1.9 GB, as README.md warns.
- Odd labels and headings, a byte order mark, CR LF, UTF-16, a file cut short, a link, a pipe, one
  file as both halves of a book, and the program's own output as a key.

### Bug
1. **A key's label that ends in `):` loses its closing bracket,** in the block's title and on the
   typesetter's list. The verdict is right.
   - Input: `echo '3(a): x^2 - 1 = (x - 1)^2' | factorit --key - --corrections`
   - Right: `Line 1, exercise 3(a): should read (x - 1)(x + 1)`. The exercise is called `3(a)`, and
     that's what's printed for the same line without the colon.
   - Got: `Line 1, exercise 3(a: should read (x - 1)(x + 1)`. Likewise `Review 4 (b):` gives
     `Review 4 (b`, and `(c):` gives `(c`.

### For the owner to decide
These follow the rules in README.md and NOTES.md, but could hurt an editor. The worst is first.
1. **A misread problem sends the typesetter a false correction of a right answer.** A block shows
   the problem as it was read, but the list doesn't, and nothing here is counted as unreadable.
   Each of these had a right answer, and is listed as `should read prime`:
   - In a book: `1. x^2 - 9` with `(continued)` on the next line, which is read as
     `x^2 - 9(continued)`. Also `1. Factor x^2 - 9`, `3. (i) x^2 - 1  (ii) x^2 - 4` and
     `3. (A) x^2 - 1  (B) x^2 - 4`.
   - In a key: `3 (a) x^2 - 1 = (x - 1)(x + 1)`, and the same after `12 `, `[2] `, `3(a)(i) `, or
     `3a` and a tab.

   Should the list show the problem, or flag one whose letters aren't those of its answer?
2. **A wrong answer can pass with exit code 0.**
   - With `Review  1. x^2 - 1` in the exercises and `Review  1. (x - 1)^2` in the answers, both
     lines are all heading. If the rest of the book is right, nothing is reported. This is open
     question 2 in NOTES.md. If `2. ...` follows on both lines, the headings differ, so exercise 2
     is listed as unanswered though its answer is there. `Section 6.1 - 1. ...` does that too.
   - A key's line with tabs for columns and no `=`, such as `12`, `x^2 - 1`, `(x - 1)(x + 2)`, is
     multiplied into one problem, and counts as "factored, with no answer to check".
3. **An exercise that's cut short is still corrected.** Take `1. x^3 + 2x^2`, then a blank line or
   `# page 12`, then `- 3x - 6`, with the right answer `(x + 2)(x^2 - 3)`. The list says
   `#1: should read x^2(x + 2)`. The summary has the stray line and the exit code is 2, but nothing
   ties that line to #1.
4. **Lessons with the same name in two chapters are one section.** Two wrong answers, each #1 of a
   `Lesson 1`, count as one repeated name, and neither is listed. The exit code is 1.
5. **In a key, a colon before the `=` makes a label of all that's before it.**
   `7. x^2 - 1: Answer = (x - 1)(x + 1)` is listed as `should read Aenrsw`, and
   `1. x^2 - 9: x^2 - 4 = (x - 2)(x + 2)` is right, with `x^2 - 9` never looked at.

## 2027-01-07, second review, at 7b4c2bd
Two new bugs, neither in a factorization or a verdict, and no panic. The code hasn't changed since
the review above, so its bug in a key's titles is still there.

**Tried,** on the built program, where that review didn't look:
- The printed evidence for 3,923 generated problems, reworked with SymPy: 7,060 reasons, and the
  roots, remainders, lifts, bounds and substitutions in the moves. All were true.
- The corrections for those problems, sent back in as the book's answers. All were judged right.
- Keys and books of 300,000 lines with control characters, invisible letters and broken UTF-8. All
  80,000 unexpected characters that a book's report named were at the line and column that it gave.
- Odd command lines, brackets nested to the limit and past it, output that can't be written, and a
  key that's replaced, emptied or added to while it's read.
- 72 problems with many letters or large powers, timed with their full working.

### Bugs
1. **A report or a list that can't be written is lost without warning, if any answer is faulty.**
   - Input: `echo '1. x^2 - 1 = (x - 1)^2' | factorit --key - --corrections > /dev/full`, which
     stands for a full disk.
   - Right: a message, and an exit code that says the run failed. With a right answer it does print
     `The program couldn't write its standard output.` and exits with 101.
   - Got: no message, and exit code 1, just as when the list is written. A list with anything on it
     never exits with 0, so this is the usual case. With room for 1,024 bytes, a list of 50
     corrections stopped in its 22nd line, again in silence, and the typesetter would get only those.
     Blocks, books and a run that exits with 3 do the same.
2. **The work limit doesn't hold a large problem to a few seconds and about 2 GB,** as README.md says
   it does. No textbook has such a problem, but it's a smaller one than README.md's own example.
   - Input: `factorit 'x^70001 - 2^70001'`
   - Right: undecided within those bounds, as `x^99991 - 2^99991` is, in 2 s and 1.8 GB.
   - Got: undecided after 80 s and 6.5 GB, with 3 GB of output. With `--brief` it's 41 s and 3.7 GB.
     As a key's line with `= prime`, `--corrections` takes 99 s and 5.5 GB to print four lines.
     `x^30011 - 7^30011` takes about 45 s and 3.4 GB.

### For the owner to decide
These break no stated rule, but could hurt an editor. The worst is first.
1. **A file option that's given twice drops the first file in silence.** `--key ch1 --key ch2`
   checks only ch2, and exits with 0 though ch1 has a wrong answer. So does `--answers` given twice.
   Should that be a usage error?
2. **A key's answer that runs onto the next line is taken for a new problem.** A wrong answer passes
   with exit code 0 in `1. x^2 - 1 = (x - 1)(x + 1)` with `(x + 2)` below it, and in `1. x^2 - 1` with
   `Answer: (x - 1)^2` below it. The only sign is "factored, with no answer to check" in the summary.
3. **In a book set in two columns, a carried line joins the right-hand exercise,** even when it's
   under the left-hand one. Take `1. x^3 + 2x^2    2. x^2 - 9`, with `- 3x - 6` under exercise 1. Both
   right answers are called wrong, and the list says `#1: should read x^2(x + 2)` and
   `#2: should read prime`. Nothing is counted as unreadable.
4. **The list can name the wrong section.** `Exercises 6.2` is a stray line, so a wrong answer 3
   under it is listed as `Section 6.1 #3`, after the heading before. The exit code is 2.
5. **An answer that only repeats the problem is right if it simplifies to one piece or one term,**
   as in `(x + 3)^2 - (x + 2)^2 = (x + 3)^2 - (x + 2)^2`. That's NOTES.md's rule that a sum is
   simplified first, but an editor would expect `2x + 5`.
