// An answer key has a problem on each line, such as "12. x^2 - 1 = (x - 1)(x + 1)".
import printf
import ./file_lines { is_blank_or_comment, looks_like_two_lines }
import ./key_labels
import ./printer { Checked }
import ./report { Report }
import ./solver
import ./tally { Tally, counts_once }
import ./work { Limit }

// Counts the line in `tally`, by its number. Returns none if it's blank or a comment.
pub fn check_line(edit tally: Tally<Int>, number: Int, line: [u8], limit: Limit) -> Checked? {
  // Only a blank line or a comment is passed over.
  claim (result is none)
    == (is_blank_or_comment(line.utf8_lossy()) and not looks_like_two_lines(line.utf8_lossy()))

  // Any other is counted once, under the outcome that it had.
  claim match result {
    some(checked) => counts_once(old tally, tally, number, checked.solved.outcome())
    none => identical(tally, old tally)
  }

  claim every solver.solve returned solved { result is some(checked) and checked.solved == solved }

  // A byte that isn't UTF-8 becomes a character that no polynomial has, so it's refused there.
  text = line.utf8_lossy()
  stray = file_lines.stray_break(text)
  if stray is none and file_lines.is_skipped(text) { return none }

  exercise = key_labels.exercise_of(text)
  solved: Report = if stray is some(mistake) {
    :unreadable(:at_column(mistake))
  } else {
    solver.solve(exercise.text, limit)
  }

  tally.add(number, solved.outcome())
  name = printf.replace_control_chars(exercise.name)
  title = if name.is_empty() { "Line {number}" } else { "Line {number}, exercise {name}" }
  Checked { title, solved }
}

pub fn summary(tally: Tally<Int>) -> Text {
  tally.summary((outcome, numbers) => {
    if outcome is :right { return none }
    "{if numbers.size == 1 { "line" } else { "lines" }} {numbers.map(n => "{n}").join(", ")}"
  })
}
