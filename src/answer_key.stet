// An answer key has a problem on each line, such as "12. x^2 - 1 = (x - 1)(x + 1)".
import printf
import ./file_lines { is_blank_or_comment, looks_like_two_lines }
import ./key_labels
import ./notation { Unreadable }
import ./printer { Checked }
import ./report { Outcome, Settings }

// The line numbers that had each outcome.
pub type Tally { lines: Map<Outcome, List<Int>> = Map() }

pub fn Tally.new() -> Tally { Tally {} }

pub spec fn Tally.count(self) -> Int { @lines.values().sum(numbers => numbers.size) }

pub spec fn Tally.lists(self, outcome: Outcome, number: Int) -> Bool {
  @lines.get(outcome) is some(numbers) and numbers.has(number)
}

// Returns none if the line is blank or a comment.
pub fn Tally.check_line(edit self, number: Int, line: [u8], settings: Settings) -> Checked? {
  // Only a blank line or a comment is passed over. Any other is counted once, and none is
  // forgotten.
  claim (result is none)
    == (is_blank_or_comment(line.utf8_lossy()) and not looks_like_two_lines(line.utf8_lossy()))
  claim @count() == (old self).count() + if result is none { 0 } else { 1 }
  claim if result is not none {
    any outcome: Outcome { @lists(outcome, number) }
  }

  claim every outcome: Outcome {
    every earlier: Int {
      if (old self).lists(outcome, earlier) { @lists(outcome, earlier) }
    }
  }

  // It's counted under the outcome that it had.
  claim every report.solve returned solved { @lists(solved.outcome, number) }
  claim every report.solve returned solved { result is some(checked) and checked.solved == solved }

  // A byte that isn't UTF-8 becomes a character that no polynomial has, so it's refused there.
  text = line.utf8_lossy()
  stray = file_lines.stray_break(text)
  if stray is none and file_lines.is_skipped(text) { return none }

  exercise = key_labels.exercise_of(text)
  solved = if stray is some(mistake) {
    report.refusal(mistake)
  } else {
    report.solve(exercise.problem, settings)
  }

  @lines.get_or_insert(solved.outcome, []).push(number)
  name = printf.replace_control_chars(exercise.name)
  title = if name.is_empty() { "Line {number}" } else { "Line {number}, exercise {name}" }
  Checked { title, solved }
}

// The outcome that most needs attention, or none if the key had no problems in it.
pub fn Tally.worst(self) -> Outcome? {
  // A key never exits with 0 while one of its lines needs attention.
  claim if result is some(worst) and worst.exit_code == 0 {
    every outcome: Outcome { outcome is :right | :factored or not @lines.has(outcome) }
  }

  Outcome.all.first_where(outcome => @lines.has(outcome))
}

pub fn Tally.summary(self) -> Text {
  report.summary(@lines, (outcome, numbers) => {
    if outcome is :right { return none }
    "{if numbers.size == 1 { "line" } else { "lines" }} {numbers.map(n => "{n}").join(", ")}"
  })
}
