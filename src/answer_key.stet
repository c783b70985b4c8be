// An answer key has a problem on each line, such as "12. x^2 - 1 = (x - 1)(x + 1)".
import printf
import unicode
import ./notation { Unreadable }
import ./report { Outcome, Settings }

// The line numbers that had each outcome.
pub type Tally { lines: Map<Outcome, List<Int>> = Map() }

pub fn Tally.new() -> Tally { Tally {} }

pub spec fn Tally.count(self) -> Int { @lines.values().sum(numbers => numbers.size) }

pub spec fn Tally.lists(self, outcome: Outcome, number: Int) -> Bool {
  @lines.get(outcome) is some(numbers) and numbers.has(number)
}

// A comment's first word is nothing but # signs.
pub spec fn is_blank_or_comment(line: Str) -> Bool {
  words = unicode.trim(line).word_list()
  words.size == 0 or every byte in words[0] { byte == '#' }
}

// An editor may show a new line after any of these, though only LF ends one here.
fn is_break(c: Char) -> Bool {
  c is '\r' | '\u{b}' | '\u{c}' | '\u{85}' | '\u{2028}' | '\u{2029}'
}

// Something is written on both sides of a break.
pub spec fn looks_like_two_lines(line: Str) -> Bool {
  chars = line.char_list()
  any at in 0..chars.size {
    is_break(chars[at])
      and (any before in 0..at { not chars[before].is_space() })
      and any after in at + 1..chars.size { not chars[after].is_space() }
  }
}

// Returns what to print for the line, or none if it's blank or a comment.
pub fn Tally.check_line(edit self, number: Int, line: [u8], settings: Settings) -> Text? {
  // Only a blank line or a comment is passed over. Any other is counted once, and none is
  // forgotten.
  claim (result is none)
    == (is_blank_or_comment(line.utf8_lossy()) and not looks_like_two_lines(line.utf8_lossy()))
  claim @count() == (old self).count() + if result is none { 0 } else { 1 }
  claim if result is not none {
    any outcome: Outcome { @lists(outcome, number) }
  }

  claim every outcome: Outcome {
    every earlier: Int {
      if (old self).lists(outcome, earlier) { @lists(outcome, earlier) }
    }
  }

  // It's counted under the outcome that it had.
  claim every report.solve returned solved { @lists(solved.outcome, number) }

  // A byte that isn't UTF-8 becomes a character that no polynomial has, so it's refused there.
  text = line.utf8_lossy()
  stray = stray_break(text)
  if stray is none and is_skipped(text) { return none }

  plain = notation.with_plain_spaces(text)
  label = label_of(plain)
  solved = if stray is some(at) {
    report.refusal(Unreadable { column: at + 1, message: "a line has to end with LF or CR LF" })
  } else {
    // The label turns into spaces, so that a mistake's column is counted from the line's start.
    report.solve(" ".repeat(label.char_count()) + plain[label.size..], settings)
  }

  @lines.get_or_insert(solved.outcome, []).push(number)
  name =
    printf.replace_control_chars(label.trim().trim_suffix(":").trim_suffix(".").trim_suffix(")"))
  heading = if name.is_empty() { "Line {number}" } else { "Line {number}, exercise {name}" }
  "{heading}\n{solved.lines.join("\n")}\n"
}

// The position, in characters, of a break that has something written on both sides of it.
fn stray_break(line: Str) -> Size? {
  claim (result is not none) == looks_like_two_lines(line)

  chars = line.char_list()
  first = try chars.find_where(c => not c.is_space())
  last = try chars.find_last_where(c => not c.is_space())
  for at in first + 1..last {
    if is_break(chars[at]) { return at }
  }

  none
}

// "#12" is more likely an exercise's number than a comment, so a comment needs a plain space.
fn is_skipped(line: Str) -> Bool {
  first = unicode.trim(line).words().first() else return true
  first.bytes.all(byte => byte == '#')
}

// The start of the line, up to the end of a label such as "12.", "3a)" or "Review 4:".
fn label_of(line: Str) -> Str {
  if line.cut(':') is (before, some(after)) and not before.has('=') {
    // With no = to come, the colon may stand between a problem and its answer.
    if after.has('=') or not before.words().any(word => has_arithmetic(word)) {
      return line[..=before.size]
    }
  }

  word = line.words().first() else return ""
  name = word.strip_suffix(".") else word.strip_suffix(")") else return ""
  is_label = word[0].is_digit()
    and name.bytes.all(byte => byte.is_digit() or byte.is_letter() or byte == '.')
  if is_label { line[..line.size - line.trim_start().size + word.size] } else { "" }
}

// The hyphen in "Lesson 4-2" isn't a minus sign.
fn has_arithmetic(word: Str) -> Bool {
  is_numbering = word.split('-').all(part => part.parse_digits(10) is not none)
  not is_numbering and word.char_list().any(c => notation.is_operator(c))
}

// The outcome that most needs attention, or none if the key had no problems in it.
pub fn Tally.worst(self) -> Outcome? {
  // A key never exits with 0 while one of its lines needs attention.
  claim if result is some(worst) and worst.exit_code == 0 {
    every outcome: Outcome { outcome is :right | :factored or not @lines.has(outcome) }
  }

  Outcome.all.first_where(outcome => @lines.has(outcome))
}

pub fn Tally.summary(self) -> Text {
  var text =
    "Summary of {@lines.values().sum(numbers => numbers.size).with_noun("problem", "problems")}"
  for outcome in Outcome.all {
    numbers = @lines.get(outcome) else continue
    text.add("\n  {numbers.size} {outcome.name}")
    if outcome is :factored { text.add(", with no answer to check") }
    if outcome is not :right {
      text.add(
        ": {if numbers.size == 1 { "line" } else { "lines" }} {numbers.map(n => "{n}").join(", ")}"
      )
    }
  }

  text
}

test "labels" {
  label = each("12.", "  3a)", "4.2.", "Review 4:", "#12:", "")
  expect label_of("{label} (x + 1) = x + 1") == label
  expect label_of(each("2(x+1) = 2x + 2", "1.5x", "x = x : 2", "(a) x")) == ""
}

test "comments" {
  expect is_skipped(each("", " \t", "#", "## Chapter 4", " # 1. x = x"))
  expect not is_skipped(each("#12 x = x", "x # 2"))
}
