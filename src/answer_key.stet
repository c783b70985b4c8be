// An answer key has a problem on each line, such as "12. x^2 - 1 = (x - 1)(x + 1)".
import printf
import unicode
import ./notation { Unreadable }
import ./printer { Checked }
import ./report { Outcome, Settings }

// The line numbers that had each outcome.
pub type Tally { lines: Map<Outcome, List<Int>> = Map() }

pub fn Tally.new() -> Tally { Tally {} }

pub spec fn Tally.count(self) -> Int { @lines.values().sum(numbers => numbers.size) }

pub spec fn Tally.lists(self, outcome: Outcome, number: Int) -> Bool {
  @lines.get(outcome) is some(numbers) and numbers.has(number)
}

// A comment's first word is nothing but # signs.
pub spec fn is_blank_or_comment(line: Str) -> Bool {
  words = unicode.trim(line).word_list()
  words.size == 0 or every byte in words[0] { byte == '#' }
}

// An editor may show a new line after any of these, though only LF ends one here.
fn is_break(c: Char) -> Bool {
  c is '\r' | '\u{b}' | '\u{c}' | '\u{85}' | '\u{2028}' | '\u{2029}'
}

// Something is written on both sides of a break.
pub spec fn looks_like_two_lines(line: Str) -> Bool {
  chars = line.char_list()
  any at in 0..chars.size {
    is_break(chars[at])
      and (any before in 0..at { not chars[before].is_space() })
      and any after in at + 1..chars.size { not chars[after].is_space() }
  }
}

// Returns none if the line is blank or a comment.
pub fn Tally.check_line(edit self, number: Int, line: [u8], settings: Settings) -> Checked? {
  // Only a blank line or a comment is passed over. Any other is counted once, and none is
  // forgotten.
  claim (result is none)
    == (is_blank_or_comment(line.utf8_lossy()) and not looks_like_two_lines(line.utf8_lossy()))
  claim @count() == (old self).count() + if result is none { 0 } else { 1 }
  claim if result is not none {
    any outcome: Outcome { @lists(outcome, number) }
  }

  claim every outcome: Outcome {
    every earlier: Int {
      if (old self).lists(outcome, earlier) { @lists(outcome, earlier) }
    }
  }

  // It's counted under the outcome that it had.
  claim every report.solve returned solved { @lists(solved.outcome, number) }
  claim every report.solve returned solved { result is some(checked) and checked.solved == solved }

  // A byte that isn't UTF-8 becomes a character that no polynomial has, so it's refused there.
  text = line.utf8_lossy()
  stray = stray_break(text)
  if stray is none and is_skipped(text) { return none }

  exercise = exercise_of(text)
  solved = if stray is some(mistake) {
    report.refusal(mistake)
  } else {
    report.solve(exercise.problem, settings)
  }

  @lines.get_or_insert(solved.outcome, []).push(number)
  name = printf.replace_control_chars(exercise.name)
  title = if name.is_empty() { "Line {number}" } else { "Line {number}, exercise {name}" }
  Checked { title, solved }
}

// The first break that has something written on both sides of it.
pub fn stray_break(line: Str) -> Unreadable? {
  claim (result is not none) == looks_like_two_lines(line)

  chars = line.char_list()
  first = try chars.find_where(c => not c.is_space())
  last = try chars.find_last_where(c => not c.is_space())
  for at in first + 1..last {
    if is_break(chars[at]) {
      return Unreadable { column: at + 1, message: "a line has to end with LF or CR LF" }
    }
  }

  none
}

// "#12" is more likely an exercise's number than a comment, so a comment needs a plain space.
pub fn is_skipped(line: Str) -> Bool {
  first = unicode.trim(line).words().first() else return true
  first.bytes.all(byte => byte == '#')
}

// In `problem` the labels have turned into spaces, so that a mistake's column is counted from the
// line's start.
data Exercise { name: Text, problem: Text }

// Labels in brackets may follow any label, and the other kinds can only come first.
fn exercise_of(line: Str) -> Exercise {
  plain = notation.with_plain_spaces(line)
  var first: Text = punctuated_label_of(plain)
  if first.is_empty() { first = notation.with_plain_spaces(tabbed_number_of(line)) }

  var rest = plain[first.size..], bracketed = List<Str>()
  while rest.words().first() is some(word) and is_bracketed_label(word) {
    bracketed.push(word)
    rest = rest.trim_start()[word.size..]
  }

  name = without_lone_closer(first.trim().trim_suffix(":").trim_suffix("."))
  Exercise {
    name: if bracketed.is_empty() { name } else { "{name.trim()} {bracketed.join(" ")}".trim() },
    problem: " ".repeat(plain.char_count() - rest.char_count()) + rest,
  }
}

// The last bracket in "3a)" only ends the label, but the one in "3(a)" is part of its name.
fn without_lone_closer(label: Str) -> Str {
  before = label.strip_suffix(")") else return label
  var depth = 0
  for byte in before.bytes {
    if byte == '(' { depth += 1 }
    if byte == ')' and depth > 0 { depth -= 1 }
  }

  if depth == 0 { before } else { label }
}

// The start of the line, up to the end of its first word, if that's all digits and a tab follows
// it.
fn tabbed_number_of(line: Str) -> Str {
  (indent, rest) = unicode.split_prefix_where(line, c => c.is_space())
  (number, after) = unicode.split_prefix_where(rest, c => c.is_digit())
  if after.starts_with("\t") { line[..indent.size + number.size] } else { "" }
}

// A word such as "(a)", "(2)" or "3(ii)".
fn is_bracketed_label(word: Str) -> Bool {
  (number, some(rest)) = word.cut('(') else return false
  inside = rest.strip_suffix(")") else return false
  number.bytes.all(byte => byte.is_digit())
    and not inside.is_empty()
    and inside.char_list().all(c => unicode.is_letter(c) or c.is_digit())
}

// The start of the line, up to the end of a label such as "12.", "3a)" or "Review 4:".
fn punctuated_label_of(line: Str) -> Str {
  if line.cut(':') is (before, some(after)) and not before.has('=') {
    // With no = to come, the colon may stand between a problem and its answer.
    if after.has('=') or not before.words().any(word => has_arithmetic(word)) {
      return line[..=before.size]
    }
  }

  word = line.words().first() else return ""
  name = word.strip_suffix(".") else word.strip_suffix(")") else return ""
  is_label = word[0].is_digit()
    and name.bytes.all(byte => byte.is_digit() or byte.is_letter() or byte == '.')
  if is_label { line[..line.size - line.trim_start().size + word.size] } else { "" }
}

// The hyphen in "Lesson 4-2" isn't a minus sign.
fn has_arithmetic(word: Str) -> Bool {
  is_numbering = word.split('-').all(part => part.parse_digits(10) is not none)
  not is_numbering
    and word.char_list().any(c => notation.is_operator(c) or notation.is_raised_digit(c))
}

// The outcome that most needs attention, or none if the key had no problems in it.
pub fn Tally.worst(self) -> Outcome? {
  // A key never exits with 0 while one of its lines needs attention.
  claim if result is some(worst) and worst.exit_code == 0 {
    every outcome: Outcome { outcome is :right | :factored or not @lines.has(outcome) }
  }

  Outcome.all.first_where(outcome => @lines.has(outcome))
}

pub fn Tally.summary(self) -> Text {
  report.summary(@lines, (outcome, numbers) => {
    if outcome is :right { return none }
    "{if numbers.size == 1 { "line" } else { "lines" }} {numbers.map(n => "{n}").join(", ")}"
  })
}

test "labels" {
  label = each("12.", "  3a)", "4.2.", "Review 4:", "#12:", "")
  expect punctuated_label_of("{label} (x + 1) = x + 1") == label
  expect punctuated_label_of(each("2(x+1) = 2x + 2", "1.5x", "x = x : 2", "(a) x")) == ""
}

test "comments" {
  expect is_skipped(each("", " \t", "#", "## Chapter 4", " # 1. x = x"))
  expect not is_skipped(each("#12 x = x", "x # 2"))
}
