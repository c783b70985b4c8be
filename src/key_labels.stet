// Takes the labels, such as "12.", "3(a)" or "Review 4:", off the start of a key's line.
import unicode
import ./notation

// In `text` the labels have turned into spaces, so that a mistake's column is counted from the
// line's start.
pub data Exercise { name: Text, text: Text }

// Labels in brackets may follow any label, and the other kinds can only come first.
pub fn exercise_of(line: Str) -> Exercise {
  plain = notation.with_plain_spaces(line)
  var first: Text = punctuated_label_of(plain)
  if first.is_empty() { first = notation.with_plain_spaces(tabbed_number_of(line)) }

  var rest = plain[first.size..], bracketed = List<Str>()
  while rest.words().first() is some(word) and is_bracketed_label(word) {
    bracketed.push(word)
    rest = rest.trim_start()[word.size..]
  }

  name = without_lone_closer(first.trim().trim_suffix(":").trim_suffix("."))
  Exercise {
    name: if bracketed.is_empty() { name } else { "{name.trim()} {bracketed.join(" ")}".trim() },
    text: " ".repeat(plain.char_count() - rest.char_count()) + rest,
  }
}

// The last bracket in "3a)" only ends the label, but the one in "3(a)" is part of its name.
fn without_lone_closer(label: Str) -> Str {
  before = label.strip_suffix(")") else return label
  var depth = 0
  for byte in before.bytes {
    if byte == '(' { depth += 1 }
    if byte == ')' and depth > 0 { depth -= 1 }
  }

  if depth == 0 { before } else { label }
}

// The start of the line, up to the end of its first word, if that's all digits and a tab follows
// it.
fn tabbed_number_of(line: Str) -> Str {
  (indent, rest) = unicode.split_prefix_where(line, c => c.is_space())
  (number, after) = unicode.split_prefix_where(rest, c => c.is_digit())
  if after.starts_with("\t") { line[..indent.size + number.size] } else { "" }
}

// A word such as "(a)", "(2)" or "3(ii)".
fn is_bracketed_label(word: Str) -> Bool {
  (number, some(rest)) = word.cut('(') else return false
  inside = rest.strip_suffix(")") else return false
  number.bytes.all(byte => byte.is_digit())
    and not inside.is_empty()
    and inside.char_list().all(c => unicode.is_letter(c) or c.is_digit())
}

// The start of the line, up to the end of a label such as "12.", "3a)" or "Review 4:".
fn punctuated_label_of(line: Str) -> Str {
  if line.cut(':') is (before, some(after)) and not before.has('=') {
    // With no = to come, the colon may stand between a problem and its answer.
    if after.has('=') or not before.words().any(word => has_arithmetic(word)) {
      return line[..=before.size]
    }
  }

  word = line.words().first() else return ""
  name = word.strip_suffix(".") else word.strip_suffix(")") else return ""
  is_label = word[0].is_digit()
    and name.bytes.all(byte => byte.is_digit() or byte.is_letter() or byte == '.')
  if is_label { line[..line.size - line.trim_start().size + word.size] } else { "" }
}

// The hyphen in "Lesson 4-2" isn't a minus sign.
fn has_arithmetic(word: Str) -> Bool {
  is_numbering = word.split('-').all(part => part.parse_digits(10) is not none)
  not is_numbering
    and word.char_list().any(c => notation.is_operator(c) or notation.is_raised_digit(c))
}

test "labels" {
  label = each("12.", "  3a)", "4.2.", "Review 4:", "#12:", "")
  expect punctuated_label_of("{label} (x + 1) = x + 1") == label
  expect punctuated_label_of(each("2(x+1) = 2x + 2", "1.5x", "x = x : 2", "(a) x")) == ""
}
