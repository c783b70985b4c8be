// The rules for the lines of any file, whether it's a key or one of a book's.
import printf
import unicode
import ./notation { Unreadable }

pub data Place { file: Text, line: Int }

pub fn Place.text(self) -> Text { printf.replace_control_chars("{@file}:{@line}") }

// A comment's first word is nothing but # signs.
pub spec fn is_blank_or_comment(line: Str) -> Bool {
  words = unicode.trim(line).word_list()
  words.size == 0 or every byte in words[0] { byte == '#' }
}

// An editor may show a new line after any of these, though only LF ends one here.
fn is_break(c: Char) -> Bool {
  c is '\r' | '\u{b}' | '\u{c}' | '\u{85}' | '\u{2028}' | '\u{2029}'
}

// Something is written on both sides of a break.
pub spec fn looks_like_two_lines(line: Str) -> Bool {
  chars = line.char_list()
  any at in 0..chars.size {
    is_break(chars[at])
      and (any before in 0..at { not chars[before].is_space() })
      and any after in at + 1..chars.size { not chars[after].is_space() }
  }
}

// The first break that has something written on both sides of it.
pub fn stray_break(line: Str) -> Unreadable? {
  claim (result is not none) == looks_like_two_lines(line)

  chars = line.char_list()
  first = try chars.find_where(c => not c.is_space())
  last = try chars.find_last_where(c => not c.is_space())
  for at in first + 1..last {
    if is_break(chars[at]) {
      return Unreadable { column: at + 1, message: "a line has to end with LF or CR LF" }
    }
  }

  none
}

// "#12" is more likely an exercise's number than a comment, so a comment needs a plain space.
pub fn is_skipped(line: Str) -> Bool {
  first = unicode.trim(line).words().first() else return true
  first.bytes.all(byte => byte == '#')
}

test "comments" {
  expect is_skipped(each("", " \t", "#", "## Chapter 4", " # 1. x = x"))
  expect not is_skipped(each("#12 x = x", "x # 2"))
}
