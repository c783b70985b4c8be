// Reads a book's exercises, or its answers, as they're printed: under headings, and several to a
// line, such as "1. x^2 - 9   2. (a) x^2 + 1   (b) x^3 - 8".
import printf
import unicode
import ./file_lines { Place }
import ./notation { Unreadable }

// `section` is empty before any heading. `number` has no leading zeros, and `part` is empty or a
// label such as "(b)".
pub data Name { section: Text, number: Text, part: Text }

pub fn Name.text(self) -> Text {
  label = "#{@number}{@part}"
  if @section.is_empty() { label } else { "{printf.replace_control_chars(@section)} {label}" }
}

pub fn Name.is_even(self) -> Bool { @number.bytes.last() is some('0' | '2' | '4' | '6' | '8') }

// Words on one line. Columns count characters from 1, and `end` is the one after the last word.
data Span { line: Int, start: Int, end: Int, text: Text }

// `place` is that of the label. There's a span for each line on which the entry has words.
pub type Entry {
  pub readonly name: Name,
  pub readonly place: Place,
  label_end: Int,
  spans: List<Span> = [],
}

pub type StrayReason = no_label | entry_in_heading | break_in_middle(Unreadable)

pub data Stray { place: Place, reason: StrayReason }

pub type Item = entry(Entry) | stray(Stray)

const closing_marks = ascii_set(".,;")

pub fn Entry.text(self) -> Text {
  var text = @spans.map(span => span.text).join(" ")
  if text.bytes.last() is some(last) and closing_marks.has(last) { _ = text.pop() }
  text.trim_end()
}

// Takes a column of `text()`, or the one just past it, and returns its line and column in the file.
pub fn Entry.locate(self, column: Int) -> (Int, Int) {
  if @spans.is_empty() { return (@place.line, @label_end) }

  var offset = column - 1
  for span in @spans {
    if span.start + offset <= span.end { return (span.line, span.start + offset) }
    offset -= span.end - span.start + 1
  }

  panic("the column is beyond the entry")
}

fn Entry.add(edit self, take word: Span) {
  if edit @spans.last() is some(span) and span.line == word.line {
    span.text.add(" ".repeat(word.start - span.end) + word.text)
    span.end = word.end
  } else {
    @spans.push(word)
  }
}

// The two files share one of these, so that a section has the same title in both.
pub type Sections { titles: Map<Text, Text> = Map() }

pub fn Sections.new() -> Sections { Sections {} }

// The heading as it was first written, with single spaces.
fn Sections.title_of(edit self, heading: [Span]) -> Text {
  title = heading.map(word => word.text).join(" ")
  @titles.get_or_insert(unicode.fold_full(title), title)
}

// Returns the file's entries and stray lines, in order.
pub fn read_items(file: Str, lines: [Text], edit sections: Sections) -> List<Item> {
  var reader = Reader { file }
  for at, line in lines { reader.read_line(at + 1, line, edit sections) }
  reader.items
}

// What the next word follows, on its own line or in an entry on the line just above.
type Previous = nothing | label | operator | operand

// `number` is the one that a part would belong to.
type Reader {
  file: Text,
  items: List<Item> = [],
  section: Text = "",
  number: Text? = none,
  previous: Previous = :nothing,
}

const heading_words: List<Text> = ["section", "chapter", "lesson", "review"]

fn Reader.read_line(edit self, line: Int, text: Str, edit sections: Sections) {
  words = words_of(line, text)
  first = words.first() else {
    @previous = :nothing
    return
  }

  if file_lines.stray_break(text) is some(mistake) {
    @add_stray(line, :break_in_middle(mistake))
  } else if file_lines.is_skipped(text) {
    @end_exercise()
  } else if heading_words.has(first.text.lower_ascii()) {
    end = end_of_heading(words)
    if seems_to_hold_entry(words[..end]) { return @add_stray(line, :entry_in_heading) }

    @end_exercise()
    @section = sections.title_of(words[..end])
    for word in words[end..] { @read_word(word) }
  } else if @name_for(first.text) is not none or carries_on(@previous, first.text) {
    for word in words { @read_word(word) }
  } else {
    @add_stray(line, :no_label)
  }
}

// Entries may follow a heading, from its first number label on. The second word is never one, since
// it's the heading's own number in "Chapter 6. Factoring".
fn end_of_heading(words: [Span]) -> Int {
  for at in 2..words.size {
    if number_of(words[at].text) is not none and not ends_in_operator(words[at - 1].text) {
      return at
    }
  }

  words.size
}

// A title can't always be told from an entry, so a number such as "1." can only have prose after
// it.
fn seems_to_hold_entry(heading: [Span]) -> Bool {
  at = heading.find_where(word => number_of(word.text) is not none) else return false
  heading[at + 1..].any(word => word.text.char_list().any(c => suggests_formula(c)))
}

fn suggests_formula(c: Char) -> Bool {
  c.is_digit() or notation.is_raised_digit(c) or notation.is_bracket(c) or notation.is_operator(c)
}

// Whether a line that starts with this word, which isn't a label, is more of the entry above it.
fn carries_on(above: Previous, word: Str) -> Bool {
  match above {
    :nothing => false
    :label | :operator => true
    :operand =>
      word.char_list().first() is some(c) and (notation.is_opener(c) or notation.is_operator(c))
  }
}

fn words_of(line: Int, text: Str) -> List<Span> {
  plain = notation.with_plain_spaces(text)
  var words = List<Span>(), start = 1
  for word in plain.split(' ') {
    end = start + word.char_count()
    if not word.is_empty() { words.push(Span { line, start, end, text: word }) }
    start = end + 1
  }

  words
}

// Nothing further can join the last number, as a part of it or as more of its entry.
fn Reader.end_exercise(edit self) {
  @number = none
  @previous = :nothing
}

fn Reader.add_stray(edit self, line: Int, take reason: StrayReason) {
  @end_exercise()
  @items.push(:stray(Stray { place: Place { file: @file, line }, reason }))
}

// The name that the word would give an entry, or none if it isn't a label here.
fn Reader.name_for(self, word: Str) -> Name? {
  if @previous is :operator { return none }
  if word.bytes is ['(', 'a'..='z', ')'] {
    return Name { section: @section, number: try @number, part: word }
  }

  Name { section: @section, number: try number_of(word), part: "" }
}

// The number in a word such as "12.", without its leading zeros.
fn number_of(word: Str) -> Text? {
  digits = try word.strip_suffix(".")
  if digits.is_empty() or not digits.bytes.all(byte => byte.is_digit()) { return none }
  number = digits[digits.skip(0, "0")..]
  if number.is_empty() { "0" } else { number }
}

fn ends_in_operator(word: Str) -> Bool {
  word.char_list().last() is some(last) and notation.is_operator(last)
}

fn Reader.read_word(edit self, word: Span) {
  if @name_for(word.text) is some(name) { return @start_entry(name, word) }

  some(:entry(entry)) = edit @items.last() else panic("a word is only read after a label")
  entry.add(word)
  @previous = if ends_in_operator(word.text) { :operator } else { :operand }
}

fn Reader.start_entry(edit self, take name: Name, label: Span) {
  follows_bare_number =
    @items.last() is some(:entry(last)) and last.name.part.is_empty() and last.spans.is_empty()
  if follows_bare_number and not name.part.is_empty() { _ = @items.pop() }

  @number = name.number
  @previous = :label
  place = Place { file: @file, line: label.line }
  @items.push(:entry(Entry { name, place, label_end: label.end }))
}
