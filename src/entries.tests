import ./helpers { items_of }

fn outline(text: Str) -> List<Text> {
  items_of(text).map(item => match item {
    :entry(entry) => "{entry.name.section}#{entry.name.number}{entry.name.part} <{entry.text()}>"
    :stray(stray) => "stray {stray.place.line}"
  })
}

test "an entry runs to the next label, with any kind of space" {
  space = each(" ", "\t", "\u{a0}", "\u{2009}", "\u{3000}")
  expect outline(" 1. x  + 1   2. y² 3. z ".replace(" ", space))
    == ["#1 <x  + 1>", "#2 <y²>", "#3 <z>"]
}

test "a word that follows an operator isn't a label" {
  operator = each("+", "-", "−", "–", "*", "·", "⋅", "×", "^", "**")
  start = "x{each("", " ")}{operator}"
  expect outline("1. {start} 2. 3. {start} (b)") == ["#1 <{start} 2>", "#3 <{start} (b)>"]
}

test "a label is a whole word, of just two kinds" {
  word = each("2.x", "2.5", "2)", "2a.", "4.2.", ".", "(B)", "(ab)", "(2)", "(β)", "(b).", "2.(b)")
  expect outline("1. x {word} y") == ["#1 <x {word} y>"]
  expect outline("{word} y") == ["stray 1"]
}

test "a number loses its leading zeros, and may be of any length" {
  long = "9".repeat(40)
  expect outline("0010. x 00. y {long}. z") == ["#10 <x>", "#0 <y>", "#{long} <z>"]
}

test "one closing mark is dropped" {
  mark = each(".", ",", ";")
  expect outline("1. x{mark} 2. x {mark} 3. x.{mark} 4. {mark}")
    == ["#1 <x>", "#2 <x>", "#3 <x.>", "#4 <>"]
}

test "only a number that's followed straight by a part has no entry" {
  expect outline("1.{each(" ", "\n", "\n\n")}(a) x") == ["#1(a) <x>"]
  expect outline("1. 2. x (a) (b) y 3.") == ["#1 <>", "#2 <x>", "#2(a) <>", "#2(b) <y>", "#3 <>"]
}

test "a part needs a number since the last heading, comment or stray line" {
  expect outline("(a) x 2. y") == ["stray 1"]
  expect outline("1. (a) x\n\n(b) y") == ["#1(a) <x>", "#1(b) <y>"]
  expect outline("1.\n{each("# 2.", "Review")}\n(b) y") == ["#1 <>", "stray 3"]
  expect outline("1. x\nSee Example 3.\n(b) y") == ["#1 <x>", "stray 2", "stray 3"]
}

test "a section is shown as it was first written" {
  word = each("Section", "chapter", "LESSON", "ReView")
  expect outline(" {word} \t6. Größe\nReview\n{word.upper_ascii()} 6. GRÖSSE\n1. x")
    == ["{word} 6. Größe#1 <x>"]
  expect outline(each("Sections 1", "Review: 1. x", "Unit Review", "Section6")) == ["stray 1"]
}

test "entries under a stray line belong to the heading before it" {
  expect outline("Section 6.1\n1. x\nExercises 6.2\n3. y")
    == ["Section 6.1#1 <x>", "stray 3", "Section 6.1#3 <y>"]
}

test "a line with a break in the middle is stray, however it starts" {
  expect outline("{each("1. x", "# note", "Section 1")}{each("\r", "\u{2028}")}2. y") == ["stray 1"]
  expect outline("\u{c}1. x\u{c}") == ["#1 <x>"]
}

test "a line carries on if it starts with an opening bracket or an operator" {
  start = each("(y)(z)", "[y]", "\{y}", "+ y", "−y", "× y", "^2")
  expect outline("1. x  \n   {start}  2. z") == ["#1 <x {start}>", "#2 <z>"]
  expect outline("1. x\n{each("y", "2", "²", ")", "= y")}  2. z") == ["#1 <x>", "stray 2"]
}

test "a line carries on from one that ends in an operator or a label" {
  expect outline("1. x -\n27. 2.\n3x 3. (a)\ny *\n(b)")
    == ["#1 <x - 27>", "#2 <3x>", "#3(a) <y * (b)>"]
  expect outline("1. x²\n2.\n3. y³\nz") == ["#1 <x²>", "#2 <>", "#3 <y³>", "stray 4"]
}

test "a line only carries on from an entry on the line just above" {
  between = each("", "# -", "Lesson 4 -")
  expect outline("1. x -\n{between}\n- 2") == ["#1 <x ->", "stray 3"]
  expect outline("1. x -\n{between}\n2. y") == ["#1 <x ->", outline("{between}\n2. y")[0]]
  expect outline("1. x\ny -\n- 2") == ["#1 <x>", "stray 2", "stray 3"]
}

test "a closing mark stays if the entry carries on" {
  expect outline("1. x,\n+ 1,") == ["#1 <x, + 1>"]
}

table Token | text: Str {
  number    | " 1. "
  part      | " (a) "
  letter    | "θ"
  power     | "x²"
  minus     | "−"
  opener    | "("
  comma     | ","
  space     | " "
  wide      | "\u{3000}"
  line_end  | "\n"
  comment   | "\n# "
  heading   | "\nReview "
}

test "each character of an entry is located where it stands in the file" (tokens: List<Token>) {
  text = "1. " + tokens.map(token => token.text).join("")
  lines = text.lines().map(line => line.char_list())
  for item in items_of(text) {
    :entry(entry) = item else continue
    chars = entry.text().char_list()
    for at, c in chars {
      (line, column) = entry.locate(at + 1)
      if c != ' ' { expect lines[line - 1][column - 1] == c }
      if at == chars.size - 1 { expect entry.locate(at + 2) == (line, column + 1) }
    }
  }
}

test "a bare number with a full stop is a label, even straight after another" {
  expect outline("2. 7.  3. 8,") == ["#2 <>", "#7 <>", "#3 <8>"]
}

// A line may break at each |.
table Body | text: Str {
  empty    | ""
  sum      | "|x² +|1"
  power    | "|x|− y³"
  product  | "|2(x + 1)|[x -|3]"
  words    | "|not factorable"
}

table Gap | text: Str {
  space   | " "
  tab     | "\t"
  line    | "\r\n"
  blank   | "\n \n  "
}

data Printed { number: u8, has_parts: Bool, body: Body, is_broken: Bool, has_stop: Bool, gap: Gap }

test "every entry is read back once, in order, however it's laid out" (book: List<Printed>) {
  var text = "", expected = List<Text>()
  for printed in book {
    set = printed.body.text.replace("|", if printed.is_broken { "\n" } else { " " })
    stop = if printed.has_stop and printed.body is not :empty { "." } else { "" }
    parts: List<Text> = if printed.has_parts { ["(a)", "(z)"] } else { [""] }
    text.add("{printed.gap.text}{printed.number}.")
    for part in parts {
      if printed.has_parts { text.add(printed.gap.text + part) }
      text.add(set + stop)
      expected.push("#{printed.number}{part} <{printed.body.text.replace("|", " ").trim()}>")
    }
  }

  expect outline(text) == expected
}

test "a heading ends at its first number label, from the third word on" {
  heading = each("Section 6.1", "Chapter 6.", "Chapter 6. Factoring", "Lesson 4 - 2.", "Review (a)")
  expect outline("{heading}  01. x 2. (a) y") == ["{heading}#1 <x>", "{heading}#2(a) <y>"]
}

test "a heading takes in all that wouldn't be a number label" {
  heading = each(
    "Review",
    "Chapter 6.",
    "Lesson 4 - 2.",
    "Lesson 4– 2.",
    "Section 6 (a) x",
    "Section 6 1.x 1) 1a. 6.1. .",
  )
  expect outline("{heading}\n3. y") == ["{heading}#3 <y>"]
}

test "the limits of entries on a heading's line are as README.md gives them" {
  expect outline("Review  1. x  2. y") == ["Review 1. x#2 <y>"]
  expect outline("Review  1. prime\n2. y") == ["Review 1. prime#2 <y>"]
  expect outline("Review (a) x + 1\n2. y") == ["Review (a) x + 1#2 <y>"]
  expect outline("Review 1.x + 1\n2. y") == ["Review 1.x + 1#2 <y>"]
  expect outline(each("Chapter 6. Two-step problems", "Chapter 6. Factoring x^2 + c"))
    == ["stray 1"]
  expect outline("Chapter 6 Two-step problems  1. x") == ["Chapter 6 Two-step problems#1 <x>"]
  expect outline("Section 6.1 - 1. x  2. y") == ["Section 6.1 - 1. x#2 <y>"]
  expect outline("Chapter 6 Part 2.") == ["Chapter 6 Part#2 <>"]
  expect outline("Lesson 1  1. x Lesson 2  1. y") == ["Lesson 1#1 <x Lesson 2>", "Lesson 1#1 <y>"]
}

// Where stray lines stand is left out, since moving an entry down moves them too.
fn outline_without_places(text: Str) -> List<Text> {
  outline(text).map(shown => if shown.starts_with("stray") { "stray" } else { shown })
}

test "entries on a heading's line are read as on the line below" (
  before: List<Token>,
  after: List<Token>,
) {
  heading = each("Section 6.1", "Chapter 6. Factoring", "Lesson 4 - 2.")
  above = "1. {before.map(token => token.text).join("")}\n{heading}"
  rest = "2. {after.map(token => token.text).join("")}"
  expect outline_without_places("{above} {rest}") == outline_without_places("{above}\n{rest}")
}

table TitleWord | text: Str {
  word          | "Factoring"
  section       | "6.1"
  numbered      | "6."
  dash          | "-"
  tied_dash     | "4–"
  part          | "(a)"
  formula       | "x^2 +"
}

// Each has a digit, a bracket or an operator, and most have just one of those.
table Formula | text: Str {
  digit       | "2x"
  raised      | "x²"
  round       | "(xy)"
  square      | "[x]y"
  curly       | "\{x}"
  unopened    | "x)"
  sum         | "ab + ac"
  sign        | "−x"
  product     | "a·b"
  answer      | "(x - 1)^2"
}

test "an entry on a heading's line is either read or reported, whatever the title" (
  title: List<TitleWord>,
  formula: Formula,
  has_next: Bool,
) {
  heading = "{each(heading_words)} {title.map(word => word.text).join(" ")}"
  read = outline("{heading}  17. {formula.text}{if has_next { "  18. y" } else { "" }}")

  // After an operator, an earlier entry takes it in. That's checked, and found unreadable.
  is_read = read.any(
    shown => shown.ends_with("#17 <{formula.text}>") or shown.ends_with(" 17. {formula.text}>")
  )
  expect is_read or read == ["stray 1"]
}

test "a heading is stray if a digit, a bracket or an operator comes after a number in it" {
  start = each("Review 1.", "Chapter 06. Sums", "Section 6.1 - 1.")
  mark = each("0123456789²()[]\{}+-−–*·⋅×^".char_list())
  expect outline("{start} a{mark}b  2. y") == ["stray 1"]
}

test "a heading may have those before its number, and other marks after it" {
  heading = each(
    "Section 6.4 Factoring x^2 + bx + c",
    "Lesson (4) - 2. Sums",
    "Chapter 6. Sums, differences & cubes: why/when = how?",
  )
  expect outline("{heading}  1. (x + 1)") == ["{heading}#1 <(x + 1)>"]
}

test "a stray heading ends the exercise above it, and leaves the section as it was" {
  expect outline("Lesson 1\n1. x -\nReview 2. x + 1  3. z\n{each("- 2", "(b) y")}\n4. y")
    == ["Lesson 1#1 <x ->", "stray 3", "stray 4", "Lesson 1#4 <y>"]
}
