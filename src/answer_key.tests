import ./outcome { Outcome }
import ./solver
import ./write_up

fn outcome_of(line: Str) -> Outcome? {
  var tally = Tally<Int>()
  _ = check_line(edit tally, 1, line, work.default_limit)
  tally.worst()
}

table Start | text: Str {
  bare      | ""
  number    | "12. "
  bracket   | "3a) "
  words     | "Review 4 "
}

table Term | text: Str {
  number   | "6"
  letter   | "x"
  multiple | "2a"
  letters  | "abc"
  power    | "x^2"
  stars    | "x**2"
  raised   | "y³"
}

table Sign | text: Str {
  plus     | "+"
  hyphen   | "-"
  minus    | "−"
  dash     | "–"
}

test "a sum is never dropped as a label" (
  start: Start,
  first: Term,
  sign: Sign,
  second: Term,
  is_spaced: Bool,
) {
  // Two numbers have nothing to factor.
  if first is :number and second is :number { return }

  gap = if is_spaced { " " } else { "" }
  sum = [first.text, sign.text, second.text].join(gap)
  expect outcome_of("{start.text}{sum}{gap}: (x + 1)(x + 2)") == :unreadable
}

test "a power is never dropped as a label" (start: Start) {
  expect outcome_of("{start.text}{each("4x^2", "4x**2", "4x²")}: 2x * 2x") == :unreadable
}

test "a name may stand before a problem, and anything before one that has its answer" {
  name = each("Review 4", "#12", "Lesson 4-2", "Ch. 3, no. 4(a)", "Übung 2")
  expect outcome_of("{name}: x^2 + x") == :factored
  expect outcome_of("{each(name, "Warm-up", "12*", "Parts 3+4")}: x^2 + x = x(x + 1)") == :right
}

// All that Unicode counts as the end of a line, but for LF.
table Break           | text: Str {
  carriage_return     | "\r"
  vertical_tab        | "\u{b}"
  form_feed           | "\u{c}"
  next_line           | "\u{85}"
  line_separator      | "\u{2028}"
  paragraph_separator | "\u{2029}"
}

table Line | text: Str {
  comment  | "# Chapter 2"
  problem  | "x^2 - 1"
  right    | "x = x"
  wrong    | "x = y"
  labeled  | "Review 4: x = x"
}

test "what looks like two lines is never taken as one" (first: Line, end: Break, second: Line) {
  expect outcome_of(first.text + end.text + second.text) == :unreadable
}

test "a break at either end of a line hides nothing" (end: Break) {
  expect outcome_of(each("{end.text}x = y", "x = y{end.text}")) == :wrong
  expect outcome_of("# Chapter 2{end.text}") is none
}

fn printed(line: Str) -> Text? {
  var tally = Tally<Int>()
  check_line(edit tally, 1, line, work.default_limit)?.block(:full)
}

test "any space does what a plain one does, on a blank line and around a label" {
  space = each("\t", "\u{a0}", "\u{2003}", "\u{2009}", "\u{202f}", "\u{3000}")
  line = each(" ", " 12. x = y", "3a)  x/2", " Review 4 : x = x", "Lesson 4-2: x", " # 5. x = y")
  expected = printed(line)
  typeset = line.replace(" ", space).replace("#{space}", "# ")
  expect printed(typeset) == expected
}

test "a # that's tied to its number by a no-break space doesn't start a comment" {
  expect outcome_of("#\u{a0}12: x = y") == :wrong
}

// The labels that may only come first.
table FirstLabel  | text: Str        | name: Str {
  absent          | ""               | ""
  indent          | " \t"            | ""
  number          | "3. "            | "3"
  bracket         | "3a)\t"          | "3a"
  words           | "Übung 4: "      | "Übung 4"
  close_colon     | "Review 4:"      | "Review 4"
  tabbed          | "12\t"           | "12"
  indented_tabbed | "\u{a0}\t007\t " | "007"
}

table Bracketed | text: Str {
  letter        | "(a)"
  number        | "(2)"
  roman         | "(IV)"
  mixed         | "(2x3)"
  greek         | "(β)"
  numbered      | "13(b)"
}

table Gap  | text: Str {
  one      | " "
  several  | "   "
  tab      | "\t"
  no_break | "\u{a0}"
  wide     | "\u{3000}"
}

table Problem     | text: Str {
  right           | "x^2 - 1 = (x - 1)(x + 1)"
  wrong           | "x^2 - 1 = (a) (x - 1)"
  unfinished      | "2x^2 - 2 = (2x + 2)(x - 1)"
  prime           | "-x^2 - 4 = prime"
  no_answer       | "x^2 + x"
  bracketed_sum   | "(x+1) (x - 1) = x^2 - 1"
  bracketed_power | "(x²) (x + 1)"
  product         | "(2)(x + 1) = (2) (x + 1)"
  two_brackets    | "(a)(b) + a"
  letter_in_front | "x(a) + x"
  raised          | "(2x)^2 - 1"
  square_brackets | "[a] x"
  empty_brackets  | "() x"
  spaced_number   | "12 \tx^2 + 12 = 12(x^2 + 1)"
  tabbed_term     | "2x\t+ 2"
  fraction        | "x/2"
  number          | "7 = prime"
  only_answer     | "= x"
  missing         | ""
}

test "labels are named in order, and leave the problem as it is on the command line" (
  first: FirstLabel,
  others: List<(Bracketed, Gap)>,
  problem: Problem,
) {
  labels = first.text + others.map(((label, gap)) => label.text + gap.text).join("")
  if (labels + problem.text).is_blank() {
    expect printed(labels) is none
    return
  }

  names = "{first.name} {others.map(((label, _)) => label.text).join(" ")}"
  heading = if names.is_blank() { "Line 1" } else { "Line 1, exercise {names.trim()}" }

  // It's indented, so that any column is counted from the line's start.
  alone = solver.solve(" ".repeat(labels.char_count()) + problem.text)
  expect printed(labels + problem.text)
    == "{heading}\n{write_up.lines_of(alone, :full).join("\n")}\n"
}

test "a label may end with its line, which then has no problem" (
  first: FirstLabel,
  last: Bracketed,
) {
  expect outcome_of(first.text + last.text) == :unreadable
}

test "a number with a tab is a factor unless it's the line's first word" {
  expect outcome_of("{each("(a) ", "3. ", "Review: ", "5\t")}12\tx = 12x") == :right
}

test "the heading has one space after a label, however its colon was set" {
  expect printed("Review 4 : (a) x")?.starts_with("Line 1, exercise Review 4 (a)\n") == true
  expect printed(": (a) x")?.starts_with("Line 1, exercise (a)\n") == true
}

table LabelWord | text: Str {
  number        | "3"
  word          | "Review"
  part          | "(a)"
  numbered      | "4(ii)"
  nested        | "(b (2))"
  square        | "[c]"
}

test "a label before a colon is shown whole, but for a last bracket that closes nothing" (
  words: List<LabelWord>,
  last: LabelWord,
) {
  // An earlier bracket that closes nothing is part of the name.
  name = each("", "1) ") + (words + [last]).map(word => word.text).join(" ")
  ending = each(":", ".:", "):", ").:")
  expect printed("{name}{ending} x = x")?.starts_with("Line 1, exercise {name}\n") == true
}
