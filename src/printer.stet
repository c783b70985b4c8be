// Prints what was found in a key or a book. It's all been counted by then, so the form that it
// takes here can't change the summary or the exit code.
import ./correction
import ./report { Report }
import ./write_up { Detail }

// `places` are where a book's entries stand in its files.
pub data Checked { title: Text, places: List<Text> = [], solved: Report }

pub fn Checked.block(self, detail: Detail) -> Text {
  sources = if @places.is_empty() { "" } else { "From:     {@places.join(", ")}\n" }
  "{@title}\n{sources}{write_up.lines_of(@solved, detail).join("\n")}\n"
}

pub type Form = blocks(Detail) | corrections

pub type Printer { pub readonly form: Form, has_listed: Bool = false }

pub fn Printer.new(form: Form) -> Printer { Printer { form } }

pub fn Printer.print(edit self, checked: Checked) {
  // A faulty answer is listed once, under its own title, and nothing else is listed.
  claim if (old @form) is :corrections {
    Console.print.calls.size
      == if checked.solved.outcome() is :wrong | :unfinished | :unanswered { 1 } else { 0 }
  }

  claim before Console.print(line) {
    (old @form) is :blocks(_)
      or (correction.text_for(checked.solved) is some(text) and line == "{checked.title}: {text}")
  }

  match @form {
    :blocks(detail) => Console.print(checked.block(detail))
    :corrections => if correction.text_for(checked.solved) is some(text) {
      Console.print("{checked.title}: {text}")
      @has_listed = true
    }
  }
}

// A block ends with a blank line of its own, but the list doesn't.
pub fn Printer.print_summary(self, summary: Str) {
  if @has_listed { Console.print("") }
  Console.print(summary)
}
