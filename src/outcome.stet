// What can become of a problem, and the exit code that tells of it.

// Those that most need attention come first. `factored` is for a problem that came without an
// answer. `repeated`, `unanswered` and `unmatched` are for names that don't pair up in a book.
pub table Outcome | exit_code: u8 {
  unreadable      | 2
  wrong           | 1
  unfinished      | 1
  repeated        | 1
  unanswered      | 1
  unmatched       | 1
  undecided       | 3
  right           | 0
  factored        | 0
}
