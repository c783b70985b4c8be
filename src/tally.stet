// Files the problems of a key or a book by their outcomes, for the summary and the exit code.
import ./outcome { Outcome }

// A `T` names a problem. It's a line's number in a key, and a block's title in a book.
pub type Tally<T> { names: Map<Outcome, List<T>> = Map() }

pub fn Tally.new() -> Tally<T> { Tally {} }

pub spec fn Tally.listed(self, outcome: Outcome) -> [T] { @names.get(outcome) else [] }

// The name has been counted once more, under just that outcome, and no earlier one is forgotten.
pub spec fn counts_once<T: Equal>(
  before: Tally<T>,
  after: Tally<T>,
  name: T,
  had: Outcome,
) -> Bool {
  every outcome: Outcome {
    after.listed(outcome) == before.listed(outcome) + if outcome == had { [name] } else { [] }
  }
}

pub fn Tally.add(edit self, take name: T, outcome: Outcome) {
  @names.get_or_insert(outcome, []).push(name)
}

// The outcome that most needs attention, or none if nothing was counted.
pub fn Tally.worst(self) -> Outcome? {
  // A key or a book never exits with 0 while one of its problems needs attention.
  claim if result is some(worst) and worst.exit_code == 0 {
    every outcome: Outcome { outcome is :right | :factored or @listed(outcome).size == 0 }
  }

  claim if result is none {
    every outcome: Outcome { @listed(outcome).size == 0 }
  }

  Outcome.all.first_where(outcome => @names.has(outcome))
}

// Counts the problems that had each outcome. `listing` names them, or returns none to leave them
// unnamed.
pub fn Tally.summary(self, listing: fn(Outcome, [T]) -> Text?) -> Text {
  var total = 0, rows = ""
  for outcome in Outcome.all {
    alike = @names.get(outcome) else continue
    total += alike.size
    rows.add("\n  {alike.size} {outcome.name}")
    if outcome is :factored { rows.add(", with no answer to check") }
    if listing(outcome, alike) is some(names) { rows.add(": {names}") }
  }

  "Summary of {total.with_noun("problem", "problems")}{rows}"
}
