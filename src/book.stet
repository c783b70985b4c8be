// Checks a book's exercises against the answers at the back, once they've been matched by name.
import ./entries { Entry, Name, Stray }
import ./file_lines { Place }
import ./matching { Block, Group }
import ./notation { Unreadable }
import ./printer { Checked }
import ./report { Report }
import ./solver
import ./tally { Tally, counts_once }
import ./work { Limit }

// Which exercises the book has to answer.
pub type Coverage = every_number | odd_numbers

fn Coverage.includes(self, name: Name) -> Bool { self is :every_number or not name.is_even() }

// Counts the block in `tally`, by its title.
pub fn check_block(
  edit tally: Tally<Text>,
  block: Block,
  coverage: Coverage,
  limit: Limit,
) -> Checked {
  // It's counted once, under the outcome that it had.
  claim counts_once(old tally, tally, result.title, result.solved.outcome())
  claim report_on returned _
  claim every report_on returned checked { result.solved == checked }
  claim result.title == block.title()

  solved = report_on(block, coverage, limit)
  title = block.title()
  tally.add(title, solved.outcome())

  places: List<Text> = match block {
    :group(group) => (group.exercises + group.answers).map(entry => entry.place.text())
    :stray(_) => []
  }

  Checked { title, places, solved }
}

pub fn summary(tally: Tally<Text>) -> Text {
  tally.summary((outcome, titles) => {
    if outcome is :right | :factored { none } else { titles.join(", ") }
  })
}

fn report_on(block: Block, coverage: Coverage, limit: Limit) -> Report {
  claim if block is :stray(_) { result.outcome() is :unreadable }
  claim if block is :group(group) { check_group(group, coverage, limit) returned _ }
  claim every check_group returned checked { result == checked }

  match block {
    :group(group) => check_group(group, coverage, limit)
    :stray(Stray { place, reason }) => :unreadable(match reason {
      :no_label => :whole_line("it isn't a heading, and has no exercise number")
      :entry_in_heading => :whole_line("this heading seems to hold an entry")
      :break_in_middle(mistake) => :in_file(place, mistake)
    })
  }
}

fn check_group(group: Group, coverage: Coverage, limit: Limit) -> Report {
  // A name gets the first outcome that fits.
  spec is_repeated = group.exercises.size > 1 or group.answers.size > 1
  spec lacks_answer =
    group.exercises.size == 1 and group.answers.size == 0 and coverage.includes(group.name)
  claim (result.outcome() is :repeated) == is_repeated
  claim (result.outcome() is :unmatched) == (not is_repeated and group.exercises.size == 0)
  claim (result.outcome() is :unanswered) == (lacks_answer and result.outcome() is not :unreadable)

  // Nothing is factored or judged but a name's only exercise, with its only answer.
  claim before solve_pair(exercise, answer, used) {
    group.exercises == [exercise]
      and (if answer is some(only) { group.answers == [only] } else { group.answers.size == 0 })
      and used == limit
  }

  claim if not is_repeated and group.exercises.size == 1 { solve_pair returned _ }
  claim every solve_pair returned solved { lacks_answer or result == solved }
  claim every solve_pair returned solved { result.found() == solved.found() }

  // An answer that's absent, doubled or misnumbered never passes, even as undecided.
  claim if result.outcome().exit_code is 0 | 3 {
    group.exercises.size == 1
      and group.answers.size <= 1
      and (group.answers.size == 1 or (coverage is :odd_numbers and group.name.is_even()))
  }

  if group.exercises.size > 1 or group.answers.size > 1 { return :repeated }

  exercise = group.exercises.first() else return :unmatched(group.answers[0].text())
  solved = solve_pair(exercise, group.answers.first(), limit)
  if not group.answers.is_empty() or not coverage.includes(group.name) { return solved }

  match take solved {
    :judged(found, _, _) | :factored(found) | :partly_factored(found) => :unanswered(found)
    :too_large => :unanswered(none)
    unreadable => unreadable
  }
}

fn solve_pair(exercise: Entry, answer: Entry?, limit: Limit) -> Report {
  // It's worked by the function that works the command line, from just the same text.
  claim before solver.solve(text, used) {
    used == limit
      and text
        == if answer is some(given) {
          "{exercise.text()} = {given.text()}"
        } else {
          exercise.text()
        }
  }

  // That report is passed on unchanged, unless it has a mistake to place.
  claim if result.outcome() is not :unreadable { solver.solve returned _ }
  claim every solver.solve returned solved {
    result.outcome() == solved.outcome() and (solved.outcome() is :unreadable or result == solved)
  }

  // The exercise is read alone first, so that an = in it can't bring in an answer of its own.
  problem = exercise.text()
  if notation.first_mistake(problem) is some(mistake) { return refused_entry(exercise, mistake) }

  given = answer else return solver.solve(problem, limit)
  solved = solver.solve("{problem} = {given.text()}", limit)
  :unreadable(:at_column(mistake)) = solved else return solved
  column = mistake.column - "{problem} = ".char_count()
  refused_entry(given, Unreadable { ..mistake, column })
}

// The mistake's column is counted in the entry's text.
fn refused_entry(entry: Entry, mistake: Unreadable) -> Report {
  (line, column) = entry.locate(mistake.column)
  :unreadable(:in_file(Place { ..entry.place, line }, Unreadable { ..mistake, column }))
}
