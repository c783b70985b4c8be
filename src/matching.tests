import ./helpers { blocks_in }

fn outline(exercises: [Text], answers: [Text]) -> List<Text> {
  blocks_in(exercises.join("\n"), answers.join("\n")).map(block => match block {
    :group(group) => "{texts(group.exercises)}|{texts(group.answers)}"
    :stray(stray) => "{stray.place.file}:{stray.place.line}"
  })
}

fn texts(side: [Entry]) -> Text { side.map(entry => entry.text()).join(",") }

test "names and stray lines come in order of first appearance, with the exercises first" {
  expect outline(["2. a", "stray", "1. b 2. c"], ["3. d 01. e", "stray", "0. f 1. g"])
    == ["a,c|", "ex:2", "b|e,g", "|d", "ans:2", "|f"]
}

test "the section, the number and the part all have to agree" {
  expect outline(
    ["1. a", "Lesson 1", "1. b (a) c", "Lesson 2", "1. d"],
    ["1. A", "LESSON 2", "1. D", "lesson  1", "1. (b) E (a) C 1. B", "Lesson 01", "1. F"],
  ) == ["a|A", "b|B", "c|C", "d|D", "|E", "|F"]
}
