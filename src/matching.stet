// Brings a book's exercises and answers together by their names.
import ./entries { Entry, Item, Name, Stray }

// All that the two files have under one name.
pub data Group { name: Name, exercises: List<Entry>, answers: List<Entry> }

// What one block of the report is about.
pub type Block = group(Group) | stray(Stray)

pub fn Block.title(self) -> Text {
  match self {
    :group(group) => group.name.text()
    :stray(stray) => stray.place.text()
  }
}

pub spec fn entries_named(items: [Item], name: Name) -> [Entry] {
  items.flat_map(item => if item is :entry(entry) and entry.name == name { [entry] } else { [] })
}

pub spec fn has_name(items: [Item], name: Name) -> Bool {
  any item in items { item is :entry(entry) and entry.name == name }
}

pub spec fn count_named(blocks: [Block], name: Name) -> Int {
  blocks.count(block => block is :group(group) and group.name == name)
}

// The blocks are in order of first appearance, with the exercises first.
pub fn blocks_of(exercises: [Item], answers: [Item]) -> List<Block> {
  // Each name in either file has exactly one block, and no other name has any.
  claim every name: Name {
    count_named(result, name) == if has_name(exercises + answers, name) { 1 } else { 0 }
  }

  // That block has just the entries with its name, each on its own side and in its file's order.
  claim every block in result {
    if block is :group(group) {
      group.exercises == entries_named(exercises, group.name)
        and group.answers == entries_named(answers, group.name)
    }
  }

  // Each stray line has a block of its own.
  claim every stray: Stray {
    result.count(block => block == :stray(stray))
      == (exercises + answers).count(item => item == :stray(stray))
  }

  asked = by_name(exercises)
  answered = by_name(answers)
  items = exercises + answers
  var blocks = List<Block>(), seen = Set<Name>()
  for at, item in items {
    invariant every name: Name { seen.has(name) == has_name(items[..at], name) }
    invariant every name: Name {
      count_named(blocks, name) == if seen.has(name) { 1 } else { 0 }
    }

    invariant every stray: Stray {
      blocks.count(block => block == :stray(stray))
        == items[..at].count(earlier => earlier == :stray(stray))
    }

    match item {
      :stray(stray) => blocks.push(:stray(stray))
      :entry(entry) => if seen.add(entry.name) {
        blocks.push(:group(Group {
          name: entry.name,
          exercises: asked.get(entry.name) else [],
          answers: answered.get(entry.name) else [],
        }))
      }
    }
  }

  blocks
}

fn by_name(items: [Item]) -> Map<Name, List<Entry>> {
  claim every name: Name { (result.get(name) else []) == entries_named(items, name) }

  var named = Map<Name, List<Entry>>()
  for item in items {
    if item is :entry(entry) { named.get_or_insert(entry.name, []).push(entry) }
  }

  named
}
