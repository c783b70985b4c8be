// A whole number of any size for each letter, for claims about what a polynomial comes to.

pub spec data Setting { letter: Char, number: Int }

// A letter that's left out stands for `others`.
pub spec data Point { settings: List<Setting> = [], others: Int = 0 }

pub spec fn Point.number(self, letter: Char) -> Int {
  opaque

  @settings.first_where(setting => setting.letter == letter)?.number else @others
}

pub spec fn Point.of(numbers: Map<Char, Int>) -> Point {
  claim every letter: Char { result.number(letter) == (numbers.get(letter) else 0) }

  Point {
    settings: numbers.entry_list().map(entry => Setting { letter: entry.key, number: entry.value }),
  }
}

pub spec fn Point.setting(self, letter: Char, number: Int) -> Point {
  opaque

  claim every other: Char {
    result.number(other) == if other == letter { number } else { @number(other) }
  }

  Point { ..self, settings: [Setting { letter, number }] + @settings }
}
