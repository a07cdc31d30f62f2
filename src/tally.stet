// Gathers the parts of a grouped cell, and says what is written for them.

import ./cell { Cell }
import ./sum { Sum }

// The marks in alphabetical order.
const alphabet = "bcefpru"

pub type Tally {
  pub readonly parts: Int,
  last_word: Str,  // A part that is alone is written as it is.
  marks: u8,       // A bit for each letter of `alphabet`.
  sum: Sum?,       // This is none if a part has no figure.
}

pub fn Tally.empty() -> Tally { Tally { parts: 0, last_word: "", marks: 0, sum: Sum.zero() } }

pub fn Tally.of(cell: Cell) -> Tally {
  figure = cell.figure()
  var marks: u8 = 0
  for at, letter in alphabet.bytes {
    if cell.text[figure.size..].has(letter) { marks |= 1 << at }
  }

  Tally {
    parts: 1,
    last_word: cell.text,
    marks,
    sum: if figure is "" | ".." { none } else { Sum.of(figure) },
  }
}

// Adds the parts of `other` a number of times. No times adds nothing, not even a mark.
pub fn Tally.add(edit self, other: Tally, times: Int = 1) {
  from other
  require times >= 0, other.parts > 0

  if times == 0 { return }
  @parts += other.parts * times
  @last_word = other.last_word
  @marks |= other.marks
  if other.sum is some(added) {
    if edit @sum is some(sum) { sum.add(added, times) }
  } else {
    @sum = none
  }
}

pub fn Tally.word(self) -> Text {
  if @parts == 1 { return @last_word }
  var marks = ""
  for at, letter in alphabet.bytes {
    if (@marks & (1 << at)) != 0 { marks.push(letter) }
  }

  if marks.has('c') { marks } else { (@sum?.figure() else "..") + marks }
}
