// Gathers the parts of a grouped cell, and says what is written for them.

import arrays
import ./cell { Cell }
import ./sum { Sum }

// The marks in alphabetical order.
const alphabet = "bcefpru"

pub type Tally {
  pub readonly parts: Int,
  last_word: Str,  // A part that is alone is written as it is.
  marks: [Bool; 7],
  sum: Sum?,  // This is none if a part has no figure.
}

pub fn Tally.empty() -> Tally {
  Tally { parts: 0, last_word: "", marks: [false; 7], sum: Sum.zero() }
}

pub fn Tally.of(cell: Cell) -> Tally {
  figure = cell.figure()
  marks = cell.text[figure.size..]
  Tally {
    parts: 1,
    last_word: cell.text,
    marks: arrays.filled_by(at => marks.has(alphabet[at])),
    sum: if figure is "" | ".." { none } else { Sum.of(figure) },
  }
}

// Adds the parts of `other` a number of times. No times adds nothing, not even a mark.
pub fn Tally.add(edit self, other: Tally, times: Int = 1) {
  from other
  require times >= 0, other.parts > 0

  if times == 0 { return }
  @parts += other.parts * times
  @last_word = other.last_word
  for at, is_marked in other.marks { @marks[at] = @marks[at] or is_marked }
  if other.sum is some(added) {
    if edit @sum is some(sum) { sum.add(added, times) }
  } else {
    @sum = none
  }
}

pub fn Tally.word(self) -> Text {
  if @parts == 1 { return @last_word }
  var marks = ""
  for at, is_marked in @marks {
    if is_marked { marks.push(alphabet[at]) }
  }

  if marks.has('c') { marks } else { (@sum?.figure() else "..") + marks }
}
