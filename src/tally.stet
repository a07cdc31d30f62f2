// Gathers the parts of a grouped cell, and says what is written for them.

import ./cell { Cell }
import ./faults { has_no_digit }
import ./sum { Sum }

// The marks in alphabetical order.
const alphabet = "bcefpru"

pub type Tally {
  pub readonly parts: Int,
  last_word: Str,  // A part that is alone is written as it is.
  marks: u8,       // A bit for each letter of `alphabet`.
  sum: Sum?,       // This is none if a part has no figure.
}

// Whether some part has the mark at `at` in the alphabet.
spec fn Tally.has_mark(self, at: Int) -> Bool { 0 <= at < 7 and (@marks & (1 << at)) != 0 }

// The marks that the parts have among the first `count` of the alphabet, in order.
spec fn Tally.marks_below(self, count: Int) -> List<u8> {
  claim every letter in result { letter is 'a'..='z' }

  if not 0 < count <= 7 { return [] }
  @marks_below(count - 1) + if @has_mark(count - 1) { [alphabet[count - 1]] } else { [] }
}

pub fn Tally.empty() -> Tally {
  claim result.parts == 0 and result.marks == 0 and result.sum is not none

  Tally { parts: 0, last_word: "", marks: 0, sum: Sum.zero() }
}

pub fn Tally.of(cell: Cell) -> Tally {
  claim result.parts == 1 and result.last_word == cell.text
  claim every at, letter in alphabet.bytes { result.has_mark(at) == cell.text.bytes.has(letter) }
  claim (result.sum is none) == has_no_digit(cell.text)

  figure = cell.figure()
  var marks: u8 = 0
  for at, letter in alphabet.bytes {
    if cell.text[figure.size..].has(letter) { marks |= 1 << at }
  }

  Tally {
    parts: 1,
    last_word: cell.text,
    marks,
    sum: if figure is "" | ".." { none } else { Sum.of(figure) },
  }
}

// Adds the parts of `other` a number of times. No times adds nothing, not even a mark.
pub fn Tally.add(edit self, other: Tally, times: Int = 1) {
  from other
  require times >= 0, other.parts > 0
  claim @parts == old @parts + other.parts * times
  claim every at in 0..7 {
    @has_mark(at) == ((old self).has_mark(at) or (times > 0 and other.has_mark(at)))
  }

  claim (@sum is none) == (old @sum is none or (times > 0 and other.sum is none))

  if times == 0 { return }
  @parts += other.parts * times
  @last_word = other.last_word
  @marks |= other.marks
  if other.sum is some(added) {
    if edit @sum is some(sum) { sum.add(added, times) }
  } else {
    @sum = none
  }
}

pub fn Tally.word(self) -> Text {
  spec is_confidential = @has_mark(1)
  claim if @parts == 1 {
    result == @last_word
  } else if is_confidential {
    result == @marks_below(7)
  } else if @sum is none {
    result == ".." + @marks_below(7)
  } else {
    result.bytes.ends_with(@marks_below(7))
  }

  if @parts == 1 { return @last_word }
  var marks = ""
  for at, letter in alphabet.bytes {
    invariant marks == @marks_below(at) and marks.bytes.has('c') == (at > 1 and @has_mark(1))

    if (@marks & (1 << at)) != 0 { marks.push(letter) }
  }

  if marks.has('c') { marks } else { (@sum?.figure() else "..") + marks }
}
