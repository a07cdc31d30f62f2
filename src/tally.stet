// Gathers the parts of a grouped cell, and says what is written for them.

import ./cell { Cell, status_marks }
import ./faults { has_no_digit }
import ./sum { Sum }

pub type Tally {
  pub readonly parts: Int,
  last_word: Str,  // A part that is alone is written as it is.
  marks: u8,       // A bit for each letter of `status_marks`.
  sum: Sum?,       // This is none if a part has no figure.
}

pub fn Tally.empty() -> Tally {
  claim result.parts == 0 and result.marks == 0 and result.sum is not none

  Tally { parts: 0, last_word: "", marks: 0, sum: Sum.zero() }
}

pub fn Tally.of(cell: Cell) -> Tally {
  claim result.parts == 1 and result.last_word == cell.text
  claim every at, letter in status_marks.bytes {
    result.has_mark(at) == cell.text.bytes.has(letter)
  }

  claim (result.sum is none) == has_no_digit(cell.text)

  figure = cell.figure()
  var marks: u8 = 0
  for at, letter in status_marks.bytes {
    if cell.text[figure.size..].has(letter) { marks |= 1 << at }
  }

  Tally {
    parts: 1,
    last_word: cell.text,
    marks,
    sum: if figure is "" | ".." { none } else { Sum.of(figure) },
  }
}

// Adds the parts of `other` a number of times. No times adds nothing, not even a mark.
pub fn Tally.add(edit self, other: Tally, times: Int = 1) {
  from other
  require times >= 0, other.parts > 0
  claim @parts == old @parts + other.parts * times
  claim every at in 0..status_marks.size {
    @has_mark(at) == ((old self).has_mark(at) or (times > 0 and other.has_mark(at)))
  }

  claim (@sum is none) == (old @sum is none or (times > 0 and other.sum is none))

  if times == 0 { return }
  @parts += other.parts * times
  @last_word = other.last_word
  @marks |= other.marks
  if other.sum is some(added) {
    if edit @sum is some(sum) { sum.add(added, times) }
  } else {
    @sum = none
  }
}

pub fn Tally.word(self) -> Text {
  spec all_marks = @marks_below(status_marks.size)
  claim if @parts == 1 {
    result == @last_word
  } else if all_marks.has('c') {
    result == all_marks
  } else if @sum is none {
    result == ".." + all_marks
  } else {
    result.bytes.ends_with(all_marks)
  }

  if @parts == 1 { return @last_word }
  var marks = ""
  for at, letter in status_marks.bytes {
    invariant marks == @marks_below(at)

    if (@marks & (1 << at)) != 0 { marks.push(letter) }
  }

  if marks.has('c') { marks } else { (@sum?.figure() else "..") + marks }
}

// ## Terms for the claims

// Whether some part has the mark at `at` in `status_marks`.
spec fn Tally.has_mark(self, at: Int) -> Bool {
  0 <= at < status_marks.size and (@marks & (1 << at)) != 0
}

// The marks that the parts have among the first `count` of `status_marks`, in order.
spec fn Tally.marks_below(self, count: Int) -> List<u8> {
  claim every letter in result { letter is 'a'..='z' }

  if not 0 < count <= status_marks.size { return [] }
  @marks_below(count - 1) + if @has_mark(count - 1) { [status_marks[count - 1]] } else { [] }
}
