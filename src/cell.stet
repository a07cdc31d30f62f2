// One cell of a table: a number or a sign that there is none, followed by its status marks.
//
// A cell is kept as the text that will be written for it. Numbers are never converted, so no digit
// can change, and a confidential figure is dropped here, so no later code can write it.

// The marks stand for break in series, confidential, estimated, forecast, provisional, revised and
// unreliable. Any other letter is refused, since it could be someone else's mark for a secret.
// A sum's marks are written in this order.
pub const status_marks = "bcefpru"

const mark_letters = ascii_set(status_marks)
const digits = ascii_set("0123456789")

pub type Cell { pub readonly text: Str }
  claim is_value(@text)

  // A confidential cell holds no digit.
  claim if @text.bytes.has('c') {
    every byte in @text.bytes { byte is 'a'..='z' }
  }

pub fn Cell.missing() -> Cell { Cell { text: ".." } }

// Reads a word such as `12.50`, `0`, `7p`, `..` (missing), or `1234c` or `c` (confidential).
pub fn Cell.parse(word: Str) -> Cell? {
  claim (result is not none) == is_value(word)

  // A confidential cell keeps exactly its marks, in order, and any other is kept byte for byte.
  claim if result is some(cell) { cell.text == published(word) }

  // A cell is confidential exactly if it was marked so.
  claim if result is some(cell) { cell.text.bytes.has('c') == word.bytes.has('c') }

  figure = word.trim_end_chars(mark_letters)
  marks = word[figure.size..]
  is_figure = figure == ".." or is_number(figure)
  if word.has('c') {
    if marks.has('c') and (is_figure or figure.is_empty()) { Cell { text: marks } } else { none }
  } else {
    if is_figure { Cell { text: word } } else { none }
  }
}

// What comes before the marks: a number, `..`, or nothing if the cell is confidential.
pub fn Cell.figure(self) -> Str { @text.trim_end_chars(mark_letters) }

// Whether the cell is zero or missing. A confidential one is never empty, since it may hold a
// figure, and the answer mustn't show whether it does.
pub fn Cell.is_empty(self) -> Bool { not @text.bytes.any(byte => byte is '1'..='9' | 'c') }

fn is_number(text: Str) -> Bool {
  claim result == is_decimal(text)

  unsigned = if text.get(0) is some('-' | '+') { text[1..] } else { text }
  match unsigned.cut('.') {
    (whole, some(fraction)) => is_digits(whole) and is_digits(fraction)
    (whole, none) => is_digits(whole)
  }
}

fn is_digits(text: Str) -> Bool { not text.is_empty() and text.skip(0, digits) == text.size }

// ## Terms for the claims

// Whether `word` is a figure and then any marks. Only a confidential cell may lack its figure.
pub spec fn is_value(word: [u8]) -> Bool {
  any size in 0..=word.size {
    (every mark in word[size..] { is_mark(mark) })
      and if size == 0 { word.has('c') } else { word[..size] == ".." or is_decimal(word[..size]) }
  }
}

// What may be written for a stored word: all of it, or only its marks if it's confidential.
pub spec fn published(word: [u8]) -> [u8] {
  if word.has('c') { word.filter(is_mark) } else { word }
}

spec fn is_mark(byte: u8) -> Bool { byte is 'b' | 'c' | 'e' | 'f' | 'p' | 'r' | 'u' }

spec fn is_decimal(figure: [u8]) -> Bool {
  unsigned = if figure.first() is some('-' | '+') { figure[1..] } else { figure }
  is_whole(unsigned) or any point in 0..unsigned.size {
    is_whole(unsigned[..point]) and unsigned[point] == '.' and is_whole(unsigned[point + 1..])
  }
}

spec fn is_whole(figure: [u8]) -> Bool {
  figure.size > 0 and every byte in figure { byte is '0'..='9' }
}
