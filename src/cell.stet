// One cell of a table: a number or a sign that there is none, followed by its status marks.
//
// A cell is kept as the text that will be written for it. Numbers are never converted, so no digit
// can change, and a confidential figure is dropped here, so no later code can write it.

// The marks stand for break in series, confidential, estimated, forecast, provisional, revised and
// unreliable. Any other letter is refused, since it could be someone else's mark for a secret.
const status_marks = ascii_set("bcefpru")
const digits = ascii_set("0123456789")

pub type Cell { pub readonly text: Str }
  // A confidential cell holds no digit.
  claim if @text.bytes.has('c') {
    every byte in @text.bytes { byte is 'a'..='z' }
  }

pub fn Cell.missing() -> Cell { Cell { text: ".." } }

// Reads a word such as `12.50`, `0`, `7p`, `..` (missing), or `1234c` or `c` (confidential).
pub fn Cell.parse(word: Str) -> Cell? {
  // A cell is confidential exactly if it was marked so, and any other is kept byte for byte.
  claim if result is some(cell) {
    if word.bytes.has('c') { cell.text.bytes.has('c') } else { cell.text == word }
  }

  figure = word.trim_end_chars(status_marks)
  marks = word[figure.size..]
  is_figure = figure == ".." or is_number(figure)
  if word.has('c') {
    if marks.has('c') and (is_figure or figure.is_empty()) { Cell { text: marks } } else { none }
  } else {
    if is_figure { Cell { text: word } } else { none }
  }
}

fn is_number(text: Str) -> Bool {
  unsigned = if text.get(0) is some('-' | '+') { text[1..] } else { text }
  match unsigned.cut('.') {
    (whole, some(fraction)) => is_digits(whole) and is_digits(fraction)
    (whole, none) => is_digits(whole)
  }
}

fn is_digits(text: Str) -> Bool { not text.is_empty() and text.skip(0, digits) == text.size }
