// How the words, labels and lines of a text follow from those of its pieces.

part of document

pub proof fn words_join(left: [u8], blank: u8, right: [u8]) {
  require is_blank(blank)
  claim words(left + [blank] + right) == words(left) + words(right)
  decreases left.size

  if left.find_where(is_blank) is some(end) { words_join(left[end + 1..], blank, right) }
}

// An indent changes neither the words nor the labels.
pub proof fn indent_is_ignored(text: [u8], size: Int) {
  require 0 <= size <= text.size, every at in 0..size { is_blank(text[at]) }
  claim words(text) == words(text[size..])
  claim labels(text) == labels(text[size..])
  decreases size

  if size > 0 { indent_is_ignored(text[1..], size - 1) }
  labels_start_at_quote(text, size)
}

pub proof fn labels_start_at_quote(line: [u8], size: Int) {
  require 0 <= size <= line.size, not line[..size].has('"')
  claim labels(line) == labels(line[size..])
}

pub proof fn first_word(text: [u8], size: Int) {
  require 0 <= size <= text.size, is_word(text[..size]), size == text.size or is_blank(text[size])
  claim words(text) == [text[..size]] + words(text[size..])
}

pub proof fn first_line(text: [u8]) {
  spec line = text.cut('\n').0
  spec rest = text.cut('\n').1 else []
  claim words(text) == words(line) + words(rest)
}

pub proof fn footnotes_start_at_note(others: [Heading], rest: [Heading]) {
  require every line in others { line.keyword != "note" }
  claim every cell: [Label], text: Text {
    has_footnote(cell, text, others + rest) == has_footnote(cell, text, rest)
  }

  decreases others.size

  if others.size > 0 { footnotes_start_at_note(others[1..], rest) }
}

pub spec fn is_whole_lines(text: [u8]) -> Bool { text.is_empty() or text[text.size - 1] == '\n' }

pub proof fn lines_join(head: [u8], rest: [u8]) {
  require is_whole_lines(head), document_of_lines(head).values == []

  spec later = document_of_lines(rest)
  claim document_of_lines(head + rest)
    == Document { ..later, headings: document_of_lines(head).headings + later.headings }

  decreases head.size

  if head.cut('\n') is (line, some(others)) {
    prove (head + rest).cut('\n') == (line, others + rest)
    lines_join(others, rest)
  }
}

pub proof fn values_follow_head(head: [u8], body: [u8]) {
  require is_whole_lines(head), head.size > 0, document_of_lines(head).values == []
  require words(head + body).get(words(head).size) is some(word) and starts_values(word)
  claim document_of_lines(head + body) == Document {
    headings: document_of_lines(head).headings,
    values: words(head + body)[words(head).size..],
  }

  words_join(head[..head.size - 1], '\n', [])
  words_join(head[..head.size - 1], '\n', body)
  only_values(body)
  lines_join(head, body)
}

proof fn only_values(text: [u8]) {
  require words(text).first() is some(word) and starts_values(word)
  claim document_of_lines(text) == Document { headings: [], values: words(text) }
  decreases text.size

  first_line(text)
  if text.cut('\n') is (line, some(rest)) and words(line).is_empty() { only_values(rest) }
}
