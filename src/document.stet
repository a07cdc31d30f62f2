// What a table's text says, by the format in README.md. The claims about the text that is read and
// the text that is written are stated in these terms. Nothing here runs, and nothing here may call
// the reader or the writer, or one slip would change both a claim and the code that it judges.

import ./grid { is_cell, product, run_index }
import ./run { is_complete, word_at }

part proofs/document

// A line before the values. Its spaces and its signs aren't kept.
pub spec data Heading { keyword: List<u8>, labels: List<List<u8>> }

// `values` has every word from `dense` or `sparse` on.
pub spec data Document { headings: List<Heading>, values: List<List<u8>> }

// ## Lines, words and labels

pub spec fn document(text: [u8]) -> Document {
  document_of_lines(text.strip_prefix("\u{feff}") else text)
}

pub spec fn document_of_lines(text: [u8]) -> Document {
  decreases text.size

  if text.is_empty() { return Document { headings: [], values: [] } }
  (line, after) = text.cut('\n')
  rest = after else []
  with_line(line, rest, document_of_lines(rest))
}

// Puts a line in front of the text `rest`, which says `later`.
pub spec fn with_line(line: [u8], rest: [u8], later: Document) -> Document {
  keyword = words(line).first() else return later
  if starts_values(keyword) {
    return Document { headings: [], values: words(line) + words(rest) }
  }

  Document { ..later, headings: [Heading { keyword, labels: labels(line) }] + later.headings }
}

pub spec fn starts_values(keyword: [u8]) -> Bool { keyword == "dense" or keyword == "sparse" }

pub spec fn is_blank(byte: u8) -> Bool { byte is ' ' | '\t' | '\r' | '\n' }

pub spec fn is_word(text: [u8]) -> Bool {
  text.size > 0 and every byte in text { not is_blank(byte) }
}

pub spec fn words(text: [u8]) -> List<List<u8>> {
  decreases text.size

  end = text.find_where(is_blank) else return if text.is_empty() { [] } else { [text] }
  (if end == 0 { [] } else { [text[..end]] }) + words(text[end + 1..])
}

// Returns what is in quotes on a line.
pub spec fn labels(line: [u8]) -> List<List<u8>> {
  decreases line.size

  inside = line.cut('"').1 else return []
  (label, rest) = unquoted(inside) else return []
  [label] + labels(rest)
}

// Returns the label that `text` goes on with, and what follows its closing quote.
pub spec fn unquoted(text: [u8]) -> (List<u8>, List<u8>)? {
  decreases text.size
  claim if result is some((_, rest)) { rest.size < text.size }

  (part, some(rest)) = text.cut('"') else return none
  if not rest.starts_with(`"`) { return (part, rest) }
  (more, after) = try unquoted(rest[1..])
  (part + `"` + more, after)
}

// ## Dimensions and cells

pub spec fn Heading.is_dimension(self) -> Bool { @keyword == "row" or @keyword == "column" }

// A dimension's first label is its name, and the others are its categories.
pub spec fn Heading.name(self) -> [u8] { @labels.first() else [] }

pub spec fn Heading.categories(self) -> List<List<u8>> { @labels[min(1, @labels.size)..] }

pub spec fn Document.dimensions(self) -> List<Heading> {
  @headings.filter(line => line.is_dimension())
}

// All that is in quotes before the values.
pub spec fn Document.all_labels(self) -> List<List<u8>> { @headings.flat_map(line => line.labels) }

pub spec fn Document.sizes(self) -> List<Size> {
  @dimensions().map(line => Size.of(line.categories().size) else 0)
}

// Whether the text has one value for each cell that its dimensions call for, and then `end`.
pub spec fn Document.is_whole(self) -> Bool { is_complete(@values, product(@sizes())) }

// A cell is given by the index of its category in each dimension.
pub spec fn Document.has_cell(self, cell: [Size]) -> Bool { is_cell(cell, @sizes()) }

pub spec fn Document.word(self, cell: [Size]) -> [u8]? {
  word_at(@values, run_index(cell, @sizes()))
}

// A dimension's name, and one of its categories.
pub spec data Label { name: List<u8>, category: List<u8> }

pub spec fn Document.labels(self, cell: [Size]) -> List<Label> {
  lines = @dimensions()
  range_list(0, min(cell.size, lines.size)).map(at => Label {
    name: lines[at].name(),
    category: lines[at].categories().get(cell[at]) else [],
  })
}

// ## Footnotes

pub spec fn Document.has_note(self, cell: [Size], text: [u8]) -> Bool {
  has_footnote(@labels(cell), text, @headings)
}

// Whether these headings put the footnote `text` on the cell that has the labels `cell`.
pub spec fn has_footnote(cell: [Label], text: [u8], headings: [Heading]) -> Bool {
  first = headings.first() else return false
  places = places_at_start(headings[1..])
  is_covered = places.is_empty() or any place in places { has_all(cell, place) }
  (first == Heading { keyword: "note", labels: [text] } and is_covered)
    or has_footnote(cell, text, headings[1..])
}

pub spec fn has_all(cell: [Label], place: [Label]) -> Bool {
  every label in place { cell.has(label) }
}

// Returns the labels of each `on` line that comes before any other heading.
pub spec fn places_at_start(headings: [Heading]) -> List<List<Label>> {
  first = headings.first() else return []
  if first.keyword == "on" { [paired(first.labels)] + places_at_start(headings[1..]) } else { [] }
}

pub spec fn paired(labels: [[u8]]) -> List<Label> {
  if labels.size < 2 { return [] }
  [Label { name: labels[0], category: labels[1] }] + paired(labels[2..])
}
