// Writes a table as text, in the form that takes the fewest bytes.

import ./headings { Headings }
import ./notes { Note }
import ./tables { Table }
import ./values { Entry, Values }

// The sparse form names one cell, its fill, and lists only those that differ from it.
type Form = dense | sparse(Str)

pub fn write_table(source: Table) -> Text {
  var out = ""
  write_headings(edit out, source.headings)
  for note in source.notes { write_note(edit out, note, source.headings) }
  match shortest_form(source.values) {
    :dense => write_dense(edit out, source.values, row_length(source.headings))
    :sparse(fill) => write_sparse(edit out, source.values, fill)
  }

  out.add("end\n")
  out
}

fn write_headings(edit out: Text, headings: Headings) {
  out.add("table {quoted(headings.title)}\n")
  for dimension in headings.dimensions {
    out.add("{dimension.side.name} {quoted(dimension.name)}:")
    for label in dimension.categories { out.add(" {quoted(label)}") }
    out.push('\n')
  }
}

fn write_note(edit out: Text, note: Note, headings: Headings) {
  require not note.places.is_empty()  // With no `on` line, it would be read as on the whole table.

  out.add("note {quoted(note.text)}\n")
  if note.places.any(place => place.all(category => category is none)) { return }
  for place in note.places {
    out.add("  on")
    for at, dimension in headings.dimensions {
      category = place[at] else continue
      out.add(" {quoted(dimension.name)}={quoted(dimension.categories[category])}")
    }

    out.push('\n')
  }
}

fn quoted(label: Str) -> Text { `"` + label.replace(`"`, `""`) + `"` }

fn row_length(headings: Headings) -> Int {
  var length = 1
  for dimension in headings.dimensions {
    if dimension.side is :column { length *= dimension.categories.size }
  }

  length
}

fn write_dense(edit out: Text, values: Values, row_length: Int) {
  out.add("dense\n")
  values.visit_all(entry => {
    out.add(entry.cell.text)
    out.push(if (entry.position + 1) % row_length == 0 { '\n' } else { ' ' })
  })
}

fn write_sparse(edit out: Text, values: Values, fill: Str) {
  out.add("sparse {fill}\n")
  if fill == values.fill.text {
    // The table may be far too large to visit each of its positions.
    for entry in values.entries { write_unless_fill(edit out, entry, fill) }
  } else {
    values.visit_all(entry => write_unless_fill(edit out, entry, fill))
  }
}

fn write_unless_fill(edit out: Text, entry: Entry, fill: Str) {
  if entry.cell.text != fill { out.add("{entry.position}={entry.cell.text}\n") }
}

// Works out the size of each form without writing it, since the dense form of a small sparse file
// may not fit in memory. Ties go to the dense form, and then to the fill that sorts first.
fn shortest_form(values: Values) -> Form {
  var cell_bytes = i128(values.count - values.entries.size) * (values.fill.text.size + 1)
  var line_bytes = Map<Str, i128>()  // For each cell, the bytes of the sparse lines that hold it.
  var entry_bytes: i128 = 0
  for entry in values.entries {
    size = digit_count(entry.position) + entry.cell.text.size + "=\n".size
    line_bytes.get_or_insert(entry.cell.text, 0) += size
    entry_bytes += size
    cell_bytes += entry.cell.text.size + 1
  }

  all_line_bytes = digits_below(values.count) + values.count + cell_bytes
  line_bytes.get_or_insert(values.fill.text, 0) += all_line_bytes - entry_bytes

  var best = Form.dense, best_size = "dense\n".size + cell_bytes
  for fill, saved in line_bytes {
    size = "sparse \n".size + fill.size + all_line_bytes - saved
    if size < best_size or (size == best_size and best is :sparse(rival) and fill < rival) {
      (best, best_size) = (:sparse(fill), size)
    }
  }

  best
}

fn digit_count(number: Int) -> Int {
  var count = 1, rest = number
  while rest >= 10 { (count, rest) = (count + 1, rest / 10) }
  count
}

// Returns the total number of digits in the numbers from 0 up to, but not including, `limit`.
fn digits_below(limit: Int) -> i128 {
  var total = i128(limit), power: i128 = 10
  while power < limit { (total, power) = (total + limit - power, power * 10) }
  total
}
