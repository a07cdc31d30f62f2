// Writes a table as text, in the form that takes the fewest bytes.

import ./cell { Cell, is_value }
import ./document {
  Document, Heading, Label, document_of_lines, has_all, has_footnote, is_blank, is_whole_lines,
  is_word, labels, paired, places_at_start, unquoted, words,
}
import ./grid { is_cell }
import ./headings { Dimension, Headings, are_sound }
import ./notes {
  Note, Place, cover_same_cells, fits, has_note, is_in_any, is_spelled_by, labels_find_place,
  notes_are_in, notes_fit,
}
import ./run { are_entries, is_complete, position_in, values_in, word_at, word_in }
import ./tables { Table }
import ./values { Values, gap_has_fill }

part proofs/writer/text, proofs/writer/sizes

// The sparse form names one cell, its fill, and lists only those that differ from it.
type Form = dense | sparse(Str)

pub fn write_table(source: Table) -> Text {
  proved require source.headings.is_sound(),
    every note in source.notes { not note.text.bytes.has('\n') }
  proved require notes_fit(source.notes, source.headings.sizes())
  spec written = document.document(result)
  claim source.headings.are_in(written)
  claim notes_are_in(source.notes, source.headings, written.headings)
  claim is_written_as(source.values, written.values)

  var out = ""
  write_headings(edit out, source.headings)
  for done, note in source.notes {
    invariant out.bytes.starts_with("table")

    // The text so far reads as the headings and the footnotes that are done.
    invariant is_head(out, head_lines(source.headings, source.notes[..done]))

    write_note(edit out, note, source.headings)
  }

  spec head = out
  write_values(edit out, source.values, row_length(source.headings))
  proof table_reads_back(source, head, out.bytes[head.size..])
  out
}

fn write_headings(edit out: Text, headings: Headings) {
  proved require out.is_empty(), headings.is_sound()
  claim is_head(out, headings.lines()) and out.bytes.starts_with("table")

  proof add_titled_line(out, "table", headings.title)
  out.add("table {quoted(headings.title)}\n")
  for done, dimension in headings.dimensions {
    invariant is_head(out, headings.lines()[..1 + done]) and out.bytes.starts_with("table")

    write_dimension(edit out, dimension)
  }
}

fn write_dimension(edit out: Text, dimension: Dimension) {
  proved require is_before_values(out),
    not dimension.name.bytes.has('\n'),
    are_sound(dimension.categories)
  claim adds_lines(old out, out, [dimension.line()])

  out.add("{dimension.side.name} {quoted(dimension.name)}:")
  spec start = out
  for done, label in dimension.categories {
    invariant out == start + categories_text(dimension.categories[..done])

    out.add(" {quoted(label)}")
  }

  out.push('\n')
  proof add_dimension_line(old out, dimension)
}

fn write_note(edit out: Text, note: Note, headings: Headings) {
  require not note.places.is_empty()  // With no `on` line, it would be read as on the whole table.
  proved require is_before_values(out), headings.is_sound(), not note.text.bytes.has('\n')
  proved require every place in note.places { fits(place, headings.sizes()) }
  claim adds_lines(old out, out, note_lines(note, headings))

  proof add_titled_line(out, "note", note.text)
  out.add("note {quoted(note.text)}\n")
  if note.places.any(place => place.all(category => category is none)) { return }
  for done, place in note.places {
    invariant adds_lines(old out, out, note_lines(note, headings)[..1 + done])

    write_place(edit out, place, headings)
  }
}

// line_sizes.stet measures these lines, so a change to their spelling has to be made there too.
fn write_place(edit out: Text, place: Place, headings: Headings) {
  proved require is_before_values(out), headings.is_sound(), fits(place, headings.sizes())
  claim adds_lines(old out, out, place_lines([place], headings))

  out.add("  on")
  for at, dimension in headings.dimensions {
    invariant out == old out + "  on" + place_text(place_labels(place[..at], headings))

    category = place[at] else continue
    out.add(" {quoted(dimension.name)}={quoted(dimension.categories[category])}")
  }

  out.push('\n')
  proof labels_spell_place(place, headings)
  proof add_place_line(old out, place_labels(place, headings))
}

fn quoted(label: Str) -> Text {
  claim result == in_quotes(label)

  `"` + label.replace(`"`, `""`) + `"`
}

fn row_length(headings: Headings) -> Int {
  var length = 1
  for dimension in headings.dimensions {
    if dimension.side is :column { length *= dimension.categories.size }
  }

  length
}

fn write_values(edit out: Text, values: Values, row_length: Int) {
  proved require ends_in_blank(out)
  claim adds_words(old out, out, added_words(old out, out))
  claim is_written_as(values, added_words(old out, out))
  claim is_least_size(out.size - old out.size - "end\n".size, values)

  match shortest_form(values) {
    :dense => {
      proof dense_reads_back(values)
      write_dense(edit out, values, row_length)
    }
    :sparse(fill) => {
      proof sparse_reads_back(values, fill)
      write_sparse(edit out, values, fill)
    }
  }

  proof add_word(out, "end", '\n')
  out.add("end\n")
}

fn write_dense(edit out: Text, values: Values, row_length: Int) {
  proved require ends_in_blank(out)
  claim adds_words(old out, out, dense_run(values))

  proof add_word(out, "dense", '\n')
  out.add("dense\n")
  values.visit_all((position, cell) => {
    invariant adds_words(old out, out, ["dense"] + texts(values, position))

    separator: u8 = if (position + 1) % row_length == 0 { '\n' } else { ' ' }
    proof if ends_in_blank(out) { add_word(out, cell.text, separator) }
    out.add(cell.text)
    out.push(separator)
  })
}

fn write_sparse(edit out: Text, values: Values, fill: Str) {
  proved require ends_in_blank(out), is_value(fill)
  claim adds_words(old out, out, sparse_run(values, fill))

  proof add_word(out, "sparse", ' ')
  proof add_word(out + "sparse ", fill, '\n')
  out.add("sparse {fill}\n")
  if fill == values.fill.text {
    // The table may be far too large to visit each of its positions.
    for at, entry in values.entries {
      spec next = after_entries(values, at)

      invariant adds_words(old out, out, ["sparse", fill] + entry_words(values, fill, next))

      proof gap_has_fill(values, at)
      proof fill_is_skipped(values, after_entries(values, at), entry.position)
      write_unless_fill(edit out, entry.position, entry.cell, fill)
    }

    proof gap_has_fill(values, values.entries.size)
    proof fill_is_skipped(values, after_entries(values, values.entries.size), values.count)
  } else {
    values.visit_all((position, cell) => {
      invariant adds_words(old out, out, ["sparse", fill] + entry_words(values, fill, position))

      write_unless_fill(edit out, position, cell, fill)
    })
  }
}

fn write_unless_fill(edit out: Text, position: Int, cell: Cell, fill: Str) {
  claim if ends_in_blank(old out) and position >= 0 {
    adds_words(old out, out, entry_unless_fill(position, cell.text, fill))
  }

  proof if ends_in_blank(out) and position >= 0 {
    add_word(out, signed_decimal(position) + "=" + cell.text, '\n')
  }

  if cell.text != fill { out.add("{position}={cell.text}\n") }
}

// Works out the size of each form without writing it, since the dense form of a small sparse file
// may not fit in memory. Ties go to the dense form, and then to the fill that sorts first.
fn shortest_form(values: Values) -> Form {
  claim if result is :sparse(fill) { values.has_text(fill) }
  claim match result {
    :dense => is_least_size(run_size(dense_run(values)), values)
    :sparse(fill) => is_least_size(run_size(sparse_run(values, fill)), values)
  }

  var cell_bytes = i128(values.count - values.entries.size) * (values.fill.text.size + 1)
  var line_bytes = Map<Str, i128>()  // For each cell, the bytes of the sparse lines that hold it.
  var entry_bytes: i128 = 0
  for at, entry in values.entries {
    spec next = after_entries(values, at)

    invariant cell_bytes
      == cells_size(values, next)
        + (values.count - next - values.entries.size + at) * (values.fill.text.size + 1)
    invariant every word, _ in line_bytes { values.has_text(word) }
    invariant every word: Str {
      lines_size(values, word, next)
        == (line_bytes.get(word) else 0)
          + if word == values.fill.text { all_lines_size(values, next) - entry_bytes } else { 0 }
    }

    proof gap_has_fill(values, at)
    proof sizes_of_gap(values, after_entries(values, at), entry.position)
    size = digit_count(entry.position) + entry.cell.text.size + "=\n".size
    line_bytes.get_or_insert(entry.cell.text, 0) += size
    entry_bytes += size
    cell_bytes += entry.cell.text.size + 1
  }

  proof gap_has_fill(values, values.entries.size)
  proof sizes_of_gap(values, after_entries(values, values.entries.size), values.count)
  all_line_bytes = digits_below(values.count) + values.count + cell_bytes
  line_bytes.get_or_insert(values.fill.text, 0) += all_line_bytes - entry_bytes

  prove every word: Str {
    lines_size(values, word, values.count) == (line_bytes.get(word) else 0)
  }

  var best = Form.dense, best_size = "dense\n".size + cell_bytes
  for fill, saved in line_bytes {
    invariant best_size <= dense_size(values)
    invariant match best {
      :dense => best_size == dense_size(values)
      :sparse(word) => best_size == sparse_size(values, word) and values.has_text(word)
    }

    invariant every word, _ in line_bytes {
      _rest.has(word) or best_size <= sparse_size(values, word)
    }

    size = "sparse \n".size + fill.size + all_line_bytes - saved
    if size < best_size or (size == best_size and best is :sparse(rival) and fill < rival) {
      (best, best_size) = (:sparse(fill), size)
    }
  }

  proof sizes_are_of_runs(values)
  best
}

fn digit_count(number: Int) -> Int {
  claim if number >= 0 { result == signed_decimal(number).size }

  var count = 1, rest = number
  while rest >= 10 {
    invariant if number >= 0 {
      rest >= 0 and count - 1 + signed_decimal(rest).size == signed_decimal(number).size
    }

    (count, rest) = (count + 1, rest / 10)
  }

  count
}

// Returns the total number of digits in the numbers from 0 up to, but not including, `limit`.
fn digits_below(limit: Int) -> i128 {
  claim if limit >= 0 { result == positions_size(limit) }

  var total = i128(limit), power: i128 = 10
  while power < limit {
    invariant power >= 10 and total + digits_from(power, limit) == limit + digits_from(10, limit)

    (total, power) = (total + limit - power, power * 10)
  }

  proof if limit >= 0 { digits_add_up(limit) }
  total
}

// ## Terms for the claims

// Whether the run has exactly each position's own cell, and no value from anywhere else.
pub spec fn is_written_as(values: Values, run: [[u8]]) -> Bool {
  is_complete(run, values.count)
    and (every word in values_in(run) { values.has_text(word) })
    and every position in 0..values.count { word_at(run, position) == values.at(position).text }
}

// Whether no form takes fewer than `size` bytes before its `end`, whichever fill it leaves out.
spec fn is_least_size(size: Int, values: Values) -> Bool {
  size <= run_size(dense_run(values))
    and every fill: Str { size <= run_size(sparse_run(values, fill)) }
}

spec fn run_size(run: [[u8]]) -> Int { run.sum(word => word.size + 1) }

spec fn dense_run(values: Values) -> List<List<u8>> { ["dense"] + texts(values, values.count) }

spec fn texts(values: Values, count: Int) -> List<List<u8>> {
  range_list(0, count).map(position => values.at(position).text.bytes)
}

spec fn sparse_run(values: Values, fill: [u8]) -> List<List<u8>> {
  ["sparse", fill] + entry_words(values, fill, values.count)
}

// The sparse form's entries for the positions before `end`.
spec fn entry_words(values: Values, fill: [u8], end: Int) -> List<List<u8>> {
  if end <= 0 { return [] }
  entry_words(values, fill, end - 1) + entry_unless_fill(end - 1, values.at(end - 1).text, fill)
}

spec fn entry_unless_fill(position: Int, word: [u8], fill: [u8]) -> List<List<u8>> {
  if word == fill { [] } else { [signed_decimal(position) + "=" + word] }
}
