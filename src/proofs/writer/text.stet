// Why the text that is written reads back as the table.

part of writer

// ## Values

spec fn ends_in_blank(text: [u8]) -> Bool { text.last() is some(byte) and is_blank(byte) }

// Whether `after` is `before` and then these words, each followed by one blank.
spec fn adds_words(before: [u8], after: [u8], added: [[u8]]) -> Bool {
  before.is_prefix_of(after)
    and ends_in_blank(after)
    and words(after) == words(before) + added
    and after.size == before.size + run_size(added)
}

spec fn added_words(before: [u8], after: [u8]) -> List<List<u8>> {
  words(after)[min(words(before).size, words(after).size)..]
}

proof fn add_word(text: [u8], word: [u8], blank: u8) {
  require ends_in_blank(text), is_word(word), is_blank(blank)
  claim adds_words(text, text + word + [blank], [word])

  start = text[..text.size - 1]
  document.words_join(start, text[text.size - 1], [])
  document.words_join(start, text[text.size - 1], word + [blank])
}

proof fn entry_reads_back(position: Int, word: [u8]) {
  require position >= 0, is_value(word)

  spec entry = signed_decimal(position) + "=" + word
  claim is_word(entry) and position_in(entry) == position and word_in(entry) == word
}

proof fn fill_is_skipped(values: Values, start: Int, end: Int) {
  require 0 <= start <= end, every position in start..end { values.at(position) == values.fill }
  claim entry_words(values, values.fill.text, end) == entry_words(values, values.fill.text, start)
  decreases end - start

  if start < end { fill_is_skipped(values, start, end - 1) }
}

// Whether `listed` has an entry for each cell before `end` that isn't the fill, and no others.
spec fn lists_cells(listed: [[u8]], values: Values, fill: [u8], end: Int) -> Bool {
  are_entries(listed, end)
    and (every entry in listed { word_in(entry) == values.at(position_in(entry)).text })
    and every position in 0..end {
      values.at(position).text == fill or any entry in listed { position_in(entry) == position }
    }
}

proof fn entries_list_cells(values: Values, fill: [u8], end: Int) {
  require 0 <= end <= values.count
  claim lists_cells(entry_words(values, fill, end), values, fill, end)

  if end > 0 {
    entries_list_cells(values, fill, end - 1)
    entry_reads_back(end - 1, values.at(end - 1).text)
  }
}

proof fn dense_reads_back(values: Values) {
  claim is_written_as(values, dense_run(values) + ["end"])
}

proof fn sparse_reads_back(values: Values, fill: [u8]) {
  require values.has_text(fill)

  spec listed = entry_words(values, fill, values.count)
  spec run = sparse_run(values, fill) + ["end"]
  claim is_written_as(values, run)

  entries_list_cells(values, fill, values.count)
  prove run[2..run.size - 1] == listed
}

// ## Labels

spec fn in_quotes(label: [u8]) -> List<u8> { `"` + label.replace(`"`, `""`) + `"` }

spec fn categories_text(categories: [[u8]]) -> List<u8> {
  categories.flat_map(label => " " + in_quotes(label))
}

spec fn place_text(place: [Label]) -> List<u8> {
  place.flat_map(label => " " + in_quotes(label.name) + "=" + in_quotes(label.category))
}

spec fn unpaired(place: [Label]) -> List<List<u8>> {
  place.flat_map(label => [label.name, label.category])
}

proof fn one_byte_is_found(text: [u8], byte: u8) {
  claim text.find_bytes([byte]) == text.find(byte)
}

proof fn quotes_are_undone(label: [u8], rest: [u8]) {
  require not rest.starts_with(`"`)
  claim unquoted(label.replace(`"`, `""`) + `"` + rest) == (label, rest)
  claim label.replace(`"`, `""`).has('\n') == label.has('\n')
  decreases label.size

  one_byte_is_found(label, '"')

  if label.find('"') is some(at) { quotes_are_undone(label[at + 1..], rest) }
}

proof fn label_reads_back(before: [u8], label: [u8], rest: [u8]) {
  require not before.has('"'), not rest.starts_with(`"`)
  claim labels(before + in_quotes(label) + rest) == [label] + labels(rest)
  claim in_quotes(label).has('\n') == label.has('\n')

  quotes_are_undone(label, rest)
}

proof fn categories_read_back(categories: [[u8]]) {
  require every label in categories { not label.has('\n') }

  spec text = categories_text(categories)
  claim labels(text) == categories and not text.has('\n') and (text.is_empty() or text[0] == ' ')

  decreases categories.size

  if categories.size > 0 {
    rest = categories_text(categories[1..])
    categories_read_back(categories[1..])
    prove text == " " + in_quotes(categories[0]) + rest
    label_reads_back(" ", categories[0], rest)
  }
}

proof fn place_reads_back(place: [Label]) {
  require every label in place { not label.name.has('\n') and not label.category.has('\n') }

  spec text = place_text(place)
  claim labels(text) == unpaired(place)
    and not text.has('\n')
    and (text.is_empty() or text[0] == ' ')

  decreases place.size

  if place.size > 0 {
    rest = place_text(place[1..])
    place_reads_back(place[1..])
    prove text == " " + in_quotes(place[0].name) + ("=" + in_quotes(place[0].category) + rest)
    label_reads_back("=", place[0].category, rest)
    label_reads_back(" ", place[0].name, "=" + in_quotes(place[0].category) + rest)
  }
}

// ## Lines

// Whether `text` is whole lines, which are these headings.
spec fn is_head(text: [u8], lines: [Heading]) -> Bool {
  is_whole_lines(text) and document_of_lines(text) == Document { headings: lines, values: [] }
}

// Whether `after` is `before` and then these headings.
spec fn adds_lines(before: [u8], after: [u8], lines: [Heading]) -> Bool {
  before.is_prefix_of(after) and is_head(after, document_of_lines(before).headings + lines)
}

spec fn is_before_values(text: [u8]) -> Bool { is_head(text, document_of_lines(text).headings) }

proof fn add_line(text: [u8], line: [u8], keyword: [u8]) {
  require is_before_values(text), not line.has('\n')
  require words(line).first() == keyword, not document.starts_values(keyword)
  claim adds_lines(text, text + line + "\n", [Heading { keyword, labels: labels(line) }])

  document.lines_join(text, line + "\n")
}

proof fn add_titled_line(text: [u8], keyword: [u8], label: [u8]) {
  require is_before_values(text), keyword == "table" or keyword == "note", not label.has('\n')

  spec line = keyword + " " + in_quotes(label)
  claim adds_lines(text, text + line + "\n", [Heading { keyword, labels: [label] }])

  label_reads_back(keyword + " ", label, [])
  add_line(text, line, keyword)
}

proof fn add_dimension_line(text: [u8], dimension: Dimension) {
  require is_before_values(text),
    not dimension.name.bytes.has('\n'),
    are_sound(dimension.categories)

  spec keyword = dimension.side.name.bytes
  spec rest = ":" + categories_text(dimension.categories)
  spec line = keyword + " " + in_quotes(dimension.name) + rest
  claim adds_lines(text, text + line + "\n", [dimension.line()])

  categories_read_back(dimension.categories)
  document.labels_start_at_quote(rest, 1)
  label_reads_back(keyword + " ", dimension.name, rest)
  add_line(text, line, keyword)
}

proof fn add_place_line(text: [u8], place: [Label]) {
  require is_before_values(text)
  require every label in place { not label.name.has('\n') and not label.category.has('\n') }

  spec line = "  on" + place_text(place)
  claim adds_lines(text, text + line + "\n", [Heading { keyword: "on", labels: unpaired(place) }])

  place_reads_back(place)
  document.labels_start_at_quote(line, 4)
  document.indent_is_ignored(line, 2)
  add_line(text, line, "on")
}

// ## Footnotes

spec fn notes_lines(notes: [Note], headings: Headings) -> List<Heading> {
  notes.flat_map(note => note_lines(note, headings))
}

spec fn note_lines(note: Note, headings: Headings) -> List<Heading> {
  is_on_table = any place in note.places {
    every category in place { category is none }
  }

  [Heading { keyword: "note", labels: [note.text] }]
    + if is_on_table { [] } else { place_lines(note.places, headings) }
}

spec fn place_lines(places: [Place], headings: Headings) -> List<Heading> {
  places.map(place => Heading { keyword: "on", labels: unpaired(place_labels(place, headings)) })
}

// The labels of the categories that `place` names.
spec fn place_labels(place: [Size?], headings: Headings) -> List<Label> {
  last = place.last() else return []
  before = place_labels(place[..place.size - 1], headings)
  if last is some(index) and headings.dimensions.get(place.size - 1) is some(dimension) {
    before + [dimension.label(index)]
  } else {
    before
  }
}

proof fn labels_spell_place(place: [Size?], headings: Headings) {
  require place.size <= headings.dimensions.size

  spec spelled = place_labels(place, headings)
  claim every at, named in place {
    if named is some(index) { spelled.has(headings.dimensions[at].label(index)) }
  }

  claim every label in spelled {
    any at, named in place {
      named is some(index) and headings.dimensions[at].label(index) == label
    }
  }

  decreases place.size

  if place.size > 0 { labels_spell_place(place[..place.size - 1], headings) }
}

proof fn pairs_read_back(place: [Label]) {
  claim paired(unpaired(place)) == place
  decreases place.size

  if place.size > 0 {
    prove unpaired(place) == [place[0].name, place[0].category] + unpaired(place[1..])
    pairs_read_back(place[1..])
  }
}

proof fn places_read_back(places: [Place], headings: Headings, rest: [Heading]) {
  require places_at_start(rest) == []
  claim places_at_start(place_lines(places, headings) + rest)
    == places.map(place => place_labels(place, headings))
  decreases places.size

  if places.size > 0 {
    pairs_read_back(place_labels(places[0], headings))
    places_read_back(places[1..], headings, rest)
  }
}

proof fn note_reads_back(note: Note, headings: Headings, rest: [Heading]) {
  require headings.is_sound(), places_at_start(rest) == []
  require not note.places.is_empty(), every place in note.places { fits(place, headings.sizes()) }

  spec lines = note_lines(note, headings)
  claim every cell: [Size], text: Text {
    if is_cell(cell, headings.sizes()) {
      has_footnote(headings.labels(cell), text, lines + rest)
        == ((note.text == text and is_in_any(cell, note.places))
          or has_footnote(headings.labels(cell), text, rest))
    }
  }

  prove every place in note.places {
    cover_same_cells(place, place_labels(place, headings), headings)
  } by {
    labels_spell_place(place, headings)
    labels_find_place(place, place_labels(place, headings), headings)
  }

  places_read_back(note.places, headings, rest)
  document.footnotes_start_at_note(lines[1..], rest)
}

proof fn notes_read_back(notes: [Note], headings: Headings) {
  require headings.is_sound(), notes_fit(notes, headings.sizes())
  require every note in notes { not note.places.is_empty() }

  spec lines = notes_lines(notes, headings)
  claim notes_are_in(notes, headings, lines)
  claim places_at_start(lines) == [] and every line in lines { not line.is_dimension() }

  decreases notes.size

  if notes.size > 0 {
    rest = notes_lines(notes[1..], headings)
    notes_read_back(notes[1..], headings)
    prove lines == note_lines(notes[0], headings) + rest
    note_reads_back(notes[0], headings, rest)
  }
}

// ## The whole table

spec fn head_lines(headings: Headings, notes: [Note]) -> List<Heading> {
  headings.lines() + notes_lines(notes, headings)
}

proof fn headings_read_back(headings: Headings, text: Document, notes: [Heading]) {
  require text.headings == headings.lines() + notes, every line in notes { not line.is_dimension() }
  claim headings.are_in(text)
}

proof fn table_reads_back(source: Table, head: [u8], body: [u8]) {
  require source.headings.is_sound(), notes_fit(source.notes, source.headings.sizes())
  require every note in source.notes { not note.places.is_empty() }
  require head.size > 0, is_head(head, head_lines(source.headings, source.notes))
  require is_written_as(source.values, added_words(head, head + body))

  spec written = document_of_lines(head + body)
  claim source.headings.are_in(written)
  claim notes_are_in(source.notes, source.headings, written.headings)
  claim written.values == added_words(head, head + body)

  lines = notes_lines(source.notes, source.headings)
  document.values_follow_head(head, body)
  notes_read_back(source.notes, source.headings)
  document.footnotes_start_at_note(source.headings.lines(), lines)
  headings_read_back(source.headings, written, lines)
}
