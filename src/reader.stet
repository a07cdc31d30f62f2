// Reads a table from its text, and checks it. README.md defines the format.

import ./cell { Cell, is_value, published }
import ./document { Document, Label, has_all, has_footnote, paired, places_at_start }
import ./grid { is_cell }
import ./headings { Dimension, Headings, Side, are_sound }
import ./notes {
  Note, Place, cover_same_cells, fits, is_in_any, is_spelled_by, labels_find_place, notes_are_in,
  notes_fit, whole_table,
}
import ./run { is_complete, is_publishable, position_in, word_at, word_in }
import ./scanner { Scanner }
import ./tables { Table }
import ./values { Entry, Values }

part proofs/reader

pub fn read_table(text: Str) -> Table {
  spec stored = document.document(text)
  claim if succeeds {
    result.headings.are_in(stored) and result.headings.is_sound()
  }

  claim if succeeds { notes_are_in(result.notes, result.headings, stored.headings) }
  claim if succeeds { notes_fit(result.notes, result.headings.sizes()) }
  claim if succeeds { result.notes.all_distinct(note => note.text) }
  claim if succeeds { result.notes.all(note => not note.text.bytes.has('\n')) }
  claim if succeeds { is_read_from(result.values, stored.values) }
  claim if succeeds { keeps_no_secret(result.values, stored.values) }
  claim if fails bad { bad.fault.quotes_only(stored.all_labels()) }

  var input = Scanner.new(text)
  (headings, cell_count) = read_headings(edit input)
  proof document.footnotes_start_at_note(headings.lines(), input.ahead().headings)
  notes = read_notes(edit input, headings)
  values = if input.accept("dense") {
    read_dense(edit input, cell_count)
  } else if input.accept("sparse") {
    read_sparse(edit input, cell_count)
  } else {
    fail input.error(:expected("`dense` or `sparse`"))
  }

  if input.word() is not none { fail input.error(:expected("nothing after `end`")) }
  Table { headings, notes, values }
}

// Returns the headings, and the number of cells that they call for.
fn read_headings(edit input: Scanner) -> (Headings, Int) {
  claim if fails bad { bad.fault.quotes_only((old input).ahead().all_labels()) }
  claim if succeeds {
    (old input).ahead().headings == result.0.lines() + input.ahead().headings
  }

  claim if succeeds { result.0.is_sound() }
  claim if succeeds { input.ahead().values == (old input).ahead().values }

  if not input.accept("table") { fail input.error(:expected("`table` and a title")) }
  title = input.label()
  input.end_line()

  var dimensions = List<Dimension>(), names = Set<Text>(), cell_count = 1
  while accept_side(edit input) is some(side) {
    invariant input.ahead().values == (old input).ahead().values
    invariant (old input).ahead().headings
      == Headings { title, dimensions }.lines() + input.ahead().headings
    invariant Headings { title, dimensions }.is_sound()
    invariant every dimension in dimensions { names.has(dimension.name) }

    if side is :row and dimensions.last()?.side == :column { fail input.error(:row_after_column) }
    name = input.label()
    if not names.add(name) { fail input.error(:repeated_dimension(name)) }
    input.sign(":")
    categories = read_categories(edit input)
    cell_count = cell_count.checked_mul(categories.size) else fail input.error(:too_many_cells)
    dimensions.push(Dimension { name, side, categories })
    input.end_line()
  }

  (Headings { title, dimensions }, cell_count)
}

fn accept_side(edit input: Scanner) -> Side? {
  if input.accept("row") { :row } else if input.accept("column") { :column } else { none }
}

// Reads one or more labels, up to the end of the line.
fn read_categories(edit input: Scanner) -> List<Text> {
  claim if fails bad { bad.fault.quotes_only(document.labels((old input).line)) }
  claim if succeeds { input.later() == (old input).later() }
  claim if succeeds {
    result == document.labels((old input).line) and are_sound(result)
  }

  var labels = Set<Text>()
  loop {
    invariant document.labels((old input).line) == labels.keys() + document.labels(input.line)
    invariant are_sound(labels.keys())

    label = input.label()
    if not labels.add(label) { fail input.error(:repeated_category(label)) }
    if input.is_at_line_end() { return labels.keys() }
  }
}

// Footnotes that have the same text are one footnote, since nobody could tell them apart.
fn read_notes(edit input: Scanner, headings: Headings) -> List<Note> {
  proved require headings.is_sound()
  spec before = (old input).ahead()
  claim if fails bad { bad.fault.quotes_only(before.all_labels()) }
  claim if succeeds { notes_fit(result, headings.sizes()) }
  claim if succeeds { result.all_distinct(note => note.text) }
  claim if succeeds {
    every note in result { not note.text.bytes.has('\n') }
  }

  claim if succeeds { has_passed_only_notes(before, input.ahead()) }

  claim if succeeds and input.ahead().headings == [] {
    notes_are_in(result, headings, before.headings)
  }

  dimensions = headings.dimension_indexes()
  categories = headings.dimensions.map(dimension => dimension.category_indexes())
  var places_by_text = Map<Text, List<Place>>()
  while input.accept("note") {
    invariant has_passed_only_notes(before, input.ahead())
    invariant every text, places in places_by_text {
      not text.bytes.has('\n') and every place in places { fits(place, headings.sizes()) }
    }

    invariant every cell: [Size], text: Text {
      if is_cell(cell, headings.sizes()) {
        has_footnote(headings.labels(cell), text, before.headings)
          == ((places_by_text.get(text) is some(places) and is_in_any(cell, places))
            or has_footnote(headings.labels(cell), text, input.ahead().headings))
      }
    }

    text = input.label()
    input.end_line()
    places = read_places(edit input, headings, dimensions, categories)
    places_by_text.get_or_insert(text, []).append(places)
  }

  places_by_text.map((text, places) => Note { text, places })
}

// Reads the `on` lines of one footnote. With none, it is on the whole table.
fn read_places(
  edit input: Scanner,
  headings: Headings,
  dimensions: Map<Text, Size>,
  categories: [Map<Text, Size>],
) -> List<Place> {
  proved require headings.is_sound(), are_indexes(dimensions, categories, headings)
  proved require input.is_past_blank_lines()
  spec before = (old input).ahead()
  spec listed = places_at_start(before.headings)
  claim if fails bad { bad.fault.quotes_only(before.all_labels()) }
  claim if succeeds {
    every place in result { fits(place, headings.sizes()) }
  }

  claim if succeeds { has_passed_only_notes(before, input.ahead()) }

  claim if succeeds {
    every cell: [Size], text: Text {
      has_footnote(headings.labels(cell), text, input.ahead().headings)
        == has_footnote(headings.labels(cell), text, before.headings)
    }
  }

  claim if succeeds {
    every cell: [Size] {
      if is_cell(cell, headings.sizes()) {
        is_in_any(cell, result)
          == (listed.is_empty() or any place in listed { has_all(headings.labels(cell), place) })
      }
    }
  }

  var places = List<Place>()
  while input.accept("on") {
    invariant input.is_past_blank_lines()
    invariant has_passed_only_notes(before, input.ahead())
    invariant every cell: [Size], text: Text {
      has_footnote(headings.labels(cell), text, input.ahead().headings)
        == has_footnote(headings.labels(cell), text, before.headings)
    }

    invariant places.size <= listed.size
      and listed[places.size..] == places_at_start(input.ahead().headings)
    invariant every at, place in places {
      fits(place, headings.sizes()) and cover_same_cells(place, listed[at], headings)
    }

    places.push(read_place(edit input, headings, dimensions, categories))
    input.end_line()
  }

  if places.is_empty() { places.push(whole_table(categories.size)) }
  places
}

// Reads one or more of `"dimension"="category"`, up to the end of the line.
fn read_place(
  edit input: Scanner,
  headings: Headings,
  dimensions: Map<Text, Size>,
  categories: [Map<Text, Size>],
) -> Place {
  proved require headings.is_sound(), are_indexes(dimensions, categories, headings)
  spec listed = paired(document.labels((old input).line))
  claim if fails bad { bad.fault.quotes_only(document.labels((old input).line)) }
  claim if succeeds { input.later() == (old input).later() }
  claim if succeeds {
    fits(result, headings.sizes()) and cover_same_cells(result, listed, headings)
  }

  var place = whole_table(headings.dimensions.size)
  spec var done: List<Label> = []
  loop {
    invariant listed == done + paired(document.labels(input.line))
    invariant fits(place, headings.sizes()) and is_spelled_by(place, done, headings)

    name = input.label()
    at = dimensions.get(name) else fail input.error(:unknown_dimension(name))
    if place[at] is not none { fail input.error(:repeated_dimension(name)) }
    input.sign("=")
    label = input.label()
    place[at] = categories[at].get(label) else fail input.error(:unknown_category(label))
    spec done = done + [Label { name, category: label }]
    proof labels_find_place(place, done, headings)
    if input.is_at_line_end() { return place }
  }
}

fn read_dense(edit input: Scanner, count: Int) -> Values {
  spec words = (old input).words_left()
  claim if fails bad { bad.fault.quotes_only([]) }
  claim if succeeds { result.count == count }
  claim if succeeds and input.words_left() == [] {
    is_read_from(result, ["dense"] + words) and keeps_no_secret(result, ["dense"] + words)
  }

  var entries = List<Entry>()
  while value_word(edit input) is some(word) {
    invariant entries.size <= words.size and input.words_left() == words[entries.size..]
    invariant every at, entry in entries {
      entry.position == at and is_value(words[at]) and entry.cell.text == published(words[at])
    }

    cell = Cell.parse(word) else fail input.error(:bad_cell)
    if entries.size == count { fail input.error(:too_many_values) }
    entries.push(Entry { position: entries.size, cell })
  }

  if entries.size < count { fail input.error(:too_few_values) }
  Values { count, fill: Cell.missing(), entries }
}

fn read_sparse(edit input: Scanner, count: Int) -> Values {
  spec words = (old input).words_left()
  claim if fails bad { bad.fault.quotes_only([]) }
  claim if succeeds { result.count == count }
  claim if succeeds and input.words_left() == [] {
    is_read_from(result, ["sparse"] + words) and keeps_no_secret(result, ["sparse"] + words)
  }

  fill_word = value_word(edit input) else fail input.error(:expected("a cell after `sparse`"))
  fill = Cell.parse(fill_word) else fail input.error(:bad_cell)

  var entries = List<Entry>(), previous = -1
  while value_word(edit input) is some(word) {
    invariant entries.size < words.size and input.words_left() == words[1 + entries.size..]
    invariant every at, entry in entries {
      entry.position == position_in(words[1 + at])
        and is_value(word_in(words[1 + at]))
        and entry.cell.text == published(word_in(words[1 + at]))
    }

    (digits, some(cell_word)) = word.cut('=') else fail input.error(:expected("position=cell"))
    position = digits.to_int() else fail input.error(:bad_position)
    if not previous < position < count { fail input.error(:bad_position) }
    cell = Cell.parse(cell_word) else fail input.error(:bad_cell)
    entries.push(Entry { position, cell })
    previous = position
  }

  Values { count, fill, entries }
}

// Takes the next word of the values, or returns none at `end`. Without that word, a file that was
// cut off between `1234` and its `c` would be read, and the secret published.
fn value_word(edit input: Scanner) -> Str? {
  claim if fails bad { bad.fault.quotes_only([]) }
  claim if succeeds {
    (old input).words_left() == [result else "end"] + input.words_left()
  }

  word = input.word() else fail input.error(:cut_short)
  if word == "end" { none } else { word }
}

// ## Terms for the claims

// Whether each position holds what may be published of the word that the run has for it.
pub spec fn is_read_from(values: Values, run: [[u8]]) -> Bool {
  is_complete(run, values.count) and every position in 0..values.count {
    word_at(run, position) is some(word) and values.at(position).text == published(word)
  }
}

// Whether every cell that is kept, even one that no position has, may be published.
pub spec fn keeps_no_secret(values: Values, run: [[u8]]) -> Bool {
  is_publishable(values.fill.text, run)
    and every entry in values.entries { is_publishable(entry.cell.text, run) }
}
