// A plain model of the format and of `extract`, written from README.md and NOTES.md. It calls
// nothing of the library's.

import big { Integer }
import /src/headings { Dimension, Headings, Side }
import /src/request { BadRequest, Grouping, Request }

// Pairs of a dimension's name and a category, in sorted order.
pub type Labels = List<(Text, Text)>

// `places` has a footnote's text beside each place that it's on, and `words` has every cell.
pub data PlainTable { headings: Headings, places: List<(Text, Labels)>, words: List<Text> }

pub data Facts { word: Text, notes: List<Text> }

// Returns each cell's labels, with the last dimension changing fastest.
pub fn all_cells(headings: Headings) -> List<Labels> {
  var all: List<Labels> = [[]]
  for dimension in headings.dimensions {
    all = all.flat_map(start => dimension.categories.map(one => start + [(dimension.name, one)]))
  }

  all.map(labels => labels.sorted())
}

pub fn is_within(narrow: Labels, wide: Labels) -> Bool { wide.all(label => narrow.has(label)) }

pub fn facts_of(plain: PlainTable) -> Map<Labels, Facts> {
  var facts = Map<Labels, Facts>()
  for position, labels in all_cells(plain.headings) {
    notes = plain.places.filter(place => is_within(labels, place.1)).map(place => place.0)
    facts[labels] = Facts { word: plain.words[position], notes: Set.of(notes).keys().sorted() }
  }

  facts
}

// Returns each reason to refuse a request.
pub fn objections(headings: Headings, request: Request) -> List<BadRequest> {
  var found = List<BadRequest>()
  for choice in request.selection {
    name = choice.dimension
    known = headings.dimensions.first_where(one => one.name == name)
    if known is none { found.push(:unknown_dimension(name)) }
    if request.selection.count(other => other.dimension == name) > 1 {
      found.push(:dimension_chosen_twice(name))
    }

    if choice.categories.is_empty() { found.push(:nothing_chosen(name)) }
    for label in choice.categories {
      if known is some(dimension) and not dimension.categories.has(label) {
        found.push(:unknown_category(name, label))
      }

      if choice.categories.count(other => other == label) > 1 {
        found.push(:category_chosen_twice(name, label))
      }
    }
  }

  for grouping in request.groupings { found.append(group_objections(headings, request, grouping)) }

  names = headings.dimensions.map(dimension => dimension.name)
  for name in request.leave_out_empty {
    if not names.has(name) { found.push(:unknown_dimension(name)) }
    if request.leave_out_empty.count(other => other == name) > 1 {
      found.push(:leave_out_empty_twice(name))
    }
  }

  layout = request.layout else return found
  placed = layout.rows + layout.columns
  for name in names + placed {
    if not names.has(name) { found.push(:unknown_dimension(name)) }
    if not placed.has(name) { found.push(:not_placed(name)) }
    if placed.count(other => other == name) > 1 { found.push(:placed_twice(name)) }
  }

  found
}

fn group_objections(headings: Headings, request: Request, grouping: Grouping) -> List<BadRequest> {
  var found = List<BadRequest>()
  name = grouping.dimension
  known = headings.dimensions.first_where(one => one.name == name)
  if known is none { found.push(:unknown_dimension(name)) }
  if grouping.groups.is_empty() { found.push(:no_groups(name)) }
  if request.groupings.count(one => one.dimension == name) > 1 { found.push(:grouped_twice(name)) }
  if request.selection.any(one => one.dimension == name) { found.push(:grouped_and_chosen(name)) }
  for group in grouping.groups {
    if group.categories.is_empty() { found.push(:empty_group(name, group.label)) }
    if group.label.size > 1000 { found.push(:label_too_long(name)) }
    if group.label.contains("\n") { found.push(:line_break_in_label(name, group.label)) }
    if grouping.groups.count(other => other.label == group.label) > 1 {
      found.push(:repeated_group(name, group.label))
    }

    for label in group.categories {
      if known is some(dimension) and not dimension.categories.has(label) {
        found.push(:unknown_category(name, label))
      }

      if group.categories.count(other => other == label) > 1 {
        found.push(:category_twice_in_group(name, group.label, label))
      }
    }
  }

  found
}

// Returns the headings and the cells that `extract` has to write, for a request that is sound.
pub fn plain_extract(plain: PlainTable, request: Request) -> (Headings, Map<Labels, Facts>) {
  var dimensions = copy plain.headings.dimensions
  for choice in request.selection {
    at = dimensions.find_where(one => one.name == choice.dimension) else panic("no such dimension")
    dimensions[at].categories = choice.categories
  }

  for grouping in request.groupings {
    at = dimensions.find_where(one => one.name == grouping.dimension)
      else panic("no such dimension")
    dimensions[at].categories = grouping.groups.map(group => group.label)
  }

  if request.layout is some(layout) {
    dimensions = (layout.rows + layout.columns).map(name => {
      dimension = dimensions.first_where(one => one.name == name) else panic("no such dimension")
      Dimension { ..dimension, side: if layout.rows.has(name) { :row } else { :column } }
    })
  }

  headings = Headings { title: plain.headings.title, dimensions }
  stored = facts_of(plain)
  cells = Map.of(all_cells(headings), labels => {
    parts = parts_of(labels, request).map(part => stored.get(part) else panic("no such cell"))
    notes = Set.of(parts.flat_map(part => part.notes)).keys().sorted()
    (labels, Facts { word: combined(parts.map(part => part.word)), notes })
  })

  without_empty(headings, cells, request.leave_out_empty)
}

fn without_empty(
  take headings: Headings,
  take cells: Map<Labels, Facts>,
  names: [Text],
) -> (Headings, Map<Labels, Facts>) {
  filled = cells.keys().filter(labels => not is_nothing(cells[labels].word))
  if filled.is_empty() { return (headings, cells) }
  var remaining = headings
  for edit dimension in remaining.dimensions {
    name = dimension.name
    if names.has(name) {
      dimension.categories.retain(category => filled.any(labels => labels.has((name, category))))
    }
  }

  (remaining, Map.of(all_cells(remaining), labels => (labels, cells[labels])))
}

// A confidential word is something, as NOTES.md has it.
fn is_nothing(word: Str) -> Bool {
  if word.has('c') { return false }
  figure = word.trim_end_chars(ascii_set("befpru"))
  figure == ".." or Integer.parse_decimal(figure.replace(".", ""))?.sign() == 0
}

// Returns the labels of each stored cell under a new one.
fn parts_of(cell: Labels, request: Request) -> List<Labels> {
  var parts: List<Labels> = [[]]
  for (name, label) in cell {
    var under: List<Text> = [label]
    if request.groupings.first_where(one => one.dimension == name) is some(grouping) {
      under = grouping.groups.filter(one => one.label == label).flat_map(one => one.categories)
    }

    parts = parts.flat_map(start => under.map(category => start + [(name, category)]))
  }

  parts
}

fn combined(words: [Text]) -> Text {
  if words.size == 1 { return without_secret(words[0]) }
  letters = words.join("").char_list().filter(char => char is 'a'..='z')
  marks = Set.of(letters.map(letter => "{letter}")).keys().sorted().join("")
  if marks.contains("c") { return marks }
  if words.any(word => word.starts_with("..")) { return ".." + marks }
  exact_sum(words.map(word => "{word.trim_end_chars(ascii_set("befpru"))}")) + marks
}

// Pads every figure to the same number of decimals, and adds them as whole numbers.
pub fn exact_sum(figures: [Text]) -> Text {
  decimals = figures.map(figure => (figure.cut('.').1 else "").size).max() else 0
  var total = Integer.from_int(0)
  for figure in figures {
    (whole, fraction) = figure.cut('.')
    digits = whole + (fraction else "").pad_end(decimals, '0')
    total = total.add(Integer.parse_decimal(digits) else panic("not a number"))
  }

  digits = total.abs().decimal().pad_start(decimals + 1, '0')
  point = digits.size - decimals
  sign = if total.sign() < 0 { "-" } else { "" }
  sign + digits[..point] + (if decimals > 0 { "." } else { "" }) + digits[point..]
}

fn without_secret(word: Str) -> Text {
  if word.has('c') { word.trim_start_chars(ascii_set("+-.0123456789")) } else { word }
}

// Returns none unless the text is a sound table.
pub fn read_plain(text: Str) -> PlainTable? {
  lines = text.trim_prefix("\u{feff}").split('\n').filter(line => not words_in(line).is_empty())
  start = try lines.find_where(line => words_in(line)[0] is "dense" | "sparse")
  var title: Text? = none, dimensions = List<Dimension>(), places = List<(Text, Labels)>()
  var previous = "", note = ""
  for at, line in lines[..start] {
    (keyword, labels) = try read_heading(line)
    match (previous, keyword) {
      ("", "table") => title = labels[0]
      ("table" | "row", "row") | ("table" | "row" | "column", "column") => {
        side: Side = if keyword == "row" { :row } else { :column }
        dimensions.push(Dimension { name: labels[0], side, categories: labels[1..] })
      }
      (_, "note") if at > 0 => {
        note = labels[0]
        if words_in(lines[at + 1])[0] != "on" { places.push((note, [])) }
      }
      ("note" | "on", "on") => {
        places.push((note, labels.chunks(2).map(pair => (pair[0], pair[1])).sorted()))
      }
      else => return none
    }

    previous = keyword
  }

  if has_repeats(dimensions.map(dimension => dimension.name)) { return none }
  if dimensions.any(dimension => has_repeats(dimension.categories)) { return none }
  headings = Headings { title: try title, dimensions }
  cells = all_cells(headings)
  for (_, place) in places {
    if has_repeats(place.map(label => label.0)) { return none }
    if not cells.any(cell => is_within(cell, place)) { return none }
  }

  words = try read_words(lines[start..].flat_map(words_in), cells.size)
  PlainTable { headings, places, words }
}

fn has_repeats(labels: [Text]) -> Bool { Set.of(labels).size < labels.size }

// Returns a line's keyword and its labels, if it has the signs that go with that keyword. Every
// other piece between quotes is inside a label, and two with nothing between them are one label.
fn read_heading(line: Str) -> (Text, List<Text>)? {
  pieces = line.split('"').list()
  if pieces.size % 2 == 0 { return none }
  var labels = List<Text>(), outline: Text = pieces[0]
  for at in 1..pieces.size by 2 {
    if at > 1 and pieces[at - 1] == "" {
      labels[labels.size - 1].add(`"` + pieces[at])
    } else {
      labels.push(pieces[at])
      outline.add(`"`)
    }

    outline.add(pieces[at + 1])
  }

  words = words_in(outline)
  signs = match words[0] {
    "table" | "note" => `"`
    "row" | "column" => `":` + `"`.repeat(max(labels.size - 1, 1))
    else => `"="`.repeat(max(labels.size / 2, 1))
  }

  if words[1..].join("") == signs { (words[0], labels) } else { none }
}

fn read_words(words: [Text], count: Size) -> List<Text>? {
  if words.last() != "end" { return none }
  listed = words[1..words.size - 1]
  if words[0] == "dense" {
    return if listed.size == count and listed.all(is_cell) { listed } else { none }
  }

  fill = try listed.first()
  if not is_cell(fill) { return none }
  var cells = List.filled(count, fill), last = -1
  for entry in listed[1..] {
    [digits, word] = entry.split('=').list() else return none
    position = try digits.to_int()
    if position <= last or position >= count or not is_cell(word) { return none }
    cells[position] = word
    last = position
  }

  cells
}

// A word's shape has `9` for a run of digits and `m` for a run of marks.
fn is_cell(word: Text) -> Bool {
  kinds = word.bytes.map(byte => match byte {
    '0'..='9' => "9"
    'b' | 'c' | 'e' | 'f' | 'p' | 'r' | 'u' => "m"
    '+' | '-' => "-"
    '.' => "."
    else => "?"
  })

  runs = kinds.chunks_by(kind => kind)
  shape = runs.map(run => if run[0] is "9" | "m" { "{run[0]}" } else { run.join("") }).join("")
  if shape == "m" { return word.has('c') }
  shape.trim_suffix("m") is "9" | "-9" | "9.9" | "-9.9" | ".."
}

fn words_in(line: Str) -> List<Text> {
  line.replace("\t", " ").replace("\r", " ").split(' ').filter(word => word != "").map(w => "{w}")
}
