// Draws random tables and requests, and spells a table in any of the ways that the format allows.

import random { Rng }
import /src/headings { Dimension, Headings }
import /src/request { Choice, Group, Grouping, Layout, Request }
import ./plain { Labels, PlainTable, all_cells }

// Titles, names, categories and footnotes all come from here, so they are often the same as one
// another, or as the format's own words and signs.
const awkward_labels: List<Text> = [
  "a",
  "A",
  "a ",
  " a",
  "",
  " ",
  "\t",
  "a\rb",
  "Åland",
  "\u{feff}",
  `"`,
  `""`,
  `a"b`,
  `"a"`,
  `" "`,
  `": "`,
  `"="`,
  ":",
  "=",
  "\\",
  "on",
  "note",
  "dense",
  "sparse 0",
  "end",
  "..",
  "1c",
  "0=1",
]

// The digits of every secret but a zero. Nothing else that is drawn has these.
pub const secret = "777777"

const samples: List<Text> = [
  "0",
  "0.00",
  "-0",
  "+5",
  "..",
  "..b",
  "12.50p",
  "1ube",
  "c",
  "0c",
  "..c",
  "{secret}c",
  "-{secret}.5pc",
  "{secret}rcbr",
]

fn one_of(choices: [Text], edit rng: Rng) -> Text { choices[rng.below(choices.size)] }

// Returns `count` of `choices`, in any order.
fn some_of(choices: [Text], count: Int, edit rng: Rng) -> List<Text> {
  var shuffled = copy choices
  rng.shuffle(edit shuffled)
  shuffled[..count]
}

// A table has up to five dimensions, or none.
pub fn random_table(edit rng: Rng) -> PlainTable {
  names = some_of(awkward_labels, rng.below(6), edit rng)
  row_count = rng.below(names.size + 1)
  dimensions = List.filled_by(names.size, at => Dimension {
    name: names[at],
    side: if at < row_count { :row } else { :column },
    categories: some_of(awkward_labels, 1 + rng.below(if at < 3 { 4 } else { 2 }), edit rng),
  })

  headings = Headings { title: one_of(awkward_labels, edit rng), dimensions }
  notes = some_of(awkward_labels, 3, edit rng)
  places = List.filled_by(rng.below(12), _ => {
    (one_of(notes, edit rng), random_place(dimensions, edit rng))
  })

  PlainTable { headings, places, words: random_words(all_cells(headings).size, edit rng) }
}

fn random_place(dimensions: [Dimension], edit rng: Rng) -> Labels {
  dimensions
    .filter(_ => rng.below(4) > 0)
    .map(dimension => (dimension.name, one_of(dimension.categories, edit rng)))
    .sorted()
}

// One word is common, so that the sparse form often wins, and some words occur only once.
fn random_words(count: Size, edit rng: Rng) -> List<Text> {
  common = one_of(samples, edit rng)
  rarity = 1 + rng.below(8)
  List.filled_by(count, position => {
    if rng.below(rarity) > 0 { return common }
    if rng.below(5) == 0 { "{position}.50p" } else { one_of(samples, edit rng) }
  })
}

// Returns a table whose cells are nearly all numbers, so that most of its totals have a figure.
pub fn random_figures(edit rng: Rng) -> PlainTable {
  var plain = random_table(edit rng)
  common = if rng.below(3) == 0 { one_of(samples, edit rng) } else { random_figure(edit rng) }
  rarity = 1 + rng.below(20)
  for edit word in plain.words {
    if rng.below(rarity) > 0 {
      word = common
    } else if rng.below(10) > 0 {
      word = random_figure(edit rng) + one_of(["", "", "", "p", "rb", "ufe", "pp"], edit rng)
    }
  }

  plain
}

// Returns a table with categories that are empty or nearly so, and with figures that cancel out.
pub fn random_hollow_table(edit rng: Rng) -> PlainTable {
  var plain = random_table(edit rng)
  hollow = plain.headings.dimensions
    .flat_map(dimension => dimension.categories.map(category => (dimension.name, category)))
    .filter(_ => rng.below(3) == 0)
  nothings =
    some_of(["0", "0", "+000", "-0.00", "0p", "0rb", "..", "..e"], 1 + rng.below(3), edit rng)
  somethings =
    some_of(["1", "-1", "-1.0e", "2", "0.001", "0c", "{secret}c"], 1 + rng.below(3), edit rng)
  plain.words = all_cells(plain.headings).map(cell => {
    is_hollow = cell.any(label => hollow.has(label)) != (rng.below(40) == 0)
    one_of(if is_hollow { nothings } else { somethings }, edit rng)
  })

  plain
}

// Runs of nines and zeros make long carries. No figure has a 7, so none looks like a secret.
pub fn random_figure(edit rng: Rng) -> Text {
  fraction = if rng.below(2) == 0 { "" } else { "." + random_digits(edit rng) }
  one_of(["", "", "-", "+"], edit rng) + random_digits(edit rng) + fraction
}

fn random_digits(edit rng: Rng) -> Text {
  pool = one_of(["0", "9", "01", "09", "012345689"], edit rng)
  size = 1 + rng.below(if rng.below(2) == 0 { 3 } else { 60 })
  List.filled_by(size, _ => "{Char(pool[rng.below(pool.size)])}").join("")
}

pub fn random_request(headings: Headings, edit rng: Rng) -> Request {
  var selection = headings.dimensions.filter(_ => rng.below(3) > 0).map(dimension => Choice {
    dimension: dimension.name,
    categories: some_of(dimension.categories, 1 + rng.below(dimension.categories.size), edit rng),
  })

  rng.shuffle(edit selection)
  if rng.below(4) == 0 { return Request { selection } }
  names = some_of(headings.dimensions.map(one => one.name), headings.dimensions.size, edit rng)
  row_count = rng.below(names.size + 1)
  Request { selection, layout: Layout { rows: names[..row_count], columns: names[row_count..] } }
}

// Returns a request with one slip in it, which may happen to leave it sound.
pub fn spoiled(take request: Request, edit rng: Rng) -> Request {
  var selection = request.selection, layout = request.layout
  match rng.below(6) {
    0 => selection.push(Choice {
      dimension: one_of(awkward_labels, edit rng),
      categories: some_of(awkward_labels, 1, edit rng),
    })
    1 => if rng.choice(selection) is some(choice) { selection.push(choice) }
    2 | 3 => if edit selection.last() is some(choice) { spoil(edit choice.categories, edit rng) }
    else => {
      var named = layout else Layout { rows: [], columns: [] }
      if rng.below(2) == 0 {
        spoil(edit named.rows, edit rng, named.columns)
      } else {
        spoil(edit named.columns, edit rng, named.rows)
      }

      layout = named
    }
  }

  Request { ..request, selection, layout }
}

// Returns a request that groups most of the dimensions, and may choose from the others.
pub fn random_grouping(headings: Headings, edit rng: Rng) -> Request {
  var request = random_request(headings, edit rng)
  for dimension in headings.dimensions.filter(_ => rng.below(3) > 0) {
    request.selection.retain(choice => choice.dimension != dimension.name)
    request.groupings.push(Grouping {
      dimension: dimension.name,
      groups: random_groups(dimension.categories, edit rng),
    })
  }

  rng.shuffle(edit request.groupings)
  request
}

// Returns a request that leaves out the empty categories of most dimensions, and may have groups.
pub fn random_leaving_out(headings: Headings, edit rng: Rng) -> Request {
  var request = if rng.below(2) == 0 {
    random_request(headings, edit rng)
  } else {
    random_grouping(headings, edit rng)
  }

  request.leave_out_empty = headings.dimensions.map(one => one.name).filter(_ => rng.below(4) > 0)
  rng.shuffle(edit request.leave_out_empty)
  request
}

// Half the time, no category is in two groups.
fn random_groups(categories: [Text], edit rng: Rng) -> List<Group> {
  may_overlap = rng.below(2) == 0
  var left = copy categories, groups = List<Group>()
  for label in some_of(awkward_labels, 1 + rng.below(min(categories.size + 1, 4)), edit rng) {
    if left.is_empty() { break }
    members = some_of(left, 1 + rng.below(left.size), edit rng)
    if not may_overlap { left.retain(category => not members.has(category)) }
    groups.push(Group { label, categories: members })
  }

  groups
}

// Returns a request with one slip in its groups, which may happen to leave it sound.
pub fn with_spoiled_groups(take request: Request, edit rng: Rng) -> Request {
  var changed = request
  edit grouping = changed.groupings.last() else return changed
  at = rng.below(grouping.groups.size)
  match rng.below(9) {
    0 => grouping.dimension = one_of(awkward_labels, edit rng)
    1 => grouping.groups.truncate(at)
    2 => grouping.groups[at].label = grouping.groups[0].label
    3 => grouping.groups[at].label.add(one_of(["\n", "\r", "\r\n"], edit rng))
    4 => changed.groupings.push(copy grouping)
    5 => changed.selection.push(Choice {
      dimension: grouping.dimension,
      categories: grouping.groups[at].categories,
    })
    6 => grouping.groups[at].label.add("x".repeat(998 + rng.below(3)))
    else => spoil(edit grouping.groups[at].categories, edit rng)
  }

  changed
}

// Drops a label, repeats one of these or of `others`, or adds one that may be unknown.
pub fn spoil(edit labels: List<Text>, edit rng: Rng, others: [Text] = []) {
  added = if rng.below(2) == 0 { rng.choice(labels + others) } else { rng.choice(awkward_labels) }
  if rng.below(3) > 0 and added is some(label) {
    labels.insert(rng.below(labels.size + 1), label)
  } else {
    _ = labels.pop()
  }
}

pub fn spelled(plain: PlainTable, edit rng: Rng) -> Text {
  var text = one_of(["", "\u{feff}"], edit rng) + one_of(["", " ", "\r\n"], edit rng)
  text.add(line("table", [quoted(plain.headings.title)], edit rng))
  for dimension in plain.headings.dimensions {
    named = quoted(dimension.name) + sign(":", edit rng) + quoted(dimension.categories[0])
    text.add(line(dimension.side.name, [named] + dimension.categories[1..].map(quoted), edit rng))
  }

  add_notes(edit text, plain.places, edit rng)
  for word in value_words(plain.words, edit rng) {
    text.add(word + one_of([" ", " ", "\t ", "\n", "\r\n", " \n\n "], edit rng))
  }

  text + one_of(["end", "end\n", "end \r\n\n"], edit rng)
}

// A footnote's next place may go under the same `note` line, or under a new one.
fn add_notes(edit text: Text, places: [(Text, Labels)], edit rng: Rng) {
  var open_note: Text? = none
  for (note, place) in places {
    if place.is_empty() or open_note != note or rng.below(3) == 0 {
      text.add(line("note", [quoted(note)], edit rng))
    }

    open_note = if place.is_empty() { none } else { note }
    var pairs = place.map(label => quoted(label.0) + sign("=", edit rng) + quoted(label.1))
    rng.shuffle(edit pairs)
    if not place.is_empty() { text.add(line("on", pairs, edit rng)) }
  }
}

// The sparse form may have any fill, and may list a cell that is the same as it.
fn value_words(words: [Text], edit rng: Rng) -> List<Text> {
  if rng.below(2) == 0 { return ["dense"] + words }
  fill = one_of(if rng.below(2) == 0 { words } else { samples }, edit rng)
  var listed: List<Text> = ["sparse", fill]
  for position, word in words {
    if word != fill or rng.below(8) == 0 { listed.push("{position}={word}") }
  }

  listed
}

fn line(keyword: Str, parts: [Text], edit rng: Rng) -> Text {
  spaced = parts.map(part => one_of([" ", " ", "\t", "  "], edit rng) + part)
  keyword + spaced.join("") + one_of(["\n", "\n", "\r\n", " \n\r\n", "\n\t "], edit rng)
}

fn sign(text: Str, edit rng: Rng) -> Text {
  one_of(["", " "], edit rng) + text + one_of(["", " "], edit rng)
}

fn quoted(label: Text) -> Text { `"` + label.split('"').list().join(`""`) + `"` }

// What damage may put in a text.
pub const strays: List<Text> = ["", " ", "\n", "\r", `"`, ":", "=", ".", "-", "0", "c", "x", "é"]

// Returns the text with a character or a stretch replaced, or with a line repeated or moved. What
// is done depends on where the lines and characters are, and not on what they are.
pub fn damaged(text: Str, edit rng: Rng) -> Text {
  if rng.below(4) == 0 {
    var lines = text.split('\n').list()
    at = rng.below(lines.size)
    moved = if rng.below(2) == 0 { lines[at] } else { lines.remove(at) }
    lines.insert(rng.below(lines.size + 1), moved)
    return lines.join("\n")
  }

  count = text.char_count()
  start = rng.below(count + 1)
  end = min(start + rng.below(if rng.below(4) == 0 { 40 } else { 2 }), count)
  text.first_chars(start) + one_of(strays, edit rng) + text[text.first_chars(end).size..]
}
