// Compares `extract` with a plain model, in which a table is a map from labels to facts. The model
// has its own writer and reader, and calls nothing of the library's.

import random
import /cube { extract }
import /src/request { Choice, Layout, Request }

// `stored` is how a cell is in the office's file, and `published` is how it has to come out.
table Sample    | stored: Str | published: Str {
  zero          | "0"         | "0"
  exact_zero    | "0.00"      | "0.00"
  missing       | ".."        | ".."
  secret        | "777c"      | "c"
  secret_zero   | "0c"        | "c"
  marked_secret | "-777.5pc"  | "pc"
  provisional   | "12.50p"    | "12.50p"
}

const names: List<Text> = ["A", "B", "C"]

// A cell's labels, such as `A=A1`, in the order of their dimensions' names.
type Labels = List<Text>
data Facts { cell: Text, notes: List<Text> }

// Returns every combination of the dimensions' labels, with the last changing fastest.
fn combinations(dimensions: [List<Text>]) -> List<Labels> {
  var all: List<Labels> = [[]]
  for labels in dimensions {
    all = all.flat_map(start => labels.map(label => start + [label]))
  }

  all.map(labels => labels.sorted())
}

data Published { headings: List<Text>, cells: Map<Labels, Facts> }

// Reads what the library wrote. No label or footnote here has a space or a quote in it.
fn read_published(text: Str) -> Published {
  plain = text.replace(`"`, "").replace(":", "")
  var headings = List<Text>(), dimensions = List<List<Text>>(), fill: Text? = none
  var places = List<(Text, Labels)>(), words = List<Text>()
  lines = plain.lines()
  for at, line in lines {
    parts: List<Text> = line.words().map(word => "{word}")
    match parts[0] {
      "table" | "dense" | "end" => {}
      "row" | "column" => {
        headings.push(line)
        dimensions.push(parts[2..].map(label => "{parts[1]}={label}"))
      }
      "note" => if not lines[at + 1].starts_with("  on") { places.push((parts[1], [])) }
      "on" => {
        heading = lines[..at].last_where(above => above.starts_with("note ")) else panic("no note")
        places.push((heading.trim_prefix("note "), copy parts[1..]))
      }
      "sparse" => fill = parts[1]
      else => words.extend(parts)
    }
  }

  all = combinations(dimensions)
  var cells = Map<Labels, Facts>()
  if fill is none { expect words.size == all.size }
  for position, labels in all {
    cell: Text = match fill {
      some(word) => words.filter_map(entry => entry.strip_prefix("{position}=")).first() else word
      none => words[position]
    }

    cells[labels] = Facts { cell, notes: notes_on(labels, places) }
  }

  Published { headings, cells }
}

fn notes_on(labels: Labels, places: [(Text, Labels)]) -> List<Text> {
  covering = places.filter(place => place.1.all(label => labels.has(label)))
  Set.of(covering.map(place => place.0)).keys().sorted()
}

fn heading(side: Str, name: Str, categories: [Text]) -> Text {
  "{side} \"{name}\": \"{categories.join(`" "`)}\"\n"
}

// Adds random footnotes to `text`, and returns the places that they are on.
fn add_notes(edit text: Text, labels: [List<Text>], edit rng: random.Rng) -> List<(Text, Labels)> {
  var places = List<(Text, Labels)>()
  for _ in 0..rng.below(12) {
    note = "N{rng.below(3)}"
    place = labels.filter_map(choices => if rng.below(4) == 0 { none } else { rng.choice(choices) })
    text.add("note \"{note}\"\n")
    if not place.is_empty() { text.add("on \"{place.join(`" "`).replace("=", `"="`)}\"\n") }
    places.push((note, place))
  }

  places
}

// Adds random values to `text`, and returns how each has to be published. One kind of cell is
// common, so that the sparse form often wins.
fn add_values(edit text: Text, count: Size, edit rng: random.Rng) -> List<Text> {
  common = random_sample(edit rng)
  fill = random_sample(edit rng)
  is_sparse = rng.below(2) == 0
  rarity = 1 + rng.below(8)
  text.add(if is_sparse { "sparse {fill.stored}\n" } else { "dense\n" })
  var published = List<Text>()
  for position in 0..count {
    sample = if rng.below(rarity) == 0 { random_sample(edit rng) } else { common }
    is_one_off = sample is :provisional and sample != common and sample != fill
    digits = if is_one_off { "{position}" } else { "" }
    if not is_sparse { text.add("{digits}{sample.stored} ") }
    if is_sparse and sample != fill { text.add("{position}={digits}{sample.stored}\n") }
    published.push(digits + sample.published)
  }

  text.add("end")
  published
}

fn random_sample(edit rng: random.Rng) -> Sample { Sample.all[rng.below(Sample.all.size)] }

// Returns a table's text, and what it says.
fn random_table(categories: [List<Text>], edit rng: random.Rng) -> (Text, Map<Labels, Facts>) {
  var text = "table \"T\"\n"
  for at, name in names {
    text.add(heading(if at == 2 { "column" } else { "row" }, name, categories[at]))
  }

  labels = List.filled_by(3, at => categories[at].map(category => "{names[at]}={category}"))
  all = combinations(labels)
  places = add_notes(edit text, labels, edit rng)
  cells = add_values(edit text, all.size, edit rng)
  var model = Map<Labels, Facts>()
  for position, cell_labels in all {
    model[cell_labels] = Facts { cell: cells[position], notes: notes_on(cell_labels, places) }
  }

  (text, model)
}

test "every selected cell keeps its value, marks, labels and footnotes" (seed: u64) {
  var rng = random.new(seed)
  var kept = names.map(name => List.filled_by(1 + rng.below(4), i => "{name}{i}"))
  (text, whole) = random_table(kept, edit rng)

  var selection = List<Choice>(), model = copy whole
  for at, name in names {
    if rng.below(3) == 0 { continue }
    rng.shuffle(edit kept[at])
    kept[at].truncate(1 + rng.below(kept[at].size))
    selection.push(Choice { dimension: name, categories: kept[at] })
    model.retain((labels, _) => kept[at].any(category => labels.has("{name}={category}")))
  }

  var order: List<Int> = [0, 1, 2]
  rng.shuffle(edit order)
  row_count = rng.below(4)
  ordered = order.map(at => names[at])
  layout = Layout { rows: ordered[..row_count], columns: ordered[row_count..] }
  request = Request { selection, layout }

  written = extract(text, request)
  published = read_published(written)
  expect published.cells == model
  expect published.headings == List.filled_by(3, i => {
    "{if i < row_count { "row" } else { "column" }} {ordered[i]} {kept[order[i]].join(" ")}"
  })

  // Other secrets give the same text, and the library reads its own text back unchanged.
  expect extract(text.replace("777", "123456789"), request) == written
  expect extract(written, Request {}) == written
}
