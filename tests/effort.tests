// Footnotes with many places, on tables that are far too large to go through cell by cell. A call
// that works too hard runs into the limit on a test, so don't raise that with `set_time_limit`.

import random { Rng }
import /cube { extract }
import /src/request { Request }
import /src/samples { numbered }

// Pairs of a dimension's index and a category's.
type Place = List<(Int, Int)>

// Returns a table of zeros, with one footnote. With no places, it's on the whole table.
fn footnoted(sizes: [Int], places: [Place]) -> Text {
  var text = "note \"N\"\n"
  for place in places {
    text.add("  on" + place.map(((at, category)) => " \"{at}\"=\"{category}\"").join("") + "\n")
  }

  numbered(sizes, text + "sparse 0")
}

test "a footnote is lifted to the table without a search of the dimensions that don't matter" {
  (pairs, size) = each((2, 100), (19, 2))
  sizes = List.filled(2 * pairs, size) + [2, 2]
  var places = List<Place>()
  for at in 0..2 * pairs by 2 {
    for category in 0..size { places.push([(at, category), (at + 1, category)]) }
  }

  // These four cover the table by themselves.
  for first in 0..2 {
    for second in 0..2 { places.push([(2 * pairs, first), (2 * pairs + 1, second)]) }
  }

  expect extract(footnoted(sizes, places), Request {}) == footnoted(sizes, [])
}

test "a footnote isn't slowed by the number of shapes that its places have" {
  // Each place names seven of the 18 dimensions, and no two name the same seven.
  sizes = List.filled(18, 3)
  var places = List<Place>()
  for shape in 0..1 << 18 {
    named = List.filled_by(18, at => at).filter(at => ((shape >> at) & 1) == 1)
    if named.size == 7 { places.push(named.map(at => (at, 0))) }
  }

  text = footnoted(sizes, places)
  expect extract(text, Request {}) == text
}

// Returns `count` places, each with from `fewest` to `most` labels.
fn random_places(sizes: [Int], count: Size, fewest: Int, most: Int, edit rng: Rng) -> List<Place> {
  List.filled_by(count, _ => {
    var labels = random_cell(sizes, edit rng)
    rng.shuffle(edit labels)
    labels[..min(fewest + rng.below(most - fewest + 1), labels.size)].sorted()
  })
}

fn random_cell(sizes: [Int], edit rng: Rng) -> Place {
  List.filled_by(sizes.size, at => (at, rng.below(sizes[at])))
}

fn places_in(text: Str) -> List<Place> {
  places = text.lines().filter(line => line.starts_with("  on")).map(line => {
    numbers = line.split('"').filter_map(piece => piece.to_int())
    numbers.chunks(2).map(pair => (pair[0], pair[1]))
  })

  if places.is_empty() { [[]] } else { places }
}

fn covers(places: [Place], cell: Place) -> Bool {
  places.any(place => place.all(label => cell[label.0] == label))
}

// The table is written in time, and a sample of its cells have the footnote if they had it before.
fn expect_written(sizes: [Int], places: [Place], edit rng: Rng) {
  written = places_in(extract(footnoted(sizes, places), Request {}))
  for _ in 0..20 {
    cell = random_cell(sizes, edit rng)
    expect covers(written, cell) == covers(places, cell)
  }
}

test "a footnote with places scattered over up to ten dimensions is written in time" (seed: u64) {
  var rng = random.new(seed)
  usual_sizes = [2, 2, 3, 5, 8, 12, 20, 50, 100, 300]
  var sizes = List<Int>(), cell_count = 1
  for _ in 0..4 + rng.below(7) {
    size = usual_sizes[rng.below(usual_sizes.size)]
    cell_count = cell_count.checked_mul(size) else break  // A larger table is refused.
    sizes.push(size)
  }

  fewest = 1 + rng.below(4)
  places = random_places(sizes, 1 + rng.below(1000), fewest, fewest + 3, edit rng)
  expect_written(sizes, places, edit rng)
}

test "so is one with thousands of places, on a table with up to twenty dimensions" {
  var rng = random.new(u64(each(0..8)))  // Each takes a second or more.
  sizes = List.filled_by(14 + rng.below(7), _ => 5 + rng.below(4))
  places = random_places(sizes, 1 + rng.below(12_000), 7, 10, edit rng)
  expect_written(sizes, places, edit rng)
}
