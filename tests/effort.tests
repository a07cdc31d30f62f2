// Footnotes with many places, on tables that are far too large to go through cell by cell. A call
// that works too hard runs into the limit on a test, so don't raise that with `set_time_limit`.

import /cube { extract }
import /src/request { Request }

// Pairs of a dimension's index and a category's.
type Place = List<(Int, Int)>

// Returns a table of zeros, with one footnote. With no places, it's on the whole table.
fn footnoted(sizes: [Int], places: [Place]) -> Text {
  var text = "table \"T\"\n"
  for at, size in sizes {
    text.add("row \"{at}\":" + List.filled_by(size, category => " \"{category}\"").join("") + "\n")
  }

  text.add("note \"N\"\n")
  for place in places {
    text.add("  on" + place.map(((at, category)) => " \"{at}\"=\"{category}\"").join("") + "\n")
  }

  text + "sparse 0\nend\n"
}

test "a footnote is lifted to the table without a search of the dimensions that don't matter" {
  (pairs, size) = each((2, 100), (19, 2))
  sizes = List.filled(2 * pairs, size) + [2, 2]
  var places = List<Place>()
  for at in 0..2 * pairs by 2 {
    for category in 0..size { places.push([(at, category), (at + 1, category)]) }
  }

  // These four cover the table by themselves.
  for first in 0..2 {
    for second in 0..2 { places.push([(2 * pairs, first), (2 * pairs + 1, second)]) }
  }

  expect extract(footnoted(sizes, places), Request {}) == footnoted(sizes, [])
}
