// Builds the tables and requests that tests share.

import ./axes { plan_axes }
import ./groups { GroupedAxis, plan_groups }
import ./headings { Side }
import ./reader { read_table }
import ./request { Choice, Group, Grouping, Request }

// Returns a title and dimensions, in which each dimension and category is named by its index.
pub fn numbered_headings(sizes: [Int], side: Side = :row) -> Text {
  var text = "table \"T\"\n"
  for at, size in sizes {
    labels = List.filled_by(size, category => " \"{category}\"").join("")
    text.add("{side.name} \"{at}\":{labels}\n")
  }

  text
}

// Returns the text of a table whose numbered headings are followed by `rest`.
pub fn numbered(sizes: [Int], rest: Str) -> Text { numbered_headings(sizes) + rest + "\nend\n" }

pub fn trillion_cells(rest: Str) -> Text { numbered(List.filled(4, 1000), rest) }

pub fn choice(dimension: Str, categories: [Text]) -> Choice { Choice { dimension, categories } }

pub fn choosing(dimension: Str, categories: [Text]) -> Request {
  Request { selection: [choice(dimension, categories)] }
}

pub fn group(label: Str, categories: [Text]) -> Group { Group { label, categories } }

pub fn grouping(dimension: Str, groups: [Group]) -> Request {
  Request { groupings: [Grouping { dimension, groups }] }
}

// Each dimension's groups are spelled as in `0,1 2-5`, and one that has none isn't grouped.
pub fn numbered_grouping(dimensions: [Str]) -> Request {
  var groupings = List<Grouping>()
  for at, spelled in dimensions {
    words = spelled.words().list()
    groups = List.filled_by(words.size, index => Group {
      label: "{index}",
      categories: words[index].split(',').list().flat_map(categories_in),
    })

    if not groups.is_empty() { groupings.push(Grouping { dimension: "{at}", groups }) }
  }

  Request { groupings }
}

fn categories_in(range: Str) -> List<Text> {
  (from, to) = range.cut('-')
  first = from.to_int() else panic("not a number")
  last = (to else from).to_int() else panic("not a number")

  // `stet test --thorough` tries these helpers on altered text, where a huge range would fill
  // memory.
  if last >= 1000 { panic("no sample has more than 1,000 categories") }
  List.filled_by(last - first + 1, offset => "{first + offset}")
}

pub fn axes_for(text: Str, dimensions: [Str]) -> List<GroupedAxis> {
  headings = read_table(text).headings
  request = numbered_grouping(dimensions)
  plan_groups(headings, plan_axes(headings, request), request)
}
