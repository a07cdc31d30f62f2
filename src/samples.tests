// Small tables and groups for the tests of grouping. Dimensions and categories are named by number.

import ./groups { GroupedAxis, plan_groups }
import ./plan { make_plan }
import ./reader { read_table }
import ./request { Group, Grouping, Request }

// Returns the text of a table whose headings are followed by `rest`.
pub fn numbered(sizes: [Int], rest: Str) -> Text {
  var text = "table \"T\"\n"
  for at, size in sizes {
    text.add("row \"{at}\":" + List.filled_by(size, category => " \"{category}\"").join("") + "\n")
  }

  text + rest + "\nend\n"
}

// Each dimension's groups are spelled as in `0,1 2-5`, and one that has none isn't grouped.
pub fn grouping(dimensions: [Str]) -> Request {
  var groupings = List<Grouping>()
  for at, spelled in dimensions {
    words = spelled.words().list()
    groups = List.filled_by(words.size, index => Group {
      label: "{index}",
      categories: words[index].split(',').list().flat_map(categories_in),
    })

    if not groups.is_empty() { groupings.push(Grouping { dimension: "{at}", groups }) }
  }

  Request { groupings }
}

fn categories_in(range: Str) -> List<Text> {
  (from, to) = range.cut('-')
  first = from.to_int() else panic("not a number")
  last = (to else from).to_int() else panic("not a number")

  // `stet test --thorough` tries these helpers on altered text, where a huge range would fill
  // memory.
  if last >= 1000 { panic("no sample has more than 1,000 categories") }
  List.filled_by(last - first + 1, offset => "{first + offset}")
}

pub fn axes_for(text: Str, dimensions: [Str]) -> List<GroupedAxis> {
  headings = read_table(text).headings
  request = grouping(dimensions)
  plan_groups(headings, make_plan(headings, request), request)
}
