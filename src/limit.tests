import random { Rng }
import ./axes { plan_axes }
import ./groups { plan_groups }
import ./reader { read_table }
import ./request { Group, Grouping, Request }
import ./samples { axes_for, numbered }

// Returns the lowest limit that lets a request through.
fn repeated_bytes(source: Table, axes: [GroupedAxis]) -> Int {
  cell_count = grid.cell_count(grouped_sizes(axes))
  var low = 0, high = most_repeated_bytes
  while low < high {
    middle = (low + high) / 2
    if repeats_over(middle, source, axes, cell_count) { low = middle + 1 } else { high = middle }
  }

  low
}

fn measured(rest: Str, rows: Str, columns: Str) -> Int {
  text = numbered([3, 3], rest)
  repeated_bytes(read_table(text), axes_for(text, [rows, columns]))
}

const long = "9".repeat(400)

test "without overlaps, nothing is repeated from a dense table or one filled with 0 or .." {
  values = each("dense 1 2 3 4 {long} 6 7 8 9", "sparse 0 4={long}", "sparse .. 0=1 4={long}")
  expect measured("note \"N\"\non \"0\"=\"1\" \"1\"=\"1\"\n{values}", "0 1,2", "2 0,1") == 0
}

test "a listed cell is repeated for each new cell after its first" {
  expect measured("sparse 0 0=5", "0 0,1 2", "0 0,1 0-2") == 5 * 50
  expect measured("sparse 0 0={long}", "0 0,1 2", "0 0,1 0-2") == 5 * 400
  expect measured("sparse 0 0=5", "1 1,2", "0 0,1 0-2") == 0
}

test "no more repeats count than the new table has cells, and the longest come first" {
  expect measured("dense 1 2 3 4 {long} 6 7 8 9", "0-2 0-2", "0-2 0-2") == 3 * 400 + 50
}

test "a sum is measured with the longest whole number and the most decimals of its parts" {
  expect measured("sparse 0 0={long} 1=0.{long}", "0-2 0-2", "0-2 0-2") == 3 * 801 + 1
  expect measured("sparse {long} 1=0.{long}", "0-2 0-2", "0-2 0-2") == 3 * 801
}

test "a fill is repeated where groups differ in size, and a long one in every sum" {
  expect measured("sparse 1", "0,1 1,2", "") == 0
  expect measured("sparse 1", "0 1 0-2", "") == 3 * 50
  expect measured("sparse {long} 0=1 1=2", "0-2", "") == 2 * 400
}

test "a secret isn't measured, and nor is whether it's listed" {
  values = each("sparse 0c", "sparse {long}c", "sparse 0c 0={long}c")
  expect measured(values, "0 0,1 2", "0 0,1 0-2") == 0
}

// What a line counts for in a table of two dimensions.
const one_label = 90 + "  on \"0\"=\"0\"\n".size
const two_labels = one_label + ` "1"="0"`.size

test "a footnote's line is repeated for each new line after its first" {
  on_first = "note \"N\"\non \"0\"=\"0\" \"1\"=\"0\"\n"
  expect measured(on_first + "sparse 0", "0 0,1 2", "0 0,1 0,2 1") == 5 * two_labels

  // A category that is in every group needs no label.
  expect measured(on_first + "sparse 0", "0 0,1 2", "0 0,1 0,2") == 2 * one_label - two_labels

  // Lines that are the same count once.
  expect measured("note \"N\"\n" + "on \"0\"=\"0\"\n".repeat(9) + "sparse 0", "0 0,1 2", "")
    == one_label
}

test "twenty million short repeats are the most that are let through" {
  text = numbered([2, 2], "sparse 0 0=5 3=7")

  // The 5 is repeated 19,999,999 times, and the 7 once or twice.
  repeats = each(1, 2)
  axes = axes_for(text, ["0 ".repeat(4000) + "1", "0 ".repeat(5000) + "1 ".repeat(1 + repeats)])
  expect is_too_large(read_table(text), axes) == (repeats == 2)
}

test "a table with more cells than the format can number is too large" {
  count = each(62, 63)
  text = numbered(List.filled(count, 1), "sparse 0")
  axes = axes_for(text, List<Str>.filled(count, "0 0"))
  expect is_too_large(read_table(text), axes) == (count == 63)
}

fn in_quotes(label: Str) -> Text { `"` + label.replace(`"`, `""`) + `"` }

fn drawn_label(index: Int, edit rng: Rng) -> Text {
  "{index}" + ["", `"`, "é"][rng.below(3)].repeat(rng.below(300))
}

// Spells out the lines that one with these stored labels goes into.
fn new_lines(named: [Text?], groupings: [Grouping]) -> List<Text> {
  var lines: List<Text> = ["  on"]
  for at, grouping in groupings {
    label = named[at] else continue
    groups = grouping.groups.filter(group => group.categories.has(label))
    if groups == grouping.groups { continue }
    lines = lines.flat_map(line => groups.map(group => "{line} \"{at}\"={in_quotes(group.label)}"))
  }

  lines.map(line => line + "\n")
}

test "a footnote counts for just what it gains, whatever the other labels and lines" (seed: u64) {
  var rng = random.new(seed), text = "table \"T\"\n"
  stored = List.filled_by(3, _ => List.filled_by(3, index => drawn_label(index, edit rng)))
  for at, labels in stored {
    text.add("row \"{at}\": {labels.map(in_quotes).join(" ")}\n")
  }

  wide = rng.below(12)  // At times, one dimension has several batches of groups.
  groupings = List.filled_by(3, at => Grouping {
    dimension: "{at}",
    groups: List.filled_by(1 + rng.below(if at == wide { 150 } else { 5 }), index => Group {
      label: drawn_label(index, edit rng),
      categories: Set.of([stored[at][rng.below(3)], stored[at][rng.below(3)]]).keys(),
    }),
  })

  var expected = 0
  for note in 0..2 {
    text.add("note \"{note}\"\n")
    var repeated = Map<List<Text>, Text>()  // The first stored line that goes into these new ones.
    for _ in 0..rng.below(20) {
      named = stored.map(labels => labels.get(rng.below(4)).map(label => "{label}"))
      var line = "  on"
      for at, one in named {
        if one is some(label) { line.add(" \"{at}\"={in_quotes(label)}") }
      }

      if line == "  on" { continue }
      line.push('\n')
      text.add(line)
      lines = new_lines(named, groupings)
      if lines.size > 1 { _ = repeated.get_or_insert(lines, line) }
    }

    made = Set.of(repeated.keys().flat_map(lines => lines)).keys()
    expected += max(made.join("").size - repeated.values().join("").size, 0)
    expected += max(made.size - repeated.size, 0) * (50 + 3 * 20)
  }

  text.add("sparse 0 end")
  source = read_table(text)
  request = Request { groupings }
  axes = plan_groups(source.headings, plan_axes(source.headings, request), request)
  expect repeated_bytes(source, axes) == expected
}
