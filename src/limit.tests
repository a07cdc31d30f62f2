import ./reader { read_table }
import ./samples { axes_for, numbered }

fn measured(rest: Str, rows: Str, columns: Str) -> i128 {
  text = numbered([3, 3], rest)
  axes = axes_for(text, [rows, columns])
  repeated_bytes(read_table(text), axes, grid.cell_count(grouped_sizes(axes)))
}

const long = "9".repeat(400)

test "without overlaps, nothing is repeated from a dense table or one filled with 0 or .." {
  values = each("dense 1 2 3 4 {long} 6 7 8 9", "sparse 0 4={long}", "sparse .. 0=1 4={long}")
  expect measured("note \"N\"\non \"0\"=\"1\" \"1\"=\"1\"\n{values}", "0 1,2", "2 0,1") == 0
}

test "a listed cell is repeated for each new cell after its first" {
  expect measured("sparse 0 0=5", "0 0,1 2", "0 0,1 0-2") == 5 * 50
  expect measured("sparse 0 0={long}", "0 0,1 2", "0 0,1 0-2") == 5 * 400
  expect measured("sparse 0 0=5", "1 1,2", "0 0,1 0-2") == 0
}

test "no more repeats count than the new table has cells, and the longest come first" {
  expect measured("dense 1 2 3 4 {long} 6 7 8 9", "0-2 0-2", "0-2 0-2") == 3 * 400 + 50
}

test "a sum is measured with the longest whole number and the most decimals of its parts" {
  expect measured("sparse 0 0={long} 1=0.{long}", "0-2 0-2", "0-2 0-2") == 3 * 801 + 1
  expect measured("sparse {long} 1=0.{long}", "0-2 0-2", "0-2 0-2") == 3 * 801
}

test "a fill is repeated where groups differ in size, and a long one in every sum" {
  expect measured("sparse 1", "0,1 1,2", "") == 0
  expect measured("sparse 1", "0 1 0-2", "") == 3 * 50
  expect measured("sparse {long} 0=1 1=2", "0-2", "") == 2 * 400
}

test "a secret isn't measured, and nor is whether it's listed" {
  values = each("sparse 0c", "sparse {long}c", "sparse 0c 0={long}c")
  expect measured(values, "0 0,1 2", "0 0,1 0-2") == 0
}

// What a line counts for in a table of two dimensions.
const one_label = 90 + "  on \"0\"=\"0\"\n".size
const two_labels = one_label + ` "1"="0"`.size

test "a footnote's line is repeated for each new line after its first" {
  on_first = "note \"N\"\non \"0\"=\"0\" \"1\"=\"0\"\n"
  expect measured(on_first + "sparse 0", "0 0,1 2", "0 0,1 0,2 1") == 5 * two_labels

  // A category that is in every group needs no label.
  expect measured(on_first + "sparse 0", "0 0,1 2", "0 0,1 0,2") == one_label

  // There is only room for three lines that name just the rows.
  expect measured("note \"N\"\n" + "on \"0\"=\"0\"\n".repeat(9) + "sparse 0", "0 0,1 2", "")
    == 3 * one_label
}

test "twenty million short repeats are the most that are let through" {
  text = numbered([2, 2], "sparse 0 0=5 3=7")

  // The 5 is repeated 19,999,999 times, and the 7 once or twice.
  repeats = each(1, 2)
  axes = axes_for(text, ["0 ".repeat(4000) + "1", "0 ".repeat(5000) + "1 ".repeat(1 + repeats)])
  expect is_too_large(read_table(text), axes) == (repeats == 2)
}

test "a table with more cells than the format can number is too large" {
  count = each(62, 63)
  text = numbered(List.filled(count, 1), "sparse 0")
  axes = axes_for(text, List<Str>.filled(count, "0 0"))
  expect is_too_large(read_table(text), axes) == (count == 63)
}
