import ./groups { grouped_sizes }
import ./samples { axes_for, numbered }

// Returns the new fill, and the positions that may hold something else.
fn planned(fill: Str, rows: Str, columns: Str) -> Text {
  axes = axes_for(numbered([4, 4], "sparse 0"), [rows, columns])
  unlisted = Unlisted(Cell.parse(fill) else panic("not a cell"), axes)
  positions = unlisted.exception_positions(grouped_sizes(axes))
  expect positions.size == unlisted.exception_count()
  "{unlisted.fill} {positions.sorted()}"
}

test planned {
  "0", "0 1-3", "0 1,2"         => "0 []"
  "..", "0 1-3", "0 1,2"        => ".. []"
  "7c", "0 1-3", "0 1,2"        => "c []"
  "+1.5", "0,1 2,3", "0-2 1-3"  => "9.0 []"
  "+1.5", "0 1", "3"            => "+1.5 []"
  "1", "0,1 2,3 0-3", "0 1 2,3" => "2 [2, 5, 6, 7, 8]"
  "-0", "0,1 0-2", "0 1,2"      => "0 []"
  "..pb", "0 1,2 1-3", "0 1,2"  => "..bp [0]"
  "pc", "0 1 2 0-3", "0 1"      => "pc [6, 7]"
}
