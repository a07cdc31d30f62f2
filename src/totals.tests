import ./reader { read_table }
import ./samples { axes_for, numbered }

// Returns the positions of the empty totals, when four stored cells are put in these groups.
fn empty_totals(values: Str, groups: Str) -> List<Int> {
  text = numbered([4], values)
  axes = axes_for(text, [groups])
  found = find_empty_totals(read_table(text), axes)
  List
    .filled_by(axes[0].members.size, position => position)
    .filter(position => found.exceptions.has(position) != found.is_fill_empty)
}

test empty_totals {
  "dense 1.5 -1.50 7 ..", "0,1 0-2 2,3 2" => [0, 2]
  "dense 0c 0 .. 0", "0,1 0,2 1-3"        => [2]
  "sparse -0 0=5", "0,1 1,2 1-3 3"        => [1, 2, 3]
  "sparse 1 0=-2", "0,1 0-2 0-3 1,2"      => [1]
  "sparse .. 0=5", "0 0,1 2,3"            => [1, 2]
  "sparse 0c 0=0 1=..", "0,1 0-2 3"       => [0]
}
