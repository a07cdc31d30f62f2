// The grouped cells that have no listed part. Each is the fill added to itself, so what it holds
// depends only on its number of parts. There may be far too many to visit, so one word becomes the
// new fill, and only the cells that may differ from it are found.

import ./cell { Cell }
import ./grid
import ./groups { GroupedAxis }
import ./indexes { indexes_below }
import ./tally { Tally }

// Some groups for each axis, which stand for every cell that has one of each.
type Region = List<List<Size>>

// No cell is in two `exceptions`, and each that is in none holds `fill`.
pub type Unlisted { pub readonly fill: Text, exceptions: List<Region> }

pub fn Unlisted.new(stored_fill: Cell, axes: [GroupedAxis]) -> Unlisted {
  // Any number but zero grows with the parts, and other fills are at most spelled anew.
  several = repeated(stored_fill, 2)
  is_steady = several == repeated(stored_fill, 3)
  if is_steady and several == stored_fill.text { return Unlisted { fill: several, exceptions: [] } }

  usual_sizes = axes.map(commonest_size)
  usual = Unlisted {
    fill: repeated(stored_fill, grid.cell_count(usual_sizes)),
    exceptions: outside(axes, usual_sizes),
  }

  if not is_steady { return usual }
  alone = axes.map(axis => groups_where(axis, size => size == 1))
  respelled = Unlisted { fill: several, exceptions: [alone] }
  if respelled.exception_count() < usual.exception_count() { respelled } else { usual }
}

fn repeated(cell: Cell, times: Int) -> Text {
  var tally = Tally.empty()
  tally.add(Tally.of(cell), times)
  tally.word()
}

fn commonest_size(axis: GroupedAxis) -> Size {
  var counts = Map<Size, Int>()
  for categories in axis.members { counts.increment(categories.size) }
  counts.entry_list().max_by(entry => entry.value)?.key else panic("an axis has no groups")
}

// Returns the cells that have a group of another size, divided by the first axis where they do.
fn outside(axes: [GroupedAxis], usual_sizes: [Size]) -> List<Region> {
  var regions = List<Region>(), rest = axes.map(axis => groups_where(axis, _ => true))
  for at, axis in axes {
    rest[at] = groups_where(axis, size => size != usual_sizes[at])
    if not rest[at].is_empty() { regions.push(rest) }
    rest[at] = groups_where(axis, size => size == usual_sizes[at])
  }

  regions
}

fn groups_where(axis: GroupedAxis, has_size: fn(Size) -> Bool) -> List<Size> {
  indexes_below(axis.members.size).filter(group => has_size(axis.members[group].size))
}

pub fn Unlisted.exception_count(self) -> Int { @exceptions.sum(cells_in) }

fn cells_in(region: Region) -> Int { grid.cell_count(region.map(groups => Size(groups.size))) }

// `sizes` has each axis's number of groups.
pub fn Unlisted.exception_positions(self, sizes: [Size]) -> List<Int> {
  @exceptions.filter(region => cells_in(region) > 0).flat_map(region => {
    var positions: List<Int> = [0]
    for at, groups in region {
      positions = positions.flat_map(start => groups.map(group => start * sizes[at] + group))
    }

    positions
  })
}
