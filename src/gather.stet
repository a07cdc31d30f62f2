// Brings a table's listed cells together under the grouped cells that they are parts of.
//
// Sending each one to every cell that it's under would multiply the overlaps of all the dimensions.
// So they are added up by block, and the blocks are then added into groups a dimension at a time.

import ./cell { Cell }
import ./grid
import ./groups { GroupedAxis, grouped_sizes, overlap_order }
import ./tally { Tally }
import ./values { Values }

// An axis whose groups overlap, and how far apart their positions are in the new table.
type Overlap { at: Size, groups_of: [List<Size>], stride: Int }

// A listed cell. `position` is where it goes in the new table, if each overlap is left at its first
// group. The digits of `blocks` are its blocks in the overlaps, with the first one's lowest.
type Part { position: Int, blocks: Int, cell: Cell }

// Calls `visit` once for each new cell that has a listed part, with its position and those parts.
pub fn gather(values: Values, old_sizes: [Size], axes: [GroupedAxis], visit: fn(Int, Tally)) {
  proved require values.count == grid.product(old_sizes)

  sizes = grouped_sizes(axes)
  overlaps = overlap_order(axes).map(at => Overlap {
    at,
    groups_of: axes[at].groups_of,
    stride: grid.cell_count(sizes[at + 1..]),
  })

  var parts = List<Part>(), coordinates = List.filled(old_sizes.size, Size(0))
  for entry in values.listed() {
    grid.locate(entry.position, old_sizes, edit coordinates)
    position = first_position(coordinates, axes) else continue
    parts.push(Part { position, blocks: blocks_of(coordinates, axes, overlaps), cell: entry.cell })
  }

  parts.sort_by_int(part => part.position)
  for run in parts.chunks_by(part => part.position) {
    var tallies = Map<Int, Tally>()
    for part in run {
      tallies.get_or_insert(part.blocks, Tally.empty()).add(Tally.of(part.cell))
    }

    spread(tallies, overlaps, run[0].position, visit)
  }
}

// Returns none if the stored cell is left out.
fn first_position(coordinates: [Size], axes: [GroupedAxis]) -> Int? {
  var position = 0
  for axis in axes {
    group = try axis.groups_with(coordinates[axis.source]).first()
    position = position * axis.members.size + if axis.has_overlap { 0 } else { group }
  }

  position
}

fn blocks_of(coordinates: [Size], axes: [GroupedAxis], overlaps: [Overlap]) -> Int {
  var blocks = 0
  for overlap in reverse overlaps {
    axis = axes[overlap.at]
    blocks = blocks * axis.groups_of.size + axis.block_of[coordinates[axis.source]]
  }

  blocks
}

// `tallies` is keyed by blocks, as a Part is. Each group of the first overlap is finished before
// the next is begun, so an overlap never holds more tallies than the one before it.
fn spread(tallies: Map<Int, Tally>, overlaps: [Overlap], position: Int, visit: fn(Int, Tally)) {
  overlap = overlaps.first() else {
    for _, tally in tallies { visit(position, tally) }  // There is just one by now.
    return
  }

  block_count = overlap.groups_of.size
  var by_block = Map<Int, List<(Int, read Tally)>>()
  for blocks, tally in tallies {
    by_block.get_or_insert(blocks % block_count, []).push((blocks / block_count, tally))
  }

  var by_group = Map<Size, List<[(Int, read Tally)]>>()
  for block, in_block in by_block {
    for group in overlap.groups_of[block] { by_group.get_or_insert(group, []).push(in_block) }
  }

  var merged = Map<Int, Tally>()
  for group, in_group in by_group {
    merged.clear()
    for in_block in in_group {
      for (blocks, tally) in in_block {
        if edit merged.get(blocks) is some(total) {
          total.add(tally)
        } else {
          merged[blocks] = tally
        }
      }
    }

    // allow(may-not-terminate): each call has one overlap fewer, and there are at most 62.
    spread(merged, overlaps[1..], position + group * overlap.stride, visit)
  }
}
