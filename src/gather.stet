// Brings a table's listed cells together under the grouped cells that they are parts of.
//
// Sending each one to every cell that it's under would multiply the overlaps of all the dimensions.
// So they are added up by block, and the blocks are then added into groups a dimension at a time.

import ./cell { Cell }
import ./grid
import ./groups { GroupedAxis, grouped_sizes }
import ./overlaps { overlap_order }
import ./tally { Tally }
import ./values { Values }

// An axis whose groups overlap, and how far apart their positions are in the new table.
type Overlap { at: Size, groups_of: [List<Size>], stride: Int }

// A listed cell. `position` is where it goes in the new table, if each overlap is left at its first
// group. The digits of `blocks` are its blocks in the overlaps, with the first one's lowest.
type Part { position: Int, blocks: Int, cell: Cell }

// The parts that have the same `blocks`, which are numbered as a Part's are.
type Share { blocks: Int, tally: read Tally }

// Calls `visit` once for each new cell that has a listed part, with its position and those parts.
pub fn gather(values: Values, old_sizes: [Size], axes: [GroupedAxis], visit: fn(Int, Tally)) {
  proved require values.count == grid.product(old_sizes)

  sizes = grouped_sizes(axes)
  overlaps = overlap_order(axes).map(at => Overlap {
    at,
    groups_of: axes[at].groups_of,
    stride: grid.cell_count(sizes[at + 1..]),
  })

  var parts = List<Part>(), coordinates = List.filled(old_sizes.size, Size(0))
  for entry in values.listed() {
    grid.locate(entry.position, old_sizes, edit coordinates)
    position = first_position(coordinates, axes) else continue
    parts.push(Part { position, blocks: blocks_of(coordinates, axes, overlaps), cell: entry.cell })
  }

  parts.sort_by_int(part => part.position)
  var tallies = Map<Int, Tally>()
  for run in parts.chunks_by(part => part.position) {
    tallies.clear()
    for part in run {
      tallies.get_or_insert(part.blocks, Tally.empty()).add(Tally.of(part.cell))
    }

    shares = tallies.map((blocks, tally) => Share { blocks, tally })
    spread_tallies(shares, overlaps, run[0].position, visit)
  }
}

// Returns none if the stored cell is left out.
fn first_position(coordinates: [Size], axes: [GroupedAxis]) -> Int? {
  var position = 0
  for axis in axes {
    group = try axis.groups_with(coordinates[axis.source]).first()
    position = position * axis.members.size + if axis.has_overlap { 0 } else { group }
  }

  position
}

fn blocks_of(coordinates: [Size], axes: [GroupedAxis], overlaps: [Overlap]) -> Int {
  var blocks = 0
  for overlap in reverse overlaps {
    axis = axes[overlap.at]
    blocks = blocks * axis.groups_of.size + axis.block_of[coordinates[axis.source]]
  }

  blocks
}

// Each group of the first overlap is finished before the next is begun, and a tally is only made
// where several become one. So all the overlaps together hold fewer new tallies than `shares` has.
fn spread_tallies(shares: [Share], overlaps: [Overlap], position: Int, visit: fn(Int, Tally)) {
  overlap = overlaps.first() else return visit(position, shares[0].tally)  // There is just one.
  block_count = overlap.groups_of.size
  var by_block = Map<Int, List<Share>>()
  for share in shares {
    by_block.get_or_insert(share.blocks % block_count, [])
      .push(Share { blocks: share.blocks / block_count, tally: share.tally })
  }

  var by_group = Map<Size, List<[Share]>>()
  for block, in_block in by_block {
    for group in overlap.groups_of[block] { by_group.get_or_insert(group, []).push(in_block) }
  }

  var sums = Map<Int, Tally>()
  for group, in_group in by_group {
    start = position + group * overlap.stride
    if in_group is [only] {
      // allow(may-not-terminate): each call has one overlap fewer, and there are at most 62.
      spread_tallies(only, overlaps[1..], start, visit)
    } else {
      sums.clear()
      var merged = add_alike(in_group, edit sums)
      for blocks, tally in sums { merged.push(Share { blocks, tally }) }
      spread_tallies(merged, overlaps[1..], start, visit)
    }
  }
}

// Adds up in `sums` the shares that have the same blocks as another, and returns the rest.
fn add_alike(take lists: [[Share]], edit sums: Map<Int, Tally>) -> List<Share> {
  var alone = Map<Int, Share>()
  for shares in lists {
    for share in shares {
      if edit sums.get(share.blocks) is some(sum) {
        sum.add(share.tally)
      } else if alone.swap_remove(share.blocks) is some(first) {
        sums.get_or_insert(share.blocks, first.tally).add(share.tally)
      } else {
        alone[share.blocks] = share
      }
    }
  }

  alone.values()
}
