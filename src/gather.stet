// Brings a table's listed cells together under the grouped cells that they are parts of.

import ./cell { Cell }
import ./grid
import ./groups { GroupedAxis, grouped_sizes }
import ./overlaps {
  BlockKey, Keyed, Pile, block_key, overlap_order, piles_by_group, split_by_block,
}
import ./tally { Tally }
import ./values { Values }

// An axis whose groups overlap, and how far apart their positions are in the new table.
type Overlap { axis: read GroupedAxis, stride: Int }

// A listed cell. `position` is where it goes in the new table, if each overlap is left at its first
// group.
type Part { position: Int, key: BlockKey, cell: Cell }

// The parts that have the same key, added up.
type Share = Keyed<read Tally>

// Calls `visit` once for each new cell that has a listed part, with its position and those parts.
pub fn gather(values: Values, old_sizes: [Size], axes: [GroupedAxis], visit: fn(Int, Tally)) {
  proved require values.count == grid.product(old_sizes)

  sizes = grouped_sizes(axes)
  order = overlap_order(axes)
  overlaps = order.map(at => Overlap { axis: axes[at], stride: grid.cell_count(sizes[at + 1..]) })

  var parts = List<Part>(), coordinates = List.filled(old_sizes.size, Size(0))
  for entry in values.listed() {
    grid.locate(entry.position, old_sizes, edit coordinates)
    position = first_position(coordinates, axes) else continue
    key = block_key(axes, order, at => axes[at].block_of[coordinates[axes[at].source]])
    parts.push(Part { position, key, cell: entry.cell })
  }

  parts.sort_by_int(part => part.position)
  var tallies = Map<BlockKey, Tally>()
  for run in parts.chunks_by(part => part.position) {
    tallies.clear()
    for part in run {
      tallies.get_or_insert(part.key, Tally.empty()).add(Tally.of(part.cell))
    }

    shares = tallies.map((key, tally) => Share { key, thing: tally })
    spread_tallies(shares, overlaps, run[0].position, visit)
  }
}

// Returns none if the stored cell is left out.
fn first_position(coordinates: [Size], axes: [GroupedAxis]) -> Int? {
  var position = 0
  for axis in axes {
    group = try axis.groups_with(coordinates[axis.source]).first()
    position = position * axis.members.size + if axis.has_overlap { 0 } else { group }
  }

  position
}

// Takes shares to their cells, by the walk in overlaps.stet. A tally is only made where several
// become one, so all the overlaps together hold fewer new tallies than `shares` has.
fn spread_tallies(shares: [Share], overlaps: [Overlap], position: Int, visit: fn(Int, Tally)) {
  overlap = overlaps.first() else return visit(position, shares[0].thing)  // There is just one.
  by_block = split_by_block(shares, overlap.axis)
  var sums = Map<BlockKey, Tally>()
  for group, piles in piles_by_group(by_block, overlap.axis) {
    start = position + group * overlap.stride
    if piles is [only] {
      // allow(may-not-terminate): each call has one overlap fewer, and there are at most 62.
      spread_tallies(only.things, overlaps[1..], start, visit)
    } else {
      sums.clear()
      var merged = merge_shares(piles, edit sums)
      for key, tally in sums { merged.push(Share { key, thing: tally }) }
      spread_tallies(merged, overlaps[1..], start, visit)
    }
  }
}

// Adds up in `sums` the shares that have the same key as another, and returns the rest.
fn merge_shares(take piles: [Pile<read Tally>], edit sums: Map<BlockKey, Tally>) -> List<Share> {
  var alone = Map<BlockKey, Share>()
  for pile in piles {
    for share in pile.things {
      if edit sums.get(share.key) is some(sum) {
        sum.add(share.thing)
      } else if alone.swap_remove(share.key) is some(first) {
        sums.get_or_insert(share.key, first.thing).add(share.thing)
      } else {
        alone[share.key] = share
      }
    }
  }

  alone.values()
}
