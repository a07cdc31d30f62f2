// The walk that takes stored things to each grouped cell or place that they are under.
//
// Sending each thing to all of those at once would multiply the overlaps of all the dimensions. So
// a thing starts with a block for each overlap, which is an axis whose groups overlap, and the
// walk turns blocks into groups one overlap at a time:
// 1. It splits the things by their block in the first overlap.
// 2. For each group, it takes the things in that group's blocks, and merges those that are alike in
//    the overlaps that remain.
// 3. It goes on through those overlaps with what was merged, before it begins the next group.
//
// Three functions take these steps, and each merges in its own way: `spread_tallies` in gather.stet
// adds up cells, `spread_drafts` in group_notes.stet makes a footnote's places, and `spread_counts`
// in growth.stet counts those places without making them.

import ./groups { Block, GroupIndex, GroupedAxis }
import ./indexes { indexes_below }

// Returns the indexes of the axes whose groups overlap, with those that shrink the table most
// first. There are at most 62, since each has two groups or more.
pub fn overlap_order(axes: [GroupedAxis]) -> List<Size> {
  claim result.all_distinct(at => at) and every at in result { at < axes.size }
  claim every at, axis in axes { result.has(at) == axis.has_overlap }

  indexes_below(axes.size)
    .filter(at => axes[at].has_overlap)
    .sorted_by(at => F64(axes[at].members.size) / F64(axes[at].groups_of.size))
}

// ## Things that have a block in every overlap

// A thing's blocks in the overlaps that remain, as the digits of a number, so that it's small and
// quick to hash. The next overlap's digit is the lowest. An axis has no more blocks than stored
// categories, so a key fits in an Int as a stored cell's position does.
pub type BlockKey = Int

pub data Keyed<Thing> { key: BlockKey, thing: Thing }

// The things in one block.
pub data Pile<Thing> { block: Block, things: [Keyed<Thing>] }

pub inline fn block_key(
  axes: [GroupedAxis],
  overlaps: [Size],
  block_at: fn(Size) -> Block,
) -> BlockKey {
  var key = 0
  for at in reverse overlaps { key = key * axes[at].groups_of.size + block_at(at) }
  key
}

// Takes the lowest digit, which is the block in `axis`, off each key.
pub fn split_by_block<Thing: Copy>(
  things: [Keyed<Thing>],
  axis: GroupedAxis,
) -> Map<Block, List<Keyed<Thing>>> {
  block_count = axis.groups_of.size
  var by_block = Map<Block, List<Keyed<Thing>>>()
  for keyed in things {
    by_block.get_or_insert(Size(keyed.key % block_count), [])
      .push(Keyed { key: keyed.key / block_count, thing: keyed.thing })
  }

  by_block
}

pub fn piles_by_group<Thing>(
  by_block: Map<Block, List<Keyed<Thing>>>,
  axis: GroupedAxis,
) -> Map<GroupIndex, List<Pile<Thing>>> {
  var by_group = Map<GroupIndex, List<Pile<Thing>>>()
  for block, things in by_block {
    for group in axis.groups_of[block] {
      by_group.get_or_insert(group, []).push(Pile { block, things })
    }
  }

  by_group
}

// ## Things that may be on a whole dimension

// The whole dimension is none, both as a block and as that block's one group. growth.stet avoids
// it, by walking only the overlaps that a line names. group_notes.stet has to walk all of a
// footnote's drafts together, since that decides the order of its lines.
pub type BlocksByGroup = Map<GroupIndex?, List<Block?>>

// Returns which of `blocks` each group has, with the groups in the order that they're first met.
pub fn blocks_by_group(blocks: [Block?], axis: GroupedAxis) -> BlocksByGroup {
  claim are_listed(result, blocks, axis)

  var by_group = BlocksByGroup()
  for done, block in blocks {
    invariant are_listed(by_group, blocks[..done], axis)

    index = block else {
      by_group.get_or_insert(none, []).push(none)
      continue
    }

    groups = axis.groups_of[index]
    spec before = by_group
    for count, group in groups {
      invariant every key: GroupIndex?, other: Block? {
        lists(by_group, key, other)
          == (lists(before, key, other)
            or (other == block and key is some(one) and groups[..count].has(one)))
      }

      by_group.get_or_insert(group, []).push(block)
    }
  }

  by_group
}

// ## Terms for the claims

pub spec fn is_block_of(block: Block?, group: GroupIndex?, axis: GroupedAxis) -> Bool {
  match block {
    some(index) =>
      group is some(one) and axis.groups_of.get(index) is some(groups) and groups.has(one)
    none => group is none
  }
}

pub spec fn are_listed(by_group: BlocksByGroup, blocks: [Block?], axis: GroupedAxis) -> Bool {
  every group: GroupIndex?, block: Block? {
    lists(by_group, group, block) == (blocks.has(block) and is_block_of(block, group, axis))
  }
}

spec fn lists(by_group: BlocksByGroup, group: GroupIndex?, block: Block?) -> Bool {
  by_group.get(group) is some(blocks) and blocks.has(block)
}
