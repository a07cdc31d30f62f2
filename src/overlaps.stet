// The walk that takes stored things to each grouped cell or place that they are under.
//
// Sending each thing to all of those at once would multiply the overlaps of all the dimensions. So
// a thing starts with a block for each overlap, which is an axis whose groups overlap, and the
// walk turns blocks into groups one overlap at a time:
// 1. It splits the things by their block in the first overlap.
// 2. For each group, it takes the things in that group's blocks, and merges those that are alike in
//    the overlaps that remain.
// 3. It goes on through those overlaps with what was merged, before it begins the next group.
//
// Three functions take these steps, and each merges in its own way: `spread_tallies` in gather.stet
// adds up cells, `spread_drafts` in group_notes.stet makes a footnote's places, and `spread_counts`
// in growth.stet counts those places without making them.

import ./groups { Block, GroupIndex, GroupedAxis }
import ./indexes { indexes_below }

// Returns the indexes of the axes whose groups overlap, with those that shrink the table most
// first. There are at most 62, since each has two groups or more.
pub fn overlap_order(axes: [GroupedAxis]) -> List<Size> {
  claim result.all_distinct(at => at) and every at in result { at < axes.size }
  claim every at, axis in axes { result.has(at) == axis.has_overlap }

  indexes_below(axes.size)
    .filter(at => axes[at].has_overlap)
    .sorted_by(at => F64(axes[at].members.size) / F64(axes[at].groups_of.size))
}

// A footnote's place may be on a whole dimension. That's none, both as a block and as its group.
pub type BlocksByGroup = Map<GroupIndex?, List<Block?>>

// Returns which of `blocks` each group has, with the groups in the order that they're first met.
pub fn blocks_by_group(blocks: [Block?], axis: GroupedAxis) -> BlocksByGroup {
  claim are_listed(result, blocks, axis)

  var by_group = BlocksByGroup()
  for done, block in blocks {
    invariant are_listed(by_group, blocks[..done], axis)

    index = block else {
      by_group.get_or_insert(none, []).push(none)
      continue
    }

    groups = axis.groups_of[index]
    spec before = by_group
    for count, group in groups {
      invariant every key: GroupIndex?, other: Block? {
        lists(by_group, key, other)
          == (lists(before, key, other)
            or (other == block and key is some(one) and groups[..count].has(one)))
      }

      by_group.get_or_insert(group, []).push(block)
    }
  }

  by_group
}

// ## Terms for the claims

pub spec fn is_block_of(block: Block?, group: GroupIndex?, axis: GroupedAxis) -> Bool {
  match block {
    some(index) =>
      group is some(one) and axis.groups_of.get(index) is some(groups) and groups.has(one)
    none => group is none
  }
}

pub spec fn are_listed(by_group: BlocksByGroup, blocks: [Block?], axis: GroupedAxis) -> Bool {
  every group: GroupIndex?, block: Block? {
    lists(by_group, group, block) == (blocks.has(block) and is_block_of(block, group, axis))
  }
}

spec fn lists(by_group: BlocksByGroup, group: GroupIndex?, block: Block?) -> Bool {
  by_group.get(group) is some(blocks) and blocks.has(block)
}
