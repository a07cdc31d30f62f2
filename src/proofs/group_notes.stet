// Which new cells a draft stands for, and why merging drafts keeps those cells.

part of group_notes

// Whether what a draft has for one axis takes in `group`.
spec fn takes_in(named: Size?, group: GroupIndex, axis: GroupedAxis, is_block: Bool) -> Bool {
  named is none or if is_block { is_block_of(named, group, axis) } else { named == group }
}

spec fn is_on_axis(named: Size?, axis: GroupedAxis, is_block: Bool) -> Bool {
  index = named else return true
  if not is_block { return index < axis.members.size }
  axis.groups_of.get(index) is some(groups) and every group in groups { group < axis.members.size }
}

// Whether `named` takes in just the groups that have the category `stored`.
spec fn stands_for(named: Size?, stored: Size?, axis: GroupedAxis) -> Bool {
  is_on_axis(named, axis, axis.has_overlap) and every group, members in axis.members {
    takes_in(named, group, axis, axis.has_overlap)
      == if stored is some(category) { members.has(category) } else { true }
  }
}

spec fn draft_fits(draft: [Size?], axes: [GroupedAxis], overlaps: [Size]) -> Bool {
  draft.size == axes.size
    and every at, axis in axes { is_on_axis(draft[at], axis, overlaps.has(at)) }
}

spec fn spreads_to(draft: [Size?], cell: [Size], axes: [GroupedAxis], overlaps: [Size]) -> Bool {
  draft.size == axes.size
    and cell.size == axes.size
    and every at, axis in axes { takes_in(draft[at], cell[at], axis, overlaps.has(at)) }
}

spec fn any_spreads_to(
  drafts: [Draft],
  cell: [Size],
  axes: [GroupedAxis],
  overlaps: [Size],
) -> Bool {
  any draft in drafts { spreads_to(draft, cell, axes, overlaps) }
}

// Whether a draft spreads to `cell` by way of `group` in the first overlap.
spec fn any_spreads_through(
  drafts: [Draft],
  group: GroupIndex?,
  cell: [Size],
  axes: [GroupedAxis],
  overlaps: [Size],
) -> Bool {
  at = overlaps.first() else return false
  any draft in drafts {
    spreads_to(draft, cell, axes, overlaps)
      and at < axes.size
      and is_block_of(draft[at], group, axes[at])
      and (group is none or group == cell[at])
  }
}

// Whether `merged` has just the drafts that are under `group`, with that in draft of their block.
spec fn are_merged(
  merged: [Draft],
  drafts: [Draft],
  at: Size,
  group: GroupIndex?,
  axis: GroupedAxis,
) -> Bool {
  (every draft in drafts {
    at < draft.size
      and if is_block_of(draft[at], group, axis) { merged.has(draft.with_item_at(at, group)) }
  })
    and every one in merged {
      any draft in drafts {
        at < draft.size
          and is_block_of(draft[at], group, axis)
          and one == draft.with_item_at(at, group)
      }
    }
}

proof fn merging_keeps_cells(
  merged: [Draft],
  drafts: [Draft],
  group: GroupIndex?,
  axes: [GroupedAxis],
  overlaps: [Size],
) {
  require overlaps.size > 0, overlaps.all_distinct(at => at), overlaps[0] < axes.size
  require every draft in drafts { draft_fits(draft, axes, overlaps) }
  require are_merged(merged, drafts, overlaps[0], group, axes[overlaps[0]])
  claim every draft in merged { draft_fits(draft, axes, overlaps[1..]) }
  claim every cell: [Size] {
    any_spreads_to(merged, cell, axes, overlaps[1..])
      == any_spreads_through(drafts, group, cell, axes, overlaps)
  }
}

proof fn category_has_groups(axis: GroupedAxis, category: Size) {
  require axis.is_indexed(), category < axis.block_of.size

  spec block = axis.block_of[category]
  claim block < axis.groups_of.size
  claim are_groups_with(axis.groups_of[block], category, axis.members)
  claim axis.has_overlap or axis.groups_of[block].size <= 1
  claim if axis.groups_of[block].size == axis.members.size {
    every members in axis.members { members.has(category) }
  }

  pigeonhole_in_range(axis.groups_of[block], group => group, 0, axis.members.size)
}

// One of `drafts`, with the groups that have been chosen for some of its blocks.
spec fn placed(drafts: [Draft], index: Size, chosen: [Size?]) -> List<Size?> {
  draft = drafts.get(index) else []
  range_list(0, draft.size)
    .map(at => if chosen.get(at) is some(some(group)) { some(group) } else { draft[at] })
}

spec fn all_placed(drafts: [Draft], indexes: [Size], chosen: [Size?]) -> List<List<Size?>> {
  indexes.map(index => placed(drafts, index, chosen))
}

spec fn has_alike(kept: [Size], index: Size, drafts: [Draft], chosen: [Size?]) -> Bool {
  any other in kept {
    placed(drafts, other, chosen) == placed(drafts, index, chosen)
  }
}

proof fn indexes_are_merged(
  merged: [Size],
  indexes: [Size],
  drafts: [Draft],
  chosen: [Size?],
  at: Size,
  group: GroupIndex?,
  axis: GroupedAxis,
) {
  require at < chosen.size, chosen[at] is none

  spec next = chosen.with_item_at(at, group)

  require every index in indexes { index < drafts.size and at < drafts[index].size }
  require every index in merged {
    indexes.has(index) and is_block_of(drafts[index][at], group, axis)
  }

  require every index in indexes {
    if is_block_of(drafts[index][at], group, axis) { has_alike(merged, index, drafts, next) }
  }

  claim are_merged(
    all_placed(drafts, merged, next),
    all_placed(drafts, indexes, chosen),
    at,
    group,
    axis,
  )

  prove every index in indexes {
    placed(drafts, index, chosen).get(at) == some(drafts[index][at])
  }
}
