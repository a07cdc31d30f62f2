// Which new cells a place stands for while some of its axes still have blocks.

part of group_notes

spec fn is_block_of(block: Size?, group: Size?, axis: GroupedAxis) -> Bool {
  match block {
    some(index) =>
      group is some(one) and axis.groups_of.get(index) is some(groups) and groups.has(one)
    none => group is none
  }
}

// Whether what a place has for one axis takes in `group`.
spec fn takes_in(named: Size?, group: Size, axis: GroupedAxis, is_block: Bool) -> Bool {
  named is none or if is_block { is_block_of(named, group, axis) } else { named == group }
}

spec fn is_on_axis(named: Size?, axis: GroupedAxis, is_block: Bool) -> Bool {
  index = named else return true
  if not is_block { return index < axis.members.size }
  axis.groups_of.get(index) is some(groups) and every group in groups { group < axis.members.size }
}

// Whether `named` takes in just the groups that have the category `stored`.
spec fn stands_for(named: Size?, stored: Size?, axis: GroupedAxis) -> Bool {
  is_on_axis(named, axis, axis.has_overlap) and every group, members in axis.members {
    takes_in(named, group, axis, axis.has_overlap)
      == if stored is some(category) { members.has(category) } else { true }
  }
}

spec fn fits_blocks(place: [Size?], axes: [GroupedAxis], overlaps: [Size]) -> Bool {
  place.size == axes.size
    and every at, axis in axes { is_on_axis(place[at], axis, overlaps.has(at)) }
}

spec fn spreads_to(place: [Size?], cell: [Size], axes: [GroupedAxis], overlaps: [Size]) -> Bool {
  place.size == axes.size
    and cell.size == axes.size
    and every at, axis in axes { takes_in(place[at], cell[at], axis, overlaps.has(at)) }
}

spec fn any_spreads_to(
  places: [Place],
  cell: [Size],
  axes: [GroupedAxis],
  overlaps: [Size],
) -> Bool {
  any place in places { spreads_to(place, cell, axes, overlaps) }
}

// Whether a place spreads to `cell` by way of `group` in the first overlap.
spec fn any_spreads_through(
  places: [Place],
  group: Size?,
  cell: [Size],
  axes: [GroupedAxis],
  overlaps: [Size],
) -> Bool {
  at = overlaps.first() else return false
  any place in places {
    spreads_to(place, cell, axes, overlaps)
      and at < axes.size
      and is_block_of(place[at], group, axes[at])
      and (group is none or group == cell[at])
  }
}

// Whether `merged` has just the places that are under `group`, with that in place of their block.
spec fn are_merged(
  merged: [Place],
  places: [Place],
  at: Size,
  group: Size?,
  axis: GroupedAxis,
) -> Bool {
  (every place in places {
    at < place.size
      and if is_block_of(place[at], group, axis) { merged.has(place.with_item_at(at, group)) }
  })
    and every one in merged {
      any place in places {
        at < place.size
          and is_block_of(place[at], group, axis)
          and one == place.with_item_at(at, group)
      }
    }
}

proof fn merging_keeps_cells(
  merged: [Place],
  places: [Place],
  group: Size?,
  axes: [GroupedAxis],
  overlaps: [Size],
) {
  require overlaps.size > 0, overlaps.all_distinct(at => at), overlaps[0] < axes.size
  require every place in places { fits_blocks(place, axes, overlaps) }
  require are_merged(merged, places, overlaps[0], group, axes[overlaps[0]])
  claim every place in merged { fits_blocks(place, axes, overlaps[1..]) }
  claim every cell: [Size] {
    any_spreads_to(merged, cell, axes, overlaps[1..])
      == any_spreads_through(places, group, cell, axes, overlaps)
  }
}

proof fn category_has_groups(axis: GroupedAxis, category: Size) {
  require axis.is_indexed(), category < axis.block_of.size

  spec block = axis.block_of[category]
  claim block < axis.groups_of.size
  claim are_groups_with(axis.groups_of[block], category, axis.members)
  claim axis.has_overlap or axis.groups_of[block].size <= 1
  claim if axis.groups_of[block].size == axis.members.size {
    every members in axis.members { members.has(category) }
  }

  pigeonhole_in_range(axis.groups_of[block], group => group, 0, axis.members.size)
}

// One of `places`, with the groups that have been chosen for some of its blocks.
spec fn placed(places: [Place], index: Size, chosen: [Size?]) -> List<Size?> {
  place = places.get(index) else []
  range_list(0, place.size)
    .map(at => if chosen.get(at) is some(some(group)) { some(group) } else { place[at] })
}

spec fn all_placed(places: [Place], indexes: [Size], chosen: [Size?]) -> List<List<Size?>> {
  indexes.map(index => placed(places, index, chosen))
}

spec fn has_alike(kept: [Size], index: Size, places: [Place], chosen: [Size?]) -> Bool {
  any other in kept {
    placed(places, other, chosen) == placed(places, index, chosen)
  }
}

proof fn indexes_are_merged(
  merged: [Size],
  indexes: [Size],
  places: [Place],
  chosen: [Size?],
  at: Size,
  group: Size?,
  axis: GroupedAxis,
) {
  require at < chosen.size, chosen[at] is none

  spec next = chosen.with_item_at(at, group)

  require every index in indexes { index < places.size and at < places[index].size }
  require every index in merged {
    indexes.has(index) and is_block_of(places[index][at], group, axis)
  }

  require every index in indexes {
    if is_block_of(places[index][at], group, axis) { has_alike(merged, index, places, next) }
  }

  claim are_merged(
    all_placed(places, merged, next),
    all_placed(places, indexes, chosen),
    at,
    group,
    axis,
  )

  prove every index in indexes {
    placed(places, index, chosen).get(at) == some(places[index][at])
  }
}

spec fn lists(by_group: Map<Size?, List<Size?>>, group: Size?, block: Size?) -> Bool {
  by_group.get(group) is some(blocks) and blocks.has(block)
}

spec fn are_listed(by_group: Map<Size?, List<Size?>>, blocks: [Size?], axis: GroupedAxis) -> Bool {
  every group: Size?, block: Size? {
    lists(by_group, group, block) == (blocks.has(block) and is_block_of(block, group, axis))
  }
}
