// Why the search misses no wider place.

part of place_index

proof fn full_set_has_size(members: [Size], size: Size) {
  require members.all_distinct(member => member), every member in members { member < size }
  require every category in 0..size { members.has(category) }
  claim members.size == size

  pigeonhole_in_range(members, member => member, 0, size)
  pigeonhole_in_range(
    range_list(0, size),
    category => members.find_where(member => member == category) else 0,
    0,
    members.size,
  )
}

// Where the region names no category, this cell has one that no place names. So a place that has
// this cell has the whole region.
proof fn one_place_has_all(index: PlaceIndex, region: [Size?]) {
  require fits(region, index.sizes), index.has_all(region)
  require every at, named in region { named is not none or index.has_unnamed(at) }
  claim any place in index.places { is_within(region, place) }

  cell = range_list(0, region.size)
    .map(at => region[at] else unnamed(index.places, at, index.sizes[at]) else Size(0))
  prove is_cell(cell, index.sizes) and is_in(cell, region)
  prove every place in index.places {
    if is_in(cell, place) { is_within(region, place) }
  }
}
