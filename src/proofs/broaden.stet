// Why the search misses no wider place.

part of broaden

proof fn full_set_has_size(members: [Size], size: Size) {
  require members.all_distinct(member => member), every member in members { member < size }
  require every category in 0..size { members.has(category) }
  claim members.size == size

  pigeonhole_in_range(members, member => member, 0, size)
  pigeonhole_in_range(
    range_list(0, size),
    category => members.find_where(member => member == category) else 0,
    0,
    members.size,
  )
}

// Where the region names no category, this cell has one that no place names. So a place that has
// this cell has the whole region.
proof fn one_place_has_all(coverage: Coverage, region: [Size?]) {
  require coverage.is_indexed(), fits(region, coverage.sizes), coverage.has_all(region)
  require every at, named in region { named is not none or coverage.has_unnamed(at) }
  claim any place in coverage.places { is_within(region, place) }

  cell = range_list(0, region.size)
    .map(at => region[at] else unnamed(coverage.places.keys(), at, coverage.sizes[at]) else Size(0))
  prove is_cell(cell, coverage.sizes) and is_in(cell, region)
  prove every place in coverage.places {
    if is_in(cell, place) { is_within(region, place) }
  }
}

proof fn none_is_inside_another(places: [Place], coverage: Coverage) {
  require every place in places {
    coverage.has_all(place) and coverage.needs_categories(place, place.size)
  }

  claim every place in places {
    every other in places {
      if is_within(place, other) { place == other }
    }
  }
}
