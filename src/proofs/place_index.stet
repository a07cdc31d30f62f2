// Why the search misses no wider place.

part of place_index

// Whether `lookup` and `splittable` leave nothing out, and `is_in_one_place` marks only covered
// categories.
spec fn PlaceIndex.is_indexed(self) -> Bool {
  (every index, place in @places { place.size == @sizes.size and @lookup.leads_to(index, place) })
    and every at in 0..@sizes.size { @splittable.has(at) or @has_unnamed(at) }
    and every at, flags in @is_in_one_place { are_covered(flags, at, @places, @sizes) }
}

// Whether `places` cover each category of the dimension `at` that is flagged.
spec fn are_covered(flags: [Bool], at: Int, places: [Place], sizes: [Size]) -> Bool {
  every cell: [Size] {
    if is_cell(cell, sizes) and cell.get(at) is some(category) and flags.get(category) == true {
      any place in places { is_in(cell, place) }
    }
  }
}

// Whether the dimension `at` has a category that no place names.
spec fn PlaceIndex.has_unnamed(self, at: Int) -> Bool {
  unnamed(@places, at, @sizes.get(at) else 0) is not none
}

spec fn unnamed(places: [Place], at: Int, size: Size) -> Size? {
  claim if result is some(category) {
    category < size and every place in places { place.get(at) != some(some(category)) }
  }

  claim if result is none {
    every category in 0..size {
      any place in places { place.get(at) is some(some(named)) and named == category }
    }
  }

  if size == 0 { return none }
  if any place in places { place.get(at) is some(some(named)) and named == size - 1 } {
    unnamed(places, at, size - 1)
  } else {
    Size(size - 1)
  }
}

proof fn full_set_has_size(members: [Size], size: Size) {
  require members.all_distinct(member => member), every member in members { member < size }
  require every category in 0..size { members.has(category) }
  claim members.size == size

  pigeonhole_in_range(members, member => member, 0, size)
  pigeonhole_in_range(
    range_list(0, size),
    category => members.find_where(member => member == category) else 0,
    0,
    members.size,
  )
}

// Where the region names no category, this cell has one that no place names. So a place that has
// this cell has the whole region.
proof fn one_place_has_all(index: PlaceIndex, region: [Size?]) {
  require fits(region, index.sizes), index.has_all(region)
  require every at, named in region { named is not none or index.has_unnamed(at) }
  claim any place in index.places { is_within(region, place) }

  cell = range_list(0, region.size)
    .map(at => region[at] else unnamed(index.places, at, index.sizes[at]) else Size(0))
  prove is_cell(cell, index.sizes) and is_in(cell, region)
  prove every place in index.places {
    if is_in(cell, place) { is_within(region, place) }
  }
}
