// An index of one footnote's places, which makes the search in coverage.stet quick.

import ./grid { is_cell }
import ./lookup { Lookup }
import ./notes { Place, fits, is_covered, is_in, is_within, whole_table }

part proofs/place_index

pub type PlaceIndex {
  pub readonly sizes: List<Size>,
  pub readonly places: [Place],
  pub readonly lookup: Lookup,
  // The dimensions that some place names.
  pub readonly used: List<Size>,
  // The dimensions of which every category is named by some place. Only along these can several
  // places add up to a wider one. Those on which most of the footnote hangs come first.
  pub readonly splittable: List<Size>,
  // For each category of those dimensions, whether one place has all of its cells.
  pub readonly is_in_one_place: List<List<Bool>>,
}
  claim @is_indexed()

pub fn PlaceIndex.new(places: [Place], sizes: [Size]) -> PlaceIndex {
  proved require every place in places { fits(place, sizes) }
  claim result.sizes == sizes and result.places == places

  var splittable = List<Size>(), used = List<Size>()
  for at, size in sizes {
    invariant every done in 0..at {
      splittable.has(done) or unnamed(places, done, sizes[done]) is not none
    }

    named = Set.of(places.filter_map(place => place[at]))
    proof if unnamed(places, at, size) is none { full_set_has_size(named.keys(), size) }

    if named.size == size { splittable.push(at) }
    if named.size > 0 { used.push(at) }
  }

  shares = shares_by_dimension(places, sizes)
  splittable.sort_by(at => (-shares[at], sizes[at]))
  used.sort_by(at => -sizes[at])  // A large dimension rules out the most places.

  lookup = Lookup(places, used)
  var is_in_one_place = List.filled(sizes.size, List<Bool>())
  for at in splittable {
    invariant every other, flags in is_in_one_place { are_covered(flags, other, places, sizes) }

    is_in_one_place[at] = categories_in_one_place(at, lookup, places, sizes)
  }

  PlaceIndex { sizes, places, lookup, used, splittable, is_in_one_place }
}

fn categories_in_one_place(at: Size, lookup: Lookup, places: [Place], sizes: [Size]) -> List<Bool> {
  claim are_covered(result, at, places, sizes)

  var flags = List<Bool>(), region = whole_table(sizes.size)
  for category in 0..sizes[at] {
    region[at] = category
    flags.push(lookup.find_around(region, places) is not none)
  }

  flags
}

// Adds up, for each dimension, the share of the table that is in each place that names it.
fn shares_by_dimension(places: [Place], sizes: [Size]) -> List<F64> {
  var shares = List.filled(sizes.size, 0.0)
  for place in places {
    var share = 1.0
    for at, named in place {
      if named is not none { share /= F64(sizes[at]) }
    }

    for at, named in place {
      if named is not none { shares[at] += share }
    }
  }

  shares
}

// Returns the index of a place that has the spot in `region` with the categories of `gap`.
pub fn PlaceIndex.find_at_spot(self, region: Place, gap: [Size]) -> Size? {
  require every at in @splittable { gap[at] < @sizes[at] }
  proved require fits(region, @sizes)
  claim match result {
    some(index) => index < @places.size
    none => not @has_all(region)
  }

  var spot = copy region
  for at in @splittable {
    invariant fits(spot, @sizes) and is_within(spot, region)

    spot[at] = region[at] else gap[at]
  }

  proof if @has_all(region) { one_place_has_all(self, spot) }
  @lookup.find_around(spot, @places)
}

// ## Terms for the claims

pub spec fn PlaceIndex.has_all(self, region: [Size?]) -> Bool {
  is_covered(region, @places, @sizes)
}

// Whether `lookup` and `splittable` leave nothing out, and `is_in_one_place` marks only covered
// categories.
spec fn PlaceIndex.is_indexed(self) -> Bool {
  (every index, place in @places { place.size == @sizes.size and @lookup.leads_to(index, place) })
    and every at in 0..@sizes.size { @splittable.has(at) or @has_unnamed(at) }
    and every at, flags in @is_in_one_place { are_covered(flags, at, @places, @sizes) }
}

// Whether `places` cover each category of the dimension `at` that is flagged.
spec fn are_covered(flags: [Bool], at: Int, places: [Place], sizes: [Size]) -> Bool {
  every cell: [Size] {
    if is_cell(cell, sizes) and cell.get(at) is some(category) and flags.get(category) == true {
      any place in places { is_in(cell, place) }
    }
  }
}

// Whether the dimension `at` has a category that no place names.
spec fn PlaceIndex.has_unnamed(self, at: Int) -> Bool {
  unnamed(@places, at, @sizes.get(at) else 0) is not none
}

spec fn unnamed(places: [Place], at: Int, size: Size) -> Size? {
  claim if result is some(category) {
    category < size and every place in places { place.get(at) != some(some(category)) }
  }

  claim if result is none {
    every category in 0..size {
      any place in places { place.get(at) is some(some(named)) and named == category }
    }
  }

  if size == 0 { return none }
  if any place in places { place.get(at) is some(some(named)) and named == size - 1 } {
    unnamed(places, at, size - 1)
  } else {
    Size(size - 1)
  }
}
