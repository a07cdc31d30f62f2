// Attaches a footnote at the broadest level where it applies, without changing what it covers.

import ./grid { is_cell }
import ./lookup { Lookup }
import ./notes { Place, fits, is_in, is_in_any, is_within, whole_table, with_category }

part proofs/broaden

// Whether no place could do without one of its categories, and none is inside another.
pub spec fn is_broadest(places: [Place], sizes: [Size]) -> Bool {
  (every place in places {
    every at, named in place {
      if named is not none { not is_covered(place.with_item_at(at, none), places, sizes) }
    }
  })
    and every at, place in places {
      every other_at, other in places { at == other_at or not is_within(place, other) }
    }
}

spec fn is_covered(region: [Size?], places: [Place], sizes: [Size]) -> Bool {
  every cell: [Size] {
    if is_cell(cell, sizes) and is_in(cell, region) { is_in_any(cell, places) }
  }
}

// Returns places that cover the same cells as `places`, and none of which could do without one of
// its categories. It follows that none of them is inside another.
pub fn broaden(places: [Place], sizes: [Size]) -> List<Place> {
  proved require every place in places { fits(place, sizes) }
  claim every place in result { fits(place, sizes) }
  claim is_broadest(result, sizes)
  claim every cell: [Size] {
    if is_cell(cell, sizes) { is_in_any(cell, result) == is_in_any(cell, places) }
  }

  trimmed = places.map(place => without_only_categories(place, sizes))
  coverage = Coverage.new(trimmed, sizes)
  var answers = Map<Place, Bool>(), broadest = Set<Place>()
  for done, place in trimmed {
    invariant coverage.agrees_with(answers)
    invariant every wide in broadest { fits(wide, sizes) and coverage.has_all(wide) }
    invariant every wide in broadest { coverage.needs_categories(wide, wide.size) }
    invariant every narrow in trimmed[..done] {
      any wide in broadest { is_within(narrow, wide) }
    }

    _ = broadest.add(widen(place, coverage, edit answers))
  }

  proof none_is_inside_another(broadest.keys(), coverage)
  broadest.keys()
}

// Naming a dimension's only category says nothing.
fn without_only_categories(place: Place, sizes: [Size]) -> Place {
  proved require fits(place, sizes)
  claim fits(result, sizes)
  claim every cell: [Size] {
    if is_cell(cell, sizes) { is_in(cell, result) == is_in(cell, place) }
  }

  List.filled_by(place.size, at => if sizes[at] == 1 { none } else { place[at] })
}

// Drops each category that the place can do without. One pass is enough, since a category that is
// needed now is still needed once the place is wider. Neighboring places ask the same questions, so
// `answers` remembers them.
fn widen(place: Place, coverage: Coverage, edit answers: Map<Place, Bool>) -> Place {
  proved require fits(place, coverage.sizes),
    coverage.is_indexed(),
    coverage.has_all(place),
    coverage.agrees_with(answers)
  claim is_within(place, result) and coverage.has_all(result)
  claim coverage.needs_categories(result, result.size)
  claim coverage.agrees_with(answers)

  var widest = place
  for at in 0..place.size {
    invariant is_within(place, widest)
      and coverage.has_all(widest)
      and coverage.agrees_with(answers)

    // The categories that were kept so far are all still needed.
    invariant coverage.needs_categories(widest, at)

    if widest[at] is none { continue }
    wider = with_category(widest, at, none)
    if answers.get_or_insert_by(wider, () => coverage.covers(wider)) { widest = wider }
  }

  widest
}

// An index of one footnote's places.
type Coverage {
  sizes: List<Size>,
  places: [Place],
  lookup: Lookup,
  // The dimensions of which every category is named by some place. Only along these can several
  // places add up to a wider one.
  complete: List<Size>,
}

// Whether the footnote covers every cell in `region`.
spec fn Coverage.has_all(self, region: [Size?]) -> Bool {
  every cell: [Size] {
    if is_cell(cell, @sizes) and is_in(cell, region) {
      any place in @places { is_in(cell, place) }
    }
  }
}

spec fn Coverage.agrees_with(self, answers: Map<Place, Bool>) -> Bool {
  every region, answer in answers { answer == @has_all(region) }
}

// Whether `place` would leave the footnote without any one of its categories before `end`.
spec fn Coverage.needs_categories(self, place: [Size?], end: Int) -> Bool {
  every at, named in place {
    if at < end and named is not none { not @has_all(place.with_item_at(at, none)) }
  }
}

fn Coverage.new(places: [Place], sizes: [Size]) -> Coverage {
  proved require every place in places { fits(place, sizes) }
  claim result.sizes == sizes and result.places == places
  claim result.is_indexed()

  var complete = List<Size>(), used = List<Size>()
  for at, size in sizes {
    invariant every done in 0..at {
      complete.has(done) or unnamed(places, done, sizes[done]) is not none
    }

    named = Set.of(places.filter_map(place => place[at]))
    proof if unnamed(places, at, size) is none { full_set_has_size(named.keys(), size) }

    if named.size == size { complete.push(at) }
    if named.size > 0 { used.push(at) }
  }

  // A few places can cover a small dimension, so those are the likeliest to settle a search.
  complete.sort_by(at => sizes[at])

  Coverage { sizes, places, lookup: Lookup(places, used), complete }
}

fn Coverage.covers(self, region: Place) -> Bool {
  proved require @is_indexed(), fits(region, @sizes)
  claim result == @has_all(region)

  @covered_around(region, @complete) is not none
}

// Returns a place around `region` that the footnote covers, or none if it doesn't cover `region`.
// It splits the region along the dimensions in `splits` until each part is inside one place. Those
// dimensions have two categories or more, so there are at most 62 of them.
fn Coverage.covered_around(self, region: Place, splits: [Size]) -> Place? {
  proved require @is_indexed(), fits(region, @sizes)
  proved require every at, named in region {
    named is not none or splits.has(at) or @has_unnamed(at)
  }

  claim match result {
    some(around) => is_within(region, around) and @has_all(around)
    none => not @has_all(region)
  }

  if @lookup.find_around(region, @places) is some(index) { return @places[index] }
  next = splits.find_where(at => region[at] is none) else {
    proof if @has_all(region) { one_place_has_all(self, region) }
    return none
  }

  at = splits[next]
  var around = whole_table(region.size)
  for category in 0..@sizes[at] {
    invariant is_within(region, around)
    invariant every cell: [Size] {
      if is_cell(cell, @sizes) and is_in(cell, around) and at < cell.size and cell[at] < category {
        any place in @places { is_in(cell, place) }
      }
    }

    part = try @covered_around(with_category(region, at, category), splits[next + 1..])

    // If this category didn't matter, the others are covered too. Without this, the search would
    // go through every combination of the dimensions that have nothing to do with the answer.
    if part[at] is none { return part }
    around = narrowed(around, part, region)
  }

  around
}

// Returns the place around `region` that has those of its categories which `a` or `b` needs.
fn narrowed(a: Place, b: Place, region: Place) -> Place {
  List.filled_by(region.size, at => if a[at] is none and b[at] is none { none } else { region[at] })
}
