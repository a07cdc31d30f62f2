// Attaches a footnote at the broadest level where it applies, without changing what it covers.

import ./grid { is_cell }
import ./notes { Place, fits, is_in, is_in_any }

// Returns places that cover the same cells as `places`, and none of which could do without one of
// its categories. It follows that none of them is inside another.
pub fn broaden(places: [Place], sizes: [Size]) -> List<Place> {
  proved require every place in places { fits(place, sizes) }
  claim every place in result { fits(place, sizes) }
  claim every cell: [Size] {
    if is_cell(cell, sizes) { is_in_any(cell, result) == is_in_any(cell, places) }
  }

  trimmed = places.map(place => without_only_categories(place, sizes))
  coverage = Coverage.new(trimmed, sizes)
  var answers = Map<Place, Bool>(), broadest = Set<Place>()
  for done, place in trimmed {
    invariant coverage.agrees_with(answers)
    invariant every wide in broadest { fits(wide, sizes) and coverage.has_all(wide) }
    invariant every narrow in trimmed[..done] {
      any wide in broadest { is_within(narrow, wide) }
    }

    _ = broadest.add(widen(place, coverage, edit answers))
  }

  broadest.keys()
}

spec fn is_within(narrow: [Size?], wide: [Size?]) -> Bool {
  narrow.size == wide.size
    and every at in 0..wide.size { wide[at] is none or wide[at] == narrow[at] }
}

// Naming a dimension's only category says nothing.
fn without_only_categories(place: Place, sizes: [Size]) -> Place {
  proved require fits(place, sizes)
  claim fits(result, sizes)
  claim every cell: [Size] {
    if is_cell(cell, sizes) { is_in(cell, result) == is_in(cell, place) }
  }

  List.filled_by(place.size, at => if sizes[at] == 1 { none } else { place[at] })
}

// Drops each category that the place can do without. One pass is enough, since a category that is
// needed now is still needed once the place is wider. Neighboring places ask the same questions, so
// `answers` remembers them.
fn widen(place: Place, coverage: Coverage, edit answers: Map<Place, Bool>) -> Place {
  proved require place.size == coverage.sizes.size,
    coverage.has_all(place),
    coverage.agrees_with(answers)
  claim is_within(place, result) and coverage.has_all(result)
  claim coverage.agrees_with(answers)

  var widest = place
  for at in 0..place.size {
    invariant is_within(place, widest)
      and coverage.has_all(widest)
      and coverage.agrees_with(answers)

    if widest[at] is none { continue }
    wider = with_category(widest, at, none)
    if answers.get_or_insert_by(wider, () => coverage.covers(wider, coverage.complete)) {
      widest = wider
    }
  }

  widest
}

// An index of one footnote's places.
type Coverage {
  sizes: List<Size>,
  places: Set<Place>,
  // Each different set of dimensions that some place names, with the smallest sets first.
  patterns: List<List<Bool>>,
  // The dimensions of which every category is named by some place. Only along these can several
  // places add up to a wider one.
  complete: List<Size>,
}

// Whether the footnote covers every cell in `region`.
spec fn Coverage.has_all(self, region: [Size?]) -> Bool {
  every cell: [Size] {
    if is_cell(cell, @sizes) and is_in(cell, region) {
      any place in @places { is_in(cell, place) }
    }
  }
}

spec fn Coverage.agrees_with(self, answers: Map<Place, Bool>) -> Bool {
  every region, is_covered in answers {
    if is_covered { @has_all(region) }
  }
}

fn Coverage.new(places: [Place], sizes: [Size]) -> Coverage {
  claim result.sizes == sizes and result.places == Set.of(places)

  patterns = Set.of(places.map(place => place.map(category => category is not none)))
    .keys()
    .sorted_by(pattern => pattern.count(is_named => is_named))

  var complete = List<Size>()
  for at, size in sizes {
    if Set.of(places.filter_map(place => place[at])).size == size { complete.push(at) }
  }

  // Splitting first along the dimensions of the broadest places ends the search soonest.
  complete.sort_by(at => {
    patterns.find_where(pattern => pattern[at]) else panic("some place names a complete dimension")
  })

  Coverage { sizes, places: Set.of(places), patterns, complete }
}

// Returns whether the footnote covers all of `region`, splitting it along the dimensions in
// `splits` until each part is inside one place. Those dimensions have two categories or more, so
// there are at most 62 of them.
fn Coverage.covers(self, region: Place, splits: [Size]) -> Bool {
  claim if result { @has_all(region) }

  if @patterns.any(pattern => @places.has(masked(region, pattern))) { return true }
  next = splits.find_where(at => region[at] is none) else return false
  at = splits[next]
  for category in 0..@sizes[at] {
    invariant every cell: [Size] {
      if is_cell(cell, @sizes) and is_in(cell, region) and at < cell.size and cell[at] < category {
        any place in @places { is_in(cell, place) }
      }
    }

    if not @covers(with_category(region, at, category), splits[next + 1..]) { return false }
  }

  true
}

// Returns the place around `region` that names only the dimensions in `pattern`.
fn masked(region: Place, pattern: [Bool]) -> Place {
  claim is_within(region, result)

  List.filled_by(region.size, at => if pattern[at] { region[at] } else { none })
}

fn with_category(place: Place, at: Size, category: Size?) -> Place {
  var changed = copy place
  changed[at] = category
  changed
}
