// Attaches a footnote at the broadest level where it applies, without changing what it covers.
//
// Several answers may be broadest, and this file alone decides which is written: each place in turn
// drops the categories that it can, from first to last. coverage.stet only makes that quick.

import ./coverage { Coverage }
import ./grid { is_cell }
import ./notes { Place, fits, is_covered, is_in, is_in_any, is_within }
import ./place_index { PlaceIndex }

part proofs/broaden

// Returns places that cover the same cells as `places`, and none of which could do without one of
// its categories. It follows that none of them is inside another.
pub fn broaden(take places: List<Place>, sizes: [Size]) -> List<Place> {
  proved require every place in places { fits(place, sizes) }
  claim every place in result { fits(place, sizes) }
  claim is_broadest(result, sizes)
  claim every cell: [Size] {
    if is_cell(cell, sizes) { is_in_any(cell, result) == is_in_any(cell, old places) }
  }

  for edit place in places { drop_only_categories(edit place, sizes) }
  var coverage = Coverage(places, sizes), broadest = Set<Place>()
  for done, place in places {
    invariant coverage.is_of(places, sizes)
    invariant every wide in broadest { fits(wide, sizes) and coverage.index.has_all(wide) }
    invariant every wide in broadest { needs_categories(wide, wide.size, coverage.index) }
    invariant every narrow in places[..done] {
      any wide in broadest { is_within(narrow, wide) }
    }

    _ = broadest.put(widen(place, edit coverage))
  }

  proof none_is_inside_another(broadest.keys(), coverage.index)
  broadest.into_list()
}

// Naming a dimension's only category says nothing. `widen` would drop it too, but the search is
// only sure to stay shallow if no place names one.
fn drop_only_categories(edit place: Place, sizes: [Size]) {
  proved require fits(place, sizes)
  claim fits(place, sizes)
  claim every cell: [Size] {
    if is_cell(cell, sizes) { is_in(cell, place) == is_in(cell, old place) }
  }

  for at, size in sizes {
    if size == 1 { place[at] = none }
  }
}

// Drops each category that the place can do without. One pass is enough, since a category that is
// needed now is still needed once the place is wider.
fn widen(place: Place, edit coverage: Coverage) -> Place {
  proved require fits(place, coverage.index.sizes), coverage.index.has_all(place)
  claim is_within(place, result) and coverage.index.has_all(result)
  claim needs_categories(result, result.size, coverage.index)
  claim identical(coverage.index, old coverage.index)

  var widest = place
  for at in 0..place.size {
    // The categories that were kept so far are all still needed.
    invariant needs_categories(widest, at, coverage.index)

    category = widest[at] else continue
    widest[at] = none
    if not coverage.covers(widest) { widest[at] = category }
  }

  widest
}

// ## Terms for the claims

// Whether no place could do without one of its categories, and none is inside another.
pub spec fn is_broadest(places: [Place], sizes: [Size]) -> Bool {
  (every place in places {
    every at, named in place {
      if named is not none { not is_covered(place.with_item_at(at, none), places, sizes) }
    }
  })
    and every at, place in places {
      every other_at, other in places { at == other_at or not is_within(place, other) }
    }
}
