// Attaches a footnote at the broadest level where it applies, without changing what it covers.

import ./notes { Place }

// Returns places that cover the same cells as `places`, and none of which could do without one of
// its categories. It follows that none of them is inside another.
pub fn broaden(places: [Place], sizes: [Size]) -> List<Place> {
  trimmed = places.map(place => without_only_categories(place, sizes))
  coverage = Coverage.new(trimmed, sizes)
  var answers = Map<Place, Bool>(), broadest = Set<Place>()
  for place in trimmed { _ = broadest.add(widen(place, coverage, edit answers)) }
  broadest.keys()
}

// Naming a dimension's only category says nothing.
fn without_only_categories(place: Place, sizes: [Size]) -> Place {
  List.filled_by(place.size, at => if sizes[at] == 1 { none } else { place[at] })
}

// Drops each category that the place can do without. One pass is enough, since a category that is
// needed now is still needed once the place is wider. Neighboring places ask the same questions, so
// `answers` remembers them.
fn widen(place: Place, coverage: Coverage, edit answers: Map<Place, Bool>) -> Place {
  var widest = place
  for at in 0..place.size {
    if widest[at] is none { continue }
    wider = with_category(widest, at, none)
    if answers.get_or_insert_by(wider, () => coverage.covers(wider, coverage.complete)) {
      widest = wider
    }
  }

  widest
}

// An index of one footnote's places.
type Coverage {
  sizes: List<Size>,
  places: Set<Place>,
  // Each different set of dimensions that some place names, with the smallest sets first.
  patterns: List<List<Bool>>,
  // The dimensions of which every category is named by some place. Only along these can several
  // places add up to a wider one.
  complete: List<Size>,
}

fn Coverage.new(places: [Place], sizes: [Size]) -> Coverage {
  patterns = Set.of(places.map(place => place.map(category => category is not none)))
    .keys()
    .sorted_by(pattern => pattern.count(is_named => is_named))

  var complete = List<Size>()
  for at, size in sizes {
    if Set.of(places.filter_map(place => place[at])).size == size { complete.push(at) }
  }

  // Splitting first along the dimensions of the broadest places ends the search soonest.
  complete.sort_by(at => patterns.find_where(pattern => pattern[at]) else patterns.size)
  Coverage { sizes, places: Set.of(places), patterns, complete }
}

// Returns whether the footnote covers all of `region`, splitting it along the dimensions in
// `splits` until each part is inside one place. Those dimensions have two categories or more, so
// there are at most 62 of them.
fn Coverage.covers(self, region: Place, splits: [Size]) -> Bool {
  if @patterns.any(pattern => @places.has(masked(region, pattern))) { return true }
  next = splits.find_where(at => region[at] is none) else return false
  at = splits[next]
  for category in 0..@sizes[at] {
    if not @covers(with_category(region, at, category), splits[next + 1..]) { return false }
  }

  true
}

// Returns the place around `region` that names only the dimensions in `pattern`.
fn masked(region: Place, pattern: [Bool]) -> Place {
  List.filled_by(region.size, at => if pattern[at] { region[at] } else { none })
}

fn with_category(place: Place, at: Size, category: Size?) -> Place {
  var changed = copy place
  changed[at] = category
  changed
}
