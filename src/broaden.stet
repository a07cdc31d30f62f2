// Attaches a footnote at the broadest level where it applies, without changing what it covers.

import ./grid { is_cell }
import ./lookup { Lookup }
import ./notes { Place, fits, is_in, is_in_any, is_within, whole_table, with_category }

part proofs/broaden

// Returns places that cover the same cells as `places`, and none of which could do without one of
// its categories. It follows that none of them is inside another.
pub fn broaden(take places: List<Place>, sizes: [Size]) -> List<Place> {
  proved require every place in places { fits(place, sizes) }
  claim every place in result { fits(place, sizes) }
  claim is_broadest(result, sizes)
  claim every cell: [Size] {
    if is_cell(cell, sizes) { is_in_any(cell, result) == is_in_any(cell, old places) }
  }

  for edit place in places { drop_only_categories(edit place, sizes) }
  coverage = Coverage.new(places, sizes)
  var known = Known {}, broadest = Set<Place>()
  for done, place in places {
    invariant coverage.agrees_with(known)
    invariant every wide in broadest { fits(wide, sizes) and coverage.has_all(wide) }
    invariant every wide in broadest { coverage.needs_categories(wide, wide.size) }
    invariant every narrow in places[..done] {
      any wide in broadest { is_within(narrow, wide) }
    }

    _ = broadest.put(widen(place, coverage, edit known))
  }

  proof none_is_inside_another(broadest.keys(), coverage)
  broadest.into_list()
}

// Naming a dimension's only category says nothing.
fn drop_only_categories(edit place: Place, sizes: [Size]) {
  proved require fits(place, sizes)
  claim fits(place, sizes)
  claim every cell: [Size] {
    if is_cell(cell, sizes) { is_in(cell, place) == is_in(cell, old place) }
  }

  for at, size in sizes {
    if size == 1 { place[at] = none }
  }
}

// Drops each category that the place can do without. One pass is enough, since a category that is
// needed now is still needed once the place is wider.
fn widen(place: Place, coverage: Coverage, edit known: Known) -> Place {
  proved require fits(place, coverage.sizes),
    coverage.is_indexed(),
    coverage.has_all(place),
    coverage.agrees_with(known)
  claim is_within(place, result) and coverage.has_all(result)
  claim coverage.needs_categories(result, result.size)
  claim coverage.agrees_with(known)

  var widest = place
  for at in 0..place.size {
    // The categories that were kept so far are all still needed.
    invariant coverage.needs_categories(widest, at)

    category = widest[at] else continue
    widest[at] = none
    if not coverage.covers(widest, edit known) { widest[at] = category }
  }

  widest
}

// An index of one footnote's places.
type Coverage {
  sizes: List<Size>,
  places: [Place],
  lookup: Lookup,
  // The dimensions that some place names.
  used: List<Size>,
  // The dimensions of which every category is named by some place. Only along these can several
  // places add up to a wider one. Those on which most of the footnote hangs come first.
  complete: List<Size>,
  // For each category of those dimensions, whether one place has all of it.
  is_whole: List<List<Bool>>,
}

// What the searches so far have found out, since neighboring places ask much the same questions.
type Known {
  answers: Map<Place, Bool> = Map(),
  joined: Joined = Joined {},
  // For a dimension and one of its categories, where the search of such a region last found a gap.
  gaps: Map<(Size, Size?)?, List<Size>> = Map(),
}

// Places that several of the footnote's add up to.
type Joined { places: List<Place> = [], lookup: Lookup = :few([]) }

// This many answers or joined places take about 100 MB. Then they are forgotten, since there may be
// far more of them than the footnote has places.
fn most_remembered(dimension_count: Size) -> Int { 8_000_000 / (dimension_count + 8) }

fn Coverage.new(places: [Place], sizes: [Size]) -> Coverage {
  proved require every place in places { fits(place, sizes) }
  claim result.sizes == sizes and result.places == places
  claim result.is_indexed()

  var complete = List<Size>(), used = List<Size>()
  for at, size in sizes {
    invariant every done in 0..at {
      complete.has(done) or unnamed(places, done, sizes[done]) is not none
    }

    named = Set.of(places.filter_map(place => place[at]))
    proof if unnamed(places, at, size) is none { full_set_has_size(named.keys(), size) }

    if named.size == size { complete.push(at) }
    if named.size > 0 { used.push(at) }
  }

  shares = shares_by_dimension(places, sizes)
  complete.sort_by(at => (-shares[at], sizes[at]))
  used.sort_by(at => -sizes[at])  // A large dimension rules out the most places.

  lookup = Lookup(places, used)
  var is_whole = List.filled(sizes.size, List<Bool>())
  for at in complete {
    invariant every other, flags in is_whole { are_covered(flags, other, places, sizes) }

    is_whole[at] = whole_categories(at, lookup, places, sizes)
  }

  Coverage { sizes, places, lookup, used, complete, is_whole }
}

fn whole_categories(at: Size, lookup: Lookup, places: [Place], sizes: [Size]) -> List<Bool> {
  claim are_covered(result, at, places, sizes)

  var flags = List<Bool>(), region = whole_table(sizes.size)
  for category in 0..sizes[at] {
    region[at] = category
    flags.push(lookup.find_around(region, places) is not none)
  }

  flags
}

// Adds up, for each dimension, the share of the table that is in each place that names it.
fn shares_by_dimension(places: [Place], sizes: [Size]) -> List<F64> {
  var shares = List.filled(sizes.size, 0.0)
  for place in places {
    var share = 1.0
    for at, named in place {
      if named is not none { share /= F64(sizes[at]) }
    }

    for at, named in place {
      if named is not none { shares[at] += share }
    }
  }

  shares
}

fn Coverage.covers(self, region: Place, edit known: Known) -> Bool {
  proved require @is_indexed(), fits(region, @sizes), @agrees_with(known)
  claim result == @has_all(region) and @agrees_with(known)

  if known.answers.get(region) is some(answer) { return answer }
  if known.answers.size > most_remembered(region.size) {
    known.answers.clear()
    known.gaps.clear()
  }

  main = @complete.first_where(at => region[at] is not none).map(at => (at, region[at]))
  edit gap = known.gaps.get_or_insert_by(main, () => List.filled(region.size, Size(0)))
  answer = @covered_around(region, edit known.joined, edit gap) is not none
  known.answers[region] = answer
  answer
}

// Returns a place around `region` that the footnote covers, or none if it doesn't cover `region`.
// `gap` has a category to try first in each dimension, and is moved to any gap that is found.
//
// If the place that has that spot lacks some of the region, the region is split along a dimension
// which that place names. Those have two categories or more, so it goes at most 62 deep.
fn Coverage.covered_around(self, region: Place, edit joined: Joined, edit gap: [Size]) -> Place? {
  proved require @is_indexed(), fits(region, @sizes)
  proved require every place in joined.places { @has_all(place) }
  claim every place in joined.places { @has_all(place) }
  claim match result {
    some(around) => is_within(region, around) and @has_all(around)
    none => not @has_all(region)
  }

  if joined.lookup.find_around(region, joined.places) is some(index) { return joined.places[index] }
  if @lookup.find_around(region, @places) is some(index) { return @places[index] }
  found = @places[try @find_at_spot(region, gap)]
  at = @complete.first_where(one => region[one] is none and found[one] is not none)
    else panic("a place around the region was missed")

  first = gap[at]
  var around = whole_table(region.size)
  for step in 0..@sizes[at] {
    invariant is_within(region, around) and every place in joined.places { @has_all(place) }
    invariant every cell: [Size] {
      if is_cell(cell, @sizes)
          and is_in(cell, around)
          and at < cell.size
          and (first <= cell[at] < first + step or cell[at] < first + step - @sizes[at]) {
        any place in @places { is_in(cell, place) }
      }
    }

    category = (first + step) % @sizes[at]
    if @is_whole[at][category] { continue }
    part = @covered_around(with_category(region, at, category), edit joined, edit gap) else {
      gap[at] = category
      return none
    }

    // If this category didn't matter, the others are covered too. Without this, the search would
    // go through every combination of the dimensions that have nothing to do with the answer.
    if part[at] is none { return part }
    around = narrowed(around, part, region)
  }

  if joined.places.size > most_remembered(region.size) { joined = Joined {} }
  joined.places.push(around)
  joined.lookup.add(joined.places.size - 1, joined.places, @used)
  around
}

// Returns the index of a place that has the spot in `region` with the categories of `gap`.
fn Coverage.find_at_spot(self, region: Place, gap: [Size]) -> Size? {
  require every at in @complete { gap[at] < @sizes[at] }
  proved require @is_indexed(), fits(region, @sizes)
  claim match result {
    some(index) => index < @places.size
    none => not @has_all(region)
  }

  var spot = copy region
  for at in @complete {
    invariant fits(spot, @sizes) and is_within(spot, region)

    spot[at] = region[at] else gap[at]
  }

  proof if @has_all(region) { one_place_has_all(self, spot) }
  @lookup.find_around(spot, @places)
}

// Returns the place around `region` that has those of its categories which `a` or `b` needs.
fn narrowed(a: Place, b: Place, region: Place) -> Place {
  List.filled_by(region.size, at => if a[at] is none and b[at] is none { none } else { region[at] })
}

// ## Terms for the claims

// Whether no place could do without one of its categories, and none is inside another.
pub spec fn is_broadest(places: [Place], sizes: [Size]) -> Bool {
  (every place in places {
    every at, named in place {
      if named is not none { not is_covered(place.with_item_at(at, none), places, sizes) }
    }
  })
    and every at, place in places {
      every other_at, other in places { at == other_at or not is_within(place, other) }
    }
}

spec fn is_covered(region: [Size?], places: [Place], sizes: [Size]) -> Bool {
  every cell: [Size] {
    if is_cell(cell, sizes) and is_in(cell, region) { is_in_any(cell, places) }
  }
}
