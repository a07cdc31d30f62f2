// Tells whether a footnote covers a region, which it may do with one place or only with several.

import ./grid { is_cell }
import ./lookup { Lookup }
import ./notes { Place, fits, is_in, is_within, whole_table, with_category }
import ./place_index { PlaceIndex }

pub type Coverage { pub readonly index: PlaceIndex, known: Known }
  claim every region, answer in @known.answers { answer == @index.has_all(region) }
  claim every place in @known.joined.places { @index.has_all(place) }

// What the searches so far have found out, since neighboring places ask much the same questions.
type Known {
  answers: Map<Place, Bool> = Map(),
  joined: Joined = Joined {},
  // For a dimension and one of its categories, where the search of such a region last found a gap.
  gaps: Map<(Size, Size?)?, List<Size>> = Map(),
}

// Places that several of the footnote's add up to.
type Joined { places: List<Place> = [], lookup: Lookup = :few([]) }

// This many answers or joined places take about 100 MB. Then they are forgotten, since there may be
// far more of them than the footnote has places.
fn most_remembered(dimension_count: Size) -> Int { 8_000_000 / (dimension_count + 8) }

pub fn Coverage.new(places: [Place], sizes: [Size]) -> Coverage {
  proved require every place in places { fits(place, sizes) }
  claim result.is_of(places, sizes)

  Coverage { index: PlaceIndex(places, sizes), known: Known {} }
}

// The answer is exact, so the order of the search and what it remembers only change its time.
pub fn Coverage.covers(edit self, region: Place) -> Bool {
  proved require fits(region, @index.sizes)
  claim result == @index.has_all(region) and identical(@index, old @index)

  if @known.answers.get(region) is some(answer) { return answer }
  if @known.answers.size > most_remembered(region.size) {
    @known.answers.clear()
    @known.gaps.clear()
  }

  main = @index.splittable.first_where(at => region[at] is not none).map(at => (at, region[at]))
  edit gap = @known.gaps.get_or_insert_by(main, () => List.filled(region.size, Size(0)))
  answer = covered_around(region, @index, edit @known.joined, edit gap) is not none
  @known.answers[region] = answer
  answer
}

// Returns a place around `region` that the footnote covers, or none if it doesn't cover `region`.
// `gap` has a category to try first in each dimension, and is moved to any gap that is found.
//
// If the place that has that spot lacks some of the region, the region is split along a dimension
// which that place names. Those have two categories or more, so it goes at most 62 deep.
fn covered_around(
  region: Place,
  index: PlaceIndex,
  edit joined: Joined,
  edit gap: [Size],
) -> Place? {
  proved require fits(region, index.sizes)
  proved require every place in joined.places { index.has_all(place) }
  claim every place in joined.places { index.has_all(place) }
  claim match result {
    some(around) => is_within(region, around) and index.has_all(around)
    none => not index.has_all(region)
  }

  if joined.lookup.find_around(region, joined.places) is some(at) { return joined.places[at] }
  if index.lookup.find_around(region, index.places) is some(at) { return index.places[at] }
  found = index.places[try index.find_at_spot(region, gap)]
  at = index.splittable.first_where(one => region[one] is none and found[one] is not none)
    else panic("a place around the region was missed")

  first = gap[at]
  var around = whole_table(region.size)
  for step in 0..index.sizes[at] {
    invariant is_within(region, around) and every place in joined.places { index.has_all(place) }
    invariant every cell: [Size] {
      if is_cell(cell, index.sizes)
          and is_in(cell, around)
          and at < cell.size
          and (first <= cell[at] < first + step or cell[at] < first + step - index.sizes[at]) {
        any place in index.places { is_in(cell, place) }
      }
    }

    category = (first + step) % index.sizes[at]
    if index.is_in_one_place[at][category] { continue }
    part = covered_around(with_category(region, at, category), index, edit joined, edit gap) else {
      gap[at] = category
      return none
    }

    // If this category didn't matter, the others are covered too. Without this, the search would
    // go through every combination of the dimensions that have nothing to do with the answer.
    if part[at] is none { return part }
    around = intersection(around, part, region)
  }

  if joined.places.size > most_remembered(region.size) { joined = Joined {} }
  joined.places.push(around)
  joined.lookup.add(joined.places.size - 1, joined.places, index.used)
  around
}

// Returns the place that `a` and `b` have in common. Both are around `region`.
fn intersection(a: Place, b: Place, region: Place) -> Place {
  List.filled_by(region.size, at => if a[at] is none and b[at] is none { none } else { region[at] })
}

// ## Terms for the claims

pub spec fn Coverage.is_of(self, places: [Place], sizes: [Size]) -> Bool {
  @index.places == places and @index.sizes == sizes
}
