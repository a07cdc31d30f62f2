// Tells whether a footnote covers a region, which it may do with one place or only with several.

import ./grid { is_cell }
import ./memo { Memo, Neighborhood }
import ./notes { Place, fits, is_in, is_within, whole_table, with_category }
import ./place_index { PlaceIndex }

pub type Coverage { pub readonly index: PlaceIndex, memo: Memo }
  claim @memo.is_true_of(@index)

pub fn Coverage.new(places: [Place], sizes: [Size]) -> Coverage {
  proved require every place in places { fits(place, sizes) }
  claim result.is_of(places, sizes)

  Coverage { index: PlaceIndex(places, sizes), memo: Memo(sizes.size) }
}

// The answer is exact, so the order of the search and what it remembers only change its time.
pub fn Coverage.covers(edit self, region: Place) -> Bool {
  proved require fits(region, @index.sizes)
  claim result == @index.has_all(region) and identical(@index, old @index)

  if @memo.answers.get(region) is some(answer) { return answer }
  neighborhood = neighborhood_of(region, @index)
  answer = covered_around(region, neighborhood, @index, edit @memo) is not none
  @memo.add_answer(region, answer)
  answer
}

fn neighborhood_of(region: Place, index: PlaceIndex) -> Neighborhood {
  for at in index.splittable {
    if region[at] is some(category) { return :within(at, category) }
  }

  :anywhere
}

// Returns a place around `region` that the footnote covers, or none if it doesn't cover `region`.
//
// It first tries the spot where the neighborhood last had a gap. If a place has that spot, but
// lacks some of the region, the region is split along a dimension which that place names. Those
// have two categories or more, so it goes at most 62 deep.
fn covered_around(
  region: Place,
  neighborhood: Neighborhood,
  index: PlaceIndex,
  edit memo: Memo,
) -> Place? {
  proved require fits(region, index.sizes)
  proved require memo.is_true_of(index)
  claim memo.is_true_of(index)
  claim match result {
    some(around) => is_within(region, around) and index.has_all(around)
    none => not index.has_all(region)
  }

  if memo.joined_around(region) is some(joined) { return joined }
  if index.lookup.find_around(region, index.places) is some(at) { return index.places[at] }
  gap = memo.gap_in(neighborhood)
  found = index.places[try index.find_at_spot(region, gap)]
  at = index.splittable.first_where(one => region[one] is none and found[one] is not none)
    else panic("a place around the region was missed")

  first = gap[at]
  var around = whole_table(region.size)
  for step in 0..index.sizes[at] {
    invariant is_within(region, around) and memo.is_true_of(index)
    invariant every cell: [Size] {
      if is_cell(cell, index.sizes)
          and is_in(cell, around)
          and at < cell.size
          and (first <= cell[at] < first + step or cell[at] < first + step - index.sizes[at]) {
        any place in index.places { is_in(cell, place) }
      }
    }

    category = (first + step) % index.sizes[at]
    if index.is_in_one_place[at][category] { continue }
    slice = with_category(region, at, category)
    part = covered_around(slice, neighborhood, index, edit memo) else {
      memo.gap_in(neighborhood)[at] = category
      return none
    }

    // If this category didn't matter, the others are covered too. Without this, the search would
    // go through every combination of the dimensions that have nothing to do with the answer.
    if part[at] is none { return part }
    around = intersection(around, part, region)
  }

  memo.add_joined(around, index)
  around
}

// Returns the place that `a` and `b` have in common. Both are around `region`.
fn intersection(a: Place, b: Place, region: Place) -> Place {
  List.filled_by(region.size, at => if a[at] is none and b[at] is none { none } else { region[at] })
}

// ## Terms for the claims

pub spec fn Coverage.is_of(self, places: [Place], sizes: [Size]) -> Bool {
  @index.places == places and @index.sizes == sizes
}
