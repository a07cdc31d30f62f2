// Finds a place around a region, without trying each of a footnote's places.

import ./indexes { indexes_below }
import ./notes { Place, is_within }

// The indexes of some places, divided up by the category that they name in one dimension after
// another.
pub type Lookup = few(List<Size>) | split(at: Size, branches: Map<Size?, Lookup>)

// Up to this many places are tried one by one. One more can take a Map for each dimension that they
// agree in, so a lower number brings a line near the memory that limit.stet allows for.
const most_undivided = 6

// Any `dimensions` give the right answers, but a search is quickest with all that some place names.
// Each adds a level of recursion.
pub fn Lookup.new(places: [Place], dimensions: [Size]) -> Lookup {
  proved require every place in places {
    every at in dimensions { at < place.size }
  }

  claim every index, place in places { result.leads_to(index, place) }

  divided(indexes_below(places.size), places, dimensions)
}

fn divided(indexes: [Size], places: [Place], dimensions: [Size]) -> Lookup {
  proved require every index in indexes {
    index < places.size and every at in dimensions { at < places[index].size }
  }

  claim every index in indexes { result.leads_to(index, places[index]) }

  if indexes.size <= most_undivided or dimensions.is_empty() { return :few(indexes) }
  at = dimensions[0]
  var branches = Map<Size?, Lookup>()
  groups = indexes.group_by(index => places[index][at])
  for category, group in groups {
    invariant every done, members in groups {
      _rest.has(done)
        or (branches.get(done) is some(branch)
          and every index in members { branch.leads_to(index, places[index]) })
    }

    branches[category] = divided(group, places, dimensions[1..])
  }

  :split(at, branches)
}

// Adds one of `places`. `dimensions` have to be the same each time.
pub fn Lookup.add(edit self, index: Size, places: [Place], dimensions: [Size]) {
  match edit self {
    :few(indexes) => {
      more = indexes + [index]
      if not more.all(one => one < places.size and dimensions.all(at => at < places[one].size)) {
        panic("a lookup is of other places")
      }

      self = divided(more, places, dimensions)
    }
    :split(at, branches) =>
      branches.get_or_insert(places[index][at], :few([])).add(index, places, dimensions[1..])
  }
}

// Returns the index of one of `places` that has all of `region`.
pub fn Lookup.find_around(self, region: [Size?], places: [Place]) -> Size? {
  claim match result {
    some(index) => index < places.size and is_within(region, places[index])
    none => every index, place in places {
      not (@leads_to(index, place) and is_within(region, place))
    }
  }

  match self {
    :few(indexes) => indexes.first_where(index => is_around(places[index], region))
    :split(at, branches) => {
      if branches.get(none) is some(branch) and branch.find_around(region, places) is some(index) {
        return index
      }

      category = try region[at]
      (try branches.get(category)).find_around(region, places)
    }
  }
}

fn is_around(place: [Size?], region: [Size?]) -> Bool {
  require place.size == region.size
  claim result == is_within(region, place)

  for at, named in place {
    if named is not none and named != region[at] { return false }
  }

  true
}

// ## Terms for the claims

// Whether following the categories of `place` leads to `index`.
pub spec fn Lookup.leads_to(self, index: Int, place: [Size?]) -> Bool {
  match self {
    :few(indexes) => any listed in indexes { listed == index }
    :split(at, branches) =>
      at < place.size and branches.get(place[at]) is some(branch) and branch.leads_to(index, place)
  }
}
