// Why places that need all of their categories are the broadest.

part of broaden

// Whether `place` would leave the footnote without any one of its categories before `end`.
spec fn needs_categories(place: [Size?], end: Int, index: PlaceIndex) -> Bool {
  every at, named in place {
    if at < end and named is not none { not index.has_all(place.with_item_at(at, none)) }
  }
}

proof fn none_is_inside_another(places: [Place], index: PlaceIndex) {
  require every place in places {
    index.has_all(place) and needs_categories(place, place.size, index)
  }

  claim every place in places {
    every other in places {
      if is_within(place, other) { place == other }
    }
  }
}
