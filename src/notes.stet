// Footnotes, and the cells that they cover.

// For each of a table's dimensions, the index of one category, or none for all of them. So a place
// may be the whole table, a category, a single cell or anything between.
pub type Place = List<Size?>

// A footnote covers each cell that is in any of its places.
pub data Note { text: Text, places: List<Place> }

pub fn whole_table(dimension_count: Size) -> Place { List<Size?>.filled(dimension_count, none) }

// Whether `place` is one in a table whose dimensions have these sizes.
pub spec fn fits(place: [Size?], sizes: [Size]) -> Bool {
  place.size == sizes.size and every at, named in place {
    if named is some(index) { index < sizes[at] }
  }
}

pub spec fn notes_fit(notes: [Note], sizes: [Size]) -> Bool {
  every note in notes {
    every place in note.places { fits(place, sizes) }
  }
}

pub spec fn is_in(cell: [Size], place: [Size?]) -> Bool {
  place.size == cell.size
    and every at in 0..cell.size { place[at] is none or place[at] == cell[at] }
}

pub spec fn is_in_any(cell: [Size], places: [Place]) -> Bool {
  any place in places { is_in(cell, place) }
}

pub spec fn has_note(cell: [Size], text: Text, notes: [Note]) -> Bool {
  any note in notes { note.text == text and is_in_any(cell, note.places) }
}
