// Why a place and the labels of its `on` line cover the same cells.

part of notes

// Whether `labels` are those of the categories that `place` names, in any order.
pub spec fn is_spelled_by(place: [Size?], labels: [Label], headings: Headings) -> Bool {
  place.size == headings.dimensions.size
    and (every at, named in place {
      if named is some(index) { labels.has(headings.dimensions[at].label(index)) }
    })
    and every label in labels {
      any at, named in place {
        named is some(index) and headings.dimensions[at].label(index) == label
      }
    }
}

pub spec fn cover_same_cells(place: [Size?], labels: [Label], headings: Headings) -> Bool {
  every cell: [Size] {
    if is_cell(cell, headings.sizes()) {
      is_in(cell, place) == has_all(headings.labels(cell), labels)
    }
  }
}

// Since no label is repeated, a cell is in a place exactly if it has that place's labels.
pub proof fn labels_find_place(place: [Size?], labels: [Label], headings: Headings) {
  require headings.is_sound(), fits(place, headings.sizes()), is_spelled_by(place, labels, headings)
  claim cover_same_cells(place, labels, headings)
}
