// Checks a request's selection and layout against a table, and turns their names into indexes.

import ./headings { Dimension, Headings, Side }
import ./indexes { indexes_below }
import ./request { BadRequest, Choice, Layout, Request }

// One dimension of the new table. `source` is its index in the old table, `kept` has the old index
// of each of its categories, and `new_index` leads back from each old category that is kept.
pub data Axis { source: Size, side: Side, kept: List<Size>, new_index: List<Size?> }

// Returns the new table's dimensions in order.
pub fn plan_axes(headings: Headings, request: Request) -> List<Axis> {
  claim if succeeds { are_axes(result, headings.sizes()) }
  claim if succeeds { are_axes_for(result, headings, request) }
  claim if fails bad {
    bad.quotes_only(request, headings.dimensions.map(one => one.name))
  }

  kept = kept_categories(headings, request.selection)
  sizes = headings.sizes()
  sources = match request.layout {
    some(layout) => find_dimensions(headings, layout.rows + layout.columns)
    none => indexes_below(sizes.size)
  }

  List.filled_by(sources.size, at => {
    source = sources[at]
    side = match request.layout {
      some(layout) => if at < layout.rows.size { Side.row } else { Side.column }
      none => headings.dimensions[source].side
    }

    Axis { source, side, kept: kept[source], new_index: invert(kept[source], sizes[source]) }
  })
}

fn invert(kept: [Size], old_size: Size) -> List<Size?> {
  claim result.size == old_size
  claim if are_distinct(kept, old_size) { is_inverse(kept, result) }

  var new_index = List<Size?>.filled(old_size, none)
  for at, category in kept { new_index[category] = at }
  new_index
}

// Returns the categories to keep for each of the old table's dimensions.
fn kept_categories(headings: Headings, selection: [Choice]) -> List<List<Size>> {
  claim if succeeds {
    result.size == headings.dimensions.size
      and every at, kept in result { are_distinct(kept, headings.dimensions[at].categories.size) }
  }

  claim if succeeds {
    every choice in selection {
      any at, kept in result { is_as_chosen(headings.dimensions[at], kept, choice) }
    }
  }

  claim if succeeds {
    every at, kept in result {
      is_whole_unless_chosen(headings.dimensions[at], kept, selection)
    }
  }

  var kept = headings.dimensions.map(dimension => indexes_below(dimension.categories.size))
  indexes = headings.dimension_indexes()
  var is_chosen = List.filled(kept.size, false)
  for choice in selection {
    source = indexes.get(choice.dimension) else fail BadRequest.unknown_dimension(choice.dimension)
    if is_chosen[source] { fail BadRequest.dimension_chosen_twice(choice.dimension) }
    is_chosen[source] = true
    kept[source] = find_categories(headings.dimensions[source], choice.categories)
  }

  kept
}

fn find_categories(dimension: Dimension, labels: [Text]) -> List<Size> {
  claim if succeeds { are_distinct(result, dimension.categories.size) }
  claim if succeeds { result.map(index => dimension.categories[index]) == labels }

  if labels.is_empty() { fail BadRequest.nothing_chosen(dimension.name) }
  indexes = dimension.category_indexes()
  var found = List<Size>(), is_found = List.filled(dimension.categories.size, false)
  for label in labels {
    index = indexes.get(label) else fail BadRequest.unknown_category(dimension.name, label)
    if is_found[index] { fail BadRequest.category_chosen_twice(dimension.name, label) }
    is_found[index] = true
    found.push(index)
  }

  found
}

// Returns the index of each of `names`, which have to name every dimension once. Leaving one out
// would lose a label, or put several values in one cell.
fn find_dimensions(headings: Headings, names: [Text]) -> List<Size> {
  claim if succeeds { are_distinct(result, headings.dimensions.size) }

  claim if succeeds {
    result.map(index => headings.dimensions[index].name) == names
  }

  claim if succeeds {
    every index in 0..headings.dimensions.size { result.has(index) }
  }

  indexes = headings.dimension_indexes()
  var found = List<Size>(), is_found = List.filled(headings.dimensions.size, false)
  for name in names {
    index = indexes.get(name) else fail BadRequest.unknown_dimension(name)
    if is_found[index] { fail BadRequest.placed_twice(name) }
    is_found[index] = true
    found.push(index)
  }

  if is_found.find(false) is some(index) {
    fail BadRequest.not_placed(headings.dimensions[index].name)
  }

  found
}

// ## Terms for the claims

// Whether `axes` has each of the old table's dimensions, and leads both ways between its old and
// new categories.
pub spec fn are_axes(axes: [Axis], old_sizes: [Size]) -> Bool {
  (every axis in axes {
    axis.source < old_sizes.size
      and axis.new_index.size == old_sizes[axis.source]
      and is_inverse(axis.kept, axis.new_index)
  })
    and every source in 0..old_sizes.size {
      any axis in axes { axis.source == source }
    }
}

pub spec fn is_inverse(kept: [Size], new_index: [Size?]) -> Bool {
  (every at, category in kept { category < new_index.size and new_index[category] == at })
    and every category, index in new_index {
      if index is some(at) { at < kept.size and kept[at] == category }
    }
}

pub spec fn is_as_chosen(dimension: Dimension, kept: [Size], choice: Choice) -> Bool {
  dimension.name == choice.dimension
    and kept.size == choice.categories.size
    and every at, index in kept { dimension.categories.get(index) == choice.categories[at] }
}

pub spec fn is_whole_unless_chosen(
  dimension: Dimension,
  kept: [Size],
  selection: [Choice],
) -> Bool {
  (any choice in selection { choice.dimension == dimension.name })
    or (kept.size == dimension.categories.size and every at, index in kept { index == at })
}

// Whether `indexes` are all different, and below `limit`.
spec fn are_distinct(indexes: [Size], limit: Int) -> Bool {
  every at, index in indexes {
    index < limit and every before in 0..at { indexes[before] != index }
  }
}

// Whether `axes` have the selection and the layout that the request asks for.
pub spec fn are_axes_for(axes: [Axis], headings: Headings, request: Request) -> Bool {
  // Each dimension comes once, where the layout puts it, or else where it was.
  are_distinct(axes.map(axis => axis.source), headings.dimensions.size)
    and match request.layout {
      none => every at, axis in axes {
        axis.source == at and axis.side == headings.dimensions[at].side
      }
      some(layout) => axes.map(axis => headings.dimensions[axis.source].name)
          == layout.rows + layout.columns
        and every at, axis in axes { (axis.side is :row) == (at < layout.rows.size) }
    }
    // The categories are those that were chosen, in that order, or else all of them.
    and (every choice in request.selection {
      any axis in axes {
        is_as_chosen(headings.dimensions[axis.source], axis.kept, choice)
      }
    })
    and every axis in axes {
      is_whole_unless_chosen(headings.dimensions[axis.source], axis.kept, request.selection)
    }
}
