// Checks a request against a table's headings, and turns its names into indexes.

import ./headings { Dimension, Headings, Side }
import ./request { BadRequest, Choice, Layout, Request }

// One dimension of the new table. `source` is its index in the old table, `kept` has the old index
// of each of its categories, and `new_index` leads back from each old category that is kept.
pub data Axis { source: Size, side: Side, kept: List<Size>, new_index: List<Size?> }

// Returns the new table's dimensions in order.
pub fn make_plan(headings: Headings, request: Request) -> List<Axis> {
  kept = kept_categories(headings, request.selection)
  sizes = headings.sizes()
  arrange(headings, request.layout).map(((source, side)) => {
    Axis { source, side, kept: kept[source], new_index: invert(kept[source], sizes[source]) }
  })
}

// Returns each new dimension's index in the old table, and its side.
fn arrange(headings: Headings, requested: Layout?) -> List<(Size, Side)> {
  dimensions = headings.dimensions
  layout =
    requested else return List.filled_by(dimensions.size, at => (Size(at), dimensions[at].side))
  sources = find_dimensions(headings, layout.rows + layout.columns)
  List.filled_by(sources.size, at => {
    (sources[at], if at < layout.rows.size { Side.row } else { Side.column })
  })
}

fn invert(kept: [Size], old_size: Size) -> List<Size?> {
  var new_index = List<Size?>.filled(old_size, none)
  for at, category in kept { new_index[category] = at }
  new_index
}

// Returns the categories to keep for each of the old table's dimensions.
fn kept_categories(headings: Headings, selection: [Choice]) -> List<List<Size>> {
  var kept = headings.dimensions.map(dimension => all_categories(dimension))
  indexes = headings.dimension_indexes()
  var is_chosen = List.filled(kept.size, false)
  for choice in selection {
    source = indexes.get(choice.dimension) else fail BadRequest.unknown_dimension(choice.dimension)
    if is_chosen[source] { fail BadRequest.dimension_chosen_twice(choice.dimension) }
    is_chosen[source] = true
    kept[source] = find_categories(headings.dimensions[source], choice.categories)
  }

  kept
}

fn all_categories(dimension: Dimension) -> List<Size> {
  List.filled_by(dimension.categories.size, index => Size(index))
}

fn find_categories(dimension: Dimension, labels: [Text]) -> List<Size> {
  if labels.is_empty() { fail BadRequest.nothing_chosen(dimension.name) }
  indexes = dimension.category_indexes()
  var found = List<Size>(), is_found = List.filled(dimension.categories.size, false)
  for label in labels {
    index = indexes.get(label) else fail BadRequest.unknown_category(dimension.name, label)
    if is_found[index] { fail BadRequest.category_chosen_twice(dimension.name, label) }
    is_found[index] = true
    found.push(index)
  }

  found
}

// Returns the index of each of `names`, which have to name every dimension once. Leaving one out
// would lose a label, or put several values in one cell.
fn find_dimensions(headings: Headings, names: [Text]) -> List<Size> {
  indexes = headings.dimension_indexes()
  var found = List<Size>(), is_found = List.filled(headings.dimensions.size, false)
  for name in names {
    index = indexes.get(name) else fail BadRequest.unknown_dimension(name)
    if is_found[index] { fail BadRequest.placed_twice(name) }
    is_found[index] = true
    found.push(index)
  }

  if is_found.find(false) is some(index) {
    fail BadRequest.not_placed(headings.dimensions[index].name)
  }

  found
}
