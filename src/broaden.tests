test "places that add up to a category or to the table are replaced by it" {
  expect broaden([[0, 0], [0, 1], [0, 2]], [2, 3]) == [[0, none]]
  expect broaden([[0, none], [1, none]], [2, 3]) == [[none, none]]
}

test "a category and a cell can add up to another category" {
  expect broaden([[0, none], [1, 2]], [2, 3]) == [[0, none], [none, 2]]
}

test "a place that lacks one cell isn't widened" {
  expect broaden([[0, 0], [0, 2]], [2, 3]) == [[0, 0], [0, 2]]
}

test "a place that is repeated, or inside another, is dropped" {
  expect broaden([[1, 1], [1, none], [1, 1]], [3, 3]) == [[1, none]]
}

test "a dimension's only category isn't named" { expect broaden([[0, 1]], [1, 3]) == [[none, 1]] }

test "a table with 10^10 cells isn't searched cell by cell" {
  diagonal = List<Place>.filled_by(100, i => [i, i, i, i, none])
  years = List<Place>.filled_by(100, i => [none, none, none, none, i])
  expect broaden(diagonal + years, [100; 5]) == [[none, none, none, none, none]]
}

fn is_inside(inner: Place, outer: Place) -> Bool {
  List.filled_by(outer.size, at => outer[at] is none or outer[at] == inner[at]).all(fits => fits)
}

// Returns every cell of a table, each as a place.
fn all_cells(sizes: [Size]) -> List<Place> {
  var cells: List<Place> = [[]]
  for size in sizes {
    cells = cells.flat_map(cell => List<Place>.filled_by(size, i => cell + [i]))
  }

  cells
}

type Width = Size where 1 <= it <= 3

fn picked_place(pick: [u8; 4], sizes: [Size]) -> Place {
  List<Size?>.filled_by(4, at => {
    if pick[at] % 4 == 3 { none } else { Size(pick[at] % 4) % sizes[at] }
  })
}

test "broadened places cover the same cells, and can't be any broader" (
  widths: [Width; 4],
  picks: List<[u8; 4]>,
) {
  sizes = widths.map(width => Size(width))
  places = picks.map(pick => picked_place(pick, sizes))
  cells = all_cells(sizes)
  uncovered = cells.filter(cell => not places.any(place => is_inside(cell, place)))
  broadest = broaden(places, sizes)
  expect uncovered == cells.filter(cell => not broadest.any(place => is_inside(cell, place)))
  for place in broadest {
    expect broadest.count(other => is_inside(place, other)) == 1
    for at in 0..4 {
      var wider = copy place
      wider[at] = none
      expect wider == place or uncovered.any(cell => is_inside(cell, wider))
    }
  }
}

// Several answers may be broadest, so this keeps the search from changing which one is written.
test "each place in turn drops the categories that it can, from first to last" (
  widths: [Width; 4],
  picks: List<[u8; 4]>,
) {
  sizes = widths.map(width => Size(width))
  places = picks.map(pick => picked_place(pick, sizes))
  uncovered = all_cells(sizes).filter(cell => not places.any(place => is_inside(cell, place)))
  var expected = List<Place>()
  for place in places {
    var widest = copy place
    for at in 0..4 {
      widest[at] = none
      if uncovered.any(cell => is_inside(cell, widest)) { widest[at] = place[at] }
    }

    _ = expected.push_unique(widest)
  }

  expect broaden(places, sizes) == expected
}
