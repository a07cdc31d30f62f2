// Why positions and coordinates lead to one another.

part of grid

// No two cells share a position.
pub proof fn positions_differ(a: [Size], b: [Size], sizes: [Size]) {
  require is_cell(a, sizes), is_cell(b, sizes)
  claim (run_index(a, sizes) == run_index(b, sizes)) == (a == b)

  if sizes.size > 0 {
    last = sizes.size - 1
    positions_differ(a[..last], b[..last], sizes[..last])
  }
}

pub proof fn position_is_inside(cell: [Size], sizes: [Size]) {
  require is_cell(cell, sizes)
  claim run_index(cell, sizes) < product(sizes)

  if sizes.size > 0 {
    position_is_inside(cell[..sizes.size - 1], sizes[..sizes.size - 1])
  }
}

// The position that comes of going on from `start` through more dimensions.
spec fn continued(start: Int, coordinates: [Size], sizes: [Size]) -> Int {
  if sizes.is_empty() or coordinates.is_empty() { return start }
  continued(start * sizes[0] + coordinates[0], coordinates[1..], sizes[1..])
}

proof fn continues_index(coordinates: [Size], sizes: [Size], at: Int) {
  require coordinates.size == sizes.size, 0 <= at <= sizes.size
  claim continued(run_index(coordinates[..at], sizes[..at]), coordinates[at..], sizes[at..])
    == run_index(coordinates, sizes)
  decreases sizes.size - at

  if at < sizes.size { continues_index(coordinates, sizes, at + 1) }
}
