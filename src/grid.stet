// Converts between a cell's position in the run of values and its coordinates, which are the index
// of its category in each dimension. `sizes` has each dimension's number of categories.

pub fn cell_count(sizes: [Size]) -> Int {
  var count = 1
  for size in sizes { count *= size }
  count
}

pub fn position_of(coordinates: [Size], sizes: [Size]) -> Int {
  require coordinates.size == sizes.size

  var position = 0
  for at, size in sizes { position = position * size + coordinates[at] }
  position
}

// The caller gives the list to fill, since this runs once for each cell.
pub fn locate(position: Int, sizes: [Size], edit coordinates: [Size]) {
  require position >= 0, coordinates.size == sizes.size

  var rest = position
  for at, size in reverse sizes {
    coordinates[at] = rest % size
    rest /= size
  }
}
