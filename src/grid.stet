// Converts between a cell's position in the run of values and its coordinates, which are the index
// of its category in each dimension. `sizes` has each dimension's number of categories.

part proofs/grid

pub fn cell_count(sizes: [Size]) -> Int {
  claim result == product(sizes)

  var count = 1
  for size in sizes { count *= size }
  count
}

pub fn position_of(coordinates: [Size], sizes: [Size]) -> Int {
  require coordinates.size == sizes.size
  claim result == run_index(coordinates, sizes)

  var position = 0
  for at, size in sizes { position = position * size + coordinates[at] }
  position
}

// The caller gives the list to fill, since this runs once for each cell.
pub fn locate(position: Int, sizes: [Size], edit coordinates: [Size]) {
  require position >= 0, coordinates.size == sizes.size
  proved require position < product(sizes)
  claim is_cell(coordinates, sizes) and run_index(coordinates, sizes) == position

  var rest = position
  for at, size in reverse sizes {
    invariant 0 <= rest < product(sizes[..at])
    invariant continued(rest, coordinates[at..], sizes[at..]) == position

    coordinates[at] = rest % size
    rest /= size
  }

  proof continues_index(coordinates, sizes, 0)
}

// ## Terms for the claims

pub spec fn is_cell(coordinates: [Size], sizes: [Size]) -> Bool {
  coordinates.size == sizes.size and every at in 0..sizes.size { coordinates[at] < sizes[at] }
}

pub spec fn product(sizes: [Size]) -> Int {
  claim result >= 0

  last = sizes.last() else return 1
  product(sizes[..sizes.size - 1]) * last
}

// Where the format puts a cell: the last dimension changes fastest.
pub spec fn run_index(coordinates: [Size], sizes: [Size]) -> Int {
  claim result >= 0

  if sizes.is_empty() or coordinates.size != sizes.size { return 0 }
  last = sizes.size - 1
  run_index(coordinates[..last], sizes[..last]) * sizes[last] + coordinates[last]
}
