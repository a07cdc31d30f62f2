// Tells which of a table's categories are empty, without visiting the cells that hold its fill.

import ./grid
import ./values { Values }

// Which of a table's cells are empty. Each is like the fill in that, unless its position is one of
// `exceptions`. Those are in any order, and none comes twice.
pub data Emptiness { count: Int, is_fill_empty: Bool, exceptions: List<Int> }
  where every position in exceptions { 0 <= position < count }

pub fn Emptiness.of(values: Values) -> Emptiness {
  is_fill_empty = values.fill.is_empty()
  var exceptions = List<Int>()
  for entry in values.entries {
    if entry.cell.is_empty() != is_fill_empty { exceptions.push(entry.position) }
  }

  Emptiness { count: values.count, is_fill_empty, exceptions }
}

// Returns, for each dimension, whether each of its categories has only empty cells.
pub fn Emptiness.by_category(self, sizes: [Size]) -> List<List<Bool>> {
  require @count == grid.cell_count(sizes)

  count_by_category(@exceptions, sizes).map(counts => counts.map(count => {
    if @is_fill_empty { count == 0 } else { count == @count / counts.size }
  }))
}

// Returns, for each dimension, how many of `positions` are in each of its categories.
fn count_by_category(positions: [Int], sizes: [Size]) -> List<List<Int>> {
  proved require every position in positions { 0 <= position < grid.product(sizes) }

  var counts = sizes.map(size => List.filled(size, 0))
  var coordinates = List.filled(sizes.size, Size(0))
  for position in positions {
    grid.locate(position, sizes, edit coordinates)
    for at, category in coordinates { counts[at][category] += 1 }
  }

  counts
}
