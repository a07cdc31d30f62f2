// Tells which of a table's categories are empty, without visiting the cells that hold its fill.

import ./grid { is_cell, product, run_index }
import ./values { Values, entries_are_cells }

part proofs/emptiness

// Which of a table's cells are empty. Each is like the fill in that, unless its position is one of
// `exceptions`. Those are in any order, and none comes twice.
pub data Emptiness { count: Int, is_fill_empty: Bool, exceptions: List<Int> }
  where every position in exceptions { 0 <= position < count }

pub fn Emptiness.of(values: Values) -> Emptiness {
  claim result.exceptions.all_distinct(position => position)
  claim every position: Int { result.is_empty(position) == values.at(position).is_empty() }

  is_fill_empty = values.fill.is_empty()
  var exceptions = List<Int>()
  for done, entry in values.entries {
    invariant exceptions.all_distinct(position => position)
    invariant every position: Int {
      (any exception in exceptions { exception == position })
        == any earlier in values.entries[..done] {
          earlier.position == position and earlier.cell.is_empty() != is_fill_empty
        }
    }

    if entry.cell.is_empty() != is_fill_empty { exceptions.push(entry.position) }
  }

  proof entries_are_cells(values)
  Emptiness { count: values.count, is_fill_empty, exceptions }
}

// Returns, for each dimension, whether each of its categories has only empty cells.
pub fn Emptiness.by_category(self, sizes: [Size]) -> List<List<Bool>> {
  require @count == grid.cell_count(sizes)
  claim result.size == sizes.size and every at, size in sizes { result[at].size == size }
  claim every cell: [Size], at: Size {
    if @exceptions.all_distinct(position => position)
        and is_cell(cell, sizes)
        and at < sizes.size
        and not @is_empty(run_index(cell, sizes)) {
      not result[at][cell[at]]
    }
  } by {
    count_tells_cell(@exceptions, sizes, cell, at)
  }

  count_by_category(@exceptions, sizes).map(counts => counts.map(count => {
    if @is_fill_empty { count == 0 } else { count == @count / counts.size }
  }))
}

// Returns, for each dimension, how many of `positions` are in each of its categories.
fn count_by_category(positions: [Int], sizes: [Size]) -> List<List<Int>> {
  proved require every position in positions { 0 <= position < product(sizes) }
  claim are_counts(result, positions, sizes)

  var counts = sizes.map(size => List.filled(size, 0))
  var coordinates = List.filled(sizes.size, Size(0))
  for done, position in positions {
    invariant are_counts(counts, positions[..done], sizes)

    grid.locate(position, sizes, edit coordinates)
    proof grid.positions_differ(coordinates, cell_at(position, sizes), sizes)
    spec before = counts
    for at, category in coordinates {
      invariant counts.size == sizes.size and every other, size in sizes {
        counts[other].size == size and every one in 0..size {
          counts[other][one]
            == before[other][one] + if other < at and one == coordinates[other] { 1 } else { 0 }
        }
      }

      counts[at][category] += 1
    }
  }

  counts
}

// ## Terms for the claims

pub spec fn Emptiness.is_empty(self, position: Int) -> Bool {
  @is_fill_empty != any exception in @exceptions { exception == position }
}
