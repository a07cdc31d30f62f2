// Why a count of a category's exceptions tells whether all of its cells are exceptions.

part of emptiness

spec fn cell_at(position: Int, sizes: [Size]) -> List<Size> {
  claim result.size == sizes.size
  claim if 0 <= position < product(sizes) {
    is_cell(result, sizes) and run_index(result, sizes) == position
  }

  last = sizes.last() else return []
  size = max(last, 1)
  cell_at(position / size, sizes[..sizes.size - 1]) + [Size.of(position % size) else 0]
}

spec fn is_in_category(position: Int, sizes: [Size], at: Int, category: Int) -> Bool {
  cell_at(position, sizes).get(at) is some(index) and index == category
}

spec fn are_counts(counts: [List<Int>], positions: [Int], sizes: [Size]) -> Bool {
  counts.size == sizes.size and every at, size in sizes {
    counts[at].size == size and every category in 0..size {
      counts[at][category]
        == positions.count(position => is_in_category(position, sizes, at, category))
    }
  }
}

// A cell's position among those of its own category in the dimension `at`.
spec fn position_within(position: Int, sizes: [Size], at: Int) -> Int {
  if not 0 <= at < sizes.size { return 0 }
  run_index(cell_at(position, sizes).with_item_at(at, 0), sizes.with_item_at(at, 1))
}

proof fn categories_are_equal_parts(sizes: [Size], at: Size) {
  require at < sizes.size
  claim product(sizes.with_item_at(at, 1)) * sizes[at] == product(sizes)

  last = sizes.size - 1
  if at < last { categories_are_equal_parts(sizes[..last], at) }
}

proof fn positions_differ_within(a: Int, b: Int, sizes: [Size], at: Size, category: Size) {
  require at < sizes.size, 0 <= a < product(sizes), 0 <= b < product(sizes)
  require is_in_category(a, sizes, at, category), is_in_category(b, sizes, at, category)
  claim 0 <= position_within(a, sizes, at) < product(sizes.with_item_at(at, 1))
  claim (position_within(a, sizes, at) == position_within(b, sizes, at)) == (a == b)

  first = cell_at(a, sizes).with_item_at(at, 0)
  second = cell_at(b, sizes).with_item_at(at, 0)
  grid.position_is_inside(first, sizes.with_item_at(at, 1))
  grid.positions_differ(first, second, sizes.with_item_at(at, 1))
}

proof fn category_has_limit(positions: [Int], sizes: [Size], at: Size, category: Size) {
  require at < sizes.size, positions.all_distinct(position => position)
  require every position in positions {
    0 <= position < product(sizes) and is_in_category(position, sizes, at, category)
  }

  claim positions.size <= product(sizes.with_item_at(at, 1))

  prove every a in positions {
    0 <= position_within(a, sizes, at) < product(sizes.with_item_at(at, 1))
  } by {
    positions_differ_within(a, a, sizes, at, category)
  }

  prove every i in 0..positions.size, j in 0..positions.size {
    (position_within(positions[i], sizes, at) == position_within(positions[j], sizes, at))
      == (i == j)
  } by {
    positions_differ_within(positions[i], positions[j], sizes, at, category)
  }

  pigeonhole_in_range(
    positions,
    position => position_within(position, sizes, at),
    0,
    product(sizes.with_item_at(at, 1)),
  )
}

// A cell that is among `positions` is counted, and one that isn't leaves its category short.
proof fn count_tells_cell(positions: [Int], sizes: [Size], cell: [Size], at: Size) {
  require at < sizes.size, is_cell(cell, sizes), positions.all_distinct(position => position)
  require every position in positions { 0 <= position < product(sizes) }

  spec own = run_index(cell, sizes)
  spec count = positions.count(position => is_in_category(position, sizes, at, cell[at]))
  claim if any position in positions { position == own } {
    count > 0
  } else {
    count < product(sizes) / sizes[at]
  }

  grid.position_is_inside(cell, sizes)
  grid.positions_differ(cell, cell_at(own, sizes), sizes)
  categories_are_equal_parts(sizes, at)
  if not any position in positions { position == own } {
    category_has_limit(
      positions.filter(position => is_in_category(position, sizes, at, cell[at])) + [own],
      sizes,
      at,
      cell[at],
    )
  }
}
