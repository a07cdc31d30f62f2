// The rule in README.md for a grouped answer that is too large to write.
//
// An answer can only outgrow the stored table by repeating things, and the repeats can be counted
// without making them. Only published text is measured, so a refusal can't depend on a secret.

import ./cell { Cell }
import ./grid
import ./groups { GroupedAxis, axes_fit, grouped_sizes }
import ./growth { notes_outgrow }
import ./notes { notes_fit }
import ./tables { Table }
import ./unlisted { Unlisted }
import ./values { Values }

const most_repeated_bytes = 1_000_000_000

// A byte that is counted takes less than four in memory, which slow/memory.sh checks. Even a short
// cell takes some, and a line is held with room for every dimension, whether or not it names it.
const least_length = 50
const line_overhead = 50
const line_overhead_per_dimension = 20

pub fn is_too_large(source: Table, axes: [GroupedAxis]) -> Bool {
  proved require axes_fit(axes, source.headings.sizes()),
    notes_fit(source.notes, source.headings.sizes())

  cell_count = checked_count(grouped_sizes(axes)) else return true
  repeats_over(most_repeated_bytes, source, axes, cell_count)
}

fn repeats_over(limit: Int, source: Table, axes: [GroupedAxis], cell_count: Int) -> Bool {
  proved require axes_fit(axes, source.headings.sizes()),
    notes_fit(source.notes, source.headings.sizes())

  room = limit - value_bytes(source.values, source.headings.sizes(), axes, cell_count)
  overhead = line_overhead + line_overhead_per_dimension * axes.size
  room < 0 or notes_outgrow(source.notes, source.headings, axes, overhead, room)
}

// Returns none if the cells are too many for the format to number.
fn checked_count(sizes: [Size]) -> Int? {
  var count = 1
  for size in sizes { count = try count.checked_mul(size) }
  count
}

// The bytes of a cell's text: its decimals with their point, and all the rest.
type Width { decimals: Int, rest: Int }

fn Width.of(cell: Cell) -> Width {
  figure = cell.figure()
  decimals = if figure == ".." { 0 } else { figure.size - figure.find_or_end('.') }
  Width { decimals, rest: cell.text.size - decimals }
}

fn Width.length(self) -> Int { max(@decimals + @rest, least_length) }

fn value_bytes(values: Values, old_sizes: [Size], axes: [GroupedAxis], cell_count: Int) -> i128 {
  proved require values.count == grid.product(old_sizes)

  fill = Width.of(values.fill)
  var repeats = Map<Width, i128>(), coordinates = List.filled(old_sizes.size, Size(0))
  repeats[fill] = Unlisted(values.fill, axes).exception_count()
  for entry in values.listed() {
    grid.locate(entry.position, old_sizes, edit coordinates)
    var copies = 1
    for axis in axes { copies *= axis.groups_with(coordinates[axis.source]).size }
    if fill.length() > max(entry.cell.text.size, least_length) {
      repeats.get_or_insert(fill, 0) += min(copies, 1)  // Even the first is that long.
    }

    if copies > 1 {
      own = Width.of(entry.cell)
      sum = Width { decimals: max(own.decimals, fill.decimals), rest: max(own.rest, fill.rest) }
      repeats.get_or_insert(sum, 0) += copies - 1
    }
  }

  // A sum may have the decimals of one part and the whole number of another.
  max(
    longest_first(repeats, cell_count, width => width.length()),
    longest_first(repeats, cell_count, width => width.decimals)
      + longest_first(repeats, cell_count, width => width.rest),
  )
}

// Repeats in one cell are added up, so only as many count as there are cells.
fn longest_first(repeats: Map<Width, i128>, cell_count: Int, length: fn(Width) -> Int) -> i128 {
  var bytes: i128 = 0, room = i128(cell_count)
  for entry in repeats.entry_list().sorted_by(entry => -length(entry.key)) {
    counted = min(entry.value, room)
    bytes += counted * length(entry.key)
    room -= counted
  }

  bytes
}
