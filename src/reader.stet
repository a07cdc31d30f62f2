// Reads a table from its text, and checks it. README.md defines the format.

import ./faults { BadTable }
import ./headings { Dimension, Headings, Side }
import ./scanner { Scanner }

pub fn read_headings(edit input: Scanner) -> Headings {
  if not input.accept("table") { fail input.error(:expected("`table` and a title")) }
  title = input.label()
  input.end_line()

  var dimensions = List<Dimension>(), names = Set<Text>(), cell_count = 1
  while accept_side(edit input) is some(side) {
    if side is :row and dimensions.last()?.side == :column { fail input.error(:row_after_column) }
    name = input.label()
    if not names.add(name) { fail input.error(:repeated_dimension(name)) }
    input.sign(":")
    categories = read_categories(edit input)
    cell_count = cell_count.checked_mul(categories.size) else fail input.error(:too_many_cells)
    dimensions.push(Dimension { name, side, categories })
    input.end_line()
  }

  Headings { title, dimensions }
}

fn accept_side(edit input: Scanner) -> Side? {
  if input.accept("row") { :row } else if input.accept("column") { :column } else { none }
}

// Reads one or more labels, up to the end of the line.
fn read_categories(edit input: Scanner) -> List<Text> {
  var labels = Set<Text>()
  loop {
    label = input.label()
    if not labels.add(label) { fail input.error(:repeated_category(label)) }
    if input.is_at_line_end() { return labels.keys() }
  }
}
