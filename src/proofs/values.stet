// How the entries tell what each position holds.

part of values

// A position has at most one entry.
pub proof fn entries_are_cells(values: Values) {
  claim every entry in values.entries { values.at(entry.position) == entry.cell }
}

// The positions between the entry `at` and the one before it hold the fill.
pub proof fn gap_has_fill(values: Values, at: Int) {
  require 0 <= at <= values.entries.size

  spec start = if at == 0 { 0 } else { values.entries[at - 1].position + 1 }
  spec end = if at == values.entries.size { values.count } else { values.entries[at].position }
  claim every position in start..end { values.at(position) == values.fill }
  claim at == values.entries.size or values.at(end) == values.entries[at].cell
}
