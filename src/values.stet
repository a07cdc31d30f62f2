// A table's cells. A cell's position is its index in the long run of values.

import ./cell { Cell }

pub data Entry { position: Int, cell: Cell }

// Each position that has no entry holds `fill`, so a sparse table takes memory for what its text
// lists and not for its size.
pub data Values { count: Int, fill: Cell, entries: List<Entry> }
  where count >= 1,
    every entry in entries { 0 <= entry.position < count },
    every i in 1..entries.size { entries[i - 1].position < entries[i].position }

pub spec fn Values.at(self, position: Int) -> Cell {
  match @entries.first_where(entry => entry.position == position) {
    some(entry) => entry.cell
    none => @fill
  }
}

// A position has at most one entry.
pub proof fn entries_are_cells(values: Values) {
  claim every entry in values.entries { values.at(entry.position) == entry.cell }
}

// Calls `visit` with the cell at every position, in order.
pub fn Values.visit_all(self, visit: fn(Entry)) {
  var next = 0
  for entry in @entries {
    for position in next..entry.position { visit(Entry { position, cell: @fill }) }
    visit(entry)
    next = entry.position + 1
  }

  for position in next..@count { visit(Entry { position, cell: @fill }) }
}
