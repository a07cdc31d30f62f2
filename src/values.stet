// A table's cells. A cell's position is its index in the long run of values.

import ./cell { Cell }

part proofs/values

pub data Entry { position: Int, cell: Cell }

// Each position that has no entry holds `fill`, so a sparse table takes memory for what its text
// lists and not for its size.
pub data Values { count: Int, fill: Cell, entries: List<Entry> }
  where count >= 1,
    every entry in entries { 0 <= entry.position < count },
    every i in 1..entries.size { entries[i - 1].position < entries[i].position }

// Calls `visit` with every position and its cell, in order.
pub fn Values.visit_all(self, visit: fn(Int, Cell)) {
  var next = 0
  for at, entry in @entries {
    invariant next == if at == 0 { 0 } else { @entries[at - 1].position + 1 }

    proof gap_has_fill(self, at)
    for position in next..entry.position { visit(position, @fill) }
    visit(entry.position, entry.cell)
    next = entry.position + 1
  }

  proof gap_has_fill(self, @entries.size)
  for position in next..@count { visit(position, @fill) }
}

// Leaves out each entry that is the same as the fill. Whether a file lists one could depend on a
// secret, as with `5c` in a table of `0c`.
pub fn Values.listed(self) -> List<Entry> { @entries.filter(entry => entry.cell != @fill) }

// ## Terms for the claims

pub spec fn Values.at(self, position: Int) -> Cell {
  match @entries.first_where(entry => entry.position == position) {
    some(entry) => entry.cell
    none => @fill
  }
}

pub spec fn Values.has_text(self, text: [u8]) -> Bool {
  @fill.text == text or any entry in @entries { entry.cell.text == text }
}

// Whether each cell that `self` keeps is one that `other` keeps.
pub spec fn Values.comes_from(self, other: Values) -> Bool {
  @fill == other.fill and every entry in @entries { other.has_text(entry.cell.text) }
}
