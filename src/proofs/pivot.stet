// What holds of the entries and the footnotes as they are moved.

part of pivot

// Whether each selected cell has an entry in both lists, with the same text, or in neither.
spec fn are_moved(
  old_entries: [Entry],
  new_entries: [Entry],
  old_sizes: [Size],
  axes: [Axis],
) -> Bool {
  every before: [Size], after: [Size], cell: Cell {
    if moves_to(before, after, old_sizes, axes) {
      lists(old_entries, run_index(before, old_sizes), cell)
        == lists(new_entries, run_index(after, new_sizes(axes)), cell)
    }
  }
}

spec fn lists(entries: [Entry], position: Int, cell: Cell) -> Bool {
  any entry in entries { entry.position == position and entry.cell == cell }
}

spec fn cover_alike(old_notes: [Note], new_notes: [Note], old_sizes: [Size], axes: [Axis]) -> Bool {
  every before: [Size], after: [Size], text: Text {
    if moves_to(before, after, old_sizes, axes) {
      has_note(after, text, new_notes) == has_note(before, text, old_notes)
    }
  }
}
