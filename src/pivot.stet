// Slices and pivots a table by a plan.

import ./axes { Axis, are_axes }
import ./broaden { broaden, is_broadest }
import ./cell { Cell }
import ./grid { is_cell, product, run_index }
import ./headings { Dimension, Headings }
import ./notes { Note, Place, fits, has_note, is_in, is_in_any, notes_fit }
import ./tables { Table }
import ./values { Entry, Values, entries_are_cells }

part proofs/pivot

pub fn rearrange(source: Table, axes: [Axis]) -> Table {
  proved require are_axes(axes, source.headings.sizes())
  proved require notes_fit(source.notes, source.headings.sizes())

  // The new table has the plan's shape, so a cell has the same labels as it had before.
  claim result.headings.sizes() == new_sizes(axes)
  claim is_moved(source.headings, axes, result.headings)
  claim notes_fit(result.notes, new_sizes(axes))

  // It has no title, label, footnote or value that the old one didn't have.
  claim result.values.comes_from(source.values)
  claim result.headings.title == source.headings.title
  claim if source.headings.is_sound() and axes.all_distinct(axis => axis.source) {
    result.headings.is_sound()
  }

  claim every note in result.notes {
    any old_note in source.notes { old_note.text == note.text }
  }

  // A cell has the same text as it had before.
  claim every before: [Size], after: [Size] {
    if moves_to(before, after, source.headings.sizes(), axes) {
      result.cell(after) == source.cell(before)
    }
  }

  // A cell has each footnote that it had before, and no other.
  claim every before: [Size], after: [Size], text: Text {
    if moves_to(before, after, source.headings.sizes(), axes) {
      has_note(after, text, result.notes) == has_note(before, text, source.notes)
    }
  }

  // Each footnote is attached once, at the broadest level where it applies.
  claim if source.notes.all_distinct(note => note.text) {
    result.notes.all_distinct(note => note.text)
  }

  claim every note in result.notes { is_broadest(note.places, new_sizes(axes)) }

  old_sizes = source.headings.sizes()
  Table {
    headings: move_headings(source.headings, axes),
    notes: move_notes(source.notes, old_sizes, axes),
    values: move_values(source.values, old_sizes, axes),
  }
}

fn new_sizes(axes: [Axis]) -> List<Size> { axes.map(axis => Size(axis.kept.size)) }

pub fn move_headings(headings: Headings, axes: [Axis]) -> Headings {
  claim is_moved(headings, axes, result) and result.sizes() == new_sizes(axes)
  claim result.title == headings.title
  claim if headings.is_sound()
      and are_axes(axes, headings.sizes())
      and axes.all_distinct(axis => axis.source) {
    result.is_sound()
  }

  dimensions = axes.map(axis => {
    from_dimension = headings.dimensions[axis.source]
    categories = axis.kept.map(index => from_dimension.categories[index])
    Dimension { name: from_dimension.name, side: axis.side, categories }
  })

  Headings { title: headings.title, dimensions }
}

// Only the entries are moved, so the time doesn't depend on how many cells hold the fill.
pub fn move_values(values: Values, old_sizes: [Size], axes: [Axis]) -> Values {
  proved require are_axes(axes, old_sizes), values.count == product(old_sizes)
  claim result.comes_from(values)
  claim every before: [Size], after: [Size] {
    if moves_to(before, after, old_sizes, axes) {
      result.at(run_index(after, new_sizes(axes))) == values.at(run_index(before, old_sizes))
    }
  }

  sizes = new_sizes(axes)
  var from_cell = List.filled(old_sizes.size, Size(0)), to_cell = List.filled(axes.size, Size(0))
  var entries = List<Entry>()
  for done, entry in values.entries {
    invariant are_moved(values.entries[..done], entries, old_sizes, axes)

    grid.locate(entry.position, old_sizes, edit from_cell)
    is_selected = move_cell(from_cell, axes, edit to_cell)

    // Positions are unique in both tables, so this entry lands on its own cell and on no other.
    prove every before: [Size], after: [Size] {
      if moves_to(before, after, old_sizes, axes) {
        (entry.position == run_index(before, old_sizes))
          == (is_selected and run_index(to_cell, sizes) == run_index(after, sizes))
      }
    } by {
      grid.positions_differ(before, from_cell, old_sizes)
      if is_selected { grid.positions_differ(after, to_cell, sizes) }
    }

    if is_selected {
      entries.push(Entry { position: grid.position_of(to_cell, sizes), cell: entry.cell })
    }
  }

  entries.sort_by_int(entry => entry.position)
  prove are_moved(values.entries, entries, old_sizes, axes)
  moved = Values { count: grid.cell_count(sizes), fill: values.fill, entries }
  proof entries_are_cells(values)
  moved
}

// Works out a cell's new coordinates, or returns false if it isn't selected.
fn move_cell(before: [Size], axes: [Axis], edit after: [Size]) -> Bool {
  require after.size == axes.size
  proved require every axis in axes {
    axis.source < before.size and before[axis.source] < axis.new_index.size
  }

  claim result == every axis in axes { axis.new_index[before[axis.source]] is not none }
  claim if result {
    every at, axis in axes { axis.new_index[before[axis.source]] == after[at] }
  }

  for at, axis in axes {
    after[at] = axis.new_index[before[axis.source]] else return false
  }

  true
}

fn move_notes(notes: [Note], old_sizes: [Size], axes: [Axis]) -> List<Note> {
  proved require are_axes(axes, old_sizes), notes_fit(notes, old_sizes)
  claim cover_alike(notes, result, old_sizes, axes)
  claim notes_fit(result, new_sizes(axes))
  claim if notes.all_distinct(note => note.text) { result.all_distinct(note => note.text) }
  claim every note in result { is_broadest(note.places, new_sizes(axes)) }
  claim every note in result {
    any old_note in notes { old_note.text == note.text }
  }

  var moved = List<Note>()
  for note in notes {
    if move_note(note, old_sizes, axes) is some(new_note) { moved.push(new_note) }
  }

  moved
}

// Returns none if the footnote covers no selected cell.
fn move_note(note: Note, old_sizes: [Size], axes: [Axis]) -> Note? {
  proved require are_axes(axes, old_sizes), every place in note.places { fits(place, old_sizes) }
  claim if result is some(moved) { is_broadest(moved.places, new_sizes(axes)) }
  claim if result is some(moved) {
    moved.text == note.text and every place in moved.places { fits(place, new_sizes(axes)) }
  }

  claim every before: [Size], after: [Size] {
    if moves_to(before, after, old_sizes, axes) {
      is_in_any(before, note.places) == (result is some(moved) and is_in_any(after, moved.places))
    }
  }

  places = note.places.filter_map(place => move_place(place, old_sizes, axes))
  if places.is_empty() { return none }
  Note { text: note.text, places: broaden(places, new_sizes(axes)) }
}

// Returns none if the place has no selected cell.
fn move_place(place: Place, old_sizes: [Size], axes: [Axis]) -> Place? {
  require place.size == old_sizes.size
  proved require are_axes(axes, old_sizes), fits(place, old_sizes)
  claim if result is some(moved) { fits(moved, new_sizes(axes)) }
  claim every before: [Size], after: [Size] {
    if moves_to(before, after, old_sizes, axes) {
      is_in(before, place) == (result is some(moved) and is_in(after, moved))
    }
  }

  var moved = Place()
  for done, axis in axes {
    invariant moved.size == done
    invariant every at in 0..done {
      match place[axes[at].source] {
        some(category) => moved[at] is not none and moved[at] == axes[at].new_index[category]
        none => moved[at] is none
      }
    }

    match place[axis.source] {
      some(category) => moved.push(try axis.new_index[category])
      none => moved.push(none)
    }
  }

  moved
}

// ## Terms for the claims

// Whether the plan takes the cell at `before` in the old table to `after` in the new one.
pub spec fn moves_to(before: [Size], after: [Size], old_sizes: [Size], axes: [Axis]) -> Bool {
  is_cell(before, old_sizes) and after.size == axes.size and every at, axis in axes {
    axis.source < before.size
      and after[at] < axis.kept.size
      and axis.kept[after[at]] == before[axis.source]
  }
}

// Whether `target` has the dimensions and categories that the plan takes from `source`.
pub spec fn is_moved(source: Headings, axes: [Axis], target: Headings) -> Bool {
  target.dimensions.size == axes.size and every at, axis in axes {
    source.dimensions.get(axis.source) is some(was)
      and target.dimensions[at].name == was.name
      and target.dimensions[at].side == axis.side
      and target.dimensions[at].categories.size == axis.kept.size
      and every to, from in axis.kept {
        was.categories.get(from) == target.dimensions[at].categories[to]
      }
  }
}
