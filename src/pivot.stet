// Slices and pivots a table by a plan.

import ./broaden { broaden }
import ./grid
import ./headings { Dimension, Headings }
import ./notes { Note, Place }
import ./plan { Axis }
import ./tables { Table }
import ./values { Entry, Values }

pub fn rearrange(source: Table, axes: [Axis]) -> Table {
  Table {
    headings: move_headings(source.headings, axes),
    notes: source.notes.filter_map(note => move_note(note, axes)),
    values: move_values(source.values, source.headings.sizes(), axes),
  }
}

fn new_sizes(axes: [Axis]) -> List<Size> { axes.map(axis => Size(axis.kept.size)) }

fn move_headings(headings: Headings, axes: [Axis]) -> Headings {
  dimensions = axes.map(axis => {
    from_dimension = headings.dimensions[axis.source]
    categories = axis.kept.map(index => from_dimension.categories[index])
    Dimension { name: from_dimension.name, side: axis.side, categories }
  })

  Headings { title: headings.title, dimensions }
}

// Only the entries are moved, so the time doesn't depend on how many cells hold the fill.
fn move_values(values: Values, old_sizes: [Size], axes: [Axis]) -> Values {
  sizes = new_sizes(axes)
  var old_coordinates = List.filled(old_sizes.size, Size(0))
  var new_coordinates = List.filled(axes.size, Size(0))
  var entries = List<Entry>()
  for entry in values.entries {
    grid.locate(entry.position, old_sizes, edit old_coordinates)
    if move_coordinates(old_coordinates, axes, edit new_coordinates) {
      entries.push(Entry { position: grid.position_of(new_coordinates, sizes), cell: entry.cell })
    }
  }

  entries.sort_by_int(entry => entry.position)
  Values { count: grid.cell_count(sizes), fill: values.fill, entries }
}

// Returns false if the cell isn't selected.
fn move_coordinates(old_coordinates: [Size], axes: [Axis], edit new_coordinates: [Size]) -> Bool {
  for at, axis in axes {
    new_coordinates[at] = axis.new_index[old_coordinates[axis.source]] else return false
  }

  true
}

// Returns none if the footnote covers no selected cell.
fn move_note(note: Note, axes: [Axis]) -> Note? {
  places = note.places.filter_map(place => move_place(place, axes))
  if places.is_empty() {
    none
  } else {
    Note { text: note.text, places: broaden(places, new_sizes(axes)) }
  }
}

// Returns none if the place has no selected cell.
fn move_place(place: Place, axes: [Axis]) -> Place? {
  var moved = Place()
  for axis in axes {
    match place[axis.source] {
      some(category) => moved.push(try axis.new_index[category])
      none => moved.push(none)
    }
  }

  moved
}
