// A whole table, as it is between reading and writing.

import ./cell { Cell }
import ./grid
import ./headings { Headings }
import ./notes { Note }
import ./values { Values }

pub data Table { headings: Headings, notes: List<Note>, values: Values }
  where values.count == grid.cell_count(headings.sizes())

// ## Terms for the claims

pub spec fn Table.cell(self, coordinates: [Size]) -> Cell {
  @values.at(grid.run_index(coordinates, @headings.sizes()))
}
