// A whole table, as it is between reading and writing.

import ./headings { Headings }
import ./notes { Note }
import ./values { Values }

pub data Table { headings: Headings, notes: List<Note>, values: Values }
