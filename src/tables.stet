// A whole table, as it is between reading and writing.

import ./headings { Headings }
import ./values { Values }

pub data Table { headings: Headings, values: Values }
