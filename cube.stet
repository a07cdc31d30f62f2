// Reads and writes statistical tables as text, and slices and pivots them.

import ./src/faults { BadTable }
import ./src/headings { Headings }
import ./src/pivot { rearrange }
import ./src/plan { make_plan }
import ./src/reader { read_table }
import ./src/request { BadRequest, Request }
import ./src/writer { write_table }

// Checks a whole table, and returns its title and dimensions, from which to make a request.
export fn describe(text: Str) -> Headings fails BadTable { read_table(text).headings }

// Reads a table, and writes the cells that `request` selects in the layout that it asks for.
export fn extract(text: Str, request: Request) -> Text fails BadTable | BadRequest {
  source = read_table(text)
  write_table(rearrange(source, make_plan(source.headings, request)))
}
