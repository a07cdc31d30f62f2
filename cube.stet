// Reads and writes statistical tables as text, and slices, pivots and groups them.

import ./src/answer { write_answer }
import ./src/document { document }
import ./src/faults { BadTable }
import ./src/headings { Headings }
import ./src/narrow { find_left_out, narrowed }
import ./src/promises
import ./src/reader { read_table }
import ./src/request { BadRequest, Request }

// Checks a whole table, and returns its title and dimensions, from which to make a request.
export fn describe(text: Str) -> Headings fails BadTable {
  claim if succeeds { result.are_in(document(text)) and document(text).is_whole() }
  claim if fails bad { bad.fault.quotes_only(document(text).all_labels()) }

  source = read_table(text)
  proof promises.text_has_same_cells(source.headings, document(text))
  source.headings
}

// Reads a table, and writes the cells that `request` selects or groups, in the layout that it asks
// for, and without the empty categories of the dimensions that it names for that.
export fn extract(text: Str, request: Request) -> Text fails BadTable | BadRequest {
  spec stored = document(text)
  spec written = document(result)
  spec is_ungrouped = request.groupings.is_empty()

  // In both texts the values fit the dimensions, and aren't cut short.
  claim if succeeds { stored.is_whole() and written.is_whole() }

  // The new table has the old one's title, and the shape that was asked for.
  claim if succeeds { written.headings.first() == stored.headings.first() }
  claim if succeeds { promises.has_layout(stored, written, request) }
  claim if succeeds { promises.has_selection(stored, written, request) }

  // Without groups, each of its cells has the labels of a stored cell, and that cell's word and
  // footnotes. Of a confidential word it has just the marks.
  claim if succeeds and is_ungrouped { promises.invents_no_cell(stored, written) }
  claim if succeeds and is_ungrouped { promises.keeps_values(stored, written) }
  claim if succeeds and is_ungrouped { promises.keeps_footnotes(stored, written) }

  // Nor does it lack a category of any chosen cell that is confidential, or has a figure other than
  // zero.
  claim if succeeds and is_ungrouped { promises.loses_only_empty(stored, written, request) }

  // With groups, each of its cells has the footnotes that its parts have between them.
  claim if succeeds and not is_ungrouped {
    promises.has_footnotes_of_parts(stored, written, request)
  }

  // No confidential figure is written, even as a fill that no cell has. Of the stored text, a
  // refusal quotes only labels.
  claim if succeeds and is_ungrouped { promises.writes_no_secret(stored, written) }
  claim if succeeds { promises.hides_confidential(written) }
  claim if fails BadTable(bad) { bad.fault.quotes_only(stored.all_labels()) }
  claim if fails BadRequest(bad) { bad.quotes_only(request, stored.all_labels()) }

  source = read_table(text)
  if request.leave_out_empty.is_empty() {
    out = write_answer(source, request, proof_only(stored))
    proof promises.chosen_are_written(stored, request, document(out))
    return out
  }

  left_out = find_left_out(source, request)
  narrower = narrowed(request, source.headings, left_out)
  out = write_answer(source, narrower, proof_only(stored)) catch bad {
    // Near the limit, fewer groups can make more footnote lines.
    if bad is :too_large { fail bad }
    panic("a part of a sound request was refused")
  }

  proof {
    promises.narrowing_is_met(stored, source.headings, request, left_out, narrower, document(out))
    promises.only_empty_are_lost(stored, source, request, left_out, narrower, document(out))
  }

  out
}
