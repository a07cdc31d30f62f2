// Reads and writes statistical tables as text, and slices, pivots and groups them.

import ./src/document { document }
import ./src/faults { BadTable }
import ./src/headings { Headings }
import ./src/narrow { leave_out_empty }
import ./src/pivot { rearrange }
import ./src/plan { make_plan }
import ./src/promises
import ./src/reader { read_table }
import ./src/request { BadRequest, Request }
import ./src/totals { Words, add_up, regroup }
import ./src/writer { write_table }

// Checks a whole table, and returns its title and dimensions, from which to make a request.
export fn describe(text: Str) -> Headings fails BadTable {
  claim if succeeds { result.are_in(document(text)) and document(text).is_whole() }
  claim if fails bad { bad.fault.quotes_only(document(text).all_labels()) }

  source = read_table(text)
  proof promises.text_has_same_cells(source.headings, document(text))
  source.headings
}

// Reads a table, and writes the cells that `request` selects or groups, in the layout that it asks
// for, and without the empty categories of the dimensions that it names for that.
export fn extract(text: Str, request: Request) -> Text fails BadTable | BadRequest {
  spec stored = document(text)
  spec written = document(result)
  spec is_ungrouped = request.groupings.is_empty()

  // In both texts the values fit the dimensions, and aren't cut short.
  claim if succeeds { stored.is_whole() and written.is_whole() }

  // The new table has the old one's title, and the shape that was asked for.
  claim if succeeds { written.headings.first() == stored.headings.first() }
  claim if succeeds { promises.has_layout(stored, written, request) }
  claim if succeeds { promises.has_selection(stored, written, request) }

  // Without groups, each of its cells has the labels of a stored cell, and that cell's word and
  // footnotes. Of a confidential word it has just the marks.
  claim if succeeds and is_ungrouped { promises.invents_no_cell(stored, written) }
  claim if succeeds and is_ungrouped { promises.keeps_values(stored, written) }
  claim if succeeds and is_ungrouped { promises.keeps_footnotes(stored, written) }

  // Nor does it lack a category of any chosen cell that is confidential, or has a figure other than
  // zero.
  claim if succeeds and is_ungrouped { promises.loses_only_empty(stored, written, request) }

  // With groups, each of its cells has the footnotes that its parts have between them.
  claim if succeeds and not is_ungrouped {
    promises.has_footnotes_of_parts(stored, written, request)
  }

  // No confidential figure is written, even as a fill that no cell has. Of the stored text, a
  // refusal quotes only labels.
  claim if succeeds and is_ungrouped { promises.writes_no_secret(stored, written) }
  claim if succeeds { promises.hides_confidential(written) }
  claim if fails BadTable(bad) { bad.fault.quotes_only(stored.all_labels()) }
  claim if fails BadRequest(bad) { bad.quotes_only(request, stored.all_labels()) }

  source = read_table(text)
  whole = make_plan(source, request)
  (plan, narrowing) = leave_out_empty(source, request, whole)

  var words = Words()  // A grouped answer borrows its cells from here.
  answer = match plan.grouped {
    none => rearrange(source, plan.axes)
    some(grouped) => {
      proof promises.groups_can_be_written(source.headings, narrowing.narrower, plan.axes, grouped)
      spans = add_up(source, grouped, edit words)
      regroup(source, grouped, words, spans)
    }
  }

  out = write_table(answer)

  // The answer keeps the promises for what remains of the request, and so for the request itself.
  proof {
    was = source.headings
    now = document(out)
    narrower = narrowing.narrower
    if plan.grouped is some(grouped) {
      promises.grouping_is_met(stored, was, narrower, plan.axes, grouped, now)
      promises.footnotes_are_found(stored, was, source.notes, narrower, plan.axes, grouped, now)
    } else {
      promises.request_is_met(stored, was, narrower, plan.axes, answer.headings, now)
      promises.cells_are_found(stored, was, plan.axes, answer.headings, now)
    }

    promises.narrowing_is_met(stored, was, request, narrowing.left_out, narrower, now)
    promises.only_empty_are_lost(stored, source, request, narrowing.left_out, narrower, now)
  }

  out
}
