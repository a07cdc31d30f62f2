// Writes every category and group that a request asks for, whether or not it's empty.

import ./axes { plan_axes }
import ./document { Document, document }
import ./groups { plan_groups }
import ./limit { is_too_large }
import ./notes { notes_are_in, notes_fit }
import ./pivot { rearrange }
import ./promises
import ./reader { is_read_from, keeps_no_secret }
import ./request { BadRequest, Request }
import ./tables { Table }
import ./totals { Words, add_up, regroup }
import ./writer { write_table }

// `stored` is what the text that `source` was read from says. `extract` explains the claims.
pub fn write_answer(source: Table, request: Request, stored: ProofOnly<Document>) -> Text {
  spec written = document(result)
  spec is_ungrouped = request.groupings.is_empty()
  proved require source.headings.are_in(stored), source.headings.is_sound()
  proved require notes_are_in(source.notes, source.headings, stored.headings),
    notes_fit(source.notes, source.headings.sizes()),
    source.notes.all(note => not note.text.bytes.has('\n'))
  proved require is_read_from(source.values, stored.values),
    keeps_no_secret(source.values, stored.values)

  claim if succeeds { stored.is_whole() and written.is_whole() }
  claim if succeeds { written.headings.first() == stored.headings.first() }
  claim if succeeds { promises.has_layout(stored, written, request) }
  claim if succeeds { promises.has_selection(stored, written, request) }
  claim if succeeds and is_ungrouped { promises.invents_no_cell(stored, written) }
  claim if succeeds and is_ungrouped { promises.keeps_values(stored, written) }
  claim if succeeds and is_ungrouped { promises.keeps_footnotes(stored, written) }
  claim if succeeds and is_ungrouped { promises.writes_no_secret(stored, written) }
  claim if succeeds and not is_ungrouped {
    promises.has_footnotes_of_parts(stored, written, request)
  }

  claim if succeeds { promises.hides_confidential(written) }
  claim if fails bad { bad.quotes_only(request, stored.all_labels()) }

  axes = plan_axes(source.headings, request)
  if not request.groupings.is_empty() {
    grouped = plan_groups(source.headings, axes, request)
    proof promises.groups_can_be_written(source.headings, request, axes, grouped)
    if is_too_large(source, grouped) { fail BadRequest.too_large }
    var words = Words()
    spans = add_up(source, grouped, edit words)
    totals = write_table(regroup(source, grouped, words, spans))
    proof {
      promises.grouping_is_met(stored, source.headings, request, axes, grouped, document(totals))
      promises.footnotes_are_found(
        stored,
        source.headings,
        source.notes,
        request,
        axes,
        grouped,
        document(totals),
      )
    }

    return totals
  }

  target = rearrange(source, axes)
  out = write_table(target)
  proof {
    promises.request_is_met(stored, source.headings, request, axes, target.headings, document(out))
    promises.cells_are_found(stored, source.headings, axes, target.headings, document(out))
  }

  out
}
