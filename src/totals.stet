// Adds up a table's categories into groups, and writes the new table.

import ./cell { Cell }
import ./document { document }
import ./emptiness { Emptiness }
import ./faults { has_no_digit }
import ./gather { gather }
import ./grid
import ./group_notes { are_written_for_parts, group_notes }
import ./groups { GroupedAxis, axes_fit, grouped_headings, grouped_sizes }
import ./limit { is_too_large }
import ./notes { notes_fit }
import ./request { BadRequest }
import ./run { is_complete, values_in }
import ./tables { Table }
import ./tally { Tally }
import ./unlisted { Unlisted }
import ./values { Entry, Values }
import ./writer { write_table }

pub fn write_totals(source: Table, axes: [GroupedAxis]) -> Text {
  spec headings = grouped_headings(source.headings.title, axes)
  spec written = document(result)
  proved require headings.is_sound(), every note in source.notes { not note.text.bytes.has('\n') }
  proved require headings.sizes() == grouped_sizes(axes)
  proved require axes_fit(axes, source.headings.sizes()),
    notes_fit(source.notes, source.headings.sizes())
  claim if succeeds {
    headings.are_in(written) and is_complete(written.values, grid.product(headings.sizes()))
  }

  claim if succeeds {
    every word in values_in(written.values) { has_no_digit(word) or not word.has('c') }
  }

  claim if succeeds {
    are_written_for_parts(source.notes, axes, headings, written.headings)
  }

  claim if fails bad { bad is :too_large }

  if is_too_large(source, axes) { fail BadRequest.too_large }
  Totals { fill, words, spans } = add_up(source.values, source.headings.sizes(), axes)
  entries = entries_of(spans, words)
  write_table(Table {
    headings: grouped_headings(source.headings.title, axes),
    notes: group_notes(source.notes, source.headings.sizes(), axes),
    values: Values { count: grid.cell_count(grouped_sizes(axes)), fill: cell_of(fill), entries },
  })
}

// Tells which of the cells that `write_totals` would write are empty. One with no listed part is a
// multiple of the fill, so it's empty just if the fill is, and needn't be worked out.
pub fn find_empty_totals(source: Table, axes: [GroupedAxis]) -> Emptiness {
  proved require axes_fit(axes, source.headings.sizes()),
    notes_fit(source.notes, source.headings.sizes())
  claim if fails bad { bad is :too_large }

  if is_too_large(source, axes) { fail BadRequest.too_large }
  fill = Tally.of(source.values.fill)
  is_fill_empty = source.values.fill.is_empty()
  var exceptions = List<Int>()
  gather(source.values, source.headings.sizes(), axes, (position, listed) => {
    word = completed(listed, fill, part_count(position, axes))
    if cell_of(word).is_empty() != is_fill_empty { exceptions.push(position) }
  })

  Emptiness { count: grid.cell_count(grouped_sizes(axes)), is_fill_empty, exceptions }
}

// A Cell borrows its text, so this owns the new cells' words. `spans` is in order of position.
type Totals { fill: Text, words: Text, spans: List<Span> }

// Where a position's word is in `words`.
type Span { position: Int, start: Size, end: Size }

fn add_up(values: Values, old_sizes: [Size], axes: [GroupedAxis]) -> Totals {
  proved require values.count == grid.product(old_sizes)

  fill = Tally.of(values.fill)
  unlisted = Unlisted(values.fill, axes)
  var totals = Totals { fill: unlisted.fill, words: "", spans: [] }
  gather(values, old_sizes, axes, (position, listed) => {
    totals.push(position, completed(listed, fill, part_count(position, axes)))
  })

  // Those with the same number of parts share one word.
  var by_parts = Map<Int, Span>()
  for position in unlisted.exception_positions(grouped_sizes(axes)) {
    parts = part_count(position, axes)
    if by_parts.get(parts) is some(span) {
      totals.spans.push(Span { ..span, position })
    } else {
      totals.push(position, completed(Tally.empty(), fill, parts))
      by_parts[parts] = totals.spans[totals.spans.size - 1]
    }
  }

  // An exception may have a listed part after all. The sort is stable, so that word is kept.
  totals.spans.sort_by_int(span => span.position)
  totals.spans.dedup_by(span => span.position)
  totals
}

fn part_count(position: Int, axes: [GroupedAxis]) -> Int {
  var count = 1, rest = position
  for axis in reverse axes {
    count *= axis.members[rest % axis.members.size].size
    rest /= axis.members.size
  }

  count
}

// Returns the word of a cell whose other parts hold the fill.
fn completed(listed: Tally, fill: Tally, parts: Int) -> Text {
  if listed.parts == parts { return listed.word() }
  var tally = copy listed
  tally.add(fill, parts - listed.parts)
  tally.word()
}

fn Totals.push(edit self, position: Int, word: Str) {
  @spans.push(Span { position, start: @words.size, end: @words.size + word.size })
  @words.add(word)
}

// This takes the spans so that they are freed before the table is written.
fn entries_of(take spans: List<Span>, words: Str) -> List<Entry> {
  spans.map(span => Entry { position: span.position, cell: cell_of(words[span.start..span.end]) })
}

fn cell_of(word: Str) -> Cell { Cell.parse(word) else panic("a total isn't a cell") }
