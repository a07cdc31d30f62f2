// Adds up a table's categories into groups.

import ./cell { Cell }
import ./emptiness { Emptiness }
import ./gather { gather }
import ./grid { is_cell }
import ./group_notes { group_notes, has_part_with_note }
import ./groups { GroupedAxis, axes_fit, grouped_headings, grouped_sizes }
import ./notes { has_note, notes_fit }
import ./tables { Table }
import ./tally { Tally }
import ./unlisted { Unlisted }
import ./values { Entry, Values }

// A Cell borrows its text, so this holds the words of a new table's cells.
pub type Words { fill: Text, cells: Text }

// Where a position's word is in `Words.cells`.
pub type Span { position: Int, start: Size, end: Size }

pub fn Words.new() -> Words { Words { fill: "", cells: "" } }

fn Words.add(edit self, position: Int, word: Str) -> Span {
  start = @cells.size
  @cells.add(word)
  Span { position, start, end: @cells.size }
}

// Puts the new cells in `words`, and returns where they are, in order of position.
pub fn add_up(source: Table, axes: [GroupedAxis], edit words: Words) -> List<Span> {
  unlisted = Unlisted(source.values.fill, axes)
  words.fill = unlisted.fill
  var spans = List<Span>()
  visit_totals(source, axes, (position, word) => spans.push(words.add(position, word)))

  // Those with the same number of parts share one word.
  fill = Tally.of(source.values.fill)
  var by_parts = Map<Int, Span>()
  for position in unlisted.exception_positions(grouped_sizes(axes)) {
    parts = part_count(position, axes)
    span = by_parts.get_or_insert_by(parts, () => {
      words.add(position, completed(Tally.empty(), fill, parts))
    })

    spans.push(Span { ..span, position })
  }

  // An exception may have a listed part after all. The sort is stable, so that word is kept.
  spans.sort_by_int(span => span.position)
  spans.dedup_by(span => span.position)
  spans
}

// Returns the grouped table, given the `words` and the `spans` that `add_up` made for it.
pub fn regroup(source: Table, axes: [GroupedAxis], words: Words, take spans: List<Span>) -> Table {
  proved require axes_fit(axes, source.headings.sizes()),
    notes_fit(source.notes, source.headings.sizes())
  claim is_regrouped(source, axes, result)

  entries = entries_of(spans, words.cells)
  count = grid.cell_count(grouped_sizes(axes))
  Table {
    headings: grouped_headings(source.headings.title, axes),
    notes: group_notes(source.notes, source.headings.sizes(), axes),
    values: Values { count, fill: cell_of(words.fill), entries },
  }
}

// Tells which of the cells that `add_up` would make are empty. One with no listed part is a
// multiple of the fill, so it's empty just if the fill is, and needn't be worked out.
pub fn find_empty_totals(source: Table, axes: [GroupedAxis]) -> Emptiness {
  is_fill_empty = source.values.fill.is_empty()
  var exceptions = List<Int>()
  visit_totals(source, axes, (position, word) => {
    if cell_of(word).is_empty() != is_fill_empty { exceptions.push(position) }
  })

  Emptiness { count: grid.cell_count(grouped_sizes(axes)), is_fill_empty, exceptions }
}

// Calls `visit` with the position and the word of each new cell that has a listed part.
fn visit_totals(source: Table, axes: [GroupedAxis], visit: fn(Int, Str)) {
  fill = Tally.of(source.values.fill)
  gather(source.values, source.headings.sizes(), axes, (position, listed) => {
    visit(position, completed(listed, fill, part_count(position, axes)))
  })
}

fn part_count(position: Int, axes: [GroupedAxis]) -> Int {
  var count = 1, rest = position
  for axis in reverse axes {
    count *= axis.members[rest % axis.members.size].size
    rest /= axis.members.size
  }

  count
}

// Returns the word of a cell whose other parts hold the fill.
fn completed(listed: Tally, fill: Tally, parts: Int) -> Text {
  if listed.parts == parts { return listed.word() }
  var tally = copy listed
  tally.add(fill, parts - listed.parts)
  tally.word()
}

// This takes the spans so that they are freed before the table is written.
fn entries_of(take spans: List<Span>, words: Str) -> List<Entry> {
  spans.map(span => Entry { position: span.position, cell: cell_of(words[span.start..span.end]) })
}

fn cell_of(word: Str) -> Cell { Cell.parse(word) else panic("a total isn't a cell") }

// ## Terms for the claims

// Whether `target` has the headings of `axes`, and each of its cells the footnotes of its parts.
pub spec fn is_regrouped(source: Table, axes: [GroupedAxis], target: Table) -> Bool {
  target.headings == grouped_headings(source.headings.title, axes)
    and notes_fit(target.notes, grouped_sizes(axes))
    and (every note in target.notes {
      any old_note in source.notes { old_note.text == note.text }
    })
    and every cell: [Size], text: Text {
      if is_cell(cell, grouped_sizes(axes)) {
        has_note(cell, text, target.notes) == has_part_with_note(cell, text, source.notes, axes)
      }
    }
}
