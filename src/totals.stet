// Adds up a table's categories into groups, and writes the new table.

import ./cell { Cell }
import ./gather { gather }
import ./grid
import ./group_notes { group_notes }
import ./groups { GroupedAxis, grouped_sizes }
import ./headings { Headings }
import ./limit { is_too_large }
import ./request { BadRequest }
import ./tables { Table }
import ./tally { Tally }
import ./unlisted { Unlisted }
import ./values { Entry, Values }
import ./writer { write_table }

pub fn write_totals(source: Table, axes: [GroupedAxis]) -> Text {
  if is_too_large(source, axes) { fail BadRequest.too_large }
  totals = add_up(source.values, source.headings.sizes(), axes)
  dimensions = axes.map(axis => axis.dimension)
  write_table(Table {
    headings: Headings { title: source.headings.title, dimensions },
    notes: group_notes(source.notes, axes),
    values: totals.values(grid.cell_count(grouped_sizes(axes))),
  })
}

// A Cell borrows its text, so this owns the new cells' words. `spans` is in order of position.
type Totals { fill: Text, words: Text, spans: List<Span> }

// Where a position's word is in `words`.
type Span { position: Int, start: Size, end: Size }

fn add_up(values: Values, old_sizes: [Size], axes: [GroupedAxis]) -> Totals {
  proved require values.count == grid.product(old_sizes)

  sizes = grouped_sizes(axes)
  fill = Tally.of(values.fill)
  unlisted = Unlisted(values.fill, axes)
  var totals = Totals { fill: unlisted.fill, words: "", spans: [] }
  var coordinates = List.filled(sizes.size, Size(0))
  gather(values, old_sizes, axes, (position, listed) => {
    grid.locate(position, sizes, edit coordinates)
    totals.push(position, completed(listed, fill, part_count(coordinates, axes)))
  })

  for position in unlisted.exception_positions(sizes) {
    grid.locate(position, sizes, edit coordinates)
    totals.push(position, completed(Tally.empty(), fill, part_count(coordinates, axes)))
  }

  // An exception may have a listed part after all. The sort is stable, so that word is kept.
  totals.spans.sort_by_int(span => span.position)
  totals.spans.dedup_by(span => span.position)
  totals
}

fn part_count(coordinates: [Size], axes: [GroupedAxis]) -> Int {
  var count = 1
  for at, axis in axes { count *= axis.members[coordinates[at]].size }
  count
}

// Returns the word of a cell whose other parts hold the fill.
fn completed(listed: Tally, fill: Tally, parts: Int) -> Text {
  if listed.parts == parts { return listed.word() }
  var tally = copy listed
  tally.add(fill, parts - listed.parts)
  tally.word()
}

fn Totals.push(edit self, position: Int, word: Str) {
  @spans.push(Span { position, start: @words.size, end: @words.size + word.size })
  @words.add(word)
}

fn Totals.values(self, count: Int) -> Values {
  entries = @spans.map(span => Entry {
    position: span.position,
    cell: cell_of(@words[span.start..span.end]),
  })

  Values { count, fill: cell_of(@fill), entries }
}

fn cell_of(word: Str) -> Cell { Cell.parse(word) else panic("a total isn't a cell") }
