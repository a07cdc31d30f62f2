// What `extract` promises of the text that it returns. `stored` is what the text that it's given
// says, and `written` is what the result says.

import ./axes { Axis, are_axes, are_axes_for }
import ./cell { Cell, is_value, published }
import ./document { Document, Heading, Label, has_all, has_footnote }
import ./faults { has_no_digit }
import ./grid { is_cell, product, run_index }
import ./group_notes { has_part_in, has_part_in_any, has_part_with_note }
import ./groups { GroupedAxis, axes_fit, grouped_headings, grouped_sizes, is_grouped_by }
import ./headings { Dimension, Headings, are_sound }
import ./narrow { LeftOut, has_rest_of, is_left_out, is_narrowed, is_rest_of, spares_figures }
import ./notes { Note, fits, has_note, is_in, notes_are_in, notes_fit }
import ./pivot { is_moved, moves_to }
import ./reader { is_read_from }
import ./request { Group, Grouping, Request }
import ./run { values_in }
import ./tables { Table }

part proofs/promises/pivoted, proofs/promises/grouped, proofs/promises/left_out

// Each dimension comes once, where the layout puts it, or else where it was.
pub spec fn has_layout(stored: Document, written: Document, request: Request) -> Bool {
  placed = written.dimensions().map(line => (line.keyword, line.name()))
  written.dimensions().all_distinct(line => line.name())
    and (every was in stored.dimensions() {
      any now in written.dimensions() { now.name() == was.name() }
    })
    and match request.layout {
      some(layout) => placed
        == layout.rows.map(name => ("row".bytes, name.bytes))
          + layout.columns.map(name => ("column".bytes, name.bytes))
      none => placed == stored.dimensions().map(line => (line.keyword, line.name()))
    }
}

// The categories are those that were chosen or the groups' labels, in that order, or else all of
// them. Only a dimension whose empty categories are left out may lack some.
pub spec fn has_selection(stored: Document, written: Document, request: Request) -> Bool {
  (every choice in request.selection {
    any now in written.dimensions() {
      now.name() == choice.dimension and has_categories(now, choice.categories, request)
    }
  })
    and (every grouping in request.groupings {
      any now in written.dimensions() {
        now.name() == grouping.dimension
          and has_categories(now, grouping.groups.map(group => group.label), request)
      }
    })
    and every now in written.dimensions() {
      (any choice in request.selection { choice.dimension == now.name() })
        or (any grouping in request.groupings { grouping.dimension == now.name() })
        or any was in stored.dimensions() {
          was.name() == now.name() and has_categories(now, was.categories(), request)
        }
    }
}

spec fn has_categories(now: Heading, asked: [[u8]], request: Request) -> Bool {
  now.categories() == asked
    or ((any name in request.leave_out_empty { name == now.name() })
      and now.categories() == asked.filter(label => now.categories().has(label)))
}

// Whether the stored cell `before` and the written cell `after` have the same labels.
pub spec fn is_same_cell(
  stored: Document,
  before: [Size],
  written: Document,
  after: [Size],
) -> Bool {
  stored.has_cell(before)
    and written.has_cell(after)
    and has_all(stored.labels(before), written.labels(after))
    and has_all(written.labels(after), stored.labels(before))
}

pub spec fn invents_no_cell(stored: Document, written: Document) -> Bool {
  every after: [Size] {
    if written.has_cell(after) {
      any before: [Size] { is_same_cell(stored, before, written, after) }
    }
  }
}

pub spec fn keeps_values(stored: Document, written: Document) -> Bool {
  every before: [Size], after: [Size] {
    if is_same_cell(stored, before, written, after) {
      stored.word(before) is some(word) and written.word(after) == published(word)
    }
  }
}

// No word with a `c` has a digit, and no figure is written unless it was stored without a `c`.
pub spec fn writes_no_secret(stored: Document, written: Document) -> Bool {
  every word in values_in(written.values) {
    has_no_digit(word) or (not word.has('c') and values_in(stored.values).has(word))
  }
}

pub spec fn keeps_footnotes(stored: Document, written: Document) -> Bool {
  every before: [Size], after: [Size], text: Text {
    if is_same_cell(stored, before, written, after) {
      written.has_note(after, text) == stored.has_note(before, text)
    }
  }
}

// Whether a stored word is zero or missing, and isn't confidential.
pub spec fn is_nothing(word: [u8]) -> Bool {
  every byte in word {
    byte is '0' | '.' | '+' | '-' | 'b' | 'e' | 'f' | 'p' | 'r' | 'u'
  }
}

pub spec fn loses_only_empty(stored: Document, written: Document, request: Request) -> Bool {
  every before: [Size] {
    if stored.has_cell(before)
        and request.chooses(stored.labels(before))
        and stored.word(before) is some(word)
        and not is_nothing(word) {
      has_labels(written, stored.labels(before))
    }
  }
}

pub spec fn has_labels(written: Document, labels: [Label]) -> Bool {
  every label in labels {
    any now in written.dimensions() {
      now.name() == label.name and now.categories().has(label.category)
    }
  }
}

// A word that is marked as confidential has no digit.
pub spec fn hides_confidential(written: Document) -> Bool {
  every word in values_in(written.values) { has_no_digit(word) or not word.has('c') }
}

// Whether the stored cell `before` is under the written cell `after`.
pub spec fn is_part(
  stored: Document,
  before: [Size],
  written: Document,
  after: [Size],
  request: Request,
) -> Bool {
  stored.has_cell(before) and every now in written.labels(after) {
    any was in stored.labels(before) {
      was.name == now.name and counts_toward(was.category, now, request.groupings)
    }
  }
}

// Whether a stored category is in the group that `label` names, or else is that label's own.
pub spec fn counts_toward(category: [u8], label: Label, groupings: [Grouping]) -> Bool {
  match groupings.first_where(grouping => grouping.dimension == label.name) {
    some(grouping) => any group in grouping.groups {
      group.label == label.category and any member in group.categories { member == category }
    }
    none => category == label.category
  }
}

pub spec fn has_footnotes_of_parts(stored: Document, written: Document, request: Request) -> Bool {
  every after: [Size], text: Text {
    if written.has_cell(after) {
      written.has_note(after, text) == any before: [Size] {
        is_part(stored, before, written, after, request) and stored.has_note(before, text)
      }
    }
  }
}
