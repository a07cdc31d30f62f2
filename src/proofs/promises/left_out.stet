// What was promised of the answer to a narrowed request holds for the request that was made.

part of promises

proof fn rest_is_in_order(
  now: Heading,
  name: Text,
  asked: [Text],
  request: Request,
  left_out: LeftOut,
) {
  require every key, _ in left_out { request.leave_out_empty.has(key) }
  claim if now.name() == name
      and now.categories() == asked.filter(label => not is_left_out(name, label, left_out)) {
    has_categories(now, asked, request)
  }

  if now.categories() == asked.filter(label => not is_left_out(name, label, left_out)) {
    filter_same(
      asked,
      label => not is_left_out(name, label, left_out),
      label => now.categories().has(label),
    )
  }
}

proof fn rest_is_written(
  written: Document,
  name: Text,
  asked: [Text],
  request: Request,
  left_out: LeftOut,
) {
  require every key, _ in left_out { request.leave_out_empty.has(key) }
  claim every now in written.dimensions() {
    if now.name() == name
        and now.categories() == asked.filter(label => not is_left_out(name, label, left_out)) {
      has_categories(now, asked, request)
    }
  } by {
    rest_is_in_order(now, name, asked, request, left_out)
  }
}

proof fn groups_keep_labels(groups: [Group], name: Text, left_out: LeftOut) {
  claim groups
      .filter(group => not is_left_out(name, group.label, left_out))
      .map(group => group.label)
    == groups.map(group => group.label).filter(label => not is_left_out(name, label, left_out))
}

proof fn selection_is_met(
  stored: Document,
  source: Headings,
  request: Request,
  left_out: LeftOut,
  narrower: Request,
  written: Document,
) {
  require source.are_in(stored), is_narrowed(narrower, request, source, left_out)
  require every name, _ in left_out { request.leave_out_empty.has(name) }
  require has_layout(stored, written, narrower), has_selection(stored, written, narrower)
  claim has_selection(stored, written, request)

  text_has_same_cells(source, stored)
  prove every at, choice in request.selection {
    any now in written.dimensions() {
      now.name() == choice.dimension and has_categories(now, choice.categories, request)
    }
  } by {
    rest_is_written(written, choice.dimension, choice.categories, request, left_out)
    prove is_rest_of(narrower.selection[at], choice.dimension, choice.categories, left_out)
  }

  prove every at, grouping in request.groupings {
    any now in written.dimensions() {
      now.name() == grouping.dimension
        and has_categories(now, grouping.groups.map(group => group.label), request)
    }
  } by {
    groups_keep_labels(grouping.groups, grouping.dimension, left_out)
    rest_is_written(
      written,
      grouping.dimension,
      grouping.groups.map(group => group.label),
      request,
      left_out,
    )
    prove has_rest_of(narrower.groupings[at], grouping, left_out)
  }

  prove every at in request.selection.size..narrower.selection.size {
    any now in written.dimensions() {
      now.name() == narrower.selection[at].dimension and any was in stored.dimensions() {
        was.name() == now.name() and has_categories(now, was.categories(), request)
      }
    }
  } by {
    if source.dimensions.first_where(
      whole => is_rest_of(narrower.selection[at], whole.name, whole.categories, left_out)
    ) is some(whole) {
      rest_is_written(written, whole.name, whole.categories, request, left_out)
    }
  }
}

proof fn parts_are_same(
  stored: Document,
  source: Headings,
  request: Request,
  left_out: LeftOut,
  narrower: Request,
  written: Document,
  before: [Size],
  after: [Size],
) {
  require is_narrowed(narrower, request, source, left_out), written.has_cell(after)
  require has_layout(stored, written, narrower), has_selection(stored, written, narrower)
  claim is_part(stored, before, written, after, request)
    == is_part(stored, before, written, after, narrower)
}

pub proof fn narrowing_is_met(
  stored: Document,
  source: Headings,
  request: Request,
  left_out: LeftOut,
  narrower: Request,
  written: Document,
) {
  require source.are_in(stored), is_narrowed(narrower, request, source, left_out)
  require every name, _ in left_out { request.leave_out_empty.has(name) }
  require has_layout(stored, written, narrower), has_selection(stored, written, narrower)
  claim has_layout(stored, written, request) and has_selection(stored, written, request)
  claim every before: [Size], after: [Size] {
    if written.has_cell(after) {
      is_part(stored, before, written, after, request)
        == is_part(stored, before, written, after, narrower)
    }
  } by {
    parts_are_same(stored, source, request, left_out, narrower, written, before, after)
  }

  selection_is_met(stored, source, request, left_out, narrower, written)
}

proof fn chosen_are_written(stored: Document, request: Request, written: Document) {
  require has_layout(stored, written, request), has_selection(stored, written, request)
  require request.leave_out_empty.is_empty(), stored.dimensions().all_distinct(line => line.name())
  claim every before: [Size] {
    if request.groupings.is_empty()
        and stored.has_cell(before)
        and request.chooses(stored.labels(before)) {
      has_labels(written, stored.labels(before))
    }
  }
}

proof fn empty_means_nothing(word: [u8], cell: Cell) {
  require is_value(word), cell.text == published(word), cell.is_empty()
  claim is_nothing(word)
}

proof fn cell_is_still_chosen(
  source: Headings,
  request: Request,
  left_out: LeftOut,
  narrower: Request,
  before: [Size],
) {
  require source.is_sound(), is_narrowed(narrower, request, source, left_out)
  require is_cell(before, source.sizes()), request.chooses(source.labels(before))
  require narrow.is_spared(before, source, left_out)
  claim narrower.chooses(source.labels(before))
}

pub proof fn only_empty_are_lost(
  stored: Document,
  source: Table,
  request: Request,
  left_out: LeftOut,
  narrower: Request,
  written: Document,
) {
  require source.headings.are_in(stored),
    source.headings.is_sound(),
    is_read_from(source.values, stored.values)
  require is_narrowed(narrower, request, source.headings, left_out)
  require if request.groupings.is_empty() { spares_figures(left_out, source, request) }
  require has_layout(stored, written, narrower), has_selection(stored, written, narrower)
  claim if request.groupings.is_empty() { loses_only_empty(stored, written, request) }

  if not request.groupings.is_empty() { return }
  text_has_same_cells(source.headings, stored)
  chosen_are_written(stored, narrower, written)
  prove every before: [Size] {
    if stored.has_cell(before)
        and request.chooses(stored.labels(before))
        and stored.word(before) is some(word)
        and not is_nothing(word) {
      narrower.chooses(stored.labels(before))
    }
  } by {
    grid.position_is_inside(before, stored.sizes())
    if source.cell(before).is_empty() {
      empty_means_nothing(stored.word(before) else [], source.cell(before))
    }

    cell_is_still_chosen(source.headings, request, left_out, narrower, before)
  }
}
