// The promises about a grouped table. As with the others, most of this shows that a cell's labels
// and its indexes lead to one another.

part of promises

pub proof fn groups_can_be_written(
  source: Headings,
  request: Request,
  axes: [Axis],
  grouped: [GroupedAxis],
) {
  require source.is_sound(), are_axes(axes, source.sizes()), are_axes_for(axes, source, request)
  require is_grouped_by(grouped, source, axes, request)
  claim grouped_headings(source.title, grouped).is_sound()
  claim grouped_headings(source.title, grouped).sizes() == grouped_sizes(grouped)
  claim has_each_once(grouped, source.dimensions.size)
}

pub spec fn has_each_once(grouped: [GroupedAxis], count: Int) -> Bool {
  grouped.all_distinct(axis => axis.source) and every source in 0..count {
    any axis in grouped { axis.source == source }
  }
}

pub proof fn grouping_is_met(
  stored: Document,
  source: Headings,
  request: Request,
  axes: [Axis],
  grouped: [GroupedAxis],
  written: Document,
) {
  spec target = grouped_headings(source.title, grouped)

  require source.are_in(stored), target.are_in(written), source.is_sound(), target.is_sound()
  require are_axes(axes, source.sizes()), are_axes_for(axes, source, request)
  require is_grouped_by(grouped, source, axes, request)

  claim stored.sizes() == source.sizes() and written.sizes() == target.sizes()
  claim has_layout(stored, written, request)
  claim has_selection(stored, written, request)

  text_has_same_cells(source, stored)
  text_has_same_cells(target, written)
  prove every at, axis in axes {
    written.dimensions()[at].name() == stored.dimensions()[axis.source].name()
      and written.dimensions()[at].keyword == axis.side.name
  }

  prove every at, axis in axes {
    (any choice in request.selection { choice.dimension == source.dimensions[axis.source].name })
      or (any grouping in request.groupings {
        grouping.dimension == source.dimensions[axis.source].name
      })
      or grouped[at].dimension.categories == source.dimensions[axis.source].categories
  }

  prove every at, was in stored.dimensions() {
    was.keyword == source.dimensions[at].side.name and any axis in axes { axis.source == at }
  }
}

spec fn is_member(before: [Size], after: [Size], grouped: [GroupedAxis]) -> Bool {
  every at, axis in grouped {
    after.get(at) is some(group)
      and axis.members.get(group) is some(members)
      and before.get(axis.source) is some(category)
      and members.has(category)
  }
}

proof fn only_members_count(
  stored: Dimension,
  axis: Axis,
  grouped: GroupedAxis,
  groupings: [Grouping],
  category: Size,
  group: Size,
) {
  require are_sound(stored.categories),
    grouped.is_made_from(stored, axis),
    grouped.follows(stored, axis, groupings)
  require category < stored.categories.size, group < grouped.members.size
  claim counts_toward(stored.categories[category], grouped.dimension.label(group), groupings)
    == grouped.members[group].has(category)
}

proof fn parts_are_members(
  stored: Document,
  source: Headings,
  request: Request,
  axes: [Axis],
  grouped: [GroupedAxis],
  written: Document,
  before: [Size],
  after: [Size],
) {
  spec target = grouped_headings(source.title, grouped)

  require source.are_in(stored), target.are_in(written), source.is_sound()
  require is_grouped_by(grouped, source, axes, request)
  require is_cell(before, source.sizes()), is_cell(after, grouped_sizes(grouped))

  claim is_part(stored, before, written, after, request) == is_member(before, after, grouped)

  text_has_same_cells(source, stored)
  text_has_same_cells(target, written)
  prove every at, axis in grouped {
    counts_toward(
      source.labels(before)[axis.source].category,
      target.labels(after)[at],
      request.groupings,
    ) == axis.members[after[at]].has(before[axis.source])
  } by {
    only_members_count(
      source.dimensions[axis.source],
      axes[at],
      axis,
      request.groupings,
      before[axis.source],
      after[at],
    )
  }
}

// A part of `after` that is in `place`, if it has one.
spec fn part_in(place: [Size?], after: [Size], grouped: [GroupedAxis]) -> List<Size> {
  range_list(0, place.size).map(source => place[source] else first_member(after, grouped, source))
}

spec fn first_member(after: [Size], grouped: [GroupedAxis], source: Int) -> Size {
  at = grouped.find_where(axis => axis.source == source) else return 0
  grouped[at].members.get(after.get(at) else 0)?.first() else 0
}

proof fn place_has_part(place: [Size?], after: [Size], grouped: [GroupedAxis], old_sizes: [Size]) {
  require axes_fit(grouped, old_sizes),
    has_each_once(grouped, old_sizes.size),
    fits(place, old_sizes)
  require is_cell(after, grouped_sizes(grouped)), has_part_in(after, place, grouped)

  spec before = part_in(place, after, grouped)
  claim is_cell(before, old_sizes) and is_in(before, place) and is_member(before, after, grouped)
}

proof fn noted_part_is_found(
  notes: [Note],
  text: Text,
  after: [Size],
  grouped: [GroupedAxis],
  old_sizes: [Size],
) {
  require axes_fit(grouped, old_sizes),
    has_each_once(grouped, old_sizes.size),
    notes_fit(notes, old_sizes)
  require is_cell(after, grouped_sizes(grouped))
  claim has_part_with_note(after, text, notes, grouped) == any before: [Size] {
    is_cell(before, old_sizes)
      and is_member(before, after, grouped)
      and has_note(before, text, notes)
  }

  if notes.first_where(note => note.text == text and has_part_in_any(after, note.places, grouped))
        is some(note)
      and note.places.first_where(place => has_part_in(after, place, grouped)) is some(place) {
    place_has_part(place, after, grouped, old_sizes)
  }
}

// Whether the heading lines of a text give each new cell just the footnotes of its parts.
pub spec fn are_written_for_parts(
  notes: [Note],
  axes: [GroupedAxis],
  headings: Headings,
  lines: [Heading],
) -> Bool {
  every cell: [Size], text: Text {
    if is_cell(cell, grouped_sizes(axes)) {
      has_footnote(headings.labels(cell), text, lines)
        == has_part_with_note(cell, text, notes, axes)
    }
  }
}

pub proof fn footnotes_are_found(
  stored: Document,
  source: Headings,
  notes: [Note],
  request: Request,
  axes: [Axis],
  grouped: [GroupedAxis],
  written: Document,
) {
  spec target = grouped_headings(source.title, grouped)

  require source.are_in(stored), target.are_in(written), source.is_sound()
  require is_grouped_by(grouped, source, axes, request), target.sizes() == grouped_sizes(grouped)
  require axes_fit(grouped, source.sizes()), has_each_once(grouped, source.dimensions.size)
  require notes_fit(notes, source.sizes()), notes_are_in(notes, source, stored.headings)
  require are_written_for_parts(notes, grouped, target, written.headings)

  claim has_footnotes_of_parts(stored, written, request)

  text_has_same_cells(source, stored)
  text_has_same_cells(target, written)
  prove every before: [Size], after: [Size] {
    if is_cell(before, source.sizes()) and is_cell(after, grouped_sizes(grouped)) {
      is_part(stored, before, written, after, request) == is_member(before, after, grouped)
    }
  } by {
    parts_are_members(stored, source, request, axes, grouped, written, before, after)
  }

  prove every after: [Size], text: Text {
    if written.has_cell(after) {
      written.has_note(after, text) == any before: [Size] {
        is_part(stored, before, written, after, request) and stored.has_note(before, text)
      }
    }
  } by {
    noted_part_is_found(notes, text, after, grouped, source.sizes())
  }
}
