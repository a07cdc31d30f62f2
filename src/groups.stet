// Checks a request's groups against a table's headings, and turns their labels into indexes.

import ./headings { Dimension, Headings }
import ./plan { Axis }
import ./request { BadRequest, Grouping, Request }

// One dimension of a grouped table, whose index in the stored table is `source`. If it isn't
// grouped, each category that is kept counts as a group of one.
//
// A block is the stored categories that are in just the same groups, which may be none. They can be
// added up once for all of those groups.
pub data GroupedAxis {
  source: Size,
  dimension: Dimension,
  members: List<List<Size>>,    // Each group's stored categories.
  block_of: List<Size>,         // Each stored category's block.
  groups_of: List<List<Size>>,  // Each block's groups.
  has_overlap: Bool,
}

// Returns the grouped table's dimensions. `axes` is the plan for the rest of the request.
pub fn plan_groups(headings: Headings, axes: [Axis], request: Request) -> List<GroupedAxis> {
  indexes = headings.dimension_indexes()
  chosen = Set.of(request.selection.map(choice => choice.dimension))
  var groupings = Map<Size, Size>()
  for at, grouping in request.groupings {
    name = grouping.dimension
    source = indexes.get(name) else fail BadRequest.unknown_dimension(name)
    if groupings.has(source) { fail BadRequest.grouped_twice(name) }
    if chosen.has(name) { fail BadRequest.grouped_and_chosen(name) }
    groupings[source] = at
  }

  axes.map(axis => {
    stored = headings.dimensions[axis.source]
    match groupings.get(axis.source) {
      some(at) => grouped(stored, axis, request.groupings[at])
      none => ungrouped(stored, axis)
    }
  })
}

fn grouped(stored: Dimension, axis: Axis, grouping: Grouping) -> GroupedAxis {
  labels = grouping.groups.map(group => group.label)
  GroupedAxis(stored, axis, labels, find_members(stored, grouping))
}

fn ungrouped(stored: Dimension, axis: Axis) -> GroupedAxis {
  labels = axis.kept.map(category => stored.categories[category])
  GroupedAxis(stored, axis, labels, axis.kept.map(category => List.filled(1, category)))
}

fn find_members(stored: Dimension, grouping: Grouping) -> List<List<Size>> {
  name = grouping.dimension
  if grouping.groups.is_empty() { fail BadRequest.no_groups(name) }
  indexes = stored.category_indexes()
  var labels = Set<Text>(), members = List<List<Size>>()
  for group in grouping.groups {
    if group.label.has('\n') { fail BadRequest.line_break_in_label(name, group.label) }
    if not labels.add(group.label) { fail BadRequest.repeated_group(name, group.label) }
    if group.categories.is_empty() { fail BadRequest.empty_group(name, group.label) }
    var found = Set<Size>()
    for label in group.categories {
      index = indexes.get(label) else fail BadRequest.unknown_category(name, label)
      if not found.add(index) {
        fail BadRequest.category_twice_in_group(name, group.label, label)
      }
    }

    members.push(found.keys())
  }

  members
}

fn GroupedAxis.new(
  stored: Dimension,
  axis: Axis,
  take labels: List<Text>,
  take members: List<List<Size>>,
) -> GroupedAxis {
  var memberships = List.filled(stored.categories.size, List<Size>())
  for group, categories in members {
    for category in categories { memberships[category].push(group) }
  }

  var blocks = Map<List<Size>, Size>(), block_of = List<Size>()
  for groups in memberships { block_of.push(blocks.get_or_insert(groups, blocks.size)) }
  GroupedAxis {
    source: axis.source,
    dimension: Dimension { name: stored.name, side: axis.side, categories: labels },
    members,
    block_of,
    groups_of: blocks.keys(),
    has_overlap: memberships.any(groups => groups.size > 1),
  }
}

// The groups that a stored category is in.
pub fn GroupedAxis.groups_with(self, category: Size) -> [Size] { @groups_of[@block_of[category]] }

pub fn grouped_sizes(axes: [GroupedAxis]) -> List<Size> {
  axes.map(axis => Size(axis.members.size))
}

// Returns the indexes of the axes whose groups overlap, with those that shrink the table most
// first. There are at most 62, since each has two groups or more.
pub fn overlap_order(axes: [GroupedAxis]) -> List<Size> {
  List
    .filled_by(axes.size, at => Size(at))
    .filter(at => axes[at].has_overlap)
    .sorted_by(at => F64(axes[at].members.size) / F64(axes[at].groups_of.size))
}
