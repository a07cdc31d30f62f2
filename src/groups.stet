// Checks a request's groups against a table's headings, and turns their labels into indexes.

import ./axes { Axis, are_axes, is_inverse }
import ./headings { Dimension, Headings, are_sound }
import ./request { BadRequest, Group, Grouping, Request, most_label_bytes }

part proofs/groups

// A group's index among those of its axis.
pub type GroupIndex = Size

// A block is the stored categories that are in just the same groups, which may be none. They can be
// added up once for all of those groups. This is its index among the blocks of its axis.
pub type Block = Size

// One dimension of a grouped table, whose index in the stored table is `source`. If it isn't
// grouped, each category that is kept counts as a group of one.
pub data GroupedAxis {
  source: Size,
  dimension: Dimension,
  members: List<List<Size>>,          // Each group's stored categories.
  block_of: List<Block>,              // Each stored category's block.
  groups_of: List<List<GroupIndex>>,  // Each block's groups.
  has_overlap: Bool,
}

// Returns the grouped table's dimensions. `axes` is the plan for the rest of the request.
pub fn plan_groups(headings: Headings, axes: [Axis], request: Request) -> List<GroupedAxis> {
  proved require headings.is_sound(), are_axes(axes, headings.sizes())
  claim if succeeds { is_grouped_by(result, headings, axes, request) }
  claim if succeeds { axes_fit(result, headings.sizes()) }
  claim if fails bad { bad.quotes_only(request, []) }

  groupings = find_groupings(headings, request)
  var planned = List<GroupedAxis>()
  for done, axis in axes {
    invariant are_planned(planned, headings, axes[..done], request.groupings)

    stored = headings.dimensions[axis.source]
    next = match groupings.get(axis.source) {
      some(at) => grouped(stored, axis, request.groupings[at])
      none => ungrouped(stored, axis)
    }

    planned.push(next)
  }

  planned
}

// Maps the index of each dimension that is grouped to that of its grouping.
fn find_groupings(headings: Headings, request: Request) -> Map<Size, Size> {
  claim if succeeds { are_found(result, headings, request.groupings) }
  claim if succeeds { are_groupable(request, headings) }
  claim if fails bad { bad.quotes_only(request, []) }

  indexes = headings.dimension_indexes()
  chosen = Set.of(request.selection.map(choice => choice.dimension))
  var found = Map<Size, Size>()
  for at, grouping in request.groupings {
    name = grouping.dimension
    source = indexes.get(name) else fail BadRequest.unknown_dimension(name)
    if found.has(source) { fail BadRequest.grouped_twice(name) }
    if chosen.has(name) { fail BadRequest.grouped_and_chosen(name) }
    found[source] = at
  }

  found
}

fn grouped(stored: Dimension, axis: Axis, grouping: Grouping) -> GroupedAxis {
  claim if succeeds {
    result.is_made_from(stored, axis) and result.has_groups(stored, grouping.groups)
  }

  claim if fails bad { bad.quotes_only(Request { groupings: [grouping] }, []) }

  labels = grouping.groups.map(group => group.label)
  GroupedAxis(stored, axis, labels, find_members(stored, grouping))
}

fn ungrouped(stored: Dimension, axis: Axis) -> GroupedAxis {
  proved require are_sound(stored.categories),
    axis.new_index.size == stored.categories.size,
    is_inverse(axis.kept, axis.new_index)
  claim result.is_made_from(stored, axis) and result.keeps(stored, axis.kept)

  labels = axis.kept.map(category => stored.categories[category])
  GroupedAxis(stored, axis, labels, axis.kept.map(category => List.filled(1, category)))
}

fn find_members(stored: Dimension, grouping: Grouping) -> List<List<Size>> {
  claim if succeeds { are_members(result, stored, grouping.groups) }
  claim if succeeds { are_sound(grouping.groups.map(group => group.label)) }

  name = grouping.dimension
  if grouping.groups.is_empty() { fail BadRequest.no_groups(name) }
  indexes = stored.category_indexes()
  var labels = Set<Text>(), members = List<List<Size>>()
  for group in grouping.groups {
    if group.label.size > most_label_bytes { fail BadRequest.label_too_long(name) }
    if group.label.has('\n') { fail BadRequest.line_break_in_label(name, group.label) }
    if not labels.add(group.label) { fail BadRequest.repeated_group(name, group.label) }
    if group.categories.is_empty() { fail BadRequest.empty_group(name, group.label) }
    var found = Set<Size>()
    for label in group.categories {
      index = indexes.get(label) else fail BadRequest.unknown_category(name, label)
      if not found.add(index) {
        fail BadRequest.category_twice_in_group(name, group.label, label)
      }
    }

    members.push(found.keys())
  }

  members
}

fn GroupedAxis.new(
  stored: Dimension,
  axis: Axis,
  take labels: List<Text>,
  take members: List<List<Size>>,
) -> GroupedAxis {
  proved require every categories in members {
    categories.size > 0
      and categories.all_distinct(category => category)
      and every category in categories { category < stored.categories.size }
  }

  claim result.is_indexed() and result.block_of.size == stored.categories.size
  claim result.source == axis.source and result.members == members
  claim result.dimension == Dimension { name: stored.name, side: axis.side, categories: labels }

  memberships = groups_by_category(members, stored.categories.size)
  var blocks = Map<List<GroupIndex>, Block>()
  var block_of = List<Block>(), groups_of = List<List<GroupIndex>>()
  for done, groups in memberships {
    invariant block_of.size == done
    invariant every known, block in blocks { groups_of.get(block) == known }

    // Each category so far has a block with just its own groups.
    invariant every category, block in block_of { groups_of.get(block) == memberships[category] }

    block = blocks.get_or_insert(groups, groups_of.size)
    if block == groups_of.size { groups_of.push(groups) }
    block_of.push(block)
  }

  GroupedAxis {
    source: axis.source,
    dimension: Dimension { name: stored.name, side: axis.side, categories: labels },
    members,
    block_of,
    groups_of,
    has_overlap: memberships.any(groups => groups.size > 1),
  }
}

fn groups_by_category(members: [List<Size>], size: Size) -> List<List<GroupIndex>> {
  proved require every categories in members { categories.all_distinct(category => category) }
  claim result.size == size
  claim every category, groups in result { are_groups_with(groups, category, members) }

  var found = List.filled(size, List<GroupIndex>())
  for group, categories in members {
    // Each category lists those of the earlier groups that it's in.
    invariant every category, groups in found {
      are_groups_with(groups, category, members[..group])
    }

    spec before = found
    for done, category in categories {
      invariant every at, groups in found {
        groups
          == if any member in categories[..done] { member == at } {
            before[at] + [group]
          } else {
            before[at]
          }
      }

      found[category].push(group)
    }
  }

  found
}

// The groups that a stored category is in.
pub fn GroupedAxis.groups_with(self, category: Size) -> [GroupIndex] {
  @groups_of[@block_of[category]]
}

pub fn grouped_headings(title: Str, axes: [GroupedAxis]) -> Headings {
  Headings { title, dimensions: axes.map(axis => axis.dimension) }
}

pub fn grouped_sizes(axes: [GroupedAxis]) -> List<Size> {
  axes.map(axis => Size(axis.members.size))
}

// ## Terms for the claims

// Whether the blocks lead from each stored category to just the groups that it's in.
pub spec fn GroupedAxis.is_indexed(self) -> Bool {
  opaque
  (every categories in @members {
    categories.size > 0 and every category in categories { category < @block_of.size }
  })
    and every category, block in @block_of {
      block < @groups_of.size
        and (@has_overlap or @groups_of[block].size <= 1)
        and are_groups_with(@groups_of[block], category, @members)
    }
}

pub spec fn are_groups_with(groups: [Size], category: Int, members: [List<Size>]) -> Bool {
  groups.all_distinct(group => group)
    and (every group in groups { group < members.size })
    and every group, categories in members {
      groups.has(group) == any member in categories { member == category }
    }
}

pub spec fn axes_fit(axes: [GroupedAxis], old_sizes: [Size]) -> Bool {
  every axis in axes {
    axis.is_indexed() and old_sizes.get(axis.source) == axis.block_of.size
  }
}

// Whether `grouped` has the dimensions of the plan `axes`, with the groups that were asked for.
pub spec fn is_grouped_by(
  grouped: [GroupedAxis],
  headings: Headings,
  axes: [Axis],
  request: Request,
) -> Bool {
  are_planned(grouped, headings, axes, request.groupings) and are_groupable(request, headings)
}

pub spec fn are_planned(
  grouped: [GroupedAxis],
  headings: Headings,
  axes: [Axis],
  groupings: [Grouping],
) -> Bool {
  grouped.size == axes.size and every at, axis in axes {
    headings.dimensions.get(axis.source) is some(stored)
      and grouped[at].is_made_from(stored, axis)
      and grouped[at].follows(stored, axis, groupings)
  }
}

// Whether each dimension that is grouped is in the table, and isn't chosen from.
pub spec fn are_groupable(request: Request, headings: Headings) -> Bool {
  every grouping in request.groupings {
    (any stored in headings.dimensions { stored.name == grouping.dimension })
      and every choice in request.selection { choice.dimension != grouping.dimension }
  }
}

pub spec fn GroupedAxis.is_made_from(self, stored: Dimension, axis: Axis) -> Bool {
  @source == axis.source
    and @dimension.name == stored.name
    and @dimension.side == axis.side
    and @dimension.categories.size == @members.size
    and are_sound(@dimension.categories)
    and @block_of.size == stored.categories.size
    and @is_indexed()
}

// Whether the axis has the groups that were asked for, or else the categories that are kept.
pub spec fn GroupedAxis.follows(
  self,
  stored: Dimension,
  axis: Axis,
  groupings: [Grouping],
) -> Bool {
  (every grouping in groupings {
    if grouping.dimension == stored.name { @has_groups(stored, grouping.groups) }
  })
    and ((any grouping in groupings { grouping.dimension == stored.name })
      or @keeps(stored, axis.kept))
}

pub spec fn GroupedAxis.has_groups(self, stored: Dimension, groups: [Group]) -> Bool {
  @dimension.categories == groups.map(group => group.label)
    and are_members(@members, stored, groups)
}

pub spec fn are_members(members: [List<Size>], stored: Dimension, groups: [Group]) -> Bool {
  members.size == groups.size and every at, group in groups {
    are_indexes_of(members[at], group.categories, stored) and members[at].size > 0
  }
}

pub spec fn are_indexes_of(indexes: [Size], labels: [Text], stored: Dimension) -> Bool {
  indexes.size == labels.size
    and indexes.all_distinct(index => index)
    and every at, index in indexes { stored.categories.get(index) == labels[at] }
}

pub spec fn GroupedAxis.keeps(self, stored: Dimension, kept: [Size]) -> Bool {
  @members.size == kept.size
    and @dimension.categories.size == kept.size
    and every at, category in kept {
      @members[at] == [category] and stored.categories.get(category) == @dimension.categories[at]
    }
}
