// What a plan for groups has to be, for the claims.

part of groups

// Whether the blocks lead from each stored category to just the groups that it's in.
pub spec fn GroupedAxis.is_indexed(self) -> Bool {
  opaque
  (every categories in @members {
    categories.size > 0 and every category in categories { category < @block_of.size }
  })
    and every category, block in @block_of {
      block < @groups_of.size
        and (@has_overlap or @groups_of[block].size <= 1)
        and are_groups_with(@groups_of[block], category, @members)
    }
}

pub spec fn are_groups_with(groups: [Size], category: Int, members: [List<Size>]) -> Bool {
  groups.all_distinct(group => group)
    and (every group in groups { group < members.size })
    and every group, categories in members {
      groups.has(group) == any member in categories { member == category }
    }
}

pub spec fn axes_fit(axes: [GroupedAxis], old_sizes: [Size]) -> Bool {
  every axis in axes {
    axis.is_indexed() and old_sizes.get(axis.source) == axis.block_of.size
  }
}

// Whether `grouped` has the dimensions of the plan `axes`, with the groups that were asked for.
pub spec fn is_grouped_by(
  grouped: [GroupedAxis],
  headings: Headings,
  axes: [Axis],
  request: Request,
) -> Bool {
  are_planned(grouped, headings, axes, request.groupings) and are_groupable(request, headings)
}

pub spec fn are_planned(
  grouped: [GroupedAxis],
  headings: Headings,
  axes: [Axis],
  groupings: [Grouping],
) -> Bool {
  grouped.size == axes.size and every at, axis in axes {
    headings.dimensions.get(axis.source) is some(stored)
      and grouped[at].is_made_from(stored, axis)
      and grouped[at].follows(stored, axis, groupings)
  }
}

// Whether each dimension that is grouped is in the table, and isn't chosen from.
pub spec fn are_groupable(request: Request, headings: Headings) -> Bool {
  every grouping in request.groupings {
    (any stored in headings.dimensions { stored.name == grouping.dimension })
      and every choice in request.selection { choice.dimension != grouping.dimension }
  }
}

pub spec fn GroupedAxis.is_made_from(self, stored: Dimension, axis: Axis) -> Bool {
  @source == axis.source
    and @dimension.name == stored.name
    and @dimension.side == axis.side
    and @dimension.categories.size == @members.size
    and are_sound(@dimension.categories)
    and @block_of.size == stored.categories.size
    and @is_indexed()
}

// Whether the axis has the groups that were asked for, or else the categories that are kept.
pub spec fn GroupedAxis.follows(
  self,
  stored: Dimension,
  axis: Axis,
  groupings: [Grouping],
) -> Bool {
  (every grouping in groupings {
    if grouping.dimension == stored.name { @has_groups(stored, grouping.groups) }
  })
    and ((any grouping in groupings { grouping.dimension == stored.name })
      or @keeps(stored, axis.kept))
}

pub spec fn GroupedAxis.has_groups(self, stored: Dimension, groups: [Group]) -> Bool {
  @dimension.categories == groups.map(group => group.label)
    and are_members(@members, stored, groups)
}

pub spec fn are_members(members: [List<Size>], stored: Dimension, groups: [Group]) -> Bool {
  members.size == groups.size and every at, group in groups {
    are_indexes_of(members[at], group.categories, stored) and members[at].size > 0
  }
}

pub spec fn are_indexes_of(indexes: [Size], labels: [Text], stored: Dimension) -> Bool {
  indexes.size == labels.size
    and indexes.all_distinct(index => index)
    and every at, index in indexes { stored.categories.get(index) == labels[at] }
}

pub spec fn GroupedAxis.keeps(self, stored: Dimension, kept: [Size]) -> Bool {
  @members.size == kept.size
    and @dimension.categories.size == kept.size
    and every at, category in kept {
      @members[at] == [category] and stored.categories.get(category) == @dimension.categories[at]
    }
}

// Whether `found` leads from a dimension to each grouping, and only from the one that it names.
spec fn are_found(found: Map<Size, Size>, headings: Headings, groupings: [Grouping]) -> Bool {
  (every source, at in found {
    at < groupings.size and headings.dimensions.get(source)?.name == groupings[at].dimension
  })
    and every at in 0..groupings.size {
      any _, index in found { index == at }
    }
}
