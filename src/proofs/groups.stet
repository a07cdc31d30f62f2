// What `find_groupings` finds.

part of groups

// Whether `found` leads from a dimension to each grouping, and only from the one that it names.
spec fn are_found(found: Map<Size, Size>, headings: Headings, groupings: [Grouping]) -> Bool {
  (every source, at in found {
    at < groupings.size and headings.dimensions.get(source)?.name == groupings[at].dimension
  })
    and every at in 0..groupings.size {
      any _, index in found { index == at }
    }
}
