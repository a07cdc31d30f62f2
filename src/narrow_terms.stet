// What a narrowed request has to be, for the claims.

part of narrow

pub spec fn is_left_out(name: Text, label: Text, left_out: LeftOut) -> Bool {
  left_out.get(name) is some(labels) and labels.has(label)
}

// Whether `narrower` asks for just what `request` does, less what is left out.
pub spec fn is_narrowed(
  narrower: Request,
  request: Request,
  stored: Headings,
  left_out: LeftOut,
) -> Bool {
  narrower.layout == request.layout
    and narrower.leave_out_empty.is_empty()
    and narrower.groupings.size == request.groupings.size
    and (every at, grouping in request.groupings {
      has_rest_of(narrower.groupings[at], grouping, left_out)
    })
    and narrower.selection.size >= request.selection.size
    and (every at, choice in request.selection {
      is_rest_of(narrower.selection[at], choice.dimension, choice.categories, left_out)
    })
    and every at in request.selection.size..narrower.selection.size {
      any whole in stored.dimensions {
        is_rest_of(narrower.selection[at], whole.name, whole.categories, left_out)
      }
    }
}

pub spec fn is_rest_of(choice: Choice, name: Text, labels: [Text], left_out: LeftOut) -> Bool {
  choice.dimension == name
    and choice.categories == labels.filter(label => not is_left_out(name, label, left_out))
}

pub spec fn has_rest_of(rest: Grouping, whole: Grouping, left_out: LeftOut) -> Bool {
  rest.dimension == whole.dimension
    and rest.groups
      == whole.groups.filter(group => not is_left_out(whole.dimension, group.label, left_out))
}

// Whether no chosen cell that has something in it loses a category.
pub spec fn spares_figures(left_out: LeftOut, source: Table, request: Request) -> Bool {
  every cell: [Size] {
    if is_cell(cell, source.headings.sizes())
        and request.chooses(source.headings.labels(cell))
        and not source.cell(cell).is_empty() {
      is_spared(cell, source.headings, left_out)
    }
  }
}

pub spec fn is_spared(cell: [Size], headings: Headings, left_out: LeftOut) -> Bool {
  every at, dimension in headings.dimensions {
    cell.get(at) is some(category)
      and dimension.categories.get(category) is some(label)
      and not is_left_out(dimension.name, label, left_out)
  }
}
