// The promises follow from the claims of the reader, the plan, the pivot and the writer. Those are
// about indexes, so most of this shows that a cell's labels and its indexes lead to one another.

part of promises

pub proof fn text_has_same_cells(headings: Headings, text: Document) {
  require headings.are_in(text)
  claim text.sizes() == headings.sizes()
  claim text.dimensions().size == headings.dimensions.size
  claim every at, dimension in headings.dimensions {
    text.dimensions()[at].name() == dimension.name
      and text.dimensions()[at].categories() == dimension.categories
  }

  claim every cell: [Size] { text.labels(cell) == headings.labels(cell) }
}

proof fn same_labels_mean_moved(
  source: Headings,
  axes: [Axis],
  target: Headings,
  before: [Size],
  after: [Size],
) {
  require source.is_sound(), are_axes(axes, source.sizes()), is_moved(source, axes, target)
  require is_cell(before, source.sizes()), is_cell(after, target.sizes())
  require has_all(source.labels(before), target.labels(after))
  claim moves_to(before, after, source.sizes(), axes)
}

proof fn moved_means_same_labels(
  source: Headings,
  axes: [Axis],
  target: Headings,
  before: [Size],
  after: [Size],
) {
  require are_axes(axes, source.sizes()), is_moved(source, axes, target)
  require moves_to(before, after, source.sizes(), axes)
  claim has_all(source.labels(before), target.labels(after))
  claim has_all(target.labels(after), source.labels(before))

  prove every at, axis in axes {
    target.labels(after)[at] == source.labels(before)[axis.source]
  }
}

// The cell that the plan takes to `after`.
spec fn origin(after: [Size], axes: [Axis], old_sizes: [Size]) -> List<Size> {
  range_list(0, old_sizes.size).map(source => old_index(after, axes, source))
}

spec fn old_index(after: [Size], axes: [Axis], source: Int) -> Size {
  at = axes.find_where(axis => axis.source == source) else return 0
  axes[at].kept.get(after.get(at) else 0) else 0
}

proof fn cell_has_origin(source: Headings, axes: [Axis], target: Headings, after: [Size]) {
  require are_axes(axes, source.sizes()), axes.all_distinct(axis => axis.source)
  require is_moved(source, axes, target), is_cell(after, target.sizes())
  claim moves_to(origin(after, axes, source.sizes()), after, source.sizes(), axes)
}

pub proof fn cells_are_found(
  stored: Document,
  source: Headings,
  axes: [Axis],
  target: Headings,
  written: Document,
) {
  require source.are_in(stored), target.are_in(written), source.is_sound()
  require are_axes(axes, source.sizes()),
    axes.all_distinct(axis => axis.source),
    is_moved(source, axes, target)
  claim stored.sizes() == source.sizes() and written.sizes() == target.sizes()
  claim invents_no_cell(stored, written)
  claim every before: [Size], after: [Size] {
    if is_same_cell(stored, before, written, after) {
      moves_to(before, after, source.sizes(), axes)
        and run_index(before, source.sizes()) < product(source.sizes())
        and run_index(after, target.sizes()) < product(target.sizes())
        and stored.labels(before) == source.labels(before)
        and written.labels(after) == target.labels(after)
    }
  } by {
    same_labels_mean_moved(source, axes, target, before, after)
    grid.position_is_inside(before, source.sizes())
  }

  text_has_same_cells(source, stored)
  text_has_same_cells(target, written)
  prove every after: [Size] {
    if written.has_cell(after) {
      is_same_cell(stored, origin(after, axes, source.sizes()), written, after)
    }
  } by {
    cell_has_origin(source, axes, target, after)
    moved_means_same_labels(source, axes, target, origin(after, axes, source.sizes()), after)
  }
}

pub proof fn request_is_met(
  stored: Document,
  source: Headings,
  request: Request,
  axes: [Axis],
  target: Headings,
  written: Document,
) {
  require source.are_in(stored),
    target.are_in(written),
    target.is_sound(),
    request.groupings.is_empty()
  require are_axes(axes, source.sizes()),
    are_axes_for(axes, source, request),
    is_moved(source, axes, target)
  claim has_layout(stored, written, request)
  claim has_selection(stored, written, request)

  text_has_same_cells(source, stored)
  text_has_same_cells(target, written)
}
