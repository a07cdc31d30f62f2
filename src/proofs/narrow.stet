// A chosen cell is in the answer under the same labels, so what is spared there is spared here.

part of narrow

// Where the plan takes the stored cell `before`, if it's chosen.
spec fn destination(before: [Size], axes: [Axis]) -> List<Size> {
  axes.map(axis => (axis.new_index.get(before.get(axis.source) else 0) else none) else 0)
}

proof fn chosen_cell_moves(source: Headings, request: Request, axes: [Axis], before: [Size]) {
  require source.is_sound(), are_axes(axes, source.sizes()), are_axes_for(axes, source, request)
  require is_cell(before, source.sizes()), request.chooses(source.labels(before))
  claim moves_to(before, destination(before, axes), source.sizes(), axes)

  prove every axis in axes { axis.kept.has(before[axis.source]) } by {
    chosen_category_is_kept(source, request, axes, before, axis)
  }
}

proof fn chosen_category_is_kept(
  source: Headings,
  request: Request,
  axes: [Axis],
  before: [Size],
  axis: Axis,
) {
  require source.is_sound(), are_axes(axes, source.sizes()), are_axes_for(axes, source, request)
  require is_cell(before, source.sizes()), request.chooses(source.labels(before)), axes.has(axis)
  claim axis.kept.has(before[axis.source])

  dimension = source.dimensions[axis.source]
  category = before[axis.source]
  prove source.labels(before)[axis.source] == dimension.label(category)

  // A dimension that isn't chosen from keeps each category where it was.
  if request.selection.first_where(choice => choice.dimension == dimension.name) is none {
    prove axis.kept.get(category) == category
  }
}

proof fn figures_are_spared(
  source: Table,
  request: Request,
  axes: [Axis],
  answer: Headings,
  values: Values,
  left_out: LeftOut,
) {
  spec sizes = source.headings.sizes()

  require source.headings.is_sound(),
    are_axes(axes, sizes),
    are_axes_for(axes, source.headings, request)
  require is_moved(source.headings, axes, answer)
  require every before: [Size], after: [Size] {
    if moves_to(before, after, sizes, axes) {
      values.at(run_index(after, answer.sizes())) == source.cell(before)
    }
  }

  require every after: [Size] {
    if is_cell(after, answer.sizes())
        and not values.at(run_index(after, answer.sizes())).is_empty() {
      is_spared(after, answer, left_out)
    }
  }

  claim spares_figures(left_out, source, request)

  prove every before: [Size] {
    if is_cell(before, sizes)
        and request.chooses(source.headings.labels(before))
        and not source.cell(before).is_empty() {
      is_spared(before, source.headings, left_out)
    }
  } by {
    chosen_cell_moves(source.headings, request, axes, before)
    prove is_spared(destination(before, axes), answer, left_out)
  }
}
