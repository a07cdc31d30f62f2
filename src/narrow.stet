// Turns a request that leaves out empty categories into one for just those that remain.
//
// The answer is then made from the stored table like any other. Cutting down a finished answer
// would cost more than what's written, and could attach its footnotes in other ways.

import ./axes { Axis, are_axes, are_axes_for }
import ./emptiness { Emptiness }
import ./grid { is_cell, run_index }
import ./groups { grouped_headings }
import ./headings { Dimension, Headings }
import ./notes { notes_fit }
import ./pivot { is_moved, move_headings, move_values, moves_to }
import ./plan { Plan, make_plan }
import ./request { Choice, Grouping, Request }
import ./tables { Table }
import ./totals { find_empty_totals }
import ./values { Values }

part proofs/narrow

// For a dimension's name, the labels of the categories or groups that it loses.
pub type LeftOut = Map<Text, Set<Text>>

// What a request lost, and the request for what remains. Only the proofs need these.
pub data Narrowing { left_out: LeftOut, narrower: Request }

// Given the plan for all of `request`, returns the plan for what remains of it.
pub fn leave_out_empty(
  source: Table,
  request: Request,
  take whole: Plan,
) -> (Plan, ProofOnly<Narrowing>) {
  proved require source.headings.is_sound(), notes_fit(source.notes, source.headings.sizes())
  proved require whole.is_for(source.headings, request)
  claim if succeeds { result.0.is_for(source.headings, result.1.narrower) }
  claim if succeeds { result.1.is_of(request, source) }
  claim if fails bad { bad is :too_large }

  if request.leave_out_empty.is_empty() {
    return (whole, proof_only(Narrowing { left_out: LeftOut(), narrower: request }))
  }

  left_out = find_left_out(source, request, whole)
  narrower = narrowed(request, source.headings, left_out)
  rest = make_plan(source, narrower) catch bad {
    // Near the limit, fewer groups can make more footnote lines.
    if bad is :too_large { fail bad }
    panic("a part of a sound request was refused")
  }

  (rest, proof_only(Narrowing { left_out, narrower }))
}

// This takes the plan so that it's freed before the next one is made.
fn find_left_out(source: Table, request: Request, take whole: Plan) -> LeftOut {
  proved require source.headings.is_sound(), whole.is_for(source.headings, request)
  claim every name, _ in result { request.leave_out_empty.has(name) }
  claim if request.groupings.is_empty() { spares_figures(result, source, request) }

  names = Set.of(request.leave_out_empty)
  if whole.grouped is some(grouped) {
    emptiness = find_empty_totals(source, grouped)
    return empty_labels(grouped_headings(source.headings.title, grouped), emptiness, names)
  }

  values = move_values(source.values, source.headings.sizes(), whole.axes)
  answer = move_headings(source.headings, whole.axes)
  left_out = empty_labels(answer, Emptiness.of(values), names)
  proof figures_are_spared(source, request, whole.axes, answer, values, left_out)
  left_out
}

// `answer` and `emptiness` are of the table that would be written if nothing were left out.
fn empty_labels(answer: Headings, emptiness: Emptiness, names: Set<Text>) -> LeftOut {
  claim every name, _ in result { names.has(name) }
  claim if answer.is_sound() and emptiness.exceptions.all_distinct(position => position) {
    every cell: [Size] {
      if is_cell(cell, answer.sizes()) and not emptiness.is_empty(run_index(cell, answer.sizes())) {
        is_spared(cell, answer, result)
      }
    }
  }

  var left_out = LeftOut()
  for at, are_empty in emptiness.by_category(answer.sizes()) {
    dimension = answer.dimensions[at]

    // A dimension needs a category, so it keeps them all if every cell is empty.
    if names.has(dimension.name) and are_empty.has(false) {
      left_out[dimension.name] = labels_where(dimension, are_empty)
    }
  }

  left_out
}

fn labels_where(dimension: Dimension, flags: [Bool]) -> Set<Text> {
  claim every label in result {
    any at, category in dimension.categories { category == label and flags.get(at) == true }
  }

  var labels = Set<Text>()
  for at, label in dimension.categories {
    if flags[at] { _ = labels.add(label) }
  }

  labels
}

fn narrowed(request: Request, stored: Headings, left_out: LeftOut) -> Request {
  claim is_narrowed(result, request, stored, left_out)

  // A dimension that is neither chosen from nor grouped starts with all of its categories.
  mentioned = Set.of(
    request.selection.map(choice => choice.dimension)
      + request.groupings.map(grouping => grouping.dimension)
  )

  whole = stored.dimensions
    .filter(dimension => left_out.has(dimension.name) and not mentioned.has(dimension.name))
    .map(dimension => Choice { dimension: dimension.name, categories: dimension.categories })

  Request {
    selection: (request.selection + whole).map(choice => narrowed_choice(choice, left_out)),
    layout: request.layout,
    groupings: request.groupings.map(grouping => narrowed_grouping(grouping, left_out)),
  }
}

fn narrowed_choice(choice: Choice, left_out: LeftOut) -> Choice {
  claim is_rest_of(result, choice.dimension, choice.categories, left_out)

  labels = left_out.get(choice.dimension) else return choice
  Choice { ..choice, categories: choice.categories.filter(label => not labels.has(label)) }
}

fn narrowed_grouping(grouping: Grouping, left_out: LeftOut) -> Grouping {
  claim has_rest_of(result, grouping, left_out)

  labels = left_out.get(grouping.dimension) else return grouping
  Grouping { ..grouping, groups: grouping.groups.filter(group => not labels.has(group.label)) }
}

// ## Terms for the claims

// Whether only the dimensions that `request` names lose anything, and without groups, no figure.
pub spec fn Narrowing.is_of(self, request: Request, source: Table) -> Bool {
  is_narrowed(@narrower, request, source.headings, @left_out)
    and (every name, _ in @left_out { request.leave_out_empty.has(name) })
    and if request.groupings.is_empty() { spares_figures(@left_out, source, request) }
}

pub spec fn is_left_out(name: Text, label: Text, left_out: LeftOut) -> Bool {
  left_out.get(name) is some(labels) and labels.has(label)
}

// Whether `narrower` asks for just what `request` does, less what is left out.
pub spec fn is_narrowed(
  narrower: Request,
  request: Request,
  stored: Headings,
  left_out: LeftOut,
) -> Bool {
  narrower.layout == request.layout
    and narrower.leave_out_empty.is_empty()
    and narrower.groupings.size == request.groupings.size
    and (every at, grouping in request.groupings {
      has_rest_of(narrower.groupings[at], grouping, left_out)
    })
    and narrower.selection.size >= request.selection.size
    and (every at, choice in request.selection {
      is_rest_of(narrower.selection[at], choice.dimension, choice.categories, left_out)
    })
    and every at in request.selection.size..narrower.selection.size {
      any whole in stored.dimensions {
        is_rest_of(narrower.selection[at], whole.name, whole.categories, left_out)
      }
    }
}

pub spec fn is_rest_of(choice: Choice, name: Text, labels: [Text], left_out: LeftOut) -> Bool {
  choice.dimension == name
    and choice.categories == labels.filter(label => not is_left_out(name, label, left_out))
}

pub spec fn has_rest_of(rest: Grouping, whole: Grouping, left_out: LeftOut) -> Bool {
  rest.dimension == whole.dimension
    and rest.groups
      == whole.groups.filter(group => not is_left_out(whole.dimension, group.label, left_out))
}

// Whether no chosen cell that has something in it loses a category.
pub spec fn spares_figures(left_out: LeftOut, source: Table, request: Request) -> Bool {
  every cell: [Size] {
    if is_cell(cell, source.headings.sizes())
        and request.chooses(source.headings.labels(cell))
        and not source.cell(cell).is_empty() {
      is_spared(cell, source.headings, left_out)
    }
  }
}

pub spec fn is_spared(cell: [Size], headings: Headings, left_out: LeftOut) -> Bool {
  every at, dimension in headings.dimensions {
    cell.get(at) is some(category)
      and dimension.categories.get(category) is some(label)
      and not is_left_out(dimension.name, label, left_out)
  }
}
