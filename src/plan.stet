// Checks a whole request against a table, and works out the shape of its answer.

import ./axes { Axis, are_axes, are_axes_for, plan_axes }
import ./groups { GroupedAxis, axes_fit, is_grouped_by, plan_groups }
import ./headings { Headings }
import ./limit { is_too_large }
import ./notes { notes_fit }
import ./request { BadRequest, Request }
import ./tables { Table }

// `axes` follow the request's selection and layout. If it has groups, `grouped` has those axes with
// their groups. A plan has every category that was asked for, whether or not it's empty.
pub data Plan { axes: List<Axis>, grouped: List<GroupedAxis>? }

// Every refusal of a request comes from here, and the order of the checks decides which it gets.
pub fn make_plan(source: Table, request: Request) -> Plan {
  proved require source.headings.is_sound(), notes_fit(source.notes, source.headings.sizes())
  claim if succeeds { result.is_for(source.headings, request) }
  claim if fails bad {
    bad.quotes_only(request, source.headings.dimensions.map(one => one.name))
  }

  axes = plan_axes(source.headings, request)
  check_leaving_out(source.headings, request.leave_out_empty)
  if request.groupings.is_empty() { return Plan { axes, grouped: none } }
  grouped = plan_groups(source.headings, axes, request)
  if is_too_large(source, grouped) { fail BadRequest.too_large }
  Plan { axes, grouped }
}

fn check_leaving_out(headings: Headings, names: [Text]) {
  if names.is_empty() { return }
  indexes = headings.dimension_indexes()
  var seen = Set<Text>()
  for name in names {
    if not indexes.has(name) { fail BadRequest.unknown_dimension(name) }
    if not seen.add(name) { fail BadRequest.leave_out_empty_twice(name) }
  }
}

// ## Terms for the claims

pub spec fn Plan.is_for(self, headings: Headings, request: Request) -> Bool {
  are_axes(@axes, headings.sizes()) and are_axes_for(@axes, headings, request) and match @grouped {
    none => request.groupings.is_empty()
    some(grouped) => not request.groupings.is_empty()
      and is_grouped_by(grouped, headings, @axes, request)
      and axes_fit(grouped, headings.sizes())
  }
}
