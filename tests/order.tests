// Examples of what comes first, where several faults, fills, footnotes or lines could.

import /cube { extract }
import /src/faults { BadTable }
import /src/request { Choice, Grouping, Layout, Request }
import /src/samples { choice, group, grouping, numbered }

fn two_by_two(rest: Str) -> Text {
  "table \"T\"\nrow \"R\": \"a\" \"b\"\nrow \"C\": \"x\" \"y\"\n{rest}\nend\n"
}

fn refusal(request: Request) -> Text {
  _ = extract(two_by_two("dense 1 2 3 4"), request) catch e { return "{e}" }
  "accepted"
}

test "faults are reported in the order of table, selection, layout, leaving out and groups" {
  var request = Request {
    selection: [choice("R", ["z"])],
    layout: Layout { rows: ["R"], columns: [] },
    groupings: grouping("C", [group("G", [])]).groupings,
    leave_out_empty: ["Q"],
  }

  expect extract(two_by_two("dense 1 2 3"), request) fails BadTable { fault: :too_few_values, .. }
  expect refusal(request) == `"R" has no category "z"`
  request.selection = []
  expect refusal(request) == `the layout leaves out "C"`
  request.layout = none
  expect refusal(request) == `the table has no dimension "Q"`
  request.leave_out_empty = []
  expect refusal(request) == `the group "G" of "C" is empty`
}

test "of two fills that tie, the one whose text sorts first is taken, wherever it stands" {
  expect extract(numbered([4], "dense 9999.9 9999.9 100000 100000"), Request {})
    == numbered([4], "sparse 100000\n0=9999.9\n1=9999.9")
  expect extract(numbered([4], "dense 100000 100000 9999.9 9999.9"), Request {})
    == numbered([4], "sparse 100000\n2=9999.9\n3=9999.9")
}

test "a pivot changes the order of a footnote's lines" {
  text = two_by_two("""
    note "N"
      on "R"="a" "C"="x"
      on "R"="a" "C"="y"
      on "R"="b" "C"="x"
    dense 1 2 3 4
    """)

  expect extract(text, Request {}).contains("\"N\"\n  on \"C\"=\"x\"\n  on \"R\"=\"a\"\ndense")
  expect extract(text, Request { layout: Layout { rows: ["C", "R"], columns: [] } })
    .contains("\"N\"\n  on \"R\"=\"a\"\n  on \"C\"=\"x\"\ndense")
}

test "groups of one give the same text as a choice" {
  text = two_by_two("""
    note "M"
      on "R"="a"
    note "N"
      on "C"="x"
    note "M"
      on "R"="b" "C"="y"
    dense 1 2 +007rpr 4pc
    """)

  selection: List<Choice> = [choice("R", ["b"]), choice("C", ["y", "x"])]

  groupings = selection.map(chosen => Grouping {
    dimension: chosen.dimension,
    groups: chosen.categories.map(label => group(label, [label])),
  })

  expect extract(text, each(Request { selection }, Request { groupings })) == """
    table "T"
    row "R": "b"
    row "C": "y" "x"
    note "M"
      on "C"="y"
    note "N"
      on "C"="x"
    dense
    pc
    +007rpr
    end

    """
}
