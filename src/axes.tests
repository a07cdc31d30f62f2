import ./samples { choosing }

fn population() -> Headings {
  Headings {
    title: "Population",
    dimensions: [
      Dimension { name: "Region", side: :row, categories: ["North", "East", "South"] },
      Dimension { name: "Year", side: :column, categories: ["2020", "2021"] },
    ],
  }
}

fn laying_out(rows: [Text], columns: [Text]) -> Request {
  Request { layout: Layout { rows, columns } }
}

fn refusal(request: Request) -> Text {
  _ = plan_axes(population(), request) catch e { return "{e}" }
  "accepted"
}

test "an empty request keeps the table as it is" {
  expect plan_axes(population(), Request {}) == [
    Axis { source: 0, side: :row, kept: [0, 1, 2], new_index: [0, 1, 2] },
    Axis { source: 1, side: :column, kept: [0, 1], new_index: [0, 1] },
  ]
}

test "dimensions and categories come in the order that was asked for" {
  request = Request {
    ..choosing("Region", ["South", "North"]),
    layout: Layout { rows: ["Year"], columns: ["Region"] },
  }

  expect plan_axes(population(), request) == [
    Axis { source: 1, side: :row, kept: [0, 1], new_index: [0, 1] },
    Axis { source: 0, side: :column, kept: [2, 0], new_index: [1, none, 0] },
  ]
}

test refusal {
  choosing("Age", ["0"])             => `the table has no dimension "Age"`
  choosing("Year", ["North"])        => `"Year" has no category "North"`
  choosing("Year", [])               => `the selection of "Year" is empty`
  choosing("Year", ["2020", "2020"]) => `the selection of "Year" has "2020" twice`
  laying_out(["Year"], ["region"])   => `the table has no dimension "region"`
  laying_out(["Year"], ["Year"])     => `the layout names "Year" twice`
  laying_out(["Year"], [])           => `the layout leaves out "Region"`
  laying_out([], ["Year", "Region"]) => "accepted"
}

test "a dimension can't be chosen twice" {
  choice = Choice { dimension: "Year", categories: ["2020"] }
  expect refusal(Request { selection: [choice, choice] }) == `the selection names "Year" twice`
}
