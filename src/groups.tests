import ./axes { plan_axes }
import ./request { Choice }
import ./samples { choice, group, grouping }

fn planned(request: Request) -> List<GroupedAxis> {
  headings = Headings {
    title: "Population",
    dimensions: [
      Dimension { name: "Region", side: :row, categories: ["North", "West", "South", "Isles"] },
      Dimension { name: "Year", side: :column, categories: ["2020", "2021"] },
    ],
  }

  plan_groups(headings, plan_axes(headings, request), request)
}

fn refusal(request: Request) -> Text {
  _ = planned(request) catch e { return "{e}" }
  "accepted"
}

test "categories that are in the same groups make a block, and a choice makes groups of one" {
  request = Request {
    ..grouping("Region", [group("Land", ["South", "West", "North"]), group("South", ["South"])]),
    selection: [choice("Year", ["2021"])],
  }

  expect planned(request) == [
    GroupedAxis {
      source: 0,
      dimension: Dimension { name: "Region", side: :row, categories: ["Land", "South"] },
      members: [[2, 1, 0], [2]],
      block_of: [0, 0, 1, 2],
      groups_of: [[0], [0, 1], []],
      has_overlap: true,
    },
    GroupedAxis {
      source: 1,
      dimension: Dimension { name: "Year", side: :column, categories: ["2021"] },
      members: [[1]],
      block_of: [0, 1],
      groups_of: [[], [0]],
      has_overlap: false,
    },
  ]
}

fn region_refusal(groups: [Group]) -> Text { refusal(grouping("Region", groups)) }

test region_refusal {
  []                                        => `the list of groups for "Region" is empty`
  [group("A", [])]                          => `the group "A" of "Region" is empty`
  [group("A", ["East"])]                    => `"Region" has no category "East"`
  [group("A", ["West", "West"])]            => `the group "A" of "Region" has "West" twice`
  [group("A", ["West"]), group("A", ["North"])] => `"Region" has two groups named "A"`
  [group("A", ["West"]), group("B", ["A"])] => `"Region" has no category "A"`
  [group("", ["West"]), group("\"\r", ["West"])] => "accepted"
}

test "a label can't have a line feed" {
  expect region_refusal([group("A\nB", ["West"])])
    == "the group \"A\nB\" of \"Region\" has a line break in its label"
}

test "a label may have 1,000 bytes, however many letters that is" {
  longest = each("x".repeat(1000), "é".repeat(500), `"`.repeat(1000))
  expect region_refusal([group(longest, ["West"])]) == "accepted"
  expect region_refusal([group("A", ["North"]), group(longest + "x", ["West"])])
    == `a group of "Region" has a label of more than 1,000 bytes`
}

test "a dimension has to be known, grouped once, and not chosen from" {
  expect refusal(grouping("Sex", [group("A", ["F"])])) == `the table has no dimension "Sex"`

  groupings = grouping("Year", [group("A", ["2020"])]).groupings
  expect refusal(Request { groupings: groupings + groupings }) == `"Year" is grouped twice`

  selection: List<Choice> = [choice("Year", ["2020"])]
  expect refusal(Request { selection, groupings }) == `"Year" is both grouped and chosen from`
}
