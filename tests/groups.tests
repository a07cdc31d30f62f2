// Examples of grouping, from the text that goes in to the text that comes out.

import /cube { extract }
import /src/request { BadRequest, Choice, Layout, Request }
import /src/samples { choice, group, grouping, numbered, numbered_grouping, trillion_cells }

const population: Str = embed "../examples/population.txt"

// Returns the values that are written, from `dense` or `sparse` on.
fn values_after(text: Str, dimensions: [Str]) -> Text {
  lines = extract(text, numbered_grouping(dimensions)).lines().map(line => "{line}")
  lines[1 + dimensions.size..lines.size - 1].join(" ")
}

test "a total has its parts' sums, marks and footnotes" {
  expect extract(population, grouping("Region", [group("All", ["North", "South"])])) == """
    table "Population by region, age and year, in thousands"
    row "Region": "All"
    row "Age": "0-64" "65+"
    column "Year": "2020" "2021" "2022"
    note "Boundary changed."
      on "Year"="2022"
    note "Census count."
      on "Year"="2020"
    dense
    302.0 304.50 306p
    211 .. cp
    end

    """
}

test "a total stands beside its part, with a choice and a layout" {
  request = Request {
    selection: [choice("Year", ["2022", "2020"])],
    layout: Layout { rows: ["Year"], columns: ["Region", "Age"] },
    groupings: grouping("Region", [
      group("All", ["North", "South"]),
      group("South", ["South"]),
    ]).groupings + grouping("Age", [group("All ages", ["0-64", "65+"])]).groupings,
  }

  expect extract(population, request) == """
    table "Population by region, age and year, in thousands"
    row "Year": "2022" "2020"
    column "Region": "All" "South"
    column "Age": "All ages"
    note "Boundary changed."
      on "Year"="2022" "Region"="All"
    note "Census count."
      on "Year"="2020"
    dense
    cp 416p
    513.0 412
    end

    """
}

test "a sum is exact and plainly spelled, and a cell with one part is left as it is" {
  text = numbered([2, 5], "dense 0.1 -1.50 +007 -0.25 5rp 0.2 1.5 1 0.05 1bp")
  expect values_after(text, ["1,0 0", ""]) == "dense 0.3 0.00 8 -0.20 6bpr 0.1 -1.50 +007 -0.25 5rp"
  expect values_after(numbered([2], "dense {"9".repeat(41)} 1"), ["0,1"])
    == "dense 1" + "0".repeat(41)
}

test "a missing or confidential part leaves no figure, whatever the secret is" {
  text = numbered([2, 6], "dense .. ..p {each("0c ..c 12pc", "c -5.125c pc")} 0 0 3e 0 .. 4r 0")
  expect extract(text, numbered_grouping(["0,1"]))
    == numbered([1, 6], "dense\n..\n..ep\nc\nc\ncpr\n0")
}

test "footnotes on different parts add up to a broader one, and one on no part is left out" {
  text = """
    table "T"
    row "Age": "0" "1" "2" "3"
    column "Year": "2021" "2022"
    note "Late returns."
      on "Age"="0" "Year"="2021"
      on "Age"="1" "Year"="2022"
    note "Sample."
      on "Age"="3"
    dense 1 2 3 4 5 6 7 8 end
    """

  expect extract(text, grouping("Age", [group("0-1", ["0", "1"]), group("2", ["2"])])) == """
    table "T"
    row "Age": "0-1" "2"
    column "Year": "2021" "2022"
    note "Late returns."
      on "Age"="0-1"
    dense
    4 6
    5 6
    end

    """
}

test "a sparse table is grouped without visiting its cells" {
  text = trillion_cells("sparse 0 0=5 1=7 999999999999=9c")
  expect values_after(text, ["", "", "", "0-399 400-999"]) == "sparse 0 0=12 1999999999=c"
}

test "unlisted cells count as parts" {
  text = trillion_cells("sparse 1 0=5 1=7")
  expect values_after(text, ["0-999", "0-999", "0-999", "0-999"]) == "dense 1000000000010"
  expect values_after(text, ["", "", "", "0-499 500-999"]) == "sparse 500 0=510"
  expect extract(text, numbered_grouping(["", "", "", "0-399 400-999"])) fails BadRequest.too_large
}

test "a footnote that would need a trillion lines is refused, unless it's on every group" {
  text = trillion_cells("note \"N\"\non \"0\"=\"0\" \"1\"=\"0\" \"2\"=\"0\" \"3\"=\"0\"\nsparse 0")
  groups = "0 ".repeat(999)
  on_every_group = numbered_grouping(List<Str>.filled(4, groups))
  on_all_but_one = numbered_grouping(List<Str>.filled(4, groups + "1"))
  expect extract(text, on_every_group).ends_with("\"N\"\nsparse 0\nend\n")
  expect extract(text, on_all_but_one) fails BadRequest.too_large
}

fn refusal(request: Request) -> BadRequest? {
  _ = extract(population, request) catch BadRequest(reason) { return reason }
  none
}

test "groups that don't fit the table are bad requests" {
  all = group("All", ["North", "South"])
  expect refusal(grouping("Region", [group("All", ["East"])]))
    == :unknown_category("Region", "East")
  expect refusal(grouping("Region", [group("All", ["North", "North"])]))
    == :category_twice_in_group("Region", "All", "North")
  expect refusal(grouping("Region", [group("All", [])])) == :empty_group("Region", "All")
  expect refusal(grouping("Region", [all, all])) == :repeated_group("Region", "All")
  expect refusal(grouping("Region", [group("A\nll", ["North"])]))
    == :line_break_in_label("Region", "A\nll")
  expect refusal(grouping("Sex", [all])) == :unknown_dimension("Sex")

  selection: List<Choice> = [choice("Region", ["North"])]
  expect refusal(Request { ..grouping("Region", [all]), selection })
    == :grouped_and_chosen("Region")
}
