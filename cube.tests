import ./src/request { Choice, Layout }
import ./src/samples { choice, numbered }

const population = """
  table "Population"
  row "Region": "North" "South"
  row "Age": "0-64" "65+"
  column "Year": "2020" "2021" "2022"
  dense
  101.0 102.50 103p
  0 .. 4711c
  201 202 203p
  211 212 ..b
  end
  """

test "describe gives the headings of a table that is sound" {
  expect describe(population).dimensions.map(each_one => each_one.name) == ["Region", "Age", "Year"]
  expect describe(population.replace("211", "")) fails BadTable { fault: :too_few_values, .. }
}

test "a pivot moves each cell with its labels" {
  layout = Layout { rows: ["Year"], columns: ["Age", "Region"] }
  expect extract(population, Request { layout }) == """
    table "Population"
    row "Year": "2020" "2021" "2022"
    column "Age": "0-64" "65+"
    column "Region": "North" "South"
    dense
    101.0 201 0 211
    102.50 202 .. 212
    103p 203p c ..b
    end

    """
}

test "a slice has the chosen categories in the chosen order" {
  selection: List<Choice> = [choice("Year", ["2022", "2020"]), choice("Region", ["North"])]
  expect extract(population, Request { selection }) == """
    table "Population"
    row "Region": "North"
    row "Age": "0-64" "65+"
    column "Year": "2022" "2020"
    dense
    103p 101.0
    c 0
    end

    """
}

test "a request that doesn't fit the table is refused" {
  request = Request { selection: [choice("Year", ["1999"])] }
  expect extract(population, request) fails BadRequest.unknown_category("Year", "1999")
}

test "a sparse table with 2^62 cells is pivoted without visiting them" {
  names = List.filled_by(62, i => "{i}")
  layout = Layout { rows: [], columns: names.reversed() }
  written = extract(numbered([2; 62], "sparse 0 1=5.0"), Request { layout })
  expect written.ends_with("sparse 0\n{1 << 61}=5.0\nend\n")
}

// Returns the footnotes that are written for `request` when the table has those in `notes`.
fn notes_after(notes: Str, request: Request) -> Text {
  written = extract(population.replace("dense", "{notes}\ndense"), request)
  written.lines().filter(line => line.starts_with("note") or line.starts_with("  on")).join("\n")
}

test "a footnote follows its cells, and goes when they do" {
  notes = """
    note "Moved"
      on "Region"="South" "Year"="2022"
      on "Year"="2021"
    note "Late"
      on "Year"="2021" "Age"="65+"
    note "Census"
    """

  request = Request {
    selection: [choice("Year", ["2022", "2020"])],
    layout: Layout { rows: ["Year"], columns: ["Age", "Region"] },
  }

  expect notes_after(notes, request) == """
    note "Moved"
      on "Year"="2022" "Region"="South"
    note "Census"
    """
}

test "a slice lifts a footnote from cells to a category, and then to the table" {
  notes = """
    note "Moved"
      on "Region"="South" "Age"="65+" "Year"="2021"
      on "Region"="South" "Age"="65+" "Year"="2022"
    """

  var selection: List<Choice> = [choice("Year", ["2021", "2022"]), choice("Age", ["65+"])]
  expect notes_after(notes, Request { selection }) == "note \"Moved\"\n  on \"Region\"=\"South\""
  selection.push(choice("Region", ["South"]))
  expect notes_after(notes, Request { selection }) == `note "Moved"`
}
