// Examples of leaving out empty categories, from the text that goes in to the text that comes out.

import /cube { extract }
import /src/request { BadRequest, Grouping, Request }
import /src/samples { choosing, group, grouping, numbered, numbered_grouping, trillion_cells }

const exports: Str = embed "../examples/exports.txt"

// Returns what is written after the title, on one line.
fn without_empty(text: Str, names: [Text], request: Request = Request {}) -> Text {
  extract(text, Request { ..request, leave_out_empty: names }).lines()[1..].join(" ")
}

test "an empty category goes with its footnote, and a dimension that isn't named stays whole" {
  expect extract(exports, Request { leave_out_empty: ["Product"] }) == """
    table "Exports"
    row "Product": "Fish" "Ore" "Silk"
    column "Partner": "A" "B" "C"
    note "By sea."
      on "Product"="Fish" "Partner"="A"
      on "Product"="Fish" "Partner"="C"
    dense
    12 0 7.5p
    0 0 -0.001
    +000 0p 0.001
    end

    """
}

test "two dimensions lose their empty categories, and a footnote is broadened over the rest" {
  expect extract(exports, Request { leave_out_empty: ["Product", "Partner"] }) == """
    table "Exports"
    row "Product": "Fish" "Ore" "Silk"
    column "Partner": "A" "C"
    note "By sea."
      on "Product"="Fish"
    dense
    12 7.5p
    0 -0.001
    +000 0.001
    end

    """
}

test "only the chosen cells count" {
  request = Request { ..choosing("Partner", ["B", "A"]), leave_out_empty: ["Product"] }
  expect extract(exports, request) == """
    table "Exports"
    row "Product": "Fish"
    column "Partner": "B" "A"
    note "By sea."
      on "Partner"="A"
    dense
    0 12
    end

    """
}

test "a group that adds up to zero goes" {
  groups = [group("Dry", ["Ore", "Silk"]), group("Wet", ["Fish", "Wine"]), group("Silk", ["Silk"])]
  request = Request { ..grouping("Product", groups), leave_out_empty: ["Product"] }
  expect extract(exports, request) == """
    table "Exports"
    row "Product": "Wet" "Silk"
    column "Partner": "A" "B" "C"
    note "New code."
      on "Product"="Wet"
    note "By sea."
      on "Product"="Wet" "Partner"="A"
      on "Product"="Wet" "Partner"="C"
    dense
    12 .. 7.50ep
    +000 0p 0.001
    end

    """
}

test "nothing goes if every cell is empty" {
  expect without_empty(exports, ["Product", "Partner"], choosing("Partner", ["B"]))
    == `row "Product": "Fish" "Wine" "Ore" "Silk" column "Partner": "B" `
      + `note "New code."   on "Product"="Wine" dense 0 .. 0 0p end`
}

test "a sparse table loses its empty categories without a visit to its cells" {
  expect without_empty(trillion_cells("sparse 0 0=5 1=7 999999999999=9"), ["0", "1", "2", "3"])
    == `row "0": "0" "999" row "1": "0" "999" row "2": "0" "999" row "3": "0" "1" "999" `
      + "sparse 0 0=5 1=7 23=9 end"
}

test "unlisted cells count like any others" {
  headings = "table \"T\"\nrow \"R\": \"a\" \"b\"\ncolumn \"C\": \"x\" \"y\"\n"
  expect without_empty(headings + "sparse 1 0=0 1=.. end", ["R", "C"])
    == `row "R": "b" column "C": "x" "y" sparse 1 end`
  expect without_empty(headings + "sparse 1 0=0 end", ["R", "C"])
    == `row "R": "a" "b" column "C": "x" "y" sparse 1 0=0 end`
}

test "a confidential cell keeps its category, whatever it holds" {
  secret = each("c", "0c", "..c", "47c")
  text = each(numbered([3], "dense 0 {secret} 5"), numbered([3], "sparse {secret} 0=0 2=5"))
  request = each(Request {}, numbered_grouping(["0 0,1 2"]))
  expect without_empty(text, ["0"], request) == `row "0": "1" "2" dense c 5 end`
}

test "a group whose cells are all missing goes, even if one of its parts has a figure" {
  text = numbered([4], "dense 900 .. 0c 1")
  expect without_empty(text, ["0"]) == `row "0": "0" "2" "3" dense 900 c 1 end`
  expect without_empty(text, ["0"], numbered_grouping(["0,1 3"])) == `row "0": "1" dense 1 end`
}

test "a request is too large even if little of its answer would remain" {
  text = trillion_cells("sparse +0 0=5")
  request = numbered_grouping(["", "", "", "0 1-999"])
  expect extract(text, request) fails BadRequest.too_large
  expect without_empty(text, ["0", "1", "2", "3"], request) fails BadRequest.too_large

  // Its other faults come first.
  expect without_empty(text, ["4"], request) fails BadRequest.unknown_dimension("4")
}

test "a request is too large if leaving out gives its footnotes too many lines" {
  lines = ["0", "1", "2"].map(first => "on \"0\"=\"{first}\" \"1\"=\"0\" \"2\"=\"0\"\n").join("")
  notes = ["A", "B", "C"].map(name => "note \"{name}\"\n{lines}").join("")
  text = numbered([4, 2, 2], notes + "sparse 0 3=5")
  copies = "0 ".repeat(1000) + "1"

  // Without the empty third group, category 0 is in every group, and so gets lines of its own.
  request = numbered_grouping(["0,1 0,2 3", copies, copies])
  expect without_empty(text, ["0"], request) fails BadRequest.too_large
  expect without_empty(text, ["0", "1", "2"], request).ends_with("sparse 5 end")
}

// Repeats one `on` line 200 * 200 * `count` times, in groups that are all left out as empty.
fn with_repeated_line(count: Size) -> Text {
  text = """
    table "T"
    row "A": "0" "1"
    row "B": "0" "1"
    row "C": "0" "1"
    note "N"
      on "A"="0" "B"="0" "C"="0"
    sparse 0 7=5 end
    """

  groupings = [("A", 200), ("B", 200), ("C", count)].map(((dimension, copies)) => Grouping {
    dimension,
    groups: List.filled_by(copies, index => group("{index}", ["0"])) + [group("last", ["1"])],
  })

  without_empty(text, ["A", "B", "C"], Request { groupings })
}

test "a footnote's repeats are let through up to the limit, and no further" {
  // They count as 997,143,861 bytes, and then as 1,002,899,861.
  expect with_repeated_line(174) == `row "A": "last" row "B": "last" row "C": "last" dense 5 end`
  expect with_repeated_line(175) fails BadRequest.too_large
}

test "a dimension that is unknown or named twice is a bad request, and so is a long label" {
  expect without_empty(exports, ["Year"]) fails BadRequest.unknown_dimension("Year")
  expect without_empty(exports, [
    "Product", "Partner", "Product",
  ]) fails BadRequest.leave_out_empty_twice("Product")

  too_long = grouping("Product", [group("x".repeat(1001), ["Fish"])])
  expect extract(exports, too_long) fails BadRequest.label_too_long("Product")
  expect extract(exports, grouping("Product", [group("x".repeat(1000), ["Fish"])]))
    .contains("row \"Product\": \"{"x".repeat(1000)}\"\n")
}

test "a stored label may still be longer than a group's" {
  long = "x".repeat(1001)
  text = "table \"T\"\nrow \"R\": \"a\" \"{long}\"\nrow \"1\": \"0\"\ndense 0 5 end"
  expect without_empty(text, ["R"], each(Request {}, numbered_grouping(["", "0"])))
    == "row \"R\": \"{long}\" row \"1\": \"0\" dense 5 end"
}
