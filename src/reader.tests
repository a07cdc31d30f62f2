import ./faults { BadTable }
import ./samples { numbered_headings }

fn headings_of(text: Str) -> Headings {
  var input = Scanner.new(text)
  read_headings(edit input).0
}

fn headings_refusal(text: Str) -> Text {
  _ = headings_of(text) catch e { return "{e}" }
  "accepted"
}

// Returns the message with which these lines are refused, when they follow a title.
fn refusal(lines: Str) -> Text { headings_refusal("table \"T\"\n{lines}") }

test "headings give the title and the dimensions in order" {
  headings = headings_of("""
    table "Population"
    row "Region": "North" "Åland"
    column "Year": "2021" "2020"
    """)

  expect headings.title == "Population"
  expect headings.dimensions == [
    Dimension { name: "Region", side: :row, categories: ["North", "Åland"] },
    Dimension { name: "Year", side: :column, categories: ["2021", "2020"] },
  ]
}

test "a label may hold quotes, signs and spaces, or nothing" {
  headings = headings_of("table \"T\"\n" + `row "a: b": """x""" " = " ""`)
  expect headings.dimensions[0].name == "a: b"
  expect headings.dimensions[0].categories == [`"x"`, " = ", ""]
}

test "a byte order mark, CR LF, blank lines and indents are accepted" {
  headings = headings_of("\u{feff}\r\ntable \"T\"\r\n\r\n\trow \"R\" :\"a\" \r\n")
  expect headings.dimensions == [Dimension { name: "R", side: :row, categories: ["a"] }]
}

test "a table starts with its title" {
  expect headings_of(each("", `tables "T"`)) fails BadTable { line: 1, fault: :expected(_) }
  expect headings_of(`table "T" "U"`) fails BadTable { line: 1, fault: :expected(_) }
}

test refusal {
  `row "R":`                              => "line 2: expected a label in quotes"
  `row "R" "a"`                           => "line 2: expected `:`"
  "row \"R\": \"a\n\""                    => "line 2: expected a closing quote"
  `row "R": "a" "b" "a"`                  => `line 2: the category "a" is listed twice`
  "row \"R\": \"a\"\n\nrow \"R\": \"b\""  => `line 4: the dimension "R" is named twice`
  "column \"C\": \"a\"\nrow \"R\": \"b\"" => "line 3: the rows have to come before the columns"
}

test "the cells have to be few enough to number" {
  expect headings_refusal(numbered_headings([2; 62])) == "accepted"
  expect headings_refusal(numbered_headings([2; 63]))
    == "line 64: the table has more than 2^63 - 1 cells"
}

const three_cells = "table \"T\"\nrow \"R\": \"a\" \"b\" \"c\"\n"

// Returns the three cells that these lines give, or the message with which they are refused.
fn cells_of(lines: Str) -> Text {
  text = three_cells + lines
  values = (read_table(text) catch e { return "{e}" }).values
  var cells = List.filled(3, values.fill.text)
  for entry in values.entries { cells[entry.position] = entry.cell.text }
  cells.join(" ")
}

test cells_of {
  "dense\n0 .. 12.50c\nend\n"  => "0 .. c"
  "dense 1\r\n\n\t2.0p  3 end" => "1 2.0p 3"
  "sparse 0\n0=..\n2=9c\nend"  => ".. 0 c"
  "sparse 55c\n1=0\nend"       => "c 0 c"
  "sparse 0 +0=0 02=5 end"     => "0 0 5"
  "sparse ..\nend"             => ".. .. .."
  "1 2 3\nend"                 => "line 3: expected `dense` or `sparse`"
  "dense\n1 2 3"               => "line 4: the text stops before `end`"
  "dense\n1 2\nend"            => "line 5: there are fewer values than the dimensions call for"
  "dense\n1 2 3 c\nend"        => "line 4: there are more values than the dimensions call for"
  "dense\n1 2 3\nend\n4"       => "line 6: expected nothing after `end`"
  "sparse\nend"                => "line 4: expected a cell after `sparse`"
  "sparse 0\n1=5 c\nend"       => "line 4: expected position=cell"
}

test "a bad cell is refused wherever it is" {
  lines = each("dense\n1 2x 3\nend", "sparse\n2x\nend", "sparse 0\n1=2x\nend", "sparse 0\n1=\nend")
  expect read_table(three_cells + lines) fails BadTable { line: 4, fault: :bad_cell }
}

test "sparse positions have to rise and be inside the table" {
  entries = each("3=1", "-1=1", "1=5c 1=5", "2=1 0=1", "=1", "99999999999999999999=1")
  expect read_table("{three_cells}sparse 0\n{entries}\nend") fails BadTable {
    line: 4,
    fault: :bad_position,
  }
}

test "a table that is cut off anywhere is refused" {
  text = three_cells + each("dense\n1 2 345c\nend", "sparse 0\n2=345c\nend")
  for size in 0..text.size { expect read_table(text[..size]) fails BadTable { .. } }
}

test "no refusal quotes a value" {
  lines = each(
    "777c 1 2\nend",
    "dense\n1 2 777C\nend",
    "dense\n1 2 3 777c\nend",
    "dense\n1 2 3\nend 777c",
    "sparse 0\n777c\nend",
    "sparse 0\n777=c\nend",
  )

  message = cells_of(lines)
  expect message.starts_with("line ") and not message.contains("777")
}

test "footnotes with the same text are one, and one without a place is on the whole table" {
  text = three_cells + """
    note "Moved"
      on "R"="c"
    note "Census"
    note "Moved"
      on "R" = "a"
    sparse 0 end
    """

  expect read_table(text).notes
    == [Note { text: "Moved", places: [[2], [0]] }, Note { text: "Census", places: [[none]] }]
}

fn place_refusal(place: Str) -> Text { cells_of("note \"N\"\non {place}\nsparse 0 end") }

test place_refusal {
  ""                => "line 4: expected a label in quotes"
  `"R" "a"`         => "line 4: expected `=`"
  `"Q"="a"`         => `line 4: a footnote is on "Q", which isn't a dimension`
  `"R"="z"`         => `line 4: a footnote is on "z", which isn't in that dimension`
  `"R"="a" "R"="b"` => `line 4: the dimension "R" is named twice`
}
