import ./faults { BadTable }

fn headings_of(text: Str) -> Headings {
  var input = Scanner.new(text)
  read_headings(edit input)
}

// Returns the message with which these lines are refused, when they follow a title.
fn refusal(lines: Str) -> Text {
  _ = headings_of("table \"T\"\n{lines}") catch e { return "{e}" }
  "accepted"
}

test "headings give the title and the dimensions in order" {
  headings = headings_of("""
    table "Population"
    row "Region": "North" "Åland"
    column "Year": "2021" "2020"
    """)

  expect headings.title == "Population"
  expect headings.dimensions == [
    Dimension { name: "Region", side: :row, categories: ["North", "Åland"] },
    Dimension { name: "Year", side: :column, categories: ["2021", "2020"] },
  ]
}

test "a label may hold quotes, signs and spaces, or nothing" {
  headings = headings_of("table \"T\"\n" + `row "a: b": """x""" " = " ""`)
  expect headings.dimensions[0].name == "a: b"
  expect headings.dimensions[0].categories == [`"x"`, " = ", ""]
}

test "a byte order mark, CR LF, blank lines and indents are accepted" {
  headings = headings_of("\u{feff}\r\ntable \"T\"\r\n\r\n\trow \"R\" :\"a\" \r\n")
  expect headings.dimensions == [Dimension { name: "R", side: :row, categories: ["a"] }]
}

test "a table starts with its title" {
  expect headings_of(each("", `tables "T"`)) fails BadTable { line: 1, fault: :expected(_) }
  expect headings_of(`table "T" "U"`) fails BadTable { line: 1, fault: :expected(_) }
}

test refusal {
  `row "R":`                              => "line 2: expected a label in quotes"
  `row "R" "a"`                           => "line 2: expected `:`"
  "row \"R\": \"a\n\""                    => "line 2: expected a closing quote"
  `row "R": "a" "b" "a"`                  => `line 2: the category "a" is listed twice`
  "row \"R\": \"a\"\n\nrow \"R\": \"b\""  => `line 4: there are two dimensions named "R"`
  "column \"C\": \"a\"\nrow \"R\": \"b\"" => "line 3: the rows have to come before the columns"
}

// Returns the lines for `count` dimensions, each with two categories.
fn binary_dimensions(count: Size) -> Text {
  List.filled_by(count, i => "row \"{i}\": \"a\" \"b\"\n").join("")
}

test "the cells have to be few enough to number" {
  expect refusal(binary_dimensions(62)) == "accepted"
  expect refusal(binary_dimensions(63)) == "line 64: the table has more than 2^63 - 1 cells"
}
