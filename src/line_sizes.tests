import ./reader { read_table }
import ./writer { write_table }

test "a line is measured as it's written" {
  labels = each(`"R"=""`, `"R"="Åland"`, `"R"="a ""b""" """C"""="x"`)
  headings = [`table "T"`, `row "R": "" "Åland" "a ""b"""`, `row """C""": "x"`].join("\n")
  text = "{headings}\nnote \"N\"\non {labels}\nsparse 0 end"
  source = read_table(text)
  written = try write_table(source).lines().first_where(line => line.starts_with("  on"))?.size
  measured = line_of(source.notes[0].places[0], (at, category) => {
    label(source.headings.dimensions[at], category)
  })

  expect measured == Lines { count: 1, bytes: written + "\n".size }
}
