import ./reader { read_table }
import ./samples { numbered, numbered_headings }

fn rewritten(text: Str) -> Text { write_table(read_table(text)) }

// Returns the headings of a table with one row of `count` cells.
fn one_row(count: Size) -> Text { numbered_headings([count], :column) }

test "a table is written as it was read, with a line for each row" {
  text = """
    table "The ""real"" wage"
    row "Region": "North" "South"
    column "Sex": "F" "M"
    column "Year": "2020" "2021"
    note "Source: the ""census"" of 2021"
    note "Revised"
      on "Year"="2021"
      on "Region"="South" "Sex"="F"
    dense
    1.50 0 .. c
    -2p 007 ..b pc
    end

    """

  expect rewritten(text) == text
}

test "a table without dimensions has one cell" {
  expect rewritten(`table "T"` + "\nsparse 5c end") == "table \"T\"\ndense\nc\nend\n"
}

test "the sparse form tells zero, missing and confidential apart, whichever it leaves out" {
  fill = each("0", "0.0", "..", "c")
  headings = one_row(24)
  cells = ["0", "0.0", "..", "c"]
  lines = List.filled_by(4, i => if cells[i] == fill { "" } else { "{i}={cells[i]}\n" }).join("")
  expect rewritten(headings + "dense 0 0.0 .. 81c" + " {fill}".repeat(20) + " end")
    == "{headings}sparse {fill}\n{lines}end\n"
}

test "a tie goes to the dense form, and one byte is enough for the sparse form to win" {
  expect rewritten(one_row(3) + "dense 10 10 7 end").ends_with("dense\n10 10 7\nend\n")
  expect rewritten(one_row(3) + "dense 100 100 7 end").ends_with("sparse 100\n2=7\nend\n")
}

test "a sparse table with 2^62 cells is written without visiting them" {
  text = numbered([2; 62], "sparse ..\n0=0\n4611686018427387903=c")
  expect rewritten(text) == text
}

table Sample | word: Str {
  zero       | "0"
  missing    | ".."
  secret     | "c"
  long       | "123456.789p"
}

// Runs of equal cells, so that either form may win, and positions reach three digits.
type Runs = List<(Sample, u8)> where 1 <= it.size <= 4

test "no form is shorter than the one that is written" (runs: Runs, source_fill: Sample) {
  words = runs.flat_map(((sample, extra)) => List.filled(1 + Int(extra) % 120, sample.word))
  headings = one_row(words.size)
  dense = "{headings}dense\n{words.join(" ")}\nend\n"
  var forms: List<Text> = [dense]
  for fill in Sample.all {
    var text = "{headings}sparse {fill.word}\n"
    for position, word in words {
      if word != fill.word { text.add("{position}={word}\n") }
    }

    forms.push(text + "end\n")
  }

  written = rewritten(forms[1 + Int(source_fill)])
  expect forms.has(written)
  expect forms.all(form => written.size <= form.size)
  expect written == rewritten(dense)
}
