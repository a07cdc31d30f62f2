import ./reader { read_table }
import ./samples { axes_for, numbered }

// Places are spelled as in `01 2*`, with a digit for each dimension or a star for all of it.
fn regrouped(places: Str, rows: Str, columns: Str) -> Text {
  var lines = "note \"N\"\n"
  for place in places.words() {
    labels = [0, 1].filter(at => place[at] != '*').map(at => " \"{at}\"=\"{Char(place[at])}\"")
    lines.add("on{labels.join("")}\n")
  }

  text = numbered([4, 4], lines + "sparse 0")
  notes = group_notes(read_table(text).notes, [4, 4], axes_for(text, [rows, columns]))
  note = notes.first() else return "left out"
  note.places
    .map(place => place.map(named => "{named?.text() else "*"}").join(""))
    .sorted()
    .join(" ")
}

test regrouped {
  "12", "0,1 2,3", ""             => "02"
  "12", "0-3", ""                 => "*2"
  "3*", "0,1 2", ""               => "left out"
  "00 11", "0,1 2", "0 1"         => "0*"
  "12", "0,1 1 2", "0 1,2 2,3"    => "01 02 11 12"
  "12 *0", "0,1 1 2", "0 1,2 2,3" => "*0 0* 1*"
  "1*", "0,1 1,2 1", "0,1 1"      => "**"
}

test "new places come in the order in which their groups are first reached" {
  lines = ["21", "00", "11"].map(place => "on \"0\"=\"{place[..1]}\" \"1\"=\"{place[1..]}\"\n")
  text = numbered([4, 4], "note \"N\"\n{lines.join("")}sparse 0")
  axes = axes_for(text, ["0 0-2 2 3", "0,1 1 3"])  // The columns shrink more, so they go first.
  expect group_notes(read_table(text).notes, [4, 4], axes)[0].places
    == [[1, 0], [2, 0], [0, 0], [1, 1], [2, 1]]
}
