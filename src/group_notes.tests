import ./reader { read_table }
import ./samples { axes_for, numbered }

// Places are spelled as in `01 2*`, with a digit for each dimension or a star for all of it.
fn regrouped(places: Str, rows: Str, columns: Str) -> Text {
  var lines = "note \"N\"\n"
  for place in places.words() {
    labels = [0, 1].filter(at => place[at] != '*').map(at => " \"{at}\"=\"{Char(place[at])}\"")
    lines.add("on{labels.join("")}\n")
  }

  text = numbered([4, 4], lines + "sparse 0")
  notes = group_notes(read_table(text).notes, [4, 4], axes_for(text, [rows, columns]))
  note = notes.first() else return "left out"
  note.places
    .map(place => place.map(named => "{named?.text() else "*"}").join(""))
    .sorted()
    .join(" ")
}

test regrouped {
  "12", "0,1 2,3", ""             => "02"
  "12", "0-3", ""                 => "*2"
  "3*", "0,1 2", ""               => "left out"
  "00 11", "0,1 2", "0 1"         => "0*"
  "12", "0,1 1 2", "0 1,2 2,3"    => "01 02 11 12"
  "12 *0", "0,1 1 2", "0 1,2 2,3" => "*0 0* 1*"
  "1*", "0,1 1,2 1", "0,1 1"      => "**"
}
