import ./reader { read_table }
import ./samples { axes_for, numbered }

// Each stored cell is a power of ten, so a sum's digits show how often each part was counted.
const powers = "dense 1 10 100 1000 10000 100000"

fn gathered(values: Str, rows: Str, columns: Str) -> Text {
  text = numbered([2, 3], values)
  var cells = List<(Int, Text)>()
  gather(read_table(text).values, [2, 3], axes_for(text, [rows, columns]), (position, tally) => {
    cells.push((position, tally.word()))
  })

  cells.sorted().map(((position, word)) => "{position}={word}").join(" ")
}

test gathered {
  powers, "", "2,0"                          => "0=101 1=101000"
  powers, "0,1", "2 0,1"                     => "0=100100 1=11011"
  powers, "1", "0,1 1,2 1"                   => "0=11000 1=110000 2=10000"
  powers, "0,1 0", "0-2 1,2"                 => "0=111111 1=110110 2=111 3=110"
  "sparse 0 0=5 3=0 5=7", "0,1 1", "0,1 1 2" => "0=5 2=7 5=7"
}
