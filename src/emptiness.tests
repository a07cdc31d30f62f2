import ./reader { read_table }
import ./samples { numbered }

// Draws each dimension of a table of two rows and three columns, with `-` for an empty category.
fn drawn(values: Str) -> Text {
  source = read_table(numbered([2, 3], values))
  dimensions = Emptiness.of(source.values).by_category(source.headings.sizes())
  dimensions
    .map(flags => flags.map(is_empty => if is_empty { "-" } else { "x" }).join(""))
    .join(" ")
}

test drawn {
  "dense 0 .. -0.0e 0 7 +00"         => "-x -x-"
  "dense 0 0 0 0 0 0"                => "-- ---"
  "dense 0 0 0c 0 0 0"               => "x- --x"
  "sparse 0p 2=.. 3=0.1"             => "-x x--"
  "sparse 1"                         => "xx xxx"
  "sparse 1 0=0 1=.."                => "xx xxx"
  "sparse 1 0=0 1=.. 2=1"            => "xx xxx"
  "sparse 1 0=0 1=.. 2=0p 4=0"       => "-x x-x"
  "sparse 0c 2=0 5=.."               => "xx xx-"
  "sparse 1 0=0 1=0 2=0 3=0 4=0 5=0" => "-- ---"
}
