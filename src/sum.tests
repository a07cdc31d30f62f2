fn added(figures: Str) -> Text {
  var sum = Sum.zero()
  for figure in figures.words() { sum.add(Sum.of(figure), 1) }
  sum.figure()
}

test added {
  "0.1 0.2"                  => "0.3"
  "-1.50 1.5"                => "0.00"
  "+007 1"                   => "8"
  "-0.25 0.05"               => "-0.20"
  "-0 -0.0"                  => "0.0"
  "-1 0.001"                 => "-0.999"
  "-1000000000000000000 1"   => "-999999999999999999"
  "-999999999999999999 -1"   => "-1000000000000000000"
  "1 -0.0000000000000000001" => "0.9999999999999999999"
}

test "a carry runs through any number of digits" {
  size = each(0..60)
  expect added("9{"9".repeat(size)} 1") == "10" + "0".repeat(size)
  expect added("0.9{"9".repeat(size)} 0.{"0".repeat(size)}1") == "1.0" + "0".repeat(size)
}

test "the largest column can be added for every cell of the largest table" {
  var sum = Sum.zero()
  sum.add(Sum.of("-999999999999999999.999999999999999999"), Int.max_value())
  expect sum.figure() == "-9223372036854775806999999999999999990.776627963145224193"
}

test "short figures are added to a long one without going through its digits" {
  zeros = "0".repeat(200_000)
  expect added("1{zeros}000000.{zeros}1" + " 1".repeat(200_000)) == "1{zeros}200000.{zeros}1"
}
