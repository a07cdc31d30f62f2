fn tally_of(word: Str) -> Tally { Tally.of(Cell.parse(word) else panic("not a cell")) }

fn grouped(words: Str) -> Text {
  var tally = Tally.empty()
  for word in words.words() { tally.add(tally_of(word)) }
  tally.word()
}

test grouped {
  "+007"       => "+007"
  "5rpr"       => "5rpr"
  "12pc"       => "pc"
  "0 0"        => "0"
  "5rp 1bp"    => "6bpr"
  "1urpfeb 1u" => "2befpru"
  ".. 0"       => ".."
  "3e ..p 1.5" => "..ep"
  "0c 0"       => "c"
  ".. ..c"     => "c"
  "4r 12pc .." => "cpr"
}

test "a fill counts once for each cell that has it, and not at all if none does" {
  var tally = tally_of("+5")
  tally.add(tally_of(each("0.00e", "..", "c")), 0)
  expect tally.word() == "+5"
  tally.add(tally_of("0.5p"), 1_000_000_000_000)
  expect tally.word() == "500000000005.0p"
}
