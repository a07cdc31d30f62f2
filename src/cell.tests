fn written(word: Str) -> Text? { (try Cell.parse(word)).text }

test "a number keeps its exact digits and its marks" {
  word = each("0", "-0", "+5", "0.00", "007", "12.50", "7p", "3.0ber", "9".repeat(400))
  expect written(word) == word
}

test "missing is a cell of its own, and may have marks" {
  expect written("..") == ".."
  expect written("..b") == "..b"
}

test "a confidential cell keeps only its marks" {
  figure = each("", "0", "-12.5", "..")
  marks = each("c", "pc", "cp")
  expect written("{figure}{marks}") == marks
}

test "anything else is refused" {
  word = each("", "p", ".", "...", "-", "1.", ".5", "1,5", "1.2.3", "1e5", "--1", "é", "éc")
  expect written(word) is none
}

test "a confidential mark that is misspelled or misplaced isn't taken for a public value" {
  expect written(each("12C", "12x", "c12", "1c2", "12c3c")) is none
}

test "zero and missing are empty, however they're spelled or marked" {
  figure = each("0", "+000", "-0.00", "..")
  expect Cell.parse(figure + each("", "p", "befpru"))?.is_empty() == true
}

test "any other figure isn't empty, and nor is a confidential cell, whatever it holds" {
  word = each("1", "-0.001e", "900", "0.{"0".repeat(400)}5", "c", "0c", "..c", "47pc")
  expect Cell.parse(word)?.is_empty() == false
}
