// Why the sizes that `shortest_form` works out from the entries are those of the forms' texts. Each
// size here is for the positions before `end`.

part of writer

spec fn after_entries(values: Values, count: Int) -> Int {
  if values.entries.get(count - 1) is some(entry) { entry.position + 1 } else { 0 }
}

spec fn positions_size(end: Int) -> Int {
  claim result >= 0

  if end <= 0 { 0 } else { positions_size(end - 1) + signed_decimal(end - 1).size }
}

spec fn cells_size(values: Values, end: Int) -> Int {
  if end <= 0 {
    0
  } else {
    cells_size(values, end - 1) + values.at(end - 1).text.size + 1
  }
}

// The size of a sparse line for every position.
spec fn all_lines_size(values: Values, end: Int) -> Int {
  positions_size(end) + end + cells_size(values, end)
}

// The size of the sparse lines that hold `word`.
spec fn lines_size(values: Values, word: [u8], end: Int) -> Int {
  if end <= 0 { return 0 }
  size = signed_decimal(end - 1).size + word.size + 2
  lines_size(values, word, end - 1) + if values.at(end - 1).text == word { size } else { 0 }
}

spec fn dense_size(values: Values) -> Int { "dense\n".size + cells_size(values, values.count) }

spec fn sparse_size(values: Values, fill: [u8]) -> Int {
  "sparse \n".size
    + fill.size
    + all_lines_size(values, values.count)
    - lines_size(values, fill, values.count)
}

proof fn sizes_of_gap(values: Values, start: Int, end: Int) {
  require 0 <= start <= end, every position in start..end { values.at(position) == values.fill }
  claim cells_size(values, end)
    == cells_size(values, start) + (end - start) * (values.fill.text.size + 1)
  claim every word: Str {
    lines_size(values, word, end) - lines_size(values, word, start)
      == if word == values.fill.text {
        all_lines_size(values, end) - all_lines_size(values, start)
      } else {
        0
      }
  }

  decreases end - start

  if start < end { sizes_of_gap(values, start, end - 1) }
}

proof fn sizes_are_of_words(values: Values, fill: [u8], end: Int) {
  require end >= 0
  claim run_size(texts(values, end)) == cells_size(values, end)
  claim run_size(entry_words(values, fill, end))
    == all_lines_size(values, end) - lines_size(values, fill, end)

  if end > 0 { sizes_are_of_words(values, fill, end - 1) }
}

proof fn sizes_are_of_runs(values: Values) {
  claim run_size(dense_run(values)) == dense_size(values) by {
    sizes_are_of_words(values, [], values.count)
  }

  claim every fill: Str {
    run_size(sparse_run(values, fill)) == sparse_size(values, fill)
  } by {
    sizes_are_of_words(values, fill, values.count)
  }
}

// How many digits the numbers below `limit` have in the place `power` and in higher ones.
spec fn digits_from(power: Int, limit: Int) -> Int {
  decreases limit - power

  if 0 < power < limit { limit - power + digits_from(power * 10, limit) } else { 0 }
}

// How many digits `number` has in the place `power` and in higher ones.
spec fn places_from(power: Int, number: Int) -> Int {
  decreases number - power + 1

  if 0 < power <= number { 1 + places_from(power * 10, number) } else { 0 }
}

proof fn digits_add_up(limit: Int) {
  require limit >= 0
  claim positions_size(limit) == limit + digits_from(10, limit)

  if limit > 0 {
    digits_add_up(limit - 1)
    one_more_number(10, limit - 1)
    places_are_digits(limit - 1)
  }
}

proof fn one_more_number(power: Int, number: Int) {
  require power > 0
  claim digits_from(power, number + 1) == digits_from(power, number) + places_from(power, number)
  decreases number - power + 1

  if power <= number { one_more_number(power * 10, number) }
}

proof fn places_are_digits(number: Int) {
  require number >= 0
  claim signed_decimal(number).size == 1 + places_from(10, number)

  if number >= 10 {
    places_are_digits(number / 10)
    places_shift(10, number)
  }
}

proof fn places_shift(power: Int, number: Int) {
  require power > 0, number >= 0
  claim places_from(power * 10, number) == places_from(power, number / 10)
  decreases number - power + 1

  if power * 10 <= number { places_shift(power * 10, number) }
}
