// The words of the dense and the sparse form, and their sizes, for the writer's claims.

part of writer

// Whether the run has exactly each position's own cell, and no value from anywhere else.
pub spec fn is_written_as(values: Values, run: [[u8]]) -> Bool {
  is_complete(run, values.count)
    and (every word in values_in(run) { values.has_text(word) })
    and every position in 0..values.count { word_at(run, position) == values.at(position).text }
}

// Whether no form takes fewer than `size` bytes before its `end`, whichever fill it leaves out.
spec fn is_least_size(size: Int, values: Values) -> Bool {
  size <= run_size(dense_run(values))
    and every fill: Str { size <= run_size(sparse_run(values, fill)) }
}

spec fn run_size(run: [[u8]]) -> Int { run.sum(word => word.size + 1) }

spec fn dense_run(values: Values) -> List<List<u8>> { ["dense"] + texts(values, values.count) }

spec fn texts(values: Values, count: Int) -> List<List<u8>> {
  range_list(0, count).map(position => values.at(position).text.bytes)
}

spec fn sparse_run(values: Values, fill: [u8]) -> List<List<u8>> {
  ["sparse", fill] + entry_words(values, fill, values.count)
}

// The sparse form's entries for the positions before `end`.
spec fn entry_words(values: Values, fill: [u8], end: Int) -> List<List<u8>> {
  if end <= 0 { return [] }
  entry_words(values, fill, end - 1) + entry_unless_fill(end - 1, values.at(end - 1).text, fill)
}

spec fn entry_unless_fill(position: Int, word: [u8], fill: [u8]) -> List<List<u8>> {
  if word == fill { [] } else { [signed_decimal(position) + "=" + word] }
}
