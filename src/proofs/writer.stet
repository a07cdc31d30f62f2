// Why the text that is written reads back as the table.

part of writer

proof fn add_word(text: [u8], word: [u8], blank: u8) {
  require ends_in_blank(text), is_word(word), is_blank(blank)
  claim adds_words(text, text + word + [blank], [word])

  start = text[..text.size - 1]
  document.words_join(start, text[text.size - 1], [])
  document.words_join(start, text[text.size - 1], word + [blank])
  document.words_join(word, blank, [])
}

proof fn entry_reads_back(position: Int, word: [u8]) {
  require position >= 0, is_value(word)

  spec entry = signed_decimal(position) + "=" + word
  claim is_word(entry) and position_in(entry) == position and word_in(entry) == word

  int_reads_back(position, 0)
}

proof fn fill_is_skipped(values: Values, start: Int, end: Int) {
  require 0 <= start <= end, every position in start..end { values.at(position) == values.fill }
  claim entry_words(values, values.fill.text, end) == entry_words(values, values.fill.text, start)
  decreases end - start

  if start < end { fill_is_skipped(values, start, end - 1) }
}

// Whether `listed` has an entry for each cell before `end` that isn't the fill, and no others.
spec fn lists_cells(listed: [[u8]], values: Values, fill: [u8], end: Int) -> Bool {
  are_entries(listed, end)
    and (every entry in listed { word_in(entry) == values.at(position_in(entry)).text })
    and every position in 0..end {
      values.at(position).text == fill or any entry in listed { position_in(entry) == position }
    }
}

proof fn entries_list_cells(values: Values, fill: [u8], end: Int) {
  require 0 <= end <= values.count
  claim lists_cells(entry_words(values, fill, end), values, fill, end)

  if end > 0 {
    entries_list_cells(values, fill, end - 1)
    entry_reads_back(end - 1, values.at(end - 1).text)
  }
}
