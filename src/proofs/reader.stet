// What holds while the footnotes are read.

part of reader

// Whether the text that is left has all the dimensions and values that it had, and no new label.
spec fn has_passed_only_notes(before: Document, now: Document) -> Bool {
  now.dimensions() == before.dimensions()
    and now.values == before.values
    and every label in now.all_labels() { before.all_labels().has(label) }
}

// Whether these are the maps from the headings' labels to their indexes.
spec fn are_indexes(
  dimensions: Map<Text, Size>,
  categories: [Map<Text, Size>],
  headings: Headings,
) -> Bool {
  categories.size == headings.dimensions.size
    and (every name, at in dimensions {
      at < categories.size and headings.dimensions[at].name == name
    })
    and every at, indexes in categories {
      every label, index in indexes { headings.dimensions[at].categories.get(index) == label }
    }
}
