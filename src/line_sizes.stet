// Measures a footnote's `on` lines without writing them.
//
// `bare_line` and `label` have to follow `write_place` in writer.stet byte for byte, or the rule
// for large answers would refuse other requests than README.md says. line_sizes.tests checks that.

import ./headings { Dimension }
import ./notes { Place }

// Some `on` lines, or the same part of each, and the bytes that they take between them.
pub data Lines { count: i128 = 0, bytes: i128 = 0 }

pub const bare_line = Lines { count: 1, bytes: "  on\n".size }
pub const no_label = Lines { count: 1, bytes: 0 }

pub fn Lines.add(edit self, other: Lines) {
  @count += other.count
  @bytes += other.bytes
}

// Each of these lines, continued by each of the others.
pub fn Lines.times(self, other: Lines) -> Lines {
  Lines { count: @count * other.count, bytes: @bytes * other.count + @count * other.bytes }
}

pub fn label(dimension: Dimension, category: Size) -> Lines {
  bytes = " =".size + quoted_length(dimension.name) + quoted_length(dimension.categories[category])
  Lines { count: 1, bytes }
}

fn quoted_length(text: Str) -> Int {
  `""`.size + text.size + text.bytes.count(byte => byte == '"')
}

// `label_at` is given the indexes of a dimension and of the category that the place names in it.
pub fn line_of(place: Place, label_at: fn(Size, Size) -> Lines) -> Lines {
  var line = bare_line
  for at, named in place {
    if named is some(index) { line = line.times(label_at(at, index)) }
  }

  line
}
