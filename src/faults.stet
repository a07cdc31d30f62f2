// Why a table was refused.

// What is wrong with a table. A fault only ever quotes a label, since any other text in the file
// might be a confidential value.
pub type Fault =
  | expected(Text)
  | repeated_dimension(Text)
  | repeated_category(Text)
  | row_after_column
  | too_many_cells
  | unknown_dimension(Text)
  | unknown_category(Text)
  | bad_cell
  | bad_position
  | too_few_values
  | too_many_values
  | cut_short

// A table that can't be read. Lines are counted from 1.
pub data BadTable { line: Int, fault: Fault }

pub Fault is Shown {
  fn text(self) -> Text {
    match self {
      :expected(what) => "expected {what}"
      :repeated_dimension(name) => "the dimension \"{name}\" is named twice"
      :repeated_category(label) => "the category \"{label}\" is listed twice"
      :row_after_column => "the rows have to come before the columns"
      :too_many_cells => "the table has more than 2^63 - 1 cells"
      :unknown_dimension(name) => "a footnote is on \"{name}\", which isn't a dimension"
      :unknown_category(label) => "a footnote is on \"{label}\", which isn't in that dimension"
      :bad_cell => "a value isn't a number, `..` or `c`, or has an unknown status mark"
      :bad_position => "a position is outside the table, or isn't after the one before it"
      :too_few_values => "there are fewer values than the dimensions call for"
      :too_many_values => "there are more values than the dimensions call for"
      :cut_short => "the text stops before `end`"
    }
  }
}

pub BadTable is Shown {
  fn text(self) -> Text { "line {@line}: {@fault}" }
}

// ## Terms for the claims

// Whether all the text in a fault is one of `labels`, or a message that has no digit.
pub spec fn Fault.quotes_only(self, labels: [[u8]]) -> Bool {
  match self {
    :expected(what) => has_no_digit(what)
    :repeated_dimension(label) | :repeated_category(label) => labels.has(label)
    :unknown_dimension(label) | :unknown_category(label) => labels.has(label)
    :row_after_column | :too_many_cells | :bad_cell | :bad_position => true
    :too_few_values | :too_many_values | :cut_short => true
  }
}

pub spec fn has_no_digit(text: [u8]) -> Bool {
  every byte in text { byte is not '0'..='9' }
}
