// Why a table was refused.

// What is wrong with a table. A fault only ever quotes a label, since any other text in the file
// might be a confidential value.
pub type Fault =
  | expected(Text)
  | repeated_dimension(Text)
  | repeated_category(Text)
  | row_after_column
  | too_many_cells

// A table that can't be read. Lines are counted from 1.
pub data BadTable { line: Int, fault: Fault }

pub Fault is Shown {
  fn text(self) -> Text {
    match self {
      :expected(what) => "expected {what}"
      :repeated_dimension(name) => "there are two dimensions named \"{name}\""
      :repeated_category(label) => "the category \"{label}\" is listed twice"
      :row_after_column => "the rows have to come before the columns"
      :too_many_cells => "the table has more than 2^63 - 1 cells"
    }
  }
}

pub BadTable is Shown {
  fn text(self) -> Text { "line {@line}: {@fault}" }
}
