// What a caller asks for, and why a request may be refused.

import ./document { Label }

// The categories to keep of one dimension, in the order in which they are to be written.
pub data Choice { dimension: Text, categories: List<Text> }

// The dimensions of the rows and of the columns, outermost first. Each of the table's dimensions
// has to be named once, even if only one of its categories is kept.
pub data Layout { rows: List<Text>, columns: List<Text> }

// Each `on` line that names a group repeats its label, so a long one could make a huge answer.
pub const most_label_bytes = 1000

// A new category, whose cells add up those of some stored categories.
pub data Group { label: Text, categories: List<Text> }

// The groups that become one dimension's categories, in order. They may overlap.
pub data Grouping { dimension: Text, groups: List<Group> }

// A dimension that is in neither `selection` nor `groupings` keeps all of its categories, and
// without a `layout` the table keeps its own. The dimensions that are named in `leave_out_empty`
// then lose each category or group whose cells are all zero or missing.
pub data Request {
  selection: List<Choice> = [],
  layout: Layout? = none,
  groupings: List<Grouping> = [],
  leave_out_empty: List<Text> = [],
}

// A request that doesn't fit the table, or asks for too much.
pub type BadRequest =
  | unknown_dimension(Text)
  | unknown_category(dimension: Text, category: Text)
  | dimension_chosen_twice(Text)
  | category_chosen_twice(dimension: Text, category: Text)
  | nothing_chosen(Text)
  | placed_twice(Text)
  | not_placed(Text)
  | no_groups(Text)
  | grouped_twice(Text)
  | grouped_and_chosen(Text)
  | empty_group(dimension: Text, group: Text)
  | repeated_group(dimension: Text, group: Text)
  | line_break_in_label(dimension: Text, group: Text)
  | label_too_long(Text)
  | category_twice_in_group(dimension: Text, group: Text, category: Text)
  | leave_out_empty_twice(Text)
  | too_large

pub BadRequest is Shown {
  fn text(self) -> Text {
    match self {
      :unknown_dimension(name) => "the table has no dimension \"{name}\""
      :unknown_category(name, label) => "\"{name}\" has no category \"{label}\""
      :dimension_chosen_twice(name) => "the selection names \"{name}\" twice"
      :category_chosen_twice(name, label) => "the selection of \"{name}\" has \"{label}\" twice"
      :nothing_chosen(name) => "the selection of \"{name}\" is empty"
      :placed_twice(name) => "the layout names \"{name}\" twice"
      :not_placed(name) => "the layout leaves out \"{name}\""
      :no_groups(name) => "the list of groups for \"{name}\" is empty"
      :grouped_twice(name) => "\"{name}\" is grouped twice"
      :grouped_and_chosen(name) => "\"{name}\" is both grouped and chosen from"
      :empty_group(name, group) => "the group \"{group}\" of \"{name}\" is empty"
      :repeated_group(name, group) => "\"{name}\" has two groups named \"{group}\""
      :line_break_in_label(name, group) =>
        "the group \"{group}\" of \"{name}\" has a line break in its label"
      :label_too_long(name) =>
        "a group of \"{name}\" has a label of more than {most_label_bytes.with_commas()} bytes"
      :category_twice_in_group(name, group, label) =>
        "the group \"{group}\" of \"{name}\" has \"{label}\" twice"
      :leave_out_empty_twice(name) => "the empty categories of \"{name}\" are left out twice"
      :too_large => "the answer would be too large to write"
    }
  }
}

// ## Terms for the claims

// Whether the selection takes in the stored cell that has these labels.
pub spec fn Request.chooses(self, cell: [Label]) -> Bool {
  every choice in @selection {
    every label in cell {
      if label.name == choice.dimension {
        any category in choice.categories { category == label.category }
      }
    }
  }
}

// Whether all the text in a refusal comes from the request, or is one of `names`.
pub spec fn BadRequest.quotes_only(self, request: Request, names: [[u8]]) -> Bool {
  match self {
    :category_twice_in_group(name, group, label) =>
      request.has(name) and request.has(group) and request.has(label)
    :unknown_category(name, label)
      | :category_chosen_twice(name, label)
      | :empty_group(name, label)
      | :repeated_group(name, label)
      | :line_break_in_label(name, label) => request.has(name) and request.has(label)
    :unknown_dimension(name)
      | :dimension_chosen_twice(name)
      | :nothing_chosen(name)
      | :placed_twice(name)
      | :no_groups(name)
      | :label_too_long(name)
      | :grouped_twice(name)
      | :grouped_and_chosen(name)
      | :leave_out_empty_twice(name) => request.has(name)
    :not_placed(name) => names.has(name)
    :too_large => true
  }
}

spec fn Request.has(self, text: Text) -> Bool {
  (any choice in @selection { choice.dimension == text or choice.categories.has(text) })
    or (@layout is some(layout) and (layout.rows + layout.columns).has(text))
    or @leave_out_empty.has(text)
    or any grouping in @groupings { grouping.has(text) }
}

spec fn Grouping.has(self, text: Text) -> Bool {
  @dimension == text or any group in @groups { group.label == text or group.categories.has(text) }
}
