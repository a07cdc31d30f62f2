// What a caller asks for, and why a request may be refused.

// The categories to keep of one dimension, in the order in which they are to be written.
pub data Choice { dimension: Text, categories: List<Text> }

// The dimensions of the rows and of the columns, outermost first. Each of the table's dimensions
// has to be named once, even if only one of its categories is kept.
pub data Layout { rows: List<Text>, columns: List<Text> }

// A dimension that isn't in `selection` keeps all of its categories, and without a `layout` the
// table keeps its own.
pub data Request { selection: List<Choice> = [], layout: Layout? = none }

// A request that doesn't fit the table.
pub type BadRequest =
  | unknown_dimension(Text)
  | unknown_category(dimension: Text, category: Text)
  | dimension_chosen_twice(Text)
  | category_chosen_twice(dimension: Text, category: Text)
  | nothing_chosen(Text)
  | placed_twice(Text)
  | not_placed(Text)

// Whether all the text in a refusal comes from the request, or is one of `names`.
pub spec fn BadRequest.quotes_only(self, request: Request, names: [[u8]]) -> Bool {
  match self {
    :unknown_category(name, label) | :category_chosen_twice(name, label) =>
      request.has(name) and request.has(label)
    :unknown_dimension(name)
      | :dimension_chosen_twice(name)
      | :nothing_chosen(name)
      | :placed_twice(name) => request.has(name)
    :not_placed(name) => names.has(name)
  }
}

spec fn Request.has(self, text: Text) -> Bool {
  (any choice in @selection { choice.dimension == text or choice.categories.has(text) })
    or (@layout is some(layout) and (layout.rows + layout.columns).has(text))
}

pub BadRequest is Shown {
  fn text(self) -> Text {
    match self {
      :unknown_dimension(name) => "the table has no dimension \"{name}\""
      :unknown_category(name, label) => "\"{name}\" has no category \"{label}\""
      :dimension_chosen_twice(name) => "the selection names \"{name}\" twice"
      :category_chosen_twice(name, label) => "the selection of \"{name}\" has \"{label}\" twice"
      :nothing_chosen(name) => "the selection of \"{name}\" is empty"
      :placed_twice(name) => "the layout names \"{name}\" twice"
      :not_placed(name) => "the layout leaves out \"{name}\""
    }
  }
}
