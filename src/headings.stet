// What a table is about: its title, and the dimensions that label its cells.

import ./document { Document, Heading, Label }

// Whether a dimension's categories run down the rows or across the columns.
pub type Side = row | column

// One way in which the cells are classified, such as by region, with its labels in order.
pub data Dimension { name: Text, side: Side, categories: List<Text> }

// A table's title and its dimensions, with those of the rows first. In the run of values, the last
// dimension changes fastest.
pub data Headings { title: Text, dimensions: List<Dimension> }

// Returns each dimension's number of categories.
pub fn Headings.sizes(self) -> List<Size> {
  @dimensions.map(dimension => Size(dimension.categories.size))
}

// Maps each dimension's name to its index.
pub fn Headings.dimension_indexes(self) -> Map<Text, Size> {
  claim every name, index in result { index < @dimensions.size and @dimensions[index].name == name }

  var indexes = Map<Text, Size>()
  for index, dimension in @dimensions { indexes[dimension.name] = index }
  indexes
}

// Maps each category's label to its index.
pub fn Dimension.category_indexes(self) -> Map<Text, Size> {
  claim every label, index in result { index < @categories.size and @categories[index] == label }

  var indexes = Map<Text, Size>()
  for index, label in @categories { indexes[label] = index }
  indexes
}

// ## Terms for the claims

// Whether a label tells which dimension or category it is, and fits on a line.
pub spec fn Headings.is_sound(self) -> Bool {
  not @title.bytes.has('\n')
    and @dimensions.all_distinct(dimension => dimension.name)
    and every dimension in @dimensions {
      not dimension.name.bytes.has('\n') and are_sound(dimension.categories)
    }
}

pub spec fn are_sound(categories: [Text]) -> Bool {
  categories.all_distinct(label => label)
    and every label in categories { not label.bytes.has('\n') }
}

// Whether a text starts with these headings, and has no other dimension.
pub spec fn Headings.are_in(self, text: Document) -> Bool {
  text.headings.first() == @lines()[0]
    and text.dimensions() == @dimensions.map(dimension => dimension.line())
}

pub spec fn Headings.lines(self) -> List<Heading> {
  [Heading { keyword: "table", labels: [@title] }] + @dimensions.map(dimension => dimension.line())
}

pub spec fn Dimension.line(self) -> Heading {
  Heading { keyword: @side.name, labels: [@name] + @categories }
}

pub spec fn Dimension.label(self, category: Int) -> Label {
  Label { name: @name, category: @categories.get(category) else "" }
}

pub spec fn Headings.labels(self, cell: [Size]) -> List<Label> {
  range_list(0, min(cell.size, @dimensions.size)).map(at => @dimensions[at].label(cell[at]))
}
