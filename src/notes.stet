// Footnotes, and the cells that they cover.

// For each of a table's dimensions, the index of one category, or none for all of them. So a place
// may be the whole table, a category, a single cell or anything between.
pub type Place = List<Size?>

// A footnote covers each cell that is in any of its places.
pub data Note { text: Text, places: List<Place> }

pub fn whole_table(dimension_count: Size) -> Place { List<Size?>.filled(dimension_count, none) }
