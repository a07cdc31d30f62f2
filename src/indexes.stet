// Lists of indexes.

pub fn indexes_below(limit: Size) -> List<Size> {
  claim result.size == limit and every at in 0..limit { result[at] == at }

  List.filled_by(limit, index => Size(index))
}
