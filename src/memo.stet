// What the searches of one footnote have found so far, since neighboring places ask much the same
// questions. Any of it can be forgotten without changing an answer.

import ./lookup { Lookup }
import ./notes { Place, is_within }
import ./place_index { PlaceIndex }

// A region's neighborhood is its category in the first splittable dimension that it names, if any.
// Where the footnote has a gap in one region, it's likely to have one in that region's neighbors.
pub type Neighborhood = within(dimension: Size, category: Size) | anywhere

pub type Memo {
  dimension_count: Size,
  // Whether the footnote covers each region that was asked about.
  pub readonly answers: Map<Place, Bool> = Map(),
  // The coordinates at which each neighborhood was last found to lack the footnote.
  gaps: Map<Neighborhood, List<Size>> = Map(),
  // Places that several of the footnote's add up to.
  joined: List<Place> = [],
  joined_lookup: Lookup = :few([]),
}

pub fn Memo.new(dimension_count: Size) -> Memo { Memo { dimension_count } }

pub fn Memo.add_answer(edit self, region: Place, is_covered: Bool) {
  @forget_what_is_full()
  @answers[region] = is_covered
}

pub fn Memo.gap_in(edit self, neighborhood: Neighborhood) -> edit List<Size> {
  size = @dimension_count
  @gaps.get_or_insert_by(neighborhood, () => List.filled(size, Size(0)))
}

pub fn Memo.add_joined(edit self, place: Place, index: PlaceIndex) {
  claim if (old self).is_true_of(index) and index.has_all(place) { @is_true_of(index) }

  @forget_what_is_full()
  @joined.push(place)
  @joined_lookup.add(@joined.size - 1, @joined, index.used)
}

pub fn Memo.joined_around(self, region: Place) -> read Place? {
  claim if result is some(around) { is_within(region, around) and @joined.has(around) }

  @joined[try @joined_lookup.find_around(region, @joined)]
}

// There may be far more answers or joined places than the footnote has places, so each kind is
// forgotten at about 100 MB. An answer adds at most one gap, so the gaps go when the answers do.
fn Memo.forget_what_is_full(edit self) {
  most = 8_000_000 / (@dimension_count + 8)
  if @answers.size > most {
    @answers.clear()
    @gaps.clear()
  }

  if @joined.size > most {
    @joined = []
    @joined_lookup = :few([])
  }
}

// ## Terms for the claims

pub spec fn Memo.is_true_of(self, index: PlaceIndex) -> Bool {
  (every region, answer in @answers { answer == index.has_all(region) })
    and every place in @joined { index.has_all(place) }
}
