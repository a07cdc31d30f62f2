type Named = Size where it <= 2

test "a place around a region is found if there is one" (
  drawn: List<[Named?; 3]>,
  drawn_region: [Named?; 3],
  cut: u8,
) {
  places = drawn.map(place => List<Size?>.filled_by(3, at => place[at].map(named => Size(named))))
  region = List<Size?>.filled_by(3, at => drawn_region[at].map(named => Size(named)))
  around = places.filter(place => [0, 1, 2].all(at => place[at] is none or place[at] == region[at]))
  at_first = cut % (places.size + 1)
  var lookup = Lookup(places[..at_first], [2, 0, 1])
  for index in at_first..places.size { lookup.add(index, places, [2, 0, 1]) }
  match lookup.find_around(region, places) {
    some(index) => expect around.has(places[index])
    none => expect around == []
  }
}
