// Puts each footnote on the grouped cells of which it covered a part.

import ./broaden { broaden }
import ./groups { GroupedAxis, grouped_sizes, overlap_order }
import ./notes { Note, Place, with_category }

pub fn group_notes(notes: [Note], axes: [GroupedAxis]) -> List<Note> {
  sizes = grouped_sizes(axes)
  overlaps = overlap_order(axes)
  var grouped = List<Note>()
  for note in notes {
    in_blocks = Set.of(note.places.filter_map(place => to_blocks(place, axes))).keys()
    places = spread(in_blocks, axes, overlaps)
    if not places.is_empty() {
      grouped.push(Note { text: note.text, places: broaden(places, sizes) })
    }
  }

  grouped
}

// Returns the place in the new table, but with a block for each axis whose groups overlap. Returns
// none if the place is left out.
pub fn to_blocks(place: Place, axes: [GroupedAxis]) -> Place? {
  var moved = Place()
  for axis in axes {
    category = place[axis.source] else {
      moved.push(none)
      continue
    }

    groups = axis.groups_with(category)
    first = try groups.first()
    if groups.size == axis.members.size {
      moved.push(none)
    } else {
      moved.push(if axis.has_overlap { axis.block_of[category] } else { first })
    }
  }

  moved
}

// Turns the blocks of `overlaps` into groups. As in gather.stet, that's done for one group of one
// axis at a time, and places that become the same are merged before the next axis multiplies them.
fn spread(places: [Place], axes: [GroupedAxis], overlaps: [Size]) -> List<Place> {
  at = overlaps.first() else return places
  by_block = places.group_by(place => place[at])
  var by_group = Map<Size?, List<[Place]>>()
  for named, in_block in by_block {
    match named {
      some(block) => for group in axes[at].groups_of[block] {
        by_group.get_or_insert(group, []).push(in_block)
      }
      none => by_group.get_or_insert(none, []).push(in_block)
    }
  }

  var found = List<Place>()
  for group, in_group in by_group {
    var merged = Set<Place>()
    for in_block in in_group {
      for place in in_block { _ = merged.add(with_category(place, at, group)) }
    }

    found.append(spread(merged.keys(), axes, overlaps[1..]))
  }

  found
}
