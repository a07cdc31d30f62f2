// Puts each footnote on the grouped cells of which it covered a part.

import ./broaden { broaden, is_broadest }
import ./grid { is_cell }
import ./groups { Block, GroupIndex, GroupedAxis, are_groups_with, axes_fit, grouped_sizes }
import ./indexes { indexes_below }
import ./notes {
  Note, Place, fits, has_note, is_in, is_in_any, notes_fit, whole_table, with_category,
}
import ./overlaps { blocks_by_group, is_block_of, overlap_order }

part proofs/group_notes

// A place on its way into the new table. For each axis it has a group, or none for all of them,
// except that it has a block for each overlap that the walk hasn't come to yet.
pub type Draft = List<Size?>

pub fn group_notes(notes: [Note], old_sizes: [Size], axes: [GroupedAxis]) -> List<Note> {
  proved require axes_fit(axes, old_sizes), notes_fit(notes, old_sizes)
  claim every cell: [Size], text: Text {
    if is_cell(cell, grouped_sizes(axes)) {
      has_note(cell, text, result) == has_part_with_note(cell, text, notes, axes)
    }
  }

  claim notes_fit(result, grouped_sizes(axes))
  claim if notes.all_distinct(note => note.text) { result.all_distinct(note => note.text) }
  claim every note in result { is_broadest(note.places, grouped_sizes(axes)) }
  claim every note in result {
    any old_note in notes { old_note.text == note.text }
  }

  var grouped = List<Note>()
  for note in notes {
    places = group_places(note.places, old_sizes, axes)
    if not places.is_empty() { grouped.push(Note { text: note.text, places }) }
  }

  grouped
}

fn group_places(places: [Place], old_sizes: [Size], axes: [GroupedAxis]) -> List<Place> {
  proved require axes_fit(axes, old_sizes), every place in places { fits(place, old_sizes) }
  claim every place in result { fits(place, grouped_sizes(axes)) }
  claim is_broadest(result, grouped_sizes(axes))
  claim every cell: [Size] {
    if is_cell(cell, grouped_sizes(axes)) {
      is_in_any(cell, result) == has_part_in_any(cell, places, axes)
    }
  }

  overlaps = overlap_order(axes)
  drafts = Set.of(places.filter_map(place => draft_of(place, old_sizes, axes))).into_list()
  prove every draft in drafts { draft_fits(draft, axes, overlaps) }
  prove every cell: [Size] {
    if is_cell(cell, grouped_sizes(axes)) {
      any_spreads_to(drafts, cell, axes, overlaps) == has_part_in_any(cell, places, axes)
    }
  }

  all = indexes_below(drafts.size)
  prove all_placed(drafts, all, whole_table(axes.size)) == drafts
  broaden(spread_drafts(drafts, all, whole_table(axes.size), axes, overlaps), grouped_sizes(axes))
}

// Returns none if the stored place names a category that is in no group.
pub fn draft_of(place: Place, old_sizes: [Size], axes: [GroupedAxis]) -> Draft? {
  require place.size == old_sizes.size
  proved require axes_fit(axes, old_sizes), fits(place, old_sizes)
  spec overlaps = overlap_order(axes)
  claim if result is some(draft) { draft_fits(draft, axes, overlaps) }
  claim every cell: [Size] {
    if is_cell(cell, grouped_sizes(axes)) {
      has_part_in(cell, place, axes)
        == (result is some(draft) and spreads_to(draft, cell, axes, overlaps))
    }
  }

  var draft = Draft()
  for done, axis in axes {
    invariant draft.size == done
      and every at in 0..done { stands_for(draft[at], place[axes[at].source], axes[at]) }

    category = place[axis.source] else {
      draft.push(none)
      continue
    }

    groups = axis.groups_with(category)
    proof category_has_groups(axis, category)
    first = try groups.first()
    if groups.size == axis.members.size {
      draft.push(none)
    } else {
      draft.push(if axis.has_overlap { axis.block_of[category] } else { first })
    }
  }

  draft
}

// Turns drafts into places, by the walk in overlaps.stet.
//
// `chosen` has the groups of the axes that are done, and `indexes` the drafts that are under them.
// Each axis would otherwise hold its own copy of those drafts.
fn spread_drafts(
  drafts: [Draft],
  indexes: [Size],
  chosen: Draft,
  axes: [GroupedAxis],
  overlaps: [Size],
) -> List<Place> {
  spec current = all_placed(drafts, indexes, chosen)
  proved require overlaps.all_distinct(at => at), every at in overlaps { at < axes.size }
  proved require every axis in axes { axis.is_indexed() }
  proved require chosen.size == axes.size, every at in overlaps { chosen[at] is none }
  proved require every index in indexes { index < drafts.size }
  proved require every draft in current { draft_fits(draft, axes, overlaps) }
  claim every place in result { fits(place, grouped_sizes(axes)) }
  claim every cell: [Size] {
    if is_cell(cell, grouped_sizes(axes)) {
      is_in_any(cell, result) == any_spreads_to(current, cell, axes, overlaps)
    }
  }

  at = overlaps.first() else {
    made = indexes.map(index => with_groups(drafts, index, chosen))
    prove made == current
    return made
  }

  by_block = indexes.group_by(index => drafts[index][at])
  by_group = blocks_by_group(by_block.keys(), axes[at])
  var found = List<Place>()
  for group, blocks in by_group {
    invariant every place in found { fits(place, grouped_sizes(axes)) }
    invariant every cell: [Size] {
      if is_cell(cell, grouped_sizes(axes)) {
        is_in_any(cell, found) == any done, _ in by_group {
          not _rest.has(done) and any_spreads_through(current, done, cell, axes, overlaps)
        }
      }
    }

    next = with_category(chosen, at, group)
    merged = merge_drafts(blocks, by_block, drafts, next)
    proof {
      indexes_are_merged(merged, indexes, drafts, chosen, at, group, axes[at])
      merging_keeps_cells(all_placed(drafts, merged, next), current, group, axes, overlaps)
    }

    found.append(spread_drafts(drafts, merged, next, axes, overlaps[1..]))
  }

  prove every cell: [Size] {
    if is_cell(cell, grouped_sizes(axes)) {
      any_spreads_to(current, cell, axes, overlaps)
        == (any_spreads_through(current, none, cell, axes, overlaps)
          or any_spreads_through(current, cell[at], cell, axes, overlaps))
    }
  }

  found
}

// Returns the indexes in some blocks, but only the first of those whose drafts become the same.
fn merge_drafts(
  blocks: [Block?],
  by_block: Map<Block?, List<Size>>,
  drafts: [Draft],
  chosen: Draft,
) -> List<Size> {
  claim every kept in result {
    any block in blocks { (by_block.get(block) else []).has(kept) }
  }

  claim every block in blocks {
    every index in by_block.get(block) else [] { has_alike(result, index, drafts, chosen) }
  }

  if blocks is [only] { return by_block[only] }
  indexes = blocks.flat_map(block => by_block[block])
  var seen = Set<Draft>(), merged = List<Size>()
  for done, index in indexes {
    invariant every kept in merged { indexes.has(kept) }
    invariant every draft in seen {
      any kept in merged { draft == placed(drafts, kept, chosen) }
    }

    invariant every earlier in indexes[..done] { has_alike(merged, earlier, drafts, chosen) }

    if seen.put(with_groups(drafts, index, chosen)) { merged.push(index) }
  }

  merged
}

fn with_groups(drafts: [Draft], index: Size, chosen: Draft) -> Draft {
  claim result == placed(drafts, index, chosen)

  draft = drafts[index]
  List.filled_by(draft.size, at => chosen[at] else draft[at])
}

// ## Terms for the claims

pub spec fn has_part_with_note(
  cell: [Size],
  text: Text,
  notes: [Note],
  axes: [GroupedAxis],
) -> Bool {
  any note in notes {
    note.text == text and has_part_in_any(cell, note.places, axes)
  }
}

pub spec fn has_part_in_any(cell: [Size], places: [Place], axes: [GroupedAxis]) -> Bool {
  any place in places { has_part_in(cell, place, axes) }
}

// Whether each category that a stored place names is in the group that a new cell has for it.
pub spec fn has_part_in(cell: [Size], place: [Size?], axes: [GroupedAxis]) -> Bool {
  every at, axis in axes {
    if place.get(axis.source) is some(some(category)) {
      cell.get(at) is some(group)
        and axis.members.get(group) is some(members)
        and members.has(category)
    }
  }
}
