// Measures how much overlapping groups make the footnotes grow, without making the new lines.

import ./group_notes { draft_of }
import ./groups { GroupedAxis, axes_fit }
import ./headings { Headings }
import ./line_sizes { Lines, bare_line, label, line_of, no_label }
import ./notes { Note, Place, fits, notes_fit }
import ./overlaps { blocks_by_group, overlap_order }

// Whether the footnotes gain more than `limit` bytes, with `overhead` more for each line gained.
pub fn notes_outgrow(
  notes: [Note],
  headings: Headings,
  axes: [GroupedAxis],
  overhead: Int,
  limit: i128,
) -> Bool {
  proved require axes_fit(axes, headings.sizes()), notes_fit(notes, headings.sizes())

  if not axes.any(axis => axis.has_overlap) { return false }

  // Most requests are well inside the limit, and needn't pay for finding the lines that merge.
  most = unmerged_lines(notes, axes)
  if most.bytes + most.count * overhead <= limit { return false }

  counter = Counter(axes)
  var room = limit
  for note in notes {
    var growth = Growth { overhead, room }
    counter.count_note(note, headings, edit growth)
    room -= growth.size()
    if room < 0 { return true }
  }

  false
}

// The new lines that there would be if none came out the same as another.
fn unmerged_lines(notes: [Note], axes: [GroupedAxis]) -> Lines {
  labels_by_block = axes.map(axis => axis.groups_of.map(groups => {
    if groups.size == axis.members.size { return no_label }
    var labels = Lines {}
    for group in groups { labels.add(label(axis.dimension, group)) }
    labels
  }))

  var total = Lines {}
  for note in notes {
    for place in note.places {
      var lines = bare_line
      for at, axis in axes {
        category = place[axis.source] else continue
        lines = lines.times(labels_by_block[at][axis.block_of[category]])
      }

      if lines.count > 1 { total.add(lines) }
    }
  }

  total
}

// What a footnote has gained so far. Only stored lines that go into several new ones are counted,
// and the counting may stop once it's past `room`.
type Growth { stored: Lines = Lines {}, made: Lines = Lines {}, overhead: Int, room: i128 }

// Lines and bytes are compared apart, so that losing long labels doesn't pay for more lines.
fn Growth.size(self) -> i128 {
  max(@made.bytes - @stored.bytes, 0) + max(@made.count - @stored.count, 0) * @overhead
}

// Counts the different lines that `spread_drafts` in group_notes.stet would make. A refusal has to
// be far quicker than that, so the overlap with the most groups is done in batches, with a bit for
// each.
type Counter {
  axes: [GroupedAxis],
  widest: Size,
  others: List<Size>,                       // The other overlaps.
  batches_of: Map<Size?, Map<Size?, u64>>,  // The bits of each block's groups, by their batch.
}

const batch_size = 64

// Some lines within one batch. A key's digits are their blocks in the other overlaps, with the
// first one's lowest and 0 for none. That fits, with under 2^63 cells and at most 62 overlaps.
type Pending = Map<i128, u64>

fn Counter.new(axes: [GroupedAxis]) -> Counter {
  overlaps = overlap_order(axes)
  widest = overlaps.max_by(at => axes[at].members.size) else panic("no groups overlap")

  // Here none, which is the whole dimension, is a block with a batch of its own.
  var batches_of = Map<Size?, Map<Size?, u64>>()
  batches_of.get_or_insert(none, Map())[none] = 1
  for block, groups in axes[widest].groups_of {
    edit batches = batches_of.get_or_insert(block, Map())
    for group in groups {
      batches.get_or_insert(group / batch_size, 0) |= 1 << (group % batch_size)
    }
  }

  Counter { axes, widest, others: overlaps.filter(at => at != widest), batches_of }
}

fn Counter.count_note(self, note: Note, headings: Headings, edit growth: Growth) {
  proved require axes_fit(@axes, headings.sizes()),
    every place in note.places { fits(place, headings.sizes()) }

  // Lines can only come out the same if they agree outside the overlaps.
  old_sizes = headings.sizes()
  var by_rest = Map<Place, Set<(Size?, i128)>>()
  for stored in note.places {
    var rest = draft_of(stored, old_sizes, @axes) else continue
    if not @is_repeated(rest) { continue }
    blocks = @take_blocks(edit rest)
    if by_rest.get_or_insert(rest, Set()).add(blocks) {
      growth.stored.add(line_of(stored, (at, category) => label(headings.dimensions[at], category)))
    }
  }

  for rest, lines in by_rest {
    start = line_of(rest, (at, group) => label(@axes[at].dimension, group))
    by_block = lines.keys().group_by(line => line.0)
    var by_batch = Map<Size?, List<(Size?, u64)>>()
    for block, _ in by_block {
      for batch, bits in @batches_of[block] {
        by_batch.get_or_insert(batch, []).push((block, bits))
      }
    }

    for batch, blocks in by_batch {
      if growth.size() > growth.room { return }
      var pending = Pending()
      for (block, bits) in blocks {
        for (_, key) in by_block[block] { pending.get_or_insert(key, 0) |= bits }
      }

      @spread_counts(batch, pending, start, @others, edit growth)
    }
  }
}

fn Counter.is_repeated(self, place: Place) -> Bool {
  for at, axis in @axes {
    if axis.has_overlap and place[at] is some(block) and axis.groups_of[block].size > 1 {
      return true
    }
  }

  false
}

// Takes a place's blocks out of it. Returns that of the widest overlap, and a key for the others.
fn Counter.take_blocks(self, edit place: Place) -> (Size?, i128) {
  var key: i128 = 0
  for at in reverse @others {
    key *= @axes[at].groups_of.size + 1
    if place[at].take() is some(block) { key += block + 1 }
  }

  (place[@widest].take(), key)
}

// `start` has the labels that the lines have so far, and `overlaps` the axes that remain.
fn Counter.spread_counts(
  self,
  batch: Size?,
  pending: Pending,
  start: Lines,
  overlaps: [Size],
  edit growth: Growth,
) {
  at = overlaps.first() else return growth.made.add(start.times(@labels_in(batch, pending[0])))
  axis = @axes[at]
  base = axis.groups_of.size + 1
  var by_block = Map<Size?, List<(i128, u64)>>()
  for key, bits in pending {
    by_block.get_or_insert(Size.of(key % base - 1), []).push((key / base, bits))
  }

  // Groups that take in the same lines are counted together.
  var alike = Map<List<Size?>, Lines>()
  for group, blocks in blocks_by_group(by_block.keys(), axis) {
    named = group.map(one => label(axis.dimension, one)) else no_label
    alike.get_or_insert(blocks, Lines {}).add(named)
  }

  var merged = Pending()
  for blocks, labels in alike {
    if growth.size() > growth.room { return }
    merged.clear()
    for block in blocks {
      for (key, bits) in by_block[block] { merged.get_or_insert(key, 0) |= bits }
    }

    // allow(may-not-terminate): each call has one overlap fewer, and there are at most 62.
    @spread_counts(batch, merged, start.times(labels), overlaps[1..], edit growth)
  }
}

fn Counter.labels_in(self, batch: Size?, bits: u64) -> Lines {
  first = (batch else return no_label) * batch_size
  var labels = Lines {}
  for bit in 0..batch_size {
    if ((bits >> bit) & 1) == 1 { labels.add(label(@axes[@widest].dimension, first + bit)) }
  }

  labels
}
