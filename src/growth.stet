// Measures how much overlapping groups make the footnotes grow, without making the new lines.

import ./group_notes { Draft, draft_of }
import ./groups { Block, GroupIndex, GroupedAxis, axes_fit }
import ./headings { Headings }
import ./line_sizes { Lines, bare_line, label, line_of, no_label }
import ./notes { Note, Place, fits, notes_fit }
import ./overlaps { BlockKey, Keyed, block_key, overlap_order, piles_by_group, split_by_block }

// Whether the footnotes gain more than `limit` bytes, with `overhead` more for each line gained.
pub fn notes_outgrow(
  notes: [Note],
  headings: Headings,
  axes: [GroupedAxis],
  overhead: Int,
  limit: i128,
) -> Bool {
  proved require axes_fit(axes, headings.sizes()), notes_fit(notes, headings.sizes())

  if not axes.any(axis => axis.has_overlap) { return false }

  // Most requests are well inside the limit, and needn't pay for finding the lines that merge.
  most = unmerged_lines(notes, axes)
  if most.bytes + most.count * overhead <= limit { return false }

  counter = Counter(axes)
  var room = limit
  for note in notes {
    var growth = Growth { overhead, room }
    families = counter.repeated_lines(note.places, headings, edit growth.stored)
    for family, members in families { counter.count_family(family, members.keys(), edit growth) }
    room -= growth.size()
    if room < 0 { return true }
  }

  false
}

// The new lines that there would be if none came out the same as another.
fn unmerged_lines(notes: [Note], axes: [GroupedAxis]) -> Lines {
  labels_by_block = axes.map(axis => axis.groups_of.map(groups => {
    if groups.size == axis.members.size { return no_label }
    var labels = Lines {}
    for group in groups { labels.add(label(axis.dimension, group)) }
    labels
  }))

  var total = Lines {}
  for note in notes {
    for place in note.places {
      var lines = bare_line
      for at, axis in axes {
        category = place[axis.source] else continue
        lines = lines.times(labels_by_block[at][axis.block_of[category]])
      }

      if lines.count > 1 { total.add(lines) }
    }
  }

  total
}

// What a footnote has gained so far. Only stored lines that go into several new ones are counted,
// and the counting may stop once it's past `room`.
type Growth { stored: Lines = Lines {}, made: Lines = Lines {}, overhead: Int, room: i128 }

// Lines and bytes are compared apart, so that losing long labels doesn't pay for more lines.
fn Growth.size(self) -> i128 {
  max(@made.bytes - @stored.bytes, 0) + max(@made.count - @stored.count, 0) * @overhead
}

fn Growth.is_past_room(self) -> Bool { @size() > @room }

// Counts the different lines that group_notes.stet would make. A refusal has to be far quicker than
// making them, so the overlap with the most groups isn't walked. Its groups are taken in batches,
// and a line carries a bit for each one that it's in.
type Counter {
  axes: [GroupedAxis],
  overlaps: List<Size>,
  batches: List<List<BlockBatches>>,  // For each axis, those of each block, if it's an overlap.
}

const batch_size = 64

// A bit for each group of a batch, with the first group's lowest.
type GroupBits = u64

// Some of the groups in the batch that starts at `first`.
type Batch { first: GroupIndex, bits: GroupBits }

// All the groups of one block.
type BlockBatches = List<Batch>

// Lines can only come out the same if they name the same overlaps, which are `batched` and
// `walked`, and have the same groups in the other axes.
type Family { batched: Size, walked: List<Size>, other_groups: Place }

// A stored line's blocks in its family's overlaps.
type Member { batched: Block, walked: BlockKey }

// For each line on the walk, the groups that it's in of the current batch.
type Pending = Map<BlockKey, GroupBits>

fn Counter.new(axes: [GroupedAxis]) -> Counter {
  batches = axes.map(axis => if axis.has_overlap { axis.groups_of.map(batches_of) } else { [] })
  Counter { axes, overlaps: overlap_order(axes), batches }
}

fn batches_of(groups: List<GroupIndex>) -> BlockBatches {
  groups.chunks_by(group => group / batch_size).map(chunk => {
    var batch = Batch { first: chunk[0].round_down(batch_size), bits: 0 }
    for group in chunk { batch.bits |= 1 << (group - batch.first) }
    batch
  })
}

// Returns the stored lines that go into several new ones, and adds them up in `stored`. Those that
// go into just the same lines count once.
fn Counter.repeated_lines(
  self,
  places: [Place],
  headings: Headings,
  edit stored: Lines,
) -> Map<Family, Set<Member>> {
  proved require axes_fit(@axes, headings.sizes()),
    every place in places { fits(place, headings.sizes()) }

  old_sizes = headings.sizes()
  var families = Map<Family, Set<Member>>()
  for place in places {
    draft = draft_of(place, old_sizes, @axes) else continue
    if not @is_repeated(draft) { continue }
    (family, member) = @classify(draft)
    if families.get_or_insert(family, Set()).add(member) {
      stored.add(line_of(place, (at, category) => label(headings.dimensions[at], category)))
    }
  }

  families
}

fn Counter.is_repeated(self, draft: Draft) -> Bool {
  @overlaps.any(at => draft[at] is some(block) and @axes[at].groups_of[block].size > 1)
}

fn Counter.classify(self, take draft: Draft) -> (Family, Member) {
  var walked = @overlaps.filter(at => draft[at] is not none)
  widest = walked.find_max_by(at => @axes[at].members.size) else panic("a line isn't repeated")
  batched = walked.remove(widest)
  member = Member {
    batched: take_block(edit draft, batched),
    walked: block_key(@axes, walked, at => take_block(edit draft, at)),
  }

  (Family { batched, walked, other_groups: draft }, member)
}

fn take_block(edit draft: Draft, at: Size) -> Block {
  draft[at].take() else panic("a line has no block in an overlap that it names")
}

fn Counter.count_family(self, family: Family, members: [Member], edit growth: Growth) {
  by_block = members.group_by(member => member.batched)
  var by_batch = Map<GroupIndex, List<(Block, GroupBits)>>()
  for block, _ in by_block {
    for batch in @batches[family.batched][block] {
      by_batch.get_or_insert(batch.first, []).push((block, batch.bits))
    }
  }

  start = line_of(family.other_groups, (at, group) => label(@axes[at].dimension, group))
  for first, blocks in by_batch {
    if growth.is_past_room() { return }
    var pending = Pending()
    for (block, bits) in blocks {
      for member in by_block[block] { pending.get_or_insert(member.walked, 0) |= bits }
    }

    @spread_counts(pending, family.walked, start, edit growth, bits => {
      labels_in(Batch { first, bits }, @axes[family.batched])
    })
  }
}

// Adds to `growth` the lines that `pending` makes, by the walk in overlaps.stet. `start` has the
// labels that they have so far, and `batch_labels` gives those that end them.
fn Counter.spread_counts(
  self,
  pending: Pending,
  overlaps: [Size],
  start: Lines,
  edit growth: Growth,
  batch_labels: fn(GroupBits) -> Lines,
) {
  // With no overlap left, the only key is 0.
  at = overlaps.first() else return growth.made.add(start.times(batch_labels(pending[0])))
  axis = @axes[at]
  by_block = split_by_block(pending.map((key, bits) => Keyed { key, thing: bits }), axis)

  // Groups that take in the same lines are counted together.
  var alike = Map<List<Block>, Lines>()
  for group, piles in piles_by_group(by_block, axis) {
    alike.get_or_insert(piles.map(pile => pile.block), Lines {}).add(label(axis.dimension, group))
  }

  var merged = Pending()
  for blocks, labels in alike {
    if growth.is_past_room() { return }
    merged.clear()
    for block in blocks {
      for line in by_block[block] { merged.get_or_insert(line.key, 0) |= line.thing }
    }

    // allow(may-not-terminate): each call has one overlap fewer, and there are at most 62.
    @spread_counts(merged, overlaps[1..], start.times(labels), edit growth, batch_labels)
  }
}

fn labels_in(batch: Batch, axis: GroupedAxis) -> Lines {
  var labels = Lines {}
  for bit in 0..batch_size {
    if ((batch.bits >> bit) & 1) == 1 { labels.add(label(axis.dimension, batch.first + bit)) }
  }

  labels
}
