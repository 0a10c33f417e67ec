// The terms and lemmas for proving what a splice does.
part of block

// The number that a link had before the splice, if it wasn't inserted.
spec fn Cut.old_slot(self, slot: Int) -> Int {
  if slot < @start { slot } else { slot - @inserted + @removed }
}

// Whether the links to this many of the targets are written, each as narrow as it can be.
spec fn has_planned_links(bytes: [u8], first: Int, targets: [Address?], count: Int) -> Bool {
  count <= targets.size and every slot in 0..count {
    at = planned_address(first, targets, slot)
    at + width_at(bytes, at) == planned_address(first, targets, slot + 1) <= bytes.size
      and match link_at(bytes, at) {
        :empty => targets[slot] is none
        :direct(distance) => targets[slot] is some(target) and target == at + distance
        :relayed => false
      }
  }
}

// Links stay where they are, and lead to the same places, if their bytes and the cells do.
proof fn link_run_is_kept(before: Block, after: Block, first: Int, count: Int) {
  spec end = past_links(before.bytes, first, count)

  require first >= 0, count >= 0, end <= before.bytes.size, after.bytes.size == before.bytes.size
  require after.cells() == before.cells(),
    every i in first..end { after.bytes[i] == before.bytes[i] }
  decreases count

  claim every slot in 0..=count {
    past_links(after.bytes, first, slot) == past_links(before.bytes, first, slot) <= end
  }

  claim every slot in 0..count {
    at = past_links(before.bytes, first, slot)
    after.leads_to(at) == before.leads_to(at) and at + width_at(after.bytes, at) <= end
  }

  if count > 0 { link_run_is_kept(before, after, first, count - 1) }
}

proof fn planned_links_are_kept(
  before: [u8],
  after: [u8],
  first: Int,
  targets: [Address?],
  count: Int,
) {
  require first >= 0,
    count >= 0,
    has_planned_links(before, first, targets, count),
    after.size == before.size
  require every i in first..planned_address(first, targets, count) { after.get(i) == before.get(i) }
  claim has_planned_links(after, first, targets, count)
}

proof fn link_was_appended(before: [u8], after: [u8], first: Size, targets: [Address?], slot: Int) {
  spec at = planned_address(first, targets, slot)

  require 0 <= slot < targets.size, has_planned_links(before, first, targets, slot)
  require after.size == before.size <= link.long_reach,
    every i in 0..min(at, after.size) { after[i] == before[i] }
  require at + width_at(after, at) == planned_address(first, targets, slot + 1) <= after.size
  require link_at(after, at) == link.between(at, targets[slot])

  claim has_planned_links(after, first, targets, slot + 1)
}

proof fn object_was_written(written: [u8], block: Block, object: Address, targets: [Address?]) {
  spec start = block.start_of(object)
  spec first = link_address(written, start, 0)
  spec end = planned_address(first, targets, targets.size)

  require end <= written.size, block.bytes.size == written.size
  require header_at(written, start).link_count == targets.size
  require has_planned_links(written, first, targets, targets.size)
  require every i in start..end { block.bytes[i] == written[i] }
  require every target in targets { target != nowhere }

  claim block.end_of(object) == end and block.links_of(object) == targets
  claim block.data_of(object) == written[data_address(written, start)..first]

  planned_links_are_kept(written, block.bytes, first, targets, targets.size)
  prove every slot in 0..=targets.size {
    past_links(block.bytes, first, slot) == planned_address(first, targets, slot)
  }
}
