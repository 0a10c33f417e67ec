// The terms and lemmas for proving how a run of links is laid out.
part of block

spec fn planned_width(at: Int, target: Address?) -> Int {
  if target is some(address) { link.fewest_bytes(address - at) } else { 1 }
}

// Where a link goes if those before it start here, and are as narrow as their targets allow.
pub spec fn planned_address(first: Int, targets: [Address?], slot: Int) -> Int {
  claim first + max(slot, 0) <= result <= first + 3 * max(slot, 0)

  if slot <= 0 { return first }
  previous = planned_address(first, targets, slot - 1)
  previous + planned_width(previous, targets.get(slot - 1) else none)
}

spec fn planned_end(first: Int, targets: [Address?]) -> Int {
  planned_address(first, targets, targets.size)
}

// Where each of this many links leads, if they start here.
spec fn Block.run_targets(self, first: Int, count: Size) -> [Address?] {
  opaque

  claim result.size == count
  claim every slot in 0..count { result[slot] == @leads_to(past_links(@bytes, first, slot)) }

  range_list(0, count).map(slot => @leads_to(past_links(@bytes, first, slot)))
}

// A link can't lead to its own address, which would read as empty.
spec fn avoids_itself(first: Int, targets: [Address?]) -> Bool {
  every slot, target in targets {
    if target is some(to) { to != planned_address(first, targets, slot) }
  }
}

spec fn Block.can_lay(self, first: Int, targets: [Address?], pass: Pass) -> Bool {
  planned_end(first, targets) <= Size.max_items()
    and if pass is :write {
      planned_end(first, targets) <= @cells_start and avoids_itself(first, targets)
    }
}

// Whether the two differ only in these bytes, and in none if they were just measured.
spec fn Block.changes_only(self, before: Block, from: Int, to: Int, pass: Pass) -> Bool {
  @has_same_frame(before)
    and @cells_start == before.cells_start
    and (every i in 0..@bytes.size { from <= i < to or @bytes[i] == before.bytes[i] })
    and if pass is :write { to <= @cells_start } else { identical(self, before) }
}

spec fn Block.has_laid_link(self, before: Block, at: Size, target: Address?, pass: Pass) -> Bool {
  @changes_only(before, at, at + planned_width(at, target), pass)
    and if pass is :write {
      width_at(@bytes, at) == planned_width(at, target)
        and link_at(@bytes, at) == link.between(at, target)
    }
}

// Whether the links to this many of the targets have been laid out, and nothing else has changed.
spec fn Block.has_laid(
  self,
  before: Block,
  first: Int,
  targets: [Address?],
  count: Int,
  pass: Pass,
) -> Bool {
  @changes_only(before, first, planned_address(first, targets, count), pass)
    and if pass is :write { has_planned_links(@bytes, first, targets, count) }
}

// Whether the links to this many of the targets are written, each as narrow as it can be.
spec fn has_planned_links(bytes: [u8], first: Int, targets: [Address?], count: Int) -> Bool {
  count <= targets.size and every slot in 0..count {
    at = planned_address(first, targets, slot)
    at + width_at(bytes, at) == planned_address(first, targets, slot + 1) <= bytes.size
      and match link_at(bytes, at) {
        :empty => targets[slot] is none
        :direct(distance) => targets[slot] is some(target) and target == at + distance
        :relayed => false
      }
  }
}

pub proof fn planned_addresses_rise(first: Int, targets: [Address?], slot: Int, later: Int) {
  require 0 <= slot <= later
  claim planned_address(first, targets, slot) <= planned_address(first, targets, later)
}

proof fn planned_links_are_kept(
  before: [u8],
  after: [u8],
  first: Int,
  targets: [Address?],
  count: Int,
) {
  require first >= 0,
    count >= 0,
    has_planned_links(before, first, targets, count),
    after.size == before.size
  require every i in first..planned_address(first, targets, count) { after.get(i) == before.get(i) }
  claim has_planned_links(after, first, targets, count)
}

proof fn link_was_laid(
  before: Block,
  earlier: Block,
  after: Block,
  first: Size,
  targets: [Address?],
  slot: Int,
  pass: Pass,
) {
  spec at = planned_address(first, targets, slot)

  require 0 <= slot < targets.size, at <= Size.max_items()
  require earlier.has_laid(before, first, targets, slot, pass)
  require after.has_laid_link(earlier, at, targets[slot], pass)

  claim after.has_laid(before, first, targets, slot + 1, pass)

  if pass is :write {
    planned_links_are_kept(earlier.bytes, after.bytes, first, targets, slot)
  }
}

// One run that's planned after another is planned as if they were one.
proof fn plans_add_up(first: Int, targets: [Address?], more: [Address?]) {
  claim every slot in 0..=targets.size {
    planned_address(first, targets + more, slot) == planned_address(first, targets, slot)
  }

  claim every slot in 0..=more.size {
    planned_address(first, targets + more, targets.size + slot)
      == planned_address(planned_end(first, targets), more, slot)
  }
}

proof fn runs_were_joined(
  before: Block,
  earlier: Block,
  after: Block,
  first: Size,
  targets: [Address?],
  more: [Address?],
  pass: Pass,
) {
  require earlier.has_laid(before, first, targets, targets.size, pass)
  require after.has_laid(earlier, planned_end(first, targets), more, more.size, pass)
  claim after.has_laid(before, first, targets + more, targets.size + more.size, pass)

  plans_add_up(first, targets, more)
  if pass is :write {
    planned_links_are_kept(earlier.bytes, after.bytes, first, targets, targets.size)
  }
}

// A run that's been written reads back as it was planned.
proof fn run_reads_back(block: Block, first: Int, targets: [Address?]) {
  require has_planned_links(block.bytes, first, targets, targets.size)
  claim every slot in 0..=targets.size {
    past_links(block.bytes, first, slot) == planned_address(first, targets, slot)
  }

  claim every slot, target in targets {
    block.leads_to(past_links(block.bytes, first, slot)) == target
  }
}
