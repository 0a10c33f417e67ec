// The terms and lemmas for proving what closing up an object does.
part of block

// Where the link at this address led before it moved back by the gap.
spec fn Block.led_to(self, at: Int, gap: Int) -> Address? {
  :direct(distance) = link_at(@bytes, at) else return @leads_to(at)
  if 0 <= at + gap + distance < nowhere { Address(at + gap + distance) } else { nowhere }
}

proof fn links_were_shifted(before: Block, after: Block, first: Int, count: Int, gap: Int) {
  spec end = past_links(before.bytes, first, count)

  require 0 <= gap <= first, count >= 0, end <= before.bytes.size == after.bytes.size
  require every at in first - gap..end - gap {
    after.bytes[at] == before.bytes[at + gap]
      and relayed_target(after.cells(), at) == relayed_target(before.cells(), at + gap)
  }

  decreases count

  claim every slot in 0..=count {
    past_links(after.bytes, first - gap, slot) == past_links(before.bytes, first, slot) - gap
  }

  claim every slot in 0..count {
    after.led_to(past_links(after.bytes, first - gap, slot), gap)
      == before.leads_to(past_links(before.bytes, first, slot))
  }

  claim count_pushed_out(after.bytes, first - gap, count, gap)
    == count_pushed_out(before.bytes, first, count, gap)

  if count > 0 { links_were_shifted(before, after, first, count - 1, gap) }
}

proof fn pushed_out_rises(bytes: [u8], first: Int, count: Int, more: Int, gap: Int) {
  require 0 <= count <= more
  claim count_pushed_out(bytes, first, count, gap) <= count_pushed_out(bytes, first, more, gap)
}

// Whether this many links lead where they did before they moved, and nothing else has changed.
spec fn Block.has_aimed(self, before: Block, first: Int, count: Int, gap: Int) -> Bool {
  end = past_links(before.bytes, first, count)
  (every slot in 0..count {
    at = past_links(before.bytes, first, slot)
    width_at(@bytes, at) == width_at(before.bytes, at) and @leads_to(at) == before.led_to(at, gap)
  })
    and (every at in 0..@objects_end {
      first <= at < end or @bytes.get(at) == before.bytes.get(at)
    })
    and every at: Address {
      first <= at < end or relayed_target(@cells(), at) == relayed_target(before.cells(), at)
    }
}

proof fn link_was_aimed(
  before: Block,
  earlier: Block,
  after: Block,
  first: Size,
  slot: Size,
  gap: Int,
) {
  spec at = past_links(before.bytes, first, slot)

  require earlier.has_aimed(before, first, slot, gap), earlier.has_same_frame(before)
  require at + width_at(before.bytes, at) <= before.objects_end
  require after.changes_one_link(earlier, at), after.leads_to(at) == before.led_to(at, gap)

  claim after.has_aimed(before, first, slot + 1, gap)

  prove every n in 0..slot {
    other = past_links(before.bytes, first, n)
    width_at(after.bytes, other) == width_at(earlier.bytes, other)
      and after.leads_to(other) == earlier.leads_to(other)
  } by {
    links_are_apart(before.bytes, first, n + 1, slot)
  }
}

// The links that an object keeps are those before the cut, and then those after it.
proof fn links_were_joined(before: Block, after: Block, object: Address, cut: Cut, gap: Int) {
  spec start = before.start_of(object)
  spec old_links = before.links_of(object)
  spec first = link_address(after.bytes, start, 0)
  spec later = link_address(before.bytes, start, cut.end()) - gap
  spec later_count = old_links.size - cut.end()

  require after.start_of(object) == start, later_count >= 0
  require header_at(after.bytes, start).link_count == cut.start + later_count
  require past_links(after.bytes, first, cut.start) == later
  require every slot in 0..cut.start {
    after.leads_to(past_links(after.bytes, first, slot)) == old_links[slot]
  }

  require every n in 0..later_count {
    after.leads_to(past_links(after.bytes, later, n)) == old_links[cut.end() + n]
  }

  claim after.links_of(object) == old_links[..cut.start] + old_links[cut.end()..]
  claim after.end_of(object) == past_links(after.bytes, later, later_count)

  prove every slot in cut.start..=cut.start + later_count {
    link_address(after.bytes, start, slot) == past_links(after.bytes, later, slot - cut.start)
  } by {
    links_add_up(after.bytes, first, cut.start, slot - cut.start)
  }
}

proof fn aiming_moves_no_link(before: Block, after: Block, first: Int, count: Int, gap: Int) {
  require count >= 0, after.has_aimed(before, first, count, gap)
  claim every slot in 0..=count {
    past_links(after.bytes, first, slot) == past_links(before.bytes, first, slot)
  }
}
