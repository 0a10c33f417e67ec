// The lemmas that more than one of the block's parts use, and their terms.
part of block

// Links are in order, and an object's last one ends where it does.
proof fn links_are_apart(bytes: [u8], first: Int, slot: Int, later: Int) {
  require 0 <= slot <= later
  claim past_links(bytes, first, slot) + later - slot <= past_links(bytes, first, later)
}

proof fn links_add_up(bytes: [u8], first: Int, some_count: Int, more: Int) {
  require some_count >= 0, more >= 0
  claim past_links(bytes, past_links(bytes, first, some_count), more)
    == past_links(bytes, first, some_count + more)
}

proof fn links_are_inside(bytes: [u8], object: Address) {
  claim link_address(bytes, object, 0) <= end_address(bytes, object)
  claim every slot in 0..header_at(bytes, object).link_count {
    at = link_address(bytes, object, slot)
    link_address(bytes, object, 0) <= at and at + width_at(bytes, at) <= end_address(bytes, object)
  }
}

pub proof fn Block.object_is_inside(self, object: Address) {
  spec start = @start_of(object)
  spec end = @end_of(object)
  spec link_count = @links_of(object).size
  spec data_size = @data_of(object).size

  require @is_well_formed(), @has_object(object)

  claim end <= @objects_end and link_address(@bytes, start, 0) + link_count <= end
  claim every slot in 0..link_count { link_address(@bytes, start, slot + 1) <= end }
  claim start + Header { link_count: u16(link_count), data_size: u16(data_size) }.size() + data_size
    <= link_address(@bytes, start, 0)

  links_are_inside(@bytes, start)
}

spec fn has_same_shape(before: [u8], after: [u8], object: Address) -> Bool {
  header_at(after, object) == header_at(before, object)
    and data_address(after, object) == data_address(before, object)
    and every slot in 0..=header_at(before, object).link_count {
      link_address(after, object, slot) == link_address(before, object, slot)
    }
}

// An object's parts stay where they are if its header and the widths of its links do.
proof fn shape_is_kept(before: [u8], after: [u8], object: Address) {
  require end_address(before, object) <= min(before.size, after.size)
  require every i in object..data_address(before, object) { after.get(i) == before.get(i) }
  require every slot in 0..header_at(before, object).link_count {
    at = link_address(before, object, slot)
    width_at(after, at) == width_at(before, at)
  }

  claim has_same_shape(before, after, object)
}

// A link has the same width and value if its bytes are the same.
proof fn link_value_is_kept(before: [u8], after: [u8], at: Int) {
  require 0 <= at, at + width_at(before, at) <= min(before.size, after.size)
  require every i in at..at + width_at(before, at) { after[i] == before[i] }
  claim width_at(after, at) == width_at(before, at) and link_at(after, at) == link_at(before, at)
}

// Whether the two differ only in the link at this address, which keeps its width, and in its cell.
spec fn Block.changes_one_link(self, before: Block, at: Int) -> Bool {
  @has_same_frame(before)
    and @has_sorted_cells()
    and @keeps_other_cells(before, at)
    and width_at(@bytes, at) == width_at(before.bytes, at)
    and every i in 0..@objects_end {
      at <= i < at + width_at(@bytes, at) or @bytes[i] == before.bytes[i]
    }
}

spec fn Block.has_same_frame(self, before: Block) -> Bool {
  @starts == before.starts
    and @root == before.root
    and @objects_end == before.objects_end
    and @bytes.size == before.bytes.size
}

// A link leads to the same place if its bytes and its cell are the same.
proof fn link_target_is_kept(before: Block, after: Block, at: Int) {
  require 0 <= at, at + width_at(before.bytes, at) <= min(before.bytes.size, after.bytes.size)
  require every i in at..at + width_at(before.bytes, at) { after.bytes[i] == before.bytes[i] }
  require relayed_target(after.cells(), at) == relayed_target(before.cells(), at)
  claim width_at(after.bytes, at) == width_at(before.bytes, at)
  claim after.leads_to(at) == before.leads_to(at)
}

// An object keeps its links if all but its data is the same.
proof fn object_links_are_kept(before: Block, after: Block, object: Address) {
  spec start = before.start_of(object)
  spec links_start = link_address(before.bytes, start, 0)
  spec end = before.end_of(object)

  require end <= min(before.bytes.size, after.bytes.size), after.start_of(object) == start
  require every i in start..data_address(before.bytes, start) {
    after.bytes.get(i) == before.bytes.get(i)
  }

  require every i in links_start..end { after.bytes[i] == before.bytes[i] }
  require every at in links_start..end {
    relayed_target(after.cells(), at) == relayed_target(before.cells(), at)
  }

  claim has_same_shape(before.bytes, after.bytes, start)
  claim after.links_of(object) == before.links_of(object)

  links_are_inside(before.bytes, start)
}

// Whether both have the same byte at this address, and the same cell for it.
spec fn Block.agrees_at(self, before: Block, at: Int) -> Bool {
  @bytes.get(at) == before.bytes.get(at)
    and relayed_target(@cells(), at) == relayed_target(before.cells(), at)
}

proof fn object_is_kept(before: Block, after: Block, object: Address) {
  require before.is_in_place(object), after.bytes.size == before.bytes.size
  require after.agrees_at(before, object)
  require every at in before.start_of(object)..before.end_of(object) { after.agrees_at(before, at) }

  claim after.start_of(object) == before.start_of(object)
  claim after.end_of(object) == before.end_of(object)
  claim after.data_of(object) == before.data_of(object)
  claim after.links_of(object) == before.links_of(object)

  object_links_are_kept(before, after, object)
}

// What holds after any edit of one object. It may shrink, grow if it's the last, or move to the
// end.
proof fn others_are_kept(before: Block, after: Block, object: Address) {
  spec (start, end) = (before.start_of(object), before.end_of(object))
  spec (new_start, new_end) = (after.start_of(object), after.end_of(object))

  require before.is_sound(), before.has_object(object)
  require after.starts == before.starts, after.root == before.root
  require after.bytes.size == before.bytes.size, after.has_sorted_cells()
  require new_start == start or new_start == before.objects_end
  require if new_start == start and end < before.objects_end {
    new_end <= end and after.objects_end == before.objects_end
  } else {
    after.objects_end == new_end
  }

  require after.is_in_place(object)
  require every at: Address {
    at < after.objects_end or relayed_target(after.cells(), at) is none
  }

  require every target in after.links_of(object) { before.is_target(target) }
  require every at in 0..before.objects_end {
    at == object or start <= at < end or after.agrees_at(before, at)
  }

  claim after.is_sound() and every other: Address { other == object or after.keeps(before, other) }
  claim after.keeps_retired(before)

  prove every other: Address {
    if other != object and before.has_object(other) {
      after.start_of(other) == before.start_of(other)
        and after.end_of(other) == before.end_of(other)
        and after.data_of(other) == before.data_of(other)
        and after.links_of(other) == before.links_of(other)
        and after.is_in_place(other)
    }
  } by {
    prove not before.covers(object, other) and not before.covers(object, before.start_of(other))
    prove not before.covers(other, object) and not before.covers(other, start)
    object_is_kept(before, after, other)
  }

  prove after.is_well_formed()
}

proof fn link_was_set(before: Block, after: Block, object: Address, slot: Int) {
  spec start = before.start_of(object)
  spec at = link_address(before.bytes, start, slot)

  require before.is_sound(), before.has_object(object), 0 <= slot < before.links_of(object).size
  require after.changes_one_link(before, at), before.is_target(after.leads_to(at))

  claim after.keeps_body(before, object) and has_same_shape(before.bytes, after.bytes, start)
  claim after.links_of(object) == before.links_of(object).with_item_at(slot, after.leads_to(at))
  claim after.is_sound() and every other: Address { other == object or after.keeps(before, other) }

  links_are_inside(before.bytes, start)
  prove after.start_of(object) == start
  prove every other in 0..before.links_of(object).size {
    other_at = link_address(before.bytes, start, other)
    if other != slot {
      width_at(after.bytes, other_at) == width_at(before.bytes, other_at)
        and after.leads_to(other_at) == before.leads_to(other_at)
    }
  } by {
    links_are_apart(
      before.bytes,
      link_address(before.bytes, start, 0),
      min(slot, other) + 1,
      max(slot, other),
    )
    link_target_is_kept(before, after, link_address(before.bytes, start, other))
  }

  shape_is_kept(before.bytes, after.bytes, start)
  prove after.links_of(object) == before.links_of(object).with_item_at(slot, after.leads_to(at))
  others_are_kept(before, after, object)
}
