// Steps that the block's proofs share.
part of block

// An object's links are in order, and end where it does.
proof fn links_are_apart(bytes: [u8], object: Address, slot: Int, later: Int) {
  require 0 <= slot <= later
  claim link_address(bytes, object, slot) + later - slot <= link_address(bytes, object, later)
}

proof fn links_are_inside(bytes: [u8], object: Address) {
  claim link_address(bytes, object, 0) <= end_address(bytes, object)
  claim every slot in 0..header_at(bytes, object).link_count {
    at = link_address(bytes, object, slot)
    link_address(bytes, object, 0) <= at and at + width_at(bytes, at) <= end_address(bytes, object)
  }
}

pub proof fn Block.object_is_inside(self, object: Address) {
  spec end = end_address(@bytes, object)
  spec link_count = @links_of(object).size
  spec data_size = @data_of(object).size

  require @is_well_formed(), @has_object(object)

  claim end <= @objects_end and link_address(@bytes, object, 0) + link_count <= end
  claim every slot in 0..link_count { link_address(@bytes, object, slot + 1) <= end }
  claim object
      + Header { link_count: u16(link_count), data_size: u16(data_size) }.size()
      + data_size
    <= link_address(@bytes, object, 0)

  links_are_inside(@bytes, object)
}

spec fn has_same_shape(before: [u8], after: [u8], object: Address) -> Bool {
  header_at(after, object) == header_at(before, object)
    and data_address(after, object) == data_address(before, object)
    and every slot in 0..=header_at(before, object).link_count {
      link_address(after, object, slot) == link_address(before, object, slot)
    }
}

// An object's parts stay where they are if its header and the widths of its links do.
proof fn shape_is_kept(before: [u8], after: [u8], object: Address) {
  require end_address(before, object) <= min(before.size, after.size)
  require every i in object..data_address(before, object) { after.get(i) == before.get(i) }
  require every slot in 0..header_at(before, object).link_count {
    at = link_address(before, object, slot)
    width_at(after, at) == width_at(before, at)
  }

  claim has_same_shape(before, after, object)
}

proof fn link_is_kept(before: [u8], after: [u8], at: Int) {
  require 0 <= at, at + width_at(before, at) <= min(before.size, after.size)
  require every i in at..at + width_at(before, at) { after[i] == before[i] }
  claim width_at(after, at) == width_at(before, at) and link_at(after, at) == link_at(before, at)
}

spec fn agree_except(cells: [Cell], others: [Cell], at: Int) -> Bool {
  every other: Address {
    other == at or relayed_target(cells, other) == relayed_target(others, other)
  }
}

spec fn Block.keeps_other_cells(self, before: Block, at: Int) -> Bool {
  agree_except(@cells(), before.cells(), at)
}

proof fn cell_was_set(before: [Cell], after: [Cell], n: Int) {
  require is_in_order(before), 0 <= n < before.size, after.size == before.size
  require n == position(before, before[n].link), after[n].link == before[n].link
  require every i in 0..before.size { i == n or after[i] == before[i] }
  claim is_in_order(after) and agree_except(after, before, after[n].link)
  claim relayed_target(after, after[n].link) == after[n].target
}

// Whether the two differ only in the link at this address, which keeps its width, and in its cell.
spec fn Block.changes_one_link(self, before: Block, at: Int) -> Bool {
  @has_same_frame(before)
    and @has_sorted_cells()
    and @keeps_other_cells(before, at)
    and width_at(@bytes, at) == width_at(before.bytes, at)
    and every i in 0..@objects_end {
      at <= i < at + width_at(@bytes, at) or @bytes[i] == before.bytes[i]
    }
}

spec fn Block.has_same_frame(self, before: Block) -> Bool {
  @starts == before.starts
    and @root == before.root
    and @objects_end == before.objects_end
    and @bytes.size == before.bytes.size
}

// A link leads to the same place if its bytes and its cell are the same.
proof fn target_is_kept(before: Block, after: Block, at: Int) {
  require 0 <= at, at + width_at(before.bytes, at) <= min(before.bytes.size, after.bytes.size)
  require every i in at..at + width_at(before.bytes, at) { after.bytes[i] == before.bytes[i] }
  require relayed_target(after.cells(), at) == relayed_target(before.cells(), at)
  claim width_at(after.bytes, at) == width_at(before.bytes, at)
  claim after.leads_to(at) == before.leads_to(at)
}

// An object keeps its links if all but its data is the same.
proof fn links_are_kept(before: Block, after: Block, object: Address) {
  spec links_start = link_address(before.bytes, object, 0)
  spec end = end_address(before.bytes, object)

  require end <= min(before.bytes.size, after.bytes.size)
  require every i in object..data_address(before.bytes, object) {
    after.bytes.get(i) == before.bytes.get(i)
  }

  require every i in links_start..end { after.bytes[i] == before.bytes[i] }
  require every at in links_start..end {
    relayed_target(after.cells(), at) == relayed_target(before.cells(), at)
  }

  claim has_same_shape(before.bytes, after.bytes, object)
  claim after.links_of(object) == before.links_of(object)

  links_are_inside(before.bytes, object)
}

proof fn object_is_kept(before: Block, after: Block, object: Address) {
  spec end = end_address(before.bytes, object)

  require end <= min(before.bytes.size, after.bytes.size)
  require every i in object..end { after.bytes[i] == before.bytes[i] }
  require every at in object..end {
    relayed_target(after.cells(), at) == relayed_target(before.cells(), at)
  }

  claim end_address(after.bytes, object) == end
  claim after.data_of(object) == before.data_of(object)
  claim after.links_of(object) == before.links_of(object)

  links_are_kept(before, after, object)
}

// What holds after any edit that stays inside one object and keeps its shape.
proof fn others_are_kept(before: Block, after: Block, object: Address) {
  spec end = end_address(before.bytes, object)

  require before.is_sound(), before.has_object(object)
  require after.has_same_frame(before), after.has_sorted_cells()
  require end_address(after.bytes, object) == end
  require every target in after.links_of(object) { before.is_target(target) }
  require every i in 0..before.objects_end {
    object <= i < end or after.bytes[i] == before.bytes[i]
  }

  require every i in 0..before.objects_end {
    object <= i < end or relayed_target(after.cells(), i) == relayed_target(before.cells(), i)
  }

  claim after.is_sound() and every other: Address { other == object or after.keeps(before, other) }

  prove every other: Address {
    if other != object and before.has_object(other) {
      end_address(after.bytes, other) == end_address(before.bytes, other)
        and after.data_of(other) == before.data_of(other)
        and after.links_of(other) == before.links_of(other)
    }
  } by {
    object_is_kept(before, after, other)
  }

  prove are_apart(after.bytes, after.starts, after.objects_end)
}

proof fn data_was_set(before: Block, after: Block, object: Address) {
  require before.is_sound(), before.has_object(object)
  require after.has_same_frame(before), after.cells_start == before.cells_start
  require every i in 0..before.bytes.size {
    data_address(before.bytes, object) <= i < link_address(before.bytes, object, 0)
      or after.bytes[i] == before.bytes[i]
  }

  claim has_same_shape(before.bytes, after.bytes, object)
  claim after.links_of(object) == before.links_of(object)
  claim after.is_sound() and every other: Address { other == object or after.keeps(before, other) }

  links_are_kept(before, after, object)
  others_are_kept(before, after, object)
}

proof fn link_was_set(before: Block, after: Block, object: Address, slot: Int) {
  spec at = link_address(before.bytes, object, slot)

  require before.is_sound(), before.has_object(object), 0 <= slot < before.links_of(object).size
  require after.changes_one_link(before, at), before.is_target(after.leads_to(at))

  claim after.data_of(object) == before.data_of(object)
  claim after.links_of(object) == before.links_of(object).with_item_at(slot, after.leads_to(at))
  claim after.is_sound() and every other: Address { other == object or after.keeps(before, other) }

  links_are_inside(before.bytes, object)
  prove every other in 0..before.links_of(object).size {
    other_at = link_address(before.bytes, object, other)
    if other != slot {
      width_at(after.bytes, other_at) == width_at(before.bytes, other_at)
        and after.leads_to(other_at) == before.leads_to(other_at)
    }
  } by {
    links_are_apart(before.bytes, object, min(slot, other) + 1, max(slot, other))
    target_is_kept(before, after, link_address(before.bytes, object, other))
  }

  shape_is_kept(before.bytes, after.bytes, object)
  prove after.links_of(object) == before.links_of(object).with_item_at(slot, after.leads_to(at))
  others_are_kept(before, after, object)
}

proof fn links_are_where_planned(bytes: [u8], object: Address, planned: [Int]) {
  require planned.size > 0, planned[0] == link_address(bytes, object, 0)
  require every n in 0..planned.size - 1 {
    width_at(bytes, planned[n]) == planned[n + 1] - planned[n]
  }

  claim every n in 0..planned.size { link_address(bytes, object, n) == planned[n] }
}

proof fn object_was_added(before: Block, after: Block, object: Address) {
  require before.is_well_formed(), object == before.objects_end
  require after.objects_end == end_address(after.bytes, object)
  require after.cells_start == before.cells_start, after.bytes.size == before.bytes.size
  require after.starts.size == before.starts.size
  require every other: Address {
    after.has_object(other) == (other == object or before.has_object(other))
  }

  require every i in 0..after.bytes.size {
    object <= i < after.objects_end or after.bytes[i] == before.bytes[i]
  }

  claim after.is_well_formed() and not before.has_object(object)
  claim every other: Address { other == object or after.keeps(before, other) }

  prove every other: Address {
    if before.has_object(other) {
      other < object
        and end_address(after.bytes, other) == end_address(before.bytes, other)
        and after.data_of(other) == before.data_of(other)
        and after.links_of(other) == before.links_of(other)
    }
  } by {
    object_is_kept(before, after, other)
  }
}

proof fn object_was_scanned(
  objects: [u8],
  object: Address,
  old_starts: [u64],
  starts: [u64],
  old_links: [Size],
  links: [Size],
) {
  spec end = end_address(objects, object)

  require end <= objects.size, adds_links(objects, object, old_links, links)
  require every other: Address {
    is_marked(starts, other) == (other == object or is_marked(old_starts, other))
  }

  require are_apart(objects, old_starts, object), lists_every_link(objects, old_starts, old_links)
  require is_rising(old_links), every at in old_links { at < object and holds_link(objects, at) }

  claim are_apart(objects, starts, end) and lists_every_link(objects, starts, links)
  claim is_rising(links) and every at in links { at < end and holds_link(objects, at) }

  links_are_inside(objects, object)
  prove every i in 0..old_links.size { links[i] == old_links[i] }
  prove every i in old_links.size..links.size {
    links[i] == link_address(objects, object, i - old_links.size)
  }
}

proof fn checked_block_is_sound(block: Block, objects: [u8], links: [Size]) {
  require block.bytes[..block.objects_end] == objects, block.has_sorted_cells()
  require block.bytes.size <= block.starts.size * 64 <= 65_536, block.is_target(block.root)
  require are_apart(objects, block.starts, objects.size),
    lists_every_link(objects, block.starts, links)
  require every at in links { is_checked(objects, block.cells(), block.starts, at) }
  claim block.is_sound()

  prove not block.has_object(nowhere)
  prove every object: Address {
    if block.has_object(object) {
      end_address(block.bytes, object) == end_address(objects, object)
        and every target in block.links_of(object) { block.is_target(target) }
    }
  } by {
    links_are_inside(objects, object)
    prove every slot in 0..header_at(objects, object).link_count {
      at = link_address(objects, object, slot)
      width_at(block.bytes, at) == width_at(objects, at) and block.is_target(block.leads_to(at))
    } by {
      link_is_kept(objects, block.bytes, link_address(objects, object, slot))
    }
  }
}

pub proof fn planned_addresses_rise(first: Int, targets: [Address?], slot: Int, later: Int) {
  require 0 <= slot <= later
  claim planned_address(first, targets, slot) <= planned_address(first, targets, later)
}
