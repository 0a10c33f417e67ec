// Overwrites an object's data, or points one of its links elsewhere. Neither changes its size.
part of block

pub fn Block.set_data(edit self, object: Address, offset: Size, data: [u8]) {
  spec before = old self
  spec old_data = before.data_of(object)

  proved require @is_sound() and @has_object(object) and offset + data.size <= old_data.size
  claim @is_sound()
  claim @data_of(object) == old_data[..offset] + data + old_data[offset + data.size..]
  claim @links_of(object) == before.links_of(object)
    and @start_of(object) == before.start_of(object)
    and @end_of(object) == before.end_of(object)
  claim every other: Address { other == object or @keeps(before, other) }

  start = @parts(object).data_start + offset
  @bytes[start..start + data.size].copy_from(data)
  proof data_was_set(before, self, object)
}

// Points one of an object's links to a new target, taking or giving back a relay cell as needed.
// Returns false if it needs one and there's no room.
pub fn Block.set_link(edit self, object: Address, slot: Size, target: Address?) -> Bool {
  spec before = old self

  proved require @is_sound() and @has_object(object) and @is_target(target)
  proved require slot < @links_of(object).size
  claim @is_sound()
  claim result or identical(self, before)
  claim if before.needs_new_cell(
    link_address(before.bytes, before.start_of(object), slot),
    target,
  ) {
    result == (before.free() >= cell_size)
  } else {
    result
  }

  claim if result {
    @links_of(object) == before.links_of(object).with_item_at(slot, target)
  }

  claim @keeps_body(before, object)
  claim every other: Address { other == object or @keeps(before, other) }

  at = @find_link(object, slot) else panic("the caller checked the slot")
  proof links_are_inside(@bytes, @start_of(object))
  if not @set_target(at, target) { return false }
  proof link_was_set(before, self, object, slot)
  true
}

fn Block.set_target(edit self, at: Address, target: Address?) -> Bool {
  proved require @has_sorted_cells() and at + width_at(@bytes, at) <= @objects_end
  proved require link_at(@bytes, at) is not :relayed or @leads_to(at) != nowhere
  proved require target != nowhere and target != at
  claim result or identical(self, old self)
  claim result == (not (old self).needs_new_cell(at, target) or (old self).free() >= cell_size)
  claim if result { @leads_to(at) == target and @changes_one_link(old self, at) }
  claim @cells_start >= old @cells_start - cell_size * Int((old self).needs_new_cell(at, target))

  width = link.width_of(@bytes[at])
  has_cell = link.load(@bytes, at) is :relayed
  value = link.between(at, target)

  if target is some(address) and not value.fits(width) {
    if not has_cell {
      if @free() < cell_size { return false }
      @insert_cell(at)
      @store_link(at, width, :relayed)
    }

    @set_cell(at, address)
  } else {
    if has_cell { @remove_cells(at, at + 1) }
    @store_link(at, width, value)
  }

  true
}

fn Block.store_link(edit self, at: Size, width: link.Width, value: Link) {
  proved require at + width <= @objects_end
  claim link_at(@bytes, at) == value and width_at(@bytes, at) == width
  claim every i in 0..@bytes.size { at <= i < at + width or @bytes[i] == (old @bytes)[i] }
  claim @cells() == (old self).cells()

  link.store(edit @bytes, at, width, value)
}

proof fn data_was_set(before: Block, after: Block, object: Address) {
  spec start = before.start_of(object)

  require before.is_sound(), before.has_object(object)
  require after.has_same_frame(before), after.cells_start == before.cells_start
  require every i in 0..before.bytes.size {
    data_address(before.bytes, start) <= i < link_address(before.bytes, start, 0)
      or after.bytes[i] == before.bytes[i]
  }

  claim after.start_of(object) == start and has_same_shape(before.bytes, after.bytes, start)
  claim after.links_of(object) == before.links_of(object)
  claim after.is_sound() and every other: Address { other == object or after.keeps(before, other) }

  links_are_inside(before.bytes, start)
  prove after.cells() == before.cells()
  object_links_are_kept(before, after, object)
  others_are_kept(before, after, object)
}
